// What the page tests share.
import test_tabs { BrowserTab, css }
import ./ground { Point, Rect }

pub fn text_of(tab: BrowserTab, selector: Str) -> Text { tab.texts(css(selector)).join(" | ") }

pub fn number_in(tab: BrowserTab, selector: Str, attribute: Str) -> F64 {
  (tab.attribute(css(selector), attribute) else "").to_float() else panic("it isn't a number")
}

// The ground that the index draws for a sheet.
pub fn drawn_frame(tab: BrowserTab, sheet: Int) -> Rect {
  [left, top, width, height] = ["x", "y", "width", "height"].map(name => {
    number_in(tab, ".frame[data-sheet='{sheet}']", name).to_int_clamped()
  }) else panic("there are four")

  Rect { left, top, right: left + width, bottom: top + height }
}

pub fn drawn_frames(tab: BrowserTab) -> List<Rect> {
  List.filled_by(tab.count(css(".frame")), at => drawn_frame(tab, at + 1))
}

// Takes hold of the grid and pulls it, in the drawing's units, without letting go.
pub fn pull(tab: BrowserTab, across: F64, down: F64) {
  tab.point_at("Sheet grid", 300.0, 250.0)
  tab.pointer_down()
  tab.point_at("Sheet grid", 300.0 + across, 250.0 + down)
}

// The ground at each corner of a polygon in the index.
pub fn drawn_outline(tab: BrowserTab, selector: Str) -> List<Point> {
  points = tab.attribute(css(selector), "points") else panic("it isn't a polygon")
  points.words().list().map(pair => {
    [x, y] = pair.split(',').list().filter_map(part => part.to_int()) else panic("it isn't a point")
    Point { x, y }
  })
}
