// The colours that reach the screen. A tab can't be asked for those, so these tests take
// screenshots, and have another program read them. A plain `stet test` may not start one, so
// `browser_only` leaves them for ../test/colours.sh to run.
import test_tabs { BoundingBox, BrowserTab, browser_only, css, open_tab }
import ./helpers { badge, column_under, seven }

type Colour = (Int, Int, Int)

port Screenshots {
  pixels(name: Str, left: Int, top: Int, right: Int, bottom: Int) -> List<Colour>
}

with test_tabs, Screenshots = process("../host/screenshots.py")

// This goes by hue, so it takes in pale and dark tints of red, but not the contours' brown.
fn is_red(colour: Colour) -> Bool {
  (red, green, blue) = colour
  red > blue + 20 and 3 * (green - blue).abs() < red - blue
}

fn is_blue(colour: Colour) -> Bool { colour.2 > colour.0 + 10 }

fn is_green(colour: Colour) -> Bool { colour.1 > max(colour.0, colour.2) + 20 }

fn is_ink(colour: Colour) -> Bool { colour.0 + colour.1 + colour.2 < 3 * 170 }

data Picture { name: Text }

// Tests run side by side, so each picture needs a name of its own.
fn Picture.new(tab: BrowserTab, name: Str) -> Picture {
  tab.screenshot(name)
  Picture { name }
}

fn Picture.inside(self, box: BoundingBox) -> List<Colour> {
  (left, top) = (box.x.to_int_clamped(), box.y.to_int_clamped())
  (width, height) = (box.width.to_int_clamped(), box.height.to_int_clamped())
  Screenshots.pixels(@name, left, top, left + width, top + height)
}

// The colour just inside a shape's left side, which is clear of its lettering and its line.
fn Picture.fill(self, shape: BoundingBox) -> Colour {
  @inside(BoundingBox {
    x: shape.x + 3.0,
    y: shape.y + shape.height / 2.0,
    width: 1.0,
    height: 1.0,
  })[0]
}

// Whether a line of this colour runs along the middle of a frame at `y`. Hatching would leave gaps.
fn Picture.has_line(self, frame: BoundingBox, y: F64, is_wanted: fn(Colour) -> Bool) -> Bool {
  for along in 0..12 {
    x = frame.x + frame.width / 2.0 + F64(along)
    if not @inside(BoundingBox { x, y: y - 1.0, width: 1.0, height: 3.0 }).any(is_wanted) {
      return false
    }
  }

  true
}

// The opening plan, in a window that's tall enough for all of it. Its slivers are sheets 10 and 11.
fn open_whole_page(is_dark: Bool) -> BrowserTab {
  tab = open_tab("/")
  tab.resize(1280, 1260)
  tab.set_dark_mode(is_dark)
  tab
}

test "before anything is pointed at, slivers are red wherever they're shown, and no other sheet is" {
  browser_only()
  set_time_limit(120s)
  is_dark = each(false, true)
  tab = open_whole_page(is_dark)
  picture = Picture(tab, if is_dark { "slivers-dark" } else { "slivers-light" })
  frames = tab.bounding_boxes(css(".frame"))
  numbers = tab.bounding_boxes(css(".sheet-label circle"))
  bands = tab.bounding_boxes(css(".band"))
  park_on_it = tab.bounding_boxes(css(column_under(tab, "Park on it")))
  on_no_other = tab.bounding_boxes(css(column_under(tab, "On no other")))
  are_slivers = List.filled(9, false) + [true, true]
  expect numbers.map(number => is_red(picture.fill(number))) == are_slivers
  expect bands.map(band => is_red(picture.fill(band))) == are_slivers
  expect on_no_other.map(cell => picture.inside(cell).any(is_red)) == are_slivers
  expect not park_on_it.any(cell => picture.inside(cell).any(is_red))
  expect picture.inside(tab.bounding_box(css("#count b", text: "2 slivers"))).any(is_red)

  // The slivers are to the south and east, so these edges are clear of the other kind of sheet.
  for frame in frames[..9] { expect picture.has_line(frame, frame.y, is_blue) }
  for frame in frames[9..] {
    expect picture.has_line(frame, frame.y + frame.height, is_red)
  }

  for label in tab.bounding_boxes(css(".sheet-label"))[9..] {
    expect not picture.inside(label).any(is_blue)
  }

  // The park that sheet 11 adds, near the top of its frame, is solid red.
  scrap = BoundingBox {
    x: frames[10].x + 0.4 * frames[10].width,
    y: frames[10].y + 12.0,
    width: 8.0,
    height: 8.0,
  }

  expect picture.inside(scrap).all(is_red)

  // The park above that is on sheet 8 too, so it's only hatched.
  shared = picture.inside(BoundingBox { ..scrap, y: frames[10].y + 3.0, height: 4.0 })
  expect shared.count(is_red) < shared.size / 2

  // A sliver is hatched, as the ground beside its number shows.
  beside = numbers.map(number => BoundingBox { ..number, x: number.x + 2.0 * number.width })
  expect beside.map(box => picture.inside(box).any(is_red)) == are_slivers
}

test "a band that's pointed at deepens, and is still red only if it's a sliver's" {
  browser_only()
  set_time_limit(120s)
  (sheet, colour) = each((9, (0x27, 0x58, 0x7d)), (10, (0xc2, 0x3b, 0x1e)))
  tab = open_whole_page(false)
  band = css(".band[data-sheet='{sheet}']")
  tab.hover(band)
  expect Picture(tab, "pointed-{sheet}").fill(tab.bounding_box(band)) == colour
}

test "the park, the staircase and the takings can all be seen" {
  browser_only()
  set_time_limit(120s)
  tab = open_whole_page(false)
  picture = Picture(tab, "lines")
  west_end = BoundingBox { ..tab.bounding_box(css(".park")), width: 3.0 }
  expect picture.inside(west_end).any(is_green)
  tread = tab.bounding_box(css("#step-25500 .riser"))
  expect picture.has_line(tread, tread.y, is_ink)

  // The takings end at the top right of their box, above the bands.
  line = tab.bounding_box(css(".takings"))
  expect picture.inside(BoundingBox {
    ..line,
    x: line.x + line.width - 5.0,
    width: 5.0,
    height: 5.0,
  }).any(is_ink)
}

test "a placed sheet's frame is a broken line, and a selected sheet's is heavier" {
  browser_only()
  set_time_limit(120s)
  tab = open_whole_page(false)
  tab.visit(seven)
  frame = tab.bounding_box(css(".frame[data-sheet='1']"))
  edge = BoundingBox { x: frame.x + 20.0, y: frame.y - 3.0, width: 66.0, height: 6.0 }
  plain = Picture(tab, "placed")
  expect plain.inside(edge).count(is_ink) > 30 and not plain.has_line(frame, frame.y, is_ink)
  tab.click(badge(1))
  tab.hover(css("h1"))
  expect 2 * Picture(tab, "selected").inside(edge).count(is_ink)
    > 3 * plain.inside(edge).count(is_ink)
}

test "the index's focus outline can be seen, and is clear of the legend and the scale bar" {
  browser_only()
  set_time_limit(120s)
  width = each(390, 1400)
  tab = open_tab("/")
  tab.resize(width, 1000)
  tab.click(badge(9))
  tab.press("right")
  picture = Picture(tab, "focus-{width}")
  index = tab.bounding_box("Sheet grid")
  legend = tab.bounding_box(css(".index .legend"))
  expect tab.bounding_box(css(".scale-bar")).y >= legend.y

  // The outline runs below the index, and there's bare paper between it and the legend's top.
  foot = index.y + index.height
  expect picture.has_line(index, foot + 3.0, colour => is_blue(colour) and is_ink(colour))
  gap = BoundingBox { ..legend, y: legend.y - 2.0, height: 2.0 }
  expect gap.y >= foot + 3.0
  expect picture.inside(gap).all(colour => colour == (0xfb, 0xf9, 0xf4))
}
