import test_tabs { BoundingBox, BrowserTab, css, open_tab }
import ./ground { Rect }
import ./helpers { drawn_frame, drawn_frames, drawn_outline }

with test_tabs

test "the park that's drawn is the one that was surveyed for the sheets to cover" {
  tab = open_tab("/")
  expect drawn_outline(tab, ".park") == carrow.boundary
  expect drawn_outline(tab, "#park-clip polygon") == carrow.boundary
}

// Whether a box on the screen is over this ground, going by where the first sheet is. It may be out
// by a pixel and a half, for the width of its line.
fn is_over(tab: BrowserTab, box: BoundingBox, ground: Rect) -> Bool {
  (frame, shown) = (drawn_frame(tab, 1), tab.bounding_box(css(".frame[data-sheet='1']")))
  metre = shown.width / F64(frame.width())
  box.x.is_near(shown.x + F64(ground.left - frame.left) * metre, 1.5)
    and box.y.is_near(shown.y + F64(ground.top - frame.top) * metre, 1.5)
    and box.width.is_near(F64(ground.width()) * metre, 1.5)
    and box.height.is_near(F64(ground.height()) * metre, 1.5)
}

test "on the screen, the park and the sheets share one scale and one origin" {
  tab = open_tab(each("/", "/?scale=60000&paper=b1&orientation=portrait"))
  (xs, ys) = (carrow.boundary.map(at => at.x).sorted(), carrow.boundary.map(at => at.y).sorted())
  extent = Rect { left: xs[0], top: ys[0], right: xs[xs.size - 1], bottom: ys[ys.size - 1] }
  expect is_over(tab, tab.bounding_box(css(".park")), extent)
  boxes = tab.bounding_boxes(css(".frame"))
  for at, frame in drawn_frames(tab) { expect is_over(tab, boxes[at], frame) }
}
