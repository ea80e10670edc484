import test_tabs { BrowserTab, css, open_tab }
import ./carrow
import ./helpers { drawn_frames, drawn_outline, is_inside, nine_moved, text_of }
import ./outline { encloses_some, is_all_on }

with test_tabs

test "the index draws numbered sheets that cover the boundary" {
  tab = open_tab("/")
  frames = drawn_frames(tab)
  expect tab.texts(css(".sheet-number")) == List.filled_by(11, at => "{at + 1}")
  expect frames.size == 11
  expect frames.all(frame => frame.width() == 20_025 and frame.height() == 13_850)
  expect is_all_on(carrow.boundary, frames)

  // Sheet 5 is on the anchor, with sheet 6 to its east and sheet 8 to its south.
  expect frames[4].centre() == Point { x: 25_000, y: 18_000 }
  expect frames[4].right - frames[5].left == 1000 and frames[4].bottom - frames[7].top == 1000
}

test "no sheet is kept for ground that's just outside the boundary" {
  tab = open_tab("/?x=22300&y=22800")
  (frames, boundary) = (drawn_frames(tab), drawn_outline(tab, ".park"))
  for frame in frames {
    own_ground = frame.without(frames.filter(other => other != frame))
    expect own_ground.any(piece => encloses_some(boundary, piece))
  }
}

test "each sheet's number is in the middle of its frame" {
  tab = open_tab("/")
  numbers = tab.bounding_boxes(css(".sheet-label circle"))
  for at, frame in tab.bounding_boxes(css(".frame")) {
    expect (numbers[at].x + numbers[at].width / 2.0).is_near(frame.x + frame.width / 2.0, 1.0)
    expect (numbers[at].y + numbers[at].height / 2.0).is_near(frame.y + frame.height / 2.0, 1.0)
  }
}

test "slivers stand out, and say how little they add" {
  tab = open_tab("/")
  tab.resize(each(360, 1280), 800)
  expect text_of(tab, ".sliver .sheet-number") == "10 | 11"
  expect text_of(tab, ".adds") == "adds 0.4 km² | adds 7.4 km²"
  expect tab.count(css(".sheet.sliver")) == 2
  expect tab.is_visible("Sliver: adds under 9.0 km²")
}

test "a caption that has room only on a wide screen leaves just its number on a phone" {
  tab = open_tab("/?scale=20000&paper=b2&margin=27&overlap=2600&x=29400&y=19920")
  expect tab.texts(css(".adds")).size == 6 and tab.texts(css(".adds"))[0] == "adds <0.1 km²"
  tab.resize(360, 800)
  expect not tab.is_visible("adds <0.1 km²")
  expect text_of(tab, ".sliver .sheet-number") == "1 | 2 | 11 | 12 | 24 | 27"
}

const crowded: List<Text> = [
  "/?scale=20000&paper=a2&margin=40&overlap=3000",
  "/?scale=20000&paper=a2&margin=40&overlap=3000&orientation=portrait",
  "/?scale=20000&paper=b2&margin=27&overlap=2600&x=29400&y=19920",
  "/?orientation=portrait&x=20000&y=18000",
  "/?sheet=25000,18000,portrait&sheet=45125,30850,landscape",
  "/?paper=a2&sheet=-100000,-100000,portrait" + "&sheet=100000,100000,landscape".repeat(19),
]

test "no sheet's label runs into another's, or off the index" {
  set_time_limit(120s)
  tab = open_tab(crowded[each(0..crowded.size)])
  for width in [360, 639, 640, 1280] {
    tab.resize(width, 800)
    edge = tab.bounding_box("Sheet grid")
    boxes = tab.bounding_boxes(css(".badge, .adds"))
    for box in boxes {
      expect boxes.count(other => other.overlaps(box)) == 1
      expect is_inside(box, edge)
    }
  }
}

test "sheets on one centre each say that they add nothing, on a phone too" {
  set_time_limit(120s)
  tab = open_tab("/?{nine_moved}&{nine_moved}")
  tab.resize(each(360, 1280), 800)
  expect text_of(tab, ".adds") == "adds nothing | adds nothing | adds 7.4 km²"
  expect tab.bounding_boxes(css(".leader")).size == 1
}

// The rectangles that a sliver's red fill is drawn from, before it's clipped to the park.
fn drawn_scrap(tab: BrowserTab, sheet: Int) -> List<Rect> {
  var shape = tab.attribute(css(".sheet:has([data-sheet='{sheet}']) .scrap"), "d") else ""
  for mark in ["M", "H", "V", "z"] { shape = shape.replace(mark, ",") }
  shape.words().list().map(piece => {
    [left, top, right, bottom, back] =
      piece.split(',').list().filter_map(part => part.to_int()) else panic("it isn't a rectangle")
    expect back == left
    Rect { left, top, right, bottom }
  })
}

test "a sliver is filled red just where no other sheet reaches" {
  set_time_limit(120s)
  tab = open_tab("/?scale=20000&paper=b2&margin=27&overlap=2600&x=29400&y=19920")
  frames = drawn_frames(tab)
  expect tab.count(css(".scrap[clip-path='url(#park-clip)']")) == 6
  for sheet in [1, 2, 11, 12, 24, 27] {
    (frame, scrap) = (frames[sheet - 1], drawn_scrap(tab, sheet))
    for y in frame.top - 100..frame.bottom + 100 by 100 {
      for x in frame.left - 100..frame.right + 100 by 100 {
        is_its_own = frame.has(x, y) and frames.count(other => other.has(x, y)) == 1
        expect scrap.any(piece => piece.has(x, y)) == is_its_own
      }
    }
  }
}

test "the scale bar is to the map's scale" {
  tab = open_tab("/")
  sheet = tab.bounding_box(css(".frame[data-sheet='5']"))
  expect tab.bounding_box(css(".scale-bar")).width.is_near(sheet.width * 10.0 / 20.025, 1.0)
}

test "a place's name makes way for a sheet's number" {
  tab = open_tab("/")
  expect tab.is_visible(css(".place", text: "High Carrow"))
    and not tab.is_visible(css(".place", text: "Ness End"))
  for _ in 0..8 { tab.press_in("Sheet grid", "up") }
  expect tab.is_visible(css(".place", text: "Ness End"))
}

test "a place's name makes way for a sliver's caption" {
  tab = open_tab("/?paper=a2&overlap=3000&x=18000&y=12000")
  names = tab.bounding_boxes(css(".place"))
  for caption in tab.bounding_boxes(css(".adds")) {
    expect not names.any(name => name.overlaps(caption))
  }
}

test "from far away the index names no place, and still numbers every sheet" {
  set_time_limit(120s)
  tab = open_tab("/")
  tab.resize(1400, 800)
  expect tab.texts(css(".place text")).size == 11
  tab.visit("/?sheet=100000,90000,landscape")
  expect tab.count(css(".place")) == 0
  expect tab.texts(css(".sheet-number")) == List.filled_by(12, at => "{at + 1}")
}
