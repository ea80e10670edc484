// The ground that the index's labels hide. Every sheet has a number, and a sliver has a caption
// under that, if there's room for one.
import ./camera { Camera }
import ./ground { Point, Rect }
import ./series { Sheet }

// How large the lettering is. sheet_index.css enlarges it on a phone.
pub table Screen | percent: Int {
  wide           | 100
  phone          | 160
}

// These are in the drawing's units, from the middle of a number. They allow for the longest
// wording.
const number_box = Rect { left: -12, top: -12, right: 12, bottom: 12 }
const caption_box = Rect { left: -48, top: 15, right: 48, bottom: 34 }

// A number stands aside by steps of this many units. It goes a little further to have room for its
// caption too, and for itself, as far as across the whole drawing.
const step = 26
const steps_for_caption = 2
const most_steps = (camera.width + camera.height) / step

// `spots` has the ground under each sheet's number.
pub type Labels { sheets: [Sheet], shot: Camera, screen: Screen, spots: List<Point> }

// Each number is on its sheet's centre, unless a placed sheet has crowded it out.
pub fn Labels.new(sheets: [Sheet], shot: Camera, screen: Screen) -> Labels {
  var labels = Labels { sheets, shot, screen, spots: sheets.map(sheet => sheet.frame.centre()) }
  if sheets.any(sheet => sheet.is_placed()) { labels.spread() }
  labels
}

// The grid's numbers have first call on their centres, and then the last placed, so that those that
// stand aside to the west or north are still in reading order.
fn Labels.spread(edit self) {
  var numbers = List<Rect>(), all_lettering = List<Rect>(), crowded = List<Sheet>()
  for sheet in @sheets.sorted_by(it => (it.is_placed(), -it.number)) {
    // A drag can take a sheet out of view, and its number goes with it.
    if @has_room(@number(sheet), numbers) or not @shot.ground().meets(@number(sheet)) {
      numbers.push(@number(sheet))
      all_lettering.extend(lettering(sheet).map(box => @under(box, sheet)))
    } else {
      crowded.push(sheet)
    }
  }

  for sheet in crowded {
    spot = @nearest_room(sheet, lettering(sheet), all_lettering, steps_for_caption)
      else @nearest_room(sheet, [number_box], numbers, most_steps)
      else sheet.frame.centre()
    @spots[sheet.number - 1] = spot
    numbers.push(@number(sheet))
    all_lettering.extend(lettering(sheet).map(box => @under(box, sheet)))
  }
}

fn lettering(sheet: Sheet) -> List<Rect> {
  if sheet.is_sliver { [number_box, caption_box] } else { [number_box] }
}

fn Labels.nearest_room(self, sheet: Sheet, boxes: [Rect], taken: [Rect], steps: Int) -> Point? {
  (centre, unit) = (sheet.frame.centre(), @unit())
  for distance in 1..=steps {
    for down in 0..=distance {
      across = distance - down
      for (east, south) in [(-across, -down), (across, -down), (-across, down), (across, down)] {
        spot = Point { x: centre.x + east * step * unit, y: centre.y + south * step * unit }
        if boxes.all(box => @has_room(box.on_ground(spot, unit), taken)) { return spot }
      }
    }
  }

  none
}

fn Labels.has_room(self, wanted: Rect, taken: [Rect]) -> Bool {
  @shot.shows(wanted) and not taken.any(box => box.meets(wanted))
}

pub fn Labels.spot(self, sheet: Sheet) -> Point { @spots[sheet.number - 1] }

// Where two captions would meet, neither is shown, so that one isn't read as the other's.
pub fn Labels.has_caption(self, sheet: Sheet) -> Bool {
  wanted = @caption(sheet)
  sheet.is_sliver
    and @shot.shows(wanted)
    and @sheets.all(other => other.number == sheet.number or not @is_in_the_way(other, wanted))
}

fn Labels.is_in_the_way(self, sheet: Sheet, wanted: Rect) -> Bool {
  @number(sheet).meets(wanted) or (sheet.is_sliver and @caption(sheet).meets(wanted))
}

fn Labels.number(self, sheet: Sheet) -> Rect { @under(number_box, sheet) }

pub fn Labels.caption(self, sheet: Sheet) -> Rect { @under(caption_box, sheet) }

fn Labels.under(self, box: Rect, sheet: Sheet) -> Rect { box.on_ground(@spot(sheet), @unit()) }

// The metres under one unit of the lettering.
fn Labels.unit(self) -> Int { (@shot.unit * @screen.percent).ceil_div(100) }
