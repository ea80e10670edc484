// Which of the index's lettering shows, and where. Each piece hides a box of ground, and they take
// their room in this order: every sheet's number, then the slivers' captions, then places' names.
import ./camera { Camera }
import ./carrow { Place }
import ./ground { Point, Rect }
import ./series { Sheet }

// How large the lettering is. sheet_index.css enlarges it on a phone.
table Screen | percent: Int {
  wide       | 100
  phone      | 160
}

// These are in the drawing's units, from the middle of a number. They allow for the longest
// wording.
const number_box = Rect { left: -12, top: -12, right: 12, bottom: 12 }
const caption_box = Rect { left: -48, top: 15, right: 48, bottom: 34 }

// A name makes way for this middle part of a number, and may pass under its rim.
const digits_box = Rect { left: -6, top: -10, right: 6, bottom: 9 }

// A place's mark and the longest name, from the middle of the mark.
const name_box = Rect { left: -34, top: -18, right: 34, bottom: 3 }

// Once a unit of the drawing is this many metres, the names would run together, so none is shown.
const too_far_for_names = 150

// A number stands aside by steps of this many units. It goes a little further to have room for its
// caption too, and for itself, as far as across the whole drawing.
const step = 26
const steps_for_caption = 2
const most_steps = (camera.width + camera.height) / step

// `named` has the places whose names have room.
pub data Lettering { labels: List<Label>, named: List<Place> }

// A sheet's number and caption. The page has them for both screens, and its styles show one.
pub data Label { sheet: Sheet, wide: Spot, phone: Spot }

// `at` is the ground under the number.
pub data Spot { at: Point, has_caption: Bool }

pub fn Lettering.new(sheets: [Sheet], places: [Place], shot: Camera) -> Lettering {
  (wide, phone) = (ScreenLabels(sheets, shot, :wide), ScreenLabels(sheets, shot, :phone))
  labels = sheets.map(sheet => Label { sheet, wide: wide.spot(sheet), phone: phone.spot(sheet) })

  // A phone shows only a place's mark, and goes by the room on a wide screen.
  Lettering { named: with_room(places, labels.map(label => label.wide), shot.unit), labels }
}

fn with_room(places: [Place], spots: [Spot], unit: Int) -> List<Place> {
  if unit >= too_far_for_names { return [] }

  // The digits take a metre more all round, since a name may not even touch them.
  taken = spots.map(it => digits_box.on_ground(it.at, unit).inset(-1, -1))
    + spots.filter(it => it.has_caption).map(it => caption_box.on_ground(it.at, unit))
  places.filter(place => is_clear(name_box.on_ground(place.at, unit), taken))
}

fn is_clear(wanted: Rect, taken: [Rect]) -> Bool { not taken.any(box => box.meets(wanted)) }

// The sheets' labels on one kind of screen. `points` has the ground under each sheet's number.
type ScreenLabels { sheets: [Sheet], shot: Camera, screen: Screen, points: List<Point> }

// Each number is on its sheet's centre, unless a placed sheet has crowded it out.
fn ScreenLabels.new(sheets: [Sheet], shot: Camera, screen: Screen) -> ScreenLabels {
  var labels = ScreenLabels {
    sheets,
    shot,
    screen,
    points: sheets.map(sheet => sheet.frame.centre()),
  }

  if sheets.any(sheet => sheet.is_placed()) { labels.spread() }
  labels
}

// The grid's numbers have first call on their centres, and then the last placed, so that those that
// stand aside to the west or north are still in reading order.
fn ScreenLabels.spread(edit self) {
  var numbers = List<Rect>(), all_lettering = List<Rect>(), crowded = List<Sheet>()
  for sheet in @sheets.sorted_by(it => (it.is_placed(), -it.number)) {
    // A drag can take a sheet out of view, and its number goes with it.
    if @has_room(@number(sheet), numbers) or not @shot.ground().meets(@number(sheet)) {
      numbers.push(@number(sheet))
      all_lettering.extend(boxes_of(sheet).map(box => @under(box, sheet)))
    } else {
      crowded.push(sheet)
    }
  }

  for sheet in crowded {
    point = @nearest_room(sheet, boxes_of(sheet), all_lettering, steps_for_caption)
      else @nearest_room(sheet, [number_box], numbers, most_steps)
      else sheet.frame.centre()
    @points[sheet.number - 1] = point
    numbers.push(@number(sheet))
    all_lettering.extend(boxes_of(sheet).map(box => @under(box, sheet)))
  }
}

fn boxes_of(sheet: Sheet) -> List<Rect> {
  if sheet.is_sliver { [number_box, caption_box] } else { [number_box] }
}

fn ScreenLabels.nearest_room(
  self,
  sheet: Sheet,
  boxes: [Rect],
  taken: [Rect],
  steps: Int,
) -> Point? {
  (centre, unit) = (sheet.frame.centre(), @unit())
  for distance in 1..=steps {
    for down in 0..=distance {
      across = distance - down
      for (east, south) in [(-across, -down), (across, -down), (-across, down), (across, down)] {
        point = Point { x: centre.x + east * step * unit, y: centre.y + south * step * unit }
        if boxes.all(box => @has_room(box.on_ground(point, unit), taken)) { return point }
      }
    }
  }

  none
}

fn ScreenLabels.has_room(self, wanted: Rect, taken: [Rect]) -> Bool {
  @shot.shows(wanted) and is_clear(wanted, taken)
}

fn ScreenLabels.spot(self, sheet: Sheet) -> Spot {
  Spot { at: @points[sheet.number - 1], has_caption: @has_caption(sheet) }
}

// Where two captions would meet, neither is shown, so that one isn't read as the other's.
fn ScreenLabels.has_caption(self, sheet: Sheet) -> Bool {
  wanted = @caption(sheet)
  sheet.is_sliver
    and @shot.shows(wanted)
    and @sheets.all(other => other.number == sheet.number or not @is_in_the_way(other, wanted))
}

fn ScreenLabels.is_in_the_way(self, sheet: Sheet, wanted: Rect) -> Bool {
  @number(sheet).meets(wanted) or (sheet.is_sliver and @caption(sheet).meets(wanted))
}

fn ScreenLabels.number(self, sheet: Sheet) -> Rect { @under(number_box, sheet) }

fn ScreenLabels.caption(self, sheet: Sheet) -> Rect { @under(caption_box, sheet) }

fn ScreenLabels.under(self, box: Rect, sheet: Sheet) -> Rect {
  box.on_ground(@points[sheet.number - 1], @unit())
}

// The metres under one unit of the lettering.
fn ScreenLabels.unit(self) -> Int { (@shot.unit * @screen.percent).ceil_div(100) }
