// The ground that the index's labels hide. Every sheet has a number, and a sliver has a caption
// under that, if there's room for one.
import ./camera { Camera }
import ./ground { Rect }
import ./series { Sheet }

// How large the lettering is. sheet_index.css enlarges it on a phone.
pub table Screen | percent: Int {
  wide           | 100
  phone          | 160
}

// These are in the drawing's units, from a sheet's centre. They allow for the longest wording.
const number_box = Rect { left: -12, top: -12, right: 12, bottom: 12 }
const caption_box = Rect { left: -48, top: 15, right: 48, bottom: 34 }

pub data Labels { sheets: [Sheet], shot: Camera, screen: Screen }

// Where two captions would meet, neither is shown, so that one isn't read as the other's.
pub fn Labels.has_caption(self, sheet: Sheet) -> Bool {
  wanted = @caption(sheet)
  sheet.is_sliver
    and @shot.shows(wanted)
    and @sheets.all(other => other.number == sheet.number or not @is_in_the_way(other, wanted))
}

fn Labels.is_in_the_way(self, sheet: Sheet, wanted: Rect) -> Bool {
  @number(sheet).meets(wanted) or (sheet.is_sliver and @caption(sheet).meets(wanted))
}

fn Labels.number(self, sheet: Sheet) -> Rect { @under(number_box, sheet) }

pub fn Labels.caption(self, sheet: Sheet) -> Rect { @under(caption_box, sheet) }

fn Labels.under(self, box: Rect, sheet: Sheet) -> Rect {
  box.placed(sheet.frame.centre(), (@shot.unit * @screen.percent).ceil_div(100))
}
