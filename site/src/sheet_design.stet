// What one sheet shows: its paper, less the margins, at its scale.

pub const first_scale = 20_000
pub const last_scale = 60_000
pub const scale_step = 500

// The N of 1:N, so a greater number is a smaller scale.
pub type Scale = Int where first_scale <= it <= last_scale and it % scale_step == 0

pub const narrowest_margin = 0
pub const widest_margin = 40

// The blank paper on each of the four sides, in millimetres.
pub type Margin = Int where narrowest_margin <= it <= widest_margin

pub const least_overlap = 0
pub const most_overlap = 3000
pub const overlap_step = 100

// The ground that two neighbours on the grid both show, in metres.
pub type Overlap = Int where least_overlap <= it <= most_overlap and it % overlap_step == 0

// The sides are in millimetres.
pub table Paper | label: Str | long_side: Int | short_side: Int {
  a2            | "A2"       | 594            | 420
  b2            | "B2"       | 707            | 500
  a1            | "A1"       | 841            | 594
  b1            | "B1"       | 1000           | 707
  a0            | "A0"       | 1189           | 841
}

// They're ISO 216's sizes, where each is the one above it folded in half.
claim (Paper.a0.long_side, Paper.a0.short_side) == (1189, 841)
claim (Paper.b1.long_side, Paper.b1.short_side) == (1000, 707)
claim is_half_of(:a1, :a0) and is_half_of(:a2, :a1) and is_half_of(:b2, :b1)

spec fn is_half_of(half: Paper, whole: Paper) -> Bool {
  half.long_side == whole.short_side and half.short_side == whole.long_side / 2
}

pub type Orientation = landscape | portrait

pub table Orientation.turned(self) -> Orientation {
  :landscape => :portrait
  :portrait  => :landscape
}

pub data SheetDesign {
  scale: Scale,
  paper: Paper,
  orientation: Orientation,
  margin: Margin,
  overlap: Overlap,
}

pub data Extent { width: Int, height: Int }

// The whole paper, in millimetres.
pub fn SheetDesign.paper_size(self) -> Extent {
  claim max(result.width, result.height) == @paper.long_side
  claim min(result.width, result.height) == @paper.short_side
  claim (result.width > result.height) == (@orientation == :landscape)

  match @orientation {
    :landscape => Extent { width: @paper.long_side, height: @paper.short_side }
    :portrait => Extent { width: @paper.short_side, height: @paper.long_side }
  }
}

// The paper inside the margins, in millimetres.
pub fn SheetDesign.map_size(self) -> Extent {
  paper = @paper_size()
  Extent { width: paper.width - 2 * @margin, height: paper.height - 2 * @margin }
}

// The ground that a sheet shows, in metres. It's rounded down, so it never reaches the margins.
pub fn SheetDesign.ground_size(self) -> Extent {
  claim fills(result.width, @paper_size().width - 2 * @margin, @scale)
  claim fills(result.height, @paper_size().height - 2 * @margin, @scale)

  // However the controls are set, a sheet has ground that none of its neighbours show.
  claim result.width > 2 * @overlap and result.height > 2 * @overlap

  map = @map_size()
  Extent { width: map.width * @scale / 1000, height: map.height * @scale / 1000 }
}

// Whether this much ground fits on this much paper, with no room for another metre.
spec fn fills(metres: Int, millimetres: Int, scale: Int) -> Bool {
  metres * 1000 <= millimetres * scale < (metres + 1) * 1000
}

// How far it is from each sheet to the next, in metres.
pub fn SheetDesign.pitch(self) -> Extent {
  ground = @ground_size()
  Extent { width: ground.width - @overlap, height: ground.height - @overlap }
}
