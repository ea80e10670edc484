// Carrow Fells, an invented national park.
import extra/perlin
import ./ground { Point }
import ./outline
import ./park { Park }

// The boundary's main corners, clockwise, in hundreds of metres. Its arms are what leave slivers.
const corners: List<(Int, Int)> = [
  (118, 62), (142, 38), (176, 34), (204, 52), (232, 78), (268, 84), (300, 66), (322, 34),
  (352, 12), (378, 18), (380, 50), (372, 84), (396, 108), (436, 112), (470, 130), (476, 164),
  (452, 192), (446, 224), (470, 252), (506, 268), (538, 292), (540, 318), (510, 324), (472, 306),
  (432, 300), (396, 310), (366, 298), (340, 270), (312, 268), (298, 298), (292, 338), (268, 372),
  (240, 398), (214, 388), (204, 354), (180, 326), (144, 314), (116, 290), (112, 256), (94, 230),
  (60, 226), (26, 218), (12, 194), (32, 174), (68, 168), (100, 152), (112, 124), (106, 92),
]

pub const boundary: List<Point> = outline.along_hectares(wandering(corners + [corners[0]]))

// Each runs from its source to beyond the boundary.
pub const rivers: List<List<Point>> = [
  wandering([(236, 206), (274, 218), (314, 216), (330, 244), (324, 290)]),
  wandering([(196, 136), (160, 172), (150, 212), (124, 232), (90, 250)]),
  wandering([(286, 168), (330, 158), (376, 164), (420, 158), (490, 160)]),
  wandering([(268, 128), (292, 106), (272, 70)]),
  wandering([(238, 262), (256, 300), (256, 346), (236, 410)]),
]

pub type Landmark = summit | village

pub data Place { key name: Text, kind: Landmark, at: Point }

pub const places: List<Place> = [
  place("High Carrow", :summit, 232, 148),
  place("Raven Pike", :summit, 156, 84),
  place("Grey Horn", :summit, 350, 56),
  place("Whin Law", :summit, 406, 246),
  place("Black Dodd", :summit, 186, 276),
  place("Aldwath", :village, 322, 226),
  place("Ness End", :village, 62, 198),
  place("Thornsett", :village, 424, 148),
  place("Kelder", :village, 248, 344),
  place("Far Howe", :village, 498, 294),
  place("Ulthwaite", :village, 300, 112),
  place("Birkrigg", :village, 146, 186),
]

pub fn survey() -> Park { outline.survey(boundary) }

pub fn nearest_place(to: Point) -> Text {
  nearest = places.min_by(place => (place.at.x - to.x).pow(2) + (place.at.y - to.y).pow(2))
  (nearest else panic("the park has places")).name
}

fn place(name: Str, kind: Landmark, x: Int, y: Int) -> Place {
  Place { name, kind, at: Point { x: x * 100, y: y * 100 } }
}

// Joins the turns by lines that wander, as walls and streams do. It stops just short of the last.
fn wandering(turns: [(Int, Int)]) -> List<Point> {
  steps = 12
  var points = List<Point>()
  for at, (next_x, next_y) in turns[1..] {
    (x, y) = turns[at]
    for step in 0..steps {
      straight = Point {
        x: 100 * x + 100 * (next_x - x) * step / steps,
        y: 100 * y + 100 * (next_y - y) * step / steps,
      }

      points.push(Point { x: straight.x + drift(straight, 1), y: straight.y + drift(straight, 2) })
    }
  }

  points
}

fn drift(at: Point, seed: u64) -> Int {
  noise = perlin.Noise { grid_spacing: 5000.0, seed, octaves: 4 }
  (700.0 * noise.sample(F64(at.x), F64(at.y))).to_int_clamped()
}
