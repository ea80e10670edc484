// The park, as it's drawn under the sheets. Units are metres.
import ./carrow
import ./ground { Point, Rect }
import ./scenery

// A place's mark and the longest name, in the drawing's units.
const name_box = Rect { left: -34, top: -18, right: 34, bottom: 3 }

pub view ParkMap() {
  boundary = points(carrow.boundary)

  <clipPath id="park-clip"><polygon points={boundary}/></clipPath>
  <polygon class="park" points={boundary}/>
  <g clip-path="url(#park-clip)">
    <path class="contours" d={scenery.contour_path()} transform="scale({scenery.contour_unit})"/>
    for at, river in carrow.rivers key at { <polyline class="river" points={points(river)}/> }
    for at, lake in scenery.lakes key at { <polygon class="lake" points={points(lake)}/> }
  </g>
}

// `unit` is the camera's. A name is left out if it's under one of the sheets' `numbers` or
// `captions`, and they all are from so far away that they'd run together.
pub view PlaceNames(unit: Int, numbers: List<Point>, captions: List<Rect>) {
  for place in carrow.places if unit < 150 and is_clear(place.at, numbers, unit) {
    if captions.any(caption => caption.meets(name_box.on_ground(place.at, unit))) { continue }
    <g
      class="place {place.kind.name}"
      transform="translate({place.at.x} {place.at.y}) scale({unit})"
    >
      match place.kind {
        :summit => <path d="M0-3.5 3.5 2.5h-7z"/>
        :village => <circle r="2"/>
      }
      <text y="-7">{place.name}</text>
    </g>
  }
}

fn is_clear(place: Point, numbers: [Point], unit: Int) -> Bool {
  numbers.all(
    at => (at.x - place.x).abs() > 40 * unit or (at.y + 7 * unit - place.y).abs() > 20 * unit
  )
}

fn points(line: [Point]) -> Text { line.map(point => "{point.x},{point.y}").join(" ") }
