// The park, as it's drawn under the sheets. Units are metres.
import ./carrow { Place }
import ./ground { Point }
import ./scenery

pub view ParkMap() {
  boundary = points(carrow.boundary)

  <clipPath id="park-clip"><polygon points={boundary}/></clipPath>
  <polygon class="park" points={boundary}/>
  <g clip-path="url(#park-clip)">
    <path class="contours" d={scenery.contour_path()} transform="scale({scenery.contour_unit})"/>
    for at, river in carrow.rivers key at { <polyline class="river" points={points(river)}/> }
    for at, lake in scenery.lakes key at { <polygon class="lake" points={points(lake)}/> }
  </g>
}

// `unit` is the camera's.
pub view PlaceNames(places: List<Place>, unit: Int) {
  for place in places {
    <g
      class="place {place.kind.name}"
      transform="translate({place.at.x} {place.at.y}) scale({unit})"
    >
      match place.kind {
        :summit => <path d="M0-3.5 3.5 2.5h-7z"/>
        :village => <circle r="2"/>
      }
      <text y="-7">{place.name}</text>
    </g>
  }
}

fn points(line: [Point]) -> Text { line.map(point => "{point.x},{point.y}").join(" ") }
