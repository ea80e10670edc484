// The first chart: the sheets, drawn over the park. Inside its `ground` group, units are metres.
import ./camera { Camera }
import ./carrow
import ./dragging
import ./ground { Point, Rect }
import ./keyboard
import ./lettering { Label, Lettering }
import ./park_map { ParkMap, PlaceNames }
import ./planner
import ./pointing
import ./selection
import ./selection_bar { SelectionBar }
import ./series { Sheet }
import ./undoable
import ./words

pub view SheetIndex() {
  <figure class="chart index">
    <figcaption>
      <h2>"Sheet index"</h2>
      <p>"Drag the grid across Carrow Fells, an invented national park."</p>
      <label>
        <input
          type="checkbox"
          role="switch"
          checked={planner.layout == :fitted}
          on.change={undoable.set_fitted(checked)}
        />
        "Best fit"
      </label>
    </figcaption>
    <SelectionBar/>
    <svg
      id="index"
      viewBox="0 0 {camera.width} {camera.height}"
      class.held={dragging.is_dragging}
      tabindex="0"
      role="application"
      aria-label="Sheet grid"
      aria-description="The arrow keys move the selected sheet, or else the grid, by 500 metres, or by 100 with Shift. Enter selects the next sheet."
      on.pointerdown={dragging.press(event)}
      on.pointermove={dragging.move(event)}
      on.pointerup={dragging.lift(event)}
      on.pointercancel={dragging.cancel()}
      on.contextmenu={dragging.open_menu(event)}
      on.keydown={keyboard.press_key(event)}
    >
      <defs>
        <pattern
          id="hatch"
          width="700"
          height="700"
          patternUnits="userSpaceOnUse"
          patternTransform="rotate(45)"
        >
          <rect class="hatch" width="70" height="700"/>
        </pattern>
      </defs>
      <g transform="translate({camera.width / 2} {camera.height / 2})">
        Camera { centre, unit } = dragging.shot
        <g
          class="ground"
          style.transform="scale({1.0 / F64(unit)}) translate({-centre.x}px, {-centre.y}px)"
        >
          <ParkMap/>
          for sheet in planner.series.sheets { <SheetFrame sheet={sheet}/> }
          <AllLettering/>
        </g>
      </g>
    </svg>
    <Legend/>
  </figure>
}

view SheetFrame(sheet: Sheet) {
  <g
    class="sheet"
    class.placed={sheet.is_placed()}
    class.selected={selection.sheet?.id == sheet.id}
    class.sliver={sheet.is_sliver}
    class.pointed={pointing.number == sheet.number}
    on.pointerover={pointing.point_at(sheet.number)}
  >
    if sheet.is_sliver {
      <Box rect={sheet.frame} fill="url(#hatch)"/>
      <path d={path(sheet.own_ground)} class="scrap" clip-path="url(#park-clip)"/>
    }
    <Box rect={sheet.frame} class="frame" data-sheet={sheet.number}/>
  </g>
}

// As one shape, the pieces have no seams between them.
fn path(pieces: [Rect]) -> Text {
  pieces.map(it => "M{it.left},{it.top}H{it.right}V{it.bottom}H{it.left}z").join(" ")
}

view Box(rect: Rect, ...rect) {
  <rect x={rect.left} y={rect.top} width={rect.width()} height={rect.height()} .../>
}

// The numbers are drawn last, so that nothing lies over one.
view AllLettering() {
  Lettering { labels, named } = Lettering(planner.series.sheets, carrow.places, dragging.shot)

  <PlaceNames places={named} unit={dragging.shot.unit}/>
  for label in labels key label.sheet.number {
    centre = label.sheet.frame.centre()
    <Leader from={centre} to={label.wide.at} class="wide-screen"/>
    <Leader from={centre} to={label.phone.at} class="phone-screen"/>
    <Reach sheet={label.sheet} at={label.phone.at}/>
  }
  for label in labels key label.sheet.number { <SheetLabel label={label}/> }
}

// Joins a number that stands aside to its sheet's centre.
view Leader(from: Point, to: Point, ...path) {
  if from != to {
    <path class="leader" d="M{from.x},{from.y}L{to.x},{to.y}" .../>
  }
}

// On a phone, a number is smaller than a fingertip. These lie under all the numbers, so that a tap
// that's on one is never taken for its neighbour.
view Reach(sheet: Sheet, at: Point) {
  <circle
    class="reach phone-screen"
    cx={at.x}
    cy={at.y}
    r={32 * dragging.shot.unit}
    on.pointerdown={dragging.press_number(sheet.id)}
    on.pointerover={pointing.point_at(sheet.number)}
  />
}

view SheetLabel(label: Label) {
  Label { sheet, wide, phone } = label
  unit = F64(dragging.shot.unit)

  <g
    class="sheet-label"
    class.sliver={sheet.is_sliver}
    class.selected={selection.sheet?.id == sheet.id}
    on.pointerdown={dragging.press_number(sheet.id)}
    on.pointerover={pointing.point_at(sheet.number)}
    transform="translate({wide.at.x} {wide.at.y}) scale({unit})"
    style.--phone-shift="{F64(phone.at.x - wide.at.x) / unit}px {F64(phone.at.y - wide.at.y) / unit}px"
  >
    <g class="lettering">
      if sheet.is_placed() {
        <rect class="badge" x="-11" y="-11" width="22" height="22"/>
      } else {
        <circle class="badge" r="12"/>
      }
      <text class="sheet-number" y="4.5">"{sheet.number}"</text>
      if wide.has_caption or phone.has_caption {
        <text
          class="adds halo"
          class.wide-screen={wide.has_caption}
          class.phone-screen={phone.has_caption}
          y="28"
        >
          "adds {words.area(sheet.own_area)}"
        </text>
      }
    </g>
  </g>
}

view Legend() {
  <ul class="legend">
    <li><i class="swatch"></i>"A grid sheet, without its margins"</li>
    <li><i class="swatch placed"></i>"Placed singly"</li>
    <li>
      <i class="swatch sliver"></i>"Sliver: adds under {words.area(planner.series.sliver_limit())}"
    </li>
    <li
      class="scale-bar"
      style.width="{100.0 * 10_000.0 / F64(dragging.shot.unit * camera.width)}%"
    >
      "10 km"
    </li>
  </ul>
}
