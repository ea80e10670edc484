// One sheet of paper, to show how much of it is map. The drawing's units are millimetres.
import ./planner
import ./settings
import ./sheet_design { SheetDesign, narrowest_margin, widest_margin }
import ./slider { Slider }
import ./words { km }

pub view PaperDiagram() {
  design = planner.design
  (paper, map, ground) = (design.paper_size(), design.map_size(), design.ground_size())

  <section id="one-sheet">
    <h2>"One sheet"</h2>
    <p>"The margins leave {map.width} × {map.height} mm of map."</p>
    <svg
      viewBox="0 0 {paper.width} {paper.height}"
      role="img"
      aria-label="It shows {km(ground.width)} by {km(ground.height)} km"
    >
      <rect class="blank" width={paper.width} height={paper.height}/>
      <rect
        class="mapped"
        x={design.margin}
        y={design.margin}
        width={map.width}
        height={map.height}
      />
      <text x="50%" y="50%" font-size={F64(paper.height) / 14.0}>
        "{km(ground.width)} × {km(ground.height)} km"
      </text>
    </svg>
    <Slider
      label="Margin"
      reading="{design.margin} mm"
      amount={design.margin}
      min={narrowest_margin}
      max={widest_margin}
      on.slide={settings.set_design(SheetDesign { ..planner.design, margin: value })}
    />
    <p>
      "Sheets that you place stay where you put them, and a regular grid covers the rest of the park. "
      "A grid sheet is left out if the others already show all the park that it would. "
      "Best fit releases any placed sheets, and moves the grid to where it takes the fewest."
    </p>
  </section>
}
