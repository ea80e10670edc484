// The bar of controls above the charts.
import icons { Icon }
import ./budget {
  Terms, highest_price, longest_run, lowest_price, price_step, run_step, shortest_run,
}
import ./planner
import ./settings
import ./sheet_design {
  Orientation, Paper, SheetDesign, first_scale, last_scale, least_overlap, most_overlap,
  overlap_step, scale_step,
}
import ./slider { Slider }
import ./words

pub view Controls() {
  <section class="controls" aria-label="The plan">
    <Slider
      label="Scale"
      reading={words.scale(planner.design.scale)}
      amount={planner.design.scale}
      min={first_scale}
      max={last_scale}
      step={scale_step}
      on.slide={settings.set_scale(value)}
    />
    <PaperPicker/>
    <Slider
      label="Overlap"
      reading="{words.km(planner.design.overlap)} km"
      amount={planner.design.overlap}
      min={least_overlap}
      max={most_overlap}
      step={overlap_step}
      on.slide={settings.set_design(SheetDesign { ..planner.design, overlap: value })}
    />
    <Slider
      label="Print run"
      reading={planner.terms.run.with_commas()}
      unit="a sheet"
      amount={planner.terms.run}
      min={shortest_run}
      max={longest_run}
      step={run_step}
      on.slide={settings.set_terms(Terms { ..planner.terms, run: value })}
    />
    <Slider
      label="Price"
      reading={words.money(planner.terms.price)}
      unit="a copy"
      amount={planner.terms.price}
      min={lowest_price}
      max={highest_price}
      step={price_step}
      on.slide={settings.set_terms(Terms { ..planner.terms, price: value })}
    />
  </section>
}

view PaperPicker() {
  size = planner.design.paper_size()

  <div class="control paper" role="group" aria-label="Paper">
    <div class="heading">"Paper" <b>"{size.width} × {size.height} mm"</b></div>
    <div class="choices">
      for paper in Paper.all {
        <button
          class="plain"
          aria-pressed={paper == planner.design.paper}
          on.click={settings.set_design(SheetDesign { ..planner.design, paper })}
        >
          {paper.label}
        </button>
      }
      <TurnButton orientation={:landscape} label="Landscape"/>
      <TurnButton orientation={:portrait} label="Portrait"/>
    </div>
  </div>
}

view TurnButton(orientation: Orientation, label: Str) {
  <button
    class="plain {orientation.name}"
    aria-label={label}
    data-tip={label}
    aria-pressed={orientation == planner.design.orientation}
    on.click={settings.set_design(SheetDesign { ..planner.design, orientation })}
  >
    <Icon
      name={
        if orientation == :landscape {
          icons.rectangle_horizontal
        } else {
          icons.rectangle_vertical
        }
      }
    />
  </button>
}
