import widgets/toasts { ToastList }
import widgets/tooltips { Tooltips }
import ./accounts { Accounts }
import ./address
import ./break_even_chart { BreakEvenChart }
import ./controls { Controls }
import ./headline { Headline }
import ./keyboard
import ./paper_diagram { PaperDiagram }
import ./planner
import ./pointing
import ./sheet_index { SheetIndex }
import ./sheet_list { SheetList }
import ./staircase_chart { StaircaseChart }
import ./undoable

view Page() {
  <main
    on.pointerout={pointing.point_at(none)}
    on.keydown={if event.key == "Escape" { keyboard.escape() }}
  >
    <header class="masthead">
      <h1>"Map Series Sheet Planner"</h1>
      <button class="ghost small" on.click={address.copy_link()}>"Copy link"</button>
      <button
        class="ghost small"
        disabled={not planner.is_changed}
        on.click={undoable.start_over()}
      >
        "Start over"
      </button>
    </header>
    <Headline/>
    <Controls/>
    <div class="charts">
      <SheetIndex/>
      <StaircaseChart/>
      <BreakEvenChart/>
    </div>
    <div class="workings">
      <SheetList/>
      <PaperDiagram/>
      <Accounts/>
    </div>
    <Tooltips/>
    <ToastList/>
  </main>
}
