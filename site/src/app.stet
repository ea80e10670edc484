import widgets/tooltips { Tooltips }
import ./accounts { Accounts }
import ./break_even_chart { BreakEvenChart }
import ./controls { Controls }
import ./headline { Headline }
import ./paper_diagram { PaperDiagram }
import ./planner
import ./sheet_index { SheetIndex }
import ./sheet_list { SheetList }
import ./staircase_chart { StaircaseChart }

view Page() {
  <main on.pointerout={planner.point_at(none)}>
    <header class="masthead">
      <h1>"Map Series Sheet Planner"</h1>
    </header>
    <Headline/>
    <Controls/>
    <div class="charts">
      <SheetIndex/>
      <StaircaseChart/>
      <BreakEvenChart/>
    </div>
    <div class="workings">
      <SheetList/>
      <PaperDiagram/>
      <Accounts/>
    </div>
    <Tooltips/>
  </main>
}
