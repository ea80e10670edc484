import widgets/tooltips { Tooltips }
import ./accounts { Accounts }
import ./break_even_chart { BreakEvenChart }
import ./controls { Controls }
import ./headline { Headline }
import ./paper_diagram { PaperDiagram }
import ./sheet_index { SheetIndex }
import ./staircase_chart { StaircaseChart }

view Page() {
  <main>
    <header class="masthead">
      <h1>"Map Series Sheet Planner"</h1>
    </header>
    <Headline/>
    <Controls/>
    <div class="charts">
      <SheetIndex/>
      <StaircaseChart/>
      <BreakEvenChart/>
    </div>
    <div class="workings">
      <PaperDiagram/>
      <Accounts/>
    </div>
    <Tooltips/>
  </main>
}
