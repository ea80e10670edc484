import widgets/tooltips { Tooltips }
import ./break_even_chart { BreakEvenChart }
import ./controls { Controls }
import ./headline { Headline }
import ./sheet_index { SheetIndex }
import ./staircase_chart { StaircaseChart }

view Page() {
  <main>
    <header class="masthead">
      <h1>"Map Series Sheet Planner"</h1>
    </header>
    <Headline/>
    <Controls/>
    <div class="charts">
      <SheetIndex/>
      <StaircaseChart/>
      <BreakEvenChart/>
    </div>
    <Tooltips/>
  </main>
}
