import widgets/tooltips { Tooltips }
import ./controls { Controls }
import ./headline { Headline }
import ./sheet_index { SheetIndex }
import ./staircase_chart { StaircaseChart }

view Page() {
  <main>
    <header class="masthead">
      <h1>"Map Series Sheet Planner"</h1>
    </header>
    <Headline/>
    <Controls/>
    <div class="charts">
      <SheetIndex/>
      <StaircaseChart/>
    </div>
    <Tooltips/>
  </main>
}
