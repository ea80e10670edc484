import ./sheet_index { SheetIndex }

view Page() {
  <main>
    <header class="masthead">
      <h1>"Map Series Sheet Planner"</h1>
    </header>
    <div class="charts">
      <SheetIndex/>
    </div>
  </main>
}
