# Map Series Sheet Planner

This page is for the owner of a small press who is planning a series of walking maps. Every sheet has to be made and printed, even one that holds only a sliver of park, so a slightly smaller scale or one well-placed sheet can save thousands of pounds. The page shows how the scale, paper and overlap change the number of sheets, and how many copies have to sell to break even. The park, Carrow Fells, and the starting costs are invented.

## Start it

The page is written in Stet, whose pages are experimental, and it has no server of its own. You need Stet and Node 22.15 or later. Run this in the project's folder, and open http://127.0.0.1:8080.

    stet run --watch

## Save a sheet

1. The page opens with "At 1:25,000 the park takes 11 sheets, including 2 slivers. The series breaks even at 9,314 copies." The slivers are the red sheets, 10 and 11.
2. On the sheet index, which is the map, click the number **9** to select that sheet.
3. Press the **right arrow** once. Sheet 9 moves 500 m east, and takes in the scrap of park that sheet 10 was there for.
4. The page now says "At 1:25,000 the park takes 10 sheets, including 1 sliver. The series breaks even at 8,467 copies." The outlay has fallen from £69,850 to £63,500.
5. Click **Copy link** to keep this plan or send it to someone, or **Start over** to go back.

There are other ways to save one. You can drag the whole grid, turn on **Best fit** to have the page find its best position, or pick a lower step on the staircase of sheets against scale. The scale, paper, overlap, print run and price are along the top, and the margin, the costs and the shops' discount are further down. The break-even is where the takings climb past the outlay, in which each band is one sheet.

## The rules

**The rules in bold must always hold.** The others are what was decided where SPEC.md is silent.

### The sheets

- **Every part of the park is on at least one sheet, not counting the margins.** The park is made of whole hectares, and its boundary runs along their sides.
- **The sheets drawn are exactly the sheets counted and costed.**
- **No grid sheet is spare.** A regular grid fills in around any placed sheets. One of its sheets is left out if the others show all the park that it would, and the emptiest go first.
- The margin is measured on the paper. The overlap is measured on the ground, and spaces only the grid.
- Sheets are numbered by the grid's rows, which go on beyond the park. A placed sheet is in the row whose middle is nearest its centre, or the northern on a tie. A row goes by centres, west to east and then north to south. On one centre, placed sheets come first, in the order first placed.

### Placed sheets

- **A placed sheet stays just where it was put, the way up that it was left, and is drawn, counted and costed once, until it's released.** It's kept even if it "adds nothing". Its size follows the scale, paper and margin.
- A sheet is *placed* once it's moved or turned, unless it's dragged back to just where it was. Turn swaps it between landscape and portrait, and Release removes it.
- At most 20 sheets can be placed, with each coordinate of a centre from −100,000 to 100,000 m. A move or turn beyond that changes nothing, and the page says why. A sheet that's dragged too far goes back to where the drag began.
- A placed sheet has a dashed frame and a square number, and the table calls it "placed". Where two numbers would meet, one stands aside, with a line to its sheet's centre.

### Slivers

- **A sheet is red, everywhere that it's shown and without being pointed at, exactly when it adds less than a tenth of an even share.** What it *adds* is the park that no other sheet shows, however full its map is. An *even share* is the park's area divided by the number of sheets. Nothing is rounded first, so exactly a tenth isn't a sliver.
- The index's legend gives the plan's limit, and the table has what each sheet adds under "On no other".
- A sliver's frame is hatched, the park that it adds is filled red, and a caption says how much that is. The caption is left out where it would meet another label or the index's edge. A place's name makes way for captions and numbers.

### The staircase and Best fit

- **Each step of the staircase has the number of sheets that picking it gives.** A click or the arrow keys pick a step, at its most detailed scale.
- The solid line and the saving count the placed sheets at every scale. The dotted line shows what Best fit would give.
- Best fit keeps the regular grid wherever it takes the fewest sheets. Turning it on releases every placed sheet, and moving the grid or placing a sheet turns it off.
- A grid that's anchored by hand grows and shrinks about one sheet near the park's centre, so its staircase can go up as well as down.

### The money

- **The copies to break even are the fewest whose takings cover the outlay.** They're counted across the series. Every sheet is made, and its whole run printed, before any copy is sold.
- **The shops' discount changes no sheet, no step of the staircase and none of the outlay.** It goes from 0% to 60%, in steps of 5. The price is the cover price, and the press gets that less the discount, rounded down to a penny. The takings, profit, verdict, advice and chart all go by what it gets.
- **If a copy sells for less than it costs to print, the page says that the series never breaks even. So it does if the press gets no more than that cost,** since nothing then pays for the making.
- **Any run or price that the page advises is one that the sliders offer, and choosing it makes the series break even.** If the run is too short, the page names the shortest that would do. If none would, it says that the price is too low, and names the lowest price that can pay, with the shortest run at that price. If even £15 and a run of 6,000 wouldn't pay at this discount, it says so and names neither.

### Selecting and moving

- A sheet's number selects it, on the index or in the table. The table then takes the focus to the index and scrolls to it. On the index, Enter selects the next sheet, and Shift and Enter the one before.
- The selection follows its sheet, and ends if that sheet goes. When Best fit moves the grid, a selected grid sheet goes to the nearest on the new grid. Done, Start over and Undo end the selection, as does Escape outside a drag.
- The arrow keys move the selected sheet, or else the grid, by 500 m, or by 100 m with Shift.
- A drag moves the selected sheet if it begins inside it or on its number, and otherwise moves the grid. It takes the mouse's main button or a finger, which may rest first. Escape calls it off, and Turn, Release and Done wait for it to end.
- **Scrolling from a slider never changes the plan.** A finger sets a slider when it lifts from a tap, or as it drags along. If the browser takes that drag away, to scroll or for a call, the slider and the selection go back.
- Pointing at a sheet, a band or a row picks it out in all three.

### Undo

- Start over, and turning Best fit on, can be undone for ten seconds. Undo drops any change made since, and can't itself be undone.
- **A drag never takes back what Undo, Start over or Best fit did.** Each ends any drag of the grid, a sheet or a slider, and the rest of that press moves nothing.

### Links

- The address holds the plan, so it outlasts a reload. It has each setting, as in `discount=35`, and an entry such as `sheet=44525,30850,landscape` for each placed sheet, in the order first placed. It holds just one plan, so Back doesn't return to earlier ones.
- A setting that's absent, or that the controls don't offer, is as in the opening plan. So is a grid that's anchored over 100 km away. Bad sheets are skipped and the first 20 good ones kept, and with `grid=fitted` all are ignored.
- **The page says so if it replaces or skips a setting or a placed sheet that a link gives. A link that it wrote itself never gives that notice.** There's one notice, which stays until it's dismissed. It also covers a setting that's empty or given twice with different values, an `x` or `y` without the other, and a position beside `grid=fitted`. An absent setting or an unknown name gives none.

### Small screens and high contrast

- **Every figure in the table can be read whole, at any width from 320 pixels, with no scrolling sideways.** A narrow table drops its bars, and wraps its names and headings. A phone also leaves out "Park on it".
- **Every slider can be seen, in high contrast too.** With forced colours the sliders take the theme's, and the charts, their legends' keys and the table's bars keep their own.

## Limits

- A saving leaves out the sales that go with the sheet, since every sheet, even a sliver, is taken to sell its whole run. On the opening plan, saving a sheet and £6,350 takes the profit if all sell from £53,900 down to £49,000.
- Another choice of sheets from the same grid can be fewer, though that's rare. `/?paper=a2&scale=29000&overlap=2900&x=19485&y=10914` has 18 where 17 would do. Sheets off the grid can also beat Best fit.
- Rounding can make a sliver read as equal to the limit, as in "adds 4.1 km²" beside "Sliver: adds under 4.1 km²".
- Sheets that Best fit or Start over released are gone after ten seconds, or at once on a reload. Turning Best fit off doesn't bring them back.
- A link opens another plan with no notice if it's cut between two entries, inside a name, or inside a number where what's left is still allowed, as `y=180` is.
- The address bar can be almost half a second behind a long drag, and a reload in that time loses the end of the drag. Copy link is always up to date.
- The slowest designs take about a second to open, and holding a key through all the margins on A2 takes a few seconds.
- On a phone that's on its side, the index is taller than the screen. A swipe on it drags the grid, so you have to scroll by the narrow strip beside it.
- The words on the staircase's marker sometimes run into its key.
- The page isn't styled for printing. With backgrounds off, the chosen paper is faint and the chosen orientation's icon vanishes. A page break can part a chart from its heading.
- The page has been tried only in Chromium. Phones and high contrast were Chromium's emulation of them.

## What's proved, and what's only tested

The proofs are about what's worked out from a plan, and hold for every park, setting, position of the grid and list of placed sheets. They say nothing about a call that panics, as making a series of an empty park would. No rule is checked while the page runs, though a link is checked as it's read.

**All that goes into a plan, and all that's shown of it, is only tested.** That means what the sliders, keys, drags, Undo and the address do to the plan, that every chart is given the same plan, and all that's drawn or written.

These are proved:

- Every square metre of the park's hectares is on a sheet, and no grid sheet is spare or listed twice. Turning the boundary into hectares is only tested, as are dropping the emptiest first and Best fit's search.
- The papers have their ISO sizes, and a sheet shows just the ground inside its margins, rounded down to a metre. The grid is regular, its neighbours share just the overlap, and anchoring it again after a move shifts no sheet. The sheets are numbered by the rule above.
- Each placed sheet is in the series once, as it was left. Placing or releasing one changes no other placed sheet, nor their order. Placing is refused just at the two limits, but which reason it gives is only tested.
- The staircase gives every scale the number of sheets that the series would have. Its saving is the nearest step at a smaller scale with fewer sheets. The money saved is only tested.
- A sheet counts as a sliver exactly when it adds under a tenth of an even share, and the legend's limit is that tenth, rounded down. Measuring the park's area is only tested, as are the number of slivers and their cost.
- The outlay is the number of sheets times the cost of one. A copy costs its finishing and all of its paper, rounded up to a penny. The 60p for finishing, and the split into Making and Printing, are only tested.
- What the press gets follows the rule above, and the profit goes by it. The discount changes no sheet and none of the outlay, and the staircase is never given it. The takings are only tested.
- The verdict is "never" exactly when the press gets no more than a copy costs to print. It's "breaks even" exactly when selling every copy would leave no loss, and then names the fewest copies that would do. Otherwise its advice follows the rule above, and at 0% there's always some. That the sliders offer what's advised is only tested.
- Only the main button or a finger can begin a drag, and the browser's menu calls one off unless it's for a touch. That the index's events reach that code is only tested.

The tests compare the whole page with a plain model as each control is worked, and generated plans with the park's boundary itself. After every event, they check that the staircase agrees with the series, that the address holds the plan, and that the selected sheet exists. The labels and the table are measured in Chromium at many widths, with that machine's fonts. The scripts in site/test read colours and high contrast from screenshots, and try other buttons and a resting finger. The rest, including the example above, rests on worked and generated cases.

## The code

    stet test            # runs the tests, some of them in Chromium
    stet test --scripts  # also runs the scripts, with Python 3.10
    stet prove           # proves the claims
    stet release         # writes the site to site/dist

The code is in site/src, with each file's tests and styles beside it. site/host has the program that reads screenshots for the tests.

| Part | Files |
|-|-|
| The rules | `ground`, `park`, `outline`, `sheet_design`, `grid`, `placing`, `numbering`, `budget`, `series`, `following`, `fit`, `staircase`, `plan`, `link` |
| The invented park | `carrow`, `scenery` |
| The state | `planner`, `selection`, `pointing`, `address` |
| What changes it | `settings`, `moves`, `dragging`, `keyboard`, and `undoable`, which has Start over, Best fit and Undo |
| The charts | `sheet_index`, `staircase_chart` and `break_even_chart`, with `selection_bar`, `park_map`, `lettering`, `camera`, `plot` and `grid_lines` |
| The rest of the page | `app`, `headline`, `controls`, `slider`, `sheet_list`, `paper_diagram`, `accounts`, `words` |
| Tests alone | `page_model`, `colours`, `helpers` |

A press on the index goes from `sheet_index` to `dragging`, which asks `moves` to change the plan in `planner`. Every `spec fn`, the numbers written out in claims, `page_model`, `plain_filling` and the measures in outline.tests repeat the code on purpose. They're there to check it, so keep them apart from it.

The page uses Stet's look, data table, gestures, tooltips, toasts and icons. It leaves out extra/zoomable, since a drag here moves the sheets and not the picture, and widgets/shortcuts, since all its keys but Escape belong to the chart that has the focus. The table's own selection is left out too, since it ticks several rows, and a row's id is a number that changes. Stet has no part for charts, so they're plain SVG.
