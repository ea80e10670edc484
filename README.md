# Map Series Sheet Planner

A slightly smaller scale can save a map publisher a whole sheet. This page shows how scale, paper size and overlap change the number of sheets in a walking map series, and the sales needed to break even. The park, Carrow Fells, and the starting costs are invented.

It's written in Stet, whose pages are experimental. It has no server, and has been tried only in Chromium. You need Node 22.15 or later.

    stet run --watch     # serves it at http://127.0.0.1:8080
    stet test            # runs the tests, some of them in Chromium
    stet test --scripts  # also checks colours, high contrast, other buttons and a long touch, with Python 3.10
    stet prove           # proves the claims
    stet release         # writes the site to site/dist

## Using it

- **Set the scale, paper, overlap, print run and price** along the top. The price is the cover price. The margin, the costs and the **shops' discount** are further down.
- **Drag the grid** across the sheet index, by the mouse's main button or a finger, which may rest first. The arrow keys move it by 500 m, or by 100 m with Shift, and Escape calls off a drag. **Best fit** keeps it wherever it takes the fewest sheets, until you move it again.
- **Select a sheet** by its number, on the index or in the table. On the index, Enter selects the next sheet, and Shift and Enter the one before. Done ends the selection, as does Escape outside a drag.
- **Place it** by the arrow keys, or by a drag that begins inside it. Other drags still move the grid. **Turn** swaps it between landscape and portrait, and **Release** removes a placed sheet.
- **Pick a step** on the staircase, by a click or the arrow keys, to get the most detailed scale on that step. The dotted line shows what Best fit would give.
- **Read the break-even** where the takings climb past the outlay. Each band there is one sheet.
- Slivers are red. Point at a sheet, a band or a row to pick it out in all three.
- The address holds the plan, so you can reload it or send it to someone.

## The rules that it keeps

1. **Every part of the park is on at least one sheet,** not counting the margins.
2. **The sheets drawn are exactly the sheets counted and costed.**
3. **If a copy sells for less than it costs to print, the page says that the series never breaks even.** So it does if the shops' discount leaves the press no more than that cost.
4. **Each step of the staircase has the number of sheets that picking it gives.**
5. **Slivers stand out,** without being pointed at. A sheet is red, in every place that shows it, exactly when it adds less than a tenth of an even share.
6. **Any run or price that the page advises is one that the sliders offer,** and choosing what it advises makes the series break even.
7. **A placed sheet stays just where it was put,** the way up that it was left, and is drawn, counted and costed once, until it's released.
8. **No grid sheet is spare,** wherever sheets are placed.
9. **The shops' discount changes no sheet, no step of the staircase and none of the outlay.** At 0% it changes nothing at all.
10. **The copies to break even are the fewest whose takings, after the discount, cover the outlay.**
11. **Scrolling from a slider never changes the plan.**
12. **A drag never takes back what Undo, Start over or Best fit did.**
13. **Every slider can be seen,** in high contrast too.
14. **Every figure in the table can be read whole,** at any width from 320 pixels, with no scrolling sideways.
15. **The page says so if it replaces or skips a setting or a placed sheet that a link gives.** A link that it wrote itself never gives that notice.

SPEC.md leaves the rest open, and it's decided like this.

- The park is made of whole hectares, and its boundary is drawn along their sides.
- A sheet is *placed* once it's moved or turned. It keeps its centre and its own way up, and its size follows the scale, paper and margin. The overlap spaces only the grid.
- A regular grid fills in the rest. One of its sheets is left out if the others, placed or not, show all the park that it would, and the emptiest go first. A placed sheet is never left out, even if it "adds nothing".
- Sheets are numbered by the grid's rows, which go on beyond the park. A placed sheet is in the row whose middle is nearest its centre, the northern on a tie. A row goes by centres, west to east and then north to south. On one centre, placed sheets come first, in the order first placed.
- At most 20 sheets can be placed, with each coordinate of a centre from −100,000 to 100,000 m. A move or turn beyond that changes nothing, and the page says why. So a sheet that's dragged too far goes back to where the drag began. One that's dragged back to just where it was isn't placed.
- The staircase's solid line and its saving count the placed sheets at every scale. Best fit, and the dotted line, mean the regular grid alone. Turning it on releases every placed sheet, and placing one turns it off.
- The selection follows its sheet, and ends if that sheet goes. When Best fit moves the grid, a selected grid sheet goes to the nearest place on it. Start over and Undo end the selection. Selecting in the table takes the focus to the index, and scrolls to it, so that the arrow keys work.
- A placed sheet has a dashed frame and a square number, and the table calls it "placed". Where placing makes two numbers meet, one stands aside, with a line to its sheet's centre. A drag that begins on the selected sheet's number moves that sheet, wherever the number stands.
- What a sheet *adds* is the park that no other sheet shows. An *even share* is the park's area divided by the number of sheets. A sliver is judged before any rounding, so exactly a tenth isn't one, and how full its map is doesn't matter.
- The index's legend gives the plan's own limit for a sliver. A sliver's frame is hatched, the park that it adds is filled red, and its label says how much that is. Where those words would meet another sheet's label or the index's edge, it has just its red number. A place's name makes way for them.
- A sliver's red figure in the table is "On no other". A phone shows that column, and leaves out "Park on it". Where the table is narrow, its little bars go, and its names and headings wrap.
- With forced colours, the sliders take the theme's. The charts, their legends' keys and the table's bars keep their own.
- The overlap is measured on the ground, and the margin on the paper.
- Every sheet is made, and its whole run printed, before any copy is sold. The copies to break even are counted across the series.
- The shops' discount goes from 0% to 60%, in steps of 5. For each copy the press gets the cover price less the discount, rounded down to a penny. The takings, the profit, the verdict, the advice and the break-even chart all go by that.
- Getting just the cost of printing never breaks even either, since nothing pays for the making.
- At a higher price the run may still be too short, and the page then names the shortest offered run that would do. If none would, it says that the price is too low. It then names the lowest offered cover price at which some offered run breaks even at this discount, and the shortest such run.
- With a deep discount and high costs, even £15 and a run of 6,000 may not pay. The page still says that the price is too low, but names no price or run to choose, by rule 6. It says that none on offer pays at this discount.
- A grid that's placed by hand grows and shrinks about one sheet near the park's centre. So its staircase can go up a step as well as down.
- A finger sets a slider when it lifts from a tap, or as it drags along. If the browser takes that drag away, to scroll or for a call, the slider and the selection go back.
- The page keeps just one plan, so Back doesn't return to earlier ones. Start over, and turning Best fit on, can be undone for ten seconds, and that drops any change made since.
- Using Undo, Start over or Best fit ends any drag, of the grid, a sheet or a slider, and the rest of that press moves nothing. Turn, Release and Done wait for a drag on the index to end.
- The address has `discount=35`. A link without it, or with a value that the slider doesn't offer, has 0%.
- The address has `sheet=44525,30850,landscape` for each placed sheet, in the order first placed. A link's bad entries are skipped, and its first 20 good ones kept. With `grid=fitted`, all are ignored.
- A damaged link gets one notice, until it's dismissed. That includes a setting that's empty or is given twice with different values, an `x` or `y` that's dropped for want of the other, and a position or a sheet beside `grid=fitted`. A setting that's absent gives none, nor does a name that the page doesn't know.
- **A link that's cut between two entries can't be told from a whole one,** so it opens another plan with no notice. Nor can one that's cut inside a name, or inside a number where what's left is still allowed, as `y=180` is.

## What's proved, and what's only tested

The proofs are about what's worked out from a plan, and hold for every park, setting, position of the grid and list of placed sheets. They say nothing about a call that panics, as making a series of an empty park would.

**All that goes into a plan, and all that's shown of it, is only tested.** That means what the sliders, keys, drags, Undo and the address do to the plan, that every chart is given the same plan, and all that's drawn or written.

| Proved | Not proved |
|-|-|
| Every square metre of the park's hectares is on a sheet. | Turning the boundary into hectares is only tested. |
| No grid sheet is spare or listed twice. Each shows some park that no other sheet does. | Another choice of sheets from the same grid can be fewer. That Best fit finds the best place for the grid is only tested. |
| Each of the plan's placed sheets is in the series once, where it was put and the way up that it was left. The other sheets are the grid's. | |
| Placing or releasing a sheet changes no other placed sheet, nor their order. Placing is refused just for a 21st sheet, or a coordinate beyond ±100,000 m. | Which of the two reasons it gives is only tested. |
| The papers have their ISO sizes. Each sheet shows just the ground that fits inside its margins at the scale, rounded down to a metre. | |
| The grid is regular, and its neighbours share just the overlap. The sheets are numbered by the rule above, ties included. | |
| After a move, the page changes which sheet the grid grows about. That shifts no sheet. | |
| The staircase has every scale, and gives each the number of sheets that the series would have. The saving that it offers is the nearest step at a smaller scale with fewer sheets. | The money saved is only tested. |
| A sheet is a sliver exactly when it adds under a tenth of an even share, with nothing rounded. Only ground that's on no other sheet counts. The legend's limit is that tenth, rounded down to a square metre. | Measuring the park's area, on that ground and in all, is only tested. So are the number of slivers and their share of the outlay. |
| The outlay is the number of sheets in the series times the cost of one. A copy costs its finishing and the whole of its paper, rounded up to a penny. | The 60p for finishing is only tested, and so is the outlay's split into Making and Printing. |
| The press gets the cover price less the discount, rounded down to a penny, and at 0% the whole price. The profit goes by that. | The takings in the sums and on the chart are only tested. |
| The discount changes no sheet and none of the outlay. | The staircase needs no proof of that, since it's never given the discount. |
| The verdict is "never" exactly when the press gets no more than a copy costs to print. It's "breaks even" exactly when selling every copy would leave no loss, and then names the fewest copies that would do. | |
| "Too short" names the shortest offered run that breaks even at this price and discount. "Too low" means that no offered run does. It names the lowest offered price that would, and the shortest run at that price. It names none only if none would pay, which is never so at 0%. | That the sliders reach every offered run and price is only tested. |
| Only the main button or a finger can begin a drag. The browser's menu calls a drag off, unless it's for a touch. | That the index's events reach that code is only tested. So is what a drag moves, and that calling it off puts things back. |

The tests cover the rest like this:

- **The whole page** is compared with a plain model as each control is worked and sheets are slid and turned, and for a series of one sheet and of dozens, with 20 placed. That reads back the frames, each place that counts them or marks a sliver, the sums, the verdict and its advice. For one plan, the sums are compared at every discount.
- **The staircase** has to agree with the series after every event of every page test, by a `tested claim` in planner.stet. Both of its lines are read back after a drag, and after a change of paper, orientation, margin or overlap.
- **The address** has to hold the plan after every event, and not count as damaged, by another `tested claim` there. That's the address that Copy link gives. The browser's address bar can be a moment behind it after a long drag.
- **The selection** has to be a sheet of the series after every event, by a third. That it follows the right sheet rests on examples, as do Release, Undo and the notices.
- **The notice of a damaged link** is tried by spoiling each entry of the page's own links, and on generated mixes of good and bad entries.
- **The park that's drawn** is compared with the surveyed boundary, point for point, and its place on the screen with the sheets'.
- **The hectares** have to be just what's inside the boundary. That's tried at each hectare in and around Carrow Fells, and on generated outlines. Generated series are checked against the boundary itself.
- **Slivers' colours** are read from screenshots of the opening plan, in light and dark. So are a placed frame's dashes and a selected one's weight, in light, and the gap between the index's focus outline and its legend, at two widths. A plain `stet test` lists those tests as not run, and site/test/colours.sh runs them.
- **High contrast** is read from screenshots of the built site, in light and dark, by site/test/contrast.py. That's Chromium's emulation of forced colours, and not a real Windows theme.
- **The areas that decide which sheets are slivers** are compared with a count of hectares, and for generated series, with what the boundary encloses. That the emptiest spare sheet goes first is compared with a plain model, on generated plans with placed sheets.
- **The sheets' labels** are measured in Chromium, for six crowded plans at four widths. The room that's allowed for them is tried on generated plans, with placed sheets too.
- **The table** is measured in Chromium, with its widest rows, at 34 widths from 320 to 1,480 pixels. That's with the fonts of the machine that runs the tests.
- **The mouse's other buttons and a resting finger** are tried on the built site, by site/test/pointers.py. It sends a long touch's menu event itself, so that hasn't been tried on a real phone.
- **Undo, Start over and Best fit** are each used during six kinds of press, which is then released, escaped from or interrupted.
- **Scrolling by finger** is tried from every slider, straight, with a wobble and on a slant, and once with a second finger. The phone is Chromium's emulation of one.
- **Best fit** has to find the layouts that generated parks were cut to fit, to the metre. It's also compared with trying every 100 m for four designs, and its short cut is tried on generated ones. Sheets off the grid could do better.

None of the rules is checked while the page runs. A link is: a setting that the controls don't offer, or a grid anchored over 100 km away, is replaced by the opening plan's, with the notice.

## The code

It's in site/src, with each file's tests and styles beside it. site/host has the program that reads screenshots for the tests.

| | Files |
|-|-|
| The rules | `ground`, `park`, `outline`, `sheet_design`, `grid`, `placing`, `numbering`, `budget`, `series`, `selection`, `fit`, `staircase`, `plan`, `link` |
| The invented park | `carrow`, `scenery` |
| The state | `planner`, `dragging` |
| The charts | `sheet_index`, `staircase_chart` and `break_even_chart`, with `selection_bar`, `park_map`, `labels`, `camera`, `plot` and `grid_lines` |
| The rest of the page | `app`, `headline`, `controls`, `slider`, `sheet_list`, `paper_diagram`, `accounts`, `words` |

It uses Stet's look, data table, gestures, tooltips, toasts and icons. It leaves out extra/zoomable, since a drag here moves the sheets and not the picture, and widgets/shortcuts, since all its keys but Escape belong to the chart that has the focus. The table's own selection is left out too, since it ticks several rows, and a row's id is a number that changes. Stet has no part for charts, so they're plain SVG.
