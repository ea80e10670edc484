# Map Series Sheet Planner

A slightly smaller scale can save a map publisher a whole sheet. This page shows how scale, paper size and overlap change the number of sheets in a walking map series, and the sales needed to break even. The park, Carrow Fells, and the starting costs are invented.

It's written in Stet, whose pages are experimental. It has no server, and has been tried only in Chromium. You need Node 22.15 or later.

    stet run --watch    # serves it at http://127.0.0.1:8080
    stet test           # runs the tests, some of them in Chromium
    stet prove          # proves the claims
    stet release        # writes the site to site/dist

## Using it

- **Set the scale, paper, overlap, print run and price** along the top. The margin and the costs are further down.
- **Drag the grid** across the sheet index. The arrow keys move it by 500 m, or by 100 m with Shift, and Escape calls off a drag. **Best fit** keeps it wherever it takes the fewest sheets, until you move it again.
- **Pick a step** on the staircase, by a click or the arrow keys, to get the most detailed scale on that step. The dotted line shows what Best fit would give.
- **Read the break-even** where the takings climb past the outlay. Each band there is one sheet.
- Slivers are red. Point at a sheet, a band or a row to pick it out in all three.
- The address holds the plan, so you can reload it or send it to someone.

## The rules that it keeps

1. **Every part of the park is on at least one sheet,** not counting the margins.
2. **The sheets drawn are exactly the sheets counted and costed.**
3. **If a copy sells for less than it costs to print, the page says that the series never breaks even.**

SPEC.md leaves the rest open, and it's decided like this.

- The park is measured in hectares. Any that its boundary encloses or passes within about 10 m of counts as park, so a sheet can be kept for a scrap that's just outside the drawn line.
- The sheets are all one size and one way up, on a regular grid. One is left out if its neighbours show all the park that it would, and the emptiest go first.
- The overlap is measured on the ground, and the margin on the paper.
- A sliver is a sheet whose map is under 10% park, counting its overlaps.
- Every sheet is made, and its whole run printed, before any copy is sold. The price is what the press gets, and the copies to break even are counted across the series.
- A price that only equals the cost of printing never breaks even either, since nothing pays for the making. At a higher price the run may still be too short, and the page then names the run that would do.
- A grid that's placed by hand grows and shrinks about one sheet near the park's centre. So its staircase can go up a step as well as down.

## What's proved, and what's only tested

These are proved, for every park, setting and position of the grid:

- Each square metre of the park's hectares is on a sheet of the series.
- Each sheet shows just the ground that fits inside its margins, rounded down to a metre.
- A series' budget is for as many sheets as it lists, and the outlay is that many times the cost of one.
- The verdict is "never" exactly when the price is no more than the cost of printing a copy, and "breaks even" exactly when selling every copy would repay the outlay. The copies or the run that it names are the fewest that would do.

These are only tested:

- That the hectares take in all of the boundary that's drawn.
- That no sheet is spare, and the areas that decide which are slivers.
- The paper's sides, and the cost of printing one copy.
- That Best fit does as well as trying every 100 m, which is compared for four designs. A position between those steps, or sheets off the grid, could do better.
- The staircase's counts.
- All that's drawn or written on the page, and all that the controls do. So the page's side of each rule above rests on tests, which read the sheets, lines and figures back.

## The code

It's all in site/src, with each file's tests and styles beside it.

| | Files |
|-|-|
| The rules | `ground`, `park`, `outline`, `sheet_design`, `grid`, `budget`, `series`, `fit`, `staircase`, `plan`, `link` |
| The invented park | `carrow`, `scenery` |
| The state | `planner`, `dragging` |
| The charts | `sheet_index`, `staircase_chart` and `break_even_chart`, with `park_map`, `camera`, `plot` and `grid_lines` |
| The rest of the page | `app`, `headline`, `controls`, `slider`, `sheet_list`, `paper_diagram`, `accounts`, `words` |

It uses Stet's look, data table, gestures, tooltips, toasts and icons. It leaves out extra/zoomable, since a drag here moves the grid and not the picture, and widgets/shortcuts, since its only keys belong to the chart that has the focus. Stet has no part for charts, so they're plain SVG.
