# Reviews

## 2027-01-08, at afc94f3

One bug was found, and it takes an unusual order of steps. No wrong sheet, sum, verdict or advice was found.

### What was tried

All but the searches were on the built site, in Chromium.

- Over 3,000 random steps of sliders, drags, keys, Turn, Release, Best fit, Start over, Undo and reloads. After each, a separate model checked the park's cover, spare sheets, slivers, the sums, the advice and the staircase's chosen step.
- Best fit, at 1,479 steps of 100 designs' staircases, against a separate search of every 47 m. That never did better.
- Links with the ticket's discounts, bad values and bad escapes, 22 placed sheets, 20 on one centre, and sheets at ±100,000 m. The slowest design took a second to load.
- Start over, Best fit, Turn and Undo twice, selecting in a sorted table, drags of 15 seconds, two fingers, and keys in the middle of a drag.
- Widths from 360 to 1,400 pixels, dark mode, and the index's focus outline.

### Bug: Undo during a drag loses the placed sheets for good

- **Input.** Open `/?discount=40&sheet=44525,30850,landscape`, and click Start over. Within ten seconds, begin to drag the grid. With the button still down, press F8 and then Enter, which is Undo by the keys that its notice offers. Then move the mouse a pixel, or press Escape, and let go.
- **Right answer.** The placed sheet is back and stays, or else Undo is still on offer when the drag ends. README.md says that Start over can be undone, and rule 7 that a placed sheet stays until it's released.
- **What it did.** The plan came back, with 10 sheets and 14,112 copies. The move or Escape then removed the placed sheet without a word, and kept the 40%. After Escape there were 11 sheets and 15,523 copies. The address had no `sheet=`, and Undo had gone.
- Best fit is overridden likewise. Turn it on during a drag, by Shift+Tab and Space, and the next move turns it off and brings back the sheet that it had released. Nothing is lost there.

### For the owner to decide

None of these is counted as a bug.

1. **Should placed sheets be easier to get back?** Ten seconds after Best fit or Start over they're gone, as they are at once on a reload. Turning Best fit off doesn't return them. Undo also drops any newer work, and can't itself be undone.
2. **Should a damaged link say so?** `/?discount=40&sheet=44525,30850,landsca` opens with 11 sheets in place of 10, gives no notice, and rewrites the address.
3. **Should a saving mention the sales that go with it?** On the opening plan, "Going to 1:25,500 saves 1 sheet and £6,350" takes the profit if all sell from £53,900 down to £49,000. Every sheet, even a sliver, is taken to sell its whole run.
4. **Should a grid always keep its fewest sheets?** `/?paper=a2&scale=29000&overlap=2900&x=19485&y=10914` has 18, where another choice of 17 from the same grid covers the park, for £5,225 less. A search found that in 3 of 400,000 random grids, all with an overlap near 3 km.
5. **Should a sliver's figure always read as under the limit?** `/?scale=20000&paper=a2&sheet=44525,30850,landscape` shows "adds 4.1 km²" in red, above "Sliver: adds under 4.1 km²".
6. **Does it matter that the address bar lags?** After a long drag it was up to 0.4 seconds behind, and a reload in that time put the sheet back part of the way. Copy link was right. One random step's reload, after 0.3 seconds, also differed. That didn't recur with a longer wait.
7. **Should the table fit a small laptop?** From 1,000 to 1,100 pixels wide, even the opening plan's table has to be scrolled sideways to read Cost.

## 2027-01-08, a second review, at 13eaa96

One more bug was found: the sliders can't be seen in high contrast. No wrong figure or chart was found. The code hasn't changed since the review above, so its bug and its questions are still open.

### What was tried

This looked where the first review didn't. It was all on the built site, in Chromium, with phones and touch emulated.

- 606 random plans, many at the sliders' ends, at four widths from 320 to 1,400 pixels. The break-even chart's outlay, takings and crossing were read off its own axes, and compared with separate sums. The 10 km bar was measured against the frames, and the charts' words against each other.
- A click on each of 134 steps of the staircase, with up to 20 placed sheets. Each gave the scale and the sheets that it promised.
- 800 changes of scale, overlap or margin with a sheet selected. The selection never went to a wrong sheet.
- Sorting a table of 69 sheets by each column but Cost, and pointing at every number, band and row of the opening plan.
- Six Undo notices at once, Undo among other notices, leaving the page and coming Back, and links with a `#` or escaped commas.
- Drags that end outside the index, or meet the wheel or a second button, unsteady taps, and arrow keys held for 13 seconds. The slowest was holding a key through all the margins on A2, which took 4 seconds.
- High contrast, printing, a phone on its side, scrolling by finger, the controls' names for a screen reader, and whether Tab ever leaves the focus hidden.

### Bug: in high contrast, all eight sliders are invisible

- **Input.** Open `/` with forced colours, which is what Windows' contrast themes turn on. Here that was `chromium --force-high-contrast`, and DevTools' `forced-colors: active`, in both light and dark.
- **Right answer.** Each slider has a track and a thumb that can be seen. SPEC.md has the owner change the scale, overlap, print run and price, and the sliders are the page's controls for those.
- **What it did.** Scale, Overlap, Print run, Price, Margin, Making a sheet, Paper and ink, and Shops' discount each showed their words over a blank space, so they read as fixed figures. They still work unseen: a click in the middle of the blank under Scale went from 1:25,000 to 1:40,000. The buttons, Best fit and the three charts could all be seen.

### For the owner to decide

None of these is counted as a bug. They're numbered on from the first review's.

8. **Should scrolling on a phone be able to change the plan?** A swipe up or down that begins on a slider scrolls the page, and also sets the slider to where the finger landed. At 390 by 800, one swipe from the foot of the opening plan set the discount to 50%, and turned a profit of £53,900 into a loss of £7,975. There's no Undo for it. A plain slider does the same in Chromium.
9. **Should the index fit a phone on its side?** At 844 by 390, it's 605 pixels tall, and leaves 25 at each side to scroll by. On `/?grid=fitted`, the first swipe up the middle scrolled to it. The next three scrolled nothing, but dragged the grid, which turned Best fit off and took 9 sheets to 10.
10. **Is the page meant to be printed?** With backgrounds off, the chosen paper is the faintest of the five. The chosen orientation's icon vanishes, so a landscape plan shows just the portrait one. A page break can also part the two line charts from their headings.
11. **Should the staircase's marker keep clear of its key?** In 12 of the 606 plans, the marker's words, such as "20 sheets", ran into "Best fit at each scale".
