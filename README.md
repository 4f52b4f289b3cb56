# Every Chocolate Facing Forward

This is a puzzle in a web page. Chocolates drop onto a moving belt any way around, and the box at the end takes them only one way. You have no sensors. All you can do is set slanted fences along the belt, so that every chocolate is turned the right way by the time that it arrives.

There are eight chocolates to solve, and a ninth, Your own, whose mold you shape in a dialog called the kitchen.

## The words it uses

- A **piece** is one chocolate on the belt. It drops at one of 360 **starting angles**, and its **heading** is the way that it faces.
- A **station** is one of the five places that can hold a **fence**, and the **line** is all the fences that you've built. A fence's **setting** is its slant and the way that it steers pieces on the screen, as in 20° down.
- A piece that meets a fence's blade rolls until it rests on a **side**. Which side that is depends on its outline and its **balance point**, the gold dot. Each side has a letter.
- The box has twelve **pockets**, which all face one way. A piece is **packed** if it arrives facing as they do, and is otherwise **rejected**.
- A **batch** is a dozen pieces that ride the belt, and its **verdict** says how they did. Between batches a single **trial piece** rides.
- The **braid** is the diagram under the belt. A **strand** in it is the starting angles that have the same ride, and a **rope** is the strands that leave a fence on the same side. The **stubborn exception** is the thinnest strand that's rejected, and is red.
- **Par** is the fewest fences that pack all 360 starting angles. A full box earns a gold **star** at par, and a silver one with more fences.

## Start the page, and win a chocolate

You need Stet, and Node 22.15 or later. Stet's pages are experimental, and this one has been tried only in Chromium. Run this in the project's folder, and open the address that it prints:

    stet run --watch

1. Choose **Drop** in the row of chocolates. Its par is 2 fences.
2. Under the first station, on the left, press **Add fence**. Move its slider all the way left, so that its button reads **20° down**. The braid now has two ropes, one for each of the Drop's sides.
3. Under the second station, press **Add fence**, and move its slider until its button reads **70° down**. Press that button, which flips the fence to **70° up**. The ropes merge into one, which ends on the green line, and the page says "No exceptions."
4. Press **Run a batch of 12**. All twelve are packed, the page says "A perfect box!", and the Drop gets a gold star.

You always want one rope that ends exactly on the green line. If you're stuck, press **Hint**.

## What is proved, and what is only tested

**The puzzle's answers are proved,** for any shape and any fences, in whole degrees. That covers the side that a piece settles on, a batch's counts, the braid's strands and ropes, the chart's figures, par, and the star that a batch earns. The proofs don't rule out a crash in place of an answer.

**The page is only tested.** That covers what it draws and says, its controls, touch and scrolling, saving, and the motion between the rules' answers. The trigonometry that measures a shape is only tested too, and so is the quality of the hints.

    stet prove    # proves the claims
    stet test     # runs the tests, for which it needs Chromium

The sections below give the rules, and each one that's proved says so.

## Fences

- A fence turns from 20° to 80° in notches of 5°, and steers up or down, so it has 26 settings.
- Press a **+** on the belt to add a fence, and drag it to turn it. The controls under the belt do the same from the keyboard. A held fence follows the mouse from its first move, however small, and Escape takes back the drag.
- Each fence ends in a curl that lays the settled side along the belt. Fences slide across the belt to meet the pieces, so none is missed, and no piece cuts through a blade.
- **Clear** offers an Undo. If fences have been built since, the Undo replaces them, and offers an Undo of its own.

## How a piece settles

- There's no friction or bouncing, and a piece always has time to settle. One that's balanced exactly on a corner falls clockwise, whichever corner it is.
- The fillings are uneven, so a balance point needn't be at the middle of its outline. If it lies far enough toward a rounded corner, the piece can rest there, and that corner counts as a side. So the page counts "ways to rest".
- Proved: at every fence, a piece starts to roll from whichever part of it faces the blade. It rolls the way that brings its balance point closer to the blade, and never moves that point away. It stops at the first side that holds it, and leaves with that side along the belt. The same shape, met at the same angle, always stops on the same side.
- Proved: where it stops, a nudge either way would bring the balance point no closer. If you put that point at the very center of a round corner, that's true all around the corner, and the piece may roll to the corner's end before it stops.
- Proved: pieces that leave a fence on the same side have the same side and heading at every later fence, and are all packed or all rejected.
- Only tested: the trigonometry that gives those distances and a mold's corners, reading the fences off their stations in order, and that a blade is drawn where the rules have it. The settling is compared with hand-worked cases, and with a separate model that uses torque.

**Angles are whole degrees.** So a piece may roll past a side that a turn of under 1.5° would tip it off, or fall the other way near a corner. About one mold in eleven loses a side in that way: 3,644 did, of 40,000 that were drawn evenly from the ranges of the kitchen's sliders. Rounding can also change a mold's par: with angles fifty times finer, about one in sixteen would have another, or none. The factory's eight chocolates lose no side, and would keep their pars.

## A batch

- Proved: packed, rejected and still to come always add up to the batch, and none is still to come once it's over. The packed count is the number of arrivals that face as the pockets do.
- Proved: of the headings that lay a side along the belt, the pockets have the nearest to forward. So they're turned if your own chocolate has no level side.
- A new dozen is dropped at random angles. Proved: its pieces start at those angles, except that the last starts on the stubborn exception, if there is one.
- Proved: a batch, new or repeated, fills the box only if all 360 starting angles would be packed, so nobody wins by luck.
- Changing a fence or the chocolate calls the batch off, and clears its counts.
- Only tested: that each piece is seen to land where it's counted.

## The same dozen again

**Same dozen again** drops the latest batch's pieces once more, past the fences as they now stand. Otherwise a repeat is a batch like any other. Its pieces and its count are proved, but that the page repeats the latest batch is only tested.

- Proved: each piece starts at the angle that it did in the dozen's first run, in the same order. But if the line would pack all twelve and reject some other angle, the last is swapped, for that run alone, for one that starts on the stubborn exception. With the fences unchanged, a repeat goes just as the run before did.
- After a swap 11 are packed, and the verdict says why. The red strand is the line's stubborn exception, whether or not one of a repeat's pieces rode it.
- When a repeat is over, its verdict adds a count, as in "Last time: 6 packed." Proved: that's from the dozen's latest earlier run that reached its end, watched or skipped, even one whose last piece was swapped. There's no count for a new dozen, or if no run has reached its end.
- A dozen is remembered from the moment that its batch starts, even if that's called off, until **Run a batch of 12** drops a new one. It outlasts any change to the fences, the trial piece and the charts.
- Choosing another chocolate, changing this one's shape or reloading forgets it. It isn't saved, and other tabs don't share it.
- The button is disabled when no dozen is remembered, and while a batch is riding. So pressing it moves the focus to the panel around it, from which Tab reaches **Skip to the end**.

## The braid

- Proved: each starting angle is in exactly one strand, with all the others that have the same ride, and rides as that strand says. Whenever any strand is rejected, the stubborn exception is the thinnest of those.
- Proved: at every fence each strand is in exactly one rope, with all the others that leave on its side, and leaves as that rope says. A rope counts its strands' angles, the counts make 360, and strands that have merged never part.
- A rejected rope's label says how many degrees off it is. The labels keep clear of each other and of the edges. Letters that would overlap, here or on the chocolate's picture, move apart and keep their order.
- Only tested: putting each fence's ropes under that fence, the total of packed angles, the angle that a strand is said to be "around", and the green line.

## The chart

**Chart**, under any station, shows what each setting would do there. To plan forward from the start of the belt, look for a column in which rows share a letter. To plan back from the box, build the last fence first, and steer every row to a tick.

- A **column** is a setting, from 80° up to 80° down. The station's present one is marked.
- A **row** is the pieces that leave the nearest earlier fence on one side, with how many of the 360 starting angles do. A row with 0 is dimmed, but still filled in. With no earlier fence, a row is the pieces that would settle on that side here.
- A **cell** gives the side that its row's pieces would settle on here. A band of one letter ends at a tipping point. A tick means that they'd be packed, with the later fences as they stand.
- The **totals** are the ropes that would leave this fence, and the angles that the whole line would pack.
- Proved: there's a column for every setting, and a row for every side. If you built a column's fence, the 360 starting angles would ride just as its cells, its totals and the rows' counts say. The rule that fills in a cell is right for any piece that leaves the nearest earlier fence on that row's side, whatever fences come before.
- Only tested: that a dimmed row is filled in by that rule, the order of the columns, the letter that names a side, and that the page shows those figures.

The chart's controls work like this:

- One chart is open at a time, and it follows every change. It opens under the braid, takes the focus, and scrolls the page as far as it needs to. Its button, Escape or a reload closes it, though an Escape that takes back a drag doesn't.
- Point at a column, or reach it with the arrow keys, to **preview** that line in the braid. Whichever of the two moved last has the preview. A pointer that's at rest starts none, and nor does a tap.
- The arrow keys start at the present setting, and stop at the ends. A chart that's too wide for the screen starts there too.
- In a preview, the trial piece keeps its angle, and its dashed thread runs through the previewed braid. All else goes by the fences that are built, so a batch and a hint are left alone.
- Press a column to build it. While the focus is in the chart, Enter builds the previewed column, and so does Space on a column. With no preview, they build the column that has the focus, if any does.
- Proved: the functions that open and close a chart, point at a column and move among the columns never use the browser's storage, where the fences and stars are kept. That the controls call just those until a column is chosen is only tested.

## Par and hints

- Proved: some line of par's length packs all 360 angles, and no shorter one does. A piece has no par only if no line of up to five fences would do it.
- Proved: if a piece is the same after a half turn, balance point and all, no line packs all of its angles, since a fence can't tell its ends apart. The proof leaves out a piece that lies equally well at 359° and at 0°, as a round one does. That no symmetrical mold has a par is only tested.
- A mold with no par is told to try fewer flat sides if it has five or more ways to rest, and otherwise to move its balance point.
- Proved: there's a hint whenever the line rejects an angle and the piece has a par, and none once the line works.
- Only tested: that the hints are good. From generated lines and molds, five of them pack every angle, and from a bare belt they make par.

## Stars

- Proved: a newcomer has no stars. A batch earns one if it has filled the box, with the shape and the fences that are saved for that chocolate, and otherwise earns none. So it earns none if another tab has changed those meanwhile. The star is gold if no fewer fences could do it, and otherwise silver.
- A homemade star belongs to the shape that earned it, and two molds that give one shape share it. Proved: given the saved stars in any order, each chocolate and each homemade shape has the best that it has earned, and none that it hasn't. Taking one in leaves the fences and the mold alone.
- Proved: reshaping changes only the mold, so it loses no star, and Your own then has the star of its new shape, or none.
- **Back to my starred shape**, in the kitchen, restores the mold that last filled the box. It's disabled if there's none, or that gives the present shape. Proved: the starred mold is that of the latest homemade star, even if its shape had as good a one already. Going back restores it, unless it gives the present shape, and changes nothing else.
- Only tested: that the page asks for the star when a batch ends, saves and shows it, and knows which was the latest.

## Saving

- The browser keeps your fences, your mold and your stars, and they're the same in every tab. A dragged mold is saved when it's let go, and a slider's change at once.
- If two windows change fences or the mold within a few milliseconds of each other, the later save wins. But no other window can lose a star or turn gold to silver, since each is saved under a key of its own, apart from that main save. Proved: no two stars have the same key, not even silver and gold for one chocolate. That both windows show a star whose save overlaps another, in either order, is only tested.
- If the browser's storage is full, the page says so, and a new star goes into the main save with the next change that there's room for. This has a known fault: after a reload, going back prefers an earlier mold whose star has its own key.
- Stars that earlier versions left in the main save still count. The earliest saved just one homemade star. Proved: it goes to the mold that's saved with it, and to no other shape, and that mold becomes the starred one.
- The limits on a saved fence or mold are checked as it's read, but saved stars are taken on trust. A save that can't be read starts the game afresh, with no notice, and without its stars and fences. If just one star's key has been damaged, only that star is lost.

## On a touch screen or a narrow one

Scrolling never changes a fence or the mold. A pen counts as a finger. Touch is tested only by emulation.

- A swipe up or down from a slider only scrolls. A tap sets it as the finger lifts, and a drag does once it has gone 16 pixels, more sideways than up or down.
- A swipe from a + only scrolls. A finger adds a fence only by a tap, as it lifts, and turns one that's already built.
- A touch that stops the page while it's gliding from a swipe isn't a tap.
- On a screen that's too narrow for the belt, running a batch, repeating one or skipping to its end scrolls once, straight away, to the box and the rejects. Choosing another chocolate scrolls back to the start of the belt. The belt's instruction stands above it, and doesn't scroll.
- For half a second after one of those three buttons moves the page, a tap changes no fence and sets no slider, wherever it lands and however late it lifts. Nor does the second half of a double click change a fence. A drag, a key or a mouse that has moved needn't wait.

## The code

It's all in site/src.

| Where | What it has |
|-|-|
| rules/ | The rules and their claims, with the longer lemmas in rules/proofs/ |
| scene/ | The geometry and the motion |
| paint/ | The drawing on the canvases |
| views/ | The markup, and in planning.stet the open chart and its preview |
| state/game.stet | The chosen chocolate, and what follows from it and its fences |
| state/building.stet | Changing the fences and the mold, and Undo |
| state/trial.stet | The trial piece's angle |
| state/batches.stet | The batch on the belt, and the remembered dozen |
| state/stars.stet | Which stars the player has |
| state/saving.stet, state/star_keys.stet | The main save, and the stars' own keys |
| taps.stet | How a tap is told from a drag, a scroll or a stray touch |
| words.stet, dyes.stet | How the page names things, and each side's color |

A .tests file tests the module of its name, or else one subject across the page. The exceptions are helpers.tests, chart_helpers.tests and rules/samples.tests, which hold what the tests share.

The page uses Stet's look, icons, tabs, dialog, toasts, tooltips and list_keys. It leaves out these parts:
- extra/data_table and its grid, since they sort, select and edit records by the row or the cell. The chart has a fixed order, is pointed at and chosen by the whole column, and needs row headings and totals, so it's a plain table.
- extra/sortable, since a drag turns a fence and doesn't reorder anything.
- extra/zoomable, since its drag would compete with a fence's. On a phone the belt scrolls sideways.
- extra/undo, since only Clear loses more than one fence, and its toast undoes that.
- widgets/range_slider, since it has two thumbs.
- storage.records for the stars, since its saves and its first reading come a moment late, and a star should be there for a reload at once.
- widgets/shortcuts, since the only shortcut is Escape, which takes back a drag of a fence or of a mold's handle, or else closes the chart.
