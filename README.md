# Every Chocolate Facing Forward

A puzzle in a web page. Chocolates drop onto a belt any way around, and the box takes them only one way. You have no sensors, just up to five slanted fences.

- Press a **+** on the belt to add a fence, and drag it to turn it. The controls under the belt do the same from the keyboard.
- Read **the braid**. It shows the 360 starting angles merging at each fence, with the stubborn exception in red. You want one rope, and it must end exactly on the green line. A rejected rope's label says how many degrees off it is.
- Press **Chart** under a station to see what each of its 26 settings would do. See [The chart](#the-chart).
- **Run a batch.** A full box earns a silver star, or gold with the fewest fences. There are hints.
- Press **Same dozen again** to see whether a change helped. See [The same dozen again](#the-same-dozen-again).
- There are eight chocolates, and a ninth that you mold yourself. The browser keeps your fences and stars. Each homemade shape keeps its own star, and **Back to my starred shape**, in the kitchen, restores the mold that last filled the box.

It's written in Stet, whose pages are experimental. It has been tried only in Chromium.

    stet run --watch    # serves the page, and needs Node 22.15 or later
    stet prove          # proves the claims
    stet test           # runs the tests, for which it needs Chromium

## The same dozen again

The button drops the latest batch's pieces once more, in the same order and at the angles that they started at, past the fences as they now stand. Otherwise it's a batch like any other. With the fences unchanged it goes just as the run before did. With others, its last piece needn't be the stubborn exception.

- A repeat never wins by luck. If the fences would pack the whole dozen and still reject some other angle, the stubborn exception takes the last place, 11 are packed, and the verdict says why. That run counts for "Last time". The dozen's own last piece comes back once the fences change that.
- The red strand is the line's stubborn exception, whether or not one of a repeat's pieces rode it.
- A dozen is remembered from the moment that its batch starts, even if that's called off, until **Run a batch of 12** drops a new one. It outlasts any change to the fences, the trial piece and the charts.
- Choosing another chocolate, changing this one's shape or reloading forgets it. It isn't saved, and other tabs don't share it.
- The button is disabled when no dozen is remembered, and while a batch is riding.
- When a repeat is over, its verdict adds "Last time: 6 packed." That's from the most recent earlier run of this dozen that reached its end, watched or skipped. If none did, it adds nothing.

## The chart

Every station has one, with a fence or without. One is open at a time, and it follows every change. Its button, Escape or a reload closes it, but during a drag Escape only takes back the drag.

- A **column** is a setting, from 80° up to 80° down. The station's present one is marked.
- A **row** is the pieces that leave the nearest earlier fence on one side, with how many of the 360 starting angles do. A row with 0 is dimmed, but still filled in. With no earlier fence, a row is the pieces that would settle on that side here.
- A **cell** gives the side that its row's pieces would settle on here. A band of one letter ends at a tipping point. A tick means that they'd be packed, with the later fences as they stand.
- The **totals** are the ropes that would leave this fence, and the angles that the whole line would pack.
- Point at a column, or reach it with the arrow keys, to **preview** that line in the braid. All else goes by the fences that are built. Press a column to build it.
- While the focus is in the chart, Enter builds the previewed column, and so does Space on a column. With no preview, they build the column that has the focus, if any does.

To plan forward from the hopper, look for a column in which rows share a letter. To plan back from the box, build the last fence first, and steer every row to a tick.

## On a touch screen

Scrolling never changes a fence or the mold. A pen counts as a finger.

- A swipe up or down from a slider only scrolls. A tap sets it as the finger lifts, and a drag does once it has gone 16 pixels, more sideways than up or down.
- A swipe from a + only scrolls. A finger adds a fence only by a tap, as it lifts, and turns one that's already built.
- A touch that stops the page while it's gliding from a swipe isn't a tap.
- For half a second after Run a batch of 12, Same dozen again or Skip to the end moves the page, a tap changes no fence and sets no slider, wherever it lands and however late it lifts. Nor does the second half of a double click. A drag, a key or a mouse that has moved needn't wait.

## The rules, and how they're kept

The proofs hold for any shape and any fences, in whole degrees. They're about the answers that the rules give, and don't rule out a crash in place of an answer. What the page shows is only tested.

**Angles are whole degrees.** Rounding can drop a side that barely holds a piece, or change which way it falls near a corner. So with finer angles some molds would have another par, or none: about one in sixteen, with angles fifty times finer. The factory's chocolates would keep theirs.

**The side that settles follows from the outline, the balance point and the incoming angle.**
- Proved: at every fence, a piece starts to roll from whichever part of it faces the blade. It rolls the way that brings its balance point closer to the blade, and never moves that point away. It stops at the first side that holds it, and leaves with that side along the belt. The same shape, met at the same angle, always stops on the same side.
- Proved: where it stops, a nudge either way would bring the balance point no closer. If you put that point at the very center of a round corner, that's true all around the corner, and the piece may roll to the corner's end before it stops.
- Proved: if a piece is the same after a half turn, balance point and all, no line packs all 360 of its angles, since a fence can't tell its ends apart. The proof leaves out a piece that lies equally well at 359° and at 0°, as a round one does. That no symmetrical mold has a par is only tested.
- Only tested: the trigonometry that gives those distances and a mold's corners, and that a blade is drawn where the rules have it. The settling is compared with hand-worked cases, and at every angle with a separate model that uses torque, for the eight chocolates and for generated molds.

**Pieces that leave a fence on the same side behave alike afterward.**
- Proved: they have the same side and heading at every later fence, and both are packed or both rejected.

**Packed and rejected pieces add up to the batch.**
- Proved: packed, rejected and still to come always add up to the batch, and none is still to come once it's over. The packed count is the number of arrivals that face as the pockets do. Of the headings that lay a side along the belt, the pockets have the nearest to forward.
- Proved: a new dozen's pieces start at the angles that they were dropped at, except that the last starts on the stubborn exception, if there is one. A batch, new or repeated, fills the box only if all 360 starting angles would be packed, so nobody wins by luck.
- Only tested: that each piece is seen to land where it's counted, and that a change calls the batch off. The page's tests check after every event that the batch is for the chocolate and the fences on the belt.

**A repeat is the same dozen.**
- Proved: with the fences unchanged, a repeat's pieces start at the same angles as in the run before, in the same order, and the same ones are packed. With any fences, each starts as it did in the dozen's first run. But if the line would pack all twelve and reject some other angle, the last is swapped for one that starts on the stubborn exception.
- Proved: a new dozen has no "Last time". A repeat's is the number packed in the dozen's latest run that reached its end, if any did. That may be a run whose last piece was swapped.
- Only tested: that the page repeats the latest batch, when it forgets that, when the button is disabled, and the verdict's words. The page's tests check after every event that a remembered dozen has the present shape.

**The braid tells the truth.**
- Proved: starting angles that have the same ride make one strand. Each angle is in exactly one strand, and rides as that strand says. The stubborn exception is the thinnest rejected strand, and there's one whenever any strand is rejected.
- Proved: strands that leave a fence on the same side make one rope. At every fence each strand is in exactly one rope, and leaves as that rope says. A rope counts its strands' angles, the counts make 360, and strands that have merged never part.
- Only tested: putting each fence's ropes under that fence, the total of packed angles, the angle that a strand is said to be "around", the green line, and the labels at the ropes' ends, which give each miss and keep clear of each other and of the edges.

**The chart tells the truth.**
- Proved: there's a column for every setting, and a row for every side. Build a column's fence, and each row's count is the number of starting angles that belong to it. Every one of them settles on its cell's side, and is packed if the cell is ticked and rejected if it isn't. The totals are the number of sides that pieces then leave that fence on, and the number of the 360 angles that are packed.
- Proved: the rule that fills in a cell is right for any piece that leaves the nearest earlier fence on that row's side, whatever fences come before.
- Only tested: that a dimmed row is filled in by that rule, the order of the columns, the letter that names a side, that the page shows those figures and keeps up with changes, that a preview is the braid of its line, and that choosing a column builds that fence.

**Looking changes nothing.**
- Proved: the functions that open and close a chart, point at a column and move among the columns never use the browser's storage, where the fences and stars are kept.
- Only tested: that the chart's controls call just those until a column is chosen, and that a batch, a hint and the trial piece are left alone.

**Par is the fewest fences that pack every angle.**
- Proved: some line of that many fences packs all 360, and no shorter one does. A piece has no par only if no line of up to five would do it.
- Proved: there's a hint whenever the line rejects an angle and the piece has a par, and none once the line works.
- Only tested: that the hints are good. From generated lines and molds, five of them pack every angle, and from a bare belt they make par.

**A star is earned.**
- Proved: a batch earns a star if it has filled the box, with the shape and the fences that are saved for that chocolate, and otherwise earns none. The star is gold if no fewer fences could do it, and otherwise silver.
- Proved: a newcomer has no stars.
- Only tested: that the page asks for the star when a batch ends, and saves and shows it. Stars that are already in the browser's storage are taken on trust.

**No other window can lose a star, or turn gold to silver.** Each star is saved under a key of its own, apart from the fences and the mold. Those that earlier versions saved with the fences still count.
- Proved: no two stars have the same key, not even silver and gold for one chocolate. Given the saved stars in any order, each chocolate and each homemade shape has the best that it has earned, and none that it hasn't. Taking them in leaves the fences and the mold alone.
- Only tested: that they're written and read under those keys, and that both windows show a star whose save overlaps another, in either order.

**A homemade star belongs to the shape that earned it.** Two molds that give one shape share it.
- Proved: running a batch, reshaping or going back never loses a shape's star, or turns it from gold to silver. Reshaping changes only the mold, and Your own then has the star of its new shape, or none. A batch changes no other shape's star.
- Proved: a homemade mold that earns a star becomes the starred one, even if its shape had as good a star already. Going back restores that mold, unless it gives the present shape, and changes nothing else.
- Proved: earlier versions of the page saved just one homemade star. It goes to the mold that's saved with it, and to no other shape. That mold becomes the starred one.
- Only tested: that the stars outlast a reload and are the same in every tab, that an earlier version's save is read, and when the button is disabled.

**Scrolling never changes a fence or the mold.**
- Only tested, with emulated touch: swipes from every slider and every +, a touch that stops a glide, and taps just after the page has moved.

Everything else is only tested: reading the fences off their stations in order, the controls, the scrolling, saving, the words and figures on the page, and the motion between the rules' answers, in which no piece cuts through a blade. The drawings are checked at chosen pixels, and the letters' places on generated molds. The limits on a saved fence or mold are checked as it's read.

## What the brief left open

- A fence turns from 20° to 80° in notches of 5°.
- Since angles are whole degrees, a piece may roll past a side that a turn of under 1.5° would tip it off. That happens to about one mold in fifteen, and to none of the factory's chocolates.
- There's no friction or bouncing, and a piece always has time to settle. One that's balanced exactly on a corner falls clockwise, whichever corner it is.
- A piece can rest on a rounded corner, if its balance point lies far enough that way. Such a corner counts as a side, and has a letter. So the kitchen and the card count "ways to rest".
- Each fence ends in a curl that lays the settled side along the belt. Fences slide across the belt to meet the pieces, so none is missed.
- The fillings are uneven, so a balance point needn't be at the middle of its outline.
- A new batch is a dozen pieces at random angles, except that the stubborn exception rides last. Changing a fence or the chocolate calls the batch off, and clears its counts.
- If your own chocolate has no level side, its pockets are turned to the nearest heading that a fence can give it.
- If fences have been built since a Clear, its Undo replaces them, and offers an Undo of its own.
- A mold with no par is told to try fewer flat sides if it has five or more ways to rest, and otherwise to move its balance point.
- On a screen that's too narrow for the belt, running a batch, repeating one or skipping to its end scrolls once, straight away, to the box and the rejects. The belt's instruction then stands above it, and doesn't scroll.
- On such a screen, choosing another chocolate scrolls the belt back to the hopper.
- Pressing Same dozen again disables it, so the focus moves to its card. Tab then reaches Skip to the end.
- A chart opens under the braid, takes the focus, and scrolls the page as far as it needs to. Where it's too wide, it starts at the present setting. The arrow keys start there too, and stop at the ends.
- Of the pointer and the keys, whichever moved last has the preview. A pointer that's at rest starts none, and nor does a tap.
- In a preview, the trial piece keeps its angle, and its dashed thread runs through the previewed braid.
- Letters that would overlap, on the card or in the braid, move apart and keep their order.
- A held fence follows the mouse from its first move, however small.
- A save that can't be read starts the game afresh, with no notice, and without its stars and fences. If just one star's key has been damaged, only that star is lost.
- A dragged mold is saved when it's let go, and a slider's change at once.
- If two windows change fences or the mold within a few milliseconds of each other, the later save wins.
- A full box earns no star if another tab has changed that chocolate's shape or fences meanwhile.

## The code

In site/src, rules/ has the rules, scene/ has the geometry and the motion, paint/ draws on the canvases, and views/ has the markup. game.stet holds the state, apart from the open chart and its preview, which are in views/planning.stet, and the saved stars, which are in stars.stet. presses.stet notices a tap that can't have been aimed, and every slider is the one in views/slider.stet. rules/proofs/ has the lemmas behind par and the chart.

The page uses Stet's look, icons, tabs, dialog, toasts, tooltips and list_keys. It leaves out these parts:
- extra/data_table and its grid, since they sort, select and edit records by the row or the cell. The chart has a fixed order, is pointed at and chosen by the whole column, and needs row headings and totals, so it's a plain table.
- extra/sortable, since a drag turns a fence and doesn't reorder anything.
- extra/zoomable, since its drag would compete with a fence's. On a phone the belt scrolls sideways.
- extra/undo, since only Clear loses more than one fence, and its toast undoes that.
- widgets/range_slider, since it has two thumbs.
- storage.records for the stars, since its saves and its first reading come a moment late, and a star should be there for a reload at once.
- widgets/shortcuts, since the only shortcut is Escape, which takes back a drag of a fence or of a mold's handle, or else closes the chart.
