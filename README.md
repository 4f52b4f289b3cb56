# Every Chocolate Facing Forward

A puzzle in a web page. Chocolates drop onto a belt any way around, and the box takes them only one way. You have no sensors, just up to five slanted fences.

- Press a **+** on the belt to add a fence, and drag it to turn it. The controls under the belt do the same from the keyboard.
- Read **the braid**. It shows the 360 starting angles merging at each fence, with the stubborn exception in red. You want one rope, in the green band.
- **Run a batch.** A full box earns a silver star, or gold with the fewest fences. There are hints.
- There are eight chocolates, and a ninth that you mold yourself. The browser keeps your fences and stars.

It's written in Stet, whose pages are experimental. It has been tried only in Chromium.

    stet run --watch    # serves the page, and needs Node 22.15 or later
    stet prove          # proves the claims
    stet test           # runs the tests, for which it needs Chromium

## The rules, and how they're kept

**The side that settles follows from the outline, the balance point and the incoming angle.**
- Proved: for any shape, a piece rolls one way, its balance point never moves away from the fence, and it stops at the first place where a nudge either way would bring that point no closer. It leaves with that side along the belt.
- Only tested: the trigonometry that gives those distances, and which way a fence at each slant meets a piece. The settling is compared with hand-worked cases, and with a separate model that uses torque.

**Pieces that leave a fence on the same side behave alike afterward.**
- Proved: they have the same side and heading at every later fence, and both are packed or both rejected.

**Packed and rejected pieces add up to the batch.**
- Proved: packed, rejected and still to come always add up to the batch, and none is still to come once it's over. The packed count is the number of arrivals that the rules pack.
- Proved: a batch fills the box only if all 360 starting angles would be packed, so nobody wins by luck.
- Only tested: which heading the box is cut for, and comparing a piece's last heading with it.

**The braid tells the truth.**
- Proved: each starting angle is in exactly one strand, and rides as that strand says. The stubborn exception is the thinnest rejected strand, and there's one whenever any strand is rejected.
- Only tested: grouping the strands into ropes, and their counts.

Everything else is only tested: par, hints, the controls, saving, when a star is given, the figures on the page, and the motion between the rules' answers, in which no piece cuts through a blade. The drawings are checked at chosen pixels.

## What the brief left open

- Angles are whole degrees, and a fence turns from 20° to 80° in notches of 5°.
- There's no friction or bouncing, and a piece always has time to settle. One that's balanced exactly on a corner falls the same way each time.
- Each fence ends in a curl that lays the settled side along the belt. Fences slide across the belt to meet the pieces, so none is missed.
- The fillings are uneven, so a balance point needn't be at the middle of its outline.
- A batch is a dozen pieces at random angles, except that the stubborn exception rides last. Changing a fence or the chocolate calls the batch off, and clears its counts.
- If your own chocolate has no level side, its pockets are turned to the nearest heading that a fence can give it.

## The code

In site/src, rules/ has the rules, scene/ has the geometry and the motion, paint/ draws on the canvases, and views/ has the markup. game.stet holds the state.

The page uses Stet's look, icons, tabs, dialog, toasts and tooltips. It leaves out these parts:
- extra/sortable, since a drag turns a fence and doesn't reorder anything.
- extra/zoomable, since its drag would compete with a fence's. On a phone the belt scrolls sideways.
- extra/undo, since only Clear loses more than one setting, and its toast undoes that.
- widgets/shortcuts, since the only key is Escape, which takes back a drag.
