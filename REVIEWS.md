# Reviews

## 2027-01-08, at 324b2a2

One small bug, and none in the rules.

**What I tried,** on the built page in Chromium, with a mouse, the keyboard and emulated touch:
- 150 random lines, on the factory's chocolates and on random and extreme molds, against a separate model. The pars, the charts' totals and undimmed cells, the batches' sums, repeats, "Last time" and stars all agreed. Five hints always filled the box if there was a par.
- A mold with eight sides, and one whose balance point is at the center of a corner.
- Double clicks and taps, drags let go outside the belt or the kitchen, and Escape during a drag, in a dialog and with nothing focused.
- Two tabs, Clear and its Undo across them, leaving and coming back, reloading, going back to a starred shape, and a damaged save.

### Bug: a double tap on a batch's button can build a fence

- **Input:** on a touch screen of 390 by 664, a newcomer flips the Cordial's fence to 45° up and fills the box. They scroll to the top, and tap **Same dozen again** twice at (180, 415), a quarter of a second apart.
- **Right answer:** the repeat rides, and the line stays as it was, as it does after one tap. The player pressed only a button, which the ticket has drop the dozen "past the fences as they now stand". A double tap on Chart, which scrolls the page too, builds nothing.
- **What it did:** it added 45° down at station 5, saved that, and called off the repeat. The line that packed all 360 angles then packed none, and no Undo was offered. The star was kept.
- A newcomer's **Run a batch of 12** does the same at 375 by 553, tapped twice at (160, 380). It depends on the screen, the line and the spot: the middle of that button was safe at eleven sizes.

### For the owner to decide

1. **A repeat isn't always the same dozen.** This is README.md's open question. On Fish with 80° down, 65° down and 25° up, run a batch, flip the second fence, and repeat. If all twelve would now fit, the last is swapped for one that won't, and the verdict says so. The next repeat then says "Last time: 11 packed.", with no word that this counted a different piece. The ticket has "Last time" always be about this dozen.
2. **A repeat's verdict can point to a strand that none of its pieces rode.** On Duck with 20° down, 20° down and 80° up, run batches until one packs 0, as about half do. So none of its pieces is among the 24 angles on side E, which this line packs. Flip the third fence, and repeat. It says "12 of 12 didn't fit. Follow the red strand to see why.", but the red strand is now just those 24 angles.
3. **On a phone, a swipe that starts on a + builds a fence, and doesn't scroll.** At 390 by 800, run a batch, and swipe sideways from a +, under the note "Scroll the belt sideways". That saved a fence of 20° up, and called off the batch. A swipe upward did likewise. Should a finger have to lift before it adds a fence?
4. **A save that can't be read loses every star and fence, with no notice.** With one saved slant edited to 22°, the page opened as for a newcomer, without its two gold stars. The old text stays in the browser's storage, but the page offers no way back to it. I found no way to damage a save by playing.

## 2027-01-08, again, at 29f6e45

One bug, which needs two windows, and again none in the rules. The code is as the review above saw it, and I didn't retry its findings.

**What I tried,** on the built page in Chromium, with touch emulated:
- What's drawn, on some 160 random lines, half of them on random or extreme molds, against a model written from the rules. The braid's letters and end labels, the exception's sentence, previews, the chart's dimmed rows, and each piece's heading in the box or the bin all agreed.
- Two windows saving at once, full storage, a restart of the browser, and Back to a page that the browser hadn't kept. A tab of an earlier version, left open, couldn't overwrite a newer star.
- Two Clears and their Undos, a second mouse button during a drag, and winning by the keyboard alone.
- Screens from 320 to 1920 wide, high contrast, reduced motion, a slowed processor, and memory over 40 seconds.

### Bug: a star can be lost if its batch ends while a fence is being turned in another window

- **Input:** a newcomer opens two windows side by side. In the first they flip the Cordial's fence to 45° up. In the second they choose Fish and add a fence. They run a batch in the first, and until it's over they drag the Fish's slant slider from end to end, about once a second.
- **Right answer:** the Cordial gets a gold star, and keeps it. README.md has a full box earn a star unless another tab has changed *that* chocolate, and has the stars outlast a reload.
- **What it did:** in 4 of 12 tries it said "A perfect box! No line could do it with fewer fences.", but the Cordial was left with no star, then or after a reload. Neither window gave a notice. Another batch is needed to earn it.
- It depends on timing. Each time, the slider had changed within 20 ms of the batch's end. No star was lost in 12 tries at a third of that speed, or in 3 with the second window idle.

### For the owner to decide

5. **Enter can build another column than the one that's previewed.** A newcomer opens station 2's chart, presses the right arrow, points at 45° up, and presses Enter. The braid says "Preview: 45° up at station 2" and "No exceptions.", and goes on saying so. But Enter builds 50° down, which has the focus and packs nothing. The help says to point at a column to preview it, and "Press it, or Enter, to build it." Should Enter follow the preview, or the help change?
6. **On a phone, scrolling the kitchen can reshape the mold.** At 390 by 664, Done is below the sliders and off the screen. With gold on the first mold, swipe straight up from near the right end of Corner 1's slider. The kitchen scrolled, Corner 1 went from 60 to 87 and was saved, and the star no longer showed. Back to my starred shape restores it, but a mold with no star has no way back. Such a swipe on a slant's slider turned its fence from 20° to 70°. These are the browser's own sliders, and it's worth trying on a real phone along with question 3.
7. **A click beside a fence can flip it, if the mouse slips by a pixel.** At 1280 by 800, flip the Cordial's fence to 45° up, press at (610, 292), about 20 pixels from its pivot, move one pixel, and let go. That saved 20° down, with no Undo. Without the slip nothing changes. Should a drag have to go a few pixels before it turns a fence?
