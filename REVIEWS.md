# Reviews

## 2027-01-08, at 324b2a2

One small bug, and none in the rules.

**What I tried,** on the built page in Chromium, with a mouse, the keyboard and emulated touch:
- 150 random lines, on the factory's chocolates and on random and extreme molds, against a separate model. The pars, the charts' totals and undimmed cells, the batches' sums, repeats, "Last time" and stars all agreed. Five hints always filled the box if there was a par.
- A mold with eight sides, and one whose balance point is at the center of a corner.
- Double clicks and taps, drags let go outside the belt or the kitchen, and Escape during a drag, in a dialog and with nothing focused.
- Two tabs, Clear and its Undo across them, leaving and coming back, reloading, going back to a starred shape, and a damaged save.

### Bug: a double tap on a batch's button can build a fence

- **Input:** on a touch screen of 390 by 664, a newcomer flips the Cordial's fence to 45° up and fills the box. They scroll to the top, and tap **Same dozen again** twice at (180, 415), a quarter of a second apart.
- **Right answer:** the repeat rides, and the line stays as it was, as it does after one tap. The player pressed only a button, which the ticket has drop the dozen "past the fences as they now stand". A double tap on Chart, which scrolls the page too, builds nothing.
- **What it did:** it added 45° down at station 5, saved that, and called off the repeat. The line that packed all 360 angles then packed none, and no Undo was offered. The star was kept.
- A newcomer's **Run a batch of 12** does the same at 375 by 553, tapped twice at (160, 380). It depends on the screen, the line and the spot: the middle of that button was safe at eleven sizes.

### For the owner to decide

1. **A repeat isn't always the same dozen.** This is README.md's open question. On Fish with 80° down, 65° down and 25° up, run a batch, flip the second fence, and repeat. If all twelve would now fit, the last is swapped for one that won't, and the verdict says so. The next repeat then says "Last time: 11 packed.", with no word that this counted a different piece. The ticket has "Last time" always be about this dozen.
2. **A repeat's verdict can point to a strand that none of its pieces rode.** On Duck with 20° down, 20° down and 80° up, run batches until one packs 0, as about half do. So none of its pieces is among the 24 angles on side E, which this line packs. Flip the third fence, and repeat. It says "12 of 12 didn't fit. Follow the red strand to see why.", but the red strand is now just those 24 angles.
3. **On a phone, a swipe that starts on a + builds a fence, and doesn't scroll.** At 390 by 800, run a batch, and swipe sideways from a +, under the note "Scroll the belt sideways". That saved a fence of 20° up, and called off the batch. A swipe upward did likewise. Should a finger have to lift before it adds a fence?
4. **A save that can't be read loses every star and fence, with no notice.** With one saved slant edited to 22°, the page opened as for a newcomer, without its two gold stars. The old text stays in the browser's storage, but the page offers no way back to it. I found no way to damage a save by playing.
