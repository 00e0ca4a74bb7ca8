# Reviews

## 2027-01-08, at 3f27c0a

Places are in the board's units. A trace follows the true curve, with 4 between places. Each case was seen in the built site in Chromium, starting with nothing stored. The surveys of many traces come from calling the rules directly.

### Bug: an exact trace loses a sharp point if its ends overlap across it

- **Input.** On level 8 (`/?puzzle=ring-3-1-4`), trace the curve in one stroke. Begin at (235, 138), about 20 before the sharp point at (255, 147), and go into that point. Go all the way around and through it again, and lift at (241, 137), about 20 past it.
- **Right answer.** 3 sharp points, 100 and 100, and three stars. All the ink is on the curve, and all three points are drawn. README.md says that an exact trace gets 100 for loops and points, that a sharp point drawn twice counts once, and that ends within 10 of each other may overlap for any length. The same stroke gets 100 and 100 if each end runs 0, 8 or 40 beyond the point.
- **What it did.** The page sees 2 sharp points. Handing in gets 100 and 66, "2 found, 1 missed", and two stars.
- **Other ways to it.**
  - Two strokes on level 8, from (0, 98) through the point to (241, 137), and from (239, 140) through the point and on to (0, 98), get 100 and 66.
  - So does a mend. Trace level 8, rub along the curve from (235, 132) to (28, -172), and trace both gaps again, running about 20 onto the old ink at each end.
  - On level 13, one stroke from (262, 86), through the point beside it and all the way around, through it again to (265, 85), gets 100 and 80.
- **How often.** With each end from 0 to 60 beyond the point, 7 of 256 single strokes fail on level 8, and 5 on level 13. All have ends from 12 to 28 beyond it. None failed on levels 1, 5, 14 or 15.

### For the owner to decide

Most of these are gaps that README.md names, and may be deliberate.

1. **A mend beside a loop's crossing can lose the loop, even on the tour.** Trace level 4, and tap the eraser at (-195, 24). Draw from (-198, 5) to (-181, 45), and from (-210, 34) to (-194, 2). Each end is within 5 of a cut, and the loop looks whole, but it's missed: 100 and 50. With both lines 3 to the left, it's 100 and 100. Such mends failed in 2 of 507 tries on level 4, and 6 of 507 on level 12. README.md allows that strokes may be joined to the wrong pass, but only gives figures off the tour.
2. **Ink off the board can't be seen, but costs marks.** On `road-3-4` in a window of 1280 by 800, trace the curve and carry on to (800, -42), over the panel. Rub from (420, -42) to the board's edge at (490, -42). All the ink in view is now on the curve, but the hidden rest is left, and closeness is 77. Nothing says that it's there.
3. **Going over ink can raise both marks,** though Help says that it "adds nothing". On level 2, a line from (0, 0) to (40, 0) gets 0 for loops and points, and 100 if it's drawn five times. The true line, with a wrong one 150 above it, gets 50 for closeness. Draw the true one five times, and that's 83, with three stars.
4. **Opening your own link replaces your friend's marks for good.** Finish a challenge from a friend's link, and then open the link with your own marks, as you might to check it. "Your friend wins, by 15 stars to 2" becomes "It's a draw". Only the friend's link brings theirs back.
5. **The warning can outlast the part that was too quick.** Draw slowly through (-300, -100), (-200, 0), (-100, -100) and (100, -100), jump to (130, -150), and rub that jump out. What's left was all drawn slowly, but it stays dashed, and the page advises drawing it again.
6. **After a reload, Undo takes away good ink instead of undoing a rub.** Trace level 1, tap the eraser at (0, -64), reload, and press Undo. The right half of the trace goes, and the gap can't be undone.
7. **With storage full, a rub or a stroke is lost at the next reload,** and nothing is said.

### What was tried, with nothing found

- The ticket's seven cases, with the browser's own mouse, touch and key events for most of them. Shortcuts inside dialogs and after a button is disabled, a release off the board, and five small screens.
- 1,080 random strokes, rubs, undos, redos, clears and reloads, against a separate model. No rub moved ink by more than half a unit, and Undo and Redo were exact.
- On all 306 puzzles: traces from random starts and in either direction, in two strokes, on coarse pixels, and with touch-ups. All got 100 for loops and points. So did a tap and an exact mend, at every 12 units of every level. Rubbing out a longer stretch and mending it exactly failed in 6 of about 7,300 tries, all off the tour, which is within README.md's figures.
- 2,700 random scribbled and rubbed sketches, with no panic. A scribble of 200 roads' length, rubbed into 1,504 pieces, took 4 s to rub and read, and 2 s to reload.
- Two tabs that rub and hand in on one challenge, the Back button, and ten odd or damaged links.

No real touch device, screen reader or other browser was tried.
