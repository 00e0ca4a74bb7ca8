# Reviews

All three bugs below have since been fixed, and so have items 2 and 4 of the first review. The other items are open.

## 2027-01-08, at 3f27c0a

Places are in the board's units. A trace follows the true curve, with 4 between places. Each case was seen in the built site in Chromium, starting with nothing stored. The surveys of many traces come from calling the rules directly.

### Bug: an exact trace loses a sharp point if its ends overlap across it

- **Input.** On level 8 (`/?puzzle=ring-3-1-4`), trace the curve in one stroke. Begin at (235, 138), about 20 before the sharp point at (255, 147), and go into that point. Go all the way around and through it again, and lift at (241, 137), about 20 past it.
- **Right answer.** 3 sharp points, 100 and 100, and three stars. All the ink is on the curve, and all three points are drawn. README.md says that an exact trace gets 100 for loops and points, that a sharp point drawn twice counts once, and that ends within 10 of each other may overlap for any length. The same stroke gets 100 and 100 if each end runs 0, 8 or 40 beyond the point.
- **What it did.** The page sees 2 sharp points. Handing in gets 100 and 66, "2 found, 1 missed", and two stars.
- **Other ways to it.**
  - Two strokes on level 8, from (0, 98) through the point to (241, 137), and from (239, 140) through the point and on to (0, 98), get 100 and 66.
  - So does a mend. Trace level 8, rub along the curve from (235, 132) to (28, -172), and trace both gaps again, running about 20 onto the old ink at each end.
  - On level 13, one stroke from (262, 86), through the point beside it and all the way around, through it again to (265, 85), gets 100 and 80.
- **How often.** With each end from 0 to 60 beyond the point, 7 of 256 single strokes fail on level 8, and 5 on level 13. All have ends from 12 to 28 beyond it. None failed on levels 1, 5, 14 or 15.

### For the owner to decide

Most of these are gaps that README.md names, and may be deliberate.

1. **A mend beside a loop's crossing can lose the loop, even on the tour.** Trace level 4, and tap the eraser at (-195, 24). Draw from (-198, 5) to (-181, 45), and from (-210, 34) to (-194, 2). Each end is within 5 of a cut, and the loop looks whole, but it's missed: 100 and 50. With both lines 3 to the left, it's 100 and 100. Such mends failed in 2 of 507 tries on level 4, and 6 of 507 on level 12. README.md allows that strokes may be joined to the wrong pass, but only gives figures off the tour.
2. **Ink off the board can't be seen, but costs marks.** On `road-3-4` in a window of 1280 by 800, trace the curve and carry on to (800, -42), over the panel. Rub from (420, -42) to the board's edge at (490, -42). All the ink in view is now on the curve, but the hidden rest is left, and closeness is 77. Nothing says that it's there.
3. **Going over ink can raise both marks,** though Help says that it "adds nothing". On level 2, a line from (0, 0) to (40, 0) gets 0 for loops and points, and 100 if it's drawn five times. The true line, with a wrong one 150 above it, gets 50 for closeness. Draw the true one five times, and that's 83, with three stars.
4. **Opening your own link replaces your friend's marks for good.** Finish a challenge from a friend's link, and then open the link with your own marks, as you might to check it. "Your friend wins, by 15 stars to 2" becomes "It's a draw". Only the friend's link brings theirs back.
5. **The warning can outlast the part that was too quick.** Draw slowly through (-300, -100), (-200, 0), (-100, -100) and (100, -100), jump to (130, -150), and rub that jump out. What's left was all drawn slowly, but it stays dashed, and the page advises drawing it again.
6. **After a reload, Undo takes away good ink instead of undoing a rub.** Trace level 1, tap the eraser at (0, -64), reload, and press Undo. The right half of the trace goes, and the gap can't be undone.
7. **With storage full, a rub or a stroke is lost at the next reload,** and nothing is said.

### What was tried, with nothing found

- The ticket's seven cases, with the browser's own mouse, touch and key events for most of them. Shortcuts inside dialogs and after a button is disabled, a release off the board, and five small screens.
- 1,080 random strokes, rubs, undos, redos, clears and reloads, against a separate model. No rub moved ink by more than half a unit, and Undo and Redo were exact.
- On all 306 puzzles: traces from random starts and in either direction, in two strokes, on coarse pixels, and with touch-ups. All got 100 for loops and points. So did a tap and an exact mend, at every 12 units of every level. Rubbing out a longer stretch and mending it exactly failed in 6 of about 7,300 tries, all off the tour, which is within README.md's figures.
- 2,700 random scribbled and rubbed sketches, with no panic. A scribble of 200 roads' length, rubbed into 1,504 pieces, took 4 s to rub and read, and 2 s to reload.
- Two tabs that rub and hand in on one challenge, the Back button, and ten odd or damaged links.

No real touch device, screen reader or other browser was tried.

## 2027-01-08, at 666b4b1

A second review of the same code, which looks where the first didn't. Places and traces are as above. Each input was drawn with the mouse in the built site in Chromium, starting with nothing stored. The counts under "How often", and those for dashes, come from calling the rules directly.

### Bug 1: a nearly perfect star gains a loop, and loses two sharp points

- **Input.** On level 13 (`/?puzzle=ring-5-2-4`), draw a star in one stroke, through (281, 91), (-173, -239), (0, 295), (173, -239), (-281, 91) and back to the first. Make each side a parabola whose middle bows toward (0, 0): by 35, 35, 40, 40 and 40, in that order. All the ink is within about 8 of the true curve.
- **Right answer.** No loops and 5 sharp points, 100 and 100, and three stars. README.md says that the crossings of a star aren't loops. The same star gets 100 and 100 if all five sides bow by 35, or all by 40.
- **What it did.** The page sees "1 loop and 3 sharp points". Handing in gets 100 and 50, and two stars. There's an extra loop at (-40, 11), in the empty middle of the star, and the points at (-172, -236) and (0, 292) are missed.
- **Another way to it.** Trace level 13 from the dot in one stroke, and add 10 sin(2πs / 950) to each x, where s is the distance along the curve. That gets 100 and 50 too.
- **How often.** It took 6 of 500 stars whose sides bow by random amounts from 22 to 42, and none of 500 from 15 to 35. With a hand that drifts smoothly by up to 12 each way, 7 of 1,000 traces lost marks, and none of 1,000 at up to 7.5. A gently bent trace also gained a false loop once in 100 on `ring-5-3-4`, and on `peg-2-5-5`.

### Bug 2: a stray dot of ink takes away a sharp point that it doesn't touch

- **Input.** On level 14 (`/?puzzle=wheel-1-1-4`), trace the curve in one stroke, from its sharp point at (0, 98) all the way around to that point. The page sees 1 sharp point. Now draw from (0, 133) to (1, 133), as a click that slips by one pixel does. That dot is 35 from the point, and 18 from the nearest ink.
- **Right answer.** 1 sharp point, 99 and 100, and three stars. The trace hasn't changed, and its ends meet exactly. README.md says that ends which meet are one line, and that the best fits are joined first.
- **What it did.** The page sees "no loops and no sharp points". Handing in gets 99 and 0, "1 missed", and one star.
- **Another way to it.** The eraser can leave such a dot. Trace level 14 in two halves that meet at the point, and draw a wrong line from (0, 133) to (0, 233). The page still sees the point. Rub from (0, 233) to (0, 155), and the marks are 99 and 0.
- **How often.** A dot was tried at 529 places, 4 apart, in a square around a sharp point where two strokes meet. It cost marks at 51 on level 14, 33 on level 15, 4 on level 8, 1 on level 13, and none on levels 1, 5 or 9. It never did where the pen went through the point without lifting.

### For the owner to decide

1. **A dashed sketch of the right curve can get 0 for loops and points.** Trace level 4 in dashes of 30 with gaps of 10. It gets 100 and 0, with both loops missed and 3 extra sharp points. Level 8 gets 100 and 0 too. On the 13 levels that have loops or points, 86 of 130 such sketches lost marks, and 33 of 130 with strokes of 80. With no gaps, none did. Three strokes can be enough: on level 4, leave gaps from (-202, 3) to (-197, 12) and from (-197, 2) to (-191, -6), and it's 100 and 33. README.md allows joins to the wrong pass, as in item 1 of the first review, but it also says that ends may miss by 30, and the page says "as many strokes as you like".
2. **A challenge's answer can be on a tile of the tour.** `peg-2-3-4` has the very curve of level 15, so a trace of that level gets 100 and 100 on it. A challenge's link may have it, and it's one of the 16 pegs that a new challenge is dealt from. README.md's "like" only compares ratios on the same kind of track.

### What was tried, with nothing found

- The paths of all 232 puzzles on closed tracks, against formulas written afresh. They agree to 0.01. No puzzle's curve leaves the board.
- All 1,836 settings of Build your own. It accepts just the 306 puzzles and their other sizes.
- A pen lifted at every 6 units of every level, with one gap of up to 24. Overlaps of 12 to 250 at those places showed only the first review's bug.
- All 306 puzzles traced in the keyboard's strides and turns, and in 100 gently bent traces each, which lost marks only as in bug 1. Stars with straight sides, and four ways to draw level 9's line.
- Double clicks on Roll the wheel, Skip to the end, Next, Try again and the list of challenges, and double taps on Next. Nothing was handed in or started twice.
- The focus through a whole challenge by keyboard, R with other keys held, reduced motion, and a zoomed phone. In 11 sizes of window, the board holds still as strokes and warnings are added, and the ink lands under the pointer.
- A whole challenge with storage forbidden. It plays to its summary, and says that it can't save.
- A dense scribble of 32 roads' length, and sketches of 200 and 296 short strokes. No stroke or hand-in took over half a second.

No real touch device, screen reader or other browser was tried.
