# Reviews

## 2027-01-09, at 30b9f96

Sizes are in mm. Unless a case says otherwise, the log is round, 700 across and 4,000 long, and timbers
have an allowance of 3. A place is a middle, right and up from the cross as seen from the top end.

**Tried,** on the built page in Chromium, with the pointer and the keys:

- Over 130 random plans, with uneven bark, cracks, slants and shared blanks, before and after "Place the
  missing", and with all three kinds of crosscut. The sheet was read back and checked by separate
  geometry. No timber that passed broke a proved rule about the bark, the sapwood, the center, a crack,
  the saw's room or its length. The sheet named the right timbers as losing more or less than the trim.
- Odd entries for the trim, keys inside dialogs and menus, a second tab, full storage, and replacing a
  plan and getting it back. Files that were cut short, empty or had a number twice were refused.
- The largest log and timber, and printouts of 20, 300 and 1,200 timbers, which ran to the last row.

### Bugs, worst first

**1. A plan that New replaced is lost after 200 small changes, though the page promises it back.**

- *Input:* With a plan of your own, choose New, "The example". Select timber 1, and hold the up arrow and
  then the down arrow, for 200 nudges in all. That took 7 seconds. Then undo as far as it goes.
- *Right answer:* Your own plan. The page said "Until you close or reload the page, Undo brings back the
  plan that you had", and README.md gives a reload as the only limit.
- *What it did:* Undo stopped at the example, and the traced log and its order were gone, with no warning.
  After 199 nudges they came back. One change in a second tab also loses them, despite that notice.

**2. Opening the sheet freezes the page for a minute and a half when many timbers in shared blanks fail.**

- *Input:* A log 900 across. Order five batches of 200 slats, 40 × 20 × 770, and press "Place the missing",
  which puts all 1,000 in 200 blanks. Change the saw's width from 4 to 5, and press "Ink".
- *Right answer:* The list of missing timbers within seconds. The search took 2 s, the sheet took 0.5 s
  before the change, and the layout showed "0 of 1000" in 0.5 s after it. README.md speaks of orders of
  this size, and warns of a wait only in the search.
- *What it did:* The page answered nothing for 86 s. Like plans took 5 s with 300 timbers in 100 blanks,
  and 11 s with 600 in 60.

**3. Ctrl+Z straight after entering a trim doesn't undo it, and leaves the field showing the wrong trim.**

- *Input:* The ticket's case 6. A rafter 60 × 50 × 3,600 is at (150, 0) in a log 6,000 long. Select it,
  choose "From the top", type 500 as the trim, press Enter, and then Ctrl+Z.
- *Right answer:* A trim of 50, and crosscuts at 2,350 and 5,950. The case says so of "Undo, straight after
  entering 500", and the ticket has both settings work with the keys.
- *What it did:* The field read 50, but the plan kept 500 and the crosscuts stayed at 1,900 and 5,500,
  however often Ctrl+Z was pressed. Pressing the Undo button next put 500 back in the field, and left the
  crosscuts as they were. Leaving the field with Tab instead did apply the 50. The button alone works.

### For the owner to decide

Each of these was seen. They may be deliberate, but could cost a carpenter wood.

1. **Should a search use up the trim?** From the butt with a trim of 200, a post 120 × 120 × 3,000 at
   (150, 0) is cut at 200 and 3,200. Either search puts a block 100 × 100 × 996 in its blank, though the
   rest of the log is free. The post is then cut at 0 and 3,000, and keeps all of the weathered end. The
   layout gives no warning. The sheet says only that "less comes off".
2. **Should a keyed or quick stroke bulge past a flat side?** With the keys, mark the top's bark at
   (−180, 300) and (180, 300). The outline between them reaches 350 up. A board 100 × 30 with no allowance
   at (0, 320) passes, though all of it is beyond the straight line between the marks.
3. **Should a notch be lost if the pen is lifted in it?** On an end 760 across, trace a V that leaves the
   bark at 1°, is 320 from the cross at 3.75°, and is back at 6.5°. A post 100 × 100 with no allowance at
   (285, 65) fails if that's one stroke. If the pen is lifted at the V's tip, it passes with 16 mm of the
   notch in it.
4. **Should grain be judged only between a timber's own crosscuts?** It's judged over the log's whole
   length. A board 100 × 20 × 600 at (150, 0) on the butt and (150, 190) on the top is cut from the butt at
   50 and 652, where the rings meet its wide faces at about 67° or more. That's straight by README.md's
   rule, but the sheet says rift, and the layout says that its grain isn't as ordered.
5. **Should the opened log show where timbers end?** The ticket has every view agree on that. Cut the
   rafter of bug 3 from the butt, so that it ends at 3,650, and slide the crosscut to 4,843. The flat view
   shows an offcut, but the picture beside it shows a timber numbered 1 running on to the top end.
6. **Should a smaller quantity drop a timber that passes before one that fails?** Of two like posts,
   1 runs out of the log and 2 passes. Changing the quantity to 1 removes post 2, and leaves "0 of 1".

## 2027-01-09, a second look, at b7961b5

The code is as it was for the review above, whose bugs are still open. Sizes and places are given as there.

**Tried,** on the built page in Chromium, where that review didn't look. Apart from what's listed below,
all of it held.

- Tracing over a photo, which kept its scale as the log and the window changed size. Emulated touch at a
  phone's width. A4 printouts in sun, in dark mode and with long names.
- The grain of 1,920 faces in 40 tapered oval logs with wandering centers, against exact oval rings. The
  sheet's word was never more than 3° out, and its yield never more than about 0.2 of a point.
- 90 runs of 130 random presses, drags, keys and entries. None crashed, and Undo and Redo gave the right
  plan. A reload gave the same sheet in the 89 runs where it could be compared.
- A plan that was saved by the build before the ticket, which gave the same sheet. A tab that still ran
  that build couldn't save over the new settings, and said so.
- A damaged saved plan, full-width digits, drawing with an entry half typed, ends of unlike shape, and
  searching and nudging among 1,000 timbers. I didn't try another browser, or a real touch screen.

### Bugs, worst first

**1. Ctrl+Z during a keyed stroke erases the stroke before it for good, and takes back none of this one.**

- *Input:* A post 120 × 120 × 3,000 is at (150, 0). On the top end, drag a crack from (100, 0) to (300, 0),
  so that the post fails. Begin a second crack with the keys, and mark (0, 100) and (−50, 100) with Space.
  Press Ctrl+Z to take back that mark. Then move to (−50, 200), and press Enter.
- *Right answer:* One Undo takes back one thing, here the last mark or the unfinished stroke. The first
  crack stays, and the post still fails.
- *What it did:* Ctrl+Z cleared both cracks from the drawing. Enter brought back the second, with the
  unwanted mark in it. Neither Undo nor Redo could then reach the first, and the post passed.

**2. The sheet's drawing puts a board's number on its neighbor.**

- *Input:* Boards 1, 2 and 3, each 300 × 15 × 3,000, are at (0, 25), (0, 0) and (0, −25). Press "Ink".
- *Right answer:* From above, the blanks read 1, 2 and 3, as the table under the drawing has them.
- *What it did:* They read 2, nothing and 3. The 2 is drawn in board 1's blank, and hides its 1. The table
  is right, so the drawing that the carpenter numbers the log from disagrees with it.

**3. The figure on the faces is a mirror image, so side A is upside down.**

- *Input:* A log 760 across at the butt and 660 at the top, with 100 of sapwood. Select a post
  120 × 120 × 3,000 at (−150, 150), whose upper corner on side A is in sapwood.
- *Right answer:* Side A has the sapwood along its upper edge. It's drawn with the butt at the left, which
  is how someone who stands at that side sees it, and how "Inside the log" shows it just below.
- *What it did:* The sapwood runs along the lower edge. The four faces are unfolded as if seen from inside
  the timber, and nothing says so. The words for their grain are right.

**4. Like timbers that were ordered in two lots can't be changed once they come to more than 200.**

- *Input:* Order 150 slats, 40 × 20 × 770, and then 150 more. They're listed as one batch. Press its
  pencil, change the length to 760, and save.
- *Right answer:* 300 slats of 760. The page took the order, and README.md speaks of orders of 1,000.
- *What it did:* "How many" opened empty, and Save was refused, as it was with 300 typed in. The form takes
  at most 200, so no change to the batch can keep all of it.

**5. New or Open throws away the photos, and Undo doesn't bring them back.**

- *Input:* Line up a photo on the top end, and press "Start tracing". Choose New, "The example", or open a
  file. Press Undo, and go back to "Trace".
- *Right answer:* The log with its photo, or a warning. README.md says "Photos last until a reload".
- *What it did:* The tracing came back without the photo, which has to be chosen and lined up again.

### For the owner to decide

Each of these was seen.

1. **Should the sheet say when grain isn't as ordered?** A door board 190 × 33 × 2,400 that's ordered
   straight on the wide faces is at (0, 150). The sheet says "Nothing is missing" and "flat, straight,
   flat, straight", but not what was ordered. The order list shows it as passing. The page warns only
   while that timber is selected.
2. **Should a double click remove two cracks?** In the example, double-click the bin beside the butt's
   crack 2. Crack 3, which is 2,200 deep, moves up under the pointer and goes too, with no message.
3. **Should a slip in the log's length change a crack's depth?** In the example, enter a length of 500, and
   correct it to 5,000. The butt's crack of 500 is now 5,000 deep, and one more timber fails.
4. **Should a pinch draw?** On a phone, spread two fingers on an end to zoom in, with the bark pen in hand.
   The page doesn't zoom, and the first finger cuts a notch, which was 154 deep.
5. **Should the search find a lone timber that only just fits?** In a log 520 across, a post
   210 × 210 × 3,000 that avoids the center passes at (123, 0). Take it out, and "Place the missing" leaves
   it missing from the empty log. It does place one of 205 × 205.
