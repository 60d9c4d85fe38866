# Timbers Inside a Log

A page for temple carpenters who have one costly log and a list of timbers to get from it. It places
posts and boards within both ends of the tapered log, checks their whole length, predicts the grain
on each face, and prints the lines to ink. It's written in Stet, whose pages are experimental, and
it has been tried only in Chromium.

    stet run --watch    # serves it at http://127.0.0.1:8080, with Node 22.15 or later
    stet prove          # proves the rules
    stet test           # runs the tests, some of them in Chromium; --scripts also times the sheet
    stet release        # writes the site to site/dist

## Using it

It opens on an example, which has three timbers left to place.

1. **Trace.** Draw round the bark and the sapwood of each end, over a photo if you like, or enter an
   oval from a tape measure. Mark the center of the rings and any cracks.
2. **Lay out.** Order the timbers and drag them onto either end, or press "Place the missing". Select
   one to see why it fails, which wood would give it straight grain, and the figure on its four faces.
   Join a short one to another's blank, and trade their places along it. Slide the crosscut to look
   between the ends, and see which timber is cut there. To leave each blank's spare length in one piece,
   start the crosscuts from the butt or the top, below the saw's width.
3. **Ink.** Print each timber's edges on both ends, in mm or sun, with the cutting list, the missing
   timbers and the yield.

All of this can be done with the keys too.

One Undo takes back one thing. While a stroke or a drag is under way, Undo cancels just that, as Escape
does, and Redo does nothing.

The plan is kept in the browser, and can be downloaded and opened again. New and Open replace it without
asking. Undo reaches every plan that they replaced, however many changes follow, though it skips small
changes that are more than 200 steps back. A reload clears Undo, and so does a change in another tab. A
change after Undo discards what Redo would have brought back, even a plan that was once replaced.
Tabs share the plan. If one has missed what another saved, its change is refused, and it says so.

**Limits:**

- Ctrl+Z in a field undoes only its text. The Undo button takes back the change to the plan.
- The form takes at most 200 like timbers. Lots that come to more are listed as one batch, which can't be
  changed without dropping some. A smaller quantity drops those that aren't placed and then the newest,
  so it may drop one that passes and keep one that fails.
- A reload, New and Open discard the photos, and Undo doesn't bring them back.
- A search may use up a trim, by putting another timber in that blank. It may overlook a tight fit, even
  for one timber in an empty log.
- Grain is judged over the log's whole length, and not just between a timber's crosscuts. The sheet gives
  each face's grain, but doesn't flag an unmet wish. Only the selected timber does.
- A quick or keyed stroke of the bark or the sapwood is rounded, so it can bulge past a flat side. A notch
  needs one stroke.
- The opened log shows whole blanks, and not where their timbers end.
- Each press of a crack's bin removes a crack, so a double click can remove two.
- A crack that's just as deep as the log follows its length, even if a slip in the length made it so.
- A finger on an end draws or drags, and doesn't zoom.

## The rules

A *blank* is what the saw cuts out, from end to end of the log. It holds one timber, or several in order
from the butt. Each lies on the blank's middle line, turned or not, and the blank is just wide and tall
enough for each of them with its drying allowance on every face.

- Each timber takes its ordered length and the whole blank's squaring wood, and the next begins a saw's
  width further on. The row lies in the length that cracks leave sound in the whole blank.
- One choice for the whole plan says where. *Centered* puts the row in the middle of that length, with an
  odd millimeter left at the top. *From the butt* puts its first crosscut the *end trim* from the butt,
  and *From the top* puts its last crosscut the end trim from the top end. The trim is from 0 to 500 mm.
  A new plan is centered, with a trim of 50, and so is one that was saved before there was a choice.
- The trim gives way where it would put a timber in a crack or beyond the log. The row then lies as near
  to it as the sound length allows, and the printed sheet names those timbers. So neither setting changes
  which timbers pass, their ink lines or the yield.
- The whole blank is judged. If it runs out of the log, crowds a neighbor or slants too much, all its
  timbers fail. The center and the sapwood fail only those that must avoid them. Of the rest, counting
  from the butt, one that doesn't fit in the sound length that's left fails. A timber that fails takes
  no length.
- A timber can *join* another blank if it fits that blank's section and passes there. It joins last, and
  is turned only if it must be.
- "Find a place" tries the blanks that the timber could join with its grain as ordered, then new wood,
  and then the other blanks that it could join. It takes the smallest section, and on a tie the blank
  that holds the lowest number. Neither search moves or fails a timber that passes, though its crosscuts
  may shift.
- A blank is inked once if any of its timbers passes, under the numbers of those that do.
- A *through cut* is flat, as wide as the saw, and plumb or level, though it may slant along the log. It
  divides the piece in hand in two, from end to end, and enters no blank of a timber that passes.
  Blanks are *locked* if they still share a piece when no through cut can part them further. Their
  timbers pass and get ink lines, but the layout, the selected timber and the printed sheet name each
  locked group, with every passing timber in its blanks.
  "Place the missing" and "Find a place" leave a timber missing rather than lock it or any other, or put
  it in a locked blank.
- A slanting timber needs *squaring wood* besides its ordered length. That's its blank's sideways size
  times its sideways drift, plus its upright size times its upward drift, over the log's length and
  rounded up to a millimeter. A drift is the distance between its places on the two ends.
- While the marked center is outside the bark on either end, a timber that has to avoid it fails.

**Proved,** for every plan, mostly in [promises.stet](site/src/rules/promises.stet). If a timber passes:

- On the ends, its blank is larger than the ordered section by at least the allowance on every face, and
  by just that if it isn't shared.
- Every point of its blank, corners included, is inside the bark's outline or on it, at both ends and
  everywhere between. The same goes for the sapwood line, if it was ordered without sapwood.
- Its blank is at least a saw's width from every other blank, on every crosscut of the log.
- It shares no wood with another that passes. If the two are in one blank, one begins at least a saw's
  width beyond where the other ends.
- If it has to avoid the center, its blank keeps the center margin from it on every crosscut, and that center
  isn't marked outside the bark on either end.
- Its two crosscuts are within the log, and are apart by just its ordered length and the whole blank's
  squaring wood. Between them, no part of a marked crack enters or touches its blank. A crack may end
  right at a crosscut.
- Once its ends are squared, it's at least as long as ordered, as that's measured along the timber.
- The row of timbers in its blank lies where the plan asks: in the middle of the sound length, or at the
  trim from the chosen end. If that would take the row out of the sound length, it lies as near to the
  trim as it can. So a timber can pass and keep some or all of the weathered end. That the page finds
  all of the sound length is only tested.
- It slants by at most 1 in 20 each way. Measured square to the timber, its blank's width and thickness
  are at most 0.5 mm less than its ink lines show, the saw's room at most 0.04 mm less, and the center
  margin at most 0.4 mm less. So with no allowance, a slanting timber may be up to 0.5 mm under size.

Also proved:

- An outline is kept as 48 distances from the ink cross. The checks put each of those points where it
  belongs, to within 0.501 mm each way, and the outline never crosses itself anywhere along the log.
- Each ordered timber is either among those that pass or among the missing, exactly once. A timber has
  room for only one place, and no two share a number.
- A blank holds just the timbers that share it, each on its middle line. It's no wider than the widest
  needs, and no taller than the tallest needs. That's in [rows.stet](site/src/rules/rows.stet).
- "Find a place" and each try of "Place the missing" only move timbers. They never drop or resize one, or
  change the log or the saw.
- Blanks are named as locked just when no through cut parts them, and a locked group names every passing
  timber in its blanks. That's in [sawing.stet](site/src/rules/sawing.stet). That the page gives this
  check the right timbers and the plan's saw is only tested.
- The ink lines are a blank's edges, as seen by someone who faces that end.
- The middle of a label is inside its blank, and the label is as clear of the center's mark as the blank
  has room for. That's in [labels.stet](site/src/drawing/labels.stet). How large the label and the mark
  are, and that each drawing puts the label there, are only tested.
- A new step keeps each replaced plan that Undo could reach, and the most recent steps. Undo and Redo each
  go one step, and lose none. That's in [histories.stet](site/src/rules/histories.stet). That New and Open
  count as replacing, and that the page keeps 200 recent steps, are only tested.

**Where the proofs stop.** They're about the log as the page keeps it, which runs straight between its
ends, with each crack parallel to the center of the rings. A kept outline can lie outside the real bark,
as it does after a quick stroke along a flat side, or a notch that's traced in two strokes. A timber can
then pass where there's no wood.

The proofs end at the numbers. Which blanks the sheet prints, and its words, such as "left" and "turned",
are only tested. A sheet in sun rounds each figure to a hundredth, which can shift it by 0.15 mm. The
proofs don't rule out a check that crashes or takes too long, and they'd also hold if no timber ever passed.

**Only tested:**

- That a timber which should pass does pass. Generated layouts in oval logs, and generated cracks that
  are drawn with the pen, are compared with plain models. The checks err on the safe side: a crack
  counts for all its depth if it comes within about 2 mm anywhere, and where the two ends differ much
  in shape, a timber may be refused though it would clear the bark or the sapwood by a few millimeters.
- That a row is in the order that it was given, with no more than a saw's width between
  its timbers, and how much one lacks. Generated rows are compared with a plain model, and so are
  joining, trading and moving, and the blanks that are offered.
- That the choice of crosscuts and the trim change no fault, ink line or yield, and which timbers the
  sheet names as losing more or less than the trim.
- How the pens and the fields change the plan, and that changing one batch of the order leaves the rest.
- That "Place the missing" leaves a timber that passes where it is, and still passing, and locks none.
- That one tab doesn't save over another's work.
- That Undo cancels a stroke or a drag and Redo waits for it, with every pen and each kind of drag.
- That no face is mirrored. Generated timbers are compared with a model of someone who faces each one.
- That the sheet opens within five seconds with 1,000 timbers missing, for a dozen mixes of reasons. Where
  along the log it puts each fault is compared with a slow model.
- The grain and its pictures, the yield, which places the search finds, and the sentences that explain
  a fault.
- All that the page draws and does. The page tests read the figures, tables and drawings back against
  answers that were worked out by hand.

**Checked as the page runs:** a plan that's opened or reloaded is refused if a number is outside its
limits, if two timbers share a number, or if two that share a blank lie in different places. "Find a
place" checks each answer, and finds no place if that would move, fail or lock a timber that passes.

## How closely an outline follows the pen

The bark and the sapwood line are each kept as 48 distances from the ink cross, one every 7.5°. The
proofs above are about that outline. How it follows the pen is only tested.

- **Wherever a slow stroke crosses one of those directions, the distance kept is within 2 mm of where
  the pen crossed it,** unless there's a notch beside it. A stroke is slow if its pen points are at most
  5 mm apart. That holds on both ends, either way round, wherever the stroke begins and however short it
  is. The last crossing counts. A distance is never less than 10 mm or more than 1,500 mm.
- **Where one slow stroke crosses two neighboring directions, the outline between them is at most 3 mm
  outside it.** The outline runs straight there, so it cuts off a bump, and for a notch both points come
  in, by at most its depth and 3 mm. Depth is measured toward the ink cross.
- The last pass counts, so drawing over a notch removes it, in the same stroke or a later one.
- Only the 48 distances are kept. So a later stroke that moves one of a notch's two points undoes that
  side of it, and a notch that's drawn in two strokes is lost. An undercut that hooks under a direction
  can count as drawn over, so mark that as a crack.
- A quick stroke fills in a round curve between its pen points, and keeps any notch that they show.
- A press, or a stroke that crosses no direction, moves the nearest point to the pen's distance.
- Where a stroke begins or ends just short of a direction, that point moves to the pen's distance too,
  so a small gap leaves no spike. But it stays if it lies more to one side of the pen than further in
  or out, so that drawing a line in several strokes doesn't disturb what's already right.

## What was decided where the brief is silent

- **The log runs straight between its ends,** and so does its center. The page can't know of a bend or
  a knot. A narrow notch costs the wood on both sides of it, and less if it's marked as a crack.
- **Each end is drawn and measured as you face it,** so the butt mirrors the top.
- **Each face is drawn as it's seen from outside the timber,** with the butt at the left. From above come
  the upper face, side A, the lower face and side B, so that neighbors meet along the edge that they share.
  Side A is upright, and side B is upside down.
- **Timbers are plumb and level,** and turn by quarter turns. One may slant along the log by up to 1 in
  20 each way. Across a sawn side of more than 400 mm, it's 1 in that side's square root, rounded up:
  1 in 29 for 800 mm.
- **Timbers share a blank only once they're joined,** by hand or by a search. Two that are put in one
  place crowd each other. A timber that fails still counts toward its blank's size.
- **A blank goes by the numbers of its timbers,** and by the lowest in a neighbor's fault. One that's too
  small for them all shows its lowest, and is spelled out below the ends or in the sheet's table.
- **A blank's label** has its middle inside that blank, on every drawing of an end or a crosscut. It steps
  up, down or sideways from the center's mark, as far as the blank has room for it. Numbers shrink only
  so far as they can be read, so on a very thin blank they stick out evenly on both sides.
- **A blank that's dragged off the drawing** takes all its timbers back to the order.
- **The trim is measured from the log's end,** and isn't added to a crack's depth. It counts in a blank's
  "Spare" figure, since another timber may take it.
- **Both kinds of new log are new plans,** so they start centered, with a trim of 50. They keep the saw's
  width and the center margin.
- **A timber that has a blank to itself** says why it's too short. Only one that shares says what it lacks.
- **Neighbors need room for one flat cut,** on the same side at both ends. The page warns of locked
  timbers, but doesn't print an order for the cuts.
- **A crack follows the pen,** to within a millimeter, so it may bend or go round a ring.
- **A crack runs parallel to the center,** for the depth that's entered, which starts as the whole log.
  It may enter a timber only in a length that can be cut off, and spoils all of its depth.
- **A timber that's placed but fails counts as missing,** and gets no ink lines.
- **Grain is a wish, and doesn't fail a timber.** The rings are taken to be smoothed copies of the bark.
  A face is straight if they meet it at 45° or more all over, rift at 15° or more, and otherwise flat.
- **Yield** is the finished volume of the timbers that pass, over the volume inside the bark.
- **"Place the missing"** keeps the best of up to 16 tries, and may overlook a layout that exists. Half of
  its tries use spare length before any new wood, and half take new wood where only that gives the grain.
  With 200 small timbers it can take most of a minute, as it does with 1,000 that share blanks, and the
  page stands still for some seconds at each try.
- **"Find a place"** moves just one timber. If a neighbor that it's crowding would pass once it had gone,
  and would then be locked, it finds no place. Nor does it if the blank that it leaves would shrink, so
  that another timber there passed and took the length of one that passes now.

## The code

In site/src, rules/ has the geometry and the checks, drawing/ turns them into paths, state/ has the
vars and gestures, and views/ has the markup. In rules/, the proofs behind promises.stet are in
crosscuts, spokes, wedges, crossings, cracks, slants and vectors, none of which is ever run.

The page uses Stet's look, data_table, uploads, icons, dialog, toasts, tabs, menus, tooltips and
shortcuts. It leaves out zoomable and gestures, because a drag on an end moves a timber or a pen, and a
photo has to keep its scale in millimeters and turn. It leaves out sortable, because timbers are
dropped at a point and not into a list, and in a blank they only trade with a neighbor. It leaves out
panes, because the two ends have to stay at one scale. It leaves out undo, because that forgets its oldest
step even if it's a plan that was replaced.
