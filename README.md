# Timbers Inside a Log

This page is for temple carpenters who have one costly log and a list of timbers to get from it. It places
posts and boards within both ends of the tapered log, checks their whole length, predicts the grain on
each face, and prints the lines to ink. It runs in the browser, with no server. It's written in Stet, whose
pages are experimental, and it has been tried only in Chromium.

## Running it

    stet run --watch    # serves it at http://127.0.0.1:8080, with Node 22.15 or later
    stet prove          # proves the rules
    stet test           # runs the tests, some of them in Chromium; --scripts also times the sheet
    stet release        # writes the site to site/dist

## From a log to its ink lines

The page opens on a sample plan, which has three timbers left to place. This example starts afresh, and
gets two posts from a log. All of it can be done with the keys too.

1. Choose **New**, and then **New log and order**. That gives you a log 4,000 mm long, on the **Trace** screen.
2. Under the butt end, change "Wide" to 640, and press **Draw oval**. For a real log, you can also draw round
   the bark and the sapwood, over a photo if you like, and mark the center of the rings and any cracks.
3. Go to **Lay out**, and press **Order timbers**. Enter the name Post, 2 for how many, a width and a
   thickness of 120, and a length of 3000. Leave the allowance at 3 and "Must avoid the center" checked, and
   press **Save**.
4. Press **Place the missing**. The page says that "2 of 2" pass.
5. Go to **Ink**, and press **Print**.

The sheet says that nothing is missing, and that the yield is 8.5%. It measures each edge in millimeters
from the *ink cross*, which is a plumb line and a level line through the middle of that end.

| End | No. | Left edge | Right edge | Upper edge | Lower edge |
|-|-|-|-|-|-|
| Butt | 1 | 15 right | 141 right | 63 up | 63 down |
| Butt | 2 | 141 left | 15 left | 63 up | 63 down |
| Top | 1 | 141 left | 15 left | 63 up | 63 down |
| Top | 2 | 15 right | 141 right | 63 up | 63 down |

Those lines mark a *blank*, which is what the saw cuts out from end to end of the log. The cutting list has
each post sawn 126 × 126, and crosscut at 500 and 3,500 from the butt.

You can also lay out by hand, by dragging timbers onto either end. Select one to see why it fails, which wood
would give it straight grain, and the figure on its four faces. A short one can join another's blank, and
trade places along it. Slide the crosscut to look between the ends, and see which timber is cut there.

## What is proved

These hold for every plan, and are in [promises.stet](site/src/proofs/promises.stet). The
[rules](#rules-and-limits) below explain their terms. If a timber passes:

- On the ends, its blank is larger than the ordered section by at least the allowance on every face, and by
  just that if it isn't shared.
- Every point of its blank is inside the bark's outline or on it, at both ends and everywhere between. The
  same goes for the sapwood line, if it was ordered without sapwood.
- Its blank is at least a saw's width from every other blank, on every crosscut of the log.
- It shares no wood with another that passes. If the two are in one blank, there's at least a saw's width
  between them.
- If it has to avoid the center, its blank keeps the center margin from it on every crosscut, and that center
  isn't marked outside the bark on either end.
- Its two crosscuts are within the log, and are apart by just its ordered length and the whole blank's
  squaring wood. Once its ends are squared, it's at least as long as ordered, measured along the timber.
- Between its crosscuts, no part of a marked crack enters or touches its blank. A crack may end right at one.
- The row of timbers in its blank lies where the plan asks, or as near to that as the sound length allows.
- It slants by at most 1 in 20 each way. Measured square to the timber, its blank's width and thickness are
  at most 0.5 mm less than its ink lines show, the saw's room at most 0.04 mm less, and the center margin at
  most 0.4 mm less. So with no allowance, a slanting timber may be up to 0.5 mm under size.

These are proved too, mostly beside the code that they're about:

- The checks put each of an outline's 48 points where it belongs, to within 0.501 mm each way, and the outline
  never crosses itself anywhere along the log.
- Each ordered timber is either among those that pass or among the missing, exactly once. A timber has room
  for only one place, and no two share a number.
- A blank holds just the timbers that share it, each on its middle line. It's no wider than the widest needs,
  and no taller than the tallest needs.
- "Find a place" and each try of "Place the missing" only move timbers. They never drop or resize one, or
  change the log or the saw.
- Blanks are named as locked just when no through cut parts them, with every passing timber that's in them.
- The ink lines are a blank's edges, as seen by someone who faces that end.
- The middle of a label is inside its blank, and the label is as clear of the center's mark as there's room for.
- A new step keeps each replaced plan that Undo could reach, and the most recent steps. Undo and Redo each go
  one step, and lose none.

The proofs are about the log as the page keeps it. If an [outline](#tracing) lies outside the real bark, a
timber can pass where there's no wood. The proofs end at the numbers, and they don't rule out a check that
crashes or takes too long. They'd also hold if no timber ever passed.

Two rules are checked on every call instead. A plan that's opened has to be [valid](#saving-and-undo), and an
answer of "Find a place" mustn't move, fail or lock a timber that passes.

## What is only tested

- A timber that should pass does pass, and the page finds all of the sound length. Generated layouts in oval
  logs, and generated cracks that are drawn with the pen, are compared with plain models.
- A row is in the order that it was given, with no more than a saw's width between its timbers, and each says
  rightly what it lacks. Plain models check that, as well as joining, trading, moving and the blanks on offer.
- The choice of crosscuts and the trim change no fault, ink line or yield.
- The pens and the fields change the plan as the rules say, and changing one batch leaves the rest.
- "Place the missing" moves, fails and locks no timber that passes. Which places either search finds is also
  only tested.
- The page gives the proved code the right facts: the timbers and the saw for the locks, the sizes of a label
  and of the center's mark, that New and Open replace a plan, and that 200 steps are recent.
- Undo cancels a stroke or a drag and Redo waits for it, with every pen and each kind of drag. One tab doesn't
  save over another's work.
- The sheet opens within five seconds with 1,000 timbers missing, for a dozen mixes of reasons.
- All that the page draws, says and does is read back against answers that were worked out by hand. That
  includes the grain, the yield, where labels are drawn, which blanks the sheet prints, which timbers it names
  for the trim, and words such as "left" and "turned". Slow models check where along the log each fault is
  put, and that no face is mirrored.

## Rules and limits

### The log

- The log runs straight between its ends, and so does its center. The page can't know of a bend or a knot.
- Each end is drawn and measured as you face it, so the butt mirrors the top.
- A crack runs parallel to the center, for the depth that's entered, which starts as the whole log. One that's
  just as deep as the log follows its length, even if a slip in the length made it so.

### Tracing

The bark and the sapwood line are each kept as just 48 distances from the ink cross, one every 7.5°. None is
less than 10 mm or more than 1,500 mm. A stroke is *slow* if its pen points are at most 5 mm apart.

- Wherever a slow stroke crosses one of those directions, the distance kept is within 2 mm of where the pen
  crossed it, unless there's a notch beside it. That holds on both ends, either way round, wherever the stroke
  begins and however short it is.
- Where one slow stroke crosses two neighboring directions, the outline between them is at most 3 mm outside
  it. The outline runs straight there, so it cuts off a bump. For a notch both points come in, by at most its
  depth toward the ink cross and 3 mm. So a narrow notch costs the wood on both sides, and less if it's marked
  as a crack.
- A notch needs one stroke. One that's traced in two is lost, and a later stroke that moves one of its two
  points undoes that side of it.
- The last pass counts, so drawing over a notch removes it, in the same stroke or a later one. An undercut
  that hooks under a direction can count as drawn over, so mark that as a crack.
- A quick or keyed stroke fills in a round curve between its pen points. It keeps any notch that they show,
  but can bulge past a flat side.
- A press, or a stroke that crosses no direction, moves the nearest point to the pen's distance.
- Where a stroke begins or ends just short of a direction, that point moves to the pen's distance too, so a
  small gap leaves no spike. But it stays if it lies more to one side of the pen than further in or out, so
  that drawing a line in several strokes doesn't disturb what's already right.
- A crack follows the pen to within a millimeter, so it may bend or go round a ring. Each press of its bin
  removes a crack, so a double click can remove two.
- A finger on an end draws or drags, and doesn't zoom.

### The order

- A timber that's placed but fails counts as missing.
- The form takes at most 200 like timbers. Lots that come to more are listed as one batch, which can't be
  changed without dropping some.
- A smaller quantity drops those that aren't placed and then the newest, so it may drop one that passes and
  keep one that fails.

### Blanks

- A blank holds one timber, or a *row* of several in order from the butt. Each lies on its middle line, turned
  or not. The blank is just wide and tall enough for each with its drying allowance on every face, even for
  one that fails.
- Timbers share a blank only once they're joined, by hand or by a search. Two that are put in one place crowd
  each other. A timber can join a blank if it fits that section and passes there. It joins last, and is turned
  only if it must be.
- A blank that's dragged off the drawing takes all its timbers back to the order.
- The whole blank is judged. If it runs out of the log, crowds a neighbor or slants too much, all its timbers
  fail. The center and the sapwood fail only those that must avoid them, and so does a center that's marked
  outside the bark on either end.
- Neighbors need room for one flat cut, on the same side at both ends.
- Timbers are plumb and level, and turn by quarter turns. One may slant along the log by up to 1 in 20 each
  way. Across a sawn side of more than 400 mm, it's 1 in that side's square root, rounded up, which is 1 in 29
  for 800 mm.
- The checks err on the safe side. Where the two ends differ much in shape, a timber may be refused though it
  would clear the bark or the sapwood by a few millimeters.

### Length and crosscuts

- A row lies in the *sound length*, which is what cracks leave of the whole blank. A crack spoils all of its
  depth if it comes within about 2 mm of the blank anywhere.
- Each timber takes its ordered length and the whole blank's *squaring wood*, and the next begins a saw's width
  further on. Squaring wood is the blank's sideways size times its sideways drift, plus its upright size times
  its upward drift, over the log's length and rounded up to a millimeter. A drift is the distance between its
  places on the two ends.
- A timber that fails takes no length. Of the rest, counting from the butt, one fails if it doesn't fit in the
  sound length that's left. It says what it lacks if it shares its blank, and otherwise why that's too short.
- One choice for the whole plan, below the saw's width, says where each row lies. *Centered* puts it in the
  middle of the sound length, with an odd millimeter left at the top. To leave the spare length in one piece,
  *From the butt* puts its first crosscut the *end trim* from the butt, and *From the top* puts its last
  crosscut the end trim from the top end.
- The trim is from 0 to 500 mm. It's measured from the log's end, and isn't added to a crack's depth. It counts
  in a blank's "Spare" figure, since another timber may take it, and a search may put one there.
- The trim gives way where it would put a timber in a crack or beyond the log. The row then lies as near to it
  as it can, and the sheet names those timbers. So neither setting changes what passes, and a timber can pass
  and keep some or all of the weathered end.

### Locked blanks

A *through cut* is flat, as wide as the saw, and plumb or level, though it may slant along the log. It divides
the piece in hand in two, from end to end, and enters no blank of a timber that passes. Blanks are *locked* if
they still share a piece when no through cut can part them further. Their timbers pass and get ink lines, but
the layout, the selected timber and the sheet name each locked group. The page prints no order for the cuts.

### Grain

- Grain is a wish, and doesn't fail a timber. The sheet gives each face's grain, but only the selected timber
  flags an unmet wish.
- The rings are taken to be smoothed copies of the bark. A face is straight if they meet it at 45° or more all
  over, rift at 15° or more, and otherwise flat. That's judged over the log's whole length, and not just
  between the timber's crosscuts.

### The searches

- Neither search moves or fails a timber that passes, though its crosscuts may shift. Both leave a timber
  missing rather than lock it or any other, or put it in a locked blank.
- Either may overlook a layout that exists, or a tight fit, even for one timber in an empty log.
- "Find a place" tries the blanks that the timber could join with its grain as ordered, then new wood, and then
  the other blanks that it could join. It takes the smallest section, and on a tie the blank that holds the
  lowest number.
- "Find a place" moves just one timber, and finds no place if that would fail or lock another. A neighbor that
  it's crowding might pass once it had gone, and then be locked. Or the blank that it leaves might shrink, so
  that a timber there passed and took the length of one that passes now.
- "Place the missing" keeps the best of up to [16 tries](site/src/rules/strategies.stet). Half of them use spare
  length before any new wood, and half take new wood where only that gives the grain. It can take most of a
  minute with 200 small timbers, or with 1,000 that share blanks, and the page stands still for some seconds
  at each try.

### The drawings and the sheet

- A blank goes by the numbers of its timbers, and by the lowest in a neighbor's fault. One that's too small for
  them all shows its lowest, and is spelled out below the ends or in the sheet's table.
- On every drawing of an end or a crosscut, a label steps up, down or sideways from the center's mark, as far
  as its blank has room. Numbers shrink only so far as they can be read, so on a very thin blank they stick out
  evenly on both sides.
- Each face is drawn as it's seen from outside the timber, with the butt at the left. From above come the upper
  face, side A, the lower face and side B, so that neighbors meet along the edge that they share. Side A is
  upright, and side B is upside down.
- The opened log shows whole blanks, and not where their timbers end.
- A blank is inked once if any of its timbers passes, under the numbers of those that do.
- The yield is the finished volume of the timbers that pass, over the volume inside the bark.
- The sheet can also be printed in sun. That rounds each figure to a hundredth, which can shift it by 0.15 mm.

### Saving and Undo

- The plan is kept in the browser, and can be downloaded and opened again. One that's opened or reloaded is
  refused if a number is outside its limits, if two timbers share a number, or if two that share a blank lie in
  different places.
- Tabs share the plan. If one has missed what another saved, its change is refused, and it says so.
- New and Open replace the plan without asking. Both kinds of new log keep the saw's width and the center
  margin. They start centered, with a trim of 50, as does a plan that was saved before there was a choice.
- One Undo takes back one thing. While a stroke or a drag is under way, Undo cancels just that, as Escape does,
  and Redo does nothing.
- Undo reaches every plan that New or Open replaced, however many changes follow, though it skips small changes
  that are more than 200 steps back. A reload clears Undo, and so does a change in another tab.
- A change after Undo discards what Redo would have brought back, even a plan that was once replaced.
- Ctrl+Z in a field undoes only its text. The Undo button takes back the change to the plan.
- A reload, New and Open discard the photos, and Undo doesn't bring them back.

## The code

The code is in five folders of site/src.

- **rules/** has the plan and the plain functions on it. checks.stet judges each blank with the help of
  faults.stet, cracks.stet and crosscuts.stet, and tallies.stet says how each timber stands. The searches are
  in arranging.stet.
- **proofs/** never runs. Start with promises.stet, since the other files are its lemmas. The proofs/ folder at
  the project's top is different, and holds what `stet prove` has saved.
- **drawing/** turns the plan into paths, labels and words.
- **state/** has the vars. saving.stet keeps the plan, and gestures.stet keeps the stroke or drag that's under
  way, with its draft. Changes go through editing.stet, which records them in undoing.stet. workshop.stet has
  the figures that follow from the plan.
- **views/** has the markup.

Tests are beside the code. They share the plans in rules/samples.tests and the steps in views/visits.tests.

The page uses Stet's look, data_table, uploads, icons, dialog, toasts, tabs, menus, tooltips and shortcuts. It
leaves out Stet's zoomable and gestures, because a drag on an end moves a timber or a pen, and a photo has to
keep its scale in millimeters and turn. It leaves out sortable, because timbers are dropped at a point and not
into a list, and in a blank they only trade with a neighbor. It leaves out panes, because the two ends have to
stay at one scale. It leaves out undo, because that forgets its oldest step even if it's a replaced plan.
