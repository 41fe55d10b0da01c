# All in One Trip

A puzzle for everyone who refuses to go back to the car. Stack the groceries in bags, hang each bag
on a finger, an elbow or a shoulder, and press **Go!** Then watch the walk to the kitchen. If it goes
badly, **What went wrong?** rewinds from the first disaster to the packing choice that caused it.

Drag things, or click a thing and then its place. Tab and Enter work too, and Escape puts a thing
down. **Shove it all in** finishes the packing without a thought. There are six errands, and each can
be done without a loss. The browser keeps your packings and best scores.

It's written in Stet, whose pages are experimental. It has been tried only in Chromium.

    stet run --watch    # serves it
    stet test           # runs the tests, many of them in Chromium
    stet prove          # proves the claims

## The rules that it keeps

**Every item ends exactly once, as delivered, crushed or dropped.**
- Proved: for any packing and any route, the walk's result has one ending for each item that was
  bought, and no others. A dropped bag stays dropped, and nothing more happens to what's in it.
- Only tested: that each ending is the right one of the three, and that the receipt shows it.

**An item is crushed only by the load actually resting on it.**
- Proved: when a bag's loads are applied, an item takes strain exactly if its load is over its limit,
  and an item with nothing touching its top is unharmed. Rolling crushes nothing by itself.
- Only tested: where things lie in a bag, and how many grams a load comes to.

**At a door the walker uses the less burdened hand.**
- Proved: the hand that's used had no more weight on it than the other, and it ends up empty. Its bags
  go on the outside of the other finger, in their order, and none is lost in the passing.

**Outer handles always slide off before inner ones.**
- Proved: an arm's handles keep their order from shoulder to fingertip, and only the outermost ones
  leave it.
- Only tested: that bags start out where they were hung, when a hook lets go, how fast a finger
  tires, and that falls are drawn in order.

The replay's explanations, the errands' solutions, saving, the controls and the figures on the page
are only tested. The scenery was checked by eye, and nobody has listened to the sounds.

## Choices where the brief is silent

**How it works**, on the page, has the main ones. These are the rest.

- Nothing is random, so the same packing always gives the same walk.
- Left and right are as you see them on the screen.
- A hand's burden is what hangs on its finger. If the two are equal, the right hand takes the door.
- An overloaded thing gives way in its fourth smooth step, or in its first rough one. Freeing a hand
  at the door counts as three of those steps, though it tires no finger, and the lock as four.
- A crushed thing stays in its bag, half as tall and just as heavy. If that bag then falls, the thing
  still counts as crushed.
- If something is crushed and something falls in the same step, the replay traces the crush.
- An empty bag stays in the car, even if it was hung.
- If two tabs pack the same errand, the later change is kept. A best score never goes down.

## The code

It's all in site/src. rules/ has the game, with no vars or views, and art/ has the drawings. pack/ and
walk/ are the two screens. A trip is worked out in full when you press Go, and the picture is a
function of that trip and a time, which is what lets it be scrubbed and rewound.

The page uses Stet's look, tabs, dialog, toasts, tooltips, icons, extra/undo and the dragging of
extra/sortable. It leaves out sortable's lists, since a bag is a pile in two dimensions. It leaves out
extra/data_table, since the receipt is three groups of pictures, extra/zoomable, since the replay aims
the camera itself, and widgets/shortcuts, since Escape is the only key of its own.
