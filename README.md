# All in One Trip

A puzzle for everyone who refuses to go back to the car. Stack the groceries in bags, hang each bag
on a finger, an elbow or a shoulder, and press **Go!** Then watch the walk to the kitchen. If it goes
badly, **What went wrong?** rewinds from the first disaster to the packing choice that caused it.

Drag things, or click a thing and then its place. Tab and Enter work too, and Escape puts a thing
down. **Tie** shuts a bag that you're happy with, and **Shove it all in** finishes the packing without a
thought. There are six errands, and **More** has 9999 fresh ones in each of three sizes. Each can be
done without a loss, and **Hint** shows a way home, one bag at a time. The browser keeps your packings,
knots, best scores and stars.

It's written in Stet, whose pages are experimental. It has been tried only in Chromium.

    stet run --watch    # serves it
    stet test           # runs the tests, many of them in Chromium
    stet prove          # proves the claims

## The rules that it keeps

The proofs of the walk cover a whole trip, for any packing and any route. It's proved that a trip on the
page comes from a packing, starts with the bags as they were packed and hung, and at every step keeps
the rules marked Proved below.

**Every item ends exactly once, as delivered, crushed or dropped.**
- Proved: a trip has one ending for each item that was bought, and no others. An item that gave way
  is crushed. Any other is delivered if its bag is still on the walker, and dropped if it isn't.
  Every bag with anything in it sets off, and an empty one doesn't. Each item stays in its bag.
  A dropped bag stays dropped, and nothing more happens to what's in it. The walk is refused only if
  something is unpacked, or in a bag that isn't hung.
- Only tested: that the receipt on the page shows those endings.

**An item is crushed only by the load actually resting on it.**
- Proved: nothing ends crushed unless, in some step while it was carried, its load was over its limit.
  An overloaded thing gives way in its fourth smooth step, or in its first rough one. The door counts as
  three smooth steps, and the lock as four.
- Proved: a load is the weight of what lies on a thing, directly or through others, shared evenly
  among supports and rounded down. It's never more than the things higher up weigh. Nothing floats or
  overlaps. Only cans, jars and cabbages roll, and only on rough ground. Everything else keeps its
  column and its place in the stack. Packing one thing leaves the rest in their bags and columns.
- Only tested: when a round thing rolls and where to, which is compared with a plain grid of cells,
  and that a bag takes what fits and nothing else. So is that two bags that look the same give
  the same walk.

**At a door the walker uses the less burdened hand.**
- Proved: the hand with less weight on its finger is used, or the right one in a tie, and it ends up
  empty. Its bags go on the outside of the other finger, in their order, and nothing else on either
  arm changes.
  At every step a bag hangs in one place at most, and its handle weighs what its contents do.
- Only tested: that each errand has one door.

**Outer handles always slide off before inner ones.**
- Proved: away from the door, an arm's handles keep their order from shoulder to fingertip. Each hook
  keeps as many as it can hold, counting from the innermost, and the rest move one hook outward. A bag
  falls only from a finger whose pull is more than its grip. Each step takes 2% of what a finger
  carries from its grip. The cat counts as two steps, and the lock as four.
- Proved: away from the door, the pull worked out for a finger's gauge is more than its grip exactly
  when that finger drops a bag.
- Only tested: that falls are drawn in order, and that the gauges show those figures, rounded.

**The replay traces the first disaster back to a packing choice.**
- Only tested, by hand-worked cases and on thousands of drawn packings. There each sentence's step,
  bags, items and weights are worked out again from the packing and the frames.
- Only tested, on those and on 24,000 hangings of fresh errands' bags: that the bags blamed for a fall
  are at fault by themselves. Walked alone, as they were hung, at least one would slide or fall.

**Every errand can be done without a loss, and a size and a number always give the same one.**
- Checked whenever an errand is made: its way home is walked, and has to deliver everything. It's
  proved that no errand is made without passing that check.
- Only tested, but on all 29,997 fresh errands: that its way home really delivers everything,
  that making one comes to an end, that it keeps the limits below, that Shove it all in loses it, and
  that it hasn't changed. Nine of them are also compared with what the page makes in a browser.
- Timed by hand: the errands that take longest to make load in about a quarter of a second.

**From any packing, hints reach a perfect one in no more presses than the errand has bags.**

Each errand has one perfect packing built in, its *way home*. A bag *matches* if it's packed as the way
home has it. A bag that you packed differently doesn't match, even if it would come home whole.
- Proved: after each hint, more bags match and hang on the way home's hooks. The bag that it names is one
  of them, and hangs where it says. Any other bag that matched is untouched, and no other bag changes
  its hook.
- Only tested: that the game tells correctly whether a bag matches, and that matching bags on those
  hooks get home. So is that a hint always finds its things and room for them, that it takes from the
  trunk before other bags, and that the button asks first, counts the hint and is one step of Undo.

**A hint makes the star hollow, and a full star stays full.**
- Proved, of one errand's record: a hint changes no star or score, and a first perfect trip after
  it earns a hollow star. Only a perfect trip earns a star, and no later trip changes it.
- Only tested: that the page puts each hint and each trip's score in that record, keeps it through Undo,
  a reload and other tabs, and shows its star.

**Nothing goes into a bag or comes out of it while it's tied.**
- Proved: no move changes what's in a tied bag or where it lies, and nor does Shove it all in.
  Neither changes a knot. Tie and Untie change only their own bag's. Any bag can be tied but an empty one.
- Proved: Unpack empties and takes down just the bags that aren't tied, and the rest keep their hooks
  and their order. The rule for disabling it says exactly when it would change nothing.
- Proved: a bag that's still tied after a hint holds what it held. A hint may untie a bag and then
  change it, but it never unties one that matches the way home. It lists just the bags that it untied,
  and ties none.
- Only tested, against a search of all the knots: that no way to put one more bag right unties fewer
  bags than a hint does. So is that it takes from another tied bag only what the open ones lack.
- Only tested: the messages, that a knot doesn't hinder moves among other bags, and that a tied bag
  keeps its knot and its contents through Undo, a reload and other tabs.

**A knot makes no difference to the walk, the receipt or the replay.**
- Proved: two packings that differ only in their knots give the same trip, in every step and ending.
- Only tested: that the page then shows the same receipt and replay.

**Where the proofs stop.**
- They take each grocery's size, weight and limit, and each ground's pull, from the game's own tables.
- No claim says what's drawn or printed. That the page hands over the packing on the screen and its errand's
  route is only tested, as are saving, links, Undo, the controls, the other figures and where Shove it
  all in puts things. The scenery was checked by eye, and nobody has listened to the sounds.
- What fits a window is only tested, with one machine's fonts: the six and the five fresh errands that
  need the most room at ten sizes, and Large 1 to 20 at two, both empty and tied. So are the trunk's
  signs, and that a drag puts nothing in a hidden place. No test lets go outside the window, since a
  test's pointer can't go there. That the walk and the replay are in sight is tested in 18 drawn windows,
  and three errands' walks at every step on four phones on their sides.
- They cover calls that return. That working out a trip or its replay never panics is only tested.
- That an errand's bags differ in color is checked at run time, whenever a packing is made.
- The claim about which trips the page shows relies on Stet's experimental model of pages.

## Fresh errands and hints

- A size and a number from 1 to 9999 alone settle an errand, in any browser and on any day. Any other
  entry is refused. **Another** goes to the next number, and from 9999 to 1. More reopens the last
  fresh errand that was played, at first Small errand 1.
- Small has 8 to 12 things in 2 or 3 bags, Medium 13 to 18 in 4, and Large 19 to 25 in 5 or 6. The
  things fill at least two thirds of the bags' cells, and weigh at least 2 kg for each bag. At least
  a third have faces, and at least one rolls.
- A route has two to six stretches, at least one of them rough, and 10 to 26 steps. Then it ends as
  the six do. Shove it all in, from empty bags, never wins.
- Among a size's first 200, no two have the same shopping, and every grocery turns up.
- **Copy link** gives an address such as `/?errand=medium-42`. One that names an impossible errand
  says so, opens the last one played, and saves nothing.
- Each press of Hint packs and hangs one more bag as the way home has it, and is one step of Undo.
  It takes things from the trunk before other bags, from tied bags last, and never from a bag that's
  already right. Whatever else was in its bag goes back to the trunk.
- From any packing, hints reach a perfect one in no more presses than the errand has bags. If a
  packing already gets everything home, Hint only says so, and that doesn't count as a hint.
- After a hint, a perfect trip in that errand earns a hollow star, "Done with hints", and nothing makes
  the game forget. A full star stays full. The first hint in an errand with no star asks first.

## Knots

- Each bag has a **Tie** button, which becomes **Untie**. Either is one step of Undo. An empty bag can't
  be tied.
- Nothing goes into a bag or comes out of it while it's tied. A try says "The red bag is tied.", and
  leaves nothing to undo. A tied bag can still be lifted, hung elsewhere or taken down.
- Unpack empties and takes down only the bags that aren't tied, and is disabled when it would change
  nothing. Tied bags stay on their hooks, in their order.
- Shove it all in passes over a tied bag, but hangs it if it isn't hung.
- Knots are saved with an errand's packing. They make no difference to the walk, the receipt or the
  replay, whose "Last time" stays up while bags are tied and untied.
- **A hint may untie a bag,** since hints have to reach a perfect packing from any other, even one with
  a bad bag tied shut. Of all the ways to put one more bag right, it takes one that unties the fewest
  bags, and it says which. They stay untied, and the hint's one step of Undo ties them again. A bag
  that's packed as the way has it is never untied. Any other may be, even one that came home whole.

## Choices where the brief is silent

These are settled. **How it works**, on the page, repeats a few of them and has the rest.

- Nothing is random, so the same packing always gives the same walk.
- In a swing, the round things in front roll first, and so make room for those behind.
- A round thing rolls neither into a gap that has a roof nor out of one, even if the roof isn't
  touching it.
- Left and right are as you see them on the screen.
- Only what's on the finger counts as a hand's burden. So an empty finger takes the door from a laden
  one, however much hangs from its elbow and shoulder.
- If the two hands carry the same, the right one takes the door.
- Freeing a hand at the door tires no finger. The route shows the lock after it, and says how much
  the lock and the cat tire one.
- An overloaded thing gives way in its fourth smooth step, or in its first rough one. Freeing a hand
  at the door counts as three of those steps, and the lock as four.
- A crushed thing stays in its bag, half as tall and just as heavy. If that bag then falls, the thing
  still counts as crushed.
- If something is crushed and something falls in the same step, the replay traces the crush.
- The replay names one choice, even if a second would have lost the same bag, so mending it may not be
  enough. It blames a finger's own bags only if they'd fall without the rest, at some point of the
  route. Otherwise it follows the last bag to slide.
- A bag that falls at the lock is said to fall "at the lock".
- An empty bag stays in the car, even if it was hung.
- Each errand has its own steps to undo. Undo doesn't outlast a reload.
- A score counts once the bags are on the counter, whether you watch or skip to there.
- Every tab shows the same packing of an errand, and Undo never takes back another tab's change.
  A best score never goes down.
- A tab that missed another's knot may refuse a move without saying why. It then shows the knot.
- A save that can't be read opens as a new game, without a word.
- With storage full, the page says "Your changes couldn't be saved on this device." Play goes on, but a
  reload loses what wasn't saved.
- At 1366 by 625, at 1280 by 720 and in any larger window, the trunk, the bags and the hooks all show
  without scrolling. Smaller windows may scroll.
- Go! and What went wrong? scroll just enough to show the whole picture, its sentence and Skip. On a phone
  on its side those fill the window's height, and the receipt or the replay's list scrolls beside them.
  The picture follows the walker, so a bag that has fallen is left behind.
- A drag never puts anything in a hidden place. What's let go over the strip with Undo and Go!, over
  a toast or outside the window stays where it was. If a place is only partly in sight, the drop
  counts, and the page scrolls just enough to show where it landed.
- On a phone the trunk scrolls sideways, and has a sign on whichever side has more.
- A fresh route starts on the path, has one cat at most, and never has the same ground twice running.
  Fresh shopping has at most five of a kind, and no more than two rows of a laptop's trunk can show.
- A number counts at Enter, or when you leave its field. Changing the size keeps the number.
- Opening another errand empties the hand and ends any drag, even one whose own press made the number
  count. So nothing from one errand gets into another, which is only tested.
- The last errand played is the last that was opened, in any tab, by a link or otherwise. The More
  tab wears the star of the errand that it opens.
- While a fresh errand is open, the address is its link, so a reload stays with it.
- After a perfect trip, Next errand leads from a fresh errand to the next number. The big shop still
  leads nowhere.
- Hints go through the bags from red to orange, but first to those that need the fewest knots untied.
  If other tied bags would do as well as each other, those nearest red are opened.
  A bag is right if it has the same kinds in the same places as the way's bag of its color, and is on
  the same hook. Nothing slides in a way home, so the order on a hook doesn't matter. One that's packed
  right and hung wrong isn't taken from either.
- A thing in a tied bag can't be picked up, so the game says that its bag is tied at the click, or as
  the drag starts. A thing that a tied bag refuses stays in the hand, as it does where there's no room.
- Tie is a tag on the handle, since a laptop has no height to spare. In a window from 601 to 1199 wide,
  where bags can be too narrow for that, it's below the bag. No knot is drawn during the walk.
- A star's kind is settled when the bags reach the counter, so a hint in another tab during the walk
  makes it hollow. A hollow star never turns full.

## The code

It's all in site/src. rules/ has the game, with no vars or views, and art/ has the drawings. pack/ and
walk/ are the two screens. A trip is worked out in full when you press Go, and the picture is a
function of that trip and a time, which is what lets it be scrubbed and rewound.

The files rules/*_laws.stet state the rules a second time, for claims to cite, and rules/harms.stet
says what must never happen to a player. Keep them apart from the code that they check, even where
the two look alike. To change a rule, change both.

An errand holds its way home. The six's ways are in rules/classics.stet. rules/shopper.stet makes a
fresh errand by packing bags at random, from a seed, and then shuffling what's in them. Links and
saved packings depend on every number that it draws, and on the groceries' table and the walk's rules,
so a test holds a fingerprint of all the errands.

The page uses Stet's look, tabs, dialog, toasts, tooltips, icons, extra/undo and the dragging of
extra/sortable. It leaves out sortable's lists, since a bag is a pile in two dimensions. It leaves out
extra/data_table, since the receipt is three groups of pictures, extra/zoomable, since the replay aims
the camera itself, widgets/shortcuts, since Escape is the only key of its own, and
widgets/menus and combobox, since three sizes fit a plain select.
