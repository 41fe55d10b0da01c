# All in One Trip

This is a puzzle for everyone who refuses to go back to the car. You stack the groceries in bags,
hang each bag on a finger, an elbow or a shoulder, and watch the walk to the kitchen. The aim is to
get everything there with nothing crushed or dropped.

It's a web page written in Stet, whose pages are experimental. It has been tried only in Chromium.

## Play one errand

Run this in the project's folder, and open the address that it prints.

    stet run

A new game opens at the errand "Just a few things". Drag each thing to its place, or click the thing
and then the place. Tab and Enter work too, and Escape puts a thing down.

1. Put a can on the right of the red bag. On its left, put the cheese, the other can and then the
   bread.
2. On the right of the blue bag, put the potatoes and then the milk. On its left, put the eggs and
   then a peach. Put the other peach in its middle.
3. Lift the red bag by its handle, and hang it on the right elbow. Hang the blue bag on the left
   finger. Left and right are always as you see them on the screen.
4. Press **Go!** and watch, or press **Skip**. The receipt says "9 of 9. All in one trip!"

To see it go badly, press **Repack**, **Unpack** and **Shove it all in**, which packs and hangs the
rest without a thought. After **Go!** the receipt says "2 of 9. Technically one trip." **What went
wrong?** then rewinds from the first disaster to the packing choice that caused it.

## The rules, and which are proved

The main rules of the walk, knots, hints and stars are proved, for every packing and every route.
The replay, the errands' limits and what the page shows are only tested. Each subject below says
which is which. **How it works**, on the page, says what each hook holds.

### The trip

Nothing is random, so the same packing always gives the same walk.

These are **proved:**
- Every item that was bought ends exactly once, and nothing else has an ending. One that gave way is
  crushed, even if its bag then falls. Any other is delivered if its bag is still on the walker, and
  dropped if it isn't.
- The walk is refused only if something is unpacked, or is in a bag that isn't hung. Every bag with
  anything in it sets off as it was packed and hung. An empty one stays in the car, even if it was
  hung.
- Each item stays in its bag. A bag hangs in one place at most, and its handle weighs what its
  contents do. A dropped bag stays dropped, and nothing more happens to what's in it.
- Every trip on the page comes from a packing, and keeps the proved rules at every step.

It's **only tested** that the receipt shows those endings.

### Crushing and rolling

These are **proved:**
- An item is crushed only if, in some step while it was carried, its load was over its limit. An
  overloaded thing gives way in its fourth smooth step, or in its first rough one. The door counts
  as three smooth steps, and the lock as four. A crushed thing is half as tall, and just as heavy.
- A load is the weight of what lies on a thing, directly or through others, shared evenly among
  supports and rounded down. It's never more than the things higher up weigh.
- Nothing floats or overlaps, and packing one thing leaves the rest in their bags and columns. Only
  round things roll, which are cans, jars and cabbages, and only on rough ground. Everything else
  keeps its column and its place in the stack.

These are **only tested:**
- The round things in front roll first, and make room for those behind. None rolls into a gap that
  has a roof or out of one, even if the roof isn't touching it.
- A bag takes what fits and nothing else. Two bags that look the same give the same walk.

### Handles and the door

These are **proved:**
- Outer handles always slide off before inner ones. Away from the door, an arm's handles keep their
  order from shoulder to fingertip. Each hook keeps as many as it can hold, counting from the
  innermost, and the rest move one hook outward.
- Each step takes 2% of what a finger carries from its grip. The cat counts as two steps and the
  lock as four, and freeing a hand at the door tires no finger. A bag falls only from a finger. Away
  from the door, it does so exactly when the pull that's worked out for the finger's gauge is more
  than its grip.
- The hand with less weight on its finger takes the door, or the right one in a tie. Elbows and
  shoulders don't count. Its bags all go on the outside of the other finger, in their order, and
  nothing else on either arm changes.

These are **only tested:**
- Each errand has one door. The route shows the lock after it, and says how much the lock and the
  cat tire a finger.
- Falls are drawn in order, and the gauges show their figures, rounded.

### The replay

The replay traces the first disaster back to one packing choice. It names just one, even if a second
would have lost the same bag, so mending it may not be enough. If something is crushed and something
falls in the same step, it traces the crush. A bag that falls at the lock is said to fall "at the
lock".

It blames bags for a fall only if, walked alone as they were hung, at least one would slide or fall.
Otherwise it follows the last bag to slide.

All of this is **only tested,** by hand-worked cases, on thousands of drawn packings, and on 24,000
hangings of fresh errands' bags.

### Errands

There are six errands, and **More** has 9999 fresh ones in each of three sizes. A size and a number
alone settle a fresh errand, in any browser and on any day.

- Small has 8 to 12 things in 2 or 3 bags, Medium 13 to 18 in 4, and Large 19 to 25 in 5 or 6.
- The things fill at least two thirds of the bags' cells, and weigh at least 2 kg for each bag. At
  least a third have faces, and at least one rolls. There are at most five of a kind, and no more
  than two rows of a laptop's trunk can show.
- A route starts on the path, and has two to six stretches and 10 to 26 steps before it ends as the
  six do. At least one stretch is rough, there's one cat at most, and the same ground never comes
  twice running.
- Shove it all in, from empty bags, never wins.
- Among a size's first 200, no two have the same shopping, and every grocery turns up.

Every errand can be done without a loss, since it has one perfect packing built in, its *way home*.
That is **checked whenever an errand is made,** by walking it, and it's **proved** that no errand is
made without passing the check.

The rest is **only tested.** A test makes all 29,997 fresh errands, and checks each one's way home
and limits, and that it hasn't changed. Nine are also compared with what a browser makes. Timed by
hand, the slowest open in about a quarter of a second.

### Choosing an errand

These are **only tested:**
- A number counts at Enter, or when you leave its field. Any entry but a whole number from 1 to 9999
  is refused. Changing the size keeps the number.
- **Another** goes to the next number, and from 9999 to 1. After a perfect trip, **Next errand**
  does the same, or goes to the next of the six if there is one.
- The last errand played is the last that was opened, in any tab, by a link or otherwise. More opens
  the last fresh one, at first Small errand 1, and wears its star.
- While a fresh errand is open, the address is its link, such as `/?errand=medium-42`, so a reload
  stays with it. **Copy link** copies that. A link to an impossible errand says so, opens the last
  one played, and saves nothing.
- Nothing from one errand gets into another. Opening one empties the hand and ends any drag, even a
  drag whose own press made the number count.

### Knots

**Tie** shuts a bag that you're happy with, and then becomes **Untie**.

These are **proved:**
- No move changes what's in a tied bag or where it lies, and nor does Shove it all in. Neither
  changes a knot, and Tie and Untie change only their own bag's. Any bag can be tied but an empty
  one.
- Unpack empties and takes down just the bags that aren't tied, and the rest keep their hooks and
  their order. The rule for disabling it says exactly when it would change nothing.
- Two packings that differ only in their knots give the same trip, in every step and ending.

These are **only tested:**
- Knots make no difference to the receipt or the replay, whose "Last time" stays up while bags are
  tied and untied. No knot is drawn during the walk.
- A thing in a tied bag can't be picked up, by a click or a drag. One that a tied bag refuses stays
  in the hand, as it does where there's no room. Either try says "The red bag is tied.", and leaves
  nothing to undo.
- A knot doesn't hinder moves among other bags. A tied bag can be lifted, hung elsewhere or taken
  down. Shove it all in hangs it if it isn't hung.

### Hints

Each press of **Hint** packs and hangs one more bag as the way home has it. Hints reach a perfect
packing from any other, so they may have to untie a bad bag.

A bag *matches* if it has the same kinds in the same places as the way's bag of its color. One that
you packed differently doesn't match, even if it would come home whole. A bag is *in place* if it
matches and is on the way's hook. Nothing slides in a way home, so the order on a hook doesn't
matter.

These are **proved:**
- After each hint more bags are in place, so it takes no more presses than there are bags to put
  them all in place. The bag that a hint names is in place, and hangs where it says. Any other bag
  that matched is untouched, wherever it hangs, and no other bag changes its hook.
- A bag that's still tied after a hint holds what it held. A hint never unties a bag that matches,
  and ties none. It lists just the bags that it untied.

These are **only tested:**
- The game tells correctly whether a bag matches, and bags that are all in place get home. A hint
  always finds its things, and room for them.
- A hint unties the fewest bags that would put one more in place. Among equal choices, it packs and
  opens the bags nearest red.
- A hint takes things from the trunk first, then from open bags, and from tied bags only what those
  lack. Whatever else was in its bag goes back to the trunk.
- If a packing already gets everything home, Hint only says so, and that doesn't count as a hint.

### Scores and stars

These are **proved:**
- In an errand's record, only a perfect trip earns a star, and no later trip changes it.
- A hint changes no star or score, but a first perfect trip after it earns a hollow star, "Done with
  hints". So a full star stays full, and a hollow one never turns full.

These are **only tested:**
- The page puts each hint and each score in that record, and shows its star. Nothing makes it forget
  a hint, and a best score never goes down. The first hint in an errand with no star asks first.
- A score counts once the bags are on the counter, whether you watch or skip to there. The star's
  kind is settled then, so a hint in another tab during the walk makes it hollow.

### Saving and Undo

These are **only tested:**
- The browser keeps each errand's packing, knots, best score and star, and every tab shows the same
  ones. A tab that missed another's knot may refuse a move without saying why. It then shows the
  knot.
- Each errand has its own steps to undo. Tie, Untie and a hint are one step each, so undoing a hint
  ties its bags again. Undo never takes back another tab's change, and doesn't outlast a reload.
- A save that can't be read opens as a new game, without a word.
- With storage full, the page says "Your changes couldn't be saved on this device." Play goes on,
  but a reload loses what wasn't saved.

### The window

- At 1366 by 625, at 1280 by 720 and in any larger window, the trunk, the bags and the hooks all
  show without scrolling. Smaller windows may scroll. On a phone the trunk scrolls sideways, and has
  a sign on whichever side has more.
- Tie is a tag on the handle, since a laptop has no height to spare. In a window from 601 to 1199
  wide, where bags can be too narrow for that, it's below the bag.
- A drag never puts anything in a hidden place. What's let go over the strip with Undo and Go!, over
  a toast or outside the window stays where it was. If a place is only partly in sight, the drop
  counts, and the page scrolls just enough to show where it landed.
- Go! and What went wrong? scroll just enough to show the whole picture, its sentence and Skip. On a
  phone on its side those fill the window's height, with the tabs a scroll above them, and the
  receipt or the replay's list scrolls beside them. The picture follows the walker, so a bag that
  has fallen is left behind.

All of this is **only tested,** with one machine's fonts. The six errands and the five fresh ones
that need the most room are tried at ten sizes, and Large 1 to 20 at two, both empty and tied. The
walk and the replay are tried in 18 drawn windows, and three errands' walks at every step on four
phones on their sides. No test lets go outside the window, since a test's pointer can't go there.

### Where the proofs stop

- The proofs take each grocery's size, weight and limit, and each ground's pull, from the game's own
  tables.
- They say nothing of what's drawn or printed. It's only tested that the page hands over the packing
  on the screen and its errand's route, as are the controls, the messages, the figures and where
  Shove it all in puts things. The scenery was checked by eye, and nobody has listened to the
  sounds.
- They cover calls that return. That working out a trip or its replay never panics is only tested.
- That an errand's bags differ in color is checked at run time, whenever a packing is made.
- The proof about which trips the page shows relies on Stet's experimental model of pages.

## The code

    stet run --watch    # serves the page, and follows your edits
    stet test           # runs the tests, many of them in Chromium
    stet prove          # proves the claims

It's all in site/src. rules/ has the game, with no vars or views, and art/ has the drawings. pack/
and walk/ are the two screens. A trip is worked out in full when you press Go!, and the picture is a
function of that trip and a time, which is what lets it be scrubbed and rewound.

The files rules/*_laws.stet state the rules a second time, for claims to cite, and rules/harms.stet
says what must never happen to a player. Keep them apart from the code that they check, even where
the two look alike. To change a rule, change both.

The six's ways home are in rules/classics.stet. rules/shopper.stet makes a fresh errand by packing
bags at random, from a seed, and then shuffling what's in them. Links and saved packings depend on
every number that it draws, and on the groceries' table and the walk's rules, so a test holds a
fingerprint of all the errands.

The page uses Stet's look, tabs, dialog, toasts, tooltips, icons, extra/undo and the dragging of
extra/sortable. It leaves out sortable's lists, since a bag is a pile in two dimensions, and
extra/data_table, since the receipt is three groups of pictures. It has no extra/zoomable, since the
replay aims the camera itself, and no widgets/shortcuts, since Escape is the only key of its own.
Three sizes fit a plain select, so it needs no widgets/menus or combobox.
