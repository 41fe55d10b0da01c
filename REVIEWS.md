# Reviews

The four bugs below have been fixed, and the owner has settled the questions. README.md has the answers.

## 2027-01-08, after knots

I played the built page in Chromium, by mouse, touch and keyboard, at laptop and phone sizes. I tried
moves into and out of tied bags, rehanging them, double clicks, Undo, hints among knots, odd links and
numbers, two tabs, a tab that missed a save, a tab on the version before knots, full storage and a save
cut short. Outside the page I drew 120,000 packings of 3,000 fresh errands, half with knots. Each came
back the same from its saved moves. The 94,427 that could set off had one ending for each item, and a
replay just if something was lost. Hints led home from the tenth that I tried. Nothing panicked.

### Bugs

**1. A drag that starts while a new number is in the Number field carries a thing from the old errand
into the new one, and can wipe out that errand's Undo.**
- Input: open `/?errand=large-1`, and press Shove it all in and then Unpack. Type 6 in Number and press
  Enter. Type 1 without Enter, and with the mouse drag the orange bag's handle to the right finger.
- Right: Large errand 1 opens as it was left, and Undo brings back the shoved packing, as it does if
  you press Enter after the 1. It has no orange bag, and "each errand has its own steps to undo".
- Seen: Undo is disabled, so that packing is gone. The save for large-1 has an orange bag hung.
- Also: in Large errand 1, type 2 without Enter and drag the toilet paper to the red bag. The game says
  "There's no room for the toilet paper there.", though the bag is empty and Large errand 2 has no
  toilet paper.

**2. A hint unties, and takes things from, a bag that it doesn't need.**
- Input: open `/?errand=medium-20`, press Shove it all in, tie all four bags, and take a hint.
- Right: the blue bag stays tied and whole. The hint packs the red bag with a baguette, a can, pickles
  and a peach. It has to open the green bag for the baguette, and that has all four. How it works says
  "A hint unties a bag only when it has to", and README.md says that it unties "what it needs".
- Seen: "That meant untying the red, blue and green bags." Blue loses its knot, its can and its peach,
  and goes from 3.15 to 2.2 kg, while green keeps a can and a peach. One Undo puts it all back.
- The same steps do it in Small errand 66, and in 8 of the 600 fresh errands numbered up to 200.

### For the owner to decide

- **May Hint untie a bag that came home whole?** README.md says that it may untie, and it spares only
  bags that match the game's own way home. In the first errand, fill the red bag with a can on the
  right, and the cheese, a can and the bread on the left. Fill the blue one with the potatoes, the eggs
  and a peach on the left, the other peach in the middle and the milk on the right. With red on the
  right elbow and blue on the left finger, that delivers 9 of 9. Tie both, take blue down and press
  Hint: it unties and repacks blue, which only needed hanging. It says so afterward, and Undo ties it
  again. The question before a first hint doesn't mention knots.
- **Should the page say when it can't save or read a save?** With storage full, play goes on with no
  warning, and a reload loses the packing and its knots. A save that's cut short opens as a new game,
  with no word. Its text is kept under `progress.unread`.
- **A tab that missed another's knot** refuses a move into that bag and shows the knot, but doesn't say
  "The red bag is tied." Nothing is lost.

## 2027-01-08, a second look: the walk and the replay

I left knots alone, and played the released page in Chromium. I tried the replay, scrubbing six walks a
tenth of a step at a time, phones upright and on their sides, the keyboard, dark mode, Back and Forward,
blocked storage, a save with 2,000 errands, and buttons pressed with a number half entered. Outside the
page I rehung the way home's bags at random 210,000 times, over the six and the first 300 of each size.
After each fall I walked the blamed bags alone, to see if they were really at fault. Nothing panicked.

### Bugs

**1. The replay can blame bags that were hung safely, and never mention the choice that lost them.**
- Input: open `/?errand=medium-25` and take four hints. Hang the blue bag on the right finger, the red on
  the right elbow and the yellow on the right shoulder. Green stays on the left finger. Press Go!, Skip
  and What went wrong?
- Right: "You hung 2.75 kg on the right shoulder", which holds 2.5. Yellow slides at the first step and
  pushes red onto the right finger, which then carries it all the way to the lock. Move only yellow, to
  the left elbow, and the trip delivers 17 of 17. SPEC.md says that the replay traces the disaster back
  to a packing choice, and README.md that it "follows the last bag to slide". README.md's leave to name
  one of two choices doesn't cover this, since the one that's named loses nothing by itself.
- Seen: 9 of 17, and "You hung 3.95 kg on your two fingers, and the door left you only one." No sentence
  mentions a slide, or the yellow or red bag, and nothing explains the pull of 5.65 kg. "Last time"
  repeats the wrong lesson after Repack.
- Also, away from the door: take four hints in Medium errand 135. Hang green on the left elbow, red on
  the left finger, and yellow and then blue on the left shoulder. The replay says only that red fell at
  the cat, and "You hung 3.15 kg on the left finger, in the red bag." Move just blue, to the right
  elbow, and it's 16 of 16.
- It's rare: 80 of the 210,000 hangings, in 53 of the 900 fresh errands, and none in the six.

**2. On a phone that's on its side, Go! scrolls the bags out of sight, and the walk plays without them.**
- Input: at 844 by 390, by touch, open the first errand and tap Shove it all in and then Go!.
- Right: the walker and the bags are in view, since SPEC.md has the player "watch the walk". README.md
  lets a small window scroll, but here the page picks the place, and the walk doesn't wait.
- Seen: the top 357 of the picture's 520 pixels are above the window. What shows is two legs, the
  controls, Repack and the top of the receipt. The crush happens unseen, and the first sight of a bag is
  when it hits the ground. After Skip, What went wrong? plays its close-up out of sight too.
- It's the same at 844 by 340 and 667 by 375. It's fine at 915 by 412, and on an upright phone.

### For the owner to decide

- **Should a can roll out from under a roof?** In the first errand's red bag, put the milk on the left, a
  can in the middle and then the eggs on the left. The eggs rest on the milk, a row clear of the can,
  whose label says "under 0 kg". The right column is empty, but the can stays put on the stairs. How it
  works says that it rolls unless something is on it or in its way, and both that and README.md speak
  only of rolling *into* a gap with a roof. Peach season's story does say "unless they're covered".
