# Reviews

## 2027-01-08, after knots

I played the built page in Chromium, by mouse, touch and keyboard, at laptop and phone sizes. I tried
moves into and out of tied bags, rehanging them, double clicks, Undo, hints among knots, odd links and
numbers, two tabs, a tab that missed a save, a tab on the version before knots, full storage and a save
cut short. Outside the page I drew 120,000 packings of 3,000 fresh errands, half with knots. Each came
back the same from its saved moves. The 94,427 that could set off had one ending for each item, and a
replay just if something was lost. Hints led home from the tenth that I tried. Nothing panicked.

### Bugs

**1. A drag that starts while a new number is in the Number field carries a thing from the old errand
into the new one, and can wipe out that errand's Undo.**
- Input: open `/?errand=large-1`, and press Shove it all in and then Unpack. Type 6 in Number and press
  Enter. Type 1 without Enter, and with the mouse drag the orange bag's handle to the right finger.
- Right: Large errand 1 opens as it was left, and Undo brings back the shoved packing, as it does if
  you press Enter after the 1. It has no orange bag, and "each errand has its own steps to undo".
- Seen: Undo is disabled, so that packing is gone. The save for large-1 has an orange bag hung.
- Also: in Large errand 1, type 2 without Enter and drag the toilet paper to the red bag. The game says
  "There's no room for the toilet paper there.", though the bag is empty and Large errand 2 has no
  toilet paper.

**2. A hint unties, and takes things from, a bag that it doesn't need.**
- Input: open `/?errand=medium-20`, press Shove it all in, tie all four bags, and take a hint.
- Right: the blue bag stays tied and whole. The hint packs the red bag with a baguette, a can, pickles
  and a peach. It has to open the green bag for the baguette, and that has all four. How it works says
  "A hint unties a bag only when it has to", and README.md says that it unties "what it needs".
- Seen: "That meant untying the red, blue and green bags." Blue loses its knot, its can and its peach,
  and goes from 3.15 to 2.2 kg, while green keeps a can and a peach. One Undo puts it all back.
- The same steps do it in Small errand 66, and in 8 of the 600 fresh errands numbered up to 200.

### For the owner to decide

- **May Hint untie a bag that came home whole?** README.md says that it may untie, and it spares only
  bags that match the game's own way home. In the first errand, fill the red bag with a can on the
  right, and the cheese, a can and the bread on the left. Fill the blue one with the potatoes, the eggs
  and a peach on the left, the other peach in the middle and the milk on the right. With red on the
  right elbow and blue on the left finger, that delivers 9 of 9. Tie both, take blue down and press
  Hint: it unties and repacks blue, which only needed hanging. It says so afterward, and Undo ties it
  again. The question before a first hint doesn't mention knots.
- **Should the page say when it can't save or read a save?** With storage full, play goes on with no
  warning, and a reload loses the packing and its knots. A save that's cut short opens as a new game,
  with no word. Its text is kept under `progress.unread`.
- **A tab that missed another's knot** refuses a move into that bag and shows the knot, but doesn't say
  "The red bag is tied." Nothing is lost.
