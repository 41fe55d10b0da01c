import widgets/dialog

import ./art/grocery { GroceryIcon, Mood }
import ./rules/arm { elbow_hold, fresh_grip, shoulder_hold, stamina }
import ./rules/fresh { last_number }
import ./rules/groceries { Kind }
import ./rules/words { kilos }

pub view Help(on.close) {
  <dialog.Dialog class="help" aria-label="How it works" on.close={on.close()}>
    <h2 tabindex="-1" autofocus>"How it works"</h2>
    <ul>
      <Rule kind={:peach} mood={:worried} title="Anything with a face can be crushed.">
        "Only what rests on it counts. A wide thing shares its weight among what it touches, so a peach is safe under a bridge."
      </Rule>
      <Rule kind={:can} title="Cans don't stay put.">
        "When a bag swings, cans, jars and cabbages roll sideways, unless something is on them or in their way. They don't roll into a gap that has a roof. Nor do they roll out from under a roof, even one that isn't touching them."
      </Rule>
      <Rule kind={:potatoes} title="Handles slip, outermost first.">
        "A shoulder holds {kilos(shoulder_hold)} and an elbow {kilos(elbow_hold)}. Swinging bags pull harder than they weigh. What slips goes from shoulder to elbow to finger to floor, and on each hook the last bag that you hung is the outermost."
      </Rule>
      <Rule kind={:melon} title="Fingers tire.">
        "A finger starts with {kilos(fresh_grip)} of grip, and each step takes away {100 / stamina}% of the weight that it carries. The cat counts as two steps, and the lock as four. Freeing a hand at the door tires no finger."
      </Rule>
      <Rule kind={:eggs} mood={:worried} title="The door needs a free hand.">
        "The hand with less on its finger opens the door, and in a tie the right hand does. Elbows and shoulders don't count. The freed hand's bags go on the outside of the other finger, and stay there."
      </Rule>
      <Rule kind={:paper} title="There's always more shopping.">
        "Under More, choose Small, Medium or Large and a number from 1 to {last_number}, or press Another. The same size and number always give the same errand, and it can be done without a loss. Copy link shares the errand, and not your packing."
      </Rule>
      <Rule kind={:bread} title="Tie a bag that you're happy with.">
        "Nothing goes in or out until it's untied, so Unpack leaves it packed and hung, and the walk is just the same. A hint unties a bag only when it has to."
      </Rule>
      <Rule kind={:cake} title="A hint makes the star hollow.">
        "Each press of Hint packs and hangs one more bag of a way home, and may take things from your other bags. After a hint, a perfect trip in that errand earns a hollow star, even if you press Undo. A full star that you've earned stays full."
      </Rule>
    </ul>
    <button class="primary" on.click={on.close()}>"I can carry it"</button>
  </dialog.Dialog>
}

view Rule(kind: Kind, title: Str, mood: Mood = :content, children: view()) {
  <li><GroceryIcon kind={kind} mood={mood}/><p><b>{title}</b>" "children()</p></li>
}
