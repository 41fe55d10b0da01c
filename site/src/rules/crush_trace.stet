// Traces a crushed item back to how its bag was packed.
import ./bag { Bag, Packed }
import ./clues { Clue, Trace }
import ./groceries { Item }
import ./stacking
import ./trip { Trip }
import ./words { kilos }

// Returns none if nothing had been crushed by the end of this step.
pub fn trace_crush(trip: Trip, step: Int) -> Trace? {
  for index, bag in trip.frames[step + 1].bags {
    if bag.contents.first_where(packed => packed.is_crushed()) is some(victim) {
      return explain(trip.frames[..step + 1].map(frame => frame.bags[index]), victim.item)
    }
  }

  none
}

// `history` has the bag at the start of each step, up to the one that crushed the victim.
fn explain(history: [Bag], victim: Item) -> Trace {
  step = history.size - 1
  (bags, name) = ([history[0].color], victim.kind.label)
  culprits = resting_on(history[step], victim).map(packed => packed.item)
  crush = Clue {
    step,
    text: "The {name} gave way under {kilos(load_on(history[step], victim))} from {words.items(culprits)}.",
    bags,
    items: culprits + [victim],
  }

  last_safe = history.find_last_where(
    bag => not victim.kind.is_hurt_by(load_on(bag, victim))
  ) else {
    text = "You packed {words.items(culprits)} on top of the {name} in {words.bags(bags)}."
    return Trace { events: [crush], choice: Clue { ..crush, step: 0, text } }
  }

  roller = roller_onto(victim, history[last_safe], history[last_safe + 1])
  roll = Clue {
    step: last_safe,
    text: "The bag swung, and the {roller.kind.label} rolled over the {name}.",
    bags,
    items: [roller, victim],
  }

  text = "You left the {roller.kind.label} room to roll over the {name} in {words.bags(bags)}."
  Trace { events: [crush, roll], choice: Clue { ..roll, step: 0, text } }
}

// Something that was already on the victim may roll in the same swing, and add nothing to its load.
fn roller_onto(victim: Item, before: Bag, after: Bag) -> Item {
  after.items()
      .first_where(item => load_from(after, item, victim) > load_from(before, item, victim))
    else panic("until something is crushed, only a roll can add to a load")
}

// The grams that would rest on the victim if only this one thing weighed anything.
fn load_from(bag: Bag, source: Item, victim: Item) -> Int {
  var pile = bag.pile()
  for index, item in bag.items() {
    if item != source { pile[index].grams = 0 }
  }

  stacking.load_on(pile, position(bag, victim))
}

fn position(bag: Bag, item: Item) -> Int {
  bag.items().find(item) else panic("an item never leaves its bag")
}

fn load_on(bag: Bag, item: Item) -> Int { stacking.load_on(bag.pile(), position(bag, item)) }

fn resting_on(bag: Bag, item: Item) -> List<Packed> {
  stacking.pressing_on(bag.pile(), position(bag, item)).map(index => bag.contents[index])
}
