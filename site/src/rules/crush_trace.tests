// Each sentence of a crush's replay is worked out again here, from the frames and a plain grid.
import random

import ./classics { Classic }
import ./grid { grid_of, share }
import ./groceries { Kind }
import ./helpers { drawn_bagfuls, packing_of }
import ./inquest { first_disaster }

fn grams_on(bag: Bag, item: Item) -> Int { bag.loads()[bag.items().find(item) else panic("gone")] }

fn is_whole(bag: Bag, item: Item) -> Bool {
  bag.contents.any(packed => packed.item == item and packed.strain < 4)
}

fn pressers(bag: Bag, victim: Item) -> List<Item> {
  cells = grid_of(bag)
  bag.items().filter(item => item != victim and share(cells, item, victim) > 0)
}

// With `second_roller`, something round was on the victim already.
type Cause = packing | roller | second_roller

fn expect_true_story(trip: Trip, found: Trace) -> Cause {
  crush = found.events[0]
  [color] = crush.bags else panic("a crush is in one bag")
  victim = crush.items.last() else panic("it names no victim")
  history = trip.frames.flat_map(frame => frame.bags.filter(bag => bag.color == color))
  (bag, name) = (history[crush.step], victim.kind.label)
  expect is_whole(bag, victim) and not is_whole(history[crush.step + 1], victim)

  culprits = pressers(bag, victim)
  expect crush.items == culprits + [victim]
  expect crush.text
    == "The {name} gave way under {kilos(grams_on(bag, victim))} from {words.items(culprits)}."

  if found.events.size == 1 {
    expect pressers(history[0], victim) == culprits
    expect victim.kind.is_hurt_by(grams_on(history[0], victim))
    text = "You packed {words.items(culprits)} on top of the {name} in the {color.name} bag."
    expect found.choice == Clue { step: 0, text, bags: [color], items: culprits + [victim] }
    return :packing
  }

  // The victim was safe until the roll, and overloaded ever after.
  [_, roll] = found.events else panic("only a roll comes between the choice and the crush")
  expect roll.step < crush.step and trip.route[roll.step].is_rough()
  for step in 0..=crush.step {
    expect victim.kind.is_hurt_by(grams_on(history[step], victim)) == (step > roll.step)
  }

  // The blame goes to the one thing that the swing made press harder.
  (before, after) = (grid_of(history[roll.step]), grid_of(history[roll.step + 1]))
  [roller] = bag.items().filter(item => share(after, item, victim) > share(before, item, victim))
    else panic("in three columns, a swing brings just one thing to bear")
  expect roller.kind.rolls
  named = Clue { step: 0, text: "", bags: [color], items: [roller, victim] }
  rolled = "The bag swung, and the {roller.kind.label} rolled over the {name}."
  expect roll == Clue { ..named, step: roll.step, text: rolled }
  left = "You left the {roller.kind.label} room to roll over the {name} in the {color.name} bag."
  expect found.choice == Clue { ..named, text: left }
  if pressers(history[roll.step], victim).any(item => item.kind.rolls) {
    :second_roller
  } else {
    :roller
  }
}

// Small round things and wide soft ones make for the most tangled rolls.
const rolling_stock: List<Kind> = [
  :can, :pickles, :cabbage, :cheese, :pizza, :bananas, :bread, :peach,
]

// Returns none if the first disaster of the drawn trip isn't a crush.
fn check_drawn_trip(edit rng: random.Rng) -> Cause? {
  kinds = if rng.chance(0.5) { rolling_stock } else { Kind.all.map(kind => kind) }
  is_careful = rng.chance(0.7)
  packing = packing_of(drawn_bagfuls(edit rng, kinds, is_careful))
  trip = packing.walk(Classic.all[rng.below(6)].errand().route()) else panic("not ready")
  found = try first_disaster(trip)
  step = found.events[0].step
  if not trip.frames[step + 1].endings().any(ending => ending.fate == :crushed) { return none }
  expect_true_story(trip, found)
}

test "a crush's replay names the true bag, things and weight" (seed: u32) {
  var rng = random.new(seed)
  _ = check_drawn_trip(edit rng)
}

test "many drawn trips have crushes of every cause, each truly told" {
  var rng = random.new(1), seen = Set<Cause>()
  for _ in 0..1500 {
    if check_drawn_trip(edit rng) is some(cause) { seen.add(cause) }
  }

  expect seen.size == Cause.all.size
}
