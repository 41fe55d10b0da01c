// Each sentence of a fall's replay is worked out again here, from the packing and the frames.
import random

import ./body { spots }
import ./classics { Classic }
import ./fresh { Fresh, Haul }
import ./groceries { Kind }
import ./helpers { drawn_bagfuls, packing_of }
import ./inquest { first_disaster }
import ./packing { Packing }
import ./shopper
import ./way { Bagful }

fn grams_of(packing: Packing, bags: [Color]) -> Int {
  packing.bags
    .filter(bag => bags.has(bag.color))
    .sum(bag => bag.items().sum(item => item.kind.grams))
}

fn hung_on(packing: Packing, spot: Spot) -> List<Color> {
  packing.hangings.filter(hanging => hanging.spot == spot).map(hanging => hanging.bag)
}

fn bags_on(trip: Trip, frame: Int, spot: Spot) -> List<Color> {
  trip.frames[frame].body.on(spot).map(handle => handle.bag)
}

fn finger(side: Side) -> Spot { Spot { side, hook: :finger } }

fn limit_at(trip: Trip, step: Int, spot: Spot) -> Int {
  match spot.hook {
    :shoulder => 2500
    :elbow => 4000
    :finger => trip.frames[step + 1].body.arm(spot.side).grip
  }
}

fn pull_at(packing: Packing, trip: Trip, step: Int, bags: [Color]) -> Int {
  grams_of(packing, bags) * trip.route[step].swing / 100
}

table place(ground: Ground) -> Str {
  :path    => "on the path"
  :cobbles => "on the cobbles"
  :stairs  => "on the stairs"
  :cat     => "as you hopped over the cat"
  :door    => panic("nothing slips while the bags are passed over")
  :lock    => "at the lock"
  :hall    => "in the hall"
}

// Returns the hook that let go, and the bags that left it.
fn expect_true_slip(packing: Packing, trip: Trip, clue: Clue) -> (Spot, List<Color>) {
  [spot] = spots.filter(spot => bags_on(trip, clue.step, spot) == clue.bags)
    else panic("no hook held those")
  gone = clue.bags.reversed().filter(bag => not bags_on(trip, clue.step + 1, spot).has(bag))
  (pulled, limit) = (pull_at(packing, trip, clue.step, clue.bags), limit_at(trip, clue.step, spot))
  expect not gone.is_empty() and pulled > limit

  (verb, holder) = if spot.hook == :finger {
    ("fell from", "its grip was down to")
  } else {
    ("slid off", "it holds")
  }

  what = "{capitalized(words.bags(gone))} {verb} the {spot.side.name} {spot.hook.name}"
  why = "The pull was {kilos(pulled + (10 - pulled % 10) % 10)}, and {holder} {kilos(limit - limit % 10)}."
  expect clue.text == "{what} {place(trip.route[clue.step])}. {why}"
  (spot, gone)
}

// Returns true if the hands had the same weight.
fn expect_true_handover(packing: Packing, trip: Trip, clue: Clue, to: Side) -> Bool {
  from = to.other()
  expect not clue.bags.is_empty() and clue.bags == bags_on(trip, clue.step, finger(from))
  expect bags_on(trip, clue.step + 1, finger(to)).ends_with(clue.bags)
  spare = grams_of(packing, bags_on(trip, clue.step, finger(to))) - grams_of(packing, clue.bags)
  expect spare >= 0
  reason = if spare > 0 { "had less on it" } else { "had no more on it than the {to.name}" }
  expect clue.text
    == "The {from.name} hand {reason}, so it took the door and passed {words.bags(clue.bags)} to the {to.name}."
  spare == 0
}

// Walks these bags as they were hung, and leaves the rest in the car. The door may pass a bag from
// one finger to the other, which is no slide.
fn slips_alone(packing: Packing, trip: Trip, bags: [Color]) -> Bool {
  var alone = copy packing
  for bag in packing.bags {
    if not bags.has(bag.color) { alone.take_down(bag.color) }
  }

  Trip(alone.walker(), trip.route).frames
    .any(frame => bags.any(bag => frame.body.spot_of(bag)?.hook != packing.spot_of(bag)?.hook))
}

type Twist = shoulder | elbow | finger | both_fingers | handover | tie | handover_and_slip

fn expect_true_story(packing: Packing, trip: Trip, found: Trace) -> List<Twist> {
  var twists = List<Twist>()
  fall = found.events[0]
  (fell_from, _) = expect_true_slip(packing, trip, fall)
  expect fell_from.hook == :finger

  // Each earlier slip is one hook further up, and sent a bag to the overload that followed it.
  var effect = copy fall, spot = fell_from, handovers = 0
  for index, clue in found.events[1..] {
    expect clue.step < found.events[index].step
    if trip.route[clue.step] == :door {
      handovers += 1
      is_tie = expect_true_handover(packing, trip, clue, fell_from.side)
      twists.push(if is_tie { :tie } else { :handover })
      continue
    }

    (from, gone) = expect_true_slip(packing, trip, clue)
    expect Int(from.hook) == Int(spot.hook) - 1 and gone.any(bag => effect.bags.has(bag))

    // It was the last to reach that hook.
    for step in clue.step + 1..effect.step {
      for side in Side.all {
        above = Spot { side, hook: from.hook }
        expect bags_on(trip, step, above).all(bag => not effect.bags.has(bag))
      }
    }

    effect = clue
    spot = from
  }

  // The choice is what the player hung where the trail ends, and was too much by itself.
  (choice, hung) = (found.choice, hung_on(packing, spot))
  expect choice.step == 0 and slips_alone(packing, trip, choice.bags)
  own = hung.filter(bag => effect.bags.has(bag))
  is_over_limit = pull_at(packing, trip, effect.step, own) > limit_at(trip, effect.step, spot)
  if is_over_limit and slips_alone(packing, trip, own) {
    expect choice.bags == hung
    expect choice.text
      == "You hung {kilos(grams_of(packing, hung))} on the {spot.side.name} {spot.hook.name}, in {words.bags(hung)}."
    twists.push(Twist.from_name(spot.hook.name) else panic("each hook is a twist"))
  } else {
    other = hung_on(packing, finger(spot.side.other()))
    expect spot.hook == :finger and not hung.is_empty() and not other.is_empty()
    expect choice.bags == hung + other
    expect pull_at(packing, trip, effect.step, choice.bags) > limit_at(trip, effect.step, spot)
    expect choice.text
      == "You hung {kilos(grams_of(packing, choice.bags))} on your two fingers, and the door left you only one."
    twists.push(:both_fingers)
  }

  // The door is mentioned if it passed bags to this finger, unless the finger's own were too much.
  was_passed_to = trip.route[..fall.step].find(:door) is some(door)
    and bags_on(trip, door + 1, fell_from).size > bags_on(trip, door, fell_from).size
  expect handovers == if was_passed_to and not twists.has(:finger) { 1 } else { 0 }
  if handovers > 0 and spot != fell_from { twists.push(:handover_and_slip) }

  twists
}

// With few kinds, two hands often weigh the same.
const staples: List<Kind> = [:milk, :potatoes]

// Nothing here can be crushed, so the first disaster is a fall.
fn check_drawn_trip(edit rng: random.Rng) -> List<Twist> {
  kinds = if rng.chance(0.3) { staples } else { Kind.all.filter(kind => kind.bears is none) }
  packing = packing_of(drawn_bagfuls(edit rng, kinds, false)
    .map(bagful => Bagful { ..bagful, drops: bagful.drops[..min(bagful.drops.size, 3)] }))

  // No errand is rough after its door, but a later one might be.
  var route = Classic.all[rng.below(6)].errand().route()
  if rng.chance(0.5) { rng.shuffle(edit route) }
  trip = packing.walk(route) else panic("not ready")
  found = first_disaster(trip)
  expect (found is none) == trip.is_perfect()
  expect_true_story(packing, trip, found else return [])
}

test "a fall's replay names the true bags, hooks and weights" (seed: u32) {
  var rng = random.new(seed)
  _ = check_drawn_trip(edit rng)
}

test "many drawn trips have falls with every twist, each truly told" {
  var rng = random.new(1), seen = Set<Twist>()
  for _ in 0..1500 {
    for twist in check_drawn_trip(edit rng) { seen.add(twist) }
  }

  expect Twist.all.all(twist => seen.has(twist))
}

// A way home crushes nothing, and its bags are heavy enough for many falls to be near things.
test "however an errand's bags are hung, those that are blamed for a fall slide or fall alone" {
  set_time_limit(5m)
  size = each(Haul.medium, Haul.large)
  var rng = random.new(1), falls = 0
  for number in 1..=300 {
    errand = shopper.make(Fresh { size, number })
    var packing = copy errand.way
    for _ in 0..40 {
      var colors = packing.bags.map(bag => bag.color)
      rng.shuffle(edit colors)
      for color in colors { packing.hang(color, spots[rng.below(spots.size)]) }

      trip = packing.walk(errand.route()) else panic("not ready")
      _ = expect_true_story(packing, trip, first_disaster(trip) else continue)
      falls += 1
    }
  }

  expect falls > 5000
}
