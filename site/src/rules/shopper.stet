// Makes up a fresh errand. It packs the bags first, and then calls what's in them the shopping, so
// the way home never has to be searched for.
//
// Links and saved packings rely on a size and a number giving the same errand for ever. Any change
// to what's drawn here, or to its order, would break them. Of Rng's methods, only `below`, `sample`
// and `shuffle` are used, since they promise the same results in later releases.
import random { Rng }

import ./arm { elbow_hold, fresh_grip, shoulder_hold, stamina }
import ./bag { Bag, Drop, columns, rows }
import ./bagger
import ./body { Spot, spots }
import ./errands { Errand, last_legs }
import ./fresh { Fresh }
import ./groceries { Item, Kind }
import ./route { Ground, Leg }
import ./way { Bagful }

const least_grams_per_bag = 2000
const outdoors: List<Ground> = [:path, :path, :stairs, :stairs, :cobbles, :cobbles, :cat]

// These are drawn just once, so that errands which take more attempts are no rarer for it.
data Counts { things: Int, bags: Int, legs: Int }

// Nothing bounds the attempts, but a test has made every errand that there is.
pub fn make(fresh: Fresh) -> Errand {
  var rng = random.stream(Int(fresh.size), fresh.number)
  things = between(edit rng, fresh.size.things)
  bags = between(edit rng, fresh.size.bags)
  counts = Counts { things, bags, legs: between(edit rng, (2, 6)) }
  loop {
    if attempt(edit rng, fresh, counts) is some(errand) { return errand }
  }
}

fn between(edit rng: Rng, range: (Int, Int)) -> Int { range.0 + rng.below(range.1 - range.0 + 1) }

fn attempt(edit rng: Rng, fresh: Fresh, counts: Counts) -> Errand? {
  approach = try draw_approach(edit rng, counts.legs)
  bagfuls = try draw_bagfuls(edit rng, counts, approach + last_legs)
  var bought = bagfuls.flat_map(bagful => bagful.kinds())
  if not is_good_shopping(bought, counts.bags) or not fits_the_trunk(bought) { return none }
  rng.shuffle(edit bought)
  errand = try errands.checked(:fresh(fresh), bought, approach, bagfuls)
  var shoved = errand.unpacked()
  bagger.finish(edit shoved)
  if shoved.gets_home(errand.route()) { none } else { errand }
}

// It starts on the path and ends on rough ground, since the last legs start with more path.
fn draw_approach(edit rng: Rng, count: Int) -> List<Leg>? {
  var legs = List<Leg>()
  for _ in 0..count {
    grounds = outdoors.filter(ground => can_follow(ground, legs))
    ground = grounds[rng.below(grounds.size)]
    steps = if ground == :cat { 1 } else { between(edit rng, (2, 24 / count + 2)) }
    legs.push(Leg(ground, steps))
  }

  // The limits hold whether the cat is counted as one step or as two.
  steps = legs.sum(leg => leg.steps)
  if legs[count - 1].ground.is_rough() and steps >= 10 and beats(legs) <= 26 { legs } else { none }
}

// There's only one cat.
fn can_follow(ground: Ground, legs: [Leg]) -> Bool {
  latest = legs.last() else return ground == :path
  ground != latest.ground and not (ground == :cat and legs.any(leg => leg.ground == :cat))
}

fn beats(legs: [Leg]) -> Int { legs.sum(leg => leg.ground.beats * leg.steps) }

// Each bag has a hook to itself, and takes its share of the things that are still to come.
fn draw_bagfuls(edit rng: Rng, counts: Counts, legs: [Leg]) -> List<Bagful>? {
  hooks = rng.sample(spots, counts.bags)
  limits = hooks.map(spot => safe_grams(spot, hooks, legs))
  if limits.sum() * 9 / 10 < least_grams_per_bag * counts.bags { return none }
  var bagfuls = List<Bagful>(), to_come = counts.things
  for index, spot in hooks {
    drops = try draw_drops(edit rng, to_come / (counts.bags - index), limits[index])
    bagfuls.push(Bagful { spot, drops })
    to_come -= drops.size
  }

  if to_come == 0 { bagfuls } else { none }
}

// About the most that a bag can weigh and stay on this hook. After the door, one finger has what
// both did.
fn safe_grams(spot: Spot, hooks: [Spot], legs: [Leg]) -> Int {
  swing = legs.map(leg => leg.ground.swing).max() else 100
  match spot.hook {
    :shoulder => shoulder_hold * 100 / swing
    :elbow => elbow_hold * 100 / swing
    :finger => {
      fingers = hooks.count(other => other.hook == :finger)
      fresh_grip * stamina / (stamina * fingers + beats(legs))
    }
  }
}

// A bag of this many things that's fairly full and fairly heavy. With a watermelon, it can't have
// much else.
fn draw_drops(edit rng: Rng, things: Int, limit: Int) -> List<Drop>? {
  for _ in 0..20 {
    bag = draw_bag(edit rng, things, limit)
    kinds = bag.contents.map(packed => packed.item.kind)
    is_full = kinds.size == things and cells(kinds) >= 5 and bag.grams() >= limit * 2 / 3
    if is_full or kinds.has(:melon) { return bag.drops() }
  }

  none
}

// Drops things in at random, and keeps those that fit and hurt nothing. What may roll is left for
// the walk to find.
fn draw_bag(edit rng: Rng, things: Int, limit: Int) -> Bag {
  var bag = Bag { color: :red }
  for id in 0..5 * things {
    item = Item { id, kind: Kind.all[rng.below(Kind.all.size)] }
    column = rng.below(columns - item.kind.width + 1)
    if bag.grams() + item.kind.grams > limit or not bag.add(item, column) { continue }
    if is_overloaded(bag) { bag.remove(item) }
    if bag.contents.size == things { break }
  }

  bag
}

fn is_overloaded(bag: Bag) -> Bool {
  for index, load in bag.loads() {
    if bag.contents[index].item.kind.is_hurt_by(load) { return true }
  }

  false
}

fn cells(kinds: [Kind]) -> Int { kinds.sum(kind => kind.width * kind.height) }

fn is_good_shopping(bought: [Kind], bags: Int) -> Bool {
  cells(bought) * 3 >= bags * columns * rows * 2
    and bought.sum(kind => kind.grams) >= least_grams_per_bag * bags
    and bought.count(kind => kind.bears is not none) * 3 >= bought.size
    and bought.any(kind => kind.rolls)
    and Kind.all.all(kind => bought.count(other => other == kind) <= 5)
}

// The shortest laptop's window has room for two rows, with the tall things all in the first.
fn fits_the_trunk(bought: [Kind]) -> Bool {
  bought.sum(kind => kind.width) <= 34 and bought.count(kind => kind.height > 1) <= 11
}
