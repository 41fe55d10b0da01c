import random

import ./bag { Bag, Color, Drop }
import ./bagger
import ./body { spots }
import ./errands { Errand }
import ./groceries { Item, Kind }
import ./packing { Packing }
import ./way { Bagful }

// Drops each kind into its column. The ids count up from 0 in a red bag, 10 in a blue one, and so
// on.
pub fn bag_of(drops: [Drop], color: Color = :red) -> Bag {
  var bag = Bag { color }
  for index, (kind, column) in drops {
    expect bag.add(Item { id: Int(color) * 10 + index, kind }, column)
  }

  bag
}

// The bags are red, blue, green and so on, and are hung in that order.
pub fn packing_of(bagfuls: [Bagful]) -> Packing {
  bags =
    List.filled_by(bagfuls.size, index => bag_of(bagfuls[index].drops, color: Color.all[index]))
  var packing = Packing(bags.flat_map(bag => bag.items()), bags.map(bag => bag.color))
  for index, bag in bags {
    for packed in bag.contents { expect packing.pack(packed.item, bag.color, packed.column) }
    packing.hang(bag.color, bagfuls[index].spot)
  }

  packing
}

// What Shove it all in makes of empty bags.
pub fn shoved(errand: Errand) -> Packing {
  var packing = errand.unpacked()
  bagger.finish(edit packing)
  packing
}

// A bag of things that are drawn from these kinds. A careful packer overloads nothing, so only a
// roll can do harm.
pub fn drawn_drops(edit rng: random.Rng, kinds: [Kind], is_careful: Bool) -> List<Drop> {
  var drops = List<Drop>(), bag = Bag { color: :red }
  for id in 0..1 + rng.below(12) {
    (kind, column) = (kinds[rng.below(kinds.size)], rng.below(3))
    var fuller = copy bag
    if not fuller.add(Item { id, kind }, column) or (is_careful and is_overloaded(fuller)) {
      continue
    }

    bag = fuller
    drops.push((kind, column))
  }

  drops
}

fn is_overloaded(bag: Bag) -> Bool {
  for index, load in bag.loads() {
    if bag.contents[index].item.kind.is_hurt_by(load) { return true }
  }

  false
}

// Up to six such bags, on any hooks.
pub fn drawn_bagfuls(edit rng: random.Rng, kinds: [Kind], is_careful: Bool) -> List<Bagful> {
  var bagfuls = List<Bagful>()
  for _ in 0..1 + rng.below(6) {
    spot = spots[rng.below(spots.size)]
    drops = drawn_drops(edit rng, kinds, is_careful)
    if not drops.is_empty() { bagfuls.push(Bagful { spot, drops }) }
  }

  bagfuls
}

// The errand's way uses every bag and delivers everything. No bag leaves its kind of hook, so the
// order that they're hung in makes no difference.
pub fn expect_a_way_home(errand: Errand) {
  home = errand.way
  trip = home.walk(errand.route()) else panic("something was left in the car")
  expect trip.items(:delivered) == errand.shopping()
  for bag in home.bags {
    expect not bag.contents.is_empty()
    expect trip.frames.all(
      frame => frame.body.spot_of(bag.color)?.hook == home.spot_of(bag.color)?.hook
    )
  }
}
