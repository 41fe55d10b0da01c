import random

import ./bagger
import ./body { spots }
import ./classics { Classic }
import ./errands { Errand }

// Where each kind lies in a bag. The code compares columns, and this compares heights.
fn picture(packing: Packing, color: Color) -> List<(Int, Int, Int)> {
  bag = packing.bag(color) else panic("no such bag")
  pile = bag.pile()
  List
    .filled_by(
      pile.size,
      index => (pile[index].left, pile[index].bottom, Int(bag.contents[index].item.kind)),
    )
    .sorted()
}

fn right_bags(packing: Packing, way: Packing) -> List<Color> {
  way.bags
    .map(bag => bag.color)
    .filter(
      color => picture(packing, color) == picture(way, color)
        and packing.spot_of(color) == way.spot_of(color)
    )
}

fn count_of(kind: Kind, items: [Item]) -> Int { items.count(item => item.kind == kind) }

fn items_in(packing: Packing, color: Color) -> List<Item> { packing.bag(color)?.items() else [] }

// Gives one hint, and checks it against the ticket's words.
fn checked_hint(before: Packing, way: Packing) -> Packing {
  var after = copy before
  hinted = give(edit after, way)
  expect not right_bags(before, way).has(hinted.bag) and right_bags(after, way).has(hinted.bag)
  expect after.spot_of(hinted.bag) == hinted.spot
  expect after.hangings.filter(other => other.bag != hinted.bag)
    == before.hangings.filter(other => other.bag != hinted.bag)
  for bag in before.bags.filter(bag => bag.color != hinted.bag) {
    expect items_in(after, bag.color).all(item => bag.items().has(item))
    if picture(before, bag.color) == picture(way, bag.color) { expect after.bag(bag.color) == bag }
  }

  // Other bags give up only what the trunk and the bag itself lack, and the rest is in the trunk.
  for kind in Kind.all {
    at_hand = count_of(kind, before.trunk() + items_in(before, hinted.bag))
    expect count_of(kind, after.trunk())
      == max(0, at_hand - count_of(kind, items_in(way, hinted.bag)))
  }

  after
}

// Takes hints until everything gets home, which is within a press for each bag.
pub fn expect_hints_lead_home(take packing: Packing, errand: Errand) {
  for _ in 0..packing.bags.size {
    if not packing.gets_home(errand.route()) { packing = checked_hint(packing, errand.way) }
  }

  expect packing.walk(errand.route())?.items(:delivered) == errand.shopping()
}

// Empty bags, shoved ones or the way itself, after some moves at random.
pub fn drawn_packing(edit rng: random.Rng, errand: Errand) -> Packing {
  var packing = if rng.chance(0.5) { errand.way } else { errand.unpacked() }
  if rng.chance(0.3) { bagger.finish(edit packing) }
  for _ in 0..rng.below(if rng.chance(0.5) { 6 } else { 80 }) {
    item = packing.shopping[rng.below(packing.shopping.size)]
    color = packing.bags[rng.below(packing.bags.size)].color
    match rng.below(8) {
      0 => packing.unpack(item)
      1 => packing.take_down(color)
      2 | 3 => packing.hang(color, spots[rng.below(spots.size)])
      else => _ = packing.pack(item, color, rng.below(columns))
    }
  }

  packing
}

test "hints lead home from any packing" (classic: Classic, seed: u32) {
  errand = classic.errand()
  var rng = random.new(seed)
  for _ in 0..5 {
    expect_hints_lead_home(drawn_packing(edit rng, errand), errand)
  }
}

test "a bag that looks right is left alone, whichever peach is where and whatever went in first" {
  errand = Classic.few_things.errand()
  var packing = errand.unpacked()
  for (id, column) in [(6, 1), (1, 0), (5, 1), (0, 0), (4, 2)] {
    expect packing.pack(errand.shopping()[id], :blue, column)
  }

  packing.hang(:blue, spots[2])
  blue = packing.bag(:blue)
  expect give(edit packing, errand.way).bag == :red
  expect packing.bag(:blue) == blue and packing.gets_home(errand.route())
}

test "a hint takes the trunk's can before one in a bag, and puts back what doesn't belong" {
  errand = Classic.peach_season.errand()
  (milk, can, other_can) = (errand.shopping()[1], errand.shopping()[4], errand.shopping()[8])
  var packing = errand.unpacked()
  expect packing.pack(can, :green, 0) and packing.pack(milk, :red, 0)
  expect give(edit packing, errand.way).bag == :red
  expect items_in(packing, :green) == [can] and items_in(packing, :red).has(other_can)
  expect packing.trunk().has(milk)
}
