import random

import ./bagger
import ./body { spots }
import ./classics { Classic }
import ./errands { Errand }

// Where each kind lies in a bag. The code compares columns, and this compares heights.
fn picture(packing: Packing, color: Color) -> List<(Int, Int, Int)> {
  bag = packing.bag(color) else panic("no such bag")
  pile = bag.pile()
  List
    .filled_by(
      pile.size,
      index => (pile[index].left, pile[index].bottom, Int(bag.contents[index].item.kind)),
    )
    .sorted()
}

fn bags_in_place(packing: Packing, way: Packing) -> List<Color> {
  way.bags
    .map(bag => bag.color)
    .filter(
      color => picture(packing, color) == picture(way, color)
        and packing.spot_of(color) == way.spot_of(color)
    )
}

fn count_of(kind: Kind, items: [Item]) -> Int { items.count(item => item.kind == kind) }

fn items_in(packing: Packing, color: Color) -> List<Item> { packing.bag(color)?.items() else [] }

// Whether a bag can be packed as the way has it, from what isn't behind a knot.
fn needs_no_untying(packing: Packing, color: Color, way: Packing) -> Bool {
  if packing.is_tied(color) { return picture(packing, color) == picture(way, color) }
  Kind.all.all(kind => lack(packing, color, kind, way) <= 0)
}

// How many of a kind a bag would have to take from other bags that are tied.
fn lack(packing: Packing, color: Color, kind: Kind, way: Packing) -> Int {
  open = packing.bags.filter(
    bag => bag.color == color
      or (not packing.is_tied(bag.color) and picture(packing, bag.color) != picture(way, bag.color))
  )
  at_hand = packing.trunk() + open.flat_map(bag => bag.items())
  count_of(kind, items_in(way, color)) - count_of(kind, at_hand)
}

// Whether a bag could be packed as the way has it, with no more than this many bags untied. It
// tries each knot in turn, and then the rest.
fn can_do_with(knots: Int, packing: Packing, color: Color, way: Packing) -> Bool {
  if needs_no_untying(packing, color, way) { return true }
  knots > 0 and packing.knots.keys().any(tied => {
    var looser = copy packing
    looser.untie(tied)
    can_do_with(knots - 1, looser, color, way)
  })
}

fn expect_knots_respected(before: Packing, hinted: Hint, after: Packing, way: Packing) {
  colors = before.bags.map(bag => bag.color)
  for color in colors {
    is_changed = after.bag(color) != before.bag(color)
    expect hinted.untied.has(color) == (before.is_tied(color) and is_changed)
    expect after.is_tied(color) == (before.is_tied(color) and not is_changed)
  }

  // If any hint can be given without untying, it's the first of those.
  out_of_place = colors.filter(color => not bags_in_place(before, way).has(color))
  if out_of_place.first_where(color => needs_no_untying(before, color, way)) is some(color) {
    expect hinted.bag == color and hinted.untied.is_empty()
  }

  // No bag could have been put in place for fewer knots, and no earlier one for as few.
  for color in out_of_place {
    knots = hinted.untied.size - (if Int(color) < Int(hinted.bag) { 0 } else { 1 })
    expect knots < 0 or not can_do_with(knots, before, color, way)
  }

  lenders = hinted.untied.filter(color => color != hinted.bag)
  for kind in Kind.all {
    taken = lenders.sum(
      color => count_of(kind, items_in(before, color)) - count_of(kind, items_in(after, color))
    )
    expect taken == max(0, lack(before, hinted.bag, kind, way))
  }
}

// Gives one hint, and checks it against the rules of hints in README.md.
fn checked_hint(before: Packing, way: Packing) -> Packing {
  var after = copy before
  hinted = give(edit after, way)
  expect not bags_in_place(before, way).has(hinted.bag)
    and bags_in_place(after, way).has(hinted.bag)
  expect after.spot_of(hinted.bag) == hinted.spot
  expect after.hangings.filter(other => other.bag != hinted.bag)
    == before.hangings.filter(other => other.bag != hinted.bag)
  for bag in before.bags.filter(bag => bag.color != hinted.bag) {
    expect items_in(after, bag.color).all(item => bag.items().has(item))
    if picture(before, bag.color) == picture(way, bag.color) { expect after.bag(bag.color) == bag }
  }

  // Other bags give up only what the trunk and the bag itself lack, and the rest is in the trunk.
  for kind in Kind.all {
    at_hand = count_of(kind, before.trunk() + items_in(before, hinted.bag))
    expect count_of(kind, after.trunk())
      == max(0, at_hand - count_of(kind, items_in(way, hinted.bag)))
  }

  expect_knots_respected(before, hinted, after, way)
  after
}

// Takes hints until everything gets home, which is within a press for each bag.
pub fn expect_hints_lead_home(take packing: Packing, errand: Errand) {
  for _ in 0..packing.bags.size {
    if not packing.gets_home(errand.route()) { packing = checked_hint(packing, errand.way) }
  }

  expect packing.walk(errand.route())?.items(:delivered) == errand.shopping()
}

// Empty bags, shoved ones or the way itself, after some moves at random. Half have knots.
pub fn drawn_packing(edit rng: random.Rng, errand: Errand) -> Packing {
  var packing = if rng.chance(0.5) { errand.way } else { errand.unpacked() }
  if rng.chance(0.3) { bagger.finish(edit packing) }
  for _ in 0..rng.below(if rng.chance(0.5) { 6 } else { 80 }) {
    item = packing.shopping[rng.below(packing.shopping.size)]
    color = packing.bags[rng.below(packing.bags.size)].color
    match rng.below(8) {
      0 => packing.unpack(item)
      1 => packing.take_down(color)
      2 | 3 => packing.hang(color, spots[rng.below(spots.size)])
      else => _ = packing.pack(item, color, rng.below(columns))
    }
  }

  if rng.chance(0.5) {
    for color in Color.all {
      if rng.chance(0.6) { packing.tie(color) }
    }
  }

  packing
}

test "hints lead home from any packing" (classic: Classic, seed: u32) {
  errand = classic.errand()
  var rng = random.new(seed)
  for _ in 0..5 {
    expect_hints_lead_home(drawn_packing(edit rng, errand), errand)
  }
}

test "a bag that's in place is left alone, whichever peach is where and whatever went in first" {
  errand = Classic.few_things.errand()
  var packing = errand.unpacked()
  for (id, column) in [(6, 1), (1, 0), (5, 1), (0, 0), (4, 2)] {
    expect packing.pack(errand.shopping()[id], :blue, column)
  }

  packing.hang(:blue, spots[2])
  blue = packing.bag(:blue)
  expect give(edit packing, errand.way).bag == :red
  expect packing.bag(:blue) == blue and packing.gets_home(errand.route())
}

test "a hint takes the trunk's can before one in a bag, and puts back what doesn't belong" {
  errand = Classic.peach_season.errand()
  (milk, can, other_can) = (errand.shopping()[1], errand.shopping()[4], errand.shopping()[8])
  var packing = errand.unpacked()
  expect packing.pack(can, :green, 0) and packing.pack(milk, :red, 0)
  expect give(edit packing, errand.way).bag == :red
  expect items_in(packing, :green) == [can] and items_in(packing, :red).has(other_can)
  expect packing.trunk().has(milk)
}

test "a hint passes over a tied bag while it can, and then unties it" {
  errand = Classic.few_things.errand()
  var packing = errand.unpacked()

  // The way has the cheese in the red bag, but on the left.
  expect packing.pack(errand.shopping()[8], :red, 2)
  packing.tie(:red)
  first = give(edit packing, errand.way)
  expect first.bag == :blue and first.untied.is_empty() and packing.is_tied(:red)
  second = give(edit packing, errand.way)
  expect second.bag == :red and second.untied == [:red] and packing.gets_home(errand.route())
}

test "a tied bag that matches is hung with its knot" {
  errand = Classic.few_things.errand()
  var packing = copy errand.way
  packing.tie(:red)
  packing.take_down(:red)
  expect give(edit packing, errand.way).untied.is_empty()
  expect packing.is_tied(:red) and packing.gets_home(errand.route())
}

test "a bag that matches has the way's own peaches after a hint, unless it's tied" {
  errand = Classic.few_things.errand()
  var packing = copy errand.way
  packing.tip_out(:blue)
  for (id, column) in [(6, 1), (1, 0), (5, 0), (0, 1), (4, 2)] {
    expect packing.pack(errand.shopping()[id], :blue, column)
  }

  packing.take_down(:blue)
  is_tied = each(true, false)
  if is_tied { packing.tie(:blue) }
  expected = if is_tied { packing.bag(:blue) } else { errand.way.bag(:blue) }
  expect give(edit packing, errand.way).bag == :blue and packing.bag(:blue) == expected
}

test "of two hints that both need untying, the one that unties less is given" {
  errand = Classic.few_things.errand()
  var packing = errand.unpacked()

  // Both cans belong in the red bag, so it would cost both knots, and the blue bag only its own.
  expect packing.pack(errand.shopping()[2], :red, 1)
    and packing.pack(errand.shopping()[7], :blue, 0)
  for color in [Color.red, Color.blue] { packing.tie(color) }

  hinted = give(edit packing, errand.way)
  expect hinted.bag == :blue and hinted.untied == [:blue] and packing.is_tied(:red)
}
