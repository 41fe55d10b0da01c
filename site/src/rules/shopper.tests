import ./fresh { Haul }
import ./helpers { expect_a_way_home, shoved }
import ./hints { drawn_packing, expect_hints_lead_home }

// These figures are those in README.md, and aren't taken from the code.
fn expect_good_shopping(errand: Errand, size: Haul) {
  (kinds, bags) = (errand.shopping().map(item => item.kind), errand.unpacked().bags.size)
  expect match size {
    :small => 8 <= kinds.size <= 12 and bags is 2 | 3
    :medium => 13 <= kinds.size <= 18 and bags == 4
    :large => 19 <= kinds.size <= 25 and bags is 5 | 6
  }

  expect kinds.sum(kind => kind.width * kind.height) >= 6 * bags
  expect kinds.sum(kind => kind.grams) >= 2000 * bags
  expect kinds.count(kind => kind.bears is not none) >= kinds.size.ceil_div(3)
  expect kinds.any(kind => kind is :can | :pickles | :cabbage)
  expect kinds.all(kind => kinds.count(other => other == kind) <= 5)
}

fn expect_good_route(errand: Errand) {
  (approach, ending) = (errand.legs[..errand.legs.size - 4], errand.legs[errand.legs.size - 4..])
  expect ending.map(leg => (leg.ground, Int(leg.steps)))
    == [(:path, 3), (:door, 1), (:lock, 1), (:hall, 7)]
  expect 2 <= approach.size <= 6 and approach.any(leg => leg.ground != :path)
  expect approach.all(leg => leg.ground is :path | :stairs | :cobbles | :cat)
  expect approach[0].ground == :path and approach.count(leg => leg.ground == :cat) <= 1
  steps = approach.sum(leg => leg.steps)
  expect 10 <= steps and steps + approach.count(leg => leg.ground == :cat) <= 26

  // The route's signs would otherwise read "1 steps", or show one leg as two.
  for index, leg in approach {
    expect (leg.steps == 1) == (leg.ground == :cat) and leg.ground != errand.legs[index + 1].ground
  }
}

// Mixes in all that a player is given: the shopping in its order, the bags and the route.
fn mixed_in(fingerprint: Int, errand: Errand) -> Int {
  var mixed = fingerprint
  facts = errand.shopping().map(item => Int(item.kind))
    + errand.route().map(ground => Int(ground))
    + [errand.unpacked().bags.size]
  for fact in facts { mixed = (mixed * 31 + fact) % 1_000_000_007 }

  mixed
}

// If a fingerprint changes, so has an errand that someone may have saved or linked to.
test "every errand there is keeps the limits, has a way home, beats the bagger and never changes" {
  set_time_limit(5m)
  (size, expected) =
    each((Haul.small, 139872336), (Haul.medium, 972329338), (Haul.large, 892888395))
  var fingerprint = 0
  for number in 1..=9999 {
    errand = make(Fresh { size, number })
    expect_good_shopping(errand, size)
    expect_good_route(errand)
    expect_a_way_home(errand)
    expect shoved(errand).walk(errand.route())?.items(:delivered) != errand.shopping()
    fingerprint = mixed_in(fingerprint, errand)
  }

  expect fingerprint == expected
}

test "no two of a size's first 200 have the same shopping, and every grocery turns up" {
  size = Haul.all[each(0..3)]
  lists = List.filled_by(
    200,
    index => make(Fresh { size, number: index + 1 })
      .shopping()
      .map(item => Int(item.kind))
      .sorted(),
  )
  expect Set.of(lists).size == 200
  expect Kind.all.all(kind => lists.any(list => list.has(Int(kind))))
}

test "hints lead home from empty bags and from shoved ones" {
  size = Haul.all[each(0..3)]
  for number in List.filled_by(200, index => index + 1) + [9999] {
    errand = make(Fresh { size, number })
    expect_hints_lead_home(errand.unpacked(), errand)
    expect_hints_lead_home(shoved(errand), errand)
  }
}

test "hints lead home from shoved bags that are all tied, and untie as few as they can" {
  set_time_limit(120s)
  size = Haul.all[each(0..3)]
  for number in 1..=200 {
    errand = make(Fresh { size, number })
    var packing = shoved(errand)
    for bag in errand.way.bags { packing.tie(bag.color) }

    expect_hints_lead_home(packing, errand)
  }
}

test "hints lead home from any packing of any errand" (fresh: Fresh, seed: u32) {
  var rng = random.new(seed)
  errand = make(fresh)
  for _ in 0..5 {
    expect_hints_lead_home(drawn_packing(edit rng, errand), errand)
  }
}
