// Leads any packing to an errand's way home, one bag at a time. A bag matches if it's packed as the
// way home has it, and is in place if it also hangs on the way's hook.
import ./bag { Bag, Color, columns }
import ./body { Spot }
import ./groceries { Item, Kind }
import ./harms
import ./packing { Packing }

// The bag that a hint put in place, where that now hangs, and the bags that had to be untied.
pub data Hint { bag: Color, spot: Spot, untied: List<Color> }

// Each thing's kind and leftmost column, in the order that they were dropped in.
fn drops(bag: Bag) -> List<(Kind, Int)> {
  bag.contents.map(packed => (packed.item.kind, Int(packed.column)))
}

// What each column has, from the floor up. This is all that a player can see of a bag.
fn stacks(dropped: [(Kind, Int)]) -> List<List<(Kind, Int)>> {
  List.filled_by(
    columns,
    column => dropped.filter(((kind, left)) => left <= column < left + kind.width),
  )
}

fn matches(bag: Bag, way: Packing) -> Bool {
  way.bag(bag.color) is some(model) and stacks(drops(bag)) == stacks(drops(model))
}

fn is_in_place(bag: Bag, packing: Packing, way: Packing) -> Bool {
  matches(bag, way) and packing.spot_of(bag.color) == way.spot_of(bag.color)
}

spec fn count_out_of_place(packing: Packing, way: Packing) -> Int {
  packing.bags.count(bag => not is_in_place(bag, packing, way))
}

// Puts one more bag in place: the first of those that cost the fewest knots.
pub fn give(edit packing: Packing, way: Packing) -> Hint {
  // Each hint leaves fewer bags out of place, so there can't be more hints in a row than bags.
  claim count_out_of_place(packing, way) < count_out_of_place(old packing, way)
  claim packing.bag(result.bag) is some(bag) and is_in_place(bag, packing, way)
  claim packing.spot_of(result.bag) == result.spot

  // It never spoils a bag that matched, and moves no other bag's handle.
  claim every index, bag in old packing.bags {
    if bag.color != result.bag and matches(bag, way) { packing.bags[index] == bag }
  }

  claim every color: Color {
    color == result.bag or packing.spot_of(color) == (old packing).spot_of(color)
  }

  // A bag that's still tied has what it had. Every knot that went is named, and wasn't on a bag
  // that matched.
  claim harms.spares_bags(old packing, packing, packing.knots)
  claim every color: Color {
    (old packing).is_tied(color) == (packing.is_tied(color) or result.untied.has(color))
      and not (packing.is_tied(color) and result.untied.has(color))
  }

  claim every bag in old packing.bags { not (matches(bag, way) and result.untied.has(bag.color)) }

  bag = packing.bags
      .filter(bag => not is_in_place(bag, packing, way))
      .min_by(bag => knots_lost(packing, bag, way))
    else panic("a packing that looks like the way needs no hint")
  spot = way.spot_of(bag.color) else panic("the way hangs every bag")
  tied = Color.all.filter(color => packing.is_tied(color))
  prove every color: Color { Color.all.has(color) }
  prove every color: Color { tied.has(color) == packing.is_tied(color) }
  repack(edit packing, bag, way)
  packing.hang(bag.color, spot)
  prove every index, was in old packing.bags {
    if was.color == bag.color or is_in_place(was, old packing, way) {
      is_in_place(packing.bags[index], packing, way)
    }
  }

  Hint { bag: bag.color, spot, untied: tied.filter(color => not packing.is_tied(color)) }
}

fn knots_lost(packing: Packing, bag: Bag, way: Packing) -> Int {
  proved require packing.bags.has(bag)

  var tried = copy packing
  repack(edit tried, bag, way)
  packing.knots.size - tried.knots.size
}

// Packs a bag as the way has it, and unties any bag before changing what's in it.
fn repack(edit packing: Packing, bag: Bag, way: Packing) {
  proved require packing.bags.has(bag)
  claim packing.hangings == old packing.hangings
  claim every color: Color { (old packing).is_tied(color) or not packing.is_tied(color) }
  claim harms.spares_bags(old packing, packing, packing.knots)
  claim every index, was in old packing.bags {
    now = packing.bags[index]
    if was.color == bag.color { matches(now, way) } else { now == was or not matches(was, way) }
  }

  claim every was in old packing.bags {
    if matches(was, way) {
      packing.is_tied(was.color) == (old packing).is_tied(was.color)
    }
  }

  if packing.is_tied(bag.color) and matches(bag, way) { return }
  model = way.bag(bag.color) else panic("the way has every bag")

  // The bags that are packed right have only their own share of each kind, so the rest is enough.
  others = packing.bags.filter(other => other.color != bag.color and not matches(other, way))
  to_untie = fewest_to_untie(packing, bag, others, model)

  // Those that are tied lend last.
  lenders = others
    .map(other => other.color)
    .filter(color => not packing.is_tied(color) or to_untie.has(color))
    .sorted_by(color => packing.is_tied(color))
  prove every other in packing.bags { not matches(other, way) or not lenders.has(other.color) }

  packing.untie(bag.color)
  packing.tip_out(bag.color)
  fill(edit packing, model, lenders)
}

// The fewest of the other bags that have to be untied for this one to get all that the model has.
fn fewest_to_untie(packing: Packing, bag: Bag, others: [Bag], model: Bag) -> List<Color> {
  open = others.filter(other => not packing.is_tied(other.color))
  tied = others.filter(other => packing.is_tied(other.color))
  at_hand = packing.trunk() + bag.items() + open.flat_map(other => other.items())
  fewest = selections(tied)
      .filter(chosen => has_enough(at_hand, chosen, model))
      .min_by(chosen => chosen.size)
    else panic("the way has the same shopping")
  fewest.map(other => other.color)
}

// Every way to pick some of these bags. Those that have an earlier bag come first.
fn selections(bags: [Bag]) -> List<List<Bag>> {
  first = bags.first() else return [[]]
  rest = selections(bags[1..])
  rest.map(chosen => [first] + chosen) + rest
}

fn has_enough(at_hand: [Item], lenders: [Bag], model: Bag) -> Bool {
  items = lenders.flat_map(lender => lender.items()) + at_hand
  needs = model.items().group_by(item => item.kind)
  needs.all((kind, needed) => items.count(item => item.kind == kind) >= needed.size)
}

// The bag of this color has gained these drops, and no other has changed but a lender that's
// now untied. Only lenders have lost their knots.
spec fn is_filled(
  before: Packing,
  after: Packing,
  color: Color,
  gained: [(Kind, Int)],
  lenders: [Color],
) -> Bool {
  after.hangings == before.hangings
    and after.bags.size == before.bags.size
    and (every other: Color {
      after.is_tied(other) == before.is_tied(other)
        or (lenders.has(other) and not after.is_tied(other))
    })
    and every index, bag in before.bags {
      now = after.bags[index]
      now.color == bag.color
        and if bag.color == color {
          drops(now) == drops(bag) + gained
        } else {
          (lenders.has(bag.color) and not after.is_tied(bag.color)) or now == bag
        }
    }
}

// Drops what the model has into the bag of its color.
fn fill(edit packing: Packing, model: Bag, lenders: [Color]) {
  proved require not lenders.has(model.color)
  claim is_filled(old packing, packing, model.color, drops(model), lenders)

  for (kind, column) in drops(model) { fetch(edit packing, kind, model.color, column, lenders) }
}

fn fetch(edit packing: Packing, kind: Kind, color: Color, column: Int, lenders: [Color]) {
  proved require not lenders.has(color)
  claim is_filled(old packing, packing, color, [(kind, column)], lenders)

  item = find_spare(packing, kind, lenders)
  prove every bag in packing.bags {
    lenders.has(bag.color) or bag.contents.filter(packed => packed.item != item) == bag.contents
  }

  if packing.knot_around(item) is some(lender) { packing.untie(lender) }
  if not packing.pack(item, color, column) { panic("what fits the way's bag fits this one") }
}

fn find_spare(packing: Packing, kind: Kind, lenders: [Color]) -> Item {
  claim result.kind == kind
  claim every bag in packing.bags { lenders.has(bag.color) or bag.count(result) == 0 }

  // The trunk comes first.
  claim not packing.is_packed(result)
    or every item in packing.shopping { item.kind != kind or packing.is_packed(item) }

  if packing.trunk().first_where(item => item.kind == kind) is some(item) { return item }
  for lender in lenders {
    if packing.bag(lender) is some(bag)
        and bag.contents.first_where(packed => packed.item.kind == kind) is some(packed) {
      return packed.item
    }
  }

  panic("the way has the same shopping")
}
