// Leads any packing to an errand's way home, one bag at a time. A bag matches if it's packed as the
// way home has it, and is in place if it also hangs on the way's hook.
import ./bag { Bag, Color, Drop, columns }
import ./body { Spot }
import ./groceries { Item, Kind }
import ./harms
import ./packing { Packing }

// The bag that a hint put in place, where that now hangs, and the bags that had to be untied.
pub data Hint { bag: Color, spot: Spot, untied: List<Color> }

// What each column has, from the floor up. This is all that a player can see of a bag.
fn stacks(dropped: [Drop]) -> List<List<Drop>> {
  List.filled_by(
    columns,
    column => dropped.filter(((kind, left)) => left <= column < left + kind.width),
  )
}

fn matches(bag: Bag, way: Packing) -> Bool {
  way.bag(bag.color) is some(model) and stacks(bag.drops()) == stacks(model.drops())
}

fn is_in_place(bag: Bag, packing: Packing, way: Packing) -> Bool {
  matches(bag, way) and packing.spot_of(bag.color) == way.spot_of(bag.color)
}

spec fn count_out_of_place(packing: Packing, way: Packing) -> Int {
  packing.bags.count(bag => not is_in_place(bag, packing, way))
}

// Puts one more bag in place: the first of those that cost the fewest knots.
pub fn give(edit packing: Packing, way: Packing) -> Hint {
  // Each hint leaves fewer bags out of place, so there can't be more hints in a row than bags.
  claim count_out_of_place(packing, way) < count_out_of_place(old packing, way)
  claim packing.bag(result.bag) is some(bag) and is_in_place(bag, packing, way)
  claim packing.spot_of(result.bag) == result.spot

  // It never spoils a bag that matched, and moves no other bag's handle.
  claim every index, bag in old packing.bags {
    if bag.color != result.bag and matches(bag, way) { packing.bags[index] == bag }
  }

  claim every color: Color {
    color == result.bag or packing.spot_of(color) == (old packing).spot_of(color)
  }

  // A bag that's still tied has what it had. Every knot that went is named, and wasn't on a bag
  // that matched.
  claim harms.spares_bags(old packing, packing, packing.knots)
  claim every color: Color {
    (old packing).is_tied(color) == (packing.is_tied(color) or result.untied.has(color))
      and not (packing.is_tied(color) and result.untied.has(color))
  }

  claim every bag in old packing.bags { not (matches(bag, way) and result.untied.has(bag.color)) }

  (bag, untied) = packing.bags
      .filter(bag => not is_in_place(bag, packing, way))
      .map(bag => (bag, knots_to_untie(packing, bag, way)))
      .min_by(((_, knots)) => knots.size)
    else panic("a packing that looks like the way needs no hint")
  spot = way.spot_of(bag.color) else panic("the way hangs every bag")
  untie_all(edit packing, untied)

  // A bag that's still tied matches, and is only hung. An open one is repacked even if it matches,
  // since no knot asks to keep it as it is. It looks the same, but may swap a peach for another.
  if not packing.is_tied(bag.color) { repack(edit packing, bag.color, way, untied) }
  packing.hang(bag.color, spot)
  prove every index, was in old packing.bags {
    if was.color == bag.color or is_in_place(was, old packing, way) {
      is_in_place(packing.bags[index], packing, way)
    }
  }

  Hint { bag: bag.color, spot, untied }
}

// The bags that may give up things for this one. Those that match have only their own share of each
// kind, so the rest have enough.
fn possible_lenders(packing: Packing, color: Color, way: Packing) -> List<Bag> {
  packing.bags.filter(other => other.color != color and not matches(other, way))
}

// The fewest knots that have to go for this bag to match: its own, and those of the bags that have
// what it can't get from the trunk or from open ones.
fn knots_to_untie(packing: Packing, bag: Bag, way: Packing) -> List<Color> {
  proved require packing.bags.has(bag)
  claim every color in result { packing.is_tied(color) }
  claim every other in packing.bags { not (matches(other, way) and result.has(other.color)) }
  claim matches(bag, way) or result.has(bag.color) == packing.is_tied(bag.color)

  if matches(bag, way) { return [] }
  model = way.bag(bag.color) else panic("the way has every bag")
  lenders = possible_lenders(packing, bag.color, way)
  open = lenders.filter(lender => not packing.is_tied(lender.color))
  tied = lenders.filter(lender => packing.is_tied(lender.color))
  at_hand = packing.trunk() + bag.items() + open.flat_map(lender => lender.items())
  fewest = selections(tied)
      .filter(chosen => has_enough(at_hand, chosen, model))
      .min_by(chosen => chosen.size)
    else panic("the way has the same shopping")
  prove every other in fewest { lenders.has(other) }
  opened = fewest.map(lender => lender.color)
  prove every other in packing.bags { not (matches(other, way) and opened.has(other.color)) }
  prove Color.all.has(bag.color)
  Color.all.filter(color => packing.is_tied(color) and (color == bag.color or opened.has(color)))
}

// Every choice of some of these bags. Those that have an earlier bag come first.
fn selections(bags: [Bag]) -> List<List<Bag>> {
  claim every chosen in result {
    every bag in chosen { bags.has(bag) }
  }

  first = bags.first() else return [[]]
  rest = selections(bags[1..])
  rest.map(chosen => [first] + chosen) + rest
}

fn has_enough(at_hand: [Item], lenders: [Bag], model: Bag) -> Bool {
  items = lenders.flat_map(lender => lender.items()) + at_hand
  needs = model.items().group_by(item => item.kind)
  needs.all((kind, needed) => items.count(item => item.kind == kind) >= needed.size)
}

fn untie_all(edit packing: Packing, colors: [Color]) {
  claim packing.bags == old packing.bags and packing.hangings == old packing.hangings
  claim every color: Color {
    packing.is_tied(color) == ((old packing).is_tied(color) and not colors.has(color))
  }

  for color in colors { packing.untie(color) }
}

// Packs an open bag as the way has it, from the trunk and from other open bags.
fn repack(edit packing: Packing, color: Color, way: Packing, just_untied: [Color]) {
  proved require not packing.is_tied(color)
  claim packing.hangings == old packing.hangings and packing.knots == old packing.knots
  claim harms.spares_bags(old packing, packing, packing.knots)
  claim every index, was in old packing.bags {
    now = packing.bags[index]
    if was.color == color { matches(now, way) } else { now == was or not matches(was, way) }
  }

  model = way.bag(color) else panic("the way has every bag")

  // Those that the player had tied lend last.
  lenders = possible_lenders(packing, color, way)
    .map(lender => lender.color)
    .filter(lender => not packing.is_tied(lender))
    .sorted_by(lender => just_untied.has(lender))
  prove every other in packing.bags { not matches(other, way) or not lenders.has(other.color) }
  packing.tip_out(color)
  fill(edit packing, model, lenders)
}

// The bag of this color has gained these drops, and nothing else has changed but what's in the
// lenders.
spec fn is_filled(
  before: Packing,
  after: Packing,
  color: Color,
  gained: [Drop],
  lenders: [Color],
) -> Bool {
  after.hangings == before.hangings
    and after.knots == before.knots
    and after.bags.size == before.bags.size
    and every index, bag in before.bags {
      now = after.bags[index]
      now.color == bag.color
        and if bag.color == color {
          now.drops() == bag.drops() + gained
        } else {
          lenders.has(bag.color) or now == bag
        }
    }
}

// Drops what the model has into the bag of its color.
fn fill(edit packing: Packing, model: Bag, lenders: [Color]) {
  proved require not lenders.has(model.color)
  claim is_filled(old packing, packing, model.color, model.drops(), lenders)

  for (kind, column) in model.drops() { fetch(edit packing, kind, model.color, column, lenders) }
}

fn fetch(edit packing: Packing, kind: Kind, color: Color, column: Int, lenders: [Color]) {
  proved require not lenders.has(color)
  claim is_filled(old packing, packing, color, [(kind, column)], lenders)

  item = find_spare(packing, kind, lenders)
  prove every bag in packing.bags {
    lenders.has(bag.color) or bag.contents.filter(packed => packed.item != item) == bag.contents
  }

  if not packing.pack(item, color, column) { panic("what fits the way's bag fits this one") }
}

fn find_spare(packing: Packing, kind: Kind, lenders: [Color]) -> Item {
  claim result.kind == kind
  claim every bag in packing.bags { lenders.has(bag.color) or bag.count(result) == 0 }

  // The trunk comes first.
  claim not packing.is_packed(result)
    or every item in packing.shopping { item.kind != kind or packing.is_packed(item) }

  if packing.trunk().first_where(item => item.kind == kind) is some(item) { return item }
  for lender in lenders {
    if packing.bag(lender) is some(bag)
        and bag.contents.first_where(packed => packed.item.kind == kind) is some(packed) {
      return packed.item
    }
  }

  panic("the way has the same shopping")
}
