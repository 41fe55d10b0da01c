// What happens inside a bag while it's carried.
import ./bag { Bag, Packed, columns }
import ./body { Side }
import ./carry_laws
import ./crush_laws
import ./groceries { Item }
import ./stacking

// Adds strain to everything that has more resting on it than it can bear.
pub fn squeeze(edit bag: Bag, strain: Size) {
  claim bag.color == old bag.color and bag.items() == old bag.items()
  claim every index, before in old bag.contents {
    added = if crush_laws.is_overloaded(old bag, index) { strain } else { 0 }
    bag.contents[index].strain == before.strain + added
      and bag.contents[index].column == before.column
  }

  // However heavy the bag is, a thing with nothing lying on it comes to no harm. This doesn't go by
  // the law's `load`, so that a slip there can't hide it.
  claim every index, block in old bag.pile() {
    bag.contents[index] == (old bag.contents)[index]
      or (old bag.pile()).any(upper => upper.rests_on(block))
  }

  loads = bag.loads()
  for index, load in loads {
    if bag.contents[index].item.kind.is_hurt_by(load) { bag.contents[index].strain += strain }
  }
}

spec fn count_crushed(bag: Bag, item: Item) -> Int {
  bag.contents.count(packed => packed.item == item and packed.is_crushed())
}

spec fn is_same_but_for_rolling(was: Packed, now: Packed) -> Bool {
  now.item == was.item
    and now.strain == was.strain
    and (now.column == was.column or was.item.kind.rolls)
}

// Swings the bag, so that each round thing that's loose rolls one column toward that side.
pub fn swing(edit bag: Bag, toward: Side) {
  claim bag.color == old bag.color
  claim carry_laws.grams_in(bag) == carry_laws.grams_in(old bag)
  claim every item: Item { bag.count(item) == (old bag).count(item) }

  claim crush_laws.unrolling(bag) == crush_laws.unrolling(old bag)

  // Rolling crushes nothing by itself, and mends nothing.
  claim every item: Item { count_crushed(bag, item) == count_crushed(old bag, item) }
  claim every now in bag.contents {
    any was in old bag.contents { is_same_but_for_rolling(was, now) }
  }

  for item in rolling_order(bag, toward) {
    invariant crush_laws.unrolling(bag) == crush_laws.unrolling(old bag)
    invariant every other: Item { count_crushed(bag, other) == count_crushed(old bag, other) }
    invariant every now in bag.contents {
      any was in old bag.contents { is_same_but_for_rolling(was, now) }
    }

    roll(edit bag, bag.items().find(item) else panic("an item never leaves its bag"), toward)
  }
}

// What a roll toward this side adds to a column.
fn direction(toward: Side) -> Int {
  if toward == :left { -1 } else { 1 }
}

// Things nearer that side go first, and make room for those behind. In a column the lower is tried
// first, while it's still covered, so only the top one rolls.
fn rolling_order(bag: Bag, toward: Side) -> List<Item> {
  pile = bag.pile()
  List
    .filled_by(pile.size, index => index)
    .sorted_by(index => (-direction(toward) * pile[index].left, pile[index].bottom))
    .map(index => bag.contents[index].item)
}

fn roll(edit bag: Bag, index: Int, toward: Side) {
  require 0 <= index < bag.contents.size
  claim crush_laws.unrolling(bag) == crush_laws.unrolling(old bag)
  claim every item: Item { count_crushed(bag, item) == count_crushed(old bag, item) }
  claim every item: Item { bag.count(item) == (old bag).count(item) }
  claim carry_laws.grams_in(bag) == carry_laws.grams_in(old bag)

  column = bag.contents[index].column + direction(toward)
  if not can_roll(bag, index, column) { return }

  // It lands on whatever is in its new column, so it's now the last thing that was dropped in.
  spec items = bag.items()
  rolled = bag.contents.remove(index)
  bag.contents.push(Packed { ..rolled, column })
  prove items == items[..index] + [rolled.item] + items[index + 1..]
  prove bag.items() == items[..index] + items[index + 1..] + [rolled.item]
}

// A round thing rolls if nothing is in its way, and nothing is anywhere above it or the gap.
fn can_roll(bag: Bag, index: Int, column: Int) -> Bool {
  if not bag.contents[index].item.kind.rolls or not (0 <= column < columns) { return false }
  pile = bag.pile()
  block = pile[index]
  is_uncovered = stacking.surface(pile, block.left, block.right) == block.top
  is_uncovered and stacking.surface(pile, column, column + 1) <= block.bottom
}
