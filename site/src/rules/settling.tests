import random

import ./grid { cells_of, grid_of }
import ./groceries { Kind }
import ./helpers { bag_of, drawn_drops }

fn crushed(bag: Bag) -> List<Int> {
  bag.contents.filter(packed => packed.is_crushed()).map(packed => packed.item.id)
}

test "a peach under a can holds out for a while, and the one beside it is spared" {
  var bag = bag_of([(:peach, 0), (:can, 0), (:peach, 1)])
  squeeze(edit bag, 3)
  expect crushed(bag) == []
  squeeze(edit bag, 1)
  expect crushed(bag) == [0]
}

test "eggs bear exactly their limit" {
  var bag = bag_of([(:eggs, 0), (:cheese, 0), (:cheese, 1)])
  squeeze(edit bag, 100)
  expect crushed(bag) == []
}

test "when one support gives way, the other takes all the weight" {
  var bag = bag_of([(:peach, 0), (:cheese, 1), (:potatoes, 0)])
  squeeze(edit bag, 4)
  expect bag.loads() == [0, 2000, 0]
}

test "a loose can settles onto the peach beside it" {
  var bag = bag_of([(:cheese, 0), (:can, 0), (:peach, 1)])
  swing(edit bag, :left)
  expect bag.loads() == [800, 0, 0]
  swing(edit bag, :right)
  squeeze(edit bag, 4)
  expect crushed(bag) == [2]
}

test "cans, jars and cabbages roll, one column at a swing, as far as the wall" {
  var bag = bag_of([(each(:can, :pickles, :cabbage), 0)])
  for column in [1, 2, 2] {
    swing(edit bag, :right)
    expect bag.contents[0].column == column
  }

  swing(edit bag, :left)
  expect bag.contents[0].column == 1
}

test "a can stays put if it's covered or fenced in, and cheese never rolls" {
  packed = each(
    bag_of([(:cheese, 0), (:can, 0), (:peach, 0), (:peach, 1)]),
    bag_of([(:cheese, 0), (:can, 0), (:chips, 1)]),
    bag_of([(:cheese, 0)]),
  )
  var bag = copy packed
  swing(edit bag, :right)
  expect bag == packed
}

test "a can doesn't roll into a gap that has a roof" {
  packed = bag_of([(:milk, 0), (:peach, 1), (:eggs, 0), (:cheese, 2), (:can, 2)])
  var bag = copy packed
  swing(edit bag, :left)
  expect bag == packed
}

test "two cans side by side roll together, whichever went in first" {
  var bag = bag_of(each([(Kind.can, 0), (:can, 1)], [(Kind.can, 1), (:can, 0)]))
  swing(edit bag, :right)
  expect bag.contents.map(packed => packed.column).sorted() == [1, 2]
}

// How it works: cans, jars and cabbages roll sideways, unless something is on them or in their way.
// They roll neither into a gap that has a roof nor out of one. So only each column's top thing is
// tried, starting from the wall that they roll toward.
fn swung_plainly(take bag: Bag, shift: Int) -> Bag {
  for column in if shift > 0 { [2, 1, 0] } else { [0, 1, 2] } {
    grid = grid_of(bag)
    top = grid.keys().filter(cell => cell.0 == column).max() else continue
    item = grid[top]
    (_, bottom) = cells_of(grid, item).min() else panic("it's in the bag")
    is_round = item.kind is :can | :pickles | :cabbage
    is_fenced = grid.any((cell, _) => cell.0 == column + shift and cell.1 >= bottom)
    if is_round and not is_fenced and 0 <= column + shift <= 2 {
      bag.contents.retain(packed => packed.item != item)
      bag.contents.push(Packed { item, column: column + shift })
    }
  }

  bag
}

test "a bag that's swung and squeezed agrees with a plain grid" (seed: u32) {
  var rng = random.new(seed)
  var bag = bag_of(drawn_drops(edit rng, Kind.all + [:can, :pickles, :cabbage], false))
  for _ in 0..6 {
    (toward, shift) = if rng.below(2) == 0 { (Side.left, -1) } else { (Side.right, 1) }
    expected = swung_plainly(bag, shift)
    swing(edit bag, toward)
    expect bag == expected
    expect bag.pile().all(block => 0 <= block.left and block.right <= 3 and block.top <= 6)
    squeeze(edit bag, rng.below(5))
  }
}
