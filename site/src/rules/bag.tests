import ./helpers { bag_of }

test "a load is everything in the stack above, and nothing beside it" {
  expect bag_of([(:peach, 0), (:cheese, 0), (:can, 0), (:peach, 1)]).loads() == [1050, 800, 0, 0]
}

test "a wide thing shares its weight among the things that it touches" {
  expect bag_of([(:can, 0), (:peach, 1), (:eggs, 0), (:peach, 0)]).loads() == [375, 375, 150, 0]
}

test "a peach under a bridge carries nothing" {
  expect bag_of([(:milk, 0), (:peach, 1), (:potatoes, 0)]).loads() == [2000, 0, 0]
}

test "nothing may stick out of the top or the sides" {
  var bag = bag_of([(:milk, 0)])
  expect not bag.add(Item { id: 1, kind: :soda }, 0)
  expect not bag.add(Item { id: 1, kind: :eggs }, 2)
  expect not bag.add(Item { id: 1, kind: :can }, -1)
  expect bag.grams() == 1000
}

test "taking out a support lets the rest fall" {
  var bag = bag_of([(:milk, 0), (:peach, 1), (:potatoes, 0)])
  bag.remove(Item { id: 0, kind: :milk })
  expect bag.loads() == [2000, 0]
}

fn any_bag(drops: [(Kind, u8)]) -> Bag {
  var bag = Bag { color: :red }
  for id, (kind, column) in drops { _ = bag.add(Item { id, kind }, column % 3) }

  bag
}

fn expect_sound(bag: Bag) {
  pile = bag.pile()
  for index, block in pile {
    expect 0 <= block.left and block.right <= 3 and block.top <= 6
    expect block.bottom == 0 or pile.any(lower => block.rests_on(lower))
    for other in pile[..index] {
      expect other.right <= block.left or block.right <= other.left or other.top <= block.bottom
    }
  }
}

test "nothing floats, overlaps or sticks out" (drops: List<(Kind, u8)>, taken: u8) {
  var bag = any_bag(drops)
  expect_sound(bag)
  if bag.items().get(taken % 4) is some(item) { bag.remove(item) }
  expect_sound(bag)
}

test "all the weight reaches the bottom, but for rounding" (drops: List<(Kind, u8)>) {
  bag = any_bag(drops)
  var on_bottom = 0
  for index, block in bag.pile() {
    if block.bottom == 0 { on_bottom += block.grams + bag.loads()[index] }
  }

  expect bag.grams() - 4 <= on_bottom <= bag.grams()
}

test "a load comes only from what presses on it, and is never more than that weighs" (
  drops: List<(Kind, u8)>,
) {
  pile = any_bag(drops).pile()
  for index in 0..pile.size {
    (load, pressing) = (stacking.load_on(pile, index), stacking.pressing_on(pile, index))
    expect load <= pressing.sum(above => pile[above].grams)
    for other in 0..pile.size {
      var heavier = copy pile
      heavier[other].grams += 9000
      expect (stacking.load_on(heavier, index) > load) == pressing.has(other)
    }
  }
}
