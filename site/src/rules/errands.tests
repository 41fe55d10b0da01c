import ./bagger
import ./helpers { Load, packing_of }

fn solution(errand: Errand) -> List<Load> {
  match errand {
    :few_things => [
      (:right, :elbow, [(:cheese, 0), (:can, 0), (:can, 2), (:bread, 0)]),
      (:left, :finger, [(:potatoes, 1), (:milk, 2), (:eggs, 0), (:peach, 0), (:peach, 1)]),
    ]
    :peach_season => [
      (
        :right,
        :elbow,
        [(:can, 1), (:cereal, 2), (:pickles, 0), (:pickles, 2), (:bread, 0), (:peach, 1)],
      ),
      (
        :left,
        :elbow,
        [(:peach, 1), (:cabbage, 2), (:can, 2), (:peach, 2), (:berries, 0), (:chips, 1)],
      ),
      (:right, :shoulder, [(:milk, 1), (:peach, 1), (:baguette, 0), (:can, 2), (:peach, 2)]),
    ]
    :birthday => [
      (:left, :elbow, [(:bananas, 1), (:soda, 0), (:chips, 2), (:berries, 0)]),
      (:left, :finger, [(:cake, 0), (:soda, 2), (:pizza, 0)]),
      (:right, :elbow, [(:pickles, 1), (:chips, 2), (:peach, 2), (:berries, 1), (:baguette, 0)]),
      (:right, :shoulder, [(:milk, 0), (:cheese, 1), (:eggs, 1), (:pizza, 0)]),
    ]
    :walk_up => [
      (:right, :shoulder, [(:peach, 0), (:cereal, 1), (:chips, 0), (:bananas, 1)]),
      (:right, :elbow, [(:potatoes, 1), (:cheese, 2), (:baguette, 0), (:bread, 1)]),
      (:left, :shoulder, [(:cereal, 0), (:paper, 1), (:can, 1), (:berries, 2)]),
      (:left, :elbow, [(:pickles, 1), (:can, 2), (:milk, 0), (:pizza, 0)]),
      (
        :left,
        :elbow,
        [(:eggs, 0), (:peach, 0), (:cabbage, 2), (:chips, 1), (:milk, 2), (:peach, 0)],
      ),
    ]
    :far_parking => [
      (:right, :shoulder, [(:milk, 2), (:bread, 0), (:chips, 1), (:peach, 2)]),
      (:left, :elbow, [(:can, 0), (:potatoes, 1), (:cereal, 0), (:paper, 1)]),
      (:right, :finger, [(:melon, 0)]),
      (:right, :elbow, [(:soda, 2), (:cheese, 1), (:bananas, 0), (:eggs, 0), (:berries, 2)]),
    ]
    :big_shop => [
      (:right, :shoulder, [(:peach, 1), (:peach, 1), (:pickles, 0), (:berries, 0), (:cereal, 2)]),
      (:left, :shoulder, [(:pizza, 0), (:cereal, 2), (:eggs, 0), (:bread, 0)]),
      (
        :left,
        :shoulder,
        [(:cheese, 1), (:berries, 0), (:chips, 0), (:milk, 2), (:peach, 2), (:chips, 1)],
      ),
      (:left, :finger, [(:baguette, 0), (:melon, 1), (:peach, 2)]),
      (:left, :elbow, [(:baguette, 0), (:paper, 1), (:bread, 1)]),
      (:right, :elbow, [(:can, 0), (:can, 2), (:milk, 1), (:bananas, 1)]),
    ]
  }
}

fn names(items: [Item]) -> List<Text> { items.map(item => Text(item.kind.name)).sorted() }

test "every errand can be done without a loss" {
  errand = Errand.all[each(0..6)]
  packing = packing_of(solution(errand))
  expect names(packing.shopping) == names(errand.shopping())
  expect packing.bags.size <= errand.bag_count
  expect packing.walk(errand.route())?.items(:delivered) == packing.shopping
}

test "the bagger fits everything in, and never gets it all home" {
  errand = Errand.all[each(0..6)]
  var packing = errand.unpacked()
  bagger.finish(edit packing)
  trip = packing.walk(errand.route()) else panic("something was left in the car")
  expect trip.items(:delivered).size < packing.shopping.size
}

// The replay and the film both take it that there's one door.
test "every errand has one door, with its lock straight after" {
  way = Errand.all[each(0..6)].route()
  expect way.count(ground => ground == :door) == 1 and way.count(ground => ground == :lock) == 1
  expect way.find(:door).map(door => door + 1) == way.find(:lock)
}
