import random

import ./arm { Arm, Handle }
import ./bag { Bag, Drop }
import ./body { Body }
import ./classics { Classic }
import ./grid { grid_of }
import ./groceries { Kind }
import ./helpers { bag_of, drawn_drops, packing_of }
import ./way { Bagful }

fn on_fingers(left: [Bag], right: [Bag]) -> Walker {
  Walker(left + right, Body { left: holding(left), right: holding(right) })
}

fn holding(bags: [Bag]) -> Arm {
  Arm { finger: bags.map(bag => Handle { bag: bag.color, grams: bag.grams() }) }
}

fn fates(start: Walker, route: [Ground]) -> List<Fate> {
  Trip(start, route).endings.sorted_by(ending => ending.item.id).map(ending => ending.fate)
}

test "a loose can does no harm until the stairs" {
  start = on_fingers([bag_of([(:cheese, 0), (:can, 0), (:peach, 1)])], [])
  expect fates(start, List.filled(20, Ground.path)) == [:delivered, :delivered, :delivered]
  expect fates(start, [:stairs, :stairs]) == [:delivered, :delivered, :crushed]
}

test "two hands carry what one can't, until the door" {
  start = on_fingers([bag_of([(:melon, 0), (:peach, 2)])], [bag_of([(:melon, 0)], color: :blue)])
  expect fates(start, [:path, :path]) == [:delivered, :delivered, :delivered]
  expect fates(start, [:door, :lock]) == [:delivered, :delivered, :dropped]
}

test "freeing a hand tires no finger, and the lock tires one like four steps" {
  packing = packing_of([
    Bagful(:right, :elbow, [(:cheese, 0), (:can, 0), (:can, 2), (:bread, 0)]),
    Bagful(:left, :finger, [(:potatoes, 1), (:milk, 2), (:eggs, 0), (:peach, 0), (:peach, 1)]),
  ])
  expect packing.bags.map(bag => bag.grams()) == [2250, 3900]
  trip =
    packing.walk(Classic.few_things.errand().route()) else panic("something was left in the car")

  // Each step costs the left finger 78 g, and there are 13 before the door.
  expect trip.route[13..15] == [:door, :lock] and trip.frames[14].door_hand == :right
  expect trip.frames[13..16].map(frame => frame.body.left.grip) == [4986, 4986, 4674]
  expect trip.is_perfect()
}

test "an item ends by whichever comes first, the crush or the fall" {
  start = on_fingers([bag_of([(:peach, 0), (:melon, 0), (:soda, 2)])], [])
  expect fates(start, List.filled(20, Ground.path)) == [:crushed, :dropped, :dropped]

  heavier = on_fingers([bag_of([(:peach, 0), (:melon, 0), (:soda, 2), (:cabbage, 2)])], [])
  expect fates(heavier, List.filled(20, Ground.path)) == [:dropped, :dropped, :dropped, :dropped]
}

test "an overloaded thing gives route at the fourth smooth beat, or at the first jolt" {
  start = on_fingers([bag_of([(:peach, 0), (:cheese, 0)])], [])
  (route, fate): (List<Ground>, Fate) = each(
    ([:path, :hall, :path], :delivered),
    ([:path, :hall, :path, :hall], :crushed),
    ([:door], :delivered),
    ([:door, :hall], :crushed),
    ([:lock], :crushed),
    ([:cobbles], :crushed),
    ([:stairs], :crushed),
    ([:cat], :crushed),
  )
  expect fates(start, route) == [fate, :delivered]
}

test "a step costs a finger 2% of what it carries, the cat twice that and the lock four times" {
  start = on_fingers([bag_of([(:potatoes, 0)])], [])
  trip = Trip(start, [:path, :cobbles, :stairs, :cat, :door, :lock, :hall])
  expect trip.frames.map(frame => frame.body.left.grip)
    == [6000, 5960, 5920, 5880, 5800, 5800, 5640, 5600]
}

test "the bags swing right for two steps and left for two, and only on rough ground" {
  start = on_fingers([bag_of([(:can, 0)])], [])
  trip = Trip(start, [:stairs, :cobbles, :cat, :stairs, :stairs, :path, :door, :lock, :hall])
  expect trip.frames.map(frame => frame.bags[0].contents[0].column)
    == [0, 1, 2, 1, 0, 1, 1, 1, 1, 1]
}

test "it makes no difference whether the jar went in before the cabbage in the next column" {
  base: List<Drop> = [(:potatoes, 0), (:peach, 2), (:can, 0)]
  endings = [base + [(:cabbage, 0), (:pickles, 1)], base + [(:pickles, 1), (:cabbage, 0)]].map(
    drops => packing_of([Bagful(:left, :elbow, drops)])
      .walk(Classic.walk_up.errand().route())
      ?.items(:crushed)
  )
  expect endings[0] == endings[1]
}

// Swaps things that were dropped in one after the other, where that leaves both in their places.
fn reordered(take bag: Bag, edit rng: random.Rng) -> Bag {
  for _ in 0..20 {
    first = rng.below(bag.contents.size)
    if first + 1 == bag.contents.size { continue }
    var swapped = copy bag
    swapped.contents.swap(first, first + 1)
    if grid_of(swapped) == grid_of(bag) { bag = swapped }
  }

  bag
}

test "a walk depends on where things lie, and not on the order that they were put there" {
  var rng = random.new(1)
  for _ in 0..200 {
    kinds = if rng.chance(0.5) { Kind.all.map(kind => kind) } else { [Kind.can, :pickles, :peach] }
    bag = bag_of(drawn_drops(edit rng, kinds, false))
    if bag.contents.is_empty() { continue }
    route = Classic.all[rng.below(6)].errand().route()
    trip = Trip(on_fingers([bag], []), route)
    twin = Trip(on_fingers([reordered(bag, edit rng)], []), route)
    for index, frame in trip.frames {
      expect grid_of(frame.bags[0]) == grid_of(twin.frames[index].bags[0])
    }

    expect Fate.all.all(fate => trip.items(fate) == twin.items(fate))
  }
}
