// What must never happen to a player, said of a whole trip or of any change to a packing.
import ./arm { Arm }
import ./bag { Color }
import ./carry_laws { burden, times_hung }
import ./crush_laws { is_overloaded }
import ./groceries { Item }
import ./packing { Packing }
import ./route { Ground }
import ./trip { Trip }
import ./walker { Walker }

part proofs/harms

// The bags of these colors hold just what they held, and each thing lies where it lay.
pub spec fn spares_bags(before: Packing, after: Packing, colors: Set<Color>) -> Bool {
  after.bags.size == before.bags.size and every index, bag in before.bags {
    after.bags[index].color == bag.color and (not colors.has(bag.color) or after.bags[index] == bag)
  }
}

pub spec fn is_overloaded_in(frame: Walker, item: Item) -> Bool {
  any bag in frame.bags {
    times_hung(frame.body, bag.color) > 0
      and any index, packed in bag.contents { packed.item == item and is_overloaded(bag, index) }
  }
}

// Nothing ends crushed unless, at some point while it was carried, more lay on it than it bears.
pub spec fn crushes_only_by_load(trip: Trip) -> Bool {
  every ending in trip.endings {
    ending.fate != :crushed
      or any step in 0..trip.route.size { is_overloaded_in(trip.frames[step], ending.item) }
  }
}

pub proof fn nothing_is_crushed_unloaded(trip: Trip) {
  require every bag in trip.frames[0].bags {
    every packed in bag.contents { packed.strain == 0 }
  }

  claim crushes_only_by_load(trip)

  prove every ending in trip.endings {
    if ending.fate == :crushed {
      any step in 0..trip.route.size { is_overloaded_in(trip.frames[step], ending.item) }
    }
  } by {
    strain_has_a_cause(trip, ending.item, trip.route.size)
  }
}

pub spec fn is_torn_from(before: Arm, ground: Ground, after: Arm, bag: Color) -> Bool {
  (any handle in before.finger { handle.bag == bag })
    and burden(before.finger) * ground.swing / 100 > after.grip
}

// No bag falls straight from a shoulder or an elbow, from a finger that could hold its bags, or
// while it's being passed over at the door.
pub proof fn nothing_falls_that_could_be_held(trip: Trip, step: Int, bag: Color) {
  require 0 <= step < trip.route.size

  spec before = trip.frames[step].body
  spec after = trip.frames[step + 1].body
  spec ground = trip.route[step]

  require times_hung(before, bag) > 0 and times_hung(after, bag) == 0

  claim ground != :door
  claim is_torn_from(before.left, ground, after.left, bag)
    or is_torn_from(before.right, ground, after.right, bag)

  step_loses_only_torn(trip.frames[step], ground, trip.frames[step + 1], bag)
}

// A bag that has been dropped never comes back.
pub proof fn nothing_is_picked_up(trip: Trip, bag: Color, earlier: Int, later: Int) {
  require 0 <= earlier <= later <= trip.route.size
  claim times_hung(trip.frames[later].body, bag) <= times_hung(trip.frames[earlier].body, bag)

  if earlier < later {
    nothing_is_picked_up(trip, bag, earlier, later - 1)
    step_loses_only_torn(trip.frames[later - 1], trip.route[later - 1], trip.frames[later], bag)
  }
}

// However the bags are tied, the trip is the same in every frame. The receipt and the replay are
// made from the trip alone.
pub proof fn knots_change_no_trip(one: Packing, other: Packing, route: [Ground]) {
  require one.shopping == other.shopping and one.bags == other.bags
  require one.hangings == other.hangings
  claim one.walk(route) == other.walk(route)
}
