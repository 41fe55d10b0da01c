// Each harm is ruled out for one step, from the laws that a Trip keeps.
part of harms

spec fn is_strained_in(frame: Walker, item: Item) -> Bool {
  any bag in frame.bags {
    any packed in bag.contents { packed.item == item and packed.strain != 0 }
  }
}

proof fn strain_has_a_cause(trip: Trip, item: Item, steps: Int) {
  require 0 <= steps <= trip.route.size
  require not is_strained_in(trip.frames[0], item) and is_strained_in(trip.frames[steps], item)
  claim any step in 0..steps { is_overloaded_in(trip.frames[step], item) }

  if is_strained_in(trip.frames[steps - 1], item) {
    strain_has_a_cause(trip, item, steps - 1)
  } else {
    new_strain_has_a_cause(trip.frames[steps - 1], trip.route[steps - 1], trip.frames[steps], item)
  }
}

proof fn new_strain_has_a_cause(before: Walker, ground: Ground, after: Walker, item: Item) {
  require crush_laws.strains_bags(before, ground, after)
  require not is_strained_in(before, item) and is_strained_in(after, item)
  claim is_overloaded_in(before, item)
}

spec fn times_on(arm: Arm, bag: Color) -> Int {
  carry_laws.threaded(arm).count(handle => handle.bag == bag)
}

proof fn arm_loses_only_torn(before: Arm, ground: Ground, after: Arm, bag: Color) {
  require carry_laws.sheds(before, ground.swing, after)
  claim times_on(after, bag) <= times_on(before, bag)
  claim times_on(after, bag) == times_on(before, bag) or is_torn_from(before, ground, after, bag)

  on_elbow = after.elbow.size - (before.shoulder.size - after.shoulder.size)
  on_finger = after.finger.size - (before.elbow.size - on_elbow)
  prove carry_laws.threaded(before) == carry_laws.threaded(after) + before.finger[on_finger..]
}

proof fn step_loses_only_torn(before: Walker, ground: Ground, after: Walker, bag: Color) {
  require carry_laws.moves_handles(before, ground, after)
  claim times_hung(after.body, bag) <= times_hung(before.body, bag)
  claim if times_hung(after.body, bag) < times_hung(before.body, bag) {
    ground != :door
      and (is_torn_from(before.body.left, ground, after.body.left, bag)
        or is_torn_from(before.body.right, ground, after.body.right, bag))
  }

  if ground != :door {
    arm_loses_only_torn(before.body.left, ground, after.body.left, bag)
    arm_loses_only_torn(before.body.right, ground, after.body.right, bag)
  }
}
