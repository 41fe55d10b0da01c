// What a step may do to the handles, in the words of the brief and of How it works. Only claims use
// these. They're written apart from the code, so that one slip can't change both.
import ./arm { Arm, Handle }
import ./bag { Bag, Color }
import ./body { Body, Side }
import ./route { Ground }
import ./walker { Walker }

pub spec fn burden(handles: [Handle]) -> Int { handles.sum(handle => handle.grams) }

// An arm's handles, from the shoulder out to the fingertip.
pub spec fn threaded(arm: Arm) -> [Handle] { arm.shoulder + arm.elbow + arm.finger }

pub spec fn worn(body: Body) -> [Handle] { threaded(body.left) + threaded(body.right) }

pub spec fn times_hung(body: Body, bag: Color) -> Int {
  worn(body).count(handle => handle.bag == bag)
}

// No two bags have the same color, so a handle's color names just one.
pub spec fn are_distinct(bags: [Bag]) -> Bool {
  every later, bag in bags {
    every earlier in 0..later { bags[earlier].color != bag.color }
  }
}

pub spec fn grams_in(bag: Bag) -> Int { bag.contents.sum(packed => packed.item.kind.grams) }

pub spec fn is_handle_of_one(handle: Handle, bags: [Bag]) -> Bool {
  any bag in bags { bag.color == handle.bag and grams_in(bag) == handle.grams }
}

// A bag hangs in one place at most, and its handle weighs what it does.
pub spec fn is_laden_with(body: Body, bags: [Bag]) -> Bool {
  are_distinct(bags)
    and (every color: Color { times_hung(body, color) <= 1 })
    and (every handle in worn(body) { is_handle_of_one(handle, bags) })
}

pub spec fn gains_no_handle(before: Body, after: Body) -> Bool {
  (every color: Color { times_hung(after, color) <= times_hung(before, color) })
    and (every handle in worn(after) {
      any was in worn(before) { was == handle }
    })
}

pub spec fn is_inner_part(part: [Handle], whole: [Handle]) -> Bool {
  part.size <= whole.size and part == whole[..part.size]
}

// Outer handles always slide off before inner ones. What's left on the shoulder, on the arm down to
// the elbow and on the whole arm is the inner part of what was there, in the same order.
pub spec fn slides_outer_first(before: Arm, after: Arm) -> Bool {
  is_inner_part(after.shoulder, before.shoulder)
    and is_inner_part(after.shoulder + after.elbow, before.shoulder + before.elbow)
    and is_inner_part(threaded(after), threaded(before))
}

// A hook keeps the most handles that it can hold, counting from the innermost.
pub spec fn is_most_held(kept: Int, handles: [Handle], hold: Int, swing: Int) -> Bool {
  0 <= kept <= handles.size
    and (kept == 0 or burden(handles[..kept]) * swing / 100 <= hold)
    and every more in kept + 1..=handles.size { burden(handles[..more]) * swing / 100 > hold }
}

// Each hook lets go of just what it can't hold, and the next one out catches that on its inside.
pub spec fn sheds(before: Arm, swing: Int, after: Arm) -> Bool {
  on_shoulder = after.shoulder.size
  on_elbow = after.elbow.size - (before.shoulder.size - on_shoulder)
  on_finger = after.finger.size - (before.elbow.size - on_elbow)
  is_most_held(on_shoulder, before.shoulder, 2500, swing)
    and is_most_held(on_elbow, before.elbow, 4000, swing)
    and is_most_held(on_finger, before.finger, after.grip, swing)
    and after.shoulder == before.shoulder[..on_shoulder]
    and after.elbow == before.shoulder[on_shoulder..] + before.elbow[..on_elbow]
    and after.finger == before.elbow[on_elbow..] + before.finger[..on_finger]
}

// Each beat takes 2% of what a finger carries from its grip, and then the hooks are tried.
pub spec fn carries_over(before: Arm, ground: Ground, after: Arm) -> Bool {
  after.grip == max(0, before.grip - burden(before.finger) * ground.beats / 50)
    and sheds(before, ground.swing, after)
    and slides_outer_first(before, after)
}

// The less burdened hand takes the door, or the right one in a tie.
pub spec fn door_hand(body: Body) -> Side {
  if burden(body.right.finger) <= burden(body.left.finger) { :right } else { :left }
}

// The free hand's bags go on the outside of the other finger, in their order, and nothing else on
// either arm changes.
pub spec fn hands_over(before: Body, free: Side, after: Body) -> Bool {
  is_same_above_hand(before.left, after.left)
    and is_same_above_hand(before.right, after.right)
    and match free {
      :left => after.left.finger.is_empty()
        and after.right.finger == before.right.finger + before.left.finger
      :right => after.right.finger.is_empty()
        and after.left.finger == before.left.finger + before.right.finger
    }
}

pub spec fn is_same_above_hand(before: Arm, after: Arm) -> Bool {
  after.shoulder == before.shoulder and after.elbow == before.elbow and after.grip == before.grip
}

// All that one step does to the arms.
pub spec fn moves_handles(before: Walker, ground: Ground, after: Walker) -> Bool {
  if ground == :door {
    free = door_hand(before.body)
    after.door_hand == free and hands_over(before.body, free, after.body)
  } else {
    after.door_hand == before.door_hand
      and carries_over(before.body.left, ground, after.body.left)
      and carries_over(before.body.right, ground, after.body.right)
  }
}
