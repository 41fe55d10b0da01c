// A trip as a moving picture. Time is counted in steps, so 2.5 is halfway through step 2. There's
// one step more than the route has, in which the bags are put on the counter.
import math { pi }

import ../art/house { keyhole }
import ../art/person { Expression }
import ../art/pose { Point, Pose, ease, mix, point }
import ../art/terrain { Terrain }
import ../rules/body { Side }
import ../rules/clues { Clue }
import ../rules/inquest { first_disaster }
import ../rules/route { Ground }
import ../rules/trip { Trip }
import ../rules/walker { Walker }

// `clues` runs from the first disaster back to a packing choice, and is empty for a perfect trip.
pub type Film {
  pub readonly trip: Trip,
  pub readonly terrain: Terrain,
  pub readonly clues: List<Clue>,
}

pub fn Film.new(trip: Trip) -> Film {
  claim result.trip == trip

  trail = first_disaster(trip).map(found => found.events + [found.choice]) else []
  Film { trip, terrain: Terrain(trip.route), clues: trail }
}

pub fn step_at(time: F64) -> Int { time.floor().to_int_clamped(0) }
pub fn part_at(time: F64) -> F64 { time - time.floor() }

pub fn Film.arrival(self) -> F64 { F64(@trip.route.size) }
pub fn Film.length(self) -> F64 { @arrival() + 1.0 }

// After the last step, the walker stays in the kitchen.
pub fn Film.frame(self, step: Int) -> read Walker { @trip.frames[min(step, @trip.route.size)] }
pub fn Film.ground(self, step: Int) -> Ground { @trip.route.get(step) else :hall }
fn Film.foothold(self, step: Int) -> Point { @terrain.footholds[min(step, @trip.route.size)] }

pub fn Film.seconds_for(self, step: Int) -> F64 {
  if step >= @trip.route.size { 0.8 } else { F64(@ground(step).beats) * 0.4 }
}

pub fn Film.door_hand(self) -> Side { @frame(@trip.route.size).door_hand else :right }

// Steps since the walker reached the door. The first frees a hand, and the second turns the key.
pub fn Film.since_door(self, time: F64) -> F64 {
  time - F64(@trip.route.find(:door) else @trip.route.size)
}

// The point on the ground below the walker.
pub fn Film.track(self, time: F64) -> Point {
  @foothold(step_at(time)).toward(@foothold(step_at(time) + 1), part_at(time))
}

table bounce(ground: Ground) -> F64 {
  :path or :hall => 6.0
  :cobbles       => 14.0
  :stairs        => 20.0
  :cat           => 110.0
  :door or :lock => 0.0
}

pub fn Film.feet(self, time: F64) -> Point {
  @track(time) - point(0.0, bounce(@ground(step_at(time))) * (part_at(time) * pi).sin())
}

pub fn Film.stride(self, time: F64) -> F64 {
  if @foothold(step_at(time)) == @foothold(step_at(time) + 1) { 0.0 } else { time }
}

// How far the bags have swung, in degrees. They tip the way that the cans in them roll.
pub fn Film.sway(self, time: F64) -> F64 {
  step = step_at(time)
  swing = mix(F64(@ground(step - 1).swing), F64(@ground(step).swing), ease(part_at(time) * 2.0))
  (4.0 + (swing - 100.0).sqrt() * 3.6) * (time * pi / 2.0).sin()
}

pub fn Film.pose(self, time: F64) -> Pose {
  step = step_at(time)
  var stance = Pose(@frame(step).body).toward(Pose(@frame(step + 1).body), ease(part_at(time)))
  reach = ease((@since_door(time) - 1.0) * 5.0) - ease((@since_door(time) - 1.8) * 5.0)
  fumble = point((time * 60.0).sin(), (time * 47.0).cos()) * 4.0
  edit free = stance.limb(@door_hand())
  free.hand = free.hand.toward(keyhole(@door_hand()) + fumble, reach)
  stance.toward(Pose.unburdened(@trip.is_perfect()), ease(time - @arrival()))
}

fn Film.losses(self, step: Int) -> Int {
  @frame(max(0, step)).endings().count(ending => ending.fate != :delivered)
}

pub fn Film.expression(self, time: F64) -> Expression {
  step = step_at(time + 0.5)
  if time >= @arrival() {
    return if @trip.is_perfect() { :delighted } else { :glum }
  }

  if @losses(step) > @losses(step - 2) { return :horrified }
  stance = @pose(time)
  if @ground(step_at(time)).is_rough() or max(stance.left.strain, stance.right.strain) > 0.75 {
    return :straining
  }

  if @losses(step) == 0 { :confident } else { :glum }
}
