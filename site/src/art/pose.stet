// Where the walker's joints and bags are. The origin is between the feet, and y points down.
import ../rules/arm { weight }
import ../rules/bag { Color }
import ../rules/body { Body, Side, Spot }

pub data Point { x: F64 = 0.0, y: F64 = 0.0 }
pub Point is vector

pub fn point(x: F64, y: F64) -> Point { Point { x, y } }
pub fn Point.toward(self, other: Point, part: F64) -> Point { self + (other - self) * part }
pub fn Point.svg(self) -> Text { "{@x.round_to(1)} {@y.round_to(1)}" }

pub fn mix(from: F64, to: F64, part: F64) -> F64 { from + (to - from) * part }

// Goes from 0 to 1 as `part` does, but starts and stops gently.
pub fn ease(part: F64) -> F64 {
  limited = part.clamp(0.0, 1.0)
  limited * limited * (3.0 - 2.0 * limited)
}

pub fn outward(side: Side) -> F64 {
  if side == :left { -1.0 } else { 1.0 }
}

// `strain` is how much of the finger's grip is in use, from 0 to 1.
pub data Limb { shoulder: Point, elbow: Point, hand: Point, strain: F64 }
pub data Pose { left: Limb, right: Limb }

pub fn Pose.new(body: Body) -> Pose {
  Pose { left: sagging(body, :left), right: sagging(body, :right) }
}

fn sagging(body: Body, side: Side) -> Limb {
  held = body.arm(side)
  (on_elbow, on_finger) = (F64(min(weight(held.elbow), 7000)), F64(min(weight(held.finger), 7000)))
  Limb {
    shoulder: point(outward(side) * 48.0, -268.0),
    elbow: point(outward(side) * 142.0, -262.0 + on_elbow / 220.0),
    hand: point(outward(side) * 208.0, -316.0 + on_elbow / 400.0 + on_finger / 160.0),
    strain: min(1.0, on_finger / F64(max(1, held.grip))),
  }
}

// With the bags put down, the arms go up in triumph or hang limp.
pub fn Pose.unburdened(is_cheering: Bool) -> Pose {
  Pose { left: empty_arm(-1.0, is_cheering), right: empty_arm(1.0, is_cheering) }
}

fn empty_arm(out: F64, is_cheering: Bool) -> Limb {
  Limb {
    shoulder: point(out * 48.0, -268.0),
    elbow: if is_cheering { point(out * 116.0, -316.0) } else { point(out * 68.0, -190.0) },
    hand: if is_cheering { point(out * 136.0, -396.0) } else { point(out * 72.0, -116.0) },
    strain: 0.0,
  }
}

pub fn Pose.limb(self, side: Side) -> edit Limb {
  if side == :left { @left } else { @right }
}

fn Limb.toward(self, other: Limb, part: F64) -> Limb {
  Limb {
    ..self,
    elbow: @elbow.toward(other.elbow, part),
    hand: @hand.toward(other.hand, part),
    strain: mix(@strain, other.strain, part),
  }
}

pub fn Pose.toward(self, other: Pose, part: F64) -> Pose {
  Pose { left: @left.toward(other.left, part), right: @right.toward(other.right, part) }
}

// A bag's handle is at `anchor`, and its mouth is `drop` from there when it hangs still.
pub data Hanger { anchor: Point, drop: Point }

// Bags that share a hook fan out, with the outer handle farther from the body.
pub fn Pose.hanger(self, body: Body, bag: Color) -> Hanger? {
  spot = try body.spot_of(bag)
  index = try body.on(spot).find_where(handle => handle.bag == bag)
  count = F64(body.on(spot).size)
  spread = (F64(index) - (count - 1.0) / 2.0) / count * outward(spot.side)
  Hanger {
    anchor: @hook(spot) + point(spread * 18.0, 0.0),
    drop: point(spread * 64.0, 50.0 + F64(index % 2) * 84.0),
  }
}

pub fn Pose.hook(self, spot: Spot) -> Point {
  limb = @limb(spot.side)
  match spot.hook {
    :shoulder => limb.shoulder + point(outward(spot.side) * 4.0, -15.0)
    :elbow => limb.elbow + point(0.0, -13.0)
    :finger => limb.hand + point(outward(spot.side) * 28.0, -6.0)
  }
}
