// The walker's two arms, and how they deal with a door.
import ./arm { Arm, Handle, Hook, weight }
import ./bag { Color }
import ./carry_laws
import ./route { Ground }

// Sides are named as they appear on the screen.
pub type Side = left | right

pub fn Side.other(self) -> Side {
  if self == :left { :right } else { :left }
}

pub data Spot { side: Side, hook: Hook }

pub fn Spot.label(self) -> Text { "{@side.name} {@hook.name}" }

pub const spots: List<Spot> = Side.all.flat_map(side => Hook.all.map(hook => Spot { side, hook }))

pub data Body { left: Arm = Arm {}, right: Arm = Arm {} }

pub fn Body.arm(self, side: Side) -> edit Arm {
  if side == :left { @left } else { @right }
}

pub fn Body.on(self, spot: Spot) -> [Handle] { @arm(spot.side).on(spot.hook) }
pub fn Body.hold(self, spot: Spot) -> Int { @arm(spot.side).hold(spot.hook) }

pub fn Body.carries(self, bag: Color) -> Bool {
  claim result == (carry_laws.times_hung(self, bag) > 0)

  @left.handles().any(handle => handle.bag == bag)
    or @right.handles().any(handle => handle.bag == bag)
}

pub fn Body.spot_of(self, bag: Color) -> Spot? {
  spots.first_where(spot => @on(spot).any(handle => handle.bag == bag))
}

// Carries the bags for one step, which tires the fingers and shakes off what can't be held.
pub fn Body.carry(edit self, ground: Ground) {
  claim carry_laws.carries_over(old @left, ground, @left)
  claim carry_laws.carries_over(old @right, ground, @right)

  // The law covers this, but the proof that a Walker stays laden needs it said.
  claim carry_laws.gains_no_handle(old self, self)

  @left.tire(ground.beats)
  @right.tire(ground.beats)
  _ = @left.shed(ground.swing)
  _ = @right.shed(ground.swing)
}

// If both hands carry the same, the walker is right-handed.
pub fn Body.less_burdened_hand(self) -> Side {
  if weight(@left.finger) < weight(@right.finger) { :left } else { :right }
}

// Frees a hand for a door, by hooking its bags onto the other one. Returns the free hand.
pub fn Body.free_a_hand(edit self) -> Side {
  claim result == carry_laws.door_hand(old self) and carry_laws.hands_over(old self, result, self)

  // The law covers this, but the proof that a Walker stays laden needs it said.
  claim carry_laws.gains_no_handle(old self, self)

  side = @less_burdened_hand()
  passed = @arm(side).finger.take()
  @arm(side.other()).finger.append(passed)
  side
}
