// The route from the car to the kitchen.

// What the walker can meet in one step. `swing` is how hard the bags pull, as a percentage of
// their weight, and `beats` is how long the step takes.
pub table Ground | label: Str   | swing: Int | beats: Size {
  path           | "Path"       | 100        | 1
  cobbles        | "Cobbles"    | 110        | 1
  stairs         | "Stairs"     | 125        | 1
  cat            | "The cat"    | 150        | 2
  door           | "Front door" | 100        | 3
  lock           | "The lock"   | 100        | 4
  hall           | "Hall"       | 100        | 1
}

pub fn Ground.is_rough(self) -> Bool { @swing > 100 }

// How it works says that the cat counts as two steps and the lock as four. README.md gives the
// door.
claim every ground: Ground {
  ground.beats == match ground {
    :cat => 2
    :door => 3
    :lock => 4
    else => 1
  }
}

claim every ground: Ground { ground.is_rough() == (ground is :cobbles | :stairs | :cat) }

// A bag never pulls with less than its weight.
claim every ground: Ground { ground.swing >= 100 }

// A stretch of route that's all on one ground.
pub data Leg { ground: Ground, steps: Size }

pub fn Leg.new(ground: Ground, steps: Size) -> Leg { Leg { ground, steps } }

pub fn steps_of(legs: [Leg]) -> List<Ground> {
  legs.flat_map(leg => List.filled(leg.steps, leg.ground))
}
