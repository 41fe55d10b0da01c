// A whole walk. Nothing in it is random, so it's worked out in full before any of it is shown.
import ./arm { pull }
import ./body { Side }
import ./carry_laws
import ./crush_laws
import ./ending_laws
import ./groceries { Item }
import ./route { Ground }
import ./walker { Ending, Fate, Walker, items_with }

// Step n of the route leads from frame n to frame n + 1.
pub type Trip {
  pub readonly route: List<Ground>,
  pub readonly frames: List<Walker>,
  pub readonly endings: List<Ending>,
}
  claim @frames.size == @route.size + 1
  // Every step of every trip keeps the door, handle and crush rules.
  claim every step, ground in @route {
    carry_laws.moves_handles(@frames[step], ground, @frames[step + 1])
  }
  claim every step, ground in @route {
    crush_laws.strains_bags(@frames[step], ground, @frames[step + 1])
  }
  claim @endings == ending_laws.endings_of(@frames[@route.size])

pub fn Trip.new(start: Walker, route: [Ground]) -> Trip {
  claim result.route == route and result.frames[0] == start
  claim every step, ground in route {
    result.frames[step + 1] == stepped(result.frames[step], ground, lean(step))
  }

  // The walk neither loses an item nor counts one twice.
  claim every item: Item {
    result.endings.count(ending => ending.item == item) == start.count(item)
  }

  var walker = copy start
  var frames: List<Walker> = [start]
  for step, ground in route {
    // No step changes what's in the bags, so the last walker has what the first one had.
    invariant every item: Item { walker.count(item) == start.count(item) }
    invariant frames.size == step + 1 and frames[0] == start and frames[step] == walker
    invariant every done in 0..step {
      frames[done + 1] == stepped(frames[done], route[done], lean(done))
    }

    // Walker.step claims both laws, so each frame that's added keeps them.
    invariant every done in 0..step {
      carry_laws.moves_handles(frames[done], route[done], frames[done + 1])
        and crush_laws.strains_bags(frames[done], route[done], frames[done + 1])
    }

    walker.step(ground, lean(step))
    frames.push(walker)
  }

  Trip { route, frames, endings: walker.endings() }
}

// Walker.step in a form that a claim can call.
fn stepped(take walker: Walker, ground: Ground, toward: Side) -> Walker {
  walker.step(ground, toward)
  walker
}

// The bags swing each way for two steps, which lets a can roll from one wall to the other.
fn lean(step: Int) -> Side {
  if step % 4 < 2 { :right } else { :left }
}

// The grams of pull on a finger, and of grip that it has to hold them with.
pub data Tug { pull: Int, grip: Int }

pub fn Trip.tug(self, step: Int, side: Side) -> Tug {
  require 0 <= step < @route.size

  spec before = carry_laws.threaded(@frames[step].body.arm(side))
  spec after = carry_laws.threaded(@frames[step + 1].body.arm(side))

  // Away from the door, the pull is more than the grip just when that arm drops a bag.
  claim @route[step] == :door or (result.pull > result.grip) == (after.size < before.size)

  // A step tires the finger first, and then tries what grip is left.
  Tug {
    pull: pull(@frames[step].body.arm(side).finger, @route[step].swing),
    grip: @frames[step + 1].body.arm(side).grip,
  }
}

pub fn Trip.items(self, fate: Fate) -> List<Item> { items_with(@endings, fate) }
pub fn Trip.is_perfect(self) -> Bool { @endings.all(ending => ending.fate == :delivered) }
