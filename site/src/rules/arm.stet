// One arm, with handles threaded on it from the shoulder out to the fingertip. A handle that slips
// moves one hook outward, and can never pass another.
import ./bag { Color }
import ./carry_laws

pub type Hook = shoulder | elbow | finger

// These are the most grams of pull that each hook can hold.
pub const shoulder_hold = 2500
pub const elbow_hold = 4000
pub const fresh_grip = 6000

// With each beat of the walk, a finger loses a gram of grip for this many grams that it carries.
pub const stamina = 50

pub data Handle { key bag: Color, grams: Int }

// Each list runs from the innermost handle to the outermost.
pub data Arm {
  shoulder: List<Handle> = [],
  elbow: List<Handle> = [],
  finger: List<Handle> = [],
  grip: Int = fresh_grip,
}

pub fn weight(handles: [Handle]) -> Int { handles.sum(handle => handle.grams) }

// Swinging bags pull harder than they weigh. `swing` is a percentage, which is 100 at rest.
pub fn pull(handles: [Handle], swing: Int) -> Int { weight(handles) * swing / 100 }

pub fn Arm.handles(self) -> List<Handle> { @shoulder + @elbow + @finger }

pub fn Arm.on(self, hook: Hook) -> [Handle] {
  match hook {
    :shoulder => @shoulder
    :elbow => @elbow
    :finger => @finger
  }
}

pub fn Arm.hold(self, hook: Hook) -> Int {
  match hook {
    :shoulder => shoulder_hold
    :elbow => elbow_hold
    :finger => @grip
  }
}

pub fn Arm.with_only(self, handles: [Handle]) -> Arm {
  claim carry_laws.threaded(result)
    == carry_laws.threaded(self).filter(handle => handles.has(handle))

  Arm {
    shoulder: @shoulder.filter(handle => handles.has(handle)),
    elbow: @elbow.filter(handle => handles.has(handle)),
    finger: @finger.filter(handle => handles.has(handle)),
    grip: @grip,
  }
}

pub fn Arm.tire(edit self, beats: Int) { @grip = max(0, @grip - weight(@finger) * beats / stamina) }

// How many of a hook's handles stay on it, counting from the innermost.
fn count_kept(handles: [Handle], hold: Int, swing: Int) -> Int {
  claim carry_laws.is_most_held(result, handles, hold, swing)

  var kept = handles.size
  while kept > 0 and pull(handles[..kept], swing) > hold { kept -= 1 }

  kept
}

// Each hook passes what it can't hold to the next one out. Returns the handles that left the
// fingertip, in the order that they fell.
pub fn Arm.shed(edit self, swing: Int) -> List<Handle> {
  claim carry_laws.sheds(old self, swing, self) and @grip == old @grip

  // What's returned is just what the arm lost, outermost first.
  claim carry_laws.threaded(old self) == carry_laws.threaded(self) + result.reversed()

  off_finger = @finger.split_off(count_kept(@finger, @grip, swing))
  off_elbow = @elbow.split_off(count_kept(@elbow, elbow_hold, swing))
  off_shoulder = @shoulder.split_off(count_kept(@shoulder, shoulder_hold, swing))
  @finger = off_elbow + @finger
  @elbow = off_shoulder + @elbow
  off_finger.reversed()
}
