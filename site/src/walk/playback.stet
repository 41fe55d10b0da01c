// The walk that's being watched, and where in it we are.
import ../art/pose { mix }
import ../game
import ../rules/clues { Clue }
import ../rules/errands { Errand }
import ../rules/packing { Packing }
import ../sound
import ./film { Film, step_at }
import ./noises

// While tracing, the number is the position of the clue that's on show.
pub type Mode = playing | paused | tracing(Int)

pub var showing: Film? = none
pub var time = 0.0
pub var mode = Mode.paused
pub var is_rewinding = false

// The packing that's being carried. Another tab may have changed the saved one since.
var carried: Packing? = none

// The choice that the last replay blamed, with the packing that it's true of, however that's tied.
var blamed: (Packing, Clue)? = none

pub live clue: Clue? = if @mode is :tracing(index) { @showing?.clues.get(index) } else { none }

pub live lesson: Clue? = if @blamed is some((packed, choice))
    and packed.is_same_but_for_knots(game.packing) {
  choice
} else {
  none
}

pub fn set_off() {
  trip = game.packing.walk(game.errand.route()) else return
  @showing = Film(trip)
  @carried = game.packing
  @time = 0.0
  @mode = :playing
}

pub fn pause() {
  trace_back.stop()
  @mode = :paused
  @is_rewinding = false
}

pub fn resume() {
  pause()
  if @time == @showing?.length() { @time = 0.0 }
  @mode = :playing
}

pub fn seek(time: F64) {
  pause()
  @time = time
}

pub fn leave() {
  pause()
  @showing = none
}

pub fn leave_for(errand: Errand) {
  leave()
  game.choose(errand)
}

task play {
  run while @mode == :playing

  reel = @showing else return
  var last_frame = await Window.next_frame()
  while @time < reel.length() {
    now = await Window.next_frame()
    step = step_at(@time)
    @time = min(reel.length(), @time + seconds_between(last_frame, now) / reel.seconds_for(step))
    if step_at(@time) > step { sound_step(reel, step) }
    last_frame = now
  }

  sound.play_ending(reel.trip.is_perfect())
  @mode = :paused
}

fn sound_step(reel: Film, step: Int) {
  sound.play(sound.footstep)
  for noise in Set.of(noises.made_in(reel, step).map(made => made.1)) {
    sound.play(noises.tone(noise))
  }
}

// Rewinds to each clue in turn and plays its step slowly. The last clue is the choice at the car.
pub action trace_back(first: Int) {
  restart if running

  reel = @showing else return
  @blamed = reel.clues.last().map(choice => (@carried else panic("a walk has a packing"), choice))
  for index in first..reel.clues.size {
    @mode = :tracing(index)
    start = F64(reel.clues[index].step)
    @is_rewinding = start < @time
    await glide(start, seconds: min(1.4, 0.4 + (@time - start).abs() * 0.08))
    @is_rewinding = false
    if index == reel.clues.size - 1 { return }
    await sleep(700ms)
    await glide(start + 1.0, seconds: 3.0)
    await sleep(1500ms)
  }
}

fn glide(to: F64, seconds: F64 = 1.0) {
  from = @time
  var part = 0.0
  var last_frame = await Window.next_frame()
  while part < 1.0 {
    now = await Window.next_frame()
    part += seconds_between(last_frame, now) / seconds
    @time = if part < 1.0 { mix(from, to, part) } else { to }
    last_frame = now
  }
}

// A hidden tab gets no frames, and the walk shouldn't leap ahead when it's shown again.
fn seconds_between(last_frame: F64, now: F64) -> F64 { min(now - last_frame, 250.0) / 1000.0 }
