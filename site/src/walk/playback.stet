// The walk that's being watched, and where in it we are.
import ../game
import ../rules/errands { Errand }
import ./film { Film, step_at }

pub var showing: Film? = none
pub var time = 0.0
pub var is_playing = false

pub fn set_off() {
  trip = game.packing.walk(game.errand.route()) else return
  @showing = Film(trip)
  @time = 0.0
  @is_playing = true
}

pub fn leave() {
  @is_playing = false
  @showing = none
}

pub fn leave_for(errand: Errand) {
  leave()
  game.choose(errand)
}

pub fn seek(time: F64) {
  @is_playing = false
  @time = time
}

pub fn play_or_pause() {
  if @time == @showing?.length() { @time = 0.0 }
  @is_playing = not @is_playing
}

task play {
  run while @is_playing

  reel = @showing else return
  var last_frame = await Window.next_frame()
  while @time < reel.length() {
    now = await Window.next_frame()
    @time = min(
      reel.length(),
      @time + seconds_between(last_frame, now) / reel.seconds_for(step_at(@time)),
    )
    last_frame = now
  }

  @is_playing = false
}

// A hidden tab gets no frames, and the walk shouldn't leap ahead when it's shown again.
fn seconds_between(last_frame: F64, now: F64) -> F64 { min(now - last_frame, 250.0) / 1000.0 }
