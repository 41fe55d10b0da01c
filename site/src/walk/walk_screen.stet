import icons { Icon }

import ../game
import ../rules/arm { fresh_grip }
import ../rules/body { Side }
import ../rules/trip { Trip }
import ../rules/words { capitalized, kilos }
import ../saved
import ./film { Film, step_at }
import ./playback
import ./receipt { Receipt }
import ./replay { Caption, Trail }
import ./scene { Scene }

pub view WalkScreen(film: Film) {
  live step = step_at(playback.time)
  live now = film.frame(@step)
  live is_over = playback.time == film.length()

  // The score waits for the kitchen, so that a star doesn't give the ending away.
  task keep_score {
    run while @is_over

    saved.keep_score(game.errand, film.trip.items(:delivered).size)
  }

  // Neither the walk nor its replay waits for the player to scroll.
  task show_walk { Window.scroll_into_view("theater") }

  task show_replay {
    run while playback.clue is not none

    Window.scroll_into_view("theater")
  }

  <div class="walk">
    <div id="theater" class="theater">
      <div class="stage" class.rewinding={playback.is_rewinding}>
        <Scene film={film} time={playback.time} clue={playback.clue}/>
        if playback.mode is :tracing(index) {
          <Caption trail={film.clues} index={index}/>
        } else if playback.time < film.arrival() {
          <Grips trip={film.trip} step={@step}/>
        }
      </div>
      <Controls length={film.length()}/>
    </div>
    <aside>
      if playback.mode is :tracing(index) {
        <Trail trail={film.clues} current={index}/>
      } else {
        <Receipt title={game.errand.title()} endings={@now.endings()} is_final={@is_over}/>
      }
      <div class="choices">
        if @is_over and film.trip.is_perfect() and game.errand.next() is some(next) {
          <button class="primary" on.click={playback.leave_for(next)}>"Next errand"</button>
        }
        if not film.clues.is_empty() and playback.clue is none and @step > film.clues[0].step {
          <button class="primary" on.click={playback.trace_back(0)}>
            <Icon name={icons.rewind}/>"What went wrong?"
          </button>
        }
        <button on.click={playback.leave()}>"Repack"</button>
      </div>
    </aside>
  </div>
}

// Each finger's grip shrinks toward the pull on it, and lets go when they meet.
view Grips(trip: Trip, step: Int) {
  for side in Side.all {
    tug = trip.tug(step, side)
    <p class="grip {side.name}">
      <b>"{capitalized(side.name)} finger "</b>
      <span class="bar">
        <i style.width="{tug.grip * 100 / fresh_grip}%"></i>
        <i class="pull" style.width="{min(100, tug.pull * 100 / fresh_grip)}%"></i>
      </span>
      "pull {kilos(tug.pull)}, grip {kilos(tug.grip)}"
    </p>
  }
}

view Controls(length: F64) {
  live is_playing = playback.mode == :playing

  <div class="controls">
    <button
      class="icon"
      autofocus
      aria-label={if @is_playing { "Pause" } else { "Play" }}
      on.click={if @is_playing { playback.pause() } else { playback.resume() }}
    >
      <Icon name={if @is_playing { icons.pause } else { icons.play }}/>
    </button>
    <Icon name={icons.car}/>
    <input
      type="range"
      aria-label="Steps from the car"
      min="0"
      max={length}
      step="0.1"
      value={playback.time}
      on.pointerdown={playback.pause()}
      on.input={playback.seek(value)}
    />
    <Icon name={icons.refrigerator}/>
    <button class="ghost" disabled={playback.time == length} on.click={playback.seek(length)}>
      "Skip"
    </button>
  </div>
}
