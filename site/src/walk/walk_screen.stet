import icons { Icon }

import ./film { Film }
import ./playback
import ./scene { Scene }

pub view WalkScreen(film: Film) {
  <div class="walk">
    <div class="theater">
      <div class="stage"><Scene film={film} time={playback.time}/></div>
      <Controls length={film.length()}/>
    </div>
    <button on.click={playback.leave()}>"Repack"</button>
  </div>
}

view Controls(length: F64) {
  <div class="controls">
    <button
      class="icon"
      autofocus
      aria-label={if playback.is_playing { "Pause" } else { "Play" }}
      on.click={playback.play_or_pause()}
    >
      <Icon name={if playback.is_playing { icons.pause } else { icons.play }}/>
    </button>
    <Icon name={icons.car}/>
    <input
      type="range"
      aria-label="Steps from the car"
      min="0"
      max={length}
      step="0.1"
      value={playback.time}
      on.input={playback.seek(value)}
    />
    <Icon name={icons.refrigerator}/>
    <button class="ghost" disabled={playback.time == length} on.click={playback.seek(length)}>
      "Skip"
    </button>
  </div>
}
