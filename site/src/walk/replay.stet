// The words of the slow replay.
import ../rules/clues { Clue }
import ./playback

fn heading(index: Int, count: Int) -> Str {
  if index == 0 {
    "The first disaster"
  } else if index < count - 1 {
    "Before that"
  } else {
    "Your packing choice"
  }
}

pub view Caption(trail: [Clue], index: Int) {
  <p class="caption" role="status">
    <b>"{if playback.is_rewinding { "Rewinding" } else { heading(index, trail.size) }} "</b>
    if not playback.is_rewinding { {trail[index].text} }
  </p>
}

// Every clue, from the disaster back to the car. Pressing one replays from there.
pub view Trail(trail: [Clue], current: Int) {
  <ol class="trail" aria-label="What went wrong">
    for index, clue in trail key index {
      <li>
        <button
          class="plain"
          autofocus={index == 0}
          aria-current={index == current}
          on.click={playback.trace_back(index)}
        >
          <b>"{heading(index, trail.size)} "</b>
          {clue.text}
        </button>
      </li>
    }
  </ol>
}
