// Chooses a fresh errand by its size and number.
import ./link { copy_link }
import ./rules/fresh { Fresh, Haul, last_number, parse_number }
import ./rules/shopper
import ./walk/playback

pub view Chooser(fresh: Fresh) {
  // The refusal lies over the route, so it shows only while this runs.
  action refuse() {
    restart if running

    await sleep(6s)
  }

  fn open(chosen: Fresh) {
    refuse.stop()
    playback.leave_for(shopper.make(chosen))
  }

  fn enter(text: Str) {
    if parse_number(text.trim()) is some(number) {
      open(Fresh { ..fresh, number })
    } else {
      refuse()
    }
  }

  <div class="chooser" role="group" aria-label="Choose an errand">
    <select aria-label="Size" value={fresh.size} on.change={open(Fresh { ..fresh, size: value })}>
      for size in Haul.all {
        <option value={size.name}>{size.label}</option>
      }
    </select>
    <input
      aria-label="Number"
      inputmode="numeric"
      autocomplete="off"
      value="{fresh.number}"
      on.change={enter(value)}
    />
    <button on.click={open(fresh.next())}>"Another"</button>
    <button class="ghost" on.click={await copy_link(fresh)}>"Copy link"</button>
    if refuse.running {
      <p role="alert">"The number must be from 1 to {last_number}, and whole."</p>
    }
  </div>
}
