// The Hint button, and what it has to say.
import icons { Icon }
import widgets/dialog

import ../game
import ../rules/hints { Hint }
import ../rules/packing { Packing }
import ../rules/words
import ./hand

// What the last press said, with the packing that it's true of.
var said: (Packing, Text)? = none

pub live news: Text? = if @said is some((packed, text)) and packed == game.packing {
  text
} else {
  none
}

pub fn forget() { @said = none }

pub view HintButton() {
  <button class="ghost" data-tip="Packs and hangs one bag for you" on.click={ask()}>
    <span class="wide-only"><Icon name={icons.lightbulb}/></span>"Hint"
  </button>
}

action ask() {
  skip if running

  hand.empty()
  if game.would_hint_cost_star() {
    is_accepted = await dialog.confirm(
      "Take a hint?",
      detail: "Once you do, a perfect trip in this errand earns a hollow star in place of a full one. Undo won't change that.",
      accept: "Take the hint",
      decline: "Not now",
    )
    if not is_accepted { return }
  }

  text = match game.take_hint() {
    some(hint) => describe(hint)
    none => "This packing already gets everything home. Press Go!"
  }

  @said = (game.packing, text)
}

fn describe(hint: Hint) -> Text {
  done = "Hint: the {hint.bag.name} bag is packed, and hangs on the {hint.spot.label()}."
  if hint.untied.is_empty() { done } else { "{done} That meant untying {words.bags(hint.untied)}." }
}
