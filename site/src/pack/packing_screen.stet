import icons { Icon }
import widgets/toasts

import ../game
import ../rules/words
import ../walk/playback
import ./briefing { Briefing }
import ./drag { Dragged }
import ./hand
import ./hinting { HintButton }
import ./porter { Porter }
import ./shelf { Shelf }
import ./trunk { Trunk }

// Nothing from one errand gets into another. Each has its own packing, Undo and lesson, and all the
// rest is cleared here when another opens: end_drag lets go of the pointer, clear_up empties the
// hand and the strip, and the key draws the screen anew. switching.tests tries them together.

// A press outlives the screen that it began on, and would pick its thing up in the next errand. It
// can even open that errand itself, by taking the focus from Number.
task end_drag {
  restart on game.errand.origin

  drag.stop()
}

pub view PackingScreen() {
  // This also runs on coming back from a walk, when the replay's lesson matters more than a hint.
  task clear_up {
    restart on game.errand.origin

    hand.empty()
    hinting.forget()
  }

  // A new screen has nothing scrolled or focused.
  <ErrandScreen key={game.errand.name()}/>
}

view ErrandScreen() {
  // Whatever changes the packing, the hand is left empty.
  task empty_hand {
    restart on game.packing

    hand.empty()
  }

  <Briefing errand={game.errand}/>
  <div class="driveway" class.dragging={drag.is_lifted}>
    <div class="car"><Trunk/><Shelf/></div>
    <Porter/>
  </div>
  <Dragged/>
  <footer>
    <p class="strip-text" class.complaint={hand.complaint is not none} role="status">
      {hand.complaint else strip_text()}
    </p>
    <button class="ghost" disabled={not game.can_undo} on.click={game.take_back()}>
      <Icon name={icons.undo_2}/>"Undo"
    </button>
    <button class="ghost" disabled={not game.packing.can_start_over()} on.click={game.start_over()}>
      "Unpack"
    </button>
    <button
      class="ghost"
      disabled={game.packing.is_ready()}
      data-tip="Packs and hangs the rest, without a thought"
      on.click={shove_in()}
    >
      "Shove it all in"
    </button>
    <HintButton/>
    <button
      id="go"
      class="primary"
      disabled={not game.packing.is_ready()}
      on.click={playback.set_off()}
    >
      "Go!"
    </button>
  </footer>
}

fn shove_in() {
  game.call_bagger()
  left_over = game.packing.trunk()
  if not left_over.is_empty() {
    toasts.show(
      "There's no room left for {words.items(left_over)}. Move something.",
      kind: :warning,
    )
  }
}

// What the strip says, unless there's a complaint.
fn strip_text() -> Text {
  match hand.held {
    some(:item(item)) => return "{words.facts(item.kind)}. Choose a place in a bag."
    some(:bag(color)) => return "Hang the {color.name} bag on a finger, an elbow or a shoulder."
    none => {}
  }

  if hinting.news is some(text) { return text }
  if playback.lesson is some(choice) { return "Last time: {choice.text}" }
  if not game.packing.trunk().is_empty() {
    return "Drag each thing into a bag, or tap it and then tap its place. Anything with a face can be crushed."
  }

  unhung = game.packing.unhung().map(bag => bag.color)
  if unhung.is_empty() { return "That's everything. There will be no second trip." }
  "Lift each bag by its handle, and hang it on yourself. Still to hang: {words.bags(unhung)}."
}
