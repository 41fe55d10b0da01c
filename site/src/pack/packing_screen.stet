import icons { Icon }

import ../game
import ../rules/words
import ./briefing { Briefing }
import ./hand
import ./shelf { Shelf }
import ./trunk { Trunk }

pub view PackingScreen() {
  <Briefing errand={game.errand}/>
  <div class="driveway">
    <div class="car"><Trunk/><Shelf/></div>
  </div>
  <footer>
    <p class="hint" class.complaint={hand.complaint is not none} role="status">
      {hand.complaint else hint()}
    </p>
    <button
      class="ghost"
      disabled={not game.can_undo}
      on.click={
        hand.let_go()
        game.take_back()
      }
    >
      <Icon name={icons.undo_2}/>"Undo"
    </button>
    <button
      class="ghost"
      disabled={game.packing == game.errand.unpacked()}
      on.click={
        hand.let_go()
        game.start_over()
      }
    >
      "Unpack"
    </button>
  </footer>
}

fn hint() -> Text {
  if hand.held_item is some(item) { return "{words.facts(item.kind)}. Choose a place in a bag." }
  "Drag each thing into a bag, or tap it and then tap its place."
}
