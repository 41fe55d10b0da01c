import ../art/grocery { GroceryIcon }
import ../game
import ../rules/groceries { Item }
import ../rules/words { kilos }

pub view Trunk() {
  <section class="trunk" aria-label="The trunk">
    <ul>
      for item in game.packing.shopping {
        <li><Loose item={item}/></li>
      }
    </ul>
    <p class="plate">"{game.packing.trunk().size} TO PACK"</p>
  </section>
}

view Loose(item: Item) {
  <GroceryIcon kind={item.kind}/>
  <b>{kilos(item.kind.grams)}</b>
  <small>
    if item.kind.bears is some(grams) {
      "bears {kilos(grams).replace(" kg", "")}"
    } else if item.kind.rolls {
      "rolls"
    }
  </small>
}
