import ../art/grocery { GroceryIcon }
import ../game
import ../rules/groceries { Item, Kind }
import ../rules/words { kilos }
import ./hand
import ./pickable { Pickable }

pub view Trunk() {
  <section class="trunk" class.roomy={game.packing.shopping.size < 18} aria-label="The trunk">
    <ul>
      // What's packed leaves a gap, so that the rest doesn't move under the pointer.
      for item in hand.in_trunk_order(game.packing.shopping) {
        <li class.gone={game.packing.is_packed(item)}><Loose item={item}/></li>
      }
    </ul>
    if hand.held_item is some(item) and game.packing.is_packed(item) {
      <button class="plate" on.click={hand.click_target(:car, event)}>"Back in the trunk"</button>
    } else if hand.held is some(:bag(color)) and game.packing.spot_of(color) is not none {
      <button class="plate" on.click={hand.click_target(:car, event)}>"Back in the car"</button>
    } else {
      <p class="plate">
        if game.packing.trunk().is_empty() {
          "ALL PACKED"
        } else {
          "{game.packing.trunk().size} TO PACK"
        }
      </p>
    }
  </section>
}

view Loose(item: Item) {
  <Pickable thing={:item(item)} id="loose-{item.id}" aria-label={words.facts(item.kind)}>
    <GroceryIcon kind={item.kind}/>
    <b>{kilos(item.kind.grams)}</b>
    <small>{warning(item.kind)}</small>
  </Pickable>
}

fn warning(kind: Kind) -> Text {
  if kind.bears is some(grams) { return "bears {kilos(grams).replace(" kg", "")}" }
  if kind.rolls { "rolls" } else { "" }
}
