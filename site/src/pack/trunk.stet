import icons { Icon }
import page

import ../art/grocery { GroceryIcon }
import ../game
import ../rules/body { Side }
import ../rules/groceries { Item, Kind }
import ../rules/words { kilos }
import ./hand
import ./pickable { Pickable }

pub view Trunk() {
  var sides_with_more = List<Side>()

  task watch_row {
    restart on game.packing

    loop {
      await next_draw()
      @sides_with_more = cut_off_sides()
      await Window.wait_for(["resize"])
    }
  }

  <section class="trunk" class.roomy={game.packing.shopping.size < 18} aria-label="The trunk">
    <ul on.scroll={@sides_with_more = cut_off_sides()}>
      // What's packed leaves a gap, so that the rest doesn't move under the pointer.
      for item in hand.in_trunk_order(game.packing.shopping) {
        <li class.gone={game.packing.is_packed(item)}><Loose item={item}/></li>
      }
    </ul>
    for side in @sides_with_more {
      <p class="more {side.name}" aria-hidden="true">
        "More"<Icon name={if side == :left { icons.arrow_left } else { icons.arrow_right }}/>
      </p>
    }
    if hand.held_item is some(item) and game.packing.is_packed(item) {
      <button class="plate" on.click={hand.click_target(:car, event)}>"Back in the trunk"</button>
    } else if hand.held is some(:bag(color)) and game.packing.spot_of(color) is not none {
      <button class="plate" on.click={hand.click_target(:car, event)}>"Back in the car"</button>
    } else {
      <p class="plate">
        if game.packing.trunk().is_empty() {
          "ALL PACKED"
        } else {
          "{game.packing.trunk().size} TO PACK"
        }
      </p>
    }
  </section>
}

// On a phone the trunk is one row, and either end of it may be scrolled out of sight.
fn cut_off_sides() -> List<Side> {
  if not Window.matches_media("(max-width: 600px)") { return [] }
  row = page.rect(".trunk ul") else return []
  things = game.packing.trunk().filter_map(item => page.rect("#loose-{item.id}"))
  Side.all.filter(side => match side {
    :left => things.any(thing => thing.x < row.x)
    :right => things.any(thing => thing.x + thing.width > row.x + row.width)
  })
}

view Loose(item: Item) {
  <Pickable thing={:item(item)} id="loose-{item.id}" aria-label={words.facts(item.kind)}>
    <GroceryIcon kind={item.kind}/>
    <b>{kilos(item.kind.grams)}</b>
    <small>{warning(item.kind)}</small>
  </Pickable>
}

fn warning(kind: Kind) -> Text {
  if kind.bears is some(grams) { return "bears {kilos(grams).replace(" kg", "")}" }
  if kind.rolls { "rolls" } else { "" }
}
