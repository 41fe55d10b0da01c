// The open bags, where the packing is done.
import ../art/grocery { GroceryIcon }
import ../art/tote { Cloth, Knot }
import ../game
import ../rules/bag { Bag, Color, columns, levels_per_row, rows }
import ../rules/groceries { Item }
import ../rules/stacking { Block }
import ../rules/words { capitalized, kilos }
import ./hand
import ./pickable { Pickable }

const column_names: List<Text> = ["left", "middle", "right"]

pub view Shelf() {
  <section class="shelf" aria-label="The bags">
    for bag in game.packing.bags { <OpenBag bag={bag}/> }
  </section>
}

view OpenBag(bag: Bag) {
  live is_tied = game.packing.is_tied(bag.color)

  <div id="bag-{bag.color.name}" class="open-bag bag-{bag.color.name}">
    <Pickable
      thing={:bag(bag.color)}
      id="handle-{bag.color.name}"
      aria-label="Lift the {bag.color.name} bag"
    >
      <svg class="ink" viewBox="-70 -44 140 44" aria-hidden="true">
        <path class="strap" d="M-38 2C-38-52 38-52 38 2"/>
        if hand.held_item is none {
          <text y={if @is_tied { -16 } else { -11 }}>
            "Lift"
          </text>
        }
      </svg>
    </Pickable>
    <TieButton bag={bag} is_tied={@is_tied}/>
    <div class="sack">
      <svg class="ink" viewBox="-70 0 140 126" aria-hidden="true"><Cloth/></svg>
      <div class="inside">
        (pile, loads) = (bag.pile(), bag.loads())
        for index, item in bag.items() {
          <Stowed item={item} block={pile[index]} load={loads[index]} color={bag.color}/>
        }
        if hand.held_item is some(item) { <Columns item={item} color={bag.color}/> }
      </div>
      if @is_tied {
        <svg class="ink tied" viewBox="-70 0 140 126" aria-hidden="true"><Knot/></svg>
      }
    </div>
    <p>
      <b>"{capitalized(bag.color.name)}, {kilos(bag.grams())}"</b>
      <small>{whereabouts(bag.color)}</small>
    </p>
  </div>
}

// It's the same button either way, so it keeps the focus. Tab skips it while something is held.
view TieButton(bag: Bag, is_tied: Bool) {
  live verb = if is_tied { "Untie" } else { "Tie" }

  <button
    class="tie"
    tabindex={if hand.held is none { 0 } else { -1 }}
    disabled={bag.contents.is_empty()}
    aria-label="{@verb} the {bag.color.name} bag"
    on.click={if is_tied { game.untie(bag.color) } else { game.tie(bag.color) }}
  >
    {@verb}
  </button>
}

fn whereabouts(color: Color) -> Text {
  spot = game.packing.spot_of(color) else return "not hung"
  sharing = game.packing.hangings.filter(hanging => hanging.spot == spot)
  if sharing.size > 1 and sharing.last()?.bag == color {
    "{spot.label()}, outer"
  } else {
    spot.label()
  }
}

fn from_left(block: Block) -> F64 { F64(block.left * 100) / F64(columns) }
fn from_bottom(block: Block) -> F64 { F64(block.bottom * 100) / F64(rows * levels_per_row) }

view Stowed(item: Item, block: Block, load: Int, color: Color) {
  live is_hurt = item.kind.is_hurt_by(load)
  live about = "{words.facts(item.kind)}. In the {color.name} bag, under {kilos(load)}."

  <div
    class="stowed"
    class.hurt={@is_hurt}
    style.left="{from_left(block)}%"
    style.bottom="{from_bottom(block)}%"
  >
    <Pickable thing={:item(item)} id="stowed-{item.id}" aria-label={@about} data-tip={@about}>
      <GroceryIcon kind={item.kind} mood={if @is_hurt { :worried } else { :content }}/>
    </Pickable>
  </div>
}

// The places to drop what's held, and a preview of where it would land.
view Columns(item: Item, color: Color) {
  if hand.aim is some(:column(aimed, column)) and aimed == color {
    if game.packing.landing(item, color, hand.left_column(item, column)) is some(block) {
      <div class="preview" style.left="{from_left(block)}%" style.bottom="{from_bottom(block)}%">
        <GroceryIcon kind={item.kind}/>
      </div>
    }
  }
  for column in 0..columns {
    <button
      id="column-{color.name}-{column}"
      class="plain column"
      class.full={game.packing.landing(item, color, hand.left_column(item, column)) is none}
      aria-label="{capitalized(color.name)} bag, {column_names[column]}"
      on.pointerenter={hand.aim_at(:column(color, column))}
      on.pointerleave={hand.aim_at(none)}
      on.focus={hand.aim_at(:column(color, column))}
      on.click={hand.click_target(:column(color, column), event)}
    ></button>
  }
}
