// What the player has picked up, and where they're about to put it.
import ../game
import ../rules/bag { Color, columns }
import ../rules/body { Spot }
import ../rules/groceries { Item }
import ../sound

pub type Thing = item(Item) | bag(Color)
pub type Target = car | column(Color, Int) | hook(Spot)

pub var held: Thing? = none
pub var aim: Target? = none
pub var complaint: Text? = none

pub live held_item: Item? = if @held is some(:item(item)) { item } else { none }

// What's in a tied bag can't be picked up.
pub fn pick_up(thing: Thing) {
  empty()
  if thing is :item(item) and game.packing.knot_around(item) is some(color) {
    @complaint = about_knot(color)
  } else {
    @held = thing
  }
}

fn about_knot(color: Color) -> Text { "The {color.name} bag is tied." }

pub fn empty_but_keep_complaint() {
  @held = none
  @aim = none
}

pub fn empty() {
  empty_but_keep_complaint()
  @complaint = none
}

pub fn aim_at(target: Target?) { @aim = target }

// A wide thing that's aimed at the last column moves over until it's inside the bag.
pub fn left_column(item: Item, column: Int) -> Int { min(column, columns - item.kind.width) }

// If the bag is tied or has no room, the thing stays in the hand.
pub fn put(target: Target) {
  match (@held, target) {
    (some(:item(item)), :column(color, column)) => {
      if not game.pack(item, color, left_column(item, column)) {
        @complaint = game.packing.knot_against(item, color).map(about_knot)
          else "There's no room for the {item.kind.label} there."
        return
      }
    }
    (some(:item(item)), :car) => game.unpack(item)
    (some(:bag(color)), :hook(spot)) => game.hang(color, spot)
    (some(:bag(color)), :car) => game.take_down(color)
    else => return
  }

  sound.play(sound.plop)
  empty()
}

// For someone on the keyboard, the focus moves on to whatever they'll need next.
pub fn click_thing(thing: Thing, event: PointerEvent) {
  if @held == thing { return empty() }
  pick_up(thing)
  if @held is none { return }

  // On a narrow screen, the walker is below the bags.
  if thing is :bag(_) and Window.matches_media("(max-width: 900px)") {
    Window.scroll_into_view("porter")
  }

  if is_by_keyboard(event) {
    Window.focus(if thing is :item(_) { "column-red-0" } else { "hook-left-finger" })
  }
}

pub fn click_target(target: Target, event: PointerEvent) {
  put(target)
  if @held is none and is_by_keyboard(event) { Window.focus(next_job()) }
}

fn is_by_keyboard(event: PointerEvent) -> Bool { event.click_count == 0 }

fn next_job() -> Text {
  if in_trunk_order(game.packing.trunk()).first() is some(item) { return "loose-{item.id}" }
  if game.packing.unhung().first() is some(bag) { return "handle-{bag.color.name}" }
  "go"
}

// Things of a height go together, which keeps the trunk's rows tidy.
pub fn in_trunk_order(items: [Item]) -> List<Item> {
  items.sorted_by(item => (-item.kind.height, Int(item.kind)))
}
