// Steps that the page tests share. The ids are those of the first errand's shopping.
import test_tabs { BrowserTab, css, open_blank_tab }

import ./rules/packing { Packing }
import ./rules/words { capitalized }

pub const peach = 0
pub const eggs = 1
pub const can = 2
pub const bread = 3
pub const milk = 4
pub const other_peach = 5
pub const potatoes = 6
pub const other_can = 7
pub const cheese = 8

pub fn open_by_touch(address: Str, width: Int, height: Int) -> BrowserTab {
  tab = open_blank_tab()
  tab.add_touch_screen()
  tab.resize(width, height)
  tab.visit(address)
  tab
}

pub fn enter_number(tab: BrowserTab, number: Str) {
  tab.type("Number", number)
  tab.press("enter")
}

pub fn choose(tab: BrowserTab, size: Str, number: Str) {
  tab.click(css("[role=tab]:last-child"))
  tab.type("Size", size)
  enter_number(tab, number)
}

pub fn title(tab: BrowserTab) -> Text { tab.texts(css(".briefing h2")).join("") }

// What's written under the open bags, from red on: each one's weight, its hook, or both in turn.
pub fn weights(tab: BrowserTab) -> List<Text> { tab.texts(css(".open-bag b")) }
pub fn hooks(tab: BrowserTab) -> List<Text> { tab.texts(css(".open-bag small")) }
pub fn bags(tab: BrowserTab) -> List<Text> { tab.texts(css(".open-bag b, .open-bag small")) }

// The line of text in the strip that has Undo and Go!.
pub fn strip_text(tab: BrowserTab) -> Text {
  [text] = tab.texts(css(".strip-text")) else panic("the strip has one line of text")
  text
}

pub fn stow(tab: BrowserTab, ids: [Int], place: Str) {
  for id in ids {
    tab.click(css("#loose-{id}"))
    tab.click(place)
  }
}

pub fn hang(tab: BrowserTab, color: Str, spot: Str) {
  tab.click("Lift the {color} bag")
  tab.click("Hang it on the {spot}")
}

// Begins a drag with the mouse. `carry_to` goes on with it, and `tab.pointer_up` ends it.
pub fn grab(tab: BrowserTab, thing: Str) {
  tab.hover(thing)
  tab.pointer_down()
}

// Goes to a point of the place in two moves, since the first may only lift the thing.
pub fn carry_to(tab: BrowserTab, place: Str, x: F64, y: F64) {
  for across in [x + 10.0, x] { tab.point_at(place, across, y) }
}

// For an errand with no star or hint yet, where the first press asks.
pub fn take_hints(tab: BrowserTab, count: Int) {
  for label in ["Hint", "Take the hint"] { tab.click(label) }
  for _ in 1..count { tab.click("Hint") }
}

pub fn pack_like(tab: BrowserTab, packing: Packing) {
  for bag in packing.bags {
    for packed in bag.contents {
      column = ["left", "middle", "right"][packed.column]
      stow(tab, [packed.item.id], "{capitalized(bag.color.name)} bag, {column}")
    }
  }

  for hanging in packing.hangings { hang(tab, hanging.bag.name, hanging.spot.label()) }
}

// The symbol and the name of the page's one star, if it has any.
pub fn stars(tab: BrowserTab) -> List<Text> {
  tab.texts(css(".star")).map(symbol => "{symbol} {tab.name_of(css(".star"))}")
}

// Nothing is crushed in these bags. The red one weighs 2.25 kg, and the blue one 3.9 kg.
pub fn pack_well(tab: BrowserTab) {
  stow(tab, [other_can], "Red bag, right")
  stow(tab, [cheese, can, bread], "Red bag, left")
  stow(tab, [potatoes, milk], "Blue bag, right")
  stow(tab, [eggs, peach], "Blue bag, left")
  stow(tab, [other_peach], "Blue bag, middle")
}

pub fn walk_perfectly(tab: BrowserTab) {
  pack_well(tab)
  hang(tab, "red", "right elbow")
  hang(tab, "blue", "left finger")
  tab.click("Go!")
  tab.click("Skip")
}

// Ends with the bagger's toast.
pub fn leave_out_the_baguette(tab: BrowserTab) {
  tab.click("2 Peach season")

  // Something small at the bottom of every column leaves no room for the baguette.
  small = [2, 3, 4, 5, 7, 8, 10, 11, 13]
  for index, id in small {
    stow(
      tab,
      [id],
      "{["Red", "Blue", "Green"][index / 3]} bag, {["left", "middle", "right"][index % 3]}",
    )
  }

  tab.click("Shove it all in")
}
