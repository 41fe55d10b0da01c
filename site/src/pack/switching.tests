// Nothing from one errand gets into another, whatever the player is in the middle of.
import test_tabs { BrowserTab, css, open_tab, wait }

import ../playing {
  bags, carry_to, eggs, enter_number, grab, hang, hooks, open_by_touch, stow, strip_text,
  take_hints, title, weights,
}

with test_tabs

// Each is a way for Small errand 2 to open while something of Small errand 1 is on the move.
type Switch =
  | mouse_press_leaves_number
  | click_leaves_number
  | tap_leaves_number
  | click_on_place_leaves_number
  | tap_on_place_leaves_number
  | enter_while_pressed
  | enter_while_dragged
  | enter_while_touched
  | another_while_pressed

fn switch_errands(tab: BrowserTab, switch: Switch, thing: Str, place: Str, button: Str) {
  if switch is :click_on_place_leaves_number | :tap_on_place_leaves_number { tab.click(thing) }
  is_pressed_first = switch is :enter_while_pressed | :enter_while_dragged | :another_while_pressed
  if is_pressed_first { grab(tab, thing) }
  if switch == :enter_while_dragged { tab.point_at(place, 40.0, 20.0) }
  if switch == :another_while_pressed {
    tab.press_in("Another", "enter")
  } else {
    tab.type("Number", "2")
  }

  match switch {
    :mouse_press_leaves_number => grab(tab, thing)
    :click_leaves_number => tab.click(thing)
    :tap_leaves_number => tab.tap(thing)
    :click_on_place_leaves_number => tab.click(button)
    :tap_on_place_leaves_number => tab.tap(button)
    :enter_while_pressed | :enter_while_dragged => tab.press("enter")
    :enter_while_touched => {
      tab.finger_down(thing, 15.0, 15.0)
      tab.press("enter")
      wait(1s)
      tab.finger_move(place, 20.0, 20.0)
      tab.finger_up()
    }
    :another_while_pressed => {}
  }

  // The mouse carries on to the place, wherever that now is, and lets go.
  if is_pressed_first or switch == :mouse_press_leaves_number {
    carry_to(tab, place, 20.0, 20.0)
    tab.pointer_up()
  }
}

// Leaves the errand with one thing in a hung red bag, and with steps to undo.
fn begin_packing(tab: BrowserTab) -> Text {
  stow(tab, [0], "Red bag, left")
  hang(tab, "red", "left elbow")
  tab.screen()
}

test "however the errand changes under a thing that's being moved, both errands stay as they were left" {
  set_time_limit(5m)
  (thing, place, button) = each(
    (css("#loose-1"), css("#bag-blue .inside"), "Blue bag, left"),
    (css("#stowed-0"), css(".trunk"), "Back in the trunk"),
    (css("#handle-blue"), css(".hook:last-child .gauge"), "Hang it on the right finger"),
    (css("#hung-red button"), css(".trunk"), "Back in the car"),
  )
  tab = open_by_touch("/?errand=small-2", 1280, 800)
  second = begin_packing(tab)
  enter_number(tab, "1")
  first = begin_packing(tab)
  saved = tab.stored(:local, "progress")
  for switch in Switch.all {
    switch_errands(tab, switch, thing, place, button)
    tab.hover(css("h1"))
    expect (switch, tab.screen()) == (switch, second)
    enter_number(tab, "1")
    expect tab.screen() == first and tab.stored(:local, "progress") == saved
  }
}

// The mouse's press takes the focus from Number, which makes the number count.
test "a drag that makes a number count hangs no bag in the errand that opens" {
  set_time_limit(120s)
  tab = open_tab("/?errand=large-1")
  for label in ["Shove it all in", "Unpack"] { tab.click(label) }

  enter_number(tab, "6")
  tab.type("Number", "1")
  grab(tab, "Lift the orange bag")
  carry_to(tab, css(".hook:last-child .gauge"), 20.0, 20.0)
  tab.pointer_up()
  expect title(tab) == "Large errand 1" and tab.is_visible("22 TO PACK")
  expect tab.stored(:local, "progress")?.contains("orange") == false
  tab.click("Undo")
  expect bags(tab)[..2] == ["Red, 2.55 kg", "left finger"]

  enter_number(tab, "6")
  expect hooks(tab).count(hook => hook == "not hung") == 6
}

test "a drag brings no grocery to the errand that its number opens, and goes on if that's refused" {
  set_time_limit(120s)
  paper = css(`.trunk [aria-label^="Toilet paper"]`)
  tab = open_tab("/?errand=large-1")
  tab.type("Number", "2")
  grab(tab, paper)
  carry_to(tab, css("#bag-red"), 30.0, 100.0)
  tab.pointer_up()
  expect title(tab) == "Large errand 2" and tab.is_visible("19 TO PACK") and tab.is_disabled("Undo")
  expect not strip_text(tab).contains("There's no room")

  enter_number(tab, "1")
  tab.type("Number", "0")
  grab(tab, paper)
  carry_to(tab, css("#bag-red"), 30.0, 100.0)
  tab.pointer_up()
  expect tab.is_visible("The number must be from 1 to 9999, and whole.")
  expect title(tab) == "Large errand 1" and tab.is_visible("Red, 0.4 kg")
}

const all_packed = "That's everything. There will be no second trip."

test "what a hint said is gone after a look at another errand, and what it packed isn't" {
  tab = open_tab("/")
  take_hints(tab, 1)
  expect strip_text(tab).starts_with("Hint: the red bag")
  for label in ["2 Peach season", "1 Just a few things"] { tab.click(label) }

  expect weights(tab)[0] == "Red, 2.25 kg"
  expect strip_text(tab).starts_with("Drag each thing into a bag")
}

test "a complaint doesn't follow the player to another errand, or wait for them to come back" {
  tab = open_tab("/")
  for label in ["Shove it all in", "Tie the red bag", css("#stowed-{eggs}")] { tab.click(label) }

  expect strip_text(tab) == "The red bag is tied."
  tab.click("2 Peach season")
  expect strip_text(tab).starts_with("Drag each thing into a bag")
  tab.click("1 Just a few things")
  expect strip_text(tab) == all_packed
}

test "a replay's lesson waits in its own errand, until a reload" {
  set_time_limit(120s)
  tab = open_tab("/")
  for label in ["Shove it all in", "Go!", "Skip", "What went wrong?", "Repack", "2 Peach season"] {
    tab.click(label)
  }

  expect strip_text(tab).starts_with("Drag each thing into a bag")
  tab.click("1 Just a few things")
  expect strip_text(tab)
    == "Last time: You packed the eggs, the can and the bread on top of the peach in the red bag."
  tab.reload()
  expect strip_text(tab) == all_packed
}
