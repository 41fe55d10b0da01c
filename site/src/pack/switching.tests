// Nothing from one errand gets into another, whatever the player is in the middle of.
import test_tabs { BrowserTab, css, wait }

import ../playing { enter_number, hang, open_by_touch, stow }

with test_tabs

// Each is a way for Small errand 2 to open while something of Small errand 1 is on the move.
type Switch =
  | mouse_press_leaves_number
  | click_leaves_number
  | tap_leaves_number
  | click_on_place_leaves_number
  | tap_on_place_leaves_number
  | enter_while_pressed
  | enter_while_dragged
  | enter_while_touched
  | another_while_pressed

// Carries on to the place, wherever that now is, and lets go.
fn finish_drag(tab: BrowserTab, place: Str) {
  for x in [30.0, 20.0] { tab.point_at(place, x, 20.0) }

  tab.pointer_up()
}

fn switch_errands(tab: BrowserTab, switch: Switch, thing: Str, place: Str, button: Str) {
  if switch is :click_on_place_leaves_number | :tap_on_place_leaves_number { tab.click(thing) }
  if switch is :enter_while_pressed | :enter_while_dragged | :another_while_pressed {
    tab.hover(thing)
    tab.pointer_down()
  }

  if switch == :enter_while_dragged { tab.point_at(place, 40.0, 20.0) }
  if switch == :another_while_pressed {
    tab.press_in("Another", "enter")
  } else {
    tab.type("Number", "2")
  }

  match switch {
    :mouse_press_leaves_number => {
      tab.hover(thing)
      tab.pointer_down()
      finish_drag(tab, place)
    }
    :click_leaves_number => tab.click(thing)
    :tap_leaves_number => tab.tap(thing)
    :click_on_place_leaves_number => tab.click(button)
    :tap_on_place_leaves_number => tab.tap(button)
    :enter_while_pressed | :enter_while_dragged => {
      tab.press("enter")
      finish_drag(tab, place)
    }
    :enter_while_touched => {
      tab.finger_down(thing, 15.0, 15.0)
      tab.press("enter")
      wait(1s)
      tab.finger_move(place, 20.0, 20.0)
      tab.finger_up()
    }
    :another_while_pressed => finish_drag(tab, place)
  }
}

// Leaves the errand with one thing in a hung red bag, and with steps to undo.
fn begin_packing(tab: BrowserTab) -> Text {
  stow(tab, [0], "Red bag, left")
  hang(tab, "red", "left elbow")
  tab.screen()
}

test "however the errand changes under a thing that's being moved, both errands stay as they were left" {
  set_time_limit(5m)
  (thing, place, button) = each(
    (css("#loose-1"), css("#bag-blue .inside"), "Blue bag, left"),
    (css("#stowed-0"), css(".trunk"), "Back in the trunk"),
    (css("#handle-blue"), css(".hook:last-child .gauge"), "Hang it on the right finger"),
    (css("#hung-red button"), css(".trunk"), "Back in the car"),
  )
  tab = open_by_touch("/?errand=small-2", 1280, 800)
  second = begin_packing(tab)
  enter_number(tab, "1")
  first = begin_packing(tab)
  saved = tab.stored(:local, "progress")
  for switch in Switch.all {
    switch_errands(tab, switch, thing, place, button)
    tab.hover(css("h1"))
    expect (switch, tab.screen()) == (switch, second)
    enter_number(tab, "1")
    expect tab.screen() == first and tab.stored(:local, "progress") == saved
  }
}
