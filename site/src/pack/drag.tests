import test_tabs { BrowserTab, css, open_tab }

import ../playing { can, eggs, hang, milk, peach, stow }

with test_tabs

// One of the two in The big shop.
const baguette = 7

fn lift(tab: BrowserTab, id: Int) {
  tab.point_at(css("#loose-{id}"), 20.0, 20.0)
  tab.pointer_down()
  tab.point_at(css("#bag-red"), 40.0, 100.0)
  tab.point_at(css("#bag-red"), 30.0, 100.0)
  expect tab.count(css(".dragged")) == 1 and tab.count(css(".preview")) == 1
}

test "things and bags can be dragged there and back" {
  tab = open_tab("/")
  lift(tab, peach)
  tab.pointer_up()
  stow(tab, [can], "Red bag, left")
  expect tab.name_of(css("#stowed-{peach}")).ends_with("under 0.8 kg.")
  tab.drag(css("#stowed-{can}"), css(".trunk"))
  expect tab.is_visible("Red, 0.15 kg")

  tab.hover("Lift the red bag")
  tab.pointer_down()
  tab.point_at(css(".picture"), 100.0, 200.0)
  tab.point_at(css(".picture"), 350.0, 200.0)
  tab.pointer_up()
  expect tab.texts(css("#bag-red small")) == ["right elbow"]
  tab.drag("Red bag, on the right elbow", css(".trunk"))
  expect tab.texts(css("#bag-red small")) == ["not hung"]
}

test "a drag that's canceled, or let go nowhere, changes nothing" {
  tab = open_tab("/")
  lift(tab, milk)
  if each(true, false) { tab.press("escape") } else { tab.point_at(css("h1"), 5.0, 5.0) }
  tab.pointer_up()
  expect tab.is_visible("9 TO PACK") and tab.is_disabled("Undo")
  expect tab.count(css(".dragged, .column")) == 0
}

test "a drop where there's no room says so" {
  tab = open_tab("/")
  stow(tab, [eggs, can], "Red bag, middle")
  tab.drag(css("#loose-{milk}"), css("#bag-red"))
  expect tab.is_visible("There's no room for the milk there.") and tab.is_visible("7 TO PACK")
  expect tab.count(css(".dragged, .column")) == 0
}

// Presses Tab until the focus comes to a control, and then Enter.
fn tab_to(tab: BrowserTab, target: Str, key: Str) {
  for _ in 0..12 {
    if tab.is_focused(target) { return tab.press("enter") }
    tab.press(key)
  }

  panic("{key} never reached {target}")
}

// Each kind of thing, to each kind of place that takes it.
test "whatever a drag can do, the keyboard can" {
  set_time_limit(120s)
  (thing, area, place, key) = each(
    (css("#loose-{can}"), css("#bag-blue"), "Blue bag, middle", "tab"),
    (css("#stowed-{milk}"), css("#bag-blue"), "Blue bag, middle", "tab"),
    (css("#stowed-{milk}"), css(".trunk"), "Back in the trunk", "shift+tab"),
    (css("#handle-blue"), css(".grab"), "Hang it on the left elbow", "tab"),
    (css("#handle-red"), css(".trunk"), "Back in the car", "shift+tab"),
  )
  tab = open_tab("/")
  stow(tab, [milk], "Red bag, left")
  hang(tab, "red", "left elbow")
  before = tab.screen()
  tab.drag(thing, area)
  dragged = tab.screen()
  expect dragged != before

  tab.click("Undo")
  tab.press_in(thing, "enter")
  tab_to(tab, place, key)
  expect tab.screen() == dragged
}

fn open_big_shop(width: Int, height: Int) -> BrowserTab {
  tab = open_tab("/")
  tab.resize(width, height)
  tab.click("6 The big shop")
  tab
}

fn drag_to_strip(tab: BrowserTab, thing: Str) {
  tab.hover(thing)
  tab.pointer_down()
  tab.point_at(css("footer"), 50.0, 80.0)
  tab.point_at(css("footer"), 30.0, 80.0)
  expect tab.count(css(".dragged")) == 1
}

test "a thing that's let go over the strip stays in the trunk" {
  tab = open_big_shop(390, 700)
  drag_to_strip(tab, css("#loose-{baguette}"))
  previews = tab.count(css(".preview"))
  tab.pointer_up()
  expect tab.is_visible("25 TO PACK") and tab.count(css(".stowed")) == 0 and tab.is_disabled("Undo")
  expect previews == 0
}

test "a bag that's let go over the strip stays on its hook" {
  tab = open_big_shop(390, 700)
  tab.click("Shove it all in")
  drag_to_strip(tab, "Lift the red bag")
  tab.pointer_up()
  expect tab.texts(css("#bag-red small")) == ["left finger"]
}
