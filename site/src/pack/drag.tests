import test_tabs { BrowserTab, css, open_tab }

import ../playing { can, eggs, milk, peach, stow }

with test_tabs

fn lift(tab: BrowserTab, id: Int) {
  tab.point_at(css("#loose-{id}"), 20.0, 20.0)
  tab.pointer_down()
  tab.point_at(css("#bag-red"), 40.0, 100.0)
  tab.point_at(css("#bag-red"), 30.0, 100.0)
  expect tab.count(css(".dragged")) == 1 and tab.count(css(".preview")) == 1
}

test "things and bags can be dragged there and back" {
  tab = open_tab("/")
  lift(tab, peach)
  tab.pointer_up()
  stow(tab, [can], "Red bag, left")
  expect tab.name_of(css("#stowed-{peach}")).ends_with("under 0.8 kg.")
  tab.drag(css("#stowed-{can}"), css(".trunk"))
  expect tab.is_visible("Red, 0.15 kg")

  tab.hover("Lift the red bag")
  tab.pointer_down()
  tab.point_at(css(".picture"), 100.0, 200.0)
  tab.point_at(css(".picture"), 350.0, 200.0)
  tab.pointer_up()
  expect tab.texts(css("#bag-red small")) == ["right elbow"]
  tab.drag("Red bag, on the right elbow", css(".trunk"))
  expect tab.texts(css("#bag-red small")) == ["not hung"]
}

test "a drag that's canceled, or let go nowhere, changes nothing" {
  tab = open_tab("/")
  lift(tab, milk)
  if each(true, false) { tab.press("escape") } else { tab.point_at(css("h1"), 5.0, 5.0) }
  tab.pointer_up()
  expect tab.is_visible("9 TO PACK") and tab.is_disabled("Undo")
  expect tab.count(css(".dragged, .column")) == 0
}

test "a drop where there's no room says so" {
  tab = open_tab("/")
  stow(tab, [eggs, can], "Red bag, middle")
  tab.drag(css("#loose-{milk}"), css("#bag-red"))
  expect tab.is_visible("There's no room for the milk there.") and tab.is_visible("7 TO PACK")
  expect tab.count(css(".dragged, .column")) == 0
}
