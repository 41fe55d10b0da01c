import random
import test_tabs { BoundingBox, BrowserTab, css, open_tab, wait }

import ../boxes { is_inside, window_of }
import ../playing {
  can, carry_to, eggs, grab, hang, hooks, leave_out_the_baguette, milk, open_by_touch, peach, stow,
}

with test_tabs

// These ids are from The big shop.
const baguette = 7
const berries = 10

test "things and bags can be dragged there and back" {
  tab = open_tab("/")
  grab(tab, css("#loose-{peach}"))
  carry_to(tab, css("#bag-red"), 30.0, 100.0)
  expect tab.count(css(".dragged")) == 1 and tab.count(css(".preview")) == 1
  tab.pointer_up()
  stow(tab, [can], "Red bag, left")
  expect tab.name_of(css("#stowed-{peach}")).ends_with("under 0.8 kg.")
  tab.drag(css("#stowed-{can}"), css(".trunk"))
  expect tab.is_visible("Red, 0.15 kg")

  grab(tab, "Lift the red bag")
  for x in [100.0, 350.0] { carry_to(tab, css(".picture"), x, 200.0) }

  tab.pointer_up()
  expect hooks(tab)[0] == "right elbow"
  tab.drag("Red bag, on the right elbow", css(".trunk"))
  expect hooks(tab)[0] == "not hung"
}

test "a drag that's canceled, or let go nowhere, changes nothing" {
  tab = open_tab("/")
  grab(tab, css("#loose-{milk}"))
  carry_to(tab, css("#bag-red"), 30.0, 100.0)
  expect tab.count(css(".dragged")) == 1 and tab.count(css(".preview")) == 1
  if each(true, false) { tab.press("escape") } else { tab.point_at(css("h1"), 5.0, 5.0) }
  tab.pointer_up()
  expect tab.is_visible("9 TO PACK") and tab.is_disabled("Undo")
  expect tab.count(css(".dragged, .column")) == 0
}

test "a drop where there's no room says so" {
  tab = open_tab("/")
  stow(tab, [eggs, can], "Red bag, middle")
  tab.drag(css("#loose-{milk}"), css("#bag-red"))
  expect tab.is_visible("There's no room for the milk there.") and tab.is_visible("7 TO PACK")
  expect tab.count(css(".dragged, .column")) == 0
}

// Presses Tab until the focus comes to a control, and then Enter.
fn tab_to(tab: BrowserTab, target: Str, key: Str) {
  for _ in 0..12 {
    if tab.is_focused(target) { return tab.press("enter") }
    tab.press(key)
  }

  panic("{key} never reached {target}")
}

// Each kind of thing, to each kind of place that takes it.
test "whatever a drag can do, the keyboard can" {
  set_time_limit(120s)
  (thing, area, place, key) = each(
    (css("#loose-{can}"), css("#bag-blue"), "Blue bag, middle", "tab"),
    (css("#stowed-{milk}"), css("#bag-blue"), "Blue bag, middle", "tab"),
    (css("#stowed-{milk}"), css(".trunk"), "Back in the trunk", "shift+tab"),
    (css("#handle-blue"), css(".grab"), "Hang it on the left elbow", "tab"),
    (css("#handle-red"), css(".trunk"), "Back in the car", "shift+tab"),
  )
  tab = open_tab("/")
  stow(tab, [milk], "Red bag, left")
  hang(tab, "red", "left elbow")
  before = tab.screen()
  tab.drag(thing, area)
  dragged = tab.screen()
  expect dragged != before

  tab.click("Undo")
  tab.press_in(thing, "enter")
  tab_to(tab, place, key)
  expect tab.screen() == dragged
}

fn open_big_shop(width: Int, height: Int) -> BrowserTab {
  tab = open_tab("/")
  tab.resize(width, height)
  tab.click("6 The big shop")
  tab
}

test "a thing that's let go over the strip stays in the trunk" {
  tab = open_big_shop(390, 700)
  grab(tab, css("#loose-{baguette}"))
  carry_to(tab, css("footer"), 30.0, 80.0)
  expect tab.count(css(".dragged")) == 1
  previews = tab.count(css(".preview"))
  tab.pointer_up()
  expect tab.is_visible("25 TO PACK") and tab.count(css(".stowed")) == 0 and tab.is_disabled("Undo")
  expect previews == 0
}

test "a bag that's let go over the strip stays on its hook" {
  tab = open_big_shop(390, 700)
  tab.click("Shove it all in")
  grab(tab, "Lift the red bag")
  carry_to(tab, css("footer"), 30.0, 80.0)
  expect tab.count(css(".dragged")) == 1
  tab.pointer_up()
  expect hooks(tab)[0] == "left finger"
}

test "a finger's drag shows a place over a bag, and none over the strip" {
  tab = open_by_touch("/", 390, 700)
  tab.tap("6 The big shop")
  tab.finger_down(css("#loose-{baguette}"), 20.0, 40.0)
  wait(1s)
  tab.finger_move(css("#bag-red"), 50.0, 70.0)
  expect tab.count(css(".preview")) == 1
  tab.finger_move(css("footer"), 30.0, 80.0)
  expect tab.count(css(".dragged")) == 1 and tab.count(css(".preview")) == 0
  tab.finger_up()
  expect tab.is_visible("25 TO PACK") and tab.is_disabled("Undo")
}

fn strip_top(tab: BrowserTab) -> F64 { tab.bounding_box(css("footer")).y }

// Takes the pointer to a point of the window, without scrolling.
fn move_to(tab: BrowserTab, x: F64, y: F64) {
  strip = tab.bounding_box(css("footer"))
  tab.point_at(css("footer"), x - strip.x, y - strip.y)
}

// Each kind of thing is let go at points of a place that takes it, with the page scrolled so that
// the place lies across the strip, or across the top or the bottom of the window. A test's pointer
// can't leave the window, so the points are from the part that's inside.
test "a drop counts just where the player can see, and what it moved is then in sight" {
  set_time_limit(180s)
  (width, height) = each((390, 500), (1000, 320))
  (thing, place, landing) = each(
    (css("#loose-{baguette}"), css("#bag-orange"), css("#bag-orange .inside")),
    (css("#stowed-{berries}"), css(".trunk"), css("#loose-{berries}")),
    (css("#handle-blue"), css("#hook-right-elbow"), "Blue bag, on the right elbow"),
    (css("#handle-red"), css(".trunk"), css("#bag-red .inside")),
  )
  tab = open_big_shop(1280, 800)
  stow(tab, [berries], "Red bag, left")
  hang(tab, "red", "left elbow")
  tab.resize(width, height)
  before = tab.screen()

  var rng = random.new(1), moves = 0, refusals = 0
  for round in 0..9 {
    grab(tab, thing)
    move_to(tab, 2.0, 2.0)
    edge = [strip_top(tab), 0.0, F64(height)][round % 3]
    unscrolled = tab.bounding_box(place)
    tab.scroll_by(css("footer"), 0.0, unscrolled.y + unscrolled.height / 2.0 - edge)
    box = tab.bounding_box(place)
    (top, bottom) = (max(box.y, 0.0), min(box.y + box.height, F64(height)))
    y = top + (bottom - top) * (F64(round / 3) + 0.1 + 0.8 * rng.float()) / 3.0
    move_to(tab, box.x + box.width * (0.1 + 0.8 * rng.float()), y)
    can_be_seen = y < strip_top(tab)
    if not can_be_seen { expect tab.count(css(".preview, .aimed")) == 0 }
    tab.pointer_up()

    expect (tab.screen() != before) == can_be_seen
    if can_be_seen {
      moves += 1
      above_strip = BoundingBox { ..window_of(width, height), height: strip_top(tab) }
      expect is_inside(tab.bounding_box(landing), above_strip, is_scrolled: true)
      tab.click("Undo")
    } else {
      refusals += 1
    }
  }

  expect moves > 0 and refusals > 0
}

test "a thing that's let go over a toast doesn't reach the bag behind it" {
  set_time_limit(120s)
  tab = open_tab("/")
  leave_out_the_baguette(tab)
  tab.resize(390, 700)
  (toast, bag) = (tab.bounding_box(css(".toast")), tab.bounding_box(css("#bag-blue")))
  (x, y) = (bag.x + bag.width / 2.0, toast.y + toast.height / 2.0)
  expect toast.x < x < toast.x + toast.width and bag.y < y < strip_top(tab)

  // The bag would answer the baguette by saying that it has no room.
  before = tab.screen()
  grab(tab, css("#loose-0"))
  move_to(tab, x, y)
  expect tab.count(css(".dragged")) == 1
  tab.pointer_up()
  expect tab.screen() == before
}
