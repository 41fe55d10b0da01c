// What can be seen of the walk and its replay, without scrolling.
import random
import test_tabs { BoundingBox, BrowserTab, css, wait }

import ../boxes { is_inside, window_of }
import ../playing { open_by_touch }
import ../rules/classics { Classic }
import ../rules/helpers { shoved }

with test_tabs

const sideways_phones: List<(Int, Int)> = [(844, 390), (844, 340), (667, 375), (915, 412)]

fn open_to_watch(address: Str, width: Int, height: Int) -> BrowserTab {
  tab = open_by_touch(address, width, height)
  tab.set_frame_rate(5)
  tab
}

// The stage cuts off whatever is drawn outside it.
fn expect_on_show(tab: BrowserTab, selector: Str, window: BoundingBox) {
  stage = tab.bounding_box(css(".stage"))
  for box in tab.bounding_boxes(css(selector)) {
    expect is_inside(box, window, is_scrolled: true) and is_inside(box, stage, is_scrolled: true)
  }

  expect is_inside(tab.bounding_box("Skip"), window, is_scrolled: true)
  expect not tab.overflows_horizontally(css("html"))
}

test "a phone on its side shows the first errand's walk, and then its replay" {
  set_time_limit(120s)
  (width, height) = sideways_phones[each(0..4)]
  (tab, window) = (open_to_watch("/", width, height), window_of(width, height))
  for label in ["Shove it all in", "Go!"] { tab.tap(label) }

  expect_on_show(tab, ".person, #carried-red, #carried-blue", window)
  for label in ["Skip", "What went wrong?"] { tab.tap(label) }

  wait(3s)
  expect tab.has_text(
    css(".caption"),
    "The peach gave way under 1.8 kg from the eggs, the can and the bread.",
  )
  expect_on_show(tab, "#carried-red .tote, .caption", window)
}

test "a phone on its side shows the walker and all six bags of the big shop" {
  set_time_limit(120s)
  (width, height) = sideways_phones[each(0..4)]
  tab = open_to_watch("/", width, height)
  for label in ["6 The big shop", "Shove it all in", "Go!"] { tab.tap(label) }

  expect tab.count(css("[id^=carried-]")) == 6
  expect_on_show(tab, ".person, [id^=carried-]", window_of(width, height))
}

// Each band of widths meets each band of heights. A fresh errand has the tallest masthead.
test "in any window, Go! and What went wrong? bring the whole stage and its controls into sight" {
  set_time_limit(5m)
  (narrowest, widest) = each((320, 600), (601, 900), (901, 1400))
  var rng = random.new(narrowest)
  tab = open_to_watch("/?errand=medium-20", 1280, 800)
  tab.tap("Shove it all in")
  for (lowest, tallest) in [
    (280, 360), (361, 440), (441, 520), (521, 600), (601, 700), (701, 900),
  ] {
    width = narrowest + rng.below(widest - narrowest + 1)
    height = lowest + rng.below(tallest - lowest + 1)
    tab.resize(width, height)

    // The player may have scrolled either way before pressing.
    tab.scroll_by(css("footer"), 0.0, if rng.chance(0.5) { 2000.0 } else { -2000.0 })
    tab.tap("Go!")

    // The next button may be where the last was, and a press at once would count as a double one.
    wait(1s)
    expect_on_show(tab, ".stage", window_of(width, height))
    for label in ["Skip", "What went wrong?"] { tab.tap(label) }

    wait(1s)
    expect_on_show(tab, ".stage, .caption", window_of(width, height))
    tab.tap("Repack")
  }
}

// The birthday has the cat, where the walker is highest. The picture follows the walker, so a bag
// is left behind once it has fallen.
test "a phone on its side shows the walker and every bag that's carried, from the car to the kitchen" {
  set_time_limit(5m)
  (width, height) = sideways_phones[each(0..4)]
  classic = each(Classic.few_things, Classic.birthday, Classic.big_shop)
  packing = shoved(classic.errand())
  trip = packing.walk(classic.errand().route()) else panic("not ready")
  tab = open_to_watch("/", width, height)
  for label in ["{Int(classic) + 1} {classic.title}", "Shove it all in", "Go!"] { tab.tap(label) }

  stage = tab.bounding_box(css(".stage"))
  for step, frame in trip.frames {
    is_last = step == trip.route.size
    tab.type("Steps from the car", if is_last { "{step + 1}" } else { "{step}.5" })
    carried = packing.bags.filter(bag => frame.body.carries(bag.color))
    parts = carried.map(bag => "#carried-{bag.color.name}") + [".person"]
    expect_on_show(tab, parts.join(", "), window_of(width, height))
    expect tab.bounding_box(css(".stage")) == stage
  }
}
