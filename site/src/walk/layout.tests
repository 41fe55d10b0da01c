// What can be seen of the walk and its replay, without scrolling.
import test_tabs { BoundingBox, BrowserTab, css, open_blank_tab, wait }

with test_tabs

const sideways_phones: List<(Int, Int)> = [(844, 390), (844, 340), (667, 375), (915, 412)]

fn window_of(width: Int, height: Int) -> BoundingBox {
  BoundingBox { x: 0.0, y: 0.0, width: F64(width), height: F64(height) }
}

// Scrolling stops at a whole pixel, so a part of one may be left over.
fn is_inside(inner: BoundingBox, outer: BoundingBox) -> Bool {
  inner.x > outer.x - 1.0
    and inner.y > outer.y - 1.0
    and inner.x + inner.width < outer.x + outer.width + 1.0
    and inner.y + inner.height < outer.y + outer.height + 1.0
}

fn open_by_touch(address: Str, width: Int, height: Int) -> BrowserTab {
  tab = open_blank_tab()
  tab.add_touch_screen()
  tab.resize(width, height)
  tab.visit(address)
  tab.set_frame_rate(5)
  tab
}

// The stage cuts off whatever is drawn outside it.
fn expect_on_show(tab: BrowserTab, selector: Str, window: BoundingBox) {
  stage = tab.bounding_box(css(".stage"))
  for box in tab.bounding_boxes(css(selector)) {
    expect is_inside(box, window) and is_inside(box, stage)
  }

  expect is_inside(tab.bounding_box("Skip"), window)
  expect not tab.overflows_horizontally(css("html"))
}

test "a phone on its side shows the first errand's walk, and then its replay" {
  set_time_limit(120s)
  (width, height) = sideways_phones[each(0..4)]
  (tab, window) = (open_by_touch("/", width, height), window_of(width, height))
  for label in ["Shove it all in", "Go!"] { tab.tap(label) }

  expect_on_show(tab, ".person, #carried-red, #carried-blue", window)
  for label in ["Skip", "What went wrong?"] { tab.tap(label) }

  wait(3s)
  expect tab.has_text(
    css(".caption"),
    "The peach gave way under 1.8 kg from the eggs, the can and the bread.",
  )
  expect_on_show(tab, "#carried-red .tote, .caption", window)
}

test "a phone on its side shows the walker and all six bags of the big shop" {
  set_time_limit(120s)
  (width, height) = sideways_phones[each(0..4)]
  tab = open_by_touch("/", width, height)
  for label in ["6 The big shop", "Shove it all in", "Go!"] { tab.tap(label) }

  expect tab.count(css("[id^=carried-]")) == 6
  expect_on_show(tab, ".person, [id^=carried-]", window_of(width, height))
}
