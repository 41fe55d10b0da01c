// What can be seen of the packing screen, without scrolling.
import test_tabs { BoundingBox, BrowserTab, css, open_tab }

import ../playing { hang }
import ../rules/bag { Color }
import ../rules/classics { Classic }

with test_tabs

fn right(box: BoundingBox) -> F64 { box.x + box.width }
fn bottom(box: BoundingBox) -> F64 { box.y + box.height }

// The things in the trunk, the bags with their weights, the hooks and the strip are all inside the
// window, and none lies over another.
fn expect_in_view(tab: BrowserTab, width: Int, height: Int, things: Int, bags: Int) {
  parts = tab.bounding_boxes(css(".briefing, .trunk li, .plate, .open-bag, .picture, footer"))
  expect parts.size == things + bags + 4
  for index, part in parts {
    expect part.x >= 0.0 and right(part) <= F64(width)
    expect part.y >= 0.0 and bottom(part) <= F64(height)
    expect not parts[..index].any(other => other.overlaps(part))
  }

  expect tab.bounding_boxes(css(".picture .gauge")).size == 6
  expect bottom(tab.bounding_box("Go!")) <= F64(height)
}

// Nothing was made to fit by cutting it off, by making it scroll or by shrinking it out of sight.
fn expect_whole_and_readable(tab: BrowserTab, height: Int) {
  expect bottom(tab.bounding_box(css("main"))) <= F64(height)
  expect not tab.overflows_horizontally(css("html, .trunk ul, .open-bag p, .gauge"))
  expect bottom(tab.bounding_box(css(".picture"))) <= bottom(tab.bounding_box(css("#porter")))
  expect tab.bounding_boxes(css(".open-bag")).all(bag => bag.width >= 110.0)

  // A line of 11-pixel type is 12 pixels high or more.
  words = css(".route span, .trunk b, .open-bag b, .open-bag small, .gauge > span:last-child")
  expect tab.bounding_boxes(words).all(line => line.height >= 12.0)
}

// The two least windows, then taller ones in steps, since the trunk's rows wrap as it grows.
const windows: List<(Int, Int)> = [
  (1366, 625), (1280, 720), (1366, 655), (1440, 685), (1536, 745), (1366, 768), (1280, 800),
  (1680, 840), (1280, 1024), (2560, 1300),
]

fn expect_fit_in_every_window(tab: BrowserTab, things: Int, bags: Int) {
  for (width, height) in windows {
    tab.resize(width, height)
    expect_in_view(tab, width, height, things, bags)
    expect_whole_and_readable(tab, height)
  }
}

test "a laptop shows all of the first errand" {
  tab = open_tab("/")
  tab.resize(1366, 625)
  expect_in_view(tab, 1366, 625, 9, 2)
}

test "a laptop shows all of the big shop, before and after it's shoved in" {
  (width, height) = each((1366, 625), (1280, 720))
  tab = open_tab("/")
  tab.resize(width, height)
  tab.click("6 The big shop")
  expect_in_view(tab, width, height, 25, 6)
  tab.click("Shove it all in")
  expect_in_view(tab, width, height, 0, 6)
}

test "every errand fits a laptop's window, and any larger one" {
  set_time_limit(180s)
  classic = Classic.all[each(0..6)]
  errand = classic.errand()
  tab = open_tab("/")
  tab.click("{Int(classic) + 1} {classic.title}")
  expect_fit_in_every_window(tab, errand.shopping().size, errand.way.bags.size)

  // The words are at their longest with a best score, a lesson, and a hook that bears every bag.
  tab.click("Shove it all in")
  for color in Color.all[..errand.way.bags.size] { hang(tab, color.name, "right shoulder") }
  for label in ["Go!", "Skip", "What went wrong?", "Repack"] { tab.click(label) }
  expect tab.has_text(css(".hint"), "Last time:") and tab.has_text(css(".badge"), "Best:")
  expect_fit_in_every_window(tab, 0, errand.way.bags.size)
}
