// What can be seen of the packing screen, without scrolling.
import test_tabs { BoundingBox, BrowserTab, css, open_tab }

with test_tabs

fn right(box: BoundingBox) -> F64 { box.x + box.width }
fn bottom(box: BoundingBox) -> F64 { box.y + box.height }

// The things in the trunk, the bags with their weights, the hooks and the strip are all inside the
// window, and none lies over another.
fn expect_in_view(tab: BrowserTab, width: Int, height: Int, things: Int, bags: Int) {
  parts = tab.bounding_boxes(css(".briefing, .trunk li, .plate, .open-bag, .picture, footer"))
  expect parts.size == things + bags + 4
  for index, part in parts {
    expect part.x >= 0.0 and right(part) <= F64(width)
    expect part.y >= 0.0 and bottom(part) <= F64(height)
    expect not parts[..index].any(other => other.overlaps(part))
  }

  expect tab.bounding_boxes(css(".picture .gauge")).size == 6
  expect bottom(tab.bounding_box("Go!")) <= F64(height)
}

test "a laptop shows all of the first errand" {
  tab = open_tab("/")
  tab.resize(1366, 625)
  expect_in_view(tab, 1366, 625, 9, 2)
}

test "a laptop shows all of the big shop, before and after it's shoved in" {
  (width, height) = each((1366, 625), (1280, 720))
  tab = open_tab("/")
  tab.resize(width, height)
  tab.click("6 The big shop")
  expect_in_view(tab, width, height, 25, 6)
  tab.click("Shove it all in")
  expect_in_view(tab, width, height, 0, 6)
}
