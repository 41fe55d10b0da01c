// What can be seen of the packing screen, without scrolling.
import test_tabs { BrowserTab, css, open_tab }

import ../boxes { bottom, is_inside, window_of }
import ../playing { enter_number, hang, strip_text, take_hints }
import ../rules/bag { Color }
import ../rules/classics { Classic }
import ../rules/errands { Errand }
import ../rules/fresh { Fresh }
import ../rules/helpers { shoved }
import ../rules/shopper

with test_tabs

// The things in the trunk, the bags with their weights and Ties, the hooks and the strip are all
// inside the window, and none lies over another.
fn expect_laid_out(tab: BrowserTab, width: Int, height: Int, things: Int, bags: Int) {
  parts = tab.bounding_boxes(css(".briefing, .trunk li, .plate, .open-bag, .picture, footer"))
  expect parts.size == things + bags + 4
  for index, part in parts {
    expect is_inside(part, window_of(width, height))
    expect not parts[..index].any(other => other.overlaps(part))
  }

  (tags, open_bags) = (tab.bounding_boxes(css(".tie")), tab.bounding_boxes(css(".open-bag")))
  expect tags.size == bags
  for index, tag in tags {
    bag = open_bags[index]
    expect is_inside(tag, bag) and bottom(tag) < bottom(bag)
  }

  expect tab.bounding_boxes(css(".picture .gauge")).size == 6
  for label in ["Hint", "Go!"] { expect bottom(tab.bounding_box(label)) <= F64(height) }
}

// Nothing was made to fit by cutting it off, by making it scroll or by shrinking it out of sight.
fn expect_whole_and_readable(tab: BrowserTab, height: Int) {
  expect bottom(tab.bounding_box(css("main"))) <= F64(height)
  expect not tab.overflows_horizontally(css("html, .trunk ul, .open-bag p, .tie, .gauge"))
  expect bottom(tab.bounding_box(css(".picture"))) <= bottom(tab.bounding_box(css("#porter")))
  expect tab.bounding_boxes(css(".open-bag")).all(bag => bag.width >= 110.0)

  // A line of 11-pixel type is 12 pixels high or more.
  words = css(".route span, .trunk b, .open-bag b, .open-bag small, .gauge > span:last-child")
  expect tab.bounding_boxes(words).all(line => line.height >= 12.0)
}

// The two least windows, then taller ones in steps, since the trunk's rows wrap as it grows.
const windows: List<(Int, Int)> = [
  (1366, 625), (1280, 720), (1366, 655), (1440, 685), (1536, 745), (1366, 768), (1280, 800),
  (1680, 840), (1280, 1024), (2560, 1300),
]

fn expect_fit_in_every_window(tab: BrowserTab, things: Int, bags: Int) {
  for (width, height) in windows {
    tab.resize(width, height)
    expect_laid_out(tab, width, height, things, bags)
    expect_whole_and_readable(tab, height)
  }
}

// Ties every bag that has anything in it, and returns how many things are left in the trunk.
fn shove_in_and_tie(tab: BrowserTab, errand: Errand) -> Int {
  packing = shoved(errand)
  tab.click("Shove it all in")
  used = packing.bags.filter(bag => not bag.contents.is_empty())
  for bag in used { tab.click("Tie the {bag.color.name} bag") }

  expect tab.count(css(".shelf .knot")) == used.size
  packing.trunk().size
}

test "a laptop shows all of the big shop, before and after it's shoved in" {
  (width, height) = each((1366, 625), (1280, 720))
  tab = open_tab("/")
  tab.resize(width, height)
  tab.click("6 The big shop")
  expect_laid_out(tab, width, height, 25, 6)
  tab.click("Shove it all in")
  expect_laid_out(tab, width, height, 0, 6)
}

test "a laptop shows all of the big shop and the first twenty large errands, shoved in and tied" {
  set_time_limit(5m)
  number = each(0..=20)
  errand = if number == 0 {
    Classic.big_shop.errand()
  } else {
    shopper.make(Fresh { size: :large, number })
  }

  tab = open_tab(if number == 0 { "/" } else { "/?errand=large-{number}" })
  if number == 0 { tab.click("6 The big shop") }
  left_over = shove_in_and_tie(tab, errand)
  for (width, height) in windows[..2] {
    tab.resize(width, height)
    expect_laid_out(tab, width, height, left_over, errand.way.bags.size)
    expect_whole_and_readable(tab, height)
  }
}

test "a laptop has room for what a hint says of the knots that it untied" {
  set_time_limit(120s)
  tab = open_tab("/")
  tab.click("6 The big shop")
  expect shove_in_and_tie(tab, Classic.big_shop.errand()) == 0
  take_hints(tab, 1)
  expect strip_text(tab).contains("That meant untying")
  expect_fit_in_every_window(tab, tab.count(css(".trunk li:not(.gone)")), 6)
}

fn expect_fit_before_and_after(tab: BrowserTab, errand: Errand, pack_it_all: fn()) {
  expect_fit_in_every_window(tab, errand.shopping().size, errand.way.bags.size)

  // The words are at their longest with a best score, a lesson, and a hook that bears every bag.
  pack_it_all()
  for color in Color.all[..errand.way.bags.size] { hang(tab, color.name, "right shoulder") }
  for label in ["Go!", "Skip", "What went wrong?", "Repack"] { tab.click(label) }
  expect strip_text(tab).contains("Last time:") and tab.has_text(css(".badge"), "Best:")
  expect_fit_in_every_window(tab, 0, errand.way.bags.size)
}

test "each of the six fits a laptop's window, and any larger one" {
  set_time_limit(180s)
  classic = Classic.all[each(0..6)]
  tab = open_tab("/")
  tab.click("{Int(classic) + 1} {classic.title}")
  expect_fit_before_and_after(tab, classic.errand(), () => tab.click("Shove it all in"))
}

test "a laptop shows all of the first twenty large errands" {
  set_time_limit(180s)
  (width, height) = each((1366, 625), (1280, 720))
  tab = open_tab("/?errand=large-1")
  tab.resize(width, height)
  for number in 1..=20 {
    errand = shopper.make(Fresh { size: :large, number })
    expect tab.is_visible(errand.title())
    expect_laid_out(tab, width, height, errand.shopping().size, errand.way.bags.size)
    expect_whole_and_readable(tab, height)
    tab.click("Another")
  }
}

// Of all the errands, the first two come nearest to a third row in the trunk, and the third has the
// tallest rows. The last two have the longest route, and one of them a long title too.
test "the fresh errands that need the most room fit a laptop's window, and any larger one" {
  set_time_limit(5m)
  name = each("large-3145", "large-78", "medium-9897", "large-8042", "medium-9403")
  tab = open_tab("/?errand={name}")
  errand = Errand.from_name(name) else panic("no such errand")

  // The bagger may leave some of a fresh errand in the trunk.
  expect_fit_before_and_after(tab, errand, () => take_hints(tab, errand.way.bags.size))
}

test "a phone reaches More's controls and Hint, without scrolling sideways" {
  width = each(390, 360)
  tab = open_tab("/?errand=medium-9403")
  tab.resize(width, 700)
  enter_number(tab, "abc")
  expect tab.count(css(".chooser p")) == 1 and not tab.overflows_horizontally(css("html"))
  boxes = [css("[role=tab]:last-child"), "Size", "Number", "Another", "Copy link", "Hint"].map(
    target => tab.bounding_box(target)
  )
  for index, box in boxes {
    expect is_inside(box, window_of(width, 700))
    expect not boxes[..index].any(other => other.overlaps(box))
  }

  // The strip's buttons are still in one row.
  expect tab.bounding_box("Go!").y < bottom(tab.bounding_box("Undo"))
}
