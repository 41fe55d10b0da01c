import test_tabs { BrowserTab, css, open_tab }

import ../playing { can, eggs, other_can, peach, stow }

with test_tabs

fn signs(tab: BrowserTab) -> List<Side> {
  Side.all.filter(side => tab.texts(css(".more.{side.name}")) == ["More"])
}

test "on a phone, the trunk has a sign on whichever side has more" {
  tab = open_tab("/")
  tab.resize(390, 700)
  tab.click("6 The big shop")
  expect signs(tab) == [:right]
  tab.scroll_by(css(".trunk ul"), 300.0, 0.0)
  expect signs(tab) == [:left, :right]
  expect not tab.bounding_boxes(css(".more"))
    .any(sign => tab.bounding_boxes(css(".trunk ul, .plate")).any(other => other.overlaps(sign)))
  tab.scroll_by(css(".trunk ul"), 2000.0, 0.0)
  expect signs(tab) == [:left]
  tab.click("Shove it all in")
  expect signs(tab) == []
  tab.click("Undo")
  expect signs(tab) == [:right]
}

test "the signs follow the window's width, and go once the rest fits" {
  tab = open_tab("/")
  expect signs(tab) == []
  tab.resize(390, 700)
  expect signs(tab) == [:right]
  tab.resize(700, 390)
  expect signs(tab) == []
  tab.resize(390, 700)
  stow(tab, [can, other_can], "Red bag, left")
  expect signs(tab) == [:right]
  stow(tab, [eggs, peach], "Blue bag, left")
  expect signs(tab) == []
}
