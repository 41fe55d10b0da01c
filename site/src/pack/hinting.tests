import test_tabs { BrowserTab, css, open_tab }

import ../playing { hang, milk, pack_well, stow }

with test_tabs

fn bags(tab: BrowserTab) -> List<Text> { tab.texts(css(".open-bag b, .open-bag small")) }

const is_home = "This packing already gets everything home. Press Go!"

test "each hint packs and hangs one bag, says so, and is one step of Undo" {
  tab = open_tab("/")
  stow(tab, [milk], "Red bag, left")
  tab.click("Hint")
  expect tab.texts(css(".hint")) == ["Hint: the red bag is packed, and hangs on the right elbow."]
  expect bags(tab) == ["Red, 2.25 kg", "right elbow", "Blue, 0 kg", "not hung"]
  tab.click("Hint")
  expect tab.texts(css(".hint")) == ["Hint: the blue bag is packed, and hangs on the left finger."]
  expect bags(tab) == ["Red, 2.25 kg", "right elbow", "Blue, 3.9 kg", "left finger"]
  tab.click("Hint")
  expect tab.is_visible(is_home)
  for _ in 0..2 { tab.click("Undo") }

  expect bags(tab) == ["Red, 1 kg", "not hung", "Blue, 0 kg", "not hung"]
  expect tab.has_text(css(".hint"), "Drag each thing into a bag")
}

test "a packing that gets home by another way is left alone" {
  tab = open_tab("/")
  pack_well(tab)
  hang(tab, "red", "left elbow")
  hang(tab, "blue", "right finger")
  before = tab.stored(:local, "progress")

  // Something is in the hand, whose label would otherwise hide the answer.
  tab.click("Lift the red bag")
  tab.click("Hint")
  expect tab.is_visible(is_home) and tab.stored(:local, "progress") == before
}
