import test_tabs { BrowserTab, css, open_tab, wait }

import ./playing { choose, stars, title }
import ./rules/words { facts }

with test_tabs

test "More starts at Small errand 1, and Another counts on and comes round" {
  tab = open_tab("/")
  expect not tab.is_visible("Another")
  tab.click("More")
  expect title(tab) == "Small errand 1"
  tab.click("Another")
  expect title(tab) == "Small errand 2" and tab.value("Number") == "2"
  tab.type("Size", "Large")
  expect title(tab) == "Large errand 2"
  choose(tab, "Large", " 9999 ")
  expect title(tab) == "Large errand 9999"
  tab.click("Another")
  expect title(tab) == "Large errand 1"
}

test "any other entry is refused, with the range" {
  refusal = "The number must be from 1 to 9999, and whole."
  tab = open_tab("/")
  choose(tab, "Medium", "7")
  stored = tab.stored(:local, "progress")
  for entry in ["0", "10000", "2.5", "abc", "", "-3"] {
    wait(7s)
    tab.type("Number", entry)
    expect not tab.is_visible(refusal)
    tab.press("enter")
    expect tab.is_visible(refusal) and tab.stored(:local, "progress") == stored
    expect title(tab) == "Medium errand 7" and tab.value("Number") == "7"
  }

  tab.click("Another")
  expect title(tab) == "Medium errand 8" and not tab.is_visible(refusal)
}

test "More reopens the last fresh errand, after a reload or one that another tab played" {
  tab = open_tab("/")
  choose(tab, "Medium", "42")
  tab.reload()
  expect title(tab) == "Medium errand 42"
  tab.click("2 Peach season")
  tab.reload()
  expect title(tab) == "Peach season"
  tab.click("More")
  expect title(tab) == "Medium errand 42"
  tab.click("2 Peach season")
  choose(open_tab("/"), "Large", "5")
  tab.click("More")
  expect title(tab) == "Large errand 5"
}

// The page is JavaScript and this test is native code, so they could disagree.
test "the page makes the same errands as the rules' tests do" {
  set_time_limit(120s)
  tab = open_tab("/")
  for size in Haul.all {
    for number in [1, 2174, 9999] {
      choose(tab, size.label, "{number}")
      errand = shopper.make(Fresh { size, number })
      expect tab.count(css(".trunk li")) == errand.shopping().size
      expect errand.shopping().all(item => tab.name_of(css("#loose-{item.id}")) == facts(item.kind))
      expect tab.count(css(".open-bag")) == errand.way.bags.size
      signs = tab.texts(css(".route b"))
      expect signs.size == errand.legs.size
      for index, leg in errand.legs { expect signs[index].starts_with(leg.ground.label) }
    }
  }
}

test "each fresh errand keeps its own packing, Undo, best score and star" {
  set_time_limit(120s)
  tab = open_tab("/")
  for label in ["More", "Hint", "Take the hint", "Hint", "Hint", "Go!", "Skip"] { tab.click(label) }

  expect stars(tab) == ["☆ Done with hints"]
  tab.click("Next errand")
  expect title(tab) == "Small errand 2" and stars(tab) == [] and tab.is_disabled("Undo")
  choose(tab, "Medium", "1")
  expect tab.is_disabled("Unpack") and stars(tab) == []
  tab.type("Size", "Small")
  things = shopper.make(Fresh {}).shopping().size
  expect tab.is_visible("ALL PACKED") and tab.is_visible("Best: {things} of {things}")
  tab.click("Undo")
  expect not tab.is_visible("ALL PACKED")
  tab.click("1 Just a few things")
  tab.reload()
  expect stars(tab) == ["☆ Done with hints"] and tab.count(css("[role=tab]:last-child .star")) == 1
}
