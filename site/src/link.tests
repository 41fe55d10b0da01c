import test_tabs { BrowserTab, css, open_tab }

import ./playing { choose, stow, title }

with test_tabs

fn shopping_and_route(tab: BrowserTab) -> List<Text> { tab.texts(css(".trunk li, .route li")) }

test "a link opens its errand for anyone, with their own packing" {
  set_time_limit(120s)
  tab = open_tab("/")
  choose(tab, "Medium", "42")
  (given, things) = (shopping_and_route(tab), tab.count(css(".trunk li")))
  stow(tab, [0], "Red bag, left")
  tab.click("Copy link")
  expect tab.is_visible("Copied the link to Medium errand 42.")
  link = tab.copied() else panic("nothing was copied")
  expect link.starts_with("http") and link.ends_with("/?errand=medium-42")

  friend = open_tab("/?errand=medium-42", browser: "friend")
  expect title(friend) == "Medium errand 42" and shopping_and_route(friend) == given
  expect friend.count(css(".open-bag")) == 4 and friend.is_visible("{things} TO PACK")
  for label in ["2 Peach season", "More"] { friend.click(label) }
  expect title(friend) == "Medium errand 42"

  tab.click("2 Peach season")
  tab.visit("/?errand=medium-42")
  expect title(tab) == "Medium errand 42" and tab.is_visible("{things - 1} TO PACK")
  tab.visit("/?errand=medium-10000")
  expect tab.has_text(css(".toast"), "There's no such errand.")
  expect title(tab) == "Medium errand 42" and tab.is_visible("{things - 1} TO PACK")
}

test "an impossible address says so, opens the last errand played and saves nothing" {
  set_time_limit(120s)
  tab = open_tab("/")
  for label in each<List<Text>>([], ["More", "3 The birthday"], ["More", "Another"]) {
    tab.click(label)
  }

  (last_played, stored) = (title(tab), tab.stored(:local, "progress"))
  for name in ["medium-10000", "small-0", "huge-1", "large-2.5", "large", ""] {
    tab.visit("/?errand={name}")
    expect tab.has_text(css(".toast"), "There's no such errand.")
    expect title(tab) == last_played and tab.stored(:local, "progress") == stored
  }
}

test "a reload stays where the player has gone since opening a link" {
  tab = open_tab("/?errand=large-7")
  tab.click("Another")
  expect tab.address() == "/?errand=large-8" and tab.is_focused("Another")
  tab.reload()
  expect title(tab) == "Large errand 8"
  tab.click("2 Peach season")
  tab.reload()
  expect title(tab) == "Peach season" and tab.address() == "/"
}

test "a link's number may have zeros in front, which the address then loses" {
  tab = open_tab("/?errand=medium-0042")
  expect title(tab) == "Medium errand 42" and tab.address() == "/?errand=medium-42"
}
