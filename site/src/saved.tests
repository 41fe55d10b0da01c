import test_tabs { css, open_blank_tab, open_tab }

import ./playing {
  bags, can, hang, hooks, milk, potatoes, stars, stow, title, walk_perfectly, weights,
}

with test_tabs

test "each errand keeps its packing, through a reload and an Undo" {
  tab = open_tab("/")
  for label in ["Shove it all in", "2 Peach season"] { tab.click(label) }
  expect tab.is_disabled("Undo")
  for label in ["Shove it all in", "Undo"] { tab.click(label) }

  tab.reload()
  expect tab.is_visible("17 TO PACK")
  tab.click("1 Just a few things")
  expect weights(tab) == ["Red, 1.95 kg", "Blue, 4.2 kg"]
  expect hooks(tab) == ["left finger", "right finger"]
}

test "a worse trip in another tab doesn't take away a star" {
  set_time_limit(120s)
  other = open_tab("/")
  for label in ["Shove it all in", "Go!", "Pause"] { other.click(label) }

  tab = open_tab("/")
  tab.click("Unpack")
  expect tab.count(css(".star")) == 0
  walk_perfectly(tab)
  other.click("Skip")
  tab.reload()
  expect tab.count(css(".star")) == 1 and tab.is_visible("Best: 9 of 9")
}

test "if two tabs pack the same errand, both changes are kept" {
  set_time_limit(120s)
  (first, second) = (open_tab("/"), open_tab("/"))
  stow(first, [milk], "Red bag, left")
  stow(second, [potatoes], "Blue bag, left")
  first.reload()
  expect weights(first) == ["Red, 1 kg", "Blue, 2 kg"]
}

test "the sound stays off after a reload" {
  tab = open_tab("/")
  tab.click("Mute")
  tab.reload()
  expect tab.is_visible("Unmute")
}

test "a tab that was left open doesn't wipe out what another has packed" {
  set_time_limit(120s)
  (forgotten, tab) = (open_tab("/"), open_tab("/"))
  stow(forgotten, [milk], "Red bag, left")
  tab.click("Shove it all in")
  forgotten.click("Lift the red bag")
  forgotten.click("Hang it on the left elbow")
  tab.reload()
  expect tab.is_visible("ALL PACKED")
  expect hooks(tab) == ["left elbow", "right finger"]
}

test "a tab that slept through another's saves doesn't wipe them out" {
  set_time_limit(120s)
  (asleep, other) = (open_tab("/"), open_tab("/", browser: "other"))
  other.click("Shove it all in")
  stow(asleep, [milk], "Red bag, left")
  asleep.store(:local, "progress", other.stored(:local, "progress"), is_heard: false)
  if each(true, false) { asleep.click("Undo") } else { hang(asleep, "red", "left elbow") }
  asleep.reload()
  expect asleep.is_visible("ALL PACKED")
}

test "packing and Undo still work when nothing can be saved" {
  tab = open_tab("/")
  tab.set_storage_full(true)
  stow(tab, [potatoes, milk, can], "Red bag, left")
  expect tab.is_visible("There's no room for the can there.")
  tab.click("Blue bag, left")
  expect weights(tab) == ["Red, 3 kg", "Blue, 0.8 kg"]
  for label in ["Undo", "2 Peach season", "1 Just a few things"] { tab.click(label) }

  expect weights(tab) == ["Red, 3 kg", "Blue, 0 kg"]
}

test "with storage full the page says so, and a reload loses what wasn't saved" {
  tab = open_tab("/")
  tab.set_storage_full(true)
  tab.click("Shove it all in")
  expect tab.is_visible("ALL PACKED")
  expect tab.is_visible("Your changes couldn't be saved on this device.")
  tab.reload()
  expect tab.is_visible("9 TO PACK")
}

test "a save that's cut short opens as a new game, without a word" {
  tab = open_blank_tab()
  tab.store(:local, "progress", `{"latest":"peach_se`)
  tab.visit("/")
  expect title(tab) == "Just a few things" and tab.is_visible("9 TO PACK")
  expect tab.screen() == open_tab("/", browser: "other").screen()
}

test "an Unpack can be undone after a look at another errand" {
  tab = open_tab("/")
  for label in ["Shove it all in", "Unpack", "2 Peach season", "1 Just a few things", "Undo"] {
    tab.click(label)
  }

  expect weights(tab) == ["Red, 1.95 kg", "Blue, 4.2 kg"]
}

test "what was saved before there were hints is all kept" {
  tab = open_tab("/")
  tab.store(
    :local,
    "progress",
    `{"latest":"peach_season","records":{"few_things":{"moves":[],"best":9},"peach_season":{"moves":[{"pack":[1,"blue",2]},{"hang":["blue","left","elbow"]}],"best":11}},"is_muted":true}`,
  )
  tab.reload()
  expect tab.is_visible("Best: 11 of 17") and stars(tab) == ["★ Done in one trip"]
  expect bags(tab)[2..4] == ["Blue, 1 kg", "left elbow"]
  expect tab.is_visible("Unmute")
}
