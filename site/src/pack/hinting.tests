import test_tabs { css, open_tab }

import ../playing { bags, hang, milk, pack_like, pack_well, stars, stow, strip_text, take_hints }
import ../rules/classics { Classic }

with test_tabs

const is_home = "This packing already gets everything home. Press Go!"

test "each hint packs and hangs one bag, says so, and is one step of Undo" {
  tab = open_tab("/")
  stow(tab, [milk], "Red bag, left")
  take_hints(tab, 1)
  expect strip_text(tab) == "Hint: the red bag is packed, and hangs on the right elbow."
  expect bags(tab) == ["Red, 2.25 kg", "right elbow", "Blue, 0 kg", "not hung"]
  tab.click("Hint")
  expect strip_text(tab) == "Hint: the blue bag is packed, and hangs on the left finger."
  expect bags(tab) == ["Red, 2.25 kg", "right elbow", "Blue, 3.9 kg", "left finger"]
  tab.click("Hint")
  expect tab.is_visible(is_home)
  for _ in 0..2 { tab.click("Undo") }

  expect bags(tab) == ["Red, 1 kg", "not hung", "Blue, 0 kg", "not hung"]
  expect strip_text(tab).contains("Drag each thing into a bag")
}

test "a packing that gets home by another way is left alone" {
  tab = open_tab("/")
  pack_well(tab)
  hang(tab, "red", "left elbow")
  hang(tab, "blue", "right finger")
  before = tab.stored(:local, "progress")

  // Something is in the hand, whose label would otherwise hide the answer.
  tab.click("Lift the red bag")
  tab.click("Hint")
  expect tab.is_visible(is_home) and tab.stored(:local, "progress") == before
}

test "a hint can be declined, and one that's taken outlasts Undo and a reload" {
  set_time_limit(120s)
  tab = open_tab("/")
  for label in ["6 The big shop", "Shove it all in"] { tab.click(label) }

  stored = tab.stored(:local, "progress")
  tab.click("Hint")
  expect tab.has_text(css("dialog"), "earns a hollow star in place of a full one")
  if each(true, false) { tab.click("Not now") } else { tab.press("escape") }
  expect bags(tab)[..2] == ["Red, 4 kg", "left finger"] and tab.stored(:local, "progress") == stored
  take_hints(tab, 1)
  expect bags(tab)[..2] == ["Red, 1.55 kg", "right shoulder, outer"]
  tab.click("Undo")
  expect tab.stored(:local, "progress") == stored?.replace(`"is_hinted":false`, `"is_hinted":true`)
  tab.reload()
  for _ in 0..6 {
    tab.click("Hint")
    expect tab.count(css("dialog")) == 0
  }

  for label in ["Go!", "Skip"] { tab.click(label) }

  expect tab.is_visible("25 of 25. All in one trip!") and stars(tab) == ["☆ Done with hints"]
  tab.click("Repack")
  expect tab.is_visible("Best: 25 of 25")
}

test "asking about a perfect packing isn't a hint, and a full star stays full" {
  set_time_limit(120s)
  tab = open_tab("/")
  pack_well(tab)
  hang(tab, "red", "right elbow")
  hang(tab, "blue", "left finger")
  before = tab.stored(:local, "progress")
  tab.click("Hint")
  expect tab.is_visible(is_home) and tab.stored(:local, "progress") == before
  for label in ["Go!", "Skip"] { tab.click(label) }

  expect stars(tab) == ["★ Done in one trip"]
  for label in ["Repack", "Unpack", "Hint", "Hint", "Go!", "Skip"] { tab.click(label) }

  expect tab.is_visible("9 of 9. All in one trip!") and stars(tab) == ["★ Done in one trip"]
}

test "a hint in one tab makes the star hollow in both, and in that errand alone" {
  set_time_limit(120s)
  (tab, other) = (open_tab("/"), open_tab("/"))
  for each_tab in [tab, other] { each_tab.click("2 Peach season") }
  for label in ["Hint", "Take the hint", "Undo"] { tab.click(label) }

  pack_like(other, Classic.peach_season.errand().way)
  for label in ["Go!", "Skip"] { other.click(label) }

  expect stars(tab) == ["☆ Done with hints"] and stars(other) == ["☆ Done with hints"]
  for label in ["1 Just a few things", "Hint"] { tab.click(label) }

  expect tab.is_visible("Take a hint?")
}

test "if another tab finishes the packing while the warning is up, no hint is counted" {
  set_time_limit(120s)
  (tab, other) = (open_tab("/"), open_tab("/"))
  tab.click("Hint")
  pack_like(other, Classic.few_things.errand().way)
  tab.click("Take the hint")
  expect tab.is_visible(is_home)
  for label in ["Go!", "Skip"] { tab.click(label) }

  expect stars(tab) == ["★ Done in one trip"]
}

test "a hint's words give way to the lesson of a later walk" {
  set_time_limit(120s)
  tab = open_tab("/")
  pack_well(tab)
  hang(tab, "blue", "right elbow")
  take_hints(tab, 1)
  expect strip_text(tab).contains("Hint: the red bag")
  for label in ["Go!", "Skip", "What went wrong?", "Repack"] { tab.click(label) }

  expect strip_text(tab).contains("Last time:")
}

test "a tab that slept through a hint doesn't forget it, or warn again" {
  set_time_limit(120s)
  (asleep, other) = (open_tab("/"), open_tab("/", browser: "other"))
  pack_like(asleep, Classic.few_things.errand().way)
  take_hints(other, 1)
  is_walking = each(true, false)
  if is_walking {
    for label in ["Go!", "Pause"] { asleep.click(label) }
  }

  asleep.store(:local, "progress", other.stored(:local, "progress"), is_heard: false)
  if not is_walking {
    for label in ["Hint", "Go!"] { asleep.click(label) }
  }

  asleep.click("Skip")
  expect stars(asleep) == ["☆ Done with hints"]
}
