import test_tabs { BrowserTab, css, open_tab, wait }

import ../playing { can, hang, pack_well, walk_perfectly }

with test_tabs

const choice = "You packed the eggs, the can and the bread on top of the peach in the red bag."

fn start_replay() -> BrowserTab {
  tab = open_tab("/")
  tab.set_frame_rate(5)
  for label in ["Shove it all in", "Go!", "Skip", "What went wrong?"] { tab.click(label) }

  tab
}

test "the replay goes from the disaster back to the choice, which is remembered until it's changed" {
  tab = start_replay()
  wait(6s)
  expect tab.value("Steps from the car") == "4"
  expect tab.texts(css(".caption"))
    == ["The first disaster The peach gave way under 1.8 kg from the eggs, the can and the bread."]
  expect tab.count(css("#carried-red .ring")) == 4
    and tab.count(css("#carried-blue.bystander")) == 1
  wait(4s)
  expect tab.value("Steps from the car") == "0"
  expect tab.texts(css(".caption")) == ["Your packing choice {choice}"]

  tab.click("Repack")
  expect tab.is_visible("Last time: {choice}")
  tab.click(css("#stowed-{can}"))
  tab.click("Back in the trunk")
  expect not tab.is_visible("Last time: {choice}")
}

test "a replay that's interrupted stays stopped" {
  tab = start_replay()
  wait(each(1s, 2s))
  if each(true, false) {
    tab.click("Repack")
    tab.click("Go!")
  }

  tab.type("Steps from the car", "12")
  wait(8s)
  expect tab.value("Steps from the car") == "12" and tab.count(css(".caption, .rewinding")) == 0
}

test "a perfect trip has nothing to trace" {
  tab = open_tab("/")
  walk_perfectly(tab)
  expect not tab.is_visible("What went wrong?")
}

test "a choice isn't blamed on a packing that another tab made during the walk" {
  set_time_limit(120s)
  (tab, other) = (open_tab("/"), open_tab("/"))
  tab.set_frame_rate(5)
  for label in ["Shove it all in", "Go!", "Skip"] { tab.click(label) }
  other.click("Unpack")
  for label in ["What went wrong?", "Repack"] { tab.click(label) }

  expect tab.is_visible("9 TO PACK") and not tab.is_visible("Last time: {choice}")
  other.click("Undo")
  expect tab.is_visible("Last time: {choice}")
}

test "a bag that falls at the lock is said to, and the door is still the door" {
  tab = open_tab("/")
  pack_well(tab)
  hang(tab, "red", "right finger")
  hang(tab, "blue", "left finger")
  for label in ["Go!", "Skip", "What went wrong?"] { tab.click(label) }

  expect tab.texts(css(".trail li"))[..2] == [
    "The first disaster The red bag fell from the left finger at the lock. The pull was 6.15 kg, and its grip was down to 4.49 kg.",
    "Before that The right hand had less on it, so it took the door and passed the red bag to the left.",
  ]
}
