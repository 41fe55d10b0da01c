import test_tabs { BrowserTab, css, open_tab, wait }

import ../playing { hang, hooks, pack_well, stow, strip_text, take_hints, title, walk_perfectly }

with test_tabs

// Where the top of a bag's handle is drawn.
fn anchor(tab: BrowserTab, color: Str) -> (F64, F64) {
  transform = tab.attribute(css("#carried-{color}"), "transform") else ""
  numbers = transform.cut(')').0
    .replace("translate(", "")
    .words()
    .list()
    .filter_map(word => word.to_float())
  (numbers[0], numbers[1])
}

test "Go waits for every bag, and Repack comes back to the same packing" {
  tab = open_tab("/")
  pack_well(tab)
  hang(tab, "red", "left elbow")
  expect tab.is_disabled("Go!") and strip_text(tab).contains("Still to hang: the blue bag.")
  hang(tab, "blue", "right finger")
  tab.click("Go!")
  tab.click("Repack")
  expect hooks(tab) == ["left elbow", "right finger"]
}

test "the walk plays, pauses and ends by itself" {
  tab = open_tab("/")
  tab.set_frame_rate(5)
  tab.click("Shove it all in")
  tab.click("Go!")
  wait(2s)
  tab.click("Pause")
  paused_at = anchor(tab, "red")
  wait(1s)
  expect paused_at.0 > 100.0 and anchor(tab, "red") == paused_at
  tab.click("Play")
  wait(12s)
  expect tab.value("Steps from the car") == "23" and tab.is_visible("Play")
}

test "at the door, the lighter bag is drawn crossing to the other hand" {
  tab = open_tab("/")
  pack_well(tab)
  hang(tab, "red", "left finger")
  hang(tab, "blue", "right finger")
  tab.click("Go!")

  // The door is nine steps of 100 and four stairs of 84 from the car.
  tab.type("Steps from the car", "13")
  expect anchor(tab, "red").0 == 1236.0 - 236.0 and anchor(tab, "blue").0 == 1236.0 + 236.0
  tab.type("Steps from the car", "14")
  expect anchor(tab, "red").0 > anchor(tab, "blue").0 > 1236.0

  // The left hand then reaches up and in, to the lock.
  resting = tab.bounding_box(css(".hand-left"))
  tab.type("Steps from the car", "14.5")
  expect tab.bounding_box(css(".hand-left")).x > resting.x + 100.0
}

test "the receipt follows the walk, and lists each item once" {
  tab = open_tab("/")
  tab.click("Shove it all in")
  tab.click("Go!")
  expect tab.texts(css(".line h3")) == ["On the way 9", "Crushed 0", "Dropped 0"]
  tab.type("Steps from the car", "4")
  expect tab.texts(css(".line h3")) == ["On the way 7", "Crushed 2", "Dropped 0"]
  expect tab.texts(css(".noise")) == ["SQUISH!"]
    and tab.count(css("#carried-red .face-crushed")) == 2

  // The bags weigh 1.95 kg and 4.2 kg, so the eighth step brings their cost to 312 g and 672 g.
  tab.type("Steps from the car", "7.5")
  expect tab.texts(css(".grip"))
    == ["Left finger pull 2.44 kg, grip 5.69 kg", "Right finger pull 5.25 kg, grip 5.33 kg"]
  tab.click("Skip")
  expect tab.texts(css(".line h3")) == ["Delivered 2", "Crushed 2", "Dropped 5"]
  expect tab.name_of(css(".delivered .things")) == "can and bread"
  expect tab.name_of(css(".crushed .things")) == "peach and eggs"
  expect tab.name_of(css(".dropped .things")) == "milk, peach, potatoes, can and cheese"
  expect tab.is_visible("2 of 9. Technically one trip.") and not tab.is_visible("Next errand")
}

test "a perfect trip leads on to the next errand" {
  tab = open_tab("/")
  walk_perfectly(tab)
  expect tab.is_visible("9 of 9. All in one trip!")
  tab.click("Next errand")
  expect tab.is_visible("17 TO PACK")
}

test "Next errand comes round from 9999 to 1" {
  set_time_limit(120s)
  tab = open_tab("/?errand=small-9999")
  take_hints(tab, 3)
  for label in ["Go!", "Skip"] { tab.click(label) }

  expect tab.is_visible("12 of 12. All in one trip!")
  tab.click("Next errand")
  expect title(tab) == "Small errand 1"
}

test "no errand comes after The big shop" {
  set_time_limit(120s)
  tab = open_tab("/")
  tab.click("6 The big shop")
  take_hints(tab, 6)
  for label in ["Go!", "Skip"] { tab.click(label) }

  expect tab.is_visible("25 of 25. All in one trip!")
  expect tab.texts(css(".choices button")) == ["Repack"]
}

test "the verdict turns at three quarters, and a worse trip leaves the best score" {
  set_time_limit(120s)
  tab = open_tab("/")
  tab.click("3 The birthday")
  take_hints(tab, 4)
  hang(tab, "red", "left finger")
  for label in ["Go!", "Skip"] { tab.click(label) }

  expect tab.is_visible("12 of 16. Nobody has to know.")
  for label in ["Repack", "Undo"] { tab.click(label) }

  hang(tab, "green", "left finger")
  for label in ["Go!", "Skip"] { tab.click(label) }

  expect tab.is_visible("11 of 16. Technically one trip.")
  tab.click("Repack")
  expect tab.is_visible("Best: 12 of 16")
}

test "a trip that delivers nothing has a verdict of its own" {
  tab = open_tab("/")
  tab.click("Shove it all in")
  hang(tab, "red", "right finger")
  for label in ["Go!", "Skip"] { tab.click(label) }

  expect tab.texts(css(".line h3")) == ["Delivered 0", "Crushed 0", "Dropped 9"]
  expect tab.is_visible("0 of 9. Takeout it is.")
}

test "Play at the end starts the walk again from the car" {
  tab = open_tab("/")
  for label in ["Shove it all in", "Go!", "Skip", "Play"] { tab.click(label) }

  expect tab.value("Steps from the car") == "0" and tab.is_visible("Pause")
  expect tab.texts(css(".line h3")) == ["On the way 9", "Crushed 0", "Dropped 0"]
}

test "a can is drawn sinking as what's under it is crushed" {
  tab = open_tab("/")
  for label in ["Shove it all in", "Go!"] { tab.click(label) }

  // The can is third in the red bag, in the top left cell, on the eggs and a peach.
  can = css("#carried-red .tote > g > g:nth-of-type(3)")
  expect tab.attribute(can, "transform")?.starts_with("translate(-60 0)") == true
  tab.type("Steps from the car", "4")
  expect tab.attribute(can, "transform")?.starts_with("translate(-60 40)") == true
}

test "while a bag falls, its finger's gauge shows more pull than grip" {
  tab = open_tab("/")
  for label in ["Shove it all in", "Go!"] { tab.click(label) }

  // The blue bag weighs 4.2 kg, so the ninth step brings its cost to 756 g of grip.
  tab.type("Steps from the car", "8.5")
  expect tab.texts(css(".noise")) == ["CRASH!"]
  expect tab.texts(css(".grip.right")) == ["Right finger pull 5.25 kg, grip 5.24 kg"]
}

test "a can stays under a roof that isn't touching it, as How it works says" {
  set_time_limit(120s)
  tab = open_tab("/")
  stow(tab, [playing.milk], "Red bag, left")
  stow(tab, [playing.can], "Red bag, middle")
  stow(tab, [playing.eggs], "Red bag, left")
  stow(tab, [playing.potatoes, playing.bread, playing.peach], "Blue bag, left")
  stow(tab, [playing.other_can, playing.cheese, playing.other_peach], "Blue bag, right")
  hang(tab, "red", "left elbow")
  hang(tab, "blue", "right finger")
  tab.click("Go!")

  // The can is second in the red bag, in the bottom middle cell.
  for step in 0..=23 {
    tab.type("Steps from the car", "{step}")
    place = tab.attribute(css("#carried-red .tote > g > g:nth-of-type(2)"), "transform")
    expect place?.starts_with("translate(-20 80)") == true
  }

  tab.click("How it works")
  expect tab.has_text(css("dialog"), "Nor do they roll out from under a roof")
}
