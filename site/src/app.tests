import test_tabs { css, open_tab }

import ./playing { open_by_touch, walk_perfectly }

with test_tabs

// walk_perfectly takes its numbered steps.
test "the example in README.md ends with the receipts that it gives" {
  set_time_limit(120s)
  tab = open_tab("/")
  walk_perfectly(tab)
  expect tab.is_visible("9 of 9. All in one trip!")
  for label in ["Repack", "Unpack", "Shove it all in", "Go!", "Skip"] { tab.click(label) }

  expect tab.is_visible("2 of 9. Technically one trip.") and tab.is_visible("What went wrong?")
}

test "each errand shows its shopping and its route" {
  tab = open_tab("/")
  expect tab.texts(css(".trunk b"))[..3] == ["1 kg", "0.8 kg", "0.8 kg"]
  expect tab.texts(css(".trunk small")).filter(text => text != "")
    == ["rolls", "rolls", "bears 0.5", "bears 0.3", "bears 0.2", "bears 0.2"]
  expect tab.texts(css(".route li")) == [
    "Path 6 steps",
    "Stairs ×4 pull +25%",
    "Path 3 steps",
    "Front door one free hand",
    "The lock tires like 4 steps",
    "Hall 7 steps",
  ]
  tab.click("3 The birthday")
  expect tab.is_visible("16 TO PACK") and tab.is_visible("pull +50%")
  expect tab.texts(css(".route li")) == [
    "Path 4 steps",
    "The cat pull +50%, tires like 2 steps",
    "Path 3 steps",
    "Cobbles ×4 pull +10%",
    "Path 3 steps",
    "Front door one free hand",
    "The lock tires like 4 steps",
    "Hall 7 steps",
  ]
}

test "the help gives the limits that the rules use" {
  tab = open_tab("/")
  tab.click("How it works")
  expect tab.has_text(css("dialog"), "A shoulder holds 2.5 kg and an elbow 4 kg.")
  expect tab.has_text(css("dialog"), "6 kg of grip, and each step takes away 2%")
  expect tab.has_text(css("dialog"), "The cat counts as two steps, and the lock as four.")
  expect tab.has_text(css("dialog"), "cans, jars and cabbages roll sideways")
  tab.click("I can carry it")
  expect tab.count(css("dialog")) == 0
}

test "the help says what a hand's burden is, what the door costs and what a roof does" {
  tab = open_tab("/")
  tab.click("How it works")
  expect tab.has_text(css("dialog"), "The hand with less on its finger opens the door")
  expect tab.has_text(css("dialog"), "Elbows and shoulders don't count.")
  expect tab.has_text(css("dialog"), "in a tie the right hand does")
  expect tab.has_text(css("dialog"), "Freeing a hand at the door tires no finger.")
  expect tab.has_text(css("dialog"), "They don't roll into a gap that has a roof.")
}

test "the help explains fresh errands, knots and hints, and a laptop shows all of it" {
  tab = open_tab("/")
  tab.resize(1366, 625)
  tab.click("How it works")
  expect tab.has_text(css("dialog"), "Small, Medium or Large and a number from 1 to 9999")
  expect tab.has_text(css("dialog"), "Nothing goes in or out until it's untied")
  expect tab.has_text(css("dialog"), "Each press of Hint packs and hangs one more bag")
  expect tab.has_text(css("dialog"), "a perfect trip in that errand earns a hollow star")
  (whole, button) = (tab.bounding_box(css("dialog")), tab.bounding_box("I can carry it"))
  expect whole.y >= 0.0 and button.y + button.height <= whole.y + whole.height <= 625.0
}

test "the biggest errand can be packed by touch and watched on a phone" {
  tab = open_by_touch("/", 360, 740)
  tab.tap("6 The big shop")
  tab.tap(css("#loose-0"))
  tab.tap("Orange bag, left")
  expect tab.is_visible("Orange, 3.4 kg") and not tab.overflows_horizontally(css("html"))
  tab.tap("Shove it all in")
  tab.tap("Lift the red bag")
  expect tab.bounding_box(css("#porter")).y < 370.0
  tab.tap("Hang it on the left elbow")
  tab.tap("Go!")
  expect tab.bounding_box(css(".stage")).y >= 0.0 and not tab.overflows_horizontally(css("html"))
}

test "the narrowest phones have room for every errand's tab" {
  tab = open_tab("/")
  tab.resize(each(320, 331), 568)
  expect not tab.overflows_horizontally(css("html"))
}

test "no run of clicks breaks the page" {
  set_time_limit(120s)
  tab = open_tab(each("/", "/?errand=small-1"))
  tab.set_frame_rate(2)
  tab.click("Shove it all in")
  if each(true, false) { tab.click("Go!") }
  tab.run_random_steps(40)
}
