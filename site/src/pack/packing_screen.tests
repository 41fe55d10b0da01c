import test_tabs { css, open_tab }

import ../playing {
  can, eggs, hang, hooks, leave_out_the_baguette, milk, peach, potatoes, stow, weights,
}

with test_tabs

test "a bag shows its weight, and what rests on each thing" {
  tab = open_tab("/")
  stow(tab, [peach, can], "Red bag, left")
  stow(tab, [potatoes], "Blue bag, right")
  expect weights(tab) == ["Red, 0.95 kg", "Blue, 2 kg"] and tab.is_visible("6 TO PACK")
  expect tab.name_of(css(".hurt button"))
    == "Peach: 0.15 kg, bears 0.2 kg. In the red bag, under 0.8 kg."
  expect tab.count(css(".shelf .face-worried")) == 1
}

test "a thing that doesn't fit stays in the hand" {
  tab = open_tab("/")
  stow(tab, [eggs, can, milk], "Red bag, left")
  expect tab.is_visible("There's no room for the milk there.")
  expect tab.count(css(".column.full")) == 1
  tab.click("Red bag, right")
  expect weights(tab) == ["Red, 2.4 kg", "Blue, 0 kg"]
  expect not tab.is_visible("There's no room for the milk there.")
}

test "a packed thing can be moved or put back, and each step can be undone" {
  tab = open_tab("/")
  stow(tab, [can, milk], "Red bag, left")
  tab.click(css("#stowed-{can}"))
  tab.click("Blue bag, middle")
  tab.click(css("#stowed-{milk}"))
  tab.click("Back in the trunk")
  expect weights(tab) == ["Red, 0 kg", "Blue, 0.8 kg"]
  tab.click("Unpack")
  expect tab.is_visible("9 TO PACK")
  tab.click("Undo")
  tab.click("Undo")
  expect weights(tab) == ["Red, 1 kg", "Blue, 0.8 kg"]
}

test "Escape, a second click or another errand empties the hand" {
  tab = open_tab("/")
  tab.click(css("#loose-{milk}"))
  expect tab.is_visible("Red bag, left")
  match each(0..3) {
    0 => tab.press("escape")
    1 => tab.click(css("#loose-{milk}"))
    else => tab.click("2 Peach season")
  }

  expect not tab.is_visible("Red bag, left")
}

test "the keyboard alone can pack" {
  tab = open_tab("/")
  tab.focus(css("#loose-{milk}"))
  for key in ["enter", "enter", "enter", "tab", "tab", "tab", "enter"] { tab.press(key) }

  expect weights(tab) == ["Red, 1 kg", "Blue, 0.8 kg"]
}

test "each gauge adds up the bags on its hook, and follows what's packed later" {
  tab = open_tab("/")
  stow(tab, [potatoes], "Red bag, left")
  stow(tab, [milk, can], "Blue bag, left")
  hang(tab, "blue", "right elbow")
  hang(tab, "red", "left finger")
  expect tab.texts(css(".gauge")) == [
    "left finger 2 kg of 6 kg", "left elbow 0 kg of 4 kg", "left shoulder 0 kg of 2.5 kg",
    "right shoulder 0 kg of 2.5 kg", "right elbow 1.8 kg of 4 kg", "right finger 0 kg of 6 kg",
  ]
  tab.click("Red bag, on the left finger")
  tab.click("Hang it on the right elbow")
  expect hooks(tab) == ["right elbow, outer", "right elbow"]
  expect tab.count(css(".over")) == 0
  stow(tab, [eggs], "Red bag, left")
  expect tab.texts(css(".over .gauge")) == ["right elbow 4.4 kg of 4 kg"]
}

test "the bagger finishes the job, and leaves the player's choices alone" {
  tab = open_tab("/")
  stow(tab, [potatoes], "Blue bag, left")
  hang(tab, "blue", "left shoulder")
  tab.click("Shove it all in")
  expect tab.is_visible("ALL PACKED") and tab.is_disabled("Shove it all in")
  expect tab.name_of(css("#stowed-{potatoes}")).contains("In the blue bag")
  expect hooks(tab) == ["left finger", "left shoulder"]
}

test "the bagger says what he couldn't fit" {
  tab = open_tab("/")
  leave_out_the_baguette(tab)
  expect tab.has_text(css(".toast"), "There's no room left for the baguette")
}

test "things are drawn in their cells, and a gauge's bar shows its share" {
  tab = open_tab("/")
  stow(tab, [milk, potatoes], "Red bag, right")
  hang(tab, "red", "left elbow")

  // The potatoes lie on the milk, in the top row's middle and right columns.
  style = tab.attribute(css(".stowed:has(#stowed-{potatoes})"), "style") else ""
  expect style.contains("left: 33.3") and style.contains("bottom: 66.6")
  expect tab.attribute(css(".hook:nth-last-child(5) i"), "style")?.contains("width: 75%") == true
}

test "a hung bag can be taken down without dragging" {
  tab = open_tab("/")
  hang(tab, "red", "left elbow")
  stow(tab, [milk], "Blue bag, left")
  tab.click("Red bag, on the left elbow")
  tab.click("Back in the car")
  expect hooks(tab) == ["not hung", "not hung"]
}

test "whatever can be picked up stays under a pointer that rests on its bottom edge" {
  set_time_limit(120s)

  // A bag's rim lies over the last few pixels of its handle.
  (thing, inset) = each(
    (css("#loose-{milk}"), 1.0),
    (css("#stowed-{can}"), 1.0),
    (css("#handle-blue"), 4.0),
    (css("#hung-red button"), 1.0),
  )
  tab = open_tab("/")
  tab.set_reduced_motion(true)
  stow(tab, [can], "Red bag, left")
  hang(tab, "red", "left elbow")
  tab.hover(css("h1"))
  box = tab.bounding_box(thing)
  tab.point_at(thing, box.width / 2.0, box.height - inset)
  expect tab.bounding_box(thing) == box
}
