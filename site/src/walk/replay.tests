import test_tabs { BrowserTab, css, open_tab, wait }

import ../playing { can, hang, pack_well, take_hints, walk_perfectly }

with test_tabs

const choice = "You packed the eggs, the can and the bread on top of the peach in the red bag."

fn start_replay() -> BrowserTab {
  tab = open_tab("/")
  tab.set_frame_rate(5)
  for label in ["Shove it all in", "Go!", "Skip", "What went wrong?"] { tab.click(label) }

  tab
}

test "the replay goes from the disaster back to the choice, which is remembered until it's changed" {
  tab = start_replay()
  wait(6s)
  expect tab.value("Steps from the car") == "4"
  expect tab.texts(css(".caption"))
    == ["The first disaster The peach gave way under 1.8 kg from the eggs, the can and the bread."]
  expect tab.count(css("#carried-red .ring")) == 4
    and tab.count(css("#carried-blue.bystander")) == 1
  wait(4s)
  expect tab.value("Steps from the car") == "0"
  expect tab.texts(css(".caption")) == ["Your packing choice {choice}"]

  tab.click("Repack")
  expect tab.is_visible("Last time: {choice}")
  tab.click(css("#stowed-{can}"))
  tab.click("Back in the trunk")
  expect not tab.is_visible("Last time: {choice}")
}

test "a replay that's interrupted stays stopped" {
  tab = start_replay()
  wait(each(1s, 2s))
  if each(true, false) {
    tab.click("Repack")
    tab.click("Go!")
  }

  tab.type("Steps from the car", "12")
  wait(8s)
  expect tab.value("Steps from the car") == "12" and tab.count(css(".caption, .rewinding")) == 0
}

test "the replay is offered only once the first disaster has happened" {
  tab = open_tab("/")
  for label in ["Shove it all in", "Go!"] { tab.click(label) }

  tab.type("Steps from the car", "3.9")
  expect not tab.is_visible("What went wrong?")
  tab.type("Steps from the car", "4")
  expect tab.is_visible("What went wrong?")
}

test "a perfect trip has nothing to trace" {
  tab = open_tab("/")
  walk_perfectly(tab)
  expect not tab.is_visible("What went wrong?")
}

test "a choice isn't blamed on a packing that another tab made during the walk" {
  set_time_limit(120s)
  (tab, other) = (open_tab("/"), open_tab("/"))
  tab.set_frame_rate(5)
  for label in ["Shove it all in", "Go!", "Skip"] { tab.click(label) }
  other.click("Unpack")
  for label in ["What went wrong?", "Repack"] { tab.click(label) }

  expect tab.is_visible("9 TO PACK") and not tab.is_visible("Last time: {choice}")
  other.click("Undo")
  expect tab.is_visible("Last time: {choice}")
}

test "a bag that falls at the lock is said to, and the door is still the door" {
  tab = open_tab("/")
  pack_well(tab)
  hang(tab, "red", "right finger")
  hang(tab, "blue", "left finger")
  for label in ["Go!", "Skip", "What went wrong?"] { tab.click(label) }

  expect tab.texts(css(".trail li"))[..2] == [
    "The first disaster The red bag fell from the left finger at the lock. The pull was 6.15 kg, and its grip was down to 4.49 kg.",
    "Before that The right hand had less on it, so it took the door and passed the red bag to the left.",
  ]
}

// Takes four hints, hangs these bags elsewhere, and skips to the kitchen.
fn walk_rehung(errand: Str, hangs: [(Str, Str)]) -> BrowserTab {
  tab = open_tab("/?errand={errand}")
  tab.set_frame_rate(5)
  take_hints(tab, 4)
  for (color, spot) in hangs { hang(tab, color, spot) }
  for label in ["Go!", "Skip"] { tab.click(label) }

  tab
}

// Yellow slides at the first step, and pushes red down to the finger.
fn walk_with_a_slide() -> BrowserTab {
  walk_rehung("medium-25", [
    ("blue", "right finger"), ("red", "right elbow"), ("yellow", "right shoulder"),
  ])
}

test "a slide, a roll and the door each have their word in the picture" {
  set_time_limit(120s)
  tab = walk_with_a_slide()
  heard = ["0.5", "5.5", "9.5", "24.5"].map(time => {
    tab.type("Steps from the car", time)
    tab.texts(css(".noise"))
  })

  expect heard == [["slip"], [], ["clunk"], ["hup!"]]
}

test "an entry in the list replays from there, back to the choice" {
  set_time_limit(120s)
  tab = walk_with_a_slide()
  for label in ["What went wrong?", css(".trail li:nth-child(3) button")] { tab.click(label) }

  wait(2s)
  expect tab.value("Steps from the car") == "1"
  expect tab.has_text(css(".caption"), "The red bag slid off the right elbow")
  wait(15s)
  expect tab.value("Steps from the car") == "0"
  expect tab.texts(css(".caption"))
    == ["Your packing choice You hung 2.75 kg on the right shoulder, in the yellow bag."]
}

test "two fingers that a slide wore out aren't blamed, and the shoulder that started it is" {
  set_time_limit(120s)
  tab = walk_with_a_slide()
  expect tab.is_visible("9 of 17. Technically one trip.")
  tab.click("What went wrong?")
  lesson = "You hung 2.75 kg on the right shoulder, in the yellow bag."
  trail = tab.texts(css(".trail li"))
  expect trail.last() == "Your packing choice {lesson}" and trail.size == 5
  expect trail[0].contains("The green and blue bags fell from the right finger at the lock.")
  expect trail[1].contains("it took the door and passed the green bag to the right.")
  expect trail[2].contains("The red bag slid off the right elbow")
  expect trail[3].contains("The yellow bag slid off the right shoulder")

  tab.click("Repack")
  expect tab.is_visible("Last time: {lesson}")
  hang(tab, "yellow", "left elbow")
  for label in ["Go!", "Skip"] { tab.click(label) }

  expect tab.is_visible("17 of 17. All in one trip!")
}

test "one finger that a slide wore out isn't blamed, and the shoulder that started it is" {
  set_time_limit(120s)
  tab = walk_rehung("medium-135", [
    ("green", "left elbow"),
    ("red", "left finger"),
    ("yellow", "left shoulder"),
    ("blue", "left shoulder"),
  ])
  expect tab.is_visible("8 of 16. Technically one trip.")
  tab.click("What went wrong?")
  trail = tab.texts(css(".trail li"))
  expect trail[3..]
    == ["Your packing choice You hung 4.6 kg on the left shoulder, in the yellow and blue bags."]
  expect trail[0].contains("The red bag fell from the left finger as you hopped over the cat.")
  expect trail[1].contains("The green bag slid off the left elbow")
  expect trail[2].contains("The blue bag slid off the left shoulder")
}

test "fingers that are at fault still get the blame" {
  set_time_limit(120s)
  tab = walk_rehung("medium-25", [
    ("green", "left elbow"),
    ("red", "right elbow"),
    ("yellow", "left finger"),
    ("blue", "right finger"),
  ])
  expect tab.is_visible("13 of 17. Nobody has to know.")
  tab.click("What went wrong?")
  expect tab.texts(css(".trail li")).last()
    == "Your packing choice You hung 4.95 kg on your two fingers, and the door left you only one."
}
