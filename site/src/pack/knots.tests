// Tying bags on the page.
import test_tabs { BrowserTab, css, open_tab }

import ../playing {
  bags, choose, eggs, grab, milk, open_by_touch, peach, stars, stow, strip_text, take_hints,
  weights,
}

with test_tabs

// The bags that show a knot. Just those offer Untie.
fn tied(tab: BrowserTab) -> List<Text> {
  colors: List<Text> = ["red", "blue", "green", "yellow", "purple", "orange"]
  knotted = colors.filter(color => tab.count(css("#bag-{color} .knot")) == 1)
  expect colors.filter(color => tab.texts(css("#bag-{color} .tie")) == ["Untie"]) == knotted
  knotted
}

fn tie(tab: BrowserTab, colors: [Str]) {
  for color in colors { tab.click("Tie the {color} bag") }
}

test "tying and untying are each one step of Undo, and an empty bag can't be tied" {
  tab = open_tab("/")
  expect tab.is_disabled("Tie the red bag") and tab.is_disabled("Tie the blue bag")
  stow(tab, [eggs], "Red bag, left")
  tie(tab, ["red"])
  expect tied(tab) == ["red"] and tab.is_visible(css("#stowed-{eggs}"))
  tab.click("Untie the red bag")
  expect tied(tab) == []
  tab.click("Undo")
  expect tied(tab) == ["red"]
  tab.click("Undo")
  expect tied(tab) == [] and tab.is_visible("Red, 0.6 kg")
}

test "each try to put something in a tied bag or move what's in it is refused, with nothing to undo" {
  set_time_limit(120s)
  tab = open_tab("/")
  stow(tab, [eggs], "Red bag, left")
  tie(tab, ["red"])
  for attempt in 0..6 {
    expect tab.count(css(".complaint")) == 0
    match attempt {
      0 => tab.drag(css("#loose-{peach}"), css("#bag-red"))
      1 => stow(tab, [peach], "Red bag, right")
      2 => tab.drag(css("#stowed-{eggs}"), css(".trunk"))
      3 => tab.drag(css("#stowed-{eggs}"), css("#bag-blue"))
      4 => {
        grab(tab, css("#stowed-{eggs}"))
        inside = tab.bounding_box(css("#bag-red .inside"))
        for share in [0.6, 0.85] {
          tab.point_at(css("#bag-red .inside"), inside.width * share, inside.height * 0.85)
        }

        tab.pointer_up()
      }
      else => tab.press_in(css("#stowed-{eggs}"), "enter")
    }

    expect strip_text(tab) == "The red bag is tied."
    expect tab.is_visible("Red, 0.6 kg") and tab.is_visible("8 TO PACK")
    expect tab.is_disabled("Unpack") and tab.count(css(".dragged, .preview")) == 0

    // This clears the complaint, so that the next try has to make its own.
    for _ in 0..2 { tab.click(css("#loose-{milk}")) }
  }

  tab.click("Undo")
  expect tied(tab) == [] and tab.is_visible("Red, 0.6 kg")
  tab.click("Undo")
  expect tab.is_visible("9 TO PACK") and tab.is_disabled("Undo")
}

test "a tied bag says that it's tied even if it has no room, and the thing can go elsewhere" {
  tab = open_tab("/")
  tab.click("Shove it all in")
  tie(tab, ["blue"])
  tab.click(css("#stowed-{eggs}"))
  expect tab.count(css("#bag-blue .column.full")) == 3
  tab.click("Blue bag, left")
  expect strip_text(tab) == "The blue bag is tied."
  tab.click("Back in the trunk")
  expect tab.is_visible("1 TO PACK")
}

test "Untie can be pressed while the thing that was refused is still in the hand" {
  tab = open_tab("/")
  stow(tab, [eggs], "Red bag, left")
  tie(tab, ["red"])
  stow(tab, [peach], "Red bag, right")
  tab.point_at("Untie the red bag", 20.0, 13.0)
  tab.pointer_down()
  tab.pointer_up()
  expect tied(tab) == [] and tab.count(css(".complaint")) == 0
}

test "a tab that slept through a knot can't get past it" {
  set_time_limit(120s)
  (asleep, other) = (open_tab("/"), open_tab("/", browser: "other"))
  for tab in [asleep, other] { stow(tab, [eggs], "Red bag, left") }

  tie(other, ["red"])
  asleep.store(:local, "progress", other.stored(:local, "progress"), is_heard: false)
  match each(0..3) {
    0 => stow(asleep, [peach], "Red bag, right")
    1 => for label in [css("#stowed-{eggs}"), "Back in the trunk"] { asleep.click(label) }
    else => asleep.click("Unpack")
  }

  expect tied(asleep) == ["red"] and asleep.is_visible("Red, 0.6 kg")
}

test "a hint says which bags it had to untie, and one Undo ties them again" {
  set_time_limit(120s)
  tab = open_tab("/")
  tab.click("Shove it all in")
  tie(tab, ["red", "blue"])
  before = bags(tab)
  take_hints(tab, 1)
  expect strip_text(tab)
    == "Hint: the red bag is packed, and hangs on the right elbow. That meant untying the red and blue bags."
  expect tied(tab) == []
  tab.click("Undo")
  expect tied(tab) == ["red", "blue"] and bags(tab) == before

  // A bag that a hint has put in place keeps its knot.
  tab.click("Hint")
  tie(tab, ["red"])
  tab.click("Hint")
  expect strip_text(tab) == "Hint: the blue bag is packed, and hangs on the left finger."
  expect tied(tab) == ["red"]
}

test "a hint leaves a bag tied if one that it has to open has the same things" {
  set_time_limit(120s)
  tab = open_tab("/?errand=medium-20")
  tab.click("Shove it all in")
  tie(tab, ["red", "blue", "green", "yellow"])
  before = bags(tab)
  take_hints(tab, 1)
  expect strip_text(tab)
    == "Hint: the red bag is packed, and hangs on the left shoulder. That meant untying the red and green bags."
  expect weights(tab) == ["Red, 1.8 kg", "Blue, 3.15 kg", "Green, 1.2 kg", "Yellow, 2.8 kg"]
  expect tied(tab) == ["blue", "yellow"] and tab.is_visible("3 TO PACK")
  tab.click("Undo")
  expect tied(tab).size == 4 and bags(tab) == before and tab.is_visible("ALL PACKED")
}

test "a hint spares a small errand's blue bag in the same way" {
  set_time_limit(120s)
  tab = open_tab("/?errand=small-66")
  tab.click("Shove it all in")
  tie(tab, ["red", "blue", "green"])
  take_hints(tab, 1)
  expect strip_text(tab).contains("That meant untying the red and green bags.")
  expect weights(tab) == ["Red, 1.9 kg", "Blue, 3.3 kg", "Green, 0.6 kg"]
  expect tied(tab) == ["blue"] and tab.is_visible("2 TO PACK")
}

test "a hint unties a bag that only lends, and of two that would do, the one nearer red" {
  set_time_limit(120s)
  tab = open_tab("/")
  tab.click("2 Peach season")

  // These are its three cans.
  stow(tab, [4], "Blue bag, left")
  stow(tab, [8], "Green bag, left")
  stow(tab, [14], "Green bag, middle")
  tie(tab, ["blue", "green"])
  take_hints(tab, 1)
  expect strip_text(tab)
    == "Hint: the red bag is packed, and hangs on the right finger. That meant untying the blue bag."
  expect weights(tab) == ["Red, 2.95 kg", "Blue, 0 kg", "Green, 1.6 kg"]
  expect tied(tab) == ["green"] and tab.is_visible("9 TO PACK")
}

test "the bagger passes over a tied bag, but hangs it" {
  tab = open_tab("/")
  stow(tab, [eggs], "Red bag, left")
  tie(tab, ["red"])
  tab.click("Shove it all in")
  expect bags(tab) == ["Red, 0.6 kg", "left finger", "Blue, 2.5 kg", "right finger"]
  expect tied(tab) == ["red"] and tab.is_visible("3 TO PACK")
  expect tab.has_text(
    css(".toast"),
    "There's no room left for the potatoes, the can and the cheese. Move something.",
  )
  for label in ["Untie the red bag", "Shove it all in"] { tab.click(label) }

  expect tab.is_visible("Red, 3.65 kg") and tab.is_visible("ALL PACKED")
}

test "Unpack leaves the tied bags on their hooks, and one Undo brings back the rest" {
  set_time_limit(120s)
  tab = open_tab("/")
  for label in ["6 The big shop", "Shove it all in"] { tab.click(label) }

  tie(tab, ["green", "red"])
  for color in ["red", "blue"] { playing.hang(tab, color, "left elbow") }

  before = tab.screen()
  tab.click("Unpack")
  expect bags(tab) == [
    "Red, 4 kg", "left elbow, outer", "Blue, 0 kg", "not hung", "Green, 2.7 kg", "left elbow",
    "Yellow, 0 kg", "not hung", "Purple, 0 kg", "not hung", "Orange, 0 kg", "not hung",
  ]
  expect tied(tab) == ["red", "green"] and tab.count(css("#porter .knot")) == 2
  expect tab.is_visible("17 TO PACK") and tab.is_disabled("Unpack")
  tab.click("Undo")
  expect tab.screen() == before

  for label in ["Lift the red bag", "Back in the car"] { tab.click(label) }

  expect bags(tab)[..2] == ["Red, 4 kg", "not hung"] and tied(tab) == ["red", "green"]
}

test "knots change neither the receipt nor the replay, and outlast the walk and a reload" {
  set_time_limit(120s)
  all: List<Str> = ["red", "blue", "green", "yellow", "purple", "orange"]
  (plain, tab) = (open_tab("/", browser: "other"), open_tab("/"))
  for each_tab in [plain, tab] {
    for label in ["6 The big shop", "Shove it all in"] { each_tab.click(label) }
  }

  tie(tab, all)
  for each_tab in [plain, tab] {
    for label in ["Go!", "Skip"] { each_tab.click(label) }

    expect each_tab.texts(css(".receipt h3")) == ["Delivered 13", "Crushed 6", "Dropped 6"]
    each_tab.click("What went wrong?")
  }

  expect tab.count(css(".trail li")) > 1 and tab.count(css(".knot")) == 0
  expect tab.texts(css(".trail li")) == plain.texts(css(".trail li"))
  tab.click("Repack")
  expect tied(tab).size == 6
  tab.reload()
  expect tied(tab).size == 6
}

test "the replay's lesson stays up while bags are tied and untied" {
  set_time_limit(120s)
  tab = open_tab("/")
  tab.click("Shove it all in")
  tie(tab, ["red"])
  for label in ["Go!", "Skip", "What went wrong?", "Repack"] { tab.click(label) }
  for label in ["Tie the blue bag", "Untie the red bag"] {
    tab.click(label)
    expect strip_text(tab).contains("Last time:")
  }

  tab.click("Unpack")
  expect not strip_text(tab).contains("Last time:")
}

test "every tab shows an errand's knots, and no other errand has them" {
  set_time_limit(120s)
  (tab, other) = (open_tab("/?errand=medium-42"), open_tab("/?errand=medium-42"))
  tab.click("Shove it all in")
  blue = tab.texts(css("#bag-blue b"))
  tie(tab, ["blue"])
  expect tied(other) == ["blue"]
  other.click("Unpack")
  for each_tab in [tab, other] {
    expect weights(each_tab).filter(text => not text.ends_with(" 0 kg")) == blue
  }

  choose(tab, "Medium", "43")
  expect playing.title(tab) == "Medium errand 43" and tied(tab) == []
  tab.click("1 Just a few things")
  expect tied(tab) == [] and tied(other) == ["blue"]
}

test "what was saved before there were knots is all kept, with nothing tied" {
  tab = open_tab("/")
  tab.store(
    :local,
    "progress",
    `{"latest":"peach_season","latest_fresh":"","records":{"few_things":{"moves":[],"best":9,"is_hinted":true},"peach_season":{"moves":[{"pack":[1,"blue",2]},{"hang":["blue","left","elbow"]}],"best":11,"is_hinted":false}},"is_muted":false}`,
  )
  tab.reload()
  expect tab.is_visible("Best: 11 of 17") and stars(tab) == ["☆ Done with hints"]
  expect bags(tab)[2..4] == ["Blue, 1 kg", "left elbow"] and tied(tab) == []
  tie(tab, ["blue"])
  tab.reload()
  expect tied(tab) == ["blue"] and tab.is_visible("Best: 11 of 17")
}

test "a phone ties and unties each bag by touch" {
  set_time_limit(120s)
  tab = open_by_touch("/", 390, 700)
  for label in ["6 The big shop", "Shove it all in"] { tab.tap(label) }
  for color in ["red", "blue", "green", "yellow", "purple", "orange"] {
    tab.tap("Tie the {color} bag")
    expect tied(tab) == [color] and not tab.overflows_horizontally(css("html"))
    tab.tap("Untie the {color} bag")
    expect tied(tab) == []
  }
}

test "the keyboard alone ties and unties" {
  tab = open_tab("/")
  tab.press_in("Shove it all in", "enter")
  tab.focus("Lift the red bag")
  for key in ["tab", "enter"] { tab.press(key) }

  expect tied(tab) == ["red"] and tab.is_focused("Untie the red bag")
  tab.press("enter")
  expect tied(tab) == []
}

test "a bag's Tie leaves the middle of its handle free, however narrow the bag" {
  set_time_limit(120s)
  tab = open_tab("/")
  tab.click("6 The big shop")
  for width in [320, 600, 601, 901, 1199, 1200] {
    tab.resize(width, 625)
    (handle, tag) = (tab.bounding_box("Lift the red bag"), tab.bounding_box("Tie the red bag"))
    expect tag.x > handle.x + handle.width / 2.0 or not tag.overlaps(handle)
    expect not tab.bounding_boxes(css("#bag-red .sack, #bag-red p")).any(box => box.overlaps(tag))
  }
}
