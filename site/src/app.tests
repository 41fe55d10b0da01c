import test_tabs { css, open_tab }

with test_tabs

test "each errand shows its shopping and its route" {
  tab = open_tab("/")
  expect tab.texts(css(".trunk b"))[..3] == ["1 kg", "0.8 kg", "0.8 kg"]
  expect tab.texts(css(".trunk small")).filter(text => text != "")
    == ["rolls", "rolls", "bears 0.5", "bears 0.3", "bears 0.2", "bears 0.2"]
  expect tab.texts(css(".route li")) == [
    "Path 6 steps",
    "Stairs pull +25%",
    "Path 3 steps",
    "Front door one free hand",
    "Hall 7 steps",
  ]
  tab.click("3 The birthday")
  expect tab.is_visible("16 TO PACK") and tab.is_visible("pull +50%")
}

test "the help gives the limits that the rules use" {
  tab = open_tab("/")
  tab.click("How it works")
  expect tab.has_text(css("dialog"), "A shoulder holds 2.5 kg and an elbow 4 kg.")
  expect tab.has_text(css("dialog"), "6 kg of grip, and each step takes away 2%")
  tab.click("I can carry it")
  expect tab.count(css("dialog")) == 0
}
