// Chores are done on the page at random, and compared with a packing that's kept here.
import random
import test_tabs { BrowserTab, css, open_tab }

import ./playing { hooks, weights }
import ./rules/classics { Classic }
import ./rules/body { spots }
import ./rules/words { capitalized, kilos }

with test_tabs

type Chore = pack | hang | shove | unpack | tie | undo

// What Unpack should leave, built up from empty bags.
fn only_tied(latest: Packing) -> Packing {
  var kept = Packing(latest.shopping, latest.bags.map(bag => bag.color))
  for bag in latest.bags.filter(bag => latest.is_tied(bag.color)) {
    for packed in bag.contents { expect kept.pack(packed.item, bag.color, packed.column) }
    kept.tie(bag.color)
  }

  for hanging in latest.hangings {
    if latest.is_tied(hanging.bag) { kept.hang(hanging.bag, hanging.spot) }
  }

  kept
}

// Does the chore on the page, unless it can't be done, and returns the packing that it should give.
fn do_chore(tab: BrowserTab, chore: Chore, take latest: Packing, edit rng: random.Rng) -> Packing {
  color = Color.all[rng.below(2)]
  match chore {
    :pack => {
      item = latest.trunk().first() else return latest
      if latest.pack(item, color, 0) {
        playing.stow(tab, [item.id], "{capitalized(color.name)} bag, left")
      }
    }
    :hang => {
      spot = spots[rng.below(spots.size)]
      playing.hang(tab, color.name, spot.label())
      latest.hang(color, spot)
    }
    :shove => if not latest.is_ready() {
      tab.click("Shove it all in")
      bagger.finish(edit latest)
    }
    :unpack => if tab.is_enabled("Unpack") {
      tab.click("Unpack")
      return only_tied(latest)
    }
    :tie => if latest.is_tied(color) {
      tab.click("Untie the {color.name} bag")
      latest.untie(color)
    } else if tab.is_enabled("Tie the {color.name} bag") {
      tab.click("Tie the {color.name} bag")
      latest.tie(color)
    }
    :undo => panic("what Undo gives depends on the tab")
  }

  latest
}

fn expect_shown(tab: BrowserTab, latest: Packing) {
  expect weights(tab)
    == latest.bags.map(bag => "{capitalized(bag.color.name)}, {kilos(bag.grams())}")
  expect hooks(tab).map(label => label.replace(", outer", ""))
    == latest.bags.map(bag => latest.spot_of(bag.color)?.label() else "not hung")
  expect tab.texts(css(".tie")).map(label => label == "Untie")
    == latest.bags.map(bag => latest.is_tied(bag.color))
  expect tab.is_enabled("Unpack") == (only_tied(latest) != latest)
}

// A change that one tab made.
data Change { before: Packing, after: Packing }

// A tab can take back its own last change, but not while that would take another tab's with it.
fn is_on_top(changes: [Change], latest: Packing) -> Bool { changes.last()?.after == latest }

test "every tab shows and changes the one latest packing, and undoes only its own work" {
  set_time_limit(180s)
  var rng = random.new(each(1, 2, 3, 4))
  tabs = [open_tab("/"), open_tab("/")]
  var latest = Classic.few_things.errand().unpacked()
  var made: List<List<Change>> = [[], []]
  for _ in 0..36 {
    (turn, chore) = (rng.below(2), Chore.all[rng.below(Chore.all.size)])
    edit changes = made[turn]
    if chore != :undo {
      after = do_chore(tabs[turn], chore, latest, edit rng)
      if after != latest {
        if not is_on_top(changes, latest) { changes.clear() }
        changes.push(Change { before: latest, after })
        latest = after
      }
    } else if is_on_top(changes, latest) {
      tabs[turn].click("Undo")
      latest = changes.pop()?.before else panic("one is on top")
    }

    for index, tab in tabs {
      expect_shown(tab, latest)
      expect tab.is_enabled("Undo") == is_on_top(made[index], latest)
    }
  }
}

// Everything that a player can do in one visit without changing the packing.
const detours: List<List<Text>> = [
  ["2 Peach season", "1 Just a few things"],
  ["3 The birthday", "Shove it all in", "Unpack", "Undo", "1 Just a few things"],
  ["1 Just a few things"],
  ["How it works", "I can carry it"],
  ["Mute", "Unmute"],
  ["Lift the red bag", "Lift the red bag"],
]

test "Undo goes back through every packing that was made, wherever the player has been since" {
  set_time_limit(180s)
  var rng = random.new(3)
  tab = open_tab("/")
  var latest = Classic.few_things.errand().unpacked(), earlier = List<Packing>()
  for detour in detours {
    for _ in 0..2 {
      after = do_chore(tab, [Chore.pack, :hang, :shove, :unpack][rng.below(4)], latest, edit rng)
      if after != latest { earlier.push(replace(edit latest, after)) }
    }

    for label in detour { tab.click(label) }
    if latest.is_ready() {
      for label in ["Go!", "Skip", "Repack"] { tab.click(label) }
    }
  }

  for before in earlier.reversed() {
    expect tab.is_enabled("Undo")
    tab.click("Undo")
    expect_shown(tab, before)
  }

  expect tab.is_disabled("Undo")
}
