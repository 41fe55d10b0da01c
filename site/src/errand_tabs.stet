// A tab for each of the six errands, and one for all of the fresh ones.
import widgets/tabs

import ./game
import ./rules/classics { Classic }
import ./rules/errands { Errand }
import ./saved
import ./walk/playback

type Tab = classic(Classic) | more

const all_tabs: List<Tab> = Classic.all.map(classic => Tab.classic(classic)) + [Tab.more]

// Making an errand takes a walk, so these are made just once.
live the_six = Classic.all.map(classic => classic.errand())

fn errand_behind(tab: Tab) -> Errand {
  match tab {
    :classic(classic) => @the_six[Int(classic)]
    :more => game.more
  }
}

fn open(tab: Tab) {
  saved.catch_up()
  playback.leave_for(errand_behind(tab))
}

pub view ErrandTabs() {
  live selected: Tab = if game.errand.origin is :classic(classic) {
    :classic(classic)
  } else {
    :more
  }

  <tabs.Tabs
    id="errands"
    aria-label="Errands"
    items={all_tabs}
    selected={@selected}
    on.select={open(value)}
  >
    view label(tab) {
      match tab {
        :classic(classic) => {
          "{Int(classic) + 1}"<span class="sr-only">" {classic.title}"</span>
        }
        :more => "More"
      }
      if saved.star(errand_behind(tab)) is some(star) {
        <span class="star {star.name}" role="img" aria-label={star.label}>{star.symbol}</span>
      }
    }
  </tabs.Tabs>
}
