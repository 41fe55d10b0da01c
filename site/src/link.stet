// A fresh errand's address, such as /?errand=medium-42.
import browser { window }
import router
import widgets/toasts

import ./game
import ./rules/fresh { Fresh, last_number }
import ./rules/shopper

fn address_of(fresh: Fresh) -> Href { "/?errand={fresh.name()}" }

var has_arrived = false

task open_link {
  if router.query("errand") is some(name) {
    if Fresh.from_name(name) is some(fresh) {
      game.choose(shopper.make(fresh))
    } else {
      toasts.show(
        "There's no such errand. They're small, medium or large, and go from 1 to {last_number}.",
        kind: :warning,
        duration: 10s,
      )
    }
  }

  @has_arrived = true
}

// The address follows the errand, so that a reload doesn't go back to the link that was opened.
task follow_errand {
  run while @has_arrived
  restart on game.errand.origin

  if game.errand.origin is :fresh(fresh) {
    router.replace(address_of(fresh))
  } else if router.query("errand") is not none {
    router.replace("/")
  }
}

pub fn copy_link(fresh: Fresh) {
  if await Clipboard.write("{window.origin}{address_of(fresh)}") {
    toasts.show("Copied the link to {fresh.title()}.", kind: :success)
  } else {
    toasts.show("This browser wouldn't copy it. The link is in the address bar.", kind: :warning)
  }
}
