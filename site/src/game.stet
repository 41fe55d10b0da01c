// The errand that's being played, and how it's packed.
import extra/undo

import ./rules/bag { Color }
import ./rules/bagger
import ./rules/body { Spot }
import ./rules/errands { Errand }
import ./rules/groceries { Item }
import ./rules/hints { Hint }
import ./rules/packing { Packing }
import ./rules/shopper
import ./saved

pub var errand = saved.latest_errand()

live latest_fresh = shopper.make(saved.latest_fresh)

// The errand that the More tab stands for.
pub live more = if @errand.origin is :fresh(_) { @errand } else { @latest_fresh }

// The saved packing is the only copy, so that every tab has the same one.
pub live packing = saved.packing_for(@errand)

// This tab's changes to one errand, and the packing that they left.
type Steps { history: undo.History<Packing> = undo.History<Packing>.new(), left_as: Packing }

// These are kept by the errand's name.
var steps = Map<Text, Steps>()

// Once another tab has changed the packing, Undo would erase that tab's work.
pub live can_undo =
  @steps.get(@errand.name()) is some(made) and made.left_as == @packing and made.history.can_undo()

pub fn choose(errand: Errand) {
  @errand = errand
  saved.keep_errand(errand)
}

fn change(make: fn(edit Packing)) {
  saved.catch_up()
  var next = copy @packing
  make(edit next)
  if next == @packing { return }
  if not @can_undo { @steps[@errand.name()] = Steps { left_as: @packing } }
  @steps[@errand.name()].history.record(@packing)
  keep(next)
}

pub fn take_back() {
  saved.catch_up()
  if not @can_undo { return }
  var earlier = copy @packing
  @steps[@errand.name()].history.undo(edit earlier)
  keep(earlier)
}

fn keep(next: Packing) {
  @steps[@errand.name()].left_as = next
  saved.keep_packing(@errand, next)
}

pub fn start_over() { change(it => it.start_over()) }

// Returns false if there's no room, or a knot is in the way.
pub fn pack(item: Item, color: Color, column: Int) -> Bool {
  var fits = false
  change(it => fits = it.pack(item, color, column))
  fits
}

pub fn unpack(item: Item) { change(it => it.unpack(item)) }
pub fn hang(color: Color, spot: Spot) { change(it => it.hang(color, spot)) }
pub fn take_down(color: Color) { change(it => it.take_down(color)) }
pub fn tie(color: Color) { change(it => it.tie(color)) }
pub fn untie(color: Color) { change(it => it.untie(color)) }
pub fn call_bagger() { change(it => bagger.finish(edit it)) }

pub fn would_hint_cost_star() -> Bool {
  saved.catch_up()
  saved.can_lose_full_star(@errand) and not @packing.gets_home(@errand.route())
}

// Returns what the hint did, or none if the packing already gets everything home.
pub fn take_hint() -> Hint? {
  var hinted: Hint? = none
  change(it => if not it.gets_home(@errand.route()) { hinted = hints.give(edit it, @errand.way) })
  if hinted is not none { saved.keep_hint(@errand) }
  hinted
}
