// The errand that's being played, and how it's packed.
import extra/undo

import ./rules/bag { Color }
import ./rules/bagger
import ./rules/body { Spot }
import ./rules/errands { Errand }
import ./rules/groceries { Item }
import ./rules/packing { Packing }
import ./saved

pub var errand = saved.latest_errand()

// The saved packing is the only copy, so that every tab has the same one.
pub live packing = saved.packing_for(@errand)

var history = undo.History<Packing>.new()

// The packing as this tab left it. Once another has changed it, Undo would erase that tab's work.
var left_as: Packing? = none

pub live can_undo = @left_as == @packing and @history.can_undo()

pub fn choose(errand: Errand) {
  if errand == @errand { return }
  @errand = errand
  @history.clear()
  saved.keep_errand(errand)
}

fn keep(next: Packing) {
  @left_as = next
  saved.keep_packing(@errand, next)
}

fn change(make: fn(edit Packing)) {
  saved.catch_up()
  var next = copy @packing
  make(edit next)
  if next == @packing { return }
  if not @can_undo { @history.clear() }
  @history.record(@packing)
  keep(next)
}

pub fn take_back() {
  saved.catch_up()
  var earlier = copy @packing
  if @can_undo and @history.undo(edit earlier) { keep(earlier) }
}

pub fn start_over() { change(it => it = @errand.unpacked()) }

// Returns false if there's no room.
pub fn pack(item: Item, color: Color, column: Int) -> Bool {
  var fits = false
  change(it => fits = it.pack(item, color, column))
  fits
}

pub fn unpack(item: Item) { change(it => it.unpack(item)) }
pub fn hang(color: Color, spot: Spot) { change(it => it.hang(color, spot)) }
pub fn take_down(color: Color) { change(it => it.take_down(color)) }
pub fn call_bagger() { change(it => bagger.finish(edit it)) }
