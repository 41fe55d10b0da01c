// The errand that's being played, and how it's packed.
import extra/undo

import ./rules/bag { Color }
import ./rules/bagger
import ./rules/body { Spot }
import ./rules/errands { Errand }
import ./rules/groceries { Item }
import ./rules/packing { Packing }
import ./saved

pub var errand = saved.latest_errand()
pub var packing = saved.packing_for(saved.latest_errand())
var history = undo.History<Packing>.new()

pub live can_undo = @history.can_undo()

pub fn choose(errand: Errand) {
  if errand == @errand { return }
  @errand = errand
  @packing = saved.packing_for(errand)
  @history.clear()
  saved.keep_errand(errand)
}

fn change_to(next: Packing) {
  if next == @packing { return }
  @history.record(@packing)
  @packing = next
  saved.keep_packing(@errand, @packing)
}

fn change(make: fn(edit Packing)) {
  var next = copy @packing
  make(edit next)
  change_to(next)
}

pub fn take_back() {
  @history.undo(edit @packing)
  saved.keep_packing(@errand, @packing)
}

pub fn start_over() { change_to(@errand.unpacked()) }

// Returns false if there's no room.
pub fn pack(item: Item, color: Color, column: Int) -> Bool {
  var next = copy @packing
  fits = next.pack(item, color, column)
  change_to(next)
  fits
}

pub fn unpack(item: Item) { change(it => it.unpack(item)) }
pub fn hang(color: Color, spot: Spot) { change(it => it.hang(color, spot)) }
pub fn take_down(color: Color) { change(it => it.take_down(color)) }
pub fn call_bagger() { change(it => bagger.finish(edit it)) }
