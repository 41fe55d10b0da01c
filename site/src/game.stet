// The errand that's being played, and how it's packed.
import extra/undo

import ./rules/bag { Color }
import ./rules/errands { Errand }
import ./rules/groceries { Item }
import ./rules/packing { Packing }

pub var errand = Errand.few_things
pub var packing = Errand.few_things.unpacked()
var history = undo.History<Packing>.new()

pub live can_undo = @history.can_undo()

pub fn choose(errand: Errand) {
  @errand = errand
  @packing = errand.unpacked()
  @history.clear()
}

fn change_to(next: Packing) {
  if next == @packing { return }
  @history.record(@packing)
  @packing = next
}

pub fn take_back() { @history.undo(edit @packing) }
pub fn start_over() { change_to(@errand.unpacked()) }

// Returns false if there's no room.
pub fn pack(item: Item, color: Color, column: Int) -> Bool {
  var next = copy @packing
  fits = next.pack(item, color, column)
  change_to(next)
  fits
}

pub fn unpack(item: Item) {
  var next = copy @packing
  next.unpack(item)
  change_to(next)
}
