// The errand that's being played, and how it's packed.
import ./rules/errands { Errand }

pub var errand = Errand.few_things
pub var packing = Errand.few_things.unpacked()

pub fn choose(errand: Errand) {
  @errand = errand
  @packing = errand.unpacked()
}
