// A packing as it's saved, which is the moves that make it and its knots. Replaying those through
// the rules means that no saved text, however it was written, can give a packing that breaks them.
import json { Json }

import ./arm { Hook }
import ./bag { Color }
import ./body { Side, Spot }
import ./errands { Errand }
import ./packing { Packing }

pub type Move = pack(id: Int, bag: Color, column: u8) | hang(bag: Color, side: Side, hook: Hook)
pub Move is Json

pub fn moves_of(packing: Packing) -> List<Move> {
  packs = packing.bags.flat_map(
    bag => bag.contents.map(packed => Move.pack(packed.item.id, bag.color, u8(packed.column)))
  )
  packs
    + packing.hangings.map(hanging => Move.hang(hanging.bag, hanging.spot.side, hanging.spot.hook))
}

// A move that the rules refuse is skipped, which leaves its item in the trunk. So is such a knot.
pub fn replay(errand: Errand, moves: [Move], knots: [Color]) -> Packing {
  var packing = errand.unpacked()
  for move in moves {
    match move {
      :pack(id, bag, column) => if errand.shopping().get(id) is some(item) {
        _ = packing.pack(item, bag, column)
      }
      :hang(bag, side, hook) => if packing.bag(bag) is not none {
        packing.hang(bag, Spot { side, hook })
      }
    }
  }

  for color in knots { packing.tie(color) }

  packing
}
