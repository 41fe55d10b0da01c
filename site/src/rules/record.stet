// What the game remembers of one errand.
import json { Json }

import ./bag { Color }
import ./plan { Move }

pub table Star | label: Str         | symbol: Str {
  full         | "Done in one trip" | "★"
  hollow       | "Done with hints"  | "☆"
}

// `knots` has the bags that are tied once the moves are made. As a move, a knot would make the
// whole save unreadable to a tab that still runs an older version. `best` is the most items that
// any trip has delivered. `is_hinted` says that a hint was taken before the first perfect trip.
pub data Record {
  moves: List<Move> = [],
  best: Int? = none,
  is_hinted: Bool = false,
  knots: List<Color> = [],
}

pub Record is Json

// `bought` is how many things the errand has.
pub fn Record.star(self, bought: Int) -> Star? {
  if @best != bought { none } else if @is_hinted { :hollow } else { :full }
}

pub fn Record.can_lose_full_star(self, bought: Int) -> Bool {
  @star(bought) is none and not @is_hinted
}

pub fn Record.note_hint(edit self, bought: Int) {
  // A hint takes away no star, score or packing, and no full star can be earned after it.
  claim @star(bought) == (old self).star(bought) and @best == old @best and @moves == old @moves
  claim @knots == old @knots
  claim @is_hinted == ((old self).star(bought) != :full)

  if @star(bought) is none { @is_hinted = true }
}

pub fn Record.note_trip(edit self, delivered: Int) {
  claim @is_hinted == old @is_hinted

  // Only a perfect trip earns a star, and no later trip changes it.
  claim every bought: Int {
    if 0 < bought and delivered <= bought and (old @best else 0) <= bought {
      earned: Star? = if delivered < bought { none } else if @is_hinted { :hollow } else { :full }
      @star(bought)
        == if (old self).star(bought) is none { earned } else { (old self).star(bought) }
    }
  }

  @best = max(@best else 0, delivered)
}
