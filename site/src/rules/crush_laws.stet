// Where things lie in a bag, and what rests on them, in the words of the brief and of How it works.
// Only claims use these. They're written apart from the code, so that one slip can't change both.
import ./bag { Packed }
import ./stacking { Block }

part proofs/crush_laws

pub spec fn shares_a_column(a: Block, b: Block) -> Bool { a.left < b.right and b.left < a.right }

pub spec fn lies_on(upper: Block, lower: Block) -> Bool {
  upper.bottom == lower.top and shares_a_column(upper, lower)
}

// A thing has its own size and weight, in the column that it's in. A crushed one is half as tall.
pub spec fn is_shaped_like(block: Block, packed: Packed) -> Bool {
  kind = packed.item.kind
  block.left == packed.column
    and block.right == packed.column + kind.width
    and block.top == block.bottom + (if packed.strain >= 4 { 1 } else { 2 }) * kind.height
    and block.grams == kind.grams
}

// It's above all that was dropped into its columns before it, and it doesn't float.
pub spec fn has_landed(block: Block, earlier: [Block]) -> Bool {
  block.bottom >= 0
    and (every lower in earlier {
      not shares_a_column(block, lower) or lower.top <= block.bottom
    })
    and (block.bottom == 0 or any lower in earlier { lies_on(block, lower) })
}

// The grams that rest on a block. Each block that lies on it passes down its own weight and its own
// load, shared evenly among all that it lies on.
pub spec fn load(pile: [Block], index: Int) -> Int {
  require 0 <= index < pile.size

  load_from(pile, index, index + 1)
}

// The part of that load which comes through the blocks from `first` on.
pub spec fn load_from(pile: [Block], index: Int, first: Int) -> Int {
  require 0 <= index < first
  decreases pile.size - first

  if first >= pile.size { return 0 }
  upper = pile[first]
  rest = load_from(pile, index, first + 1)
  if not lies_on(upper, pile[index]) { return rest }
  supports = pile.count(lower => lies_on(upper, lower))
  rest + (upper.grams + load_from(pile, first, first + 1)) / supports
}

// The weight of the blocks that lie wholly at or above a level.
pub spec fn grams_above(pile: [Block], level: Int) -> Int {
  pile.sum(block => if block.bottom >= level { block.grams } else { 0 })
}

pub spec fn is_solid(pile: [Block]) -> Bool {
  every block in pile { block.grams >= 0 and block.bottom <= block.top }
}

// Nothing bears more than all that's higher than it weighs, so what's beside or below never counts,
// and sharing a weight out never makes it grow.
pub proof fn load_comes_from_above(pile: [Block], index: Int) {
  require is_solid(pile) and 0 <= index < pile.size
  claim 0 <= load(pile, index) <= grams_above(pile, pile[index].top)

  level = pile[index].top
  load_is_never_negative(pile, index, index + 1)
  flow_is_never_negative(pile, level, index, index + 1)
  flow_is_bounded(pile, level, index + 1)
  prove pile == pile[..index + 1] + pile[index + 1..]
  prove grams_above(pile[..index + 1], level) >= 0
}
