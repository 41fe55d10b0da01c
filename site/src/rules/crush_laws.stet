// Where things lie in a bag, and what rests on them, in the words of the brief and of How it works.
// Only claims use these. They're written apart from the code, so that one slip can't change both.
import ./bag { Bag, Packed }
import ./carry_laws
import ./groceries { Item }
import ./route { Ground }
import ./stacking { Block }
import ./walker { Walker }

part proofs/crush_laws

pub spec fn shares_a_column(a: Block, b: Block) -> Bool { a.left < b.right and b.left < a.right }

pub spec fn lies_on(upper: Block, lower: Block) -> Bool {
  upper.bottom == lower.top and shares_a_column(upper, lower)
}

// A thing has its own size and weight, in the column that it's in. A crushed one is half as tall.
pub spec fn is_shaped_like(block: Block, packed: Packed) -> Bool {
  kind = packed.item.kind
  block.left == packed.column
    and block.right == packed.column + kind.width
    and block.top == block.bottom + (if packed.strain >= 4 { 1 } else { 2 }) * kind.height
    and block.grams == kind.grams
}

// It's above all that was dropped into its columns before it, and it doesn't float.
pub spec fn has_landed(block: Block, earlier: [Block]) -> Bool {
  block.bottom >= 0
    and (every lower in earlier {
      not shares_a_column(block, lower) or lower.top <= block.bottom
    })
    and (block.bottom == 0 or any lower in earlier { lies_on(block, lower) })
}

// The grams that rest on a block. Each block that lies on it passes down its own weight and its own
// load, shared evenly among all that it lies on.
pub spec fn load(pile: [Block], index: Int) -> Int {
  require 0 <= index < pile.size

  load_from(pile, index, index + 1)
}

// The part of that load which comes through the blocks from `first` on.
pub spec fn load_from(pile: [Block], index: Int, first: Int) -> Int {
  require 0 <= index < first
  decreases pile.size - first

  if first >= pile.size { return 0 }
  upper = pile[first]
  rest = load_from(pile, index, first + 1)
  if not lies_on(upper, pile[index]) { return rest }
  supports = pile.count(lower => lies_on(upper, lower))
  rest + (upper.grams + load_from(pile, first, first + 1)) / supports
}

pub spec fn is_overloaded(bag: Bag, index: Int) -> Bool {
  require 0 <= index < bag.contents.size

  bag.contents[index].item.kind.bears is some(limit) and load(bag.pile(), index) > limit
}

// Strain comes only from a load that's too much: one for each smooth beat, and four for a jolt.
pub spec fn strain_from(bag: Bag, index: Int, ground: Ground) -> Int {
  require 0 <= index < bag.contents.size

  if not is_overloaded(bag, index) { 0 } else if ground.swing > 100 { 4 } else { ground.beats }
}

pub spec fn copies(bag: Bag, item: Item) -> Int {
  bag.contents.count(packed => packed.item == item)
}

// The things that can't roll, in the order that they were dropped in.
pub spec fn unrolling(bag: Bag) -> [Item] { bag.items().filter(item => not item.kind.rolls) }

// What's on top of what follows from the order of the contents, so only a roll may change that.
pub spec fn keeps_order(before: Bag, ground: Ground, after: Bag) -> Bool {
  if ground.swing > 100 {
    unrolling(after) == unrolling(before)
  } else {
    after.items() == before.items()
  }
}

// What a step does to a bag that's carried. Rolling reorders the contents, so each thing is looked
// for among those that were there before.
pub spec fn is_jostled(before: Bag, ground: Ground, after: Bag) -> Bool {
  after.color == before.color
    and keeps_order(before, ground, after)
    and (every item: Item { copies(after, item) == copies(before, item) })
    and every now in after.contents {
      any index, was in before.contents {
        now.item == was.item
          and now.strain == was.strain + strain_from(before, index, ground)
          and (now.column == was.column or (was.item.kind.rolls and ground.swing > 100))
      }
    }
}

// All that one step does to the bags. One that isn't carried is left alone.
pub spec fn strains_bags(before: Walker, ground: Ground, after: Walker) -> Bool {
  after.bags.size == before.bags.size and every index, bag in before.bags {
    if carry_laws.times_hung(before.body, bag.color) > 0 {
      is_jostled(bag, ground, after.bags[index])
    } else {
      after.bags[index] == bag
    }
  }
}

// The weight of the blocks that lie wholly at or above a level.
pub spec fn grams_above(pile: [Block], level: Int) -> Int {
  pile.sum(block => if block.bottom >= level { block.grams } else { 0 })
}

pub spec fn is_solid(pile: [Block]) -> Bool {
  every block in pile { block.grams >= 0 and block.bottom <= block.top }
}

// Nothing bears more than all that's higher than it weighs, so what's beside or below never counts,
// and sharing a weight out never makes it grow.
pub proof fn load_comes_from_above(pile: [Block], index: Int) {
  require is_solid(pile) and 0 <= index < pile.size
  claim 0 <= load(pile, index) <= grams_above(pile, pile[index].top)

  level = pile[index].top
  load_is_never_negative(pile, index, index + 1)
  flow_is_never_negative(pile, level, index, index + 1)
  flow_is_bounded(pile, level, index + 1)
}
