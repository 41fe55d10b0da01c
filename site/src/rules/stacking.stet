// How weight passes down through a pile of blocks. A pile lists its blocks in the order that they
// were dropped in, so whatever rests on a block comes after it.
import ./crush_laws

pub data Block { left: Int, right: Int, bottom: Int, top: Int, grams: Int }

pub fn Block.spans(self, left: Int, right: Int) -> Bool { @left < right and left < @right }

// Being higher up isn't enough: the two have to touch.
pub fn Block.rests_on(self, lower: Block) -> Bool {
  claim result == (@bottom == lower.top and @left < lower.right and lower.left < @right)

  @bottom == lower.top and @spans(lower.left, lower.right)
}

// The height at which something that's dropped between `left` and `right` comes to rest.
pub fn surface(pile: [Block], left: Int, right: Int) -> Int {
  pile.filter(block => block.spans(left, right)).map(block => block.top).max() else 0
}

// The grams that rest on one block, directly or through others. Each block shares its own weight
// and its load evenly among those that it rests on.
pub fn load_on(pile: [Block], index: Int) -> Int {
  require 0 <= index < pile.size
  claim result == 0 or pile.any(block => block.rests_on(pile[index]))
  claim result == crush_laws.load(pile, index)

  var load = 0
  for above in index + 1..pile.size {
    invariant load + crush_laws.load_from(pile, index, above) == crush_laws.load(pile, index)

    upper = pile[above]
    if upper.rests_on(pile[index]) {
      load += (upper.grams + load_on(pile, above)) / pile.count(lower => upper.rests_on(lower))
    }
  }

  load
}

// The positions of the blocks whose weight reaches this one.
pub fn pressing_on(pile: [Block], index: Int) -> List<Int> {
  var found = List<Int>()
  for above in index + 1..pile.size {
    block = pile[above]
    if block.rests_on(pile[index]) or found.any(lower => block.rests_on(pile[lower])) {
      found.push(above)
    }
  }

  found
}
