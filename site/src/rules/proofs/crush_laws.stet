// Why no load is more than the weight above it. Going down the pile a block at a time, the grams
// that flow to what's left grow by no more than that block weighs.
part of crush_laws

// What the blocks from `first` on pass down to those of the first `count` that reach the level.
spec fn flow(pile: [Block], level: Int, count: Int, first: Int) -> Int {
  require 0 <= count <= first <= pile.size

  if count == 0 { return 0 }
  last = if pile[count - 1].top >= level { load_from(pile, count - 1, first) } else { 0 }
  flow(pile, level, count - 1, first) + last
}

proof fn load_is_never_negative(pile: [Block], index: Int, first: Int) {
  require is_solid(pile) and 0 <= index < first
  claim load_from(pile, index, first) >= 0
  decreases pile.size - first

  if first < pile.size {
    load_is_never_negative(pile, index, first + 1)
    load_is_never_negative(pile, first, first + 1)
  }
}

proof fn flow_is_never_negative(pile: [Block], level: Int, count: Int, first: Int) {
  require is_solid(pile) and 0 <= count <= first <= pile.size
  claim flow(pile, level, count, first) >= 0
  claim first < pile.size or flow(pile, level, count, first) == 0

  if count > 0 {
    flow_is_never_negative(pile, level, count - 1, first)
    load_is_never_negative(pile, count - 1, first)
  }
}

// One block adds a share to the flow for each of its supports, and none if it's below the level.
proof fn flow_of_one(pile: [Block], level: Int, count: Int, first: Int, share: Int) {
  require is_solid(pile) and 0 <= count <= first < pile.size and share >= 0

  spec upper = pile[first]
  spec supports = pile.count(lower => lies_on(upper, lower))

  require supports == 0 or share == (upper.grams + load(pile, first)) / supports

  claim flow(pile, level, count, first) - flow(pile, level, count, first + 1)
    == if upper.bottom >= level {
      share * pile[..count].count(lower => lies_on(upper, lower))
    } else {
      0
    }

  if count > 0 { flow_of_one(pile, level, count - 1, first, share) }
}

proof fn flow_is_bounded(pile: [Block], level: Int, first: Int) {
  require is_solid(pile) and 0 <= first <= pile.size
  claim flow(pile, level, first, first) <= grams_above(pile[first..], level)
  decreases pile.size - first

  flow_is_never_negative(pile, level, first, first)
  if first == pile.size { return }
  upper = pile[first]
  supports = pile.count(lower => lies_on(upper, lower))
  passed = upper.grams + load(pile, first)
  share = if supports == 0 { 0 } else { passed / supports }
  load_is_never_negative(pile, first, first + 1)
  flow_of_one(pile, level, first, first, share)
  prove pile[..first].count(lower => lies_on(upper, lower)) <= supports
  flow_is_bounded(pile, level, first + 1)
}
