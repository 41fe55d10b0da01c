// A bag of groceries. It keeps only the order and the columns that things were dropped in, and
// their heights follow from that, so nothing can float or overlap.
import ./crush_laws
import ./groceries { Item, Kind }
import ./stacking { Block }

pub const columns = 3
pub const rows = 3

// Heights are counted in half rows, since a crushed thing is half as tall as it was.
pub const levels_per_row = 2

// A bag is known by its color.
pub type Color = red | blue | green | yellow | purple | orange

// A thing takes strain while it's overloaded, and is crushed once it has taken this much.
pub const breaking_strain = 4

pub type Column = Int where 0 <= it < columns
pub data Packed { item: Item, column: Column, strain: Int = 0 }

pub fn Packed.is_crushed(self) -> Bool { @strain >= breaking_strain }

pub data Bag { key color: Color, contents: List<Packed> = [] }

fn Packed.dropped_on(self, pile: [Block]) -> Block {
  kind = @item.kind
  right = @column + kind.width
  bottom = stacking.surface(pile, @column, right)
  height = if @is_crushed() { kind.height } else { kind.height * levels_per_row }
  Block { left: @column, right, bottom, top: bottom + height, grams: kind.grams }
}

// Where each of the contents lies, in the same order.
pub fn Bag.pile(self) -> List<Block> {
  claim never panics
  claim result.size == @contents.size
  claim every index, block in result { crush_laws.is_shaped_like(block, @contents[index]) }
  claim every index, block in result { crush_laws.has_landed(block, result[..index]) }

  var pile = List<Block>()
  for packed in @contents {
    // Heights can't overflow, so the laws can speak of any bag's pile.
    invariant every block in pile { 0 <= block.top <= rows * levels_per_row * pile.size }

    pile.push(packed.dropped_on(pile))
  }

  pile
}

// The grams that rest on each of the contents, in the same order.
pub fn Bag.loads(self) -> List<Int> {
  claim result.size == @contents.size
  claim every index, load in result { load == crush_laws.load(@pile(), index) }

  // Only what's higher up can count.
  claim every index, load in result {
    load <= crush_laws.grams_above(@pile(), @pile()[index].top)
  } by {
    crush_laws.load_comes_from_above(@pile(), index)
  }

  pile = @pile()
  List.filled_by(pile.size, index => stacking.load_on(pile, index))
}

// A kind of thing, and the leftmost column that it's dropped into.
pub type Drop = (Kind, Int)

pub fn Bag.drops(self) -> List<Drop> {
  @contents.map(packed => (packed.item.kind, Int(packed.column)))
}

pub fn Bag.items(self) -> List<Item> { @contents.map(packed => packed.item) }
pub fn Bag.grams(self) -> Int { @contents.sum(packed => packed.item.kind.grams) }
pub fn Bag.count(self, item: Item) -> Int { @contents.count(packed => packed.item == item) }

// Where an item would land with its left edge in this column, or none if it would stick out.
pub fn Bag.landing(self, item: Item, column: Int) -> Block? {
  if not (0 <= column <= columns - item.kind.width) { return none }
  block = Packed { item, column }.dropped_on(@pile())
  if block.top <= rows * levels_per_row { block } else { none }
}

// Returns false if there's no room there.
pub fn Bag.add(edit self, item: Item, column: Int) -> Bool {
  if @landing(item, column) is none { return false }
  @contents.push(Packed { item, column })
  true
}

// Whatever was on the item falls into the gap.
pub fn Bag.remove(edit self, item: Item) { @contents.retain(packed => packed.item != item) }
