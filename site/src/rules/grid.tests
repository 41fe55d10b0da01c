// A plain model of a bag, as cells that are one column wide and half a row high. It shares no code
// with the piles that the game uses.
import ./bag { Bag }
import ./groceries { Item }

// What fills each cell, by its column and level.
pub type Grid = Map<(Int, Int), Item>

// Each thing sinks from above the rim, a level at a time, until it meets something.
pub fn grid_of(bag: Bag) -> Grid {
  var grid = Map<(Int, Int), Item>()
  for packed in bag.contents {
    kind = packed.item.kind
    var level = 6
    while level > 0 and not is_filled(grid, packed.column, kind.width, level - 1) { level -= 1 }

    for across in 0..kind.width {
      for up in 0..(if packed.strain < 4 { 2 * kind.height } else { kind.height }) {
        grid[(packed.column + across, level + up)] = packed.item
      }
    }
  }

  grid
}

fn is_filled(grid: Grid, left: Int, width: Int, level: Int) -> Bool {
  grid.any((cell, _) => left <= cell.0 < left + width and cell.1 == level)
}

pub fn cells_of(grid: Grid, item: Item) -> List<(Int, Int)> {
  grid.keys().filter(cell => grid.get(cell) == item)
}

// How many 216ths of one thing's weight reach another, which is exact for three layers of sharing.
pub fn share(grid: Grid, upper: Item, lower: Item) -> Int {
  if upper == lower { return 216 }
  var supports = Set<Item>()
  for (column, level) in cells_of(grid, upper) {
    if grid.get((column, level - 1)) is some(below) and below != upper { supports.add(below) }
  }

  var total = 0
  for support in supports { total += share(grid, support, lower) }

  total / max(1, supports.size)
}
