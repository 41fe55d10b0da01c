import ./bag { Bag, Color }
import ./groceries { Item, Kind }

// Drops each kind into its column. The ids count up from 0 in a red bag, 10 in a blue one, and so
// on.
pub fn bag_of(drops: [(Kind, Int)], color: Color = :red) -> Bag {
  var bag = Bag { color }
  for index, (kind, column) in drops {
    expect bag.add(Item { id: Int(color) * 10 + index, kind }, column)
  }

  bag
}
