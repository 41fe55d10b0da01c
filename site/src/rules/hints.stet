// Leads any packing to an errand's way home, one bag at a time.
import ./bag { Bag, Color, columns }
import ./groceries { Item, Kind }
import ./packing { Hanging, Packing }

// Each thing's kind and leftmost column, in the order that they were dropped in.
fn drops(bag: Bag) -> List<(Kind, Int)> {
  bag.contents.map(packed => (packed.item.kind, Int(packed.column)))
}

// What each column has, from the floor up. This is all that a player can see of a bag.
fn stacks(dropped: [(Kind, Int)]) -> List<List<(Kind, Int)>> {
  List.filled_by(
    columns,
    column => dropped.filter(((kind, left)) => left <= column < left + kind.width),
  )
}

fn is_packed_right(bag: Bag, way: Packing) -> Bool {
  way.bag(bag.color) is some(model) and stacks(drops(bag)) == stacks(drops(model))
}

fn is_right(bag: Bag, packing: Packing, way: Packing) -> Bool {
  is_packed_right(bag, way) and packing.spot_of(bag.color) == way.spot_of(bag.color)
}

// Packs and hangs the first bag that isn't as the way has it, and returns where that now hangs.
pub fn give(edit packing: Packing, way: Packing) -> Hanging {
  bag = packing.bags.first_where(bag => not is_right(bag, packing, way))
    else panic("a packing that looks like the way needs no hint")
  model = way.bag(bag.color) else panic("the way has every bag")
  spot = way.spot_of(bag.color) else panic("the way hangs every bag")

  // The bags that are packed right have only their own share of each kind, so the rest is enough.
  others =
    packing.bags.filter(other => other.color != bag.color and not is_packed_right(other, way))
  spare = bag.items() + packing.trunk() + others.flat_map(other => other.items())
  for item in bag.items() { packing.unpack(item) }
  fill(edit packing, model, spare)
  packing.hang(bag.color, spot)
  Hanging { bag: bag.color, spot }
}

// Copies the model into the empty bag of its color, with the first spare things of the right kinds.
fn fill(edit packing: Packing, model: Bag, take spare: List<Item>) {
  for wanted in model.contents {
    index = spare.find_where(item => item.kind == wanted.item.kind)
      else panic("the way has the same shopping")
    if not packing.pack(spare.remove(index), model.color, wanted.column) {
      panic("what fits the way's bag fits this one")
    }
  }
}
