// A bagger in a hurry, who puts each thing wherever it first fits.
import ./bag { columns }
import ./body { spots }
import ./groceries { Item }
import ./harms
import ./packing { Packing }

// Finishes the job, and leaves alone what the player has done. What won't fit stays in the trunk.
pub fn finish(edit packing: Packing) {
  claim packing.knots == old packing.knots
  claim harms.spares_bags(old packing, packing, packing.knots)

  for item in packing.trunk() { shove_in(edit packing, item) }

  for bag in packing.unhung() {
    emptiest = spots.min_by(
      spot => (packing.hangings.count(hanging => hanging.spot == spot), -Int(spot.hook))
    )
    if emptiest is some(spot) { packing.hang(bag.color, spot) }
  }
}

fn shove_in(edit packing: Packing, item: Item) {
  for color in packing.bags.map(bag => bag.color) {
    for column in 0..columns {
      if packing.pack(item, color, column) { return }
    }
  }
}
