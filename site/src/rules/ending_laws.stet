// Which fate each item gets. Only claims use these.
import ./bag { Color, Packed }
import ./carry_laws { times_hung }
import ./walker { Ending, Fate, Walker }

// A thing that has taken four strain is crushed, wherever its bag is. Any other is delivered if its
// bag is still on the walker.
pub spec fn fate_of(packed: Packed, bag: Color, last: Walker) -> Fate {
  if packed.strain >= 4 { return :crushed }
  if times_hung(last.body, bag) == 0 { :dropped } else { :delivered }
}

pub spec fn endings_of(last: Walker) -> [Ending] {
  last.bags.flat_map(bag => bag.contents.map(packed => Ending {
    item: packed.item,
    fate: fate_of(packed, bag.color, last),
  }))
}
