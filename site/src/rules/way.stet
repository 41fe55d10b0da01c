// A way home is a packing that gets everything to the kitchen. It's written down by kinds, since
// any peach will do.
import ./arm { Hook }
import ./bag { Color }
import ./body { Side, Spot }
import ./groceries { Item, Kind }
import ./packing { Packing }

// Where a bag hangs, and the kinds that are dropped into its columns.
pub type Load = (Side, Hook, List<(Kind, Int)>)

// The bags are red, blue, green and so on.
pub fn lay_out(shopping: [Item], loads: [Load]) -> Packing {
  var packing = Packing(shopping, Color.all[..loads.size])
  for index, (side, hook, drops) in loads {
    for (kind, column) in drops {
      item = packing.trunk().first_where(loose => loose.kind == kind)
        else panic("a way has only what was bought")
      if not packing.pack(item, Color.all[index], column) { panic("a way's things fit its bags") }
    }

    packing.hang(Color.all[index], Spot { side, hook })
  }

  packing
}
