// A way home is a packing that gets everything to the kitchen. It's written down by kinds, since
// any peach will do.
import ./arm { Hook }
import ./bag { Color, Drop }
import ./body { Side, Spot }
import ./groceries { Item, Kind }
import ./packing { Packing }

// One bag of a way home.
pub data Bagful { spot: Spot, drops: List<Drop> }

pub fn Bagful.new(side: Side, hook: Hook, take drops: List<Drop>) -> Bagful {
  Bagful { spot: Spot { side, hook }, drops }
}

pub fn Bagful.kinds(self) -> List<Kind> { @drops.map(((kind, _)) => kind) }

// The bags are red, blue, green and so on.
pub fn lay_out(shopping: [Item], bagfuls: [Bagful]) -> Packing {
  var packing = Packing(shopping, Color.all[..bagfuls.size])
  for index, bagful in bagfuls {
    for (kind, column) in bagful.drops {
      item = packing.trunk().first_where(loose => loose.kind == kind)
        else panic("a way has only what was bought")
      if not packing.pack(item, Color.all[index], column) { panic("a way's things fit its bags") }
    }

    packing.hang(Color.all[index], bagful.spot)
  }

  packing
}
