// A shopping trip: what was bought, the route to the kitchen, and a way to get it all there.
import ./classics { Classic, story }
import ./fresh { Fresh }
import ./groceries { Item, Kind }
import ./packing { Packing }
import ./route { Ground, Leg }
import ./shopper
import ./way { Bagful, lay_out }

pub type Origin = classic(Classic) | fresh(Fresh)

pub type Errand {
  pub readonly origin: Origin,
  pub readonly legs: List<Leg>,
  pub readonly way: Packing,
}
  // Every errand can be done without a loss.
  claim @way.gets_home(route.steps_of(@legs))

// Every route ends with these, after its own approach.
pub const last_legs: List<Leg> = [Leg(:path, 3), Leg(:door, 1), Leg(:lock, 1), Leg(:hall, 7)]

// Walks the bagfuls home, and returns none if anything is lost.
pub fn checked(origin: Origin, bought: [Kind], approach: [Leg], bagfuls: [Bagful]) -> Errand? {
  legs = approach + last_legs
  way = lay_out(List.filled_by(bought.size, id => Item { id, kind: bought[id] }), bagfuls)
  if way.gets_home(route.steps_of(legs)) { Errand { origin, legs, way } } else { none }
}

pub fn Errand.from_name(name: Str) -> Errand? {
  if Classic.from_name(name) is some(classic) { return classic.errand() }
  shopper.make(try Fresh.from_name(name))
}

// What the errand is saved as.
pub fn Errand.name(self) -> Text {
  match @origin {
    :classic(classic) => classic.name
    :fresh(fresh) => fresh.name()
  }
}

pub fn Errand.title(self) -> Text {
  match @origin {
    :classic(classic) => classic.title
    :fresh(fresh) => fresh.title()
  }
}

pub fn Errand.story(self) -> Str? {
  match @origin {
    :classic(classic) => story(classic)
    :fresh(_) => none
  }
}

// The one of the six whose time of day it is.
pub fn Errand.sky(self) -> Classic {
  match @origin {
    :classic(classic) => classic
    :fresh(fresh) => Classic.all[fresh.number % Classic.all.size]
  }
}

// The errand that a perfect trip leads on to.
pub fn Errand.next(self) -> Errand? {
  match @origin {
    :classic(classic) => Classic.all.get(Int(classic) + 1).map(next => next.errand())
    :fresh(fresh) => shopper.make(fresh.next())
  }
}

pub fn Errand.shopping(self) -> [Item] { @way.shopping }
pub fn Errand.route(self) -> List<Ground> { route.steps_of(@legs) }
pub fn Errand.unpacked(self) -> Packing { Packing(@shopping(), @way.bags.map(bag => bag.color)) }
