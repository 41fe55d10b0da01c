// The player's choices: what goes in which bag, where each bag hangs, and which are tied shut.
import ./bag { Bag, Color, Packed }
import ./body { Spot }
import ./carry_laws
import ./groceries { Item }
import ./hanging_laws { has_color, is_hung_as_chosen }
import ./hangings { Hanging, wearing }
import ./harms
import ./route { Ground }
import ./stacking { Block }
import ./trip { Trip }
import ./walker { Walker }

// `hangings` is in the order that the bags were hung, so on any one hook the later is the outer.
// The knots are kept apart from the bags, so that a walk never sees them.
pub type Packing {
  pub readonly shopping: List<Item>,
  pub readonly bags: List<Bag>,
  pub readonly hangings: List<Hanging>,
  pub readonly knots: Set<Color> = Set(),
}
  // The bags hold only what was bought, and none of it twice.
  claim every item: Item {
    @bags.sum(bag => bag.count(item)) <= (if @shopping.has(item) { 1 } else { 0 })
  }
  // Each bag has a color of its own, and is hung in one place at most.
  claim carry_laws.are_distinct(@bags)
  claim every color: Color { @hangings.count(hanging => hanging.bag == color) <= 1 }
  // Nothing is harmed before the walk.
  claim every bag in @bags {
    every packed in bag.contents { packed.strain == 0 }
  }
  // No empty bag is tied.
  claim every bag in @bags { not (@knots.has(bag.color) and bag.contents.is_empty()) }
  // Nothing goes into a bag or comes out of it while it's tied, and no knot comes or goes by
  // itself.
  claim every method { harms.spares_bags(old self, self, old @knots) }
  claim every method except [tie, untie] { @knots == old @knots }

pub fn Packing.new(shopping: [Item], colors: [Color]) -> Packing {
  require colors.all(color => colors.count(other => other == color) == 1)

  Packing { shopping, bags: colors.map(color => Bag { color }), hangings: [] }
}

pub fn Packing.bag(self, color: Color) -> Bag? { @bags.first_where(bag => bag.color == color) }

pub fn Packing.is_packed(self, item: Item) -> Bool { @bags.sum(bag => bag.count(item)) > 0 }

pub fn Packing.trunk(self) -> List<Item> { @shopping.filter(item => not @is_packed(item)) }

pub fn Packing.is_tied(self, color: Color) -> Bool { @knots.has(color) }

// The tied bag that an item is in, if it's in one.
pub fn Packing.knot_around(self, item: Item) -> Color? {
  @bags.first_where(bag => @is_tied(bag.color) and bag.count(item) > 0)?.color
}

// The tied bag that would keep an item from moving to this one.
pub fn Packing.knot_against(self, item: Item, color: Color) -> Color? {
  if @is_tied(color) { color } else { @knot_around(item) }
}

// An empty bag stays untied.
pub fn Packing.tie(edit self, color: Color) {
  claim @bags == old @bags and @hangings == old @hangings and @shopping == old @shopping
  claim every other: Color {
    @is_tied(other)
      == ((old self).is_tied(other)
        or (other == color and any bag in @bags { bag.color == color and bag.contents.size > 0 }))
  }

  if @bag(color) is some(bag) and not bag.contents.is_empty() { @knots.add(color) }
}

pub fn Packing.untie(edit self, color: Color) {
  claim @bags == old @bags and @hangings == old @hangings and @shopping == old @shopping
  claim every other: Color {
    @is_tied(other) == ((old self).is_tied(other) and other != color)
  }

  @knots.swap_remove(color)
}

// Where an item would land if it were moved to this column, or none if it can't go there.
pub fn Packing.landing(self, item: Item, color: Color, column: Int) -> Block? {
  if @knot_against(item, color) is not none { return none }
  var bag = try @bag(color)
  bag.remove(item)
  bag.landing(item, column)
}

// Moves an item to a bag from wherever it is. Returns false if there's no room, or a knot is in
// the way.
pub fn Packing.pack(edit self, item: Item, color: Color, column: Int) -> Bool {
  claim result or identical(self, old self)
  claim @hangings == old @hangings and @shopping == old @shopping

  // The item ends up on top in that bag, and in no other. Everything else stays in its bag and its
  // column, in the order that it had.
  claim if result {
    has_color(@bags, color) and @bags.size == (old @bags).size and every index, bag in old @bags {
      rest = bag.contents.filter(packed => packed.item != item)
      @bags[index].color == bag.color
        and @bags[index].contents
          == if bag.color == color { rest + [Packed { item, column }] } else { rest }
    }
  }

  if not @shopping.has(item) or @knot_against(item, color) is not none { return false }
  var bags = without(@bags, item)
  index = bags.find_where(bag => bag.color == color) else return false
  prove every other, bag in bags { (bag.color == color) == (other == index) }
  if not bags[index].add(item, column) { return false }
  @bags = bags
  true
}

// Puts an item back in the trunk, unless it's in a tied bag.
pub fn Packing.unpack(edit self, item: Item) {
  if @knot_around(item) is none { @bags = without(@bags, item) }
}

// Puts all that's in a bag back in the trunk.
pub fn Packing.tip_out(edit self, color: Color) {
  require not @is_tied(color)
  claim @hangings == old @hangings and @bags.size == (old @bags).size
  claim every index, bag in old @bags {
    @bags[index] == if bag.color == color { Bag { color } } else { bag }
  }

  index = @bags.find_where(bag => bag.color == color) else return
  @bags[index].contents.clear()
}

// Empties and takes down every bag that isn't tied.
pub fn Packing.start_over(edit self) {
  claim @hangings == (old @hangings).filter(hanging => @is_tied(hanging.bag))
  claim every bag in @bags { bag.contents.is_empty() == not @is_tied(bag.color) }
  claim (self != old self) == (old self).can_start_over()

  for color in @bags.map(bag => bag.color) {
    if not @is_tied(color) { @tip_out(color) }
  }

  @hangings = @hangings.filter(hanging => @is_tied(hanging.bag))
}

// Whether starting over would change anything.
pub fn Packing.can_start_over(self) -> Bool {
  @bags.any(bag => not @is_tied(bag.color) and not bag.contents.is_empty())
    or @hangings.any(hanging => not @is_tied(hanging.bag))
}

fn without(take bags: List<Bag>, item: Item) -> List<Bag> {
  claim result.sum(bag => bag.count(item)) == 0
  claim every other: Item {
    other == item or result.sum(bag => bag.count(other)) == (old bags).sum(bag => bag.count(other))
  }

  claim result.size == (old bags).size and every index, bag in old bags {
    result[index] == Bag { ..bag, contents: bag.contents.filter(packed => packed.item != item) }
  }

  for index in 0..bags.size { bags[index].remove(item) }

  bags
}

pub fn Packing.spot_of(self, color: Color) -> Spot? {
  @hangings.first_where(hanging => hanging.bag == color)?.spot
}

// Hangs a bag outside any others that are on that hook.
pub fn Packing.hang(edit self, color: Color, spot: Spot) {
  claim @hangings
    == (old @hangings).filter(other => other.bag != color) + [Hanging { bag: color, spot }]
  claim @bags == old @bags
  claim every other: Color {
    @spot_of(other) == if other == color { some(spot) } else { (old self).spot_of(other) }
  }

  @take_down(color)
  @hangings.push(Hanging { bag: color, spot })
}

pub fn Packing.take_down(edit self, color: Color) {
  @hangings.retain(hanging => hanging.bag != color)
}

// The bags that still have to be hung. An empty one can stay in the car.
pub fn Packing.unhung(self) -> List<Bag> {
  @bags.filter(bag => not bag.contents.is_empty() and @spot_of(bag.color) is none)
}

pub fn Packing.is_ready(self) -> Bool {
  claim if result {
    every item in @shopping { @bags.sum(bag => bag.count(item)) == 1 }
  }

  // Nothing else holds the walk up.
  claim result
    == ((every item in @shopping { @bags.sum(bag => bag.count(item)) > 0 }) and every bag in @bags {
      bag.contents.is_empty() or any hanging in @hangings { hanging.bag == bag.color }
    })

  @shopping.all(item => @is_packed(item)) and @unhung().is_empty()
}

// The walker at the car, while the packing goes on. An empty bag is on its hook, since the player
// may hang a bag before filling it, and has to see it there. `walk` leaves such a bag in the car.
pub fn Packing.walker(self) -> Walker { Walker(@bags, wearing(@hangings, @bags)) }

// Sets off, unless something would be left behind.
pub fn Packing.walk(self, route: [Ground]) -> Trip? {
  claim (result is none) == not @is_ready()

  // Every item that was bought ends exactly once, as delivered, crushed or dropped.
  claim if result is some(trip) {
    every item: Item {
      trip.endings.count(ending => ending.item == item) == (if @shopping.has(item) { 1 } else { 0 })
    }
  }

  // It starts as it was packed and hung, and takes the route that it was given.
  claim if result is some(trip) {
    start = trip.frames[0]
    trip.route == route
      and start.bags == @bags
      and start.door_hand is none
      and is_hung_as_chosen(start.body, @hangings, @bags.filter(bag => not bag.contents.is_empty()))
  }

  // Every bag with anything in it comes along, and an empty one stays in the car.
  claim if result is some(trip) {
    every bag in @bags {
      carry_laws.times_hung(trip.frames[0].body, bag.color)
        == (if bag.contents.is_empty() { 0 } else { 1 })
    }
  }

  // An item is crushed only by a load that really rested on it.
  claim if result is some(trip) { harms.crushes_only_by_load(trip) }

  if not @is_ready() { return none }
  body = wearing(@hangings, @bags.filter(bag => not bag.contents.is_empty()))
  trip = Trip(Walker(@bags, body), route)
  proof harms.nothing_is_crushed_unloaded(trip)
  trip
}

pub fn Packing.is_same_but_for_knots(self, other: Packing) -> Bool {
  @shopping == other.shopping and @bags == other.bags and @hangings == other.hangings
}

pub fn Packing.gets_home(self, route: [Ground]) -> Bool { @walk(route)?.is_perfect() == true }
