// The player's choices: what goes in which bag, and where each bag hangs.
import ./arm { Arm, Handle }
import ./bag { Bag, Color }
import ./body { Body, Side, Spot }
import ./carry_laws
import ./groceries { Item }
import ./route { Ground }
import ./stacking { Block }
import ./trip { Trip }
import ./walker { Walker }

pub data Hanging { bag: Color, spot: Spot }

// `hangings` is in the order that the bags were hung, so on any one hook the later is the outer.
pub type Packing {
  pub readonly shopping: List<Item>,
  pub readonly bags: List<Bag>,
  pub readonly hangings: List<Hanging>,
}
  // The bags hold only what was bought, and none of it twice.
  claim every item: Item {
    @bags.sum(bag => bag.count(item)) <= (if @shopping.has(item) { 1 } else { 0 })
  }
  // Each bag has a color of its own, and is hung in one place at most.
  claim carry_laws.are_distinct(@bags)
  claim every color: Color { @hangings.count(hanging => hanging.bag == color) <= 1 }

pub fn Packing.new(shopping: [Item], colors: [Color]) -> Packing {
  require colors.all(color => colors.count(other => other == color) == 1)

  Packing { shopping, bags: colors.map(color => Bag { color }), hangings: [] }
}

pub fn Packing.bag(self, color: Color) -> Bag? { @bags.first_where(bag => bag.color == color) }

pub fn Packing.is_packed(self, item: Item) -> Bool { @bags.sum(bag => bag.count(item)) > 0 }

pub fn Packing.trunk(self) -> List<Item> { @shopping.filter(item => not @is_packed(item)) }

// Where an item would land if it were moved to this column, or none if there's no room.
pub fn Packing.landing(self, item: Item, color: Color, column: Int) -> Block? {
  var bag = try @bag(color)
  bag.remove(item)
  bag.landing(item, column)
}

// Moves an item to a bag from wherever it is. Returns false if there's no room.
pub fn Packing.pack(edit self, item: Item, color: Color, column: Int) -> Bool {
  claim result or identical(self, old self)

  if not @shopping.has(item) { return false }
  var bags = without(@bags, item)
  index = bags.find_where(bag => bag.color == color) else return false
  if not bags[index].add(item, column) { return false }
  @bags = bags
  true
}

pub fn Packing.unpack(edit self, item: Item) { @bags = without(@bags, item) }

fn without(take bags: List<Bag>, item: Item) -> List<Bag> {
  claim result.sum(bag => bag.count(item)) == 0
  claim every other: Item {
    other == item or result.sum(bag => bag.count(other)) == (old bags).sum(bag => bag.count(other))
  }

  for index in 0..bags.size { bags[index].remove(item) }

  bags
}

pub fn Packing.spot_of(self, color: Color) -> Spot? {
  @hangings.first_where(hanging => hanging.bag == color)?.spot
}

// Hangs a bag outside any others that are on that hook.
pub fn Packing.hang(edit self, color: Color, spot: Spot) {
  @take_down(color)
  @hangings.push(Hanging { bag: color, spot })
}

pub fn Packing.take_down(edit self, color: Color) {
  @hangings.retain(hanging => hanging.bag != color)
}

// The bags that still have to be hung. An empty one can stay in the car.
pub fn Packing.unhung(self) -> List<Bag> {
  @bags.filter(bag => not bag.contents.is_empty() and @spot_of(bag.color) is none)
}

pub fn Packing.is_ready(self) -> Bool {
  claim if result {
    every item in @shopping { @bags.sum(bag => bag.count(item)) == 1 }
  }

  @shopping.all(item => @is_packed(item)) and @unhung().is_empty()
}

// The walker, holding those of these bags that have been hung.
fn Packing.wearing(self, bags: [Bag]) -> Body {
  claim every color: Color { carry_laws.times_hung(result, color) <= 1 } by {
    each_hanging_is_on_one_hook(@hangings, color)
  }

  claim every handle in carry_laws.worn(result) { carry_laws.is_handle_of_one(handle, bags) }

  Body { left: @arm(:left, bags), right: @arm(:right, bags) }
}

fn Packing.arm(self, side: Side, bags: [Bag]) -> Arm {
  Arm {
    shoulder: @handles(Spot { side, hook: :shoulder }, bags),
    elbow: @handles(Spot { side, hook: :elbow }, bags),
    finger: @handles(Spot { side, hook: :finger }, bags),
  }
}

fn Packing.handles(self, spot: Spot, bags: [Bag]) -> List<Handle> {
  claim result.map(handle => handle.bag) == hung_on(@hangings, spot, bags)
  claim every handle in result { carry_laws.is_handle_of_one(handle, bags) }
  claim every color: Color {
    result.count(handle => handle.bag == color) <= times_on(@hangings, spot, color)
  }

  var handles = List<Handle>()
  for index, hanging in @hangings {
    invariant handles.map(handle => handle.bag) == hung_on(@hangings[..index], spot, bags)
    invariant every color: Color {
      handles.count(handle => handle.bag == color) <= times_on(@hangings[..index], spot, color)
    }

    if hanging.spot == spot and bags.first_where(bag => bag.color == hanging.bag) is some(bag) {
      handles.push(Handle { bag: bag.color, grams: bag.grams() })
    }
  }

  handles
}

// Those of these bags that were hung on a hook, from the first that was hung to the last.
pub spec fn hung_on(hangings: [Hanging], spot: Spot, bags: [Bag]) -> [Color] {
  hangings
    .filter(hanging => hanging.spot == spot and bags.any(bag => bag.color == hanging.bag))
    .map(hanging => hanging.bag)
}

spec fn times_on(hangings: [Hanging], spot: Spot, color: Color) -> Int {
  hangings.count(hanging => hanging.spot == spot and hanging.bag == color)
}

spec fn times_on_arm(hangings: [Hanging], side: Side, color: Color) -> Int {
  times_on(hangings, Spot { side, hook: :shoulder }, color)
    + times_on(hangings, Spot { side, hook: :elbow }, color)
    + times_on(hangings, Spot { side, hook: :finger }, color)
}

proof fn each_hanging_is_on_one_hook(hangings: [Hanging], color: Color) {
  claim times_on_arm(hangings, :left, color) + times_on_arm(hangings, :right, color)
    == hangings.count(hanging => hanging.bag == color)

  if hangings.size > 0 {
    each_hanging_is_on_one_hook(hangings[..hangings.size - 1], color)
  }
}

pub fn Packing.walker(self) -> Walker { Walker(@bags, @wearing(@bags)) }

// Sets off, unless something would be left behind.
pub fn Packing.walk(self, route: [Ground]) -> Trip? {
  claim (result is none) == not @is_ready()

  // Every item that was bought ends exactly once, as delivered, crushed or dropped.
  claim if result is some(trip) {
    every item: Item {
      trip.endings.count(ending => ending.item == item) == (if @shopping.has(item) { 1 } else { 0 })
    }
  }

  if not @is_ready() { return none }
  body = @wearing(@bags.filter(bag => not bag.contents.is_empty()))
  Trip(Walker(@bags, body), route)
}
