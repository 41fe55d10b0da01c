// The walker and the shopping at one moment, and what a step does to them.
import ./arm { Handle }
import ./bag { Bag, Color, Packed, breaking_strain }
import ./body { Body, Side }
import ./carry_laws
import ./crush_laws
import ./ending_laws
import ./groceries { Item }
import ./route { Ground }
import ./settling

// A bag that's dropped stays among `bags`, and is only gone from the body.
pub type Walker {
  pub readonly bags: List<Bag>,
  pub readonly body: Body,
  pub readonly door_hand: Side? = none,
}
  claim carry_laws.is_laden_with(@body, @bags)

pub fn Walker.new(bags: [Bag], body: Body) -> Walker {
  proved require carry_laws.is_laden_with(body, bags)

  Walker { bags, body }
}

pub fn Walker.carrying_only(self, handles: [Handle]) -> Walker {
  body = Body { left: @body.left.with_only(handles), right: @body.right.with_only(handles) }
  prove carry_laws.worn(body) == carry_laws.worn(@body).filter(handle => handles.has(handle))
  Walker(@bags, body)
}

pub type Fate = delivered | crushed | dropped
pub data Ending { item: Item, fate: Fate }

pub fn items_with(endings: [Ending], fate: Fate) -> List<Item> {
  claim every item: Item {
    result.count(other => other == item)
      == endings.count(ending => ending.item == item and ending.fate == fate)
  }

  endings
    .filter(ending => ending.fate == fate)
    .map(ending => ending.item)
    .sorted_by(item => item.id)
}

pub spec fn Walker.count(self, item: Item) -> Int { @bags.sum(bag => bag.count(item)) }

pub fn Walker.step(edit self, ground: Ground, lean: Side) {
  claim carry_laws.moves_handles(old self, ground, self)
  claim crush_laws.strains_bags(old self, ground, self)

  jostle_carried(edit @bags, @body, ground, lean)
  if ground == :door { @door_hand = @body.free_a_hand() } else { @body.carry(ground) }
}

fn jostle_carried(edit bags: List<Bag>, body: Body, ground: Ground, lean: Side) {
  claim bags.size == old bags.size
  claim every index, bag in old bags {
    if carry_laws.times_hung(body, bag.color) > 0 {
      crush_laws.is_jostled(bag, ground, bags[index])
    } else {
      bags[index] == bag
    }
  }

  // The law covers this, but the proof that a Walker stays laden needs it said.
  claim every index, bag in old bags {
    bags[index].color == bag.color and carry_laws.grams_in(bags[index]) == carry_laws.grams_in(bag)
  }

  for index in 0..bags.size {
    if body.carries(bags[index].color) { jostle(edit bags[index], ground, lean) }
  }
}

// On smooth ground an overloaded thing gives way slowly, but one jolt is enough.
fn jostle(edit bag: Bag, ground: Ground, lean: Side) {
  claim crush_laws.is_jostled(old bag, ground, bag)

  // The law covers this, but the proof that a Walker stays laden needs it said.
  claim carry_laws.grams_in(bag) == carry_laws.grams_in(old bag)

  if ground.is_rough() {
    settling.squeeze(edit bag, breaking_strain)
    settling.swing(edit bag, lean)
  } else {
    settling.squeeze(edit bag, ground.beats)
  }
}

// Something that was crushed before its bag fell counts only as crushed.
fn Walker.fate(self, bag: Color, packed: Packed) -> Fate {
  if packed.is_crushed() { :crushed } else if @body.carries(bag) { :delivered } else { :dropped }
}

// How each item ends, if the walk ends now.
pub fn Walker.endings(self) -> List<Ending> {
  claim every item: Item { result.count(ending => ending.item == item) == @count(item) }
  claim result == ending_laws.endings_of(self)

  var endings = List<Ending>()
  for bag in @bags { endings.append(@endings_in(bag)) }

  endings
}

fn Walker.endings_in(self, bag: Bag) -> List<Ending> {
  claim every item: Item {
    result.count(ending => ending.item == item) == bag.count(item)
  }

  bag.contents.map(packed => Ending { item: packed.item, fate: @fate(bag.color, packed) })
}
