// Where the player hung each bag, and the laden body that comes of it.
import ./arm { Arm, Handle }
import ./bag { Bag, Color }
import ./body { Body, Side, Spot }
import ./carry_laws
import ./hanging_laws { has_color, hung_on, is_hung_as_chosen, times_on }

pub data Hanging { bag: Color, spot: Spot }

// The walker's body, holding those of these bags that have been hung.
pub fn wearing(hangings: [Hanging], bags: [Bag]) -> Body {
  claim every color: Color {
    carry_laws.times_hung(result, color)
      == if has_color(bags, color) { hangings.count(hanging => hanging.bag == color) } else { 0 }
  } by {
    hanging_laws.each_hanging_is_on_one_hook(hangings, color)
  }

  claim every handle in carry_laws.worn(result) { carry_laws.is_handle_of_one(handle, bags) }
  claim is_hung_as_chosen(result, hangings, bags)

  Body { left: arm(hangings, :left, bags), right: arm(hangings, :right, bags) }
}

fn arm(hangings: [Hanging], side: Side, bags: [Bag]) -> Arm {
  Arm {
    shoulder: handles_on(hangings, Spot { side, hook: :shoulder }, bags),
    elbow: handles_on(hangings, Spot { side, hook: :elbow }, bags),
    finger: handles_on(hangings, Spot { side, hook: :finger }, bags),
  }
}

fn handles_on(hangings: [Hanging], spot: Spot, bags: [Bag]) -> List<Handle> {
  claim result.map(handle => handle.bag) == hung_on(hangings, spot, bags)
  claim every handle in result { carry_laws.is_handle_of_one(handle, bags) }
  claim every color: Color {
    result.count(handle => handle.bag == color)
      == if has_color(bags, color) { times_on(hangings, spot, color) } else { 0 }
  }

  var handles = List<Handle>()
  for hanging in hangings {
    if hanging.spot == spot and bags.first_where(bag => bag.color == hanging.bag) is some(bag) {
      handles.push(Handle { bag: bag.color, grams: bag.grams() })
    }
  }

  handles
}
