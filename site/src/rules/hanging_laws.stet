// How the player's hangings become handles on the walker's arms. Only claims use these.
import ./bag { Bag, Color }
import ./body { Body, Side, Spot }
import ./hangings { Hanging }

// Those of these bags that were hung on a hook, from the first that was hung to the last.
pub spec fn hung_on(hangings: [Hanging], spot: Spot, bags: [Bag]) -> [Color] {
  hangings
    .filter(hanging => hanging.spot == spot and has_color(bags, hanging.bag))
    .map(hanging => hanging.bag)
}

// Each bag is on the hook that it was hung on, with later ones outside, and the fingers are fresh.
pub spec fn is_hung_as_chosen(body: Body, hangings: [Hanging], bags: [Bag]) -> Bool {
  body.left.grip == 6000 and body.right.grip == 6000 and every spot: Spot {
    body.on(spot).map(handle => handle.bag) == hung_on(hangings, spot, bags)
  }
}

pub spec fn has_color(bags: [Bag], color: Color) -> Bool {
  any bag in bags { bag.color == color }
}

pub spec fn times_on(hangings: [Hanging], spot: Spot, color: Color) -> Int {
  hangings.count(hanging => hanging.spot == spot and hanging.bag == color)
}

pub spec fn times_on_arm(hangings: [Hanging], side: Side, color: Color) -> Int {
  times_on(hangings, Spot { side, hook: :shoulder }, color)
    + times_on(hangings, Spot { side, hook: :elbow }, color)
    + times_on(hangings, Spot { side, hook: :finger }, color)
}

pub proof fn each_hanging_is_on_one_hook(hangings: [Hanging], color: Color) {
  claim times_on_arm(hangings, :left, color) + times_on_arm(hangings, :right, color)
    == hangings.count(hanging => hanging.bag == color)

  if hangings.size > 0 {
    each_hanging_is_on_one_hook(hangings[..hangings.size - 1], color)
  }
}
