import ./arm { Handle }

const peach = Item { id: 0, kind: :peach }
const milk = Item { id: 1, kind: :milk }
const soda = Item { id: 2, kind: :soda }
const left_elbow = Spot { side: :left, hook: :elbow }

fn packed() -> Packing {
  var packing = Packing([peach, milk, soda], [:red, :blue, :green])
  expect packing.pack(milk, :red, 0)
    and packing.pack(peach, :red, 0)
    and packing.pack(soda, :blue, 0)
  packing
}

test "an item that doesn't fit stays where it was" {
  var packing = packed()
  expect not packing.pack(soda, :red, 0)
  expect not packing.pack(soda, :orange, 0)
  expect packing == packed()
}

test "an item isn't in its own way" {
  var packing = packed()
  expect packing.landing(milk, :red, 0)?.bottom == 2
  expect packing.pack(milk, :red, 0)
  expect packing.bag(:red)?.items() == [peach, milk]
}

test "the walk waits until everything is packed and every bag that's used is hung" {
  var packing = packed()
  packing.hang(:red, left_elbow)
  expect packing.walk([:path]) is none
  packing.hang(:blue, left_elbow)
  expect packing.walk([:path])?.items(:delivered) == [peach, milk, soda]
  packing.unpack(peach)
  expect packing.trunk() == [peach] and packing.walk([:path]) is none
}

test "a bag that's hung again moves to the outside" {
  var packing = packed()
  for color in [Color.red, Color.blue, Color.red] { packing.hang(color, left_elbow) }

  expect packing.walker().body.left.elbow
    == [Handle { bag: :blue, grams: 1500 }, Handle { bag: :red, grams: 1150 }]
}

test "an empty bag stays in the car, even if it was hung" {
  var packing = packed()
  for color in [Color.red, Color.green, Color.blue] { packing.hang(color, left_elbow) }

  expect packing.walker().body.left.elbow.map(handle => handle.bag) == [:red, :green, :blue]
  trip = packing.walk([:path]) else panic("not ready")
  expect trip.frames[0].body.left.elbow.map(handle => handle.bag) == [:red, :blue]
}

test "nothing goes into a tied bag, comes out of it or moves in it, until it's untied" {
  var packing = packed()
  packing.tie(:red)
  tied = copy packing
  for (item, color) in [(soda, Color.red), (peach, Color.green), (peach, Color.red)] {
    expect packing.knot_against(item, color) == :red and packing.landing(item, color, 2) is none
    expect not packing.pack(item, color, 2)
  }

  packing.unpack(milk)
  expect packing == tied
  expect packing.pack(soda, :green, 0)
  packing.untie(:red)
  expect packing.pack(soda, :red, 2) and packing.pack(peach, :green, 0)
}

test "an empty bag can't be tied, and nor can one that the errand doesn't have" {
  var packing = packed()
  for color in [Color.green, Color.orange] { packing.tie(color) }

  expect packing == packed()
}

test "the order of tying doesn't matter" {
  var one = packed(), other = packed()
  for color in [Color.red, Color.blue] { one.tie(color) }
  for color in [Color.blue, Color.red, Color.blue] { other.tie(color) }

  expect one == other and one != packed()
}

test "starting over leaves the tied bags packed, and on their hooks in their order" {
  var packing = packed()
  for color in [Color.blue, Color.green, Color.red] { packing.hang(color, left_elbow) }
  for color in [Color.red, Color.blue] { packing.tie(color) }

  // Only the empty green bag is left to take down.
  expect packing.can_start_over()
  packing.start_over()
  expect packing.bags == packed().bags and not packing.can_start_over()
  expect packing.hangings.map(hanging => hanging.bag) == [:blue, :red]

  packing.untie(:red)
  packing.start_over()
  expect packing.trunk() == [peach, milk] and packing.spot_of(:red) is none
  packing.untie(:blue)
  packing.start_over()
  expect packing == Packing([peach, milk, soda], [:red, :blue, :green])
}
