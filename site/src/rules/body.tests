fn handle(bag: Color, grams: Int) -> Handle { Handle { bag, grams } }

test "the door hand is chosen by weight, and not by the number of bags or by the elbows" {
  var body = Body {
    left: Arm { elbow: [handle(:yellow, 4000)], finger: [handle(:red, 300), handle(:blue, 300)] },
    right: Arm { finger: [handle(:green, 700)] },
  }

  expect body.free_a_hand() == :left
  expect body.right.finger.map(held => held.bag) == [:green, :red, :blue]
  expect body.spot_of(:yellow) == Spot { side: :left, hook: :elbow }
}

test "with equal hands, the right one opens the door" {
  var body = Body {
    left: Arm { finger: [handle(:red, 500)] },
    right: Arm { finger: [handle(:blue, 500)] },
  }

  expect body.free_a_hand() == :right
  expect body.spot_of(:blue) == Spot { side: :left, hook: :finger }
  expect body.spot_of(:green) is none
}

test "the door leaves the elbows, the shoulders and the grips as they were" {
  elbow = [handle(:red, 300), handle(:blue, 400)]
  shoulder = [handle(:green, 500), handle(:yellow, 600)]
  var body = Body { right: Arm { shoulder, elbow, finger: [], grip: 5000 } }
  before = body
  expect body.free_a_hand() == :right and body == before
}
