fn handle(bag: Color, grams: Int) -> Handle { Handle { bag, grams } }

test "a hook holds exactly its limit, until the bags swing" {
  var arm = Arm { elbow: [handle(:red, 4000)] }
  expect arm.shed(100) == [] and arm.finger == []
  expect arm.shed(125) == [] and arm.finger == [handle(:red, 4000)]
}

test "a light outer bag goes before the heavy one that is the trouble" {
  var arm = Arm { finger: [handle(:green, 100), handle(:red, 7000), handle(:blue, 100)] }
  expect arm.shed(100).map(fallen => fallen.bag) == [:blue, :red]
  expect arm.finger == [handle(:green, 100)]
}

test "a bag from the shoulder pushes the others off ahead of it, a hook at a time" {
  var arm = Arm {
    shoulder: [handle(:red, 4500)],
    elbow: [handle(:blue, 1000)],
    finger: [handle(:green, 1000)],
  }

  expect arm.shed(100) == [] and arm.elbow.map(held => held.bag) == [:red, :blue]
  expect arm.shed(100) == [] and arm.finger.map(held => held.bag) == [:red, :blue, :green]
  expect arm.shed(100) == [handle(:green, 1000)]
}

test "a finger tires by what it carries, and by nothing else on the arm" {
  var arm = Arm { elbow: [handle(:red, 3000)], finger: [handle(:blue, 5000)] }
  arm.tire(10)
  expect arm.grip == 5000 and arm.shed(100) == []
  arm.tire(1)
  expect arm.shed(100) == [handle(:blue, 5000)]
}
