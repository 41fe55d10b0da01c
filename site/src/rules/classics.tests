import ./helpers { expect_a_way_home, shoved }

test "every errand can be done without a loss" {
  expect_a_way_home(Classic.all[each(0..6)].errand())
}

test "the bagger fits everything in, and never gets it all home" {
  errand = Classic.all[each(0..6)].errand()
  packing = shoved(errand)
  trip = packing.walk(errand.route()) else panic("something was left in the car")
  expect trip.items(:delivered).size < packing.shopping.size
}

// The replay and the film both take it that there's one door.
test "every errand has one door, with its lock straight after" {
  route = Classic.all[each(0..6)].errand().route()
  expect route.count(ground => ground == :door) == 1 and route.count(ground => ground == :lock) == 1
  expect route.find(:door).map(door => door + 1) == route.find(:lock)
}

test "the six have the things and the bags that they always had" {
  expect Classic.all
      .map(classic => classic.errand())
      .map(errand => (errand.shopping().size, errand.unpacked().bags.size))
    == [(9, 2), (17, 3), (16, 4), (22, 5), (14, 4), (25, 6)]
}
