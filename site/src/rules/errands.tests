import ./bagger
import ./helpers { expect_a_way_home }

test "every errand can be done without a loss" { expect_a_way_home(Errand.all[each(0..6)]) }

test "the bagger fits everything in, and never gets it all home" {
  errand = Errand.all[each(0..6)]
  var packing = errand.unpacked()
  bagger.finish(edit packing)
  trip = packing.walk(errand.route()) else panic("something was left in the car")
  expect trip.items(:delivered).size < packing.shopping.size
}

// The replay and the film both take it that there's one door.
test "every errand has one door, with its lock straight after" {
  way = Errand.all[each(0..6)].route()
  expect way.count(ground => ground == :door) == 1 and way.count(ground => ground == :lock) == 1
  expect way.find(:door).map(door => door + 1) == way.find(:lock)
}
