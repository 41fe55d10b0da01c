import ./bagger

test "any packing is the same after it's saved and read" (errand: Errand, moves: List<Move>) {
  var packing = replay(errand, moves)
  bagger.finish(edit packing)
  packing.unpack(errand.shopping()[0])
  expect replay(errand, moves_of(packing)) == packing
}
