import ./bagger
import ./classics { Classic }

test "any packing is the same after it's saved and read" (
  classic: Classic,
  moves: List<Move>,
  knots: List<Color>,
) {
  errand = classic.errand()
  var packing = replay(errand, moves, knots)
  bagger.finish(edit packing)
  packing.unpack(errand.shopping()[0])
  expect replay(errand, moves_of(packing), packing.knots.keys()) == packing
}
