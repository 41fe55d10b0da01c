import ../rules/helpers { packing_of }
import ../rules/route { Ground }
import ../rules/way { Bagful }

test "of three bags that fall in one step, the outer is drawn falling first" {
  packing = packing_of([
    Bagful(:left, :finger, [(:melon, 0), (:potatoes, 0), (:soda, 2)]),
    Bagful(:left, :finger, [(:peach, 0)]),
    Bagful(:left, :finger, [(:peach, 0)]),
  ])
  reel = Film(packing.walk([each(Ground.path, Ground.lock)]) else panic("not ready"))
  [inner, middle, outer] =
    Color.all.filter_map(color => fall_of(reel, color)) else panic("three should fall")
  expect outer.start < middle.start < inner.start < inner.end
  expect outer.end <= middle.end <= inner.end
}
