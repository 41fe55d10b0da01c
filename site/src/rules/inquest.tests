import ./bag { Color, Drop }
import ./bagger
import ./body { Spot }
import ./classics { Classic }
import ./helpers { packing_of }
import ./route { Ground }
import ./way { Bagful }

fn story(bagfuls: [Bagful], route: [Ground]) -> List<Text> {
  trip = packing_of(bagfuls).walk(route) else panic("not ready")
  found = first_disaster(trip) else return []
  found.events.map(clue => "{clue.step}: {clue.text}") + [found.choice.text]
}

test "a crush is traced to what was packed on top, and not to what was beside it" {
  expect story(
    [Bagful(:left, :elbow, [(:peach, 0), (:can, 0), (:can, 0), (:soda, 1)])],
    [Ground.path; 5],
  )
    == [
      "3: The peach gave way under 1.6 kg from the can ×2.",
      "You packed the can ×2 on top of the peach in the red bag.",
    ]
}

test "a crush is traced through a roll" {
  expect story(
    [Bagful(:left, :elbow, [(:cheese, 0), (:can, 0), (:peach, 1)])],
    [:path, :stairs, :stairs],
  )
    == [
      "2: The peach gave way under 0.8 kg from the can.",
      "1: The bag swung, and the can rolled over the peach.",
      "You left the can room to roll over the peach in the red bag.",
    ]
}

test "a jar that only rolls along the bananas isn't blamed for the can that rolls onto them" {
  drops: List<Drop> = [(:bananas, 1), (:pickles, 1), (:cheese, 0), (:can, 0)]
  expect story([Bagful(:left, :elbow, drops)], [:stairs, :stairs]) == [
    "1: The bananas gave way under 1.4 kg from the pickles and the can.",
    "0: The bag swung, and the can rolled over the bananas.",
    "You left the can room to roll over the bananas in the red bag.",
  ]
}

test "the eggs on a finger are lost to a bag that was hung on the shoulder" {
  bagfuls = [
    Bagful(:left, :shoulder, [(:potatoes, 0), (:cheese, 2)]),
    Bagful(:left, :elbow, [(:potatoes, 0), (:milk, 2)]),
    Bagful(:left, :finger, [(:eggs, 0), (:soda, 2)]),
    Bagful(:left, :finger, [(:eggs, 0), (:milk, 2)]),
  ]
  expect story(bagfuls, [:stairs, :path, :path]) == [
    "2: The yellow bag fell from the left finger on the path. The pull was 6.7 kg, and its grip was down to 5.71 kg.",
    "1: The blue bag slid off the left elbow on the path. The pull was 5.25 kg, and it holds 4 kg.",
    "0: The red bag slid off the left shoulder on the stairs. The pull was 2.82 kg, and it holds 2.5 kg.",
    "You hung 2.25 kg on the left shoulder, in the red bag.",
  ]
}

test "a fall is traced through the door" {
  expect story(
    [Bagful(:left, :finger, [(:potatoes, 0), (:milk, 2)]), Bagful(:right, :finger, [(:melon, 0)])],
    [:door, :lock],
  )
    == [
      "1: The red bag fell from the right finger at the lock. The pull was 6.4 kg, and its grip was down to 5.48 kg.",
      "0: The left hand had less on it, so it took the door and passed the red bag to the right.",
      "You hung 6.4 kg on your two fingers, and the door left you only one.",
    ]
}

test "a slip after the door is told before the door is" {
  bagfuls = [
    Bagful(:left, :finger, [(:potatoes, 0)]),
    Bagful(:right, :finger, [(:potatoes, 0), (:cheese, 2)]),
    Bagful(:right, :elbow, [(:melon, 0)]),
  ]
  expect story(bagfuls, [:door, :stairs, :path]) == [
    "2: The red bag fell from the right finger on the path. The pull was 7.65 kg, and its grip was down to 5.76 kg.",
    "1: The green bag slid off the right elbow on the stairs. The pull was 4.25 kg, and it holds 4 kg.",
    "0: The left hand had less on it, so it took the door and passed the red bag to the right.",
    "You hung 3.4 kg on the right elbow, in the green bag.",
  ]
}

test "of two equal hands, neither is said to have had less" {
  melon: List<Drop> = [(:melon, 0)]
  expect story([Bagful(:left, :finger, melon), Bagful(:right, :finger, melon)], [:door, :lock])[1]
    == "0: The right hand had no more on it than the left, so it took the door and passed the blue bag to the left."
}

test "of a crush and a fall in the same step, the crush is traced" {
  falling = Bagful(:left, :finger, [(:melon, 0), (:soda, 2), (:cabbage, 2)])
  expect story([falling], [:stairs])[0].starts_with("0: The red bag fell")
  expect story([falling, Bagful(:right, :elbow, [(:peach, 0), (:can, 0)])], [:stairs]) == [
    "0: The peach gave way under 0.8 kg from the can.",
    "You packed the can on top of the peach in the blue bag.",
  ]
}

test "any loss has a trace, which starts at the first loss" (
  classic: Classic,
  drops: List<(u8, Color, u8)>,
  hangs: List<(Color, Spot)>,
) {
  errand = classic.errand()
  var packing = errand.unpacked()
  for (pick, color, column) in drops {
    _ = packing.pack(errand.shopping()[Int(pick) % packing.shopping.size], color, column % 3)
  }

  for (color, spot) in hangs { packing.hang(color, spot) }
  bagger.finish(edit packing)

  // The walker sets off even if something didn't fit, so that every input is tried.
  trip = Trip(packing.walker(), errand.route())
  first_loss =
    trip.frames.find_where(frame => frame.endings().any(ending => ending.fate != :delivered))
  expect first_disaster(trip).map(found => found.events[0].step + 1) == first_loss

  // Once something is lost, its fate never changes.
  for frame in trip.frames {
    expect frame.endings().all(ending => ending.fate == :delivered or trip.endings.has(ending))
  }
}
