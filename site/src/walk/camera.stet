import ../art/pose { Point, point }
import ../rules/clues { Clue }
import ./film { Film }
import ./luggage

// `aim` is measured from the middle of the usual view.
pub data CloseUp { aim: Point = Point {}, zoom: F64 = 1.0 }

// The middle of the usual view, which follows the walker.
pub fn center(film: Film, time: F64) -> Point { film.track(time) + point(0.0, -240.0) }

// The closest view that has a clue's bags in it for the whole of its step.
pub fn close_up(film: Film, clue: Clue, is_still: Bool) -> CloseUp {
  start = F64(clue.step)
  end = if is_still { start } else { start + 1.0 }
  mouths = mouths_at(film, clue, start) + mouths_at(film, clue, end)
  var low = mouths.first() else return CloseUp {}
  var high = low
  for mouth in mouths {
    low = point(min(low.x, mouth.x), min(low.y, mouth.y))
    high = point(max(high.x, mouth.x), max(high.y, mouth.y))
  }

  span = high - low
  CloseUp {
    aim: low.toward(high, 0.5) + point(0.0, 36.0),
    zoom: min(660.0 / (span.x + 150.0), 630.0 / (span.y + 290.0)),
  }
}

fn mouths_at(film: Film, clue: Clue, time: F64) -> List<Point> {
  places = clue.bags.filter_map(bag => luggage.placement(film, bag, time))
  places.map(place => place.anchor + place.drop - center(film, time))
}
