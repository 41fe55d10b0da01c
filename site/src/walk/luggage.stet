// Where each bag is at any moment of a film.
import ../art/grocery { cell }
import ../art/house { counter_height }
import ../art/pose { Hanger, Point, ease, mix, point }
import ../art/tote { Piece, carried_height, pieces }
import ../rules/bag { Color }
import ./film { Film, part_at, step_at }

// `anchor` is the top of the handle, in the terrain's coordinates, and `tilt` turns the bag about
// it.
pub data Placement { anchor: Point, drop: Point, tilt: F64 }

const slack = point(0.0, 22.0)

fn Placement.toward(self, other: Placement, part: F64) -> Placement {
  Placement {
    anchor: @anchor.toward(other.anchor, part),
    drop: @drop.toward(other.drop, part),
    tilt: mix(@tilt, other.tilt, part),
  }
}

fn standing_on(floor: Point, tilt: F64) -> Placement {
  Placement { anchor: floor - slack - point(0.0, carried_height), drop: slack, tilt }
}

// Returns none for an empty bag that was left in the car.
pub fn placement(film: Film, bag: Color, time: F64) -> Placement? {
  if fall_of(film, bag) is some(fall) and time >= fall.start {
    from = try carried(film, bag, fall.start)
    part = min(1.0, (time - fall.start) / (fall.end - fall.start))
    floor = film.terrain.floor_at(from.anchor.x + momentum(film, fall.start)) + point(0.0, 14.0)
    landed = standing_on(floor, 9.0)
    var falling = from.toward(landed, part * part)
    falling.anchor.x = mix(from.anchor.x, landed.anchor.x, part)
    return falling
  }

  held = try carried(film, bag, time)
  held.toward(standing_on(counter_place(film, bag), 0.0), ease(time - film.arrival()))
}

// A bag that's dropped on the move flies on for as far as that step goes.
fn momentum(film: Film, time: F64) -> F64 {
  film.track(time.floor() + 1.0).x - film.track(time.floor()).x
}

fn carried(film: Film, bag: Color, time: F64) -> Placement? {
  (step, stance) = (step_at(time), film.pose(time))
  before = try stance.hanger(film.frame(step).body, bag)
  after = stance.hanger(film.frame(step + 1).body, bag) else before
  hanging(film, before, time).toward(hanging(film, after, time), ease(part_at(time)))
}

fn hanging(film: Film, hanger: Hanger, time: F64) -> Placement {
  Placement { anchor: film.feet(time) + hanger.anchor, drop: hanger.drop, tilt: film.sway(time) }
}

// The bags are set down on either side of the walker by turns.
fn counter_place(film: Film, bag: Color) -> Point {
  side = if Int(bag) % 2 == 0 { -1.0 } else { 1.0 }
  film.terrain.kitchen() + point(side * (140.0 + F64(Int(bag) / 2) * 96.0), -counter_height)
}

// The times at which a bag leaves the fingertip and hits the ground.
pub data Fall { start: F64, end: F64 }

// Bags that fall in the same step go one after another, outermost first.
pub fn fall_of(film: Film, bag: Color) -> Fall? {
  if film.frame(film.trip.route.size).body.carries(bag) { return none }
  step = try film.trip.frames.find_last_where(frame => frame.body.carries(bag))
  laden = film.frame(step).body
  from_tip = try laden.on(try laden.spot_of(bag)).reversed().find_where(handle => handle.bag == bag)
  start = F64(step) + 0.7 * F64(from_tip) / F64(from_tip + 1)
  Fall { start, end: min(start + 0.8 / F64(film.ground(step).beats), F64(step + 1)) }
}

pub fn contents(film: Film, bag: Color, time: F64) -> List<Piece> {
  inside = settling(film, bag, time)
  fall = fall_of(film, bag) else return inside
  part = (time - fall.end).clamp(0.0, 1.0)
  List.filled_by(
    inside.size,
    place => spilled(inside[place], F64(place) - F64(inside.size) / 2.0, part),
  )
}

// A piece that's bouncing out of a dropped bag, to its own place in a row on the ground.
fn spilled(piece: Piece, place: F64, part: F64) -> Piece {
  height = F64(piece.item.kind.height) * cell * piece.squash
  rest = point(place * 72.0, 140.0 + F64(piece.item.id % 3) * 12.0 - height)
  hop = point(0.0, 420.0 * part * (1.0 - part))
  Piece {
    ..piece,
    corner: piece.corner.toward(rest, part) - hop,
    turn: part * (place * 14.0 + 7.0),
  }
}

// A bag's contents, on their way from one frame to the next.
fn settling(film: Film, bag: Color, time: F64) -> List<Piece> {
  (step, part) = (step_at(time), ease(part_at(time)))
  before = pieces_at(film, bag, step)
  pieces_at(film, bag, step + 1).map(next => {
    last = before.first_where(piece => piece.item == next.item) else next
    rolled = (next.corner.x - last.corner.x) / cell

    // A can rolls clear of what it stood on before it drops.
    (across, down) = if rolled == 0.0 { (part, part) } else { (ease(part * 1.5), part.powi(4)) }
    Piece {
      item: next.item,
      corner: point(
        mix(last.corner.x, next.corner.x, across),
        mix(last.corner.y, next.corner.y, down),
      ),
      turn: rolled * across * 360.0,
      squash: mix(last.squash, next.squash, part),
      mood: if part < 0.5 { last.mood } else { next.mood },
    }
  })
}

fn pieces_at(film: Film, color: Color, step: Int) -> List<Piece> {
  film.frame(step).bags.filter(bag => bag.color == color).flat_map(pieces)
}
