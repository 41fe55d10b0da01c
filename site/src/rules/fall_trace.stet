// Traces a dropped bag back, hook by hook, to where the bags were hung.
import ./arm { Handle, pull, weight }
import ./bag { Color }
import ./body { Side, Spot }
import ./clues { Clue, Trace }
import ./route { Ground }
import ./trip { Trip }
import ./words { capitalized, kilos }

// Returns none if nothing fell in this step.
pub fn trace_fall(trip: Trip, step: Int) -> Trace? {
  fingers = Side.all.map(side => Spot { side, hook: :finger })
  finger = try fingers.first_where(
    spot => leavers(trip, step, spot).any(bag => not trip.frames[step + 1].body.carries(bag))
  )
  var found = trace_overload(trip, step, finger)
  found.events.sort_by(clue => -clue.step)
  found
}

// Explains why a hook let go. If a bag had slid down to it, and tipped the balance or wore out the
// grip, the question moves up the arm, to why that bag slid.
fn trace_overload(trip: Trip, step: Int, spot: Spot) -> Trace {
  start = trip.frames[0].body
  held = trip.frames[step].body.on(spot)
  hung_here = held.filter(handle => start.spot_of(handle.bag) == spot)
  var events: List<Clue> = [letting_go(trip, step, spot)]
  if is_too_much(hung_here, trip, step, spot) {
    return Trace { events, choice: overloading(trip, spot) }
  }

  if handover(trip, step, spot) is some(clue) { events.push(clue) }
  never_slid = held.filter(handle => start.spot_of(handle.bag)?.hook == spot.hook)
  if not hung_here.is_empty() and is_too_much(never_slid, trip, step, spot) {
    return Trace { events, choice: filling_both_hands(never_slid) }
  }

  slips = held
    .filter(handle => not never_slid.has(handle))
    .map(handle => last_slip(trip, step, handle.bag, spot))
  (slip_step, from) = slips.max_by(slip => slip.0) else panic("something overloaded the hook")
  earlier = trace_overload(trip, slip_step, from)
  Trace { events: events + earlier.events, choice: earlier.choice }
}

// Other bags may have worn a finger's grip down, so these have to fail without them too.
fn is_too_much(handles: [Handle], trip: Trip, step: Int, spot: Spot) -> Bool {
  pull(handles, trip.route[step].swing) > trip.frames[step + 1].body.hold(spot)
    and is_at_fault(handles, trip)
}

// Whether any of these bags would slide or fall if the rest stayed in the car.
fn is_at_fault(handles: [Handle], trip: Trip) -> Bool {
  start = trip.frames[0]
  alone = Trip(start.carrying_only(handles), trip.route)
  end = alone.frames[trip.route.size]
  colors(handles).any(bag => end.body.spot_of(bag)?.hook != start.body.spot_of(bag)?.hook)
}

// The step in which a bag slid down to this kind of hook, and where it came from.
fn last_slip(trip: Trip, step: Int, bag: Color, spot: Spot) -> (Int, Spot) {
  for earlier in reverse 0..step {
    if trip.frames[earlier].body.spot_of(bag) is some(from) and from.hook != spot.hook {
      return (earlier, from)
    }
  }

  panic("the bag was hung on another hook")
}

fn colors(handles: [Handle]) -> List<Color> { handles.map(handle => handle.bag) }

// The bags that left a hook in this step, outermost first.
fn leavers(trip: Trip, step: Int, spot: Spot) -> List<Color> {
  kept = trip.frames[step + 1].body.on(spot)
  colors(trip.frames[step].body.on(spot).filter(handle => not kept.has(handle))).reversed()
}

table setting(ground: Ground) -> Str {
  :path    => "on the path"
  :cobbles => "on the cobbles"
  :stairs  => "on the stairs"
  :cat     => "as you hopped over the cat"
  :door    => "at the door"
  :lock    => "at the lock"
  :hall    => "in the hall"
}

fn letting_go(trip: Trip, step: Int, spot: Spot) -> Clue {
  (ground, held) = (trip.route[step], trip.frames[step].body.on(spot))
  (verb, holder) = if spot.hook == :finger {
    ("fell from", "its grip was down to")
  } else {
    ("slid off", "it holds")
  }

  what = "{capitalized(words.bags(leavers(trip, step, spot)))} {verb} the {spot.label()} {setting(ground)}."

  // These are rounded away from each other, so that a near thing never reads as a tie.
  pulled = pull(held, ground.swing).ceil_div(10) * 10
  hold = trip.frames[step + 1].body.hold(spot) / 10 * 10
  why = "The pull was {kilos(pulled)}, and {holder} {kilos(hold)}."
  Clue { step, text: "{what} {why}", bags: colors(held) }
}

// The door, if it has passed any bags to this hook.
fn handover(trip: Trip, step: Int, spot: Spot) -> Clue? {
  door = try trip.route[..step].find_last(:door)
  free = try trip.frames[door + 1].door_hand
  passed = colors(trip.frames[door].body.arm(free).finger)
  if passed.is_empty() or spot != Spot { side: free.other(), hook: :finger } { return none }
  laden = trip.frames[door].body
  is_tie = weight(laden.left.finger) == weight(laden.right.finger)
  reason = if is_tie { "had no more on it than the {spot.side.name}" } else { "had less on it" }
  text = "The {free.name} hand {reason}, so it took the door and passed {words.bags(passed)} to the {spot.side.name}."
  Clue { step: door, text, bags: passed }
}

fn overloading(trip: Trip, spot: Spot) -> Clue {
  hung = trip.frames[0].body.on(spot)
  text = "You hung {kilos(weight(hung))} on the {spot.label()}, in {words.bags(colors(hung))}."
  Clue { step: 0, text, bags: colors(hung) }
}

fn filling_both_hands(handles: [Handle]) -> Clue {
  text = "You hung {kilos(weight(handles))} on your two fingers, and the door left you only one."
  Clue { step: 0, text, bags: colors(handles) }
}
