import ./clues { Trace }
import ./crush_trace { trace_crush }
import ./fall_trace { trace_fall }
import ./trip { Trip }

// Finds the first thing that went wrong and why, or none if the walk was perfect.
pub fn first_disaster(trip: Trip) -> Trace? {
  for step in 0..trip.route.size {
    if trace_crush(trip, step) is some(found) { return found }
    if trace_fall(trip, step) is some(found) { return found }
  }

  none
}
