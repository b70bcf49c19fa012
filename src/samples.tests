// Builds tallies for the other modules' tests.
import ./tally { Distance, Metres, Weld }

pub fn distance_of(metres: F64) -> Distance {
  Distance.of(Metres.from_float(metres, :half_even) else panic("too far")) else panic("too far")
}

pub fn welds_at(distances: [F64]) -> List<Weld> {
  List.filled_by(distances.size, at => Weld { id: "W{at}", distance: distance_of(distances[at]) })
}
