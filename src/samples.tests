// Builds tallies for the other modules' tests.
import ./tally { Distance, Metres, Tally, Weld }

pub fn distance_of(metres: F64) -> Distance {
  Distance.of(Metres.from_float(metres, :half_even) else panic("too far")) else panic("too far")
}

pub fn welds_at(distances: [F64]) -> List<Weld> {
  List.filled_by(distances.size, at => Weld { id: "W{at}", distance: distance_of(distances[at]) })
}

pub fn tally_of(welds: [F64], valves: [F64] = []) -> Tally {
  Tally { welds: welds_at(welds), valves: valves.map(at => distance_of(at)), defects: [] }
}
