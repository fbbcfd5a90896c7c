// Reads a floor in bands, each so narrow that no edge starts or ends inside it. Within a band, a
// question about the plane becomes one about a sorted list.
import ./geometry { Axis, Point, Span }

// Positions in a floor's rooms, that room's rings, and that ring's edges.
pub data EdgeId { room: Int, ring: Int, index: Int }

// An edge faces away from its room. It `faces_high` if that's to the east or the north.
pub data Edge { id: EdgeId, axis: Axis, at: Int, span: Span, faces_high: Bool }

pub fn Edge.middle(self) -> Point { @axis.point(@at, @span.middle()) }

pub type Heading = north | east | south | west

pub fn Edge.heading(self) -> Heading {
  match @axis {
    :x => if @faces_high { :east } else { :west }
    :y => if @faces_high { :north } else { :south }
  }
}

// Where two rooms touch, one ends before the other begins.
fn order_in_band(edge: Edge) -> (Int, Bool) { (edge.at, not edge.faces_high) }

// Visits the bands from low to high, each with the edges of this axis that cross it, in order.
pub fn each_band(edges: [Edge], axis: Axis, visit: fn(Span, [Edge])) {
  waiting = edges
    .filter(edge => edge.axis == axis and edge.span.length() > 0)
    .sorted_by(edge => edge.span.low)
  var stops = waiting.map(edge => edge.span.low) + waiting.map(edge => edge.span.high)
  stops.sort()
  stops.dedup()

  var crossing = List<Edge>(), next = 0
  for stop in 1..stops.size {
    band = Span { low: stops[stop - 1], high: stops[stop] }
    crossing.retain(edge => edge.span.high > band.low)
    while waiting.get(next) is some(edge) and edge.span.low == band.low {
      place = crossing.partition_point(other => order_in_band(other) <= order_in_band(edge))
      crossing.insert(place, edge)
      next += 1
    }

    visit(band, crossing)
  }
}

// Joins what was found in one band to the same thing in the band before it.
pub type Runs<K: Key + Copy + Owned> {
  pub readonly found: List<(K, Span)> = [],
  latest: Map<K, Int> = Map(),
}

pub fn Runs.new() -> Runs<K> { Runs<K> {} }

pub fn Runs.add(edit self, key: K, band: Span) {
  if @latest.get(key) is some(run) and @found[run].1.high == band.low {
    @found[run].1 = Span { low: @found[run].1.low, high: band.high }
  } else {
    @latest[key] = @found.size
    @found.push((key, band))
  }
}

test "a run ends where a band lacks it" {
  var runs = Runs<Int>.new()
  for low in [0, 1, 3] { runs.add(7, Span { low, high: low + 1 }) }
  expect runs.found == [(7, Span { low: 0, high: 2 }), (7, Span { low: 3, high: 4 })]
}
