// Reads a floor in bands, each so narrow that no edge starts or ends inside it. Within a band, a
// question about the plane becomes one about a sorted list.
import ./geometry { Axis, Point, Span }

// Positions in a floor's rooms, that room's rings, and that ring's edges.
pub data EdgeId { room: Int, ring: Int, index: Int }

// An edge faces away from its room. It `faces_high` if that's to the east or the north.
pub data Edge { id: EdgeId, axis: Axis, at: Int, span: Span, faces_high: Bool }

pub fn Edge.middle(self) -> Point { @axis.point(@at, @span.middle()) }

pub type Heading = north | east | south | west

pub fn Edge.heading(self) -> Heading {
  match @axis {
    :x => if @faces_high { :east } else { :west }
    :y => if @faces_high { :north } else { :south }
  }
}

// Where two rooms touch, one ends before the other begins.
fn order_in_band(edge: Edge) -> (Int, Bool) { (edge.at, not edge.faces_high) }

pub spec fn is_in_order(crossing: [Edge]) -> Bool {
  every later in 0..crossing.size {
    every earlier in 0..later {
      order_in_band(crossing[earlier]) <= order_in_band(crossing[later])
    }
  }
}

// Passes over the edges of one axis, a band at a time, from low to high.
pub type Sweep {
  pub readonly edges: List<Edge>,
  pub readonly position: Int,              // where the last band ended, and the next begins
  pub readonly crossing: List<Edge> = [],  // the edges that cross the last band
  started: Size = 0,                       // how many of the edges have been reached
  stops: List<Int>,                        // where the other bands end, with the nearest last
}
  claim @edges.is_sorted_by(edge => edge.span.low)
  claim every later, stop in @stops {
    stop > @position and every earlier in 0..later { @stops[earlier] > stop }
  }
  claim every edge in @edges {
    edge.span.low < edge.span.high
      and (edge.span.low <= @position or @stops.has(edge.span.low))
      and (edge.span.high <= @position or @stops.has(edge.span.high))
  }
  claim every number, edge in @edges { (number < @started) == (edge.span.low < @position) }
  claim every edge: Edge {
    @crossing.has(edge) == (@edges.has(edge) and edge.span.low < @position <= edge.span.high)
  }
  claim is_in_order(@crossing)

pub fn Sweep.new(edges: [Edge], axis: Axis) -> Sweep {
  claim every edge: Edge {
    result.edges.has(edge)
      == (edges.has(edge) and edge.axis == axis and edge.span.low < edge.span.high)
  }

  claim every edge in result.edges { result.position <= edge.span.low }

  waiting = edges
    .filter(edge => edge.axis == axis and edge.span.length() > 0)
    .sorted_by(edge => edge.span.low)
  var stops = stops_of(waiting)
  position = stops.pop() else 0  // With no edges, there are no bands to begin anywhere.
  Sweep { edges: waiting, position, stops }
}

// Each place where an edge starts or ends, from high to low.
fn stops_of(edges: [Edge]) -> List<Int> {
  claim every edge in edges { result.has(edge.span.low) and result.has(edge.span.high) }
  claim every later, stop in result {
    every earlier in 0..later { result[earlier] > stop }
  }

  var stops = edges.map(edge => edge.span.low) + edges.map(edge => edge.span.high)
  stops.sort()
  stops.dedup()
  prove every edge in edges { stops.has(edge.span.low) and stops.has(edge.span.high) }
  stops.reversed()
}

pub fn Sweep.next_band(edit self) -> Span? {
  claim @edges == old @edges
  claim if result is some(band) {
    band.low == old @position
      and band.high == @position
      and band.low < band.high
      and every edge in @edges {
        if edge.span.overlaps(band) { edge.span.low <= band.low and band.high <= edge.span.high }
      }
  } else {
    @position == old @position and every edge in @edges { edge.span.high <= @position }
  }

  band = Span { low: @position, high: try @stops.pop() }
  @crossing.retain(edge => edge.span.high > band.low)
  while @edges.get(@started) is some(edge) and edge.span.low == band.low {
    invariant every number, each in @edges {
      if number < @started { each.span.low <= band.low }
    }

    invariant every each in @crossing {
      @edges.has(each) and each.span.low <= band.low < each.span.high
    }

    invariant every number, each in @edges {
      if number < @started and each.span.high > band.low { @crossing.has(each) }
    }

    insert_in_order(edit @crossing, edge)
    @started += 1
  }

  @position = band.high
  band
}

fn insert_in_order(edit crossing: List<Edge>, edge: Edge) {
  proved require is_in_order(crossing)
  claim is_in_order(crossing)
  claim every other: Edge {
    crossing.has(other) == (other == edge or (old crossing).has(other))
  }

  place = crossing.partition_point(other => order_in_band(other) <= order_in_band(edge))
  crossing.insert(place, edge)
}

// Joins what was found in one band to the same thing in the band before it.
pub type Runs<K: Key + Copy + Owned> {
  pub readonly found: List<(K, Span)> = [],
  latest: Map<K, Int> = Map(),
}
  claim every key, run in @latest { @found.get(run) is some(entry) and entry.0 == key }

pub fn Runs.new() -> Runs<K> { Runs<K> {} }

pub spec fn Runs.has(self, key: K, along: Int) -> Bool {
  any run in @found { run.0 == key and run.1.low <= along < run.1.high }
}

pub fn Runs.add(edit self, key: K, band: Span) {
  claim every other: K {
    every along: Int {
      @has(other, along)
        == ((old self).has(other, along) or (other == key and band.low <= along < band.high))
    }
  }

  if @latest.get(key) is some(run) and @found[run].1.high == band.low {
    @found[run].1 = Span { low: @found[run].1.low, high: band.high }
  } else {
    @latest[key] = @found.size
    @found.push((key, band))
  }
}

test "a run ends where a band lacks it" {
  var runs = Runs<Int>.new()
  for low in [0, 1, 3] { runs.add(7, Span { low, high: low + 1 }) }
  expect runs.found == [(7, Span { low: 0, high: 2 }), (7, Span { low: 3, high: 4 })]
}
