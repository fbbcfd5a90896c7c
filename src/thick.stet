// Finds the walls that are too thick to close by moving edges. Their faces stay where they are.
part proofs/thick

import ./geometry { Axis, Rect, Span, ThickestWall, Tolerance, widest_closable_gap }
import ./ground { Ground, is_in_room, is_true_of }
import ./pairs { Pair }
import ./plan { VoidMarker }
import ./settle { line_in }
import ./shape { Shape }
import ./sweep { Edge, Runs, Sweep }

// The edges face each other for the whole span, and no room covers the ground between them.
// Behind each is its own room, and no other.
pub spec fn stands_clear(pair: Pair, settled_edges: [Edge]) -> Bool {
  Pair { low, high, span } = pair
  settled_edges.has(low)
    and settled_edges.has(high)
    and low.axis == high.axis
    and Int.min_value() < low.at < high.at < Int.max_value()
    and span.low < span.high
    and every along in span.low..span.high { is_clear_at(low, high, along, settled_edges) }
}

spec fn is_clear_at(low: Edge, high: Edge, along: Int, settled_edges: [Edge]) -> Bool {
  opaque
  low.span.low <= along < low.span.high
    and high.span.low <= along < high.span.high
    and Int.min_value() < low.at
    and is_true_of(:room(low.id.room), low.axis.point(low.at - 1, along), settled_edges)
    and is_true_of(:room(high.id.room), low.axis.point(high.at, along), settled_edges)
    and every at in low.at..high.at { is_vacant(low.axis, at, along, settled_edges) }
}

pub spec fn is_vacant(axis: Axis, at: Int, along: Int, settled_edges: [Edge]) -> Bool {
  opaque
  Int.min_value() <= at <= Int.max_value()
    and Int.min_value() <= along <= Int.max_value()
    and every room: Int { not is_in_room(axis.point(at, along), room, settled_edges) }
}

// The edges were drawn at least `least` apart, and at most `most`.
spec fn is_drawn_apart(low: Edge, high: Edge, drawn: [Shape], least: Int, most: Int) -> Bool {
  first = line_in(drawn, low.id) else return false
  second = line_in(drawn, high.id) else return false
  least <= second - first <= most
}

pub spec fn share_no_ground(pairs: [Pair]) -> Bool {
  every later, pair in pairs {
    every earlier in 0..later { not pairs[earlier].ground().overlaps(pair.ground()) }
  }
}

// The pairs are of settled edges.
pub fn find_thick_walls(
  drawn: [Shape],
  settled_edges: [Edge],
  ground: Ground,
  markers: [VoidMarker],
  tolerance: Tolerance,
  thickest: ThickestWall,
) -> List<Pair> {
  proved require ground.is_map_of(settled_edges)
  claim every pair in result { stands_clear(pair, settled_edges) }
  claim every pair in result {
    is_drawn_apart(pair.low, pair.high, drawn, 2 * tolerance + 1, thickest)
      and pair.span.length() > pair.gap()
      and every marker in markers {
        marker.kind is :structure or not pair.ground().has_square(marker.at)
      }
  }

  claim share_no_ground(result)

  if thickest <= widest_closable_gap(tolerance) { return [] }

  gaps = Span { low: widest_closable_gap(tolerance) + 1, high: thickest }
  northward = walls_among(stretches_of(:x, drawn, settled_edges, ground, gaps), markers)
  eastward = walls_among(stretches_of(:y, drawn, settled_edges, ground, gaps), markers)
  prove every first in northward {
    every second in eastward { not first.ground().overlaps(second.ground()) }
  } by {
    never_cross(first, second, settled_edges)
  }

  northward + eastward
}

fn walls_among(stretches: [Pair], markers: [VoidMarker]) -> List<Pair> {
  claim if share_no_ground(stretches) { share_no_ground(result) }

  stretches.filter(pair => {
    pair.span.length() > pair.gap() and not markers.any(marker => is_kept_open(pair, marker))
  })
}

pub fn is_kept_open(stretch: Pair, marker: VoidMarker) -> Bool {
  Rect { x, y } = stretch.ground()
  marker.keeps_open() and x.low <= marker.at.x < x.high and y.low <= marker.at.y < y.high
}

// Each whole stretch along which two edges face each other, if their drawn gap is one of `gaps`.
fn stretches_of(
  axis: Axis,
  drawn: [Shape],
  settled_edges: [Edge],
  ground: Ground,
  gaps: Span,
) -> List<Pair> {
  proved require ground.is_map_of(settled_edges)
  claim every pair in result {
    pair.low.axis == axis
      and stands_clear(pair, settled_edges)
      and is_drawn_apart(pair.low, pair.high, drawn, gaps.low, gaps.high)
  }

  claim share_no_ground(result)

  var sweep = Sweep(settled_edges, axis), runs = Runs<(Edge, Edge)>.new()
  while sweep.next_band() is some(band) {
    invariant every edge in sweep.edges { settled_edges.has(edge) and edge.axis == axis }
    invariant are_clear(runs.found, axis, drawn, settled_edges, gaps)
    invariant are_apart(runs.found) and every run in runs.found { run.1.high <= sweep.position }

    for turn in 1..sweep.crossing.size {
      invariant are_clear(runs.found, axis, drawn, settled_edges, gaps)
      invariant are_apart(runs.found)
      invariant every run in runs.found {
        run.1.high <= band.low
          or (run.1.high == band.high and run.0.1.at <= sweep.crossing[turn - 1].at)
      }

      (low, high) = (sweep.crossing[turn - 1], sweep.crossing[turn])
      if not low.faces_high or high.faces_high or low.at == high.at { continue }
      if low.id.room == high.id.room { continue }
      gap = drawn[high.id.room].edge(high.id).at - drawn[low.id.room].edge(low.id).at
      if gaps.low <= gap <= gaps.high and is_clear(Pair { low, high, span: band }, ground) {
        runs.add((low, high), band)
      }
    }
  }

  runs.found.map((((low, high), span)) => Pair { low, high, span })
}

// The ground between the faces is empty, and neither of them borders an overlap.
fn is_clear(pair: Pair, ground: Ground) -> Bool {
  claim every settled_edges: List<Edge> {
    if result
        and ground.is_map_of(settled_edges)
        and pair.low.span.holds(pair.span)
        and pair.high.span.holds(pair.span) {
      every along in pair.span.low..pair.span.high {
        is_clear_at(pair.low, pair.high, along, settled_edges)
      }
    }
  }

  Pair { low, high, span } = pair
  behind_low = low.axis.rect(Span { low: low.at - 1, high: low.at }, span)
  behind_high = low.axis.rect(Span { low: high.at, high: high.at + 1 }, span)
  ground.cover_of(behind_low) == :room(low.id.room)
    and ground.cover_of(behind_high) == :room(high.id.room)
    and has_no_room_between(pair, ground)
}

fn has_no_room_between(pair: Pair, ground: Ground) -> Bool {
  claim every settled_edges: List<Edge> {
    every along in pair.span.low..pair.span.high {
      every at in pair.low.at..pair.high.at {
        if result and ground.is_map_of(settled_edges) {
          is_vacant(pair.low.axis, at, along, settled_edges)
        }
      }
    }
  }

  ground.plots_in(pair.ground()).all(plot => plot.cover is :void(_) | :outside)
}
