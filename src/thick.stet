// Finds the walls that are too thick to close by moving edges. Their faces stay where they are.
import ./geometry { Axis, Span, ThickestWall, Tolerance }
import ./ground { Ground }
import ./pairs { Pair }
import ./plan { VoidMarker }
import ./shape { Shape }
import ./sweep { Edge, Runs, Sweep }

// `settled` has the edges of the drawn shapes after they've moved, and so do the pairs.
pub fn find_thick_walls(
  drawn: [Shape],
  settled: [Edge],
  ground: Ground,
  markers: [VoidMarker],
  tolerance: Tolerance,
  thickest: ThickestWall,
) -> List<Pair> {
  if thickest <= 2 * tolerance { return [] }

  gaps = Span { low: 2 * tolerance + 1, high: thickest }
  stretches =
    stretches_of(:x, drawn, settled, ground, gaps) + stretches_of(:y, drawn, settled, ground, gaps)
  stretches.filter(pair => {
    site = pair.ground()
    pair.span.length() > pair.gap()
      and not markers.any(marker => marker.keeps_open() and site.has_square(marker.at))
  })
}

// Each whole stretch along which two edges face each other, if their drawn gap is one of `gaps`.
fn stretches_of(
  axis: Axis,
  drawn: [Shape],
  settled: [Edge],
  ground: Ground,
  gaps: Span,
) -> List<Pair> {
  var sweep = Sweep(settled, axis), runs = Runs<(Edge, Edge)>.new()
  while sweep.next_band() is some(band) {
    for turn in 1..sweep.crossing.size {
      (low, high) = (sweep.crossing[turn - 1], sweep.crossing[turn])
      if not low.faces_high or high.faces_high or low.at == high.at { continue }
      if low.id.room == high.id.room { continue }
      gap = drawn[high.id.room].edge(high.id).at - drawn[low.id.room].edge(low.id).at
      if gaps.low <= gap <= gaps.high and is_clear(Pair { low, high, span: band }, ground) {
        runs.add((low, high), band)
      }
    }
  }

  runs.found.map((((low, high), span)) => Pair { low, high, span })
}

// The ground between the faces is empty, and neither of them borders an overlap.
fn is_clear(pair: Pair, ground: Ground) -> Bool {
  Pair { low, high, span } = pair
  behind_low = low.axis.rect(Span { low: low.at - 1, high: low.at }, span)
  behind_high = low.axis.rect(Span { low: high.at, high: high.at + 1 }, span)
  ground.cover_of(behind_low) == :room(low.id.room)
    and ground.cover_of(behind_high) == :room(high.id.room)
    and ground.plots_in(pair.ground()).all(plot => plot.cover is :void(_) | :outside)
}
