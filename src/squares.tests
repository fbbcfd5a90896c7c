// A slow model of thick walls and junctions, which follows the rules a square millimetre at a time.
import random
import ./drawing {
  Sketch, box, flooded, floor_of, outline, pick_common, sheet_high, sheet_low, squares_of,
}
import ./geometry { Point, Span, ThickestWall, Tolerance }
import ./pairs { Pair }
import ./plan { Floor, VoidKind, VoidMarker }
import ./settle { settle }
import ./shape { Shape, edges_of }

// A floor that fits on the sheet, and the options that it's remodelled with.
pub data Trial { floor: Floor, tolerance: Tolerance, thickest: ThickestWall }

// Rooms on a grid with wide gaps. Some are missing or notched, and the sketches lie on top.
pub fn old_building(seed: u64, sketches: [Sketch]) -> Trial {
  var rng = random.new(seed), shapes = List<Shape>()
  (least, spread) = (rng.below(2), rng.below(3))
  for bay in 0..9 {
    if rng.below(6) == 0 { continue }
    insets = List.filled_by(4, _ => least + rng.below(spread + 1))
    (west, south) = (bay % 3 * 11 + insets[0], bay / 3 * 11 + insets[1])
    (east, north) = (bay % 3 * 11 + 11 - insets[2], bay / 3 * 11 + 11 - insets[3])
    (x, y) = (east - rng.between(1, 4), north - rng.between(1, 4))
    shapes.push(
      if rng.below(4) == 0 {
        outline([(west, south), (east, south), (east, y), (x, y), (x, north), (west, north)])
      } else {
        box(west, south, east, north)
      }
    )
  }

  shapes.extend(sketches.first_items(rng.below(3)).map(sketch => sketch.shape()))
  with_markers(shapes, edit rng)
}

pub fn jumble(seed: u64, sketches: [Sketch]) -> Trial {
  var rng = random.new(seed)
  with_markers(sketches.map(sketch => sketch.shape()), edit rng)
}

fn with_markers(shapes: [Shape], edit rng: random.Rng) -> Trial {
  var floor = floor_of(shapes)
  floor.voids = List.filled_by(rng.below(8), _ => VoidMarker {
    kind: VoidKind.all[rng.below(3)],
    at: Point { x: rng.between(8, 24), y: rng.between(8, 24) },
  })

  (tolerance, thickest) = ([0, 0, 1, 1, 2][rng.below(5)], rng.between(2, 9))
  if rng.below(2) == 0 {
    for room in pick_common(shapes.size, edit rng) { floor.rooms[room].is_common = true }
  }

  Trial { floor, tolerance, thickest }
}

pub fn Trial.drawn(self) -> List<Shape> { @floor.rooms.map(room => room.shape) }

pub fn Trial.settled(self) -> List<Shape> {
  settle(@drawn(), @tolerance, @floor.common_rooms()).shapes
}

fn Trial.is_marked_open(self, square: Point) -> Bool {
  @floor.voids.any(marker => marker.at == square and marker.kind is :shaft | :courtyard)
}

// Tries every two edges, at every millimetre.
pub fn Trial.thick_walls(self) -> List<Pair> {
  (drawn, settled) = (@drawn(), @settled())
  (sheet, edges) = (flooded(settled), edges_of(settled))
  var found = List<Pair>()
  for low in edges {
    for high in edges {
      if low.axis != high.axis or low.id.room == high.id.room or low.at >= high.at { continue }
      apart = (drawn[high.id.room].edge(high.id).at - drawn[low.id.room].edge(low.id).at).abs()
      if apart <= 2 * @tolerance or apart > @thickest { continue }

      var length = 0, is_marked = false
      for along in sheet_low..sheet_high {
        squares = List.filled_by(high.at - low.at + 2, n => low.axis.point(low.at - 1 + n, along))
        between = squares[1..squares.size - 1]
        (first, last) = (squares[0], squares[squares.size - 1])
        is_facing = [low, high].all(edge => edge.span.low <= along < edge.span.high)
          and sheet[(first.x, first.y)] == :room(low.id.room)
          and sheet[(last.x, last.y)] == :room(high.id.room)
          and between.all(square => sheet[(square.x, square.y)] is :void(_) | :outside)
        if is_facing {
          length += 1
          is_marked = is_marked or between.any(square => @is_marked_open(square))
          continue
        }

        if length > between.size and not is_marked {
          found.push(Pair { low, high, span: Span { low: along - length, high: along } })
        }

        length = 0
        is_marked = false
      }
    }
  }

  found
}

// The squares of the thick walls and of their junctions.
pub fn Trial.structure(self) -> Set<(Int, Int)> {
  walled = squares_of(@thick_walls().map(pair => pair.ground()))
  var pieces = Map<Int, List<(Int, Int)>>(), solid = copy walled
  for square, cover in flooded(@settled(), walled) {
    if cover is :void(number) { pieces.get_or_insert(number, []).push(square) }
  }

  for _, piece in pieces {
    borders_wall = piece.any(((x, y)) => {
      [(x - 1, y), (x + 1, y), (x, y - 1), (x, y + 1)].any(next => walled.has(next))
    })

    columns = Set.of(piece.map(square => square.0)).size
    rows = Set.of(piece.map(square => square.1)).size
    is_marked = piece.any(((x, y)) => @is_marked_open(Point { x, y }))
    if borders_wall and (columns <= @thickest or rows <= @thickest) and not is_marked {
      solid.extend(piece)
    }
  }

  solid
}
