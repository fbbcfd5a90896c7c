// Finds the wall that each door marker belongs to.
import ./geometry { Point, Tolerance }
import ./plan { DoorMarker }
import ./walls { Wall }

// A marker is ambiguous if it's equally near to walls that would connect different spaces.
pub type Placement = in_wall(Int) | no_wall | ambiguous

pub data Door { marker: DoorMarker, placement: Placement }

fn distance(wall: Wall, marker: Point) -> Int { wall.body().distance_to(marker) }

fn have_same_sides(a: Wall, b: Wall) -> Bool {
  (a.low == b.low and a.high == b.high) or (a.low == b.high and a.high == b.low)
}

fn place(marker: Point, walls: [Wall], tolerance: Tolerance) -> Placement {
  claim (result is :no_wall) == every wall in walls { distance(wall, marker) > tolerance }
  claim if result is :in_wall(chosen) {
    distance(walls[chosen], marker) <= tolerance and every wall in walls {
      distance(wall, marker) > distance(walls[chosen], marker)
        or (distance(wall, marker) == distance(walls[chosen], marker)
          and have_same_sides(wall, walls[chosen]))
    }
  }

  claim if result is :ambiguous {
    any a in walls {
      any b in walls {
        not have_same_sides(a, b)
          and distance(a, marker) == distance(b, marker)
          and every wall in walls { distance(wall, marker) >= distance(a, marker) }
      }
    }
  }

  distances = walls.map(wall => distance(wall, marker))
  nearest = distances.find_min_by(each => each) else return :no_wall
  if distances[nearest] > tolerance { return :no_wall }
  for index, wall in walls {
    if distances[index] == distances[nearest] and not have_same_sides(wall, walls[nearest]) {
      return :ambiguous
    }
  }

  :in_wall(nearest)
}

pub fn attach_doors(markers: [DoorMarker], walls: [Wall], tolerance: Tolerance) -> List<Door> {
  claim result.map(door => door.marker) == markers

  markers.map(marker => Door { marker, placement: place(marker.at, walls, tolerance) })
}
