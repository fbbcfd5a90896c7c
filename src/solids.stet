// What bounds the outside and the voids of a finished model: its rooms and its structure.
import ./model { Model }
import ./pairs { Pair, facing_pairs }
import ./shape { Shape, edges_of }
import ./sweep { Edge }

// The rooms come first, in their order, so that their edges keep their ids. Each patch of structure
// follows as if it were one more room.
pub type Solids { pub readonly shapes: List<Shape>, room_count: Int }

pub fn Solids.new(model: Model) -> Solids {
  rooms = model.spaces.map(space => space.shape)
  patches = model.structure.flat_map(void => void.region.patches)
  Solids { shapes: rooms + patches.map(Shape.of_rect), room_count: model.spaces.size }
}

fn Solids.is_room_edge(self, edge: Edge) -> Bool { edge.id.room < @room_count }

// The pairs of rooms' edges that are within `reach`, and have no room or structure between them.
pub fn Solids.facing_rooms(self, reach: Int) -> List<Pair> {
  // With no rooms inseparable, one that's inside another isn't paired. So a gap is found for the
  // outer room, and not again for the inner one.
  facing_pairs(edges_of(@shapes), reach, inseparable: Set())
    .filter(pair => @is_room_edge(pair.low) and @is_room_edge(pair.high))
}
