// Matches a floor's voids with the markers that explain them.
import ./geometry { Region }
import ./ground { Ground }
import ./plan { VoidKind, VoidMarker }

// A void has no kind if it's unexplained.
pub data Void { id: Text, region: Region, kind: VoidKind? }

// A courtyard is part of the outside. Any other void is a space.
pub fn Void.is_outside(self) -> Bool { @kind == :courtyard }

pub spec fn have_distinct_ids(voids: [Void]) -> Bool {
  every number, void in voids {
    every earlier in 0..number { voids[earlier].id != void.id }
  }
}

fn void_id(number: Size) -> Text { "V{number + 1}" }

// The kind of the first marker that's in this void.
spec fn first_kind(markers: [VoidMarker], void: Int, ground: Ground) -> VoidKind? {
  last = markers.last() else return none
  if first_kind(markers[..markers.size - 1], void, ground) is some(kind) { return kind }
  if ground.cover_at(last.at) is :void(number) and number == void { last.kind } else { none }
}

// These are in the ground's order. If a void has several markers, the first counts.
pub fn explain_voids(ground: Ground, markers: [VoidMarker]) -> List<Void> {
  claim result.map(void => void.region) == ground.voids
  claim have_distinct_ids(result)
  claim every number, void in result { void.id == void_id(number) }
  claim every number, void in result { void.kind == first_kind(markers, number, ground) }

  var kinds = Map<Int, VoidKind>()
  for done, marker in markers {
    invariant every number: Int {
      kinds.get(number) == first_kind(markers[..done], number, ground)
    }

    if ground.cover_at(marker.at) is :void(void) and not kinds.has(void) {
      kinds[void] = marker.kind
    }
  }

  List.filled_by(ground.voids.size, void => {
    Void { id: void_id(void), region: ground.voids[void], kind: kinds.get(void) }
  })
}

// Each piece of structure is a void that needs no marker, and is numbered after the others.
pub fn structure_of(ground: Ground, others: [Void]) -> List<Void> {
  proved require every number, void in others { void.id == void_id(number) }
  claim have_distinct_ids(others + result)

  List.filled_by(ground.structure.size, piece => Void {
    id: void_id(others.size + piece),
    region: ground.structure[piece],
    kind: :structure,
  })
}
