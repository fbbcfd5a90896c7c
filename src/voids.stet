// Matches a floor's voids with the markers that explain them.
import ./geometry { Region }
import ./ground { Ground }
import ./plan { VoidKind, VoidMarker }

// A void has no kind if it's unexplained.
pub data Void { id: Text, region: Region, kind: VoidKind? }

// A courtyard is part of the outside. Any other void is a space.
pub fn Void.is_outside(self) -> Bool { @kind == :courtyard }

// These are in the ground's order. If a void has several markers, the first counts.
pub fn explain_voids(ground: Ground, markers: [VoidMarker]) -> List<Void> {
  var kinds = Map<Int, VoidKind>()
  for marker in markers {
    if ground.cover_at(marker.at) is :void(void) and not kinds.has(void) {
      kinds[void] = marker.kind
    }
  }

  List.filled_by(ground.voids.size, void => {
    Void { id: "V{void + 1}", region: ground.voids[void], kind: kinds.get(void) }
  })
}
