// Says what each void marker does in a finished model, and which pockets none of them explains.
import ./ground { Ground }
import ./model { Model }
import ./pairs { Pair }
import ./plan { VoidMarker }
import ./pockets { Pocket }
import ./shape { edges_of }
import ./thick { find_thick_walls, is_kept_open }

pub type Role =
  | marks_void           // it's in a void of its own kind
  | marks_pocket         // it says that outside ground behind a crack is a courtyard
  | marks_structure      // it says that a thick wall or a junction is structure, as it is anyway
  | keeps_passage_open   // it's in outside ground that would be a thick wall if it had no markers
  | contradicts_earlier  // the first marker in its void gave that another kind
  | in_no_void

// These are in the markers' order.
pub fn roles_of_markers(model: Model, pockets: [Pocket]) -> List<(VoidMarker, Role)> {
  if model.void_markers.is_empty() { return [] }  // This spares the search for passages.

  passages = thick_walls_without_markers(model)
  model.void_markers.map(marker => (marker, role_of(marker, model, pockets, passages)))
}

fn role_of(marker: VoidMarker, model: Model, pockets: [Pocket], passages: [Pair]) -> Role {
  match model.ground.cover_at(marker.at) {
    :void(void) if model.voids[void].kind == marker.kind => :marks_void
    :void(_) => :contradicts_earlier
    :structure(_) if marker.kind is :structure => :marks_structure
    :outside if marker.kind is :courtyard and pockets.any(each => each.has(marker.at)) =>
      :marks_pocket
    :outside if passages.any(passage => is_kept_open(passage, marker)) => :keeps_passage_open
    else => :in_no_void
  }
}

fn thick_walls_without_markers(model: Model) -> List<Pair> {
  drawn = model.spaces.map(space => space.room.shape)
  settled_edges = edges_of(model.spaces.map(space => space.shape))
  find_thick_walls(drawn, settled_edges, Ground(settled_edges), [], model.tolerance, model.thickest)
}

// The pockets that are taken as outside, though no marker says that they're courtyards.
pub fn unexplained_pockets(model: Model, pockets: [Pocket]) -> List<Pocket> {
  outside = pockets.filter(pocket => model.is_outside(pocket.place()))
  explained = model.void_markers.filter_map(marker => pocket_explained_by(marker, model, outside))
  outside.filter(pocket => not explained.has(pocket))
}

// A courtyard marker explains the only pocket in its void, or else the only one that it's in. It
// never explains two, since one of them may be a missing room.
fn pocket_explained_by(marker: VoidMarker, model: Model, pockets: [Pocket]) -> Pocket? {
  if marker.kind is not :courtyard or not model.is_outside(marker.at) { return none }
  cover = model.ground.cover_at(marker.at)
  if cover is :void(_)
      and pockets.filter(pocket => model.ground.cover_at(pocket.place()) == cover) is [only] {
    return only
  }

  [marked] = pockets.filter(pocket => pocket.has(marker.at)) else return none
  marked
}
