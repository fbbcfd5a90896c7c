// What someone should look at before they trust a floor's model.
import ./area { Area, in_square_metres }
import ./geometry { Point, widest_closable_gap, widest_suspect_gap }
import ./model { Model }
import ./overlaps { find_overlaps }
import ./pockets { Pocket, find_pockets }
import ./solids { Solids }
import ./void_markers { roles_of_markers, unexplained_pockets }

pub type Kind =
  | overlap
  | mended_overlap
  | void
  | open_void
  | stray_void_marker
  | gap
  | no_door
  | stray_door
  | area_difference

// `ids` are those of the rooms, the void or the door that it's about.
pub data Finding {
  kind: Kind,
  ids: List<Text>,
  at: Point? = none,
  area: Area? = none,
  message: Text,
}

// A record that was rounded to a tenth of a square metre can be out by this much.
const rounding_allowance = 50_000

spec fn is_reported(kind: Kind, id: Text, findings: [Finding]) -> Bool {
  any finding in findings { finding.kind == kind and finding.ids == [id] }
}

spec fn has_stray_doors(findings: [Finding], model: Model) -> Bool {
  every door in model.doors {
    door.placement is :in_wall(_) or is_reported(:stray_door, door.marker.id, findings)
  }
}

spec fn has_unexplained_voids(findings: [Finding], model: Model) -> Bool {
  every void in model.voids {
    void.kind is not none or is_reported(:void, void.id, findings)
  }
}

pub fn findings_of(model: Model) -> List<Finding> {
  claim has_stray_doors(result, model)
  claim has_unexplained_voids(result, model)

  solids = Solids(model)
  pockets = find_pockets(solids.shapes, model.tolerance)
  overlaps(model)
    + voids(model)
    + open_voids(model, pockets)
    + stray_void_markers(model, pockets)
    + gaps(model, solids)
    + rooms_without_doors(model)
    + stray_doors(model)
    + area_differences(model)
}

fn overlaps(model: Model) -> List<Finding> {
  drawn = find_overlaps(model.spaces.map(space => space.room.shape))
  remaining = find_overlaps(model.spaces.map(space => space.shape))  // Settling adds none.
  drawn.keys().sorted().map(rooms => {
    ids: List<Text> = [model.spaces[rooms.0].room.id, model.spaces[rooms.1].room.id]
    region = remaining.get(rooms) else drawn[rooms]
    extent = "by {in_square_metres(region.area())} m² near {region.place()}"
    (kind, what): (Kind, Text) = if remaining.has(rooms) {
      (:overlap, "overlap {extent}, so no wall is written there")
    } else {
      (:mended_overlap, "overlapped {extent}, which was mended")
    }

    Finding {
      kind,
      ids,
      at: region.place(),
      area: region.area(),
      message: "rooms {ids.join(" and ")} {what}",
    }
  })
}

fn voids(model: Model) -> List<Finding> {
  claim has_unexplained_voids(result, model)

  var found = List<Finding>()
  for void in model.voids {
    if void.kind is not none { continue }
    (id, at, area) = (void.id, void.region.place(), void.region.area())
    message = "void {id}, of {in_square_metres(area)} m² near {at}, is unexplained"
    found.push(Finding { kind: :void, ids: [id], at, area, message })
  }

  found
}

// A missing room would pass for the outside if a crack led to it.
fn open_voids(model: Model, pockets: [Pocket]) -> List<Finding> {
  unexplained_pockets(model, pockets).map(pocket => {
    at = pocket.place()
    doubt = "no way into it is wider than {widest_closable_gap(model.tolerance)} mm"
    message = "the ground near {at} is taken as outside, but {doubt}"
    Finding { kind: :open_void, ids: [], at, message }
  })
}

fn stray_void_markers(model: Model, pockets: [Pocket]) -> List<Finding> {
  var found = List<Finding>()
  for (marker, role) in roles_of_markers(model, pockets) {
    why = match role {
      :marks_void | :marks_pocket | :marks_structure | :keeps_passage_open => continue
      :contradicts_earlier => "contradicts an earlier one"
      :in_no_void => "isn't in a void"
    }

    message = "the {marker.kind} marker at {marker.at} {why}"
    found.push(Finding { kind: :stray_void_marker, ids: [], at: marker.at, message })
  }

  found
}

// A gap that couldn't be closed is no void if it's open at one end. It would pass for two outer
// walls.
fn gaps(model: Model, solids: Solids) -> List<Finding> {
  var found = List<Finding>()
  for pair in solids.facing_rooms(widest_suspect_gap(model.tolerance)) {
    at = pair.low.axis.point(pair.body().middle(), pair.span.middle())
    if not model.is_outside(at) { continue }
    ids = [pair.low, pair.high].map(edge => model.spaces[edge.id.room].room.id)
    message = "a gap of {pair.gap()} mm is left open between rooms {ids.join(" and ")} near {at}"
    found.push(Finding { kind: :gap, ids, at, message })
  }

  found
}

fn rooms_without_doors(model: Model) -> List<Finding> {
  var found = List<Finding>()
  for number, space in model.spaces {
    if not model.boundary_of(:room(number)).doors.is_empty() { continue }
    id = space.room.id
    found.push(Finding { kind: :no_door, ids: [id], message: "room {id} has no door" })
  }

  found
}

fn stray_doors(model: Model) -> List<Finding> {
  claim has_stray_doors(result, model)

  var found = List<Finding>()
  for door in model.doors {
    why = match door.placement {
      :in_wall(_) => continue
      :no_wall => "no wall is within {model.tolerance} mm"
      :ambiguous => "it's equally near to different walls"
      :in_overlap => "it's where rooms overlap"
      :into_structure => "it would lead into a thick wall"
      :into_gap => "it would lead into a gap between rooms"
    }

    message = "door {door.marker.id} at {door.marker.at} isn't attached: {why}"
    found.push(Finding { kind: :stray_door, ids: [door.marker.id], at: door.marker.at, message })
  }

  found
}

fn area_differences(model: Model) -> List<Finding> {
  var found = List<Finding>()
  for space in model.spaces {
    area = space.record_difference()
    if area.abs() <= rounding_allowance { continue }
    recorded = in_square_metres(space.former_area())
    drawn = in_square_metres(space.room.shape.area())
    message = "room {space.room.id} is recorded as {recorded} m², but drawn as {drawn} m²"
    found.push(Finding { kind: :area_difference, ids: [space.room.id], area, message })
  }

  found
}
