// Helpers that write plans as JSON. Corners, positions and fields are given as a plan spells them.

pub const two_rooms: [u8] = embed "../../examples/two-rooms.json"
pub const room_a = box_json("A", 0, 0, 4000, 3000)
pub const revenue_office = with_fields(room_a, `"department": "Revenue", "recorded_area": 12`)

pub fn room_json(id: Str, corners: Str) -> Text {
  `{"id": "` + id + `", "outline": [` + corners + `]}`
}

pub fn box_json(id: Str, west: Int, south: Int, east: Int, north: Int) -> Text {
  room_json(id, "[{west}, {south}], [{east}, {south}], [{east}, {north}], [{west}, {north}]")
}

pub fn with_fields(room: Text, fields: Str) -> Text {
  room.replace(`"outline"`, fields + `, "outline"`)
}

pub fn as_common(room: Text) -> Text { with_fields(room, `"common": true`) }

fn door_json(id: Str, at: Str) -> Text { `{"id": "` + id + `", "at": [` + at + `]}` }

// The door markers are called D1, D2 and so on.
pub fn floor_json(rooms: [Text], doors: [Str] = [], voids: Str = "", id: Str = "G") -> Text {
  markers = List.filled_by(doors.size, n => door_json("D{n + 1}", doors[n]))
  lists = `"rooms": [` + rooms.join(", ") + `], "doors": [` + markers.join(", ") + `]`
  `{"id": "` + id + `", ` + lists + `, "voids": [` + voids + `]}`
}

pub fn plan_json(floors: [Text]) -> Text { `{"floors": [` + floors.join(", ") + `]}` }
