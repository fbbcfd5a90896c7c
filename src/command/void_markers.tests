// What the command takes a void marker to explain.
import server/scenarios
import ./plans { box_json, floor_json, room_a, with_fields }
import ./running { expect_report, summary_of, with_tool }

test "a courtyard may be marked in a narrow recess" with scenarios {
  recess = "[10250, 15000], [10250, 15400], [10000, 15400], [10000, 15000]"
  hole = "[5000, 5000], [15000, 5000], [15000, 15000], {recess}, [5000, 15000]"
  room = with_fields(box_json("A", 0, 0, 20_000, 20_000), `"holes": [[` + hole + `]]`)
  floor = floor_json([room], ["0, 1000"], `{"kind": "courtyard", "at": [10100, 15200]}`)
  stdout = """
    Floor G: 1 room, 12 walls, 1 door, 0 findings

      Room A
        299.90     m²  drawn, with no area on record
        299.90     m²  modelled

    Department  Rooms   Before m²  Change m²  Modelled m²
    (none)          1  299.90       0.00       299.90

    """
  with_tool(() => expect_report([floor], stdout))
}

test "a marker that keeps a passage from being a thick wall isn't stray" with scenarios {
  kind = each("courtyard", "shaft")
  marker = `{"kind": "` + kind + `", "at": [4200, 1500]}`
  floor =
    floor_json([room_a, box_json("B", 4400, 0, 8000, 3000)], ["0, 1000", "8000, 1000"], marker)
  gap = "  ! a gap of 400 mm is left open between rooms A and B near (4200, 1500)"
  with_tool(() => {
    expect summary_of(floor, thickest: 550)
      == ["Floor G: 2 rooms, 8 walls, 2 doors, 1 finding", gap]
    expect summary_of(floor) == [
      "Floor G: 2 rooms, 8 walls, 2 doors, 2 findings",
      "  ! the {kind} marker at (4200, 1500) isn't in a void",
      gap,
    ]
  })
}

test "a missing room is reported, though a crack joins it to a marked courtyard" with scenarios {
  missing = "[12000, 15500], [12000, 18500], [8000, 18500], [8000, 15500]"
  crack = "[10200, 15000], [10200, 15500], {missing}, [10000, 15500], [10000, 15000]"
  hole = "[5000, 5000], [15000, 5000], [15000, 15000], {crack}, [5000, 15000]"
  room = with_fields(box_json("A", 0, 0, 20_000, 22_000), `"holes": [[` + hole + `]]`)
  floor = floor_json([room], ["0, 1000"], `{"kind": "courtyard", "at": [8000, 8000]}`)
  stdout = """
    Floor G: 1 room, 16 walls, 1 door, 1 finding
      ! the ground near (10000, 17000) is taken as outside, but no way into it is wider than 300 mm

      Room A
        327.90     m²  drawn, with no area on record
        327.90     m²  modelled

    Department  Rooms   Before m²  Change m²  Modelled m²
    (none)          1  327.90       0.00       327.90

    """
  with_tool(() => expect_report([floor], stdout, exit_code: 1))
}

test "a marker is stray if it contradicts an earlier one, or isn't in a void" with scenarios {
  room = with_fields(room_a, `"holes": [[[1000, 1000], [2000, 1000], [2000, 1500], [1000, 1500]]]`)
  markers = [
    `{"kind": "shaft", "at": [1500, 1200]}`,
    `{"kind": "courtyard", "at": [1600, 1200]}`,
    `{"kind": "structure", "at": [500, 500]}`,
  ]

  floor = floor_json([room], ["0, 1000"], markers.join(", "))
  stdout = """
    Floor G: 1 room, 8 walls, 1 door, 2 findings
      ! the courtyard marker at (1600, 1200) contradicts an earlier one
      ! the structure marker at (500, 500) isn't in a void

      Room A
         11.50     m²  drawn, with no area on record
         11.50     m²  modelled

    Department  Rooms  Before m²  Change m²  Modelled m²
    (none)          1  11.50       0.00        11.50

    """
  with_tool(() => expect_report([floor], stdout, exit_code: 1))
}
