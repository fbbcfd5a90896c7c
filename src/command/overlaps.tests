// What the command makes of rooms that overlap, and of their doors.
import server/scenarios
import ./plans { box_json, floor_json, room_a }
import ./running { expect_report, summary_of, with_tool }

test "two rooms with one outline are both kept" with scenarios {
  with_tool(() => {
    expect summary_of(floor_json([room_a, box_json("B", 0, 0, 4000, 3000)])) == [
      "Floor G: 2 rooms, 0 walls, 0 doors, 3 findings",
      "  ! rooms A and B overlap by 12.00 m² near (2000, 1500), so no wall is written there",
      "  ! room A has no door",
      "  ! room B has no door",
    ]
  })
}

test "a door in an overlap doesn't go round the corner" with scenarios {
  rooms = [room_a, box_json("B", 3000, 0, 8000, 3000)]
  doors = ["4000, 100", "4100, 100", "4101, 100", "3500, 1500"]
  with_tool(() => {
    expect summary_of(floor_json(rooms, doors)) == [
      "Floor G: 2 rooms, 6 walls, 1 door, 5 findings",
      "  ! rooms A and B overlap by 3.00 m² near (3500, 1500), so no wall is written there",
      "  ! room A has no door",
      "  ! door D1 at (4000, 100) isn't attached: it's where rooms overlap",
      "  ! door D2 at (4100, 100) isn't attached: it's where rooms overlap",
      "  ! door D4 at (3500, 1500) isn't attached: no wall is within 150 mm",
    ]
  })
}

test "an office that's drawn inside a hall doesn't give the hall its door" with scenarios {
  rooms = [
    box_json("H", 0, 0, 10_000, 10_000),
    box_json("P", 7000, 7000, 10_000, 10_000),
    box_json("B", 10_100, 0, 14_000, 10_000),
  ]

  doors = ["10050, 9000", "10050, 3000"]
  stdout = """
    Floor G: 3 rooms, 7 walls, 1 door, 3 findings
      ! rooms H and P overlap by 9.15 m² near (8525, 8500), so no wall is written there
      ! room P has no door
      ! door D1 at (10050, 9000) isn't attached: no wall is within 150 mm

      Room H
        100.00     m²  drawn, with no area on record
         +0.50     m²  east edge at (10000, 5000) moved 50 mm out, to share a wall with B
        100.50     m²  modelled

      Room P
          9.00     m²  drawn, with no area on record
         +0.15     m²  east edge at (10000, 8500) moved 50 mm out, to share a wall with B
          9.15     m²  modelled

      Room B
         39.00     m²  drawn, with no area on record
         +0.50     m²  west edge at (10100, 5000) moved 50 mm out, to share a wall with H, P
         39.50     m²  modelled

    Department  Rooms   Before m²  Change m²  Modelled m²
    (none)          3  148.00      +1.15       149.15

    """
  with_tool(() => expect_report([floor_json(rooms, doors)], stdout, exit_code: 1))
}

test "an outline that's given twice has no door under either id" with scenarios {
  rooms = [
    box_json("H", 0, 0, 4000, 3000),
    box_json("P", 0, 0, 4000, 3000),
    box_json("B", 4100, 0, 8000, 3000),
  ]

  doors = ["4050, 1000"]
  stdout = """
    Floor G: 3 rooms, 3 walls, 0 doors, 5 findings
      ! rooms H and P overlap by 12.15 m² near (2025, 1500), so no wall is written there
      ! room H has no door
      ! room P has no door
      ! room B has no door
      ! door D1 at (4050, 1000) isn't attached: no wall is within 150 mm

      Room H
         12.00     m²  drawn, with no area on record
         +0.15     m²  east edge at (4000, 1500) moved 50 mm out, to share a wall with B
         12.15     m²  modelled

      Room P
         12.00     m²  drawn, with no area on record
         +0.15     m²  east edge at (4000, 1500) moved 50 mm out, to share a wall with B
         12.15     m²  modelled

      Room B
         11.70     m²  drawn, with no area on record
         +0.15     m²  west edge at (4100, 1500) moved 50 mm out, to share a wall with H, P
         11.85     m²  modelled

    Department  Rooms  Before m²  Change m²  Modelled m²
    (none)          3  35.70      +0.45        36.15

    """
  with_tool(() => expect_report([floor_json(rooms, doors)], stdout, exit_code: 1))
}

test "a hall that moves past an office inside it gets no door at their shared face" with scenarios {
  rooms = [
    box_json("H", 0, 0, 4000, 3000),
    box_json("P", 3000, 2000, 4000, 3000),
    box_json("B", 4100, 0, 8000, 1500),
  ]

  floor = floor_json(rooms, ["4050, 2500", "4050, 700"])
  stdout = """
    Floor G: 3 rooms, 9 walls, 1 door, 3 findings
      ! rooms H and P overlap by 1.00 m² near (3500, 2500), so no wall is written there
      ! room P has no door
      ! door D1 at (4050, 2500) isn't attached: it's where rooms overlap

      Room H
         12.00     m²  drawn, with no area on record
         +0.15     m²  east edge at (4000, 1500) moved 50 mm out, to share a wall with B
         12.15     m²  modelled

      Room P
          1.00     m²  drawn, with no area on record
          1.00     m²  modelled

      Room B
          5.85     m²  drawn, with no area on record
         +0.075    m²  west edge at (4100, 750) moved 50 mm out, to share a wall with H
          5.925    m²  modelled

    Department  Rooms  Before m²  Change m²  Modelled m²
    (none)          3  18.85      +0.225       19.075

    """
  with_tool(() => expect_report([floor], stdout, exit_code: 1))
}
