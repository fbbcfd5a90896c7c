// How the command gives walls to corridors and lobbies.
import server/scenarios { CommandResult, run_command }
import ./plans { as_common, box_json, floor_json, plan_json, revenue_office, room_a, with_fields }
import ./running { expect_report, with_tool }

test "a corridor takes the whole of its wall with an office" with scenarios {
  corridor = with_fields(box_json("C", 0, 3100, 4000, 4900), `"name": "Corridor"`)
  rooms = [revenue_office, as_common(corridor)]
  stdout = """
    Floor G: 2 rooms, 7 walls, 1 door, 0 findings

      Room A, Revenue
         12.00     m²  recorded
         12.00     m²  modelled

      Room C, Corridor
          7.20     m²  drawn, with no area on record
         +0.40     m²  south edge at (2000, 3100) moved 100 mm out, to share a wall with A
          7.60     m²  modelled

    Department  Rooms  Before m²  Change m²  Modelled m²
    Revenue         1  12.00       0.00        12.00
    (none)          1   7.20      +0.40         7.60

    """
  with_tool(() => expect_report([floor_json(rooms, ["2000, 3050"])], stdout))
}

test "a hall takes the walls on both its sides, and counts in its department" with scenarios {
  hall = with_fields(box_json("H", 4100, 0, 6000, 3000), `"name": "Hall"`)
  rooms = [
    revenue_office,
    with_fields(hall, `"department": "Facilities", "common": true`),
    with_fields(box_json("B", 6125, 0, 10_000, 3000), `"department": "Transport", "common": false`),
  ]

  stdout = """
    Floor G: 3 rooms, 10 walls, 2 doors, 0 findings

      Room A, Revenue
         12.00     m²  recorded
         12.00     m²  modelled

      Room H, Hall, Facilities
          5.70     m²  drawn, with no area on record
         +0.375    m²  east edge at (6000, 1500) moved 125 mm out, to share a wall with B
         +0.30     m²  west edge at (4100, 1500) moved 100 mm out, to share a wall with A
          6.375    m²  modelled

      Room B, Transport
         11.625    m²  drawn, with no area on record
         11.625    m²  modelled

    Department  Rooms  Before m²  Change m²  Modelled m²
    Facilities      1   5.70      +0.675        6.375
    Revenue         1  12.00       0.00        12.00
    Transport       1  11.625      0.00        11.625

    """
  with_tool(() => expect_report([floor_json(rooms, ["4100, 1500", "6125, 1500"])], stdout))
}

test "a corridor's wall past two offices has one line, inside its thinnest part" with scenarios {
  rooms = [
    revenue_office,
    with_fields(box_json("B", 4100, 0, 10_000, 2990), `"department": "Transport"`),
    as_common(box_json("C", 0, 3100, 10_000, 4900)),
  ]

  stdout = """
    Floor G: 3 rooms, 10 walls, 2 doors, 0 findings

      Room A, Revenue
         12.00     m²  recorded
         +0.15     m²  east edge at (4000, 1500) moved 50 mm out, to share a wall with B
         12.15     m²  modelled

      Room B, Transport
         17.641    m²  drawn, with no area on record
         +0.059    m²  north edge at (7050, 2990) moved 10 mm out, to share a wall with C
         +0.1495   m²  west edge at (4100, 1495) moved 50 mm out, to share a wall with A
         +0.0005   m²  corners where two moved edges meet
         17.85     m²  modelled

      Room C
         18.00     m²  drawn, with no area on record
         +1.00     m²  south edge at (5000, 3100) moved 100 mm out, to share a wall with A, B
         19.00     m²  modelled

    Department  Rooms  Before m²  Change m²  Modelled m²
    Revenue         1  12.00      +0.15        12.15
    Transport       1  17.641     +0.209       17.85
    (none)          1  18.00      +1.00        19.00

    """
  with_tool(() => expect_report([floor_json(rooms, ["2000, 3050", "7000, 3050"])], stdout))
}

test "two common rooms meet in the middle, as two ordinary ones do" with scenarios {
  room_b = box_json("B", 4100, 0, 8000, 3000)
  ordinary = [with_fields(room_a, `"common": false`), with_fields(room_b, `"common": null`)]
  floors = [
    floor_json([as_common(room_a), as_common(room_b)], ["4050, 1500"]),
    floor_json(ordinary, ["4050, 1500"], id: "1"),
  ]

  stdout = """
    Floor G: 2 rooms, 7 walls, 1 door, 0 findings

      Room A
         12.00     m²  drawn, with no area on record
         +0.15     m²  east edge at (4000, 1500) moved 50 mm out, to share a wall with B
         12.15     m²  modelled

      Room B
         11.70     m²  drawn, with no area on record
         +0.15     m²  west edge at (4100, 1500) moved 50 mm out, to share a wall with A
         11.85     m²  modelled

    Floor 1: 2 rooms, 7 walls, 1 door, 0 findings

      Room A
         12.00     m²  drawn, with no area on record
         +0.15     m²  east edge at (4000, 1500) moved 50 mm out, to share a wall with B
         12.15     m²  modelled

      Room B
         11.70     m²  drawn, with no area on record
         +0.15     m²  west edge at (4100, 1500) moved 50 mm out, to share a wall with A
         11.85     m²  modelled

    Department  Rooms  Before m²  Change m²  Modelled m²
    (none)          4  47.40      +0.60        48.00

    """
  with_tool(() => expect_report(floors, stdout))
}

test "a wall past an office and a lobby goes where most of it would have it" with scenarios {
  corridor = as_common(box_json("C", 0, 3100, 6000, 4900))
  lobby = as_common(with_fields(box_json("L", 4100, 0, 6000, 3000), `"name": "Lobby"`))
  (rooms, doors) = ([revenue_office, lobby, corridor], ["2000, 3050", "5000, 3050"])
  longer = rooms.map(room => room.replace("6000", "10000"))
  floors = [floor_json(rooms, doors), floor_json(longer, doors, id: "1")]
  stdout = """
    Floor G: 3 rooms, 10 walls, 2 doors, 0 findings

      Room A, Revenue
         12.00     m²  recorded
         12.00     m²  modelled

      Room L, Lobby
          5.70     m²  drawn, with no area on record
         +0.30     m²  west edge at (4100, 1500) moved 100 mm out, to share a wall with A
          6.00     m²  modelled

      Room C
         10.80     m²  drawn, with no area on record
         +0.60     m²  south edge at (3000, 3100) moved 100 mm out, to share a wall with A, L
         11.40     m²  modelled

    Floor 1: 3 rooms, 10 walls, 2 doors, 0 findings

      Room A, Revenue
         12.00     m²  recorded
         +0.20     m²  north edge at (2000, 3000) moved 50 mm out, to share a wall with C
         12.20     m²  modelled

      Room L, Lobby
         17.70     m²  drawn, with no area on record
         +0.295    m²  north edge at (7050, 3000) moved 50 mm out, to share a wall with C
         +0.30     m²  west edge at (4100, 1500) moved 100 mm out, to share a wall with A
         +0.005    m²  corners where two moved edges meet
         18.30     m²  modelled

      Room C
         18.00     m²  drawn, with no area on record
         +0.50     m²  south edge at (5000, 3100) moved 50 mm out, to share a wall with A, L
         18.50     m²  modelled

    Department  Rooms  Before m²  Change m²  Modelled m²
    Revenue         2  24.00      +0.20        24.20
    (none)          4  52.20      +2.00        54.20

    """
  with_tool(() => expect_report(floors, stdout))
}

test "a common room changes neither an overlap nor a thick wall" with scenarios {
  (overlapping, apart) = (box_json("C", 3960, 0, 6000, 3000), box_json("C", 4400, 0, 6000, 3000))
  input = plan_json([
    floor_json([revenue_office, as_common(overlapping)], ["4000, 1500"]),
    floor_json([revenue_office, as_common(apart)], ["4000, 1500"], id: "1"),
  ])

  stdout = """
    Floor G: 2 rooms, 7 walls, 1 door, 1 finding
      ! rooms A and C overlapped by 0.12 m² near (3980, 1500), which was mended

      Room A, Revenue
         12.00     m²  recorded
         -0.06     m²  east edge at (4000, 1500) moved 20 mm in, to end an overlap with C
         11.94     m²  modelled

      Room C
          6.12     m²  drawn, with no area on record
         -0.06     m²  west edge at (3960, 1500) moved 20 mm in, to end an overlap with A
          6.06     m²  modelled

    Floor 1: 2 rooms, 9 walls, 1 door, 0 findings
      1 thick wall, in 1.20 m² of structure

      Room A, Revenue
         12.00     m²  recorded
         12.00     m²  modelled

      Room C
          4.80     m²  drawn, with no area on record
          4.80     m²  modelled

    Department  Rooms  Before m²  Change m²  Modelled m²
    Revenue         2  24.00      -0.06        23.94
    (none)          2  10.92      -0.06        10.86

    """
  with_tool(() => {
    expect run_command("- --thickest-wall 450", input: input)
      == CommandResult { exit_code: 1, stdout }
  })
}

test "common rooms don't draw two staggered walls into line, at the offices' cost" with scenarios {
  rooms = [
    box_json("A", 0, 0, 4000, 3000),
    as_common(box_json("B", 0, 3100, 4000, 6000)),
    as_common(box_json("C", 4100, 0, 12_000, 2800)),
    box_json("D", 4100, 2900, 12_000, 6000),
  ]

  doors = ["2000, 3000", "8000, 2900"]
  stdout = """
    Floor G: 4 rooms, 13 walls, 2 doors, 0 findings

      Room A
         12.00     m²  drawn, with no area on record
         +0.15     m²  east edge at (4000, 1500) moved 50 mm out, to share a wall with C, D
         12.15     m²  modelled

      Room B
         11.60     m²  drawn, with no area on record
         +0.145    m²  east edge at (4000, 4550) moved 50 mm out, to share a wall with D
         +0.40     m²  south edge at (2000, 3100) moved 100 mm out, to share a wall with A
         +0.005    m²  corners where two moved edges meet
         12.15     m²  modelled

      Room C
         22.12     m²  drawn, with no area on record
         +0.79     m²  north edge at (8050, 2800) moved 100 mm out, to share a wall with D
         +0.14     m²  west edge at (4100, 1400) moved 50 mm out, to share a wall with A
         +0.005    m²  corners where two moved edges meet
         23.055    m²  modelled

      Room D
         24.49     m²  drawn, with no area on record
         +0.155    m²  west edge at (4100, 4450) moved 50 mm out, to share a wall with A, B
         24.645    m²  modelled

    Department  Rooms  Before m²  Change m²  Modelled m²
    (none)          4  70.21      +1.79        72.00

    """
  with_tool(() => expect_report([floor_json(rooms, doors)], stdout))
}

test "an office gains the part of a wall that the corridor can't reach" with scenarios {
  floor = floor_json([room_a, as_common(box_json("C", 0, 3200, 4000, 5000))], ["2000, 3100"])
  stdout = """
    Floor G: 2 rooms, 7 walls, 1 door, 0 findings

      Room A
         12.00     m²  drawn, with no area on record
         +0.20     m²  north edge at (2000, 3000) moved 50 mm out, to share a wall with C
         12.20     m²  modelled

      Room C
          7.20     m²  drawn, with no area on record
         +0.60     m²  south edge at (2000, 3200) moved 150 mm out, to share a wall with A
          7.80     m²  modelled

    Department  Rooms  Before m²  Change m²  Modelled m²
    (none)          2  19.20      +0.80        20.00

    """
  with_tool(() => expect_report([floor], stdout))
}

test "a wider tolerance gives a corridor the whole wall, whatever the records say" with scenarios {
  // The corridor's record is out by just as much as rounding explains, and the office's by more.
  rooms = [
    with_fields(room_a, `"recorded_area": 12.06`),
    with_fields(box_json("C", 0, 3200, 4000, 5000), `"common": true, "recorded_area": 7.25`),
  ]

  floor = floor_json(rooms, ["2000, 3100"])
  stdout = """
    Floor G: 2 rooms, 7 walls, 1 door, 1 finding
      ! room A is recorded as 12.06 m², but drawn as 12.00 m²

      Room A
         12.06     m²  recorded
         -0.06     m²  the drawing differs from the record
         12.00     m²  modelled

      Room C
          7.25     m²  recorded
         -0.05     m²  the drawing differs from the record
         +0.80     m²  south edge at (2000, 3200) moved 200 mm out, to share a wall with A
          8.00     m²  modelled

    Department  Rooms  Before m²  Change m²  Modelled m²
    (none)          2  19.31      +0.69        20.00

    """
  with_tool(() => expect_report([floor], stdout, exit_code: 1, options: "--tolerance 200"))
}
