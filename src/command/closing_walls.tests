// What the command does where edges can't all just go to the middles of their walls.
import server/scenarios
import ./plans { box_json, floor_json, room_a, room_json }
import ./running { expect_report, with_tool }

test "a long wall isn't left open so that a short one can close" with scenarios {
  rooms = [
    box_json("A", 0, 0, 3000, 20_000),
    box_json("B", 3200, 0, 6000, 21_000),
    box_json("C", 0, 20_100, 3150, 23_000),
    box_json("D", 3350, 21_100, 6000, 23_000),
  ]

  doors = ["3150, 2000", "1500, 20050", "4500, 21050"]
  stdout = """
    Floor G: 4 rooms, 15 walls, 3 doors, 1 finding
      ! a gap of 200 mm is left open between rooms C and D near (3250, 22025)

      Room A
         60.00     m²  drawn, with no area on record
         +3.00     m²  east edge at (3000, 10000) moved 150 mm out, to share a wall with B
         +0.15     m²  north edge at (1500, 20000) moved 50 mm out, to share a wall with C
         +0.0075   m²  corners where two moved edges meet
         63.1575   m²  modelled

      Room B
         58.80     m²  drawn, with no area on record
         +0.14     m²  north edge at (4600, 21000) moved 50 mm out, to share a wall with D
         +1.05     m²  west edge at (3200, 10500) moved 50 mm out, to share a wall with A, C
         +0.0025   m²  corners where two moved edges meet
         59.9925   m²  modelled

      Room C
          9.135    m²  drawn, with no area on record
         +0.1575   m²  south edge at (1575, 20100) moved 50 mm out, to share a wall with A
          9.2925   m²  modelled

      Room D
          5.035    m²  drawn, with no area on record
         +0.1325   m²  south edge at (4675, 21100) moved 50 mm out, to share a wall with B
          5.1675   m²  modelled

    Department  Rooms   Before m²  Change m²  Modelled m²
    (none)          4  132.97      +4.64       137.61

    """
  with_tool(() => expect_report([floor_json(rooms, doors)], stdout, exit_code: 1))
}

test "at a staggered crossing, only the shortest wall stays open" with scenarios {
  rooms = [
    box_json("A", 0, 0, 3000, 4000),
    box_json("B", 3200, 0, 6000, 3850),
    box_json("C", 0, 4200, 2600, 8000),
    box_json("D", 2800, 4050, 6000, 8000),
  ]

  doors = ["3100, 2000", "2700, 6000"]
  stdout = """
    Floor G: 4 rooms, 15 walls, 2 doors, 1 finding
      ! a gap of 200 mm is left open between rooms A and C near (1350, 4100)

      Room A
         12.00     m²  drawn, with no area on record
         +0.40     m²  east edge at (3000, 2000) moved 100 mm out, to share a wall with B
         12.40     m²  modelled

      Room B
         10.78     m²  drawn, with no area on record
         +0.42     m²  north edge at (4600, 3850) moved 150 mm out, to share a wall with D
         +0.385    m²  west edge at (3200, 1925) moved 100 mm out, to share a wall with A
         +0.015    m²  corners where two moved edges meet
         11.60     m²  modelled

      Room C
          9.88     m²  drawn, with no area on record
         +0.38     m²  east edge at (2600, 6100) moved 100 mm out, to share a wall with D
         10.26     m²  modelled

      Room D
         12.64     m²  drawn, with no area on record
         +0.395    m²  west edge at (2800, 6025) moved 100 mm out, to share a wall with C
         +0.16     m²  south edge at (4400, 4050) moved 50 mm out, to share a wall with A, B
         +0.005    m²  corners where two moved edges meet
         13.20     m²  modelled

    Department  Rooms  Before m²  Change m²  Modelled m²
    (none)          4  45.30      +2.16        47.46

    """
  with_tool(() => expect_report([floor_json(rooms, doors)], stdout, exit_code: 1))
}

test "the edge of a wall that stays open can still be lined up" with scenarios {
  rooms = [
    box_json("A", 0, 0, 3000, 4000),
    box_json("B", 3250, 0, 6000, 3800),
    box_json("C", 0, 4250, 2800, 8000),
    box_json("D", 3050, 4050, 6000, 8000),
  ]

  doors = ["3125, 2000", "2925, 6000"]
  stdout = """
    Floor G: 4 rooms, 15 walls, 2 doors, 1 finding
      ! a gap of 325 mm is left open between rooms B and D near (4562, 3962)

      Room A
         12.00     m²  drawn, with no area on record
         +0.50     m²  east edge at (3000, 2000) moved 125 mm out, to share a wall with B
         +0.375    m²  north edge at (1500, 4000) moved 125 mm out, to share a wall with C
         +0.015625 m²  corners where two moved edges meet
         12.890625 m²  modelled

      Room B
         10.45     m²  drawn, with no area on record
         +0.475    m²  west edge at (3250, 1900) moved 125 mm out, to share a wall with A
         10.925    m²  modelled

      Room C
         10.50     m²  drawn, with no area on record
         +0.46875  m²  east edge at (2800, 6125) moved 125 mm out, to share a wall with D
         +0.35     m²  south edge at (1400, 4250) moved 125 mm out, to share a wall with A
         +0.015625 m²  corners where two moved edges meet
         11.334375 m²  modelled

      Room D
         11.6525   m²  drawn, with no area on record
         +0.49375  m²  west edge at (3050, 6025) moved 125 mm out, to share a wall with C
         -0.22125  m²  south edge at (4525, 4050) moved 75 mm in, to keep a wall straight
         -0.009375 m²  corners where two moved edges meet
         11.915625 m²  modelled

    Department  Rooms  Before m²  Change m²  Modelled m²
    (none)          4  44.6025    +2.463125    47.065625

    """
  with_tool(() => expect_report([floor_json(rooms, doors)], stdout, exit_code: 1))
}

test "a room gives up a strip so that its notch can close" with scenarios {
  corners = "[4100, 0], [8000, 0], [8000, 3000], [4300, 3000], [4300, 2600], [4100, 2600]"
  floor = floor_json([room_a, room_json("B", corners)], ["4050, 1000"])
  stdout = """
    Floor G: 2 rooms, 8 walls, 1 door, 0 findings

      Room A
         12.00     m²  drawn, with no area on record
         +0.45     m²  east edge at (4000, 1500) moved 150 mm out, to share a wall with B
         12.45     m²  modelled

      Room B
         11.62     m²  drawn, with no area on record
         +0.06     m²  west edge at (4300, 2800) moved 150 mm out, to share a wall with A
         -0.13     m²  west edge at (4100, 1300) moved 50 mm in, to keep a wall straight
         11.55     m²  modelled

    Department  Rooms  Before m²  Change m²  Modelled m²
    (none)          2  23.62      +0.38        24.00

    """
  with_tool(() => expect_report([floor], stdout))
}

test "two rooms are pushed apart, if that closes every wall" with scenarios {
  rooms = [
    box_json("A", 0, 0, 3000, 4000),
    box_json("B", 3100, 0, 6000, 3850),
    box_json("C", 0, 4200, 2800, 8000),
    box_json("D", 2900, 4050, 6000, 8000),
  ]

  floor = floor_json(rooms, ["3050, 2000", "2850, 6000"])
  stdout = """
    Floor G: 4 rooms, 13 walls, 2 doors, 0 findings

      Room A
         12.00     m²  drawn, with no area on record
         -0.20     m²  east edge at (3000, 2000) moved 50 mm in, to keep a wall straight
         +0.15     m²  north edge at (1500, 4000) moved 50 mm out, to share a wall with C
         -0.0025   m²  corners where two moved edges meet
         11.9475   m²  modelled

      Room B
         11.165    m²  drawn, with no area on record
         +0.435    m²  north edge at (4550, 3850) moved 150 mm out, to share a wall with D
         +0.5775   m²  west edge at (3100, 1925) moved 150 mm out, to share a wall with A
         +0.0225   m²  corners where two moved edges meet
         12.20     m²  modelled

      Room C
         10.64     m²  drawn, with no area on record
         +0.57     m²  east edge at (2800, 6100) moved 150 mm out, to share a wall with D
         +0.42     m²  south edge at (1400, 4200) moved 150 mm out, to share a wall with A
         +0.0225   m²  corners where two moved edges meet
         11.6525   m²  modelled

      Room D
         12.245    m²  drawn, with no area on record
         -0.1975   m²  west edge at (2900, 6025) moved 50 mm in, to keep a wall straight
         +0.155    m²  south edge at (4450, 4050) moved 50 mm out, to share a wall with B
         -0.0025   m²  corners where two moved edges meet
         12.20     m²  modelled

    Department  Rooms  Before m²  Change m²  Modelled m²
    (none)          4  46.05      +1.95        48.00

    """
  with_tool(() => expect_report([floor], stdout))
}
