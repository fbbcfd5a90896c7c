import ./drawing { box, floor_of }
import ./model { remodel }

test "the totals cover every floor, and show losses and rooms with no department" {
  var floor = floor_of([box(0, 0, 4000, 3000), box(4100, 0, 7100, 3000)])
  floor.rooms[1].department = "Tax"
  floor.rooms[1].recorded_area = 10_000_000
  expect department_totals([remodel(floor, 150), remodel(floor, 0)]).lines() == [
    "Department  Rooms  Before m²  Change m²  Modelled m²",
    "Tax             2  20.00      -1.85        18.15",
    "(none)          2  24.00      +0.15        24.15",
  ]
}

test "an unrecorded room's account starts from its drawing" {
  model = remodel(floor_of([box(0, 0, 4000, 3000), box(3980, 0, 7000, 3000)]), 150)
  expect account(model, model.spaces[0]).lines() == [
    "  Room R0",
    "     12.00     m²  drawn, with no area on record",
    "     -0.03     m²  east edge at (4000, 1500) moved 10 mm in, to end an overlap with R1",
    "     11.97     m²  modelled",
  ]
}
