import ./drawing { box, floor_of }
import ./model { remodel }

test "holdings add up across floors, and an unrecorded room counts as drawn" {
  var floor = floor_of([box(0, 0, 4000, 3000), box(4100, 0, 7100, 3000)])
  floor.rooms[1].department = "Tax"
  floor.rooms[1].recorded_area = 10_000_000
  expect holdings_of([remodel(floor, 150), remodel(floor, 0)]) == [
    Holding { department: "Tax", rooms: 2, former: 20_000_000, modelled: 18_150_000 },
    Holding { department: none, rooms: 2, former: 24_000_000, modelled: 24_150_000 },
  ]
}
