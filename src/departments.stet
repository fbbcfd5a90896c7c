// Adds up what each department occupies.
import ./area { Area }
import ./model { Model, Space }
import ./shape { Shape }

// `department` is none for the rooms that have none.
pub data Holding { department: Text?, rooms: Int = 0, former: Area = 0, modelled: Area = 0 }

spec fn area_of(shape: Shape) -> Int { shape.rings.sum(ring => ring.exact_area()) }

spec fn area_on_the_books(space: Space) -> Int {
  if space.room.recorded_area is some(recorded) { recorded } else { area_of(space.room.shape) }
}

spec fn Holding.totals(self, spaces: [Space]) -> Bool {
  held = spaces.filter(space => space.room.department == @department)
  @rooms == held.size
    and @former == held.sum(space => area_on_the_books(space))
    and @modelled == held.sum(space => area_of(space.shape))
}

// In order of name, with the rooms that have no department last.
pub fn holdings_of(floors: [Model]) -> List<Holding> {
  spec spaces = floors.flat_map(floor => floor.spaces)
  claim every holding in result { holding.rooms > 0 and holding.totals(spaces) }

  // No room is left out, or counted twice.
  claim every space in spaces {
    any holding in result { holding.department == space.room.department }
  }

  claim every number, holding in result {
    every earlier in 0..number { result[earlier].department != holding.department }
  }

  var tally = Tally {}
  for number, floor in floors {
    invariant identical(tally.counted, floors[..number].flat_map(each => each.spaces))

    for space in floor.spaces { tally.add(space) }
  }

  tally.holdings.values()
    .sorted_by(holding => (holding.department is none, holding.department else ""))
}

type Tally {
  holdings: Map<Text?, Holding> = Map(),
  counted: ProofOnly<List<Space>> = proof_only([]),
}
  claim every department, holding in @holdings {
    holding.department == department and holding.rooms > 0 and holding.totals(@counted)
  }
  claim every space in @counted { @holdings.has(space.room.department) }

fn Tally.add(edit self, space: Space) {
  claim identical(@counted, old @counted + [space])

  department = space.room.department
  edit holding = @holdings.get_or_insert(department, Holding { department })
  holding.rooms += 1
  holding.former += space.former_area()
  holding.modelled += space.shape.area()
  @counted = proof_only(@counted + [space])
}
