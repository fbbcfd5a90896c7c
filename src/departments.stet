// Adds up what each department occupies.
import ./area { Area }
import ./model { Model }

// `department` is none for the rooms that have none.
pub data Holding { department: Text?, rooms: Int = 0, former: Area = 0, modelled: Area = 0 }

// In order of name, with the rooms that have no department last.
pub fn holdings_of(floors: [Model]) -> List<Holding> {
  var holdings = Map<Text?, Holding>()
  for floor in floors {
    for space in floor.spaces {
      department = space.room.department
      edit holding = holdings.get_or_insert(department, Holding { department })
      holding.rooms += 1
      holding.former += space.former_area()
      holding.modelled += space.shape.area()
    }
  }

  holdings.values().sorted_by(holding => (holding.department is none, holding.department else ""))
}
