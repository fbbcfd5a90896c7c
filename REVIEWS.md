# Reviews
The bugs below have since been mended, and the owner has settled the questions.

## 2027-01-08, after common rooms (42fc140)
One bug was found. Rooms below are rectangles, given as (west, south)–(east, north), and options are the defaults.

### Bug: walls that nothing obstructs are left open at a staggered crossing, and their doors are left off

    {"floors": [{"id": "G", "rooms": [
      {"id": "A", "outline": [[0, 0], [3000, 0], [3000, 4000], [0, 4000]]},
      {"id": "B", "outline": [[3200, 0], [6000, 0], [6000, 3850], [3200, 3850]]},
      {"id": "C", "outline": [[0, 4200], [2600, 4200], [2600, 8000], [0, 8000]]},
      {"id": "D", "outline": [[2800, 4050], [6000, 4050], [6000, 8000], [2800, 8000]]}],
      "doors": [{"id": "D0", "at": [3000, 2000]}]}]}

**Right:** A and B share a 200 mm wall at x = 3100, and D0 connects them. README.md says that the default closes walls up to 300 mm thick. NOTES.md holds an edge back only if moving it would collapse a room or make an overlap, and excuses an open wall only where notches crowd its ends. These rooms have no notches. One wall here does have to stay open, such as A–C, but A–B can then be closed in the program's own model without moving or overlapping anything else. Without room C, the program closes it.

**Seen:** "a gap of 200 mm is left open between rooms A and B", as well as between A and C. Both faces are written as outer walls, and "door D0 at (3000, 2000) isn't attached: it would lead into a gap between rooms". A and B each miss about 0.4 m². `--thickest-wall 2000` doesn't help. The gaps are reported, so the fault isn't silent.

With 250 mm walls, three of the four stay open: A (0, 0)–(3000, 4000), B (3250, 0)–(6000, 3800), C (0, 4250)–(2800, 8000), D (3050, 4050)–(6000, 8000). Only B–D is closed. Lines at x = 3125, x = 2925 and y = 4125 would close all but B–D, with no overlap and no move over 125 mm.

It doesn't need common rooms. Of 927 crossings of 200 mm walls, staggered by up to 400 mm each way, 62 had two or more walls open. None with 100 or 150 mm walls had any.

### For the owner to decide
NOTES.md or README.md allows each of these. The first four change what a department is charged, and give no finding.

1. **Marking rooms as common can take floor from offices.** Take A (0, 0)–(4000, 3000), B (0, 3100)–(4000, 6000), C (4100, 0)–(12000, 2800) and D (4100, 2900)–(12000, 6000). The walls A–B and C–D are 100 mm thick and 200 mm out of line, and are kept separate. Make B and C common, and they're lined up at y = 2950, which is inside neither wall. Offices A and D each give up a 50 mm strip, of 0.20 and 0.395 m². The ticket says that the office's face stays put.
2. **One column can move a whole corridor wall.** Take office A (0, 0)–(10000, 4000) and common C (0, 4100)–(10000, 5900). Notch C's south edge for a column, 300 wide and 200 deep. A then gains 1.50 m², which is the whole wall and 50 mm of the corridor. With the notch in A instead, A loses about 0.5 m².
3. **One doorway can give a corridor's wall to all its offices.** If an office's outline runs through its doorway to touch the corridor, the wall's thinnest part is 0. So its neighbour, with 10 m of a 100 mm wall, gains 1.00 m², and the corridor nothing. That's the ticket's rule, but the opposite of its aim.
4. **A short wall can move a long facade.** Take hall H (0, 0)–(30000, 4100), A (30100, 0)–(31100, 4000) and common B (30100, 4100)–(31100, 6000). H's outer north edge moves 100 mm in, to line up with the 1 m wall A–B, and H loses 3.00 m². A line at y = 4100 is inside that wall too. NOTES.md says that a line goes where most of its length would have it, but outer stretches aren't counted.
5. **A door that's marked on both faces of its wall is written twice,** at one point, with no finding.
6. **A 900 mm passage fares badly either way.** By default its doors are left off, and reported. With `--thickest-wall 1000` and no marker it becomes a wall, and its doors join the two rooms directly, with no finding.
7. **One corridor with very many columns is slow.** With 100 mm walls, and a column at each partition that's 300 mm wide and stands 75 mm out from both faces, 800 offices on one common corridor take 10 s, and 2,000 take 84 s. If it isn't common they take under 1 s. Few floors will have such a corridor.

### Tried, with no fault found
- Tens of thousands of generated floors, with and without common rooms: grids with merged rooms, staggered walls from 0 to 600 mm, and columns. Depending on the run, they were checked for lost or false neighbours, false findings, doors between the wrong rooms, and areas that change when the floor is moved to the edge of the coordinates. They turned up only the bug above and a few reported voids.
- 90,000 floors of crowded and overlapping rooms, at several tolerances: no panic, every account adds up to its written outline, and every written outline can be read again.
- 2,000 floors with no common room give the same report and model, byte for byte, as before the ticket.
- Other values of `common`, repeated fields, extreme numbers, control characters in names, and plans that are empty, cut short or doubled.
- `--out` onto the plan through links and standard input, output that can't be written, the model fed back in, and test/size.sh.

## 2027-01-08, a second look at the same code (7a4a9a9)
This one looked at rooms inside rooms, thick walls, holes, void markers and stepped walls. Three more bugs were found. Rooms and options are given as above.

### Bug: a room that's drawn inside another loses its door to the outer room

    {"floors": [{"id": "G", "rooms": [
      {"id": "H", "outline": [[0, 0], [10000, 0], [10000, 10000], [0, 10000]]},
      {"id": "P", "outline": [[7000, 0], [10000, 0], [10000, 3000], [7000, 3000]]},
      {"id": "B", "outline": [[10100, 0], [14000, 0], [14000, 10000], [10100, 10000]]}],
      "doors": [{"id": "D0", "at": [10050, 1000]}]}]}

Office P is in a corner of hall H, whose outline wasn't cut back for it. D0 is in the wall between P and B.

**Right:** D0 is left off and reported, since two rooms claim the ground behind it. NOTES.md says of such rooms that "no wall is written along the ground that both claim", and that "their edges still go to meet other rooms". So P's east edge goes to x = 10050, as H's does, and no wall is written there from y = 0 to 3000.

**Seen:** P's edge stays put. One 100 mm wall between H and B is written for the whole 10 m, and D0 connects H and B, through a 50 mm sliver of H behind P. The overlap is reported, and so is "room P has no door", but nothing says that D0 is in doubt. If P is drawn 1 mm wider, to x = 10001, D0 is left off. If one outline is given twice, under two ids, its door goes to whichever comes first in the plan.

### Bug: the longest wall is left open, so that a short one can close

    {"floors": [{"id": "G", "rooms": [
      {"id": "A", "outline": [[0, 0], [3000, 0], [3000, 20000], [0, 20000]]},
      {"id": "B", "outline": [[3200, 0], [6000, 0], [6000, 21000], [3200, 21000]]},
      {"id": "C", "outline": [[0, 20100], [3150, 20100], [3150, 23000], [0, 23000]]},
      {"id": "D", "outline": [[3350, 21100], [6000, 21100], [6000, 23000], [3350, 23000]]}],
      "doors": [{"id": "D0", "at": [3000, 2000]}]}]}

**Right:** A–B, which is 20 m long, is closed, D0 connects them, and C–D, of 1.9 m, is reported as a gap. Both are 200 mm thick, and only one can close. NOTES.md says, "If one line can't close every gap along it, the longest are closed first." Without D, the program puts A, B and C on x = 3150, which wouldn't overlap D.

**Seen:** C–D is closed, "a gap of 200 mm is left open between rooms A and B", and D0 is left off. With five offices in place of A, all five lose their walls and doors, whether or not B is common. Some other orders of the same four rooms give the right answer, though 20 m and 1.9 m are no tie. `--thickest-wall 2000` doesn't help, but `--tolerance 175` closes both.

The first review's bug leaves too many walls open. This one leaves the wrong one open, so try both plans after mending either.

### Bug, minor: a courtyard's marker doesn't explain it if it's in a narrow recess

    {"floors": [{"id": "G", "rooms": [
      {"id": "A", "outline": [[0, 0], [20000, 0], [20000, 20000], [0, 20000]],
       "holes": [[[5000, 5000], [15000, 5000], [15000, 15000], [10250, 15000],
                  [10250, 15400], [10000, 15400], [10000, 15000], [5000, 15000]]]}],
      "doors": [{"id": "D0", "at": [0, 1000]}],
      "voids": [{"kind": "courtyard", "at": [10100, 15200]}]}]}

**Right:** no findings, and exit code 0, as with the marker at (10100, 14000). README.md says that a marker may be at "any point inside the void that it explains". This courtyard is closed all round, and the recess is a dead end.

**Seen:** the marker makes the whole courtyard outside, and yet its middle is reported as an `open_void`: "the ground near (10000, 10000) is taken as outside, but no way into it is wider than 300 mm". The exit code is 1.

### For the owner to decide
NOTES.md or README.md allows each of these, and none gives a finding.

1. **A shaft's marker can turn a thick wall into shaft, and its doors into shaft doors.** Inside a ring corridor, take A (2100, 2100)–(4000, 6900) and B (4400, 2100)–(6900, 6900), with a marked shaft cut out of B at (4400, 5900)–(5400, 6900). The 400 mm wall becomes part of the shaft, and a door at (4000, 3000) connects A to the shaft. Without the marker, the void and the door are both reported. `--thickest-wall 400` gets it right, but nothing tells the user to try that.
2. **A wall of 1 m or more that's open at an end passes for two outer walls.** With A (0, 0)–(3000, 5000) and B (4000, 0)–(7000, 5000), a marker on either face is a door to the outside. That's so unless `--thickest-wall` is given.
3. **A small jog moves a whole wall out of its own thickness.** Take an 11 m wall, 100 mm thick, whose last metre is set over by 200 mm. It's written straight, 50 mm inside one room for 10 m. That room loses 0.33 m² and the other gains 1.45, where each would have gained about 0.55. It's the first review's item 2, but needs no column or common room.

### Tried, with no other fault found
- 24,000 floors with holes, ring corridors, columns, overlaps, missing rooms and void markers, at eight settings of `--tolerance` and `--thickest-wall`. A separate checker worked out their voids, junctions, overlaps, gaps, wall coverage, neighbours and department totals from the written outlines and thick walls.
- 36,000 storeys with known layouts, and walls from 0 to 800 mm. No door joined the wrong rooms. Walls were left open only on storeys that had some drawn at about twice the tolerance, and were reported.
- Jogs, door recesses, pilasters, doorways and pinwheels, in walls from 75 to 300 mm.
- For time: a whole floor drawn twice, 500 copies of one room, a hall with 2,025 columns or 900 rooms inside it, plans in the wrong units, and tolerances up to 15 m took about a second at most. A diagonal wall drawn as 1,500 steps took under 7 s.
- A byte-order mark, odd option values, and `--out` onto a folder, a pipe, a link and standard output. `null` for `holes` or `voids` refuses the plan, with a message that names the field.
