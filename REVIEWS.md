# Reviews

## 2027-01-08, after common rooms (42fc140)
One bug was found. Rooms below are rectangles, given as (west, south)–(east, north), and options are the defaults.

### Bug: walls that nothing obstructs are left open at a staggered crossing, and their doors are left off

    {"floors": [{"id": "G", "rooms": [
      {"id": "A", "outline": [[0, 0], [3000, 0], [3000, 4000], [0, 4000]]},
      {"id": "B", "outline": [[3200, 0], [6000, 0], [6000, 3850], [3200, 3850]]},
      {"id": "C", "outline": [[0, 4200], [2600, 4200], [2600, 8000], [0, 8000]]},
      {"id": "D", "outline": [[2800, 4050], [6000, 4050], [6000, 8000], [2800, 8000]]}],
      "doors": [{"id": "D0", "at": [3000, 2000]}]}]}

**Right:** A and B share a 200 mm wall at x = 3100, and D0 connects them. README.md says that the default closes walls up to 300 mm thick. NOTES.md holds an edge back only if moving it would collapse a room or make an overlap, and excuses an open wall only where notches crowd its ends. These rooms have no notches. One wall here does have to stay open, such as A–C, but A–B can then be closed in the program's own model without moving or overlapping anything else. Without room C, the program closes it.

**Seen:** "a gap of 200 mm is left open between rooms A and B", as well as between A and C. Both faces are written as outer walls, and "door D0 at (3000, 2000) isn't attached: it would lead into a gap between rooms". A and B each miss about 0.4 m². `--thickest-wall 2000` doesn't help. The gaps are reported, so the fault isn't silent.

With 250 mm walls, three of the four stay open: A (0, 0)–(3000, 4000), B (3250, 0)–(6000, 3800), C (0, 4250)–(2800, 8000), D (3050, 4050)–(6000, 8000). Only B–D is closed. Lines at x = 3125, x = 2925 and y = 4125 would close all but B–D, with no overlap and no move over 125 mm.

It doesn't need common rooms. Of 927 crossings of 200 mm walls, staggered by up to 400 mm each way, 62 had two or more walls open. None with 100 or 150 mm walls had any.

### For the owner to decide
NOTES.md or README.md allows each of these. The first four change what a department is charged, and give no finding.

1. **Marking rooms as common can take floor from offices.** Take A (0, 0)–(4000, 3000), B (0, 3100)–(4000, 6000), C (4100, 0)–(12000, 2800) and D (4100, 2900)–(12000, 6000). The walls A–B and C–D are 100 mm thick and 200 mm out of line, and are kept separate. Make B and C common, and they're lined up at y = 2950, which is inside neither wall. Offices A and D each give up a 50 mm strip, of 0.20 and 0.395 m². The ticket says that the office's face stays put.
2. **One column can move a whole corridor wall.** Take office A (0, 0)–(10000, 4000) and common C (0, 4100)–(10000, 5900). Notch C's south edge for a column, 300 wide and 200 deep. A then gains 1.50 m², which is the whole wall and 50 mm of the corridor. With the notch in A instead, A loses about 0.5 m².
3. **One doorway can give a corridor's wall to all its offices.** If an office's outline runs through its doorway to touch the corridor, the wall's thinnest part is 0. So its neighbour, with 10 m of a 100 mm wall, gains 1.00 m², and the corridor nothing. That's the ticket's rule, but the opposite of its aim.
4. **A short wall can move a long facade.** Take hall H (0, 0)–(30000, 4100), A (30100, 0)–(31100, 4000) and common B (30100, 4100)–(31100, 6000). H's outer north edge moves 100 mm in, to line up with the 1 m wall A–B, and H loses 3.00 m². A line at y = 4100 is inside that wall too. NOTES.md says that a line goes where most of its length would have it, but outer stretches aren't counted.
5. **A door that's marked on both faces of its wall is written twice,** at one point, with no finding.
6. **A 900 mm passage fares badly either way.** By default its doors are left off, and reported. With `--thickest-wall 1000` and no marker it becomes a wall, and its doors join the two rooms directly, with no finding.
7. **One corridor with very many columns is slow.** With 100 mm walls, and a column at each partition that's 300 mm wide and stands 75 mm out from both faces, 800 offices on one common corridor take 10 s, and 2,000 take 84 s. If it isn't common they take under 1 s. Few floors will have such a corridor.

### Tried, with no fault found
- Tens of thousands of generated floors, with and without common rooms: grids with merged rooms, staggered walls from 0 to 600 mm, and columns. Depending on the run, they were checked for lost or false neighbours, false findings, doors between the wrong rooms, and areas that change when the floor is moved to the edge of the coordinates. They turned up only the bug above and a few reported voids.
- 90,000 floors of crowded and overlapping rooms, at several tolerances: no panic, every account adds up to its written outline, and every written outline can be read again.
- 2,000 floors with no common room give the same report and model, byte for byte, as before the ticket.
- Other values of `common`, repeated fields, extreme numbers, control characters in names, and plans that are empty, cut short or doubled.
- `--out` onto the plan through links and standard input, output that can't be written, the model fed back in, and test/size.sh.
