# Notes

## Rules that must always hold
1. Every wall segment has exactly two sides, and each faces one space or the outside.
2. Every room in the plan's file is in the model. It keeps its identifier and its department, and is never merged with another or pinched in two.
3. No edge moves further than the tolerance.
4. The changes listed for a room add up exactly to the change in its area. They include the wall area that a common room takes.
5. Rooms that were drawn apart never come to overlap.
6. No overlap or unexplained void goes unreported. Nor does a missing room behind a crack, even if the crack leads to a marked courtyard.
7. A door is never invented, and no door marker is lost: each one in the plan's file becomes one door, or is reported.
8. No door opens into a thick wall or a junction. None opens into a narrow gap between two rooms, unless that's marked as a shaft.
9. Where two rooms that still overlap were both drawn up to a wall's face, neither gets a door through that stretch.
10. `--thickest-wall` changes no room's outline, area or account.
11. A thick wall stands only on empty ground between its own two rooms, and no two share any ground.
12. Where four rectangular rooms meet, a wall that the tolerance could close stays open only for one that's at least as long, whatever their order in the plan. There are two exceptions, in which a wall of any length may stay open, and is reported:
    - It could close only by sliding a drawn overlap sideways.
    - It could close only by moving one side of a room past its middle, which needs a room no wider than twice the tolerance.

## Other rules

### Reading a plan
- A plan is refused whole if it has an unknown field, a repeated or blank id, an edge that isn't parallel to an axis, an outline that crosses or runs along itself, a coordinate that's a true fraction or beyond 10¹² mm, or a negative recorded area, even one that would round to 0.
- An area may be given in quotes, but a coordinate may not.
- Floor ids are unique in a plan, and room and door ids on their floor. Ids and departments are compared exactly as spelled.

### Overlapping rooms
- An overlap is left, and reported, if it's more than the tolerance can mend, if one room is wholly inside the other, or if it's deeper than it's wide, as a narrow tab is.
- The edges of such rooms still go to meet other rooms, so the overlap may grow. An inner room's edges meet any room that they face, even from short of the outer room's face, and even if that room is inside as well. Where neither room is inside the other, only the edge that's further out faces what's beyond.

### Where a wall's line goes
- An edge moves as a whole, so that its wall stays straight, even if only part of it faces another room.
- A room's edges never pair with each other. So a notch around a column or a stub wall is left as a void, or as outside, unless it's closed against another room's edge.
- Each stretch of a wall would have the line at its middle, or at the ordinary room's face if a common room was drawn apart from it there, even if the two overlap elsewhere. The line goes where most of its length would have it, or failing that to the median by length, and to the west or south in a tie.
- The line keeps inside the wall's thinnest part, even one of thickness 0, or comes as near as all its edges can reach. So closing a notch may pull it into a room. If no position is inside every part, as when walls are lined up, only length and reach decide.

### Lining up
- Walls that leave a shared wall on opposite sides, within the tolerance of each other, are lined up. That also takes steps out of a facade, as long as they add up to no more than the tolerance. Other outer edges stay where they were drawn, and nothing is lined up with an edge that has been held back.
- A common room takes a wall's line away from its middle. Two shared walls that one line could lie inside are then lined up if either their lines or their middles are within the tolerance, and any other two only if both are. An outer edge is measured against the wall's line alone. Lining up can move an ordinary room's face.

### Walls that can't all close
- The longest walls close first, if one line can't close every gap along it, or if walls with no notch at their ends can't all close without an overlap. A wall's length is how far its two edges were drawn abreast. The floor then settles as if an open wall's edges didn't face each other, so they can still meet other rooms, or be lined up.
- Edges are held back, one at a time, if moving them would collapse a room or make an overlap that's new or deeper. Those of nearby notches and steps, up to twice the tolerance long, are put back where they were drawn first, and longer ones give way a little at a time. If that would open a wall that can close, two rooms with no notches are pushed apart instead, which can take a wall's line into a room.
- A choice is never undone, so a rare wall stays open where notches crowd both its ends. It's reported as a gap or a void, as is a notch that's too deep to close.
- Where the rules for moving edges tie, the order of the rooms and corners in the plan can decide. The same plan always gives the same model.

### Walls
- Rooms drawn touching share a wall of thickness 0. A wall has no known thickness if it faces the outside or a void, its rooms were drawn overlapping, or it's a small step that turned round as the edges moved, even if that's now a face of a thick wall.
- No wall is written where structure meets ground that two rooms claim.
- Wall and void ids are made afresh on each run. Voids are numbered from the south, and then from the west, and so are the pieces of structure after them.

### Voids and gaps
- Ground that meets the outside only at a corner is a void. If a crack leads to it, however narrow, the crack isn't closed and the ground is an `open_void`, so it can't be marked as a shaft until the drawing is mended.
- A void marker stands for the square millimetre to its north-east. So one on a thick wall's west or south face is in its ground, and one on the other face isn't.
- A marker explains the whole of a shaft or structure, even a part that only a crack joins to the rest. It doesn't stop a narrow one from being closed by moving edges. But thick walls divide the ground first, so a marker explains only the piece that it's in.
- A `courtyard` marker that's just where two parts of a void meet explains neither as an `open_void`.
- A void that's `structure` only by its marker isn't counted in the report's area of structure, and takes doors as an unexplained void does.
- An open gap between two rooms is reported if it's under 1 m wide, or at most twice the tolerance, and its walls face the outside. It isn't reported again for a room that's inside one of the two.
- Rooms don't face each other through structure, so if structure fills part of a gap, each stretch that's left open is reported by itself. A gap between a room and structure isn't reported, however narrow.

### Doors
- A door marker's distance is measured to the ground between a wall's drawn faces and its line, along whichever axis gives more. If it's equally near to two walls between the same spaces, one that runs north is its wall.
- Whether a door leads into a gap is judged from the point on its wall where it would be written, and by the first room ahead, however near a thick wall's free end is. A room that only runs alongside, from that wall on, isn't ahead. If the door's own room and another are met at the same distance, the marker is left off.
- A marker that's left off tries no other wall, and doesn't count as a room's door. A door to the outside or to a void does count.

### Areas
- A void has no department. A room with no recorded area counts at its drawn area in its department's total.
- A move's reason names the rooms whose facing edges it went to meet, even if no wall is left between them. Any other move is put down to keeping a wall straight.
