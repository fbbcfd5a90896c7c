# Notes

## Open questions
- Does rule 13 reach a wall that could close only by sliding a drawn overlap sideways, or by moving one side of a room past its middle? The second needs a room no wider than twice the tolerance. For now it doesn't, so such a wall may stay open however long it is, and is reported.

## Rules that must always hold
1. Every wall segment has exactly two sides, and each faces one space or the outside.
2. Every room in the plan's file is in the model. It keeps its identifier and its department, and is never merged with another or pinched in two.
3. No edge moves further than the tolerance.
4. A door is never invented, and no door marker is lost: each one in the plan's file becomes one door, or is reported.
5. The changes listed for a room add up exactly to the change in its area. They include the wall area that a common room takes.
6. Rooms that were drawn apart never come to overlap, and no overlap or unexplained void goes unreported.
7. No door opens into a narrow gap between two rooms, unless that's marked as a shaft.
8. `--thickest-wall` changes no room's outline, area or account.
9. A thick wall stands only on empty ground between its own two rooms, and no two share any ground.
10. No door opens into a thick wall or a junction.
11. The rules for common rooms change nothing in the report or the model of a plan that has none.
12. Where two rooms that still overlap were both drawn up to a wall's face, neither gets a door through that stretch.
13. Where four rectangular rooms meet, a wall that the tolerance could close stays open only for one that's at least as long, whatever their order in the plan.
14. A missing room behind a crack is reported, even if the crack leads to a marked courtyard.

## Other rules
- The tolerance is how far an edge may move to reach the line of its wall, and is 150 mm by default. So the thickest wall that moving edges can close is twice the tolerance. A modelled area runs to the lines of such walls, but stops at the faces of a thick wall.
- A void is a space of its own, with no department.
- If two rooms overlap by more than the tolerance can mend, both are kept, and the overlap is reported. No wall is written along the ground that both claim. Their edges still go to meet other rooms, so the overlap may grow.
- That holds for a room of any size that's drawn inside another, too. Its edges go to meet any room that they face, even from short of the outer room's face, and even if that room is inside as well. But where neither of two overlapping rooms is inside the other, only the edge that's further out faces what's beyond.
- An open gap is reported for the outer room, and not again for a room inside it.
- An overlap that's deeper than it's wide, such as a narrow tab, is only reported too, even within the tolerance.
- A notch may pull a wall's line into a room, within the tolerance, if that's the only way to close the notch. The room's account lists the strip that it gives up. A notch that's too deep to close is reported as a gap or a void.
- Edges are held back one at a time, and a choice is never undone. So a rare wall stays open where notches crowd both its ends, and it's reported as a gap or a void.
- A crack in front of a missing room isn't closed. The ground behind it stays outside, and is reported as an `open_void`, so it can't be marked as a shaft until the drawing is mended.
- An edge moves as a whole, so that its wall stays straight, even if only part of it faces another room.
- Each stretch of a wall would have the line at its middle, or at the ordinary room's drawn face if a common room was drawn apart from it there. That holds even if those two rooms overlap somewhere else.
- A common room's edge comes no further than the tolerance, or than it may if it's held back. The ordinary room's edge comes the rest of the way.
- A wall's line goes where most of its length would have it, or failing that to the median by length, and to the west or south in a tie. Where its thickness varies, the line keeps inside the thinnest part, even one of thickness 0, if the tolerance lets every face reach it there. Otherwise it comes as near as they can.
- Walls that are lined up may have no position that's inside them all. Their line then goes where most of their length would have it, as far as the tolerance allows.
- If one line can't close every gap along it, the longest are closed first. So they are wherever walls with no notch at their ends can't all close without an overlap. A wall's length is how far its two edges were drawn abreast.
- The floor then settles as if an open wall's two edges didn't face each other. The other walls have their usual lines, and those two edges can still meet other rooms, or be lined up.
- If holding an edge back would open a wall that can close, two rooms with no notches are pushed apart instead. That can take a wall's line into a room, within the tolerance.
- Walls that leave a shared wall on opposite sides, within the tolerance of each other, are lined up. That also takes steps out of a facade, as long as they add up to no more than the tolerance. Other outer edges stay where they were drawn. No wall is lined up with an edge that has been held back.
- For lining up, a common room's wall is measured from its line, and not its middle. But two walls that one line could lie inside are also lined up if their middles are within the tolerance, so a wall stays straight where its common rooms change sides. Two shared walls that no one line could lie inside are lined up only if their middles, as well as their lines, are within the tolerance. Lining up can move an ordinary room's face.
- Edges are held back if moving them would collapse a room or make an overlap that's new or deeper. Those of nearby notches and steps, up to twice the tolerance long, are put back where they were drawn first. Longer ones give way a little at a time.
- A move's reason names the rooms whose facing edges it went to meet, even if no wall is left between them. Any other move is put down to keeping a wall straight.
- Where these rules tie, the order of the rooms and corners in the plan can decide. The same plan always gives the same model.
- A room's edges never pair with each other, so a notch around a column or a stub wall is left as a void, or as outside, unless it's closed against another room's edge.
- Ground that meets the outside only at a corner is a void. If a crack leads to it, however narrow, it's outside, and is reported.
- Rooms drawn touching share a wall of thickness 0. A wall has no known thickness if it faces the outside or a void, its rooms were drawn overlapping, or it's a small step that turned round as the edges moved, even if that's now a face of a thick wall.
- A marker explains the whole of a shaft or structure, even a part that only a crack joins to the rest. It doesn't stop a narrow one from being closed by moving edges. But thick walls divide the ground first, so a marker explains only the piece that it's in.
- A `courtyard` marker that's just where two parts of a void meet explains neither as an `open_void`.
- A void marker stands for the square millimetre to its north-east. So one on a thick wall's west or south face is in its ground, and one on the other face isn't.
- Pieces of structure are numbered from the south, and then from the west, as the other voids are.
- A void that's `structure` only by its marker isn't counted in the report's area of structure, and takes doors as an unexplained void does.
- No wall is written where structure meets ground that two rooms claim.
- An open gap is reported if it's under 1 m wide, or at most twice the tolerance. Its walls face the outside. Rooms don't face each other through structure, so if structure fills part of a gap, each stretch that's left open is reported by itself.
- A gap between a room and structure isn't reported, however narrow.
- Whether a door leads into a gap is judged from the point on its wall where it would be written. A room that only runs alongside, from that wall on, isn't ahead of it. If the door's own room and another are met at the same distance, the marker is left off.
- A door that faces a thick wall's free end is judged by the first room ahead, however near the structure is.
- A marker that's left off tries no other wall, and doesn't count as a room's door. If it's equally near to two walls between the same spaces, one that runs north is its wall.
- A door marker's distance is measured to the ground between a wall's drawn faces and its line, along whichever axis gives more.
- Each marker is a door of its own, even if two were drawn for one opening. A door to the outside or to a void counts as a room's door.
- A negative recorded area is refused, even if it would round to 0. An area may be given in quotes, but a coordinate may not.
- A room with no recorded area counts at its drawn area in its department's total.
- Floor ids are unique in a plan, and room and door ids on their floor. Ids and departments are compared exactly as spelled. Wall and void ids are made afresh on each run.
- A plan is refused whole if it has an unknown field, a repeated id, a blank id, an edge that isn't parallel to an axis, an outline that crosses or runs along itself, or a coordinate that's a true fraction or beyond 10¹² mm.
