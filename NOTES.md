# Notes

## Open questions
- **What is "the tolerance"?** SPEC.md gives no figure. It's taken to be how far an edge may move to reach the line of its wall: 150 mm, unless the user gives another. So the thickest wall that can be inferred is twice the tolerance, and a modelled area runs to the lines of the walls, not to their faces.
- **What does a wall beside a void face?** A side has to face one space or the outside, so a void is a space of its own, with no department.
- **What if two rooms overlap by more than the tolerance can mend?** Both are kept, and the overlap is reported. No wall is written along the ground that both claim, since its side would face two spaces.

## Rules that must always hold
1. Every wall segment has exactly two sides, and each faces one space or the outside.
2. Every room keeps its identifier and its department, and is never merged with another.
3. No edge moves further than the tolerance.
4. A door is never invented, and no door marker is lost: each becomes one door, or is reported.
5. The changes listed for a room add up exactly to the change in its area.
6. Rooms that were drawn apart never come to overlap, and no overlap or void goes unreported.
