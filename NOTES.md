# Notes

## Open questions
None.

## Rules that must always hold
1. Every planned room and every measured room appears in exactly one finding.
2. Swapping a room's recorded length and width never changes the result.
3. A moved wall is reported only when the rooms on its two sides changed by opposite amounts, within tolerance.
4. A room that's off by more than the city allows is never passed as approved.
5. A house that was built to its plan, within tolerance, is accused of nothing, so long as any labels that are planned rooms' names are right.
6. An addition behind a room that still has its planned size is never passed off as half of that room.
7. A room that's labeled with a planned room's name is always reported as that room, or as a part of it.

## Other rules
- No permits are supplied, so any room that isn't in the approved plan is an addition without a permit, whatever its size. Work under a later permit has to be drawn into the plan.
- A changed door is a departure, and sets the exit code. Doors are listed after the findings about rooms, and naming a room there doesn't count as a second finding for it.
- A difference that equals a tolerance is within it.
- A wall is the stretch that two planned rooms share, with or without a door. A long wall that moved is reported once for each pair of changed rooms along it.
- Moved walls that share a room are one finding. It also gives any change in those rooms that the walls don't explain.
- A change in one side of a room is put down to only one of its two ends. If both ends moved, the rooms are reported as resized.
- Two rooms can be the parts of one if their sides along the partition agree within twice `side`, and together they come closer to the plan than either does alone. One side of the whole may also have changed. So a narrow closet that's cut from a room that grew can be reported as an addition, and then the wall that moved is missed.
- If a room became three, at least one is reported as an addition. Two rooms that became one are a resized room and a missing room.
- A door in a new partition and the doors of a missing room aren't listed. A door into an addition is.
- A room that no door leads to, such as a garage, is paired by its label or its size.
- Names ignore case and spaces at either end, and must differ within a file. A door that's noted twice counts once. Planned rooms may not overlap.
- The report gives each room's shorter side first.
