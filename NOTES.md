# Notes

## Open questions
- The spec gives no file formats, and doesn't say which tolerances a city supplies. The command reads three JSON files, and takes three tolerances: for a side, for a moved wall and for a new partition.

## Rules that must always hold
1. Every planned room and every measured room appears in exactly one finding.
2. Swapping a room's recorded length and width never changes the result.
3. A moved wall is reported only when the rooms on its two sides changed by opposite amounts, within tolerance.
4. A room that's off by more than the city allows is never passed as approved.
5. A house that was built to its plan, within tolerance, is accused of nothing.
6. An addition behind a room that still has its planned size is never passed off as half of that room.
