# Notes

## Open questions
There are none.

## Rules that must always hold
1. Every planned room, joined or not, and every measured room appears in exactly one finding.
2. Swapping a room's recorded length and width never changes the result.
3. A moved wall is reported only when the rooms on its two sides changed by opposite amounts, within tolerance.
4. A room that's off by more than the city allows is never passed as approved, so long as it's paired with the right planned room. Labeling it with the plan's name makes sure of that.
5. A house that was built to its plan, within tolerance, is accused of nothing, so long as any labels that are planned rooms' names, alone or with plus signs between them, are right.
6. An addition behind a room that still has its planned size is never passed off as half of that room.
7. A room that's labeled with a planned room's name is always reported as that room, as a part of it, or as joined rooms that include it. If it also has that room's planned size, it's never said to be joined.
8. A wall is reported as removed only if its two rooms share it in the plan, and the label says so or the measured room has the joined size. The house then never passes.
9. Without a plus label, a house that moved walls alone explain is never reported with a removed wall, within README.md's limit for many lookalike rooms.
10. Every finding that affects a bearing wall is marked and names that wall, and no other finding about rooms is marked.
11. Listing bearing walls never changes which rooms are paired, the number of departures or whether the house passes.
12. A room that could be a part of two rooms, and opens into just one, is never given to the other, outside README.md's exception for a door that may be the plan's own. If it brings just one of the two to its planned size, such a door never takes it from that room.

## Other rules
### Input and findings
- Names ignore case and spaces at either end, and must differ within a file. A door or a bearing wall that's noted twice counts once. Planned rooms may not overlap.
- A difference that equals a tolerance is within it.
- No permits are supplied, so any room that isn't in the approved plan is an addition without a permit, whatever its size. Work under a later permit has to be drawn into the plan.
- A room that no door leads to, such as a garage, is paired by its label or its size.
- "To check on site" never names a room that has the plan's name, or planned rooms that were joined.
- The report gives each room's shorter side first.

### Moved walls
- A wall is the stretch that two planned rooms share, with or without a door. A long wall that moved is reported once for each pair of changed rooms along it.
- Moved walls that share a room are one finding. It also gives any change in those rooms that the walls don't explain.
- A change in one side of a room is put down to only one of its two ends. Where moved walls could explain the changes in more than one way, the way that leaves the fewest sides unexplained is preferred, and then the wall to the west or south.
- Moved walls that explain every side don't replace a report that only has resized rooms. Without the plan's names, any room that's 6 cm off could be said to have traded widths with its neighbor, which would invent a moved wall.
- A room whose changes amount to a quarter turn, as from 3.1 x 3.7 m to 3.7 x 3.1 m, has its planned size. Its neighbors are reported as resized.
- A wall that moved by less than a new partition's allowance can go unseen beside that divided room. The neighbor is then reported as resized.

### Parts and additions
- Two rooms can be the parts of one if their sides along the partition agree within twice `side`, together they come closer to the plan than either does alone, and at most one side of the whole changed. The last two aren't needed if moved walls explain every side that changed, and the parts open onto each other or onto one room. If a room became three, at least one is reported as an addition.
- A part opens into a planned room if it has a door to the measured room that it would share it with. A door to the part that it would replace doesn't count.
- The survey has a door between two rooms if it joins any of their parts, apart from the door in question. Doors from one part into both parts of its neighbor count as one, if those open onto each other. If two parts each open only into the other's room, either door may be the plan's own, so long as size favors one of them.
- A door that may be the plan's own counts as a door to the room that size favors, or to both rooms if size favors neither and the part opens into a third. Any part of a planned room can be that third room, but an addition can't. Size doesn't favor a room that another part fills already.
- If two rooms could be the part of one, a room that opens into it and into no other that could take it goes first, then one that gives it its planned size, and then one whose door leads straight into it and into no other. On a tie, the part that sizes and doors favor stays. So a part that fills the room from behind a door that may be the plan's own goes before one that opens straight into the room and doesn't fill it. The owner has settled that.
- A part that has a door to its room, or gives it its planned size, is only replaced if it can be a part elsewhere, or if the room that replaces it opens into this room and not the one that it was given to. A room that gives up a part to a neighbor takes the likeliest addition as its part instead, if that leaves fewer sides unexplained or fits better.
- When a moved wall and an addition are weighed against a division, the rooms concerned are the divided room, those across its moved walls, and any that would lose the wall that explains them. A part that fills its room from behind the plan's door isn't called an addition for a moved wall that needs another addition to be a neighbor's part.

### Joined rooms
- Joined rooms are one "Removed wall" finding, which comes before all other kinds. It lists the walls that they share, then any moved walls, then any other bearing walls that it affects, and then the rooms. The removed walls and the rooms are in the plan's order. Its title gains " and moved wall" and then " and divided room", as they apply.
- A label that's wholly a planned room's name is that room. Any other is cut at every plus sign, and is an ordinary label unless each piece names a planned room. So a planned room with a plus sign in its name can't be a piece.
- A wall beside a joined room can only have moved if it's on the edge of the joined rectangle, and is reported for each two planned rooms that share it.
- An unlabeled room counts as measured on its own if it has its planned size, or a moved wall or a division explains it in full, unless it has a door but has lost most of the plan's. Otherwise sizes and doors decide whether it's that room or an addition beside a joined one.
- Of two sets that could be joined, the one that better fits the doors and the other rooms is taken, then the closer in size, and then the first in the plan.

### Doors
- A changed door is a departure, and sets the exit code. Doors are listed after the findings about rooms, and naming a room there doesn't count as a second finding for it.
- A door in a new partition, a planned door between joined rooms and the doors of a missing room aren't listed. A door into an addition is.
- A joined room may have any door that one of its rooms has in the plan, and one door serves for all their doors to the same neighbor. If there's none, each of those is missing. The entrance hasn't moved if it opens into a joined room that includes the plan's entrance.

### Bearing walls
- A square room's changed side affects a bearing wall on any side only if no moved wall settles how the room lies, and the line says that it "may be" longer or shorter. A room counts as square if it fits either way with just one side changed.
- A bearing wall in the inner corner of an L-shaped joined room counts as if it were on the edge that faces the same way.
- A moved wall at the same end of a room excuses nothing. If a hall grew into one neighbor, its bearing wall with the next neighbor along is affected too.
- A bearing wall that's affected, but isn't reported as removed or moved, has one line in each finding that affects it. Those lines follow the moved walls, in the order of `bearing_walls`, and name the west or south room first.
- For a new door into a joined or divided room, a bearing wall of any of its rooms or parts counts. A door into an addition and a moved entrance are never marked.
