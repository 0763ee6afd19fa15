# Reviews

## 2027-01-08, at 59f55bf
I ran the built program on about 60 houses drawn by hand, and on over 40,000 generated ones with known moved walls, divisions, joins and additions, with and without the plan's names. I also tried the edges of the tolerances, bad bearing walls, odd labels and numbers, damaged and swapped files, a full disk, and corridors of up to 490 rooms. Nothing panicked, every bad file was refused, and no generated house with a departure passed. There are five bugs.

All the cases are in meters, with `wall_thickness` 0.1, `side` 0.05, `gain_against_loss` 0.1 and `partition` 0.15. Planned rooms are written (x, y, width, length). Unless a case says otherwise, the plan is this one, and the survey has its names, sizes, doors and entrance:
- Hall (0, 0, 11.3, 1.2), which is the entrance, Kitchen (0, 1.3, 3, 4), Dining (3.1, 1.3, 3.6, 4), Living (6.8, 1.3, 4.5, 4) and Pantry (3.1, 5.4, 2, 1.5).
- Doors: Hall–Kitchen, Hall–Dining, Hall–Living, Kitchen–Dining and Dining–Pantry.
- Bearing walls: Kitchen–Dining and Dining–Living.

### Bugs, worst first
None of these reports has a line under "To check on site".

**1. Moved bearing walls are reported as another wall's removal, and nothing is marked.**
- Input: the plan is Living (5.1, 0, 4.1, 7.7), which is the entrance, Bath (0, 5.9, 5, 1.8) and Bed (0, 0, 5, 5.8), with doors Bed–Living and Bed–Bath, and bearing walls Living–Bed and Living–Bath. The survey is R1 5 x 7.7, which is the entrance, R2 4.1 x 6.2 and R3 4.1 x 1.4, with doors R1–R2 and R2–R3.
- Right: one "Moved wall (structural)". Both bearing walls moved 0.9 m west, and Bed–Bath 0.4 m north. That explains every side, both doors and the entrance, and it's the report when the rooms have the plan's names. NOTES.md says that an unlabeled room that moved walls explain in full was measured on its own, and README.md that such rooms aren't joined.
- Got: "The wall between Bath and Bed was removed", Living divided into R2 and R3, and a "Moved entrance", with no "(structural)".
- One moved wall can do it too. The plan is Hall (7.2, 0, 1.5, 7.6), which is the entrance, Living (0, 0, 7.1, 3.5), Kitchen (0, 3.6, 3, 4) and Dining (3.1, 3.6, 4, 4), with doors Hall–Living, Hall–Dining and Dining–Kitchen, and bearing walls Living–Kitchen and Living–Dining. Those move 0.5 m north: R1 1.5 x 7.6, R2 7.1 x 4, R3 3 x 3.5 and R4 4 x 3.5, with doors R1–R2, R1–R4 and R4–R3. The report has Kitchen–Dining removed and Living divided, unmarked.

**2. A room that's 6 cm off takes a part of its divided neighbor, and a bearing wall is said to have moved 2 m.**
- Input: Dining is 3.54 x 4 and Living 2.4 x 4. There's a Den, 2 x 4, with doors to Living and Hall.
- Right: Living was divided into Living and Den (2.4 + 0.1 + 2 = 4.5), Dining is 0.06 m shorter, and no door changed. NOTES.md says that a neighbor with so small a change beside a divided room "is then reported as resized". With Dining at 3.55, the report is just the divided Living.
- Got: "The bearing wall between Dining and Living moved 1.94 to 2.1 m east", with Den as a part of Dining, which it has no door to, and a "New door (structural)" between Living and Den.
- Likewise with Dining 2 x 4 and a Den, 1.5 x 4, that opens only into Dining. A Kitchen of 2.85, 2.9, 2.94, 3.06, 3.1 or 3.2 x 4 takes the Den, and its bearing wall "moved" about 1.5 m.

**3. An addition beside a moved wall hides both itself and the moved wall.**
- Input: Dining is 5.1 x 4 and Living 3 x 4. There's a Porch, 1.6 x 4, with a door to Living.
- Right: the Porch is an addition with a new door, and the bearing wall between Dining and Living moved 1.5 m east. The gain is exactly the loss, which SPEC.md says is explained as a moved wall, and nothing is left over. That's the report for a Porch of 1.7 x 4.
- Got: no addition and no moved wall. Living is "divided" into Living and Porch and is 0.1 m too long, and Dining is 1.5 m longer, each with "no moved wall explains that". Kitchen–Dining, which didn't change, "may be affected". Porches of 1.2, 1.3 and 1.5 x 4 are lost too. README.md's limit covers only the reverse, where a moved wall explains the division.

**4. An addition is called a part of a room that it can't be in.**
- Input: Living is 3 x 4. There's a Porch, 1.4 x 4, whose only door is to Pantry.
- Right: the Porch is an addition with a new door, and Living is resized (structural). Pantry is as approved, and ends 1.7 m west of where Living begins, so no part of Living can open into it.
- Got: "Divided room: Living (4 x 4.5 m) was measured as Living (3 x 4 m) and Porch (1.4 x 4 m)" and the new door. There's no addition and no "(structural)".

**5. A large labeled building with many moved walls and some divided rooms takes minutes.**
- Input: the plan has n rooms Pi (3.1 i, 1.6, 3, 4), from i = 0, each with a door to the entrance, Hall (0, 0, 3.1 n − 0.1, 1.5), and no bearing walls. Under the plan's names, even rooms measure 2.7 x 4 and odd ones 3.3 x 4. But every tenth, from P0, is Pi 1.5 x 4 and Xi 1.1 x 4, each with a door to Hall.
- Right: README.md says that 200 rooms take a few seconds, and 500 up to a minute. With moved walls only beside the divided rooms, 490 take 1.1 s.
- Got: 0.9 s for 100 rooms, 24 s for 200 and 172 s for 300. I stopped 490 after 7 minutes.

### Gaps for the owner to decide
README.md or NOTES.md names all but the first of these. I saw each happen, with no warning in the report.

A change at a bearing wall is unmarked, or described wrongly:
- **A part that fits either neighbor can reverse a moved wall, even with the plan's names.** Move Dining–Living 1.2 m east and divide Dining: Dining 3 x 4, Living 3.3 x 4 and a Den, 1.7 x 4, off Hall. The report gives the Den to Living, and says "0.5 to 0.6 m west". Both fit, and a label can't say whose part a room is.
- **A quarter turn passes.** Dining built 4 wide and 3.6 long exits with 0. The rule on swapping sides forces that when no other room changed. But Dining is still "As approved" when Kitchen lost the 0.4 m and Pantry gained it.
- **Unlabeled rooms that trade widths pass.** README.md's study and bedroom exit with 0 even if the wall between them is a bearing wall.
- **A join that's 6 cm off can hide a removed bearing wall.** With no Pantry, and only Kitchen–Dining listed, one "Living" of 11.36 x 4 is a resized room and two missing ones, unmarked. Four joined rooms go the same way.
- **Among unlabeled lookalikes, a wall that isn't bearing can be chosen over one that is.** Of three equal rooms with a bearing wall between the last two, a join is put in the first two. Of four with one between the first two, a new door was put between the last two.
- **A room is laid so that the fewest sides changed.** A Kitchen that grew 1 m each way, to 4 x 5, isn't marked for a bearing wall with Hall.
- **A door into a closet that was cut from a room is never marked.** A 1 x 1.5 closet in Living's corner, entered from Dining through the bearing wall, is an addition with a plain new door.

An addition is missed, or reported wrongly:
- With Dining 8.2 x 4 and no Living, a 4.5 x 4 Sunroom off Hall is taken for Living, "As approved". Neither the addition nor the removed wall is reported.
- With Dining 2.6 x 4 and Living 4.4 x 4, a 1 x 4 Porch behind Living is called a part, beside a moved wall.
- Living cut in three (1.5, 1.4 and 1.4 x 4) gets an addition, and a "(structural)" for being 1.45 m shorter, though only partitions were added.
