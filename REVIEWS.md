# Reviews

## 2027-01-08, at 59f55bf
I ran the built program on about 60 houses drawn by hand, and on over 40,000 generated ones with known moved walls, divisions, joins and additions, with and without the plan's names. I also tried the edges of the tolerances, bad bearing walls, odd labels and numbers, damaged and swapped files, a full disk, and corridors of up to 490 rooms. Nothing panicked, every bad file was refused, and no generated house with a departure passed. There are five bugs.

All the cases are in meters, with `wall_thickness` 0.1, `side` 0.05, `gain_against_loss` 0.1 and `partition` 0.15. Planned rooms are written (x, y, width, length). Unless a case says otherwise, the plan is this one, and the survey has its names, sizes, doors and entrance:
- Hall (0, 0, 11.3, 1.2), which is the entrance, Kitchen (0, 1.3, 3, 4), Dining (3.1, 1.3, 3.6, 4), Living (6.8, 1.3, 4.5, 4) and Pantry (3.1, 5.4, 2, 1.5).
- Doors: Hall–Kitchen, Hall–Dining, Hall–Living, Kitchen–Dining and Dining–Pantry.
- Bearing walls: Kitchen–Dining and Dining–Living.

### Bugs, worst first
None of these reports has a line under "To check on site".

**1. Moved bearing walls are reported as another wall's removal, and nothing is marked.**
- Input: the plan is Living (5.1, 0, 4.1, 7.7), which is the entrance, Bath (0, 5.9, 5, 1.8) and Bed (0, 0, 5, 5.8), with doors Bed–Living and Bed–Bath, and bearing walls Living–Bed and Living–Bath. The survey is R1 5 x 7.7, which is the entrance, R2 4.1 x 6.2 and R3 4.1 x 1.4, with doors R1–R2 and R2–R3.
- Right: one "Moved wall (structural)". Both bearing walls moved 0.9 m west, and Bed–Bath 0.4 m north. That explains every side, both doors and the entrance, and it's the report when the rooms have the plan's names. NOTES.md says that an unlabeled room that moved walls explain in full was measured on its own, and README.md that such rooms aren't joined.
- Got: "The wall between Bath and Bed was removed", Living divided into R2 and R3, and a "Moved entrance", with no "(structural)".
- One moved wall can do it too. The plan is Hall (7.2, 0, 1.5, 7.6), which is the entrance, Living (0, 0, 7.1, 3.5), Kitchen (0, 3.6, 3, 4) and Dining (3.1, 3.6, 4, 4), with doors Hall–Living, Hall–Dining and Dining–Kitchen, and bearing walls Living–Kitchen and Living–Dining. Those move 0.5 m north: R1 1.5 x 7.6, R2 7.1 x 4, R3 3 x 3.5 and R4 4 x 3.5, with doors R1–R2, R1–R4 and R4–R3. The report has Kitchen–Dining removed and Living divided, unmarked.

**2. A room that's 6 cm off takes a part of its divided neighbor, and a bearing wall is said to have moved 2 m.**
- Input: Dining is 3.54 x 4 and Living 2.4 x 4. There's a Den, 2 x 4, with doors to Living and Hall.
- Right: Living was divided into Living and Den (2.4 + 0.1 + 2 = 4.5), Dining is 0.06 m shorter, and no door changed. NOTES.md says that a neighbor with so small a change beside a divided room "is then reported as resized". With Dining at 3.55, the report is just the divided Living.
- Got: "The bearing wall between Dining and Living moved 1.94 to 2.1 m east", with Den as a part of Dining, which it has no door to, and a "New door (structural)" between Living and Den.
- Likewise with Dining 2 x 4 and a Den, 1.5 x 4, that opens only into Dining. A Kitchen of 2.85, 2.9, 2.94, 3.06, 3.1 or 3.2 x 4 takes the Den, and its bearing wall "moved" about 1.5 m.

**3. An addition beside a moved wall hides both itself and the moved wall.**
- Input: Dining is 5.1 x 4 and Living 3 x 4. There's a Porch, 1.6 x 4, with a door to Living.
- Right: the Porch is an addition with a new door, and the bearing wall between Dining and Living moved 1.5 m east. The gain is exactly the loss, which SPEC.md says is explained as a moved wall, and nothing is left over. That's the report for a Porch of 1.7 x 4.
- Got: no addition and no moved wall. Living is "divided" into Living and Porch and is 0.1 m too long, and Dining is 1.5 m longer, each with "no moved wall explains that". Kitchen–Dining, which didn't change, "may be affected". Porches of 1.2, 1.3 and 1.5 x 4 are lost too. README.md's limit covers only the reverse, where a moved wall explains the division.

**4. An addition is called a part of a room that it can't be in.**
- Input: Living is 3 x 4. There's a Porch, 1.4 x 4, whose only door is to Pantry.
- Right: the Porch is an addition with a new door, and Living is resized (structural). Pantry is as approved, and ends 1.7 m west of where Living begins, so no part of Living can open into it.
- Got: "Divided room: Living (4 x 4.5 m) was measured as Living (3 x 4 m) and Porch (1.4 x 4 m)" and the new door. There's no addition and no "(structural)".

**5. A large labeled building with many moved walls and some divided rooms takes minutes.**
- Input: the plan has n rooms Pi (3.1 i, 1.6, 3, 4), from i = 0, each with a door to the entrance, Hall (0, 0, 3.1 n − 0.1, 1.5), and no bearing walls. Under the plan's names, even rooms measure 2.7 x 4 and odd ones 3.3 x 4. But every tenth, from P0, is Pi 1.5 x 4 and Xi 1.1 x 4, each with a door to Hall.
- Right: README.md says that 200 rooms take a few seconds, and 500 up to a minute. With moved walls only beside the divided rooms, 490 take 1.1 s.
- Got: 0.9 s for 100 rooms, 24 s for 200 and 172 s for 300. I stopped 490 after 7 minutes.

### Gaps for the owner to decide
README.md or NOTES.md names all but the first of these. I saw each happen, with no warning in the report.

A change at a bearing wall is unmarked, or described wrongly:
- **A part that fits either neighbor can reverse a moved wall, even with the plan's names.** Move Dining–Living 1.2 m east and divide Dining: Dining 3 x 4, Living 3.3 x 4 and a Den, 1.7 x 4, off Hall. The report gives the Den to Living, and says "0.5 to 0.6 m west". Both fit, and a label can't say whose part a room is.
- **A quarter turn passes.** Dining built 4 wide and 3.6 long exits with 0. The rule on swapping sides forces that when no other room changed. But Dining is still "As approved" when Kitchen lost the 0.4 m and Pantry gained it.
- **Unlabeled rooms that trade widths pass.** README.md's study and bedroom exit with 0 even if the wall between them is a bearing wall.
- **A join that's 6 cm off can hide a removed bearing wall.** With no Pantry, and only Kitchen–Dining listed, one "Living" of 11.36 x 4 is a resized room and two missing ones, unmarked. Four joined rooms go the same way.
- **Among unlabeled lookalikes, a wall that isn't bearing can be chosen over one that is.** Of three equal rooms with a bearing wall between the last two, a join is put in the first two. Of four with one between the first two, a new door was put between the last two.
- **A room is laid so that the fewest sides changed.** A Kitchen that grew 1 m each way, to 4 x 5, isn't marked for a bearing wall with Hall.
- **A door into a closet that was cut from a room is never marked.** A 1 x 1.5 closet in Living's corner, entered from Dining through the bearing wall, is an addition with a plain new door.

An addition is missed, or reported wrongly:
- With Dining 8.2 x 4 and no Living, a 4.5 x 4 Sunroom off Hall is taken for Living, "As approved". Neither the addition nor the removed wall is reported.
- With Dining 2.6 x 4 and Living 4.4 x 4, a 1 x 4 Porch behind Living is called a part, beside a moved wall.
- Living cut in three (1.5, 1.4 and 1.4 x 4) gets an addition, and a "(structural)" for being 1.45 m shorter, though only partitions were added.

## 2027-01-09, at 40c0551
The code hasn't changed since the review above, so its bugs and gaps still stand, and I don't repeat them. I looked at alterations that meet each other: two divided rooms, L-shaped joins, plus labels, and doors that changed beside any of those. I ran the built program on about 50 houses drawn by hand, and on over 300,000 generated surveys with known alterations, with all, half or none of the plan's names, with measuring errors, and under three sets of tolerances. There are three new bugs.

These turned up nothing:
- 30,000 surveys of random sizes and doors, with many ties and extreme tolerances. None panicked, and swapping sides or listing bearing walls changed nothing but the marks.
- Corridors, grids and hotels of about 200 rooms, with up to 66 joins. The slowest took 11 s.
- Names with invisible joiners, a linked file, and piping the report back in.

The cases use the plan, tolerances and notation of the review above.

### Bugs, worst first
None of these reports has a line under "To check on site".

**6. Two divided rooms trade parts, which hides a moved bearing wall.**
- Input: Kitchen is 1.8 x 4, with a Larder, 1.5 x 4, that opens only into it. Dining is 2 x 4, with a Nook, 1.1 x 4, that opens only into it.
- Right: one "Moved wall and divided room (structural)". Kitchen's parts come to 3.4 and Dining's to 3.2, so their bearing wall moved 0.4 m east. That explains every side and every door, and the wall is reported if the Kitchen and the Larder trade sizes.
- Got: two plain "Divided room" findings, Kitchen as Kitchen and Nook, and Dining as Dining and Larder. There's no moved wall, no door change and no "(structural)". That house can't be built: the parts are strips 4 m long, so only one of each room's touches the wall between them, yet the doors Kitchen–Dining, Kitchen–Larder and Dining–Nook would all be in that wall.
- Larders from 1.4 to 1.6 x 4, with the rest of the 3.3 in the Kitchen, hide the wall too.

**7. A part of a divided room is called an addition without a permit, if the neighbor was divided too and has a moved wall.**
- Input: Kitchen is 1.8 x 4, with a Larder, 1.1 x 4, that opens only into it. Dining is 3.3 x 4 and Living 3.6 x 4. A Den, 1.1 x 4, has doors to Kitchen and Dining, in place of the door Kitchen–Dining.
- Right: two departures. Kitchen was divided into Kitchen and Larder (1.8 + 0.1 + 1.1 = 3). Dining was divided into Den and Dining, and its wall with Living moved 0.9 m east. SPEC.md allows one room to have become two, and the Larder meets NOTES.md's rule for a part. Nothing was added, and no door changed.
- Got: four departures. Dining and Living are right, but the Larder is an "Addition without a permit" with a "New door". Kitchen is a "Resized room (structural)" that's "1.2 m shorter", at a bearing wall that didn't change.
- It needs no coincidence of sizes. Of 45 variants, with Kitchens from 1.2 to 1.9, Dens from 1 to 1.4 and moves from 0.6 to 1.2, 33 got an addition.

**8. An unlabeled room of its planned size is said to be both joined and an addition, if one of its two doors was walled up.**
- Input: Hall–Kitchen is a bearing wall too. Hall and Living were knocked together, and the door Kitchen–Dining was walled up. The survey is Living 11.3 x 5.3, which is the entrance, R2 3 x 4, and Dining and Pantry as planned, with doors Living–R2, Living–Dining and Dining–Pantry.
- Right: the wall between Hall and Living was removed, the door Kitchen–Dining is missing, and R2 is the Kitchen, as approved. NOTES.md says that an unlabeled room of its planned size was measured on its own unless it has lost most of the plan's doors, and R2 has lost one of two. That's the report if the joined room is labeled "Hall".
- Got: "The bearing wall between Hall and Kitchen was removed", marked "(structural)", with Kitchen among the joined rooms. R2 is an "Addition without a permit" with a "New door", and the missing door isn't listed.
- With no labels at all, 60 of 1,556 generated houses with one join and one walled-up door got a wrong join and a false addition.

### Gaps for the owner to decide
I saw each happen, with no warning in the report. All but the last follow from rules in NOTES.md.
- **A second door through a bearing wall isn't reported.** Divide Living into Living 2.4 x 4 and Den 2 x 4, each with a door to Hall, and list Hall–Living as bearing. One of those doors has to be a new opening, but the report is a plain "Divided room". Between undivided rooms, a second door can only be noted by giving the pair twice, and that house exits with 0.
- **A wall that moved inside the corner of an L can bring a false addition.** Take "Hall + Kitchen" at 11.3 x 5.3, move Kitchen–Dining 0.9 m west, and divide Dining into Dining 3.3 x 4 and a Den, 1.1 x 4, that opens into it. The Den is an addition without a permit, and Dining, which grew, is "0.3 m shorter".
- **A part that happens to have a joined room's size hides the removed wall.** README.md says that only of additions. The plan is A (0, 0, 6.1, 3), which is the entrance, C (6.2, 0, 5, 3), B (0, 3.1, 11.2, 2) and D (0, 5.2, 11.2, 3.9), with doors A–B, A–C and B–D. Join A and B as "A", 11.2 x 5.1, and divide D into D 11.2 x 1.8 and X 11.2 x 2, with doors A–C, A–X and X–D. X is taken for B, "As approved", and A and D are resized.
- **README.md and NOTES.md disagree about a loss that matches the gains at both ends.** README.md says that the wall to the west or south is reported, and NOTES.md the one that leaves the fewest sides unexplained. The program follows NOTES.md. The plan is W (0, 0, 3, 6.1), F (3.1, 0, 4, 2), G (3.1, 2.1, 4, 4) and E (7.2, 2.1, 3, 4), with doors W–F, W–G and G–E. Move W's whole east wall 0.5 m east and extend E 0.5 m outward, so that all four are 3.5 wide. The report says that G–E moved west, and gives neither the move of W–G nor E's extension.
- **The amounts for a room that grew both ways depend on which way the plan is drawn.** A room that's 4 wide and 5 long and measures 5.2 x 6.5 grew by 1.2 and 1.5 m. Drawn 5 wide and 4 long, it "is" 0.2 m longer in its 5 m side and 2.5 m in its 4 m side.
