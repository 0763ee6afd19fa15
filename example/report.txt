4 departures from the approved plan, allowing 0.05 m on each side.

1. Addition without a permit
   R4 (2.8 x 3.6 m) isn't in the plan.

2. Divided room
   Bedroom (4.2 x 4.8 m) was measured as R5 (2.5 x 4.2 m) and R6 (2.2 x 4.19 m).

3. Moved wall
   The wall between Living room and Kitchen moved 0.58 to 0.6 m north.
   Living room (5 x 5.2 m) was measured as R2 (5 x 5.8 m).
   Kitchen (3.9 x 5 m) was measured as R3 (3.32 x 4.98 m).

4. New door
   The door between R3 and R4 isn't in the plan.

As approved
   Hall (1.5 x 9.2 m) was measured as R1 (1.49 x 9.21 m).
   Study (3 x 4.8 m) was measured as R8 (3 x 4.77 m).
   Bathroom (1.8 x 4.8 m) was measured as R7 (1.82 x 4.8 m).
