// Moved walls that explain a whole house come before a join that no plus label gives.
import ./sketches { plan_of, report_on }

// A living room that lies along both the kitchen and the dining room.
fn with_long_room(rooms: Str, doors: Str) -> Text {
  drawn = plan_of(
    "Hall 7.2 0 1.5 7.6, Living 0 0 7.1 3.5, Kitchen 0 3.6 3 4, Dining 3.1 3.6 4 4",
    "Hall-Living Hall-Dining Dining-Kitchen",
  )
  report_on(drawn, rooms, doors, bearing_walls: "Living-Kitchen Living-Dining")
}

test "moved walls aren't taken for a join, though a room now has the joined size" {
  expect with_long_room("R1 1.5 7.6, R2 7.1 4, R3 3 3.5, R4 4 3.5", "R1-R2 R1-R4 R4-R3") == """
    1 departure from the approved plan, allowing 0.05 m on each side.

    1. Moved wall (structural)
       The bearing wall between Living and Kitchen moved 0.5 m north.
       The bearing wall between Living and Dining moved 0.5 m north.
       Living (3.5 x 7.1 m) was measured as R2 (4 x 7.1 m).
       Kitchen (3 x 4 m) was measured as R3 (3 x 3.5 m).
       Dining (4 x 4 m) was measured as R4 (3.5 x 4 m).

    As approved
       Hall (1.5 x 7.6 m) was measured as R1 (1.5 x 7.6 m).

    """
}

test "nor are walls that moved both ways" {
  drawn = plan_of("Living 5.1 0 4.1 7.7, Bath 0 5.9 5 1.8, Bed 0 0 5 5.8", "Bed-Living Bed-Bath")
  rooms = "R1 5 7.7, R2 4.1 6.2, R3 4.1 1.4"
  expect report_on(drawn, rooms, "R1-R2 R2-R3", bearing_walls: "Living-Bed Living-Bath") == """
    1 departure from the approved plan, allowing 0.05 m on each side.

    1. Moved wall (structural)
       The wall between Bed and Bath moved 0.4 m north.
       The bearing wall between Bath and Living moved 0.9 m west.
       The bearing wall between Bed and Living moved 0.9 m west.
       Living (4.1 x 7.7 m) was measured as R1 (5 x 7.7 m).
       Bath (1.8 x 5 m) was measured as R3 (1.4 x 4.1 m).
       Bed (5 x 5.8 m) was measured as R2 (4.1 x 6.2 m).

    """
}

test "a plus label is believed, though moved walls would explain the house" {
  rooms = "R1 1.5 7.6, Kitchen+Dining 7.1 4, R3 3 3.5, R4 4 3.5"
  expect with_long_room(rooms, "R1-Kitchen+Dining R1-R4 R4-R3") == """
    2 departures from the approved plan, allowing 0.05 m on each side.

    1. Removed wall
       The wall between Kitchen and Dining was removed.
       Kitchen (3 x 4 m) and Dining (4 x 4 m) were measured as Kitchen+Dining (4 x 7.1 m).

    2. Divided room
       Living (3.5 x 7.1 m) was measured as R3 (3 x 3.5 m) and R4 (3.5 x 4 m).

    As approved
       Hall (1.5 x 7.6 m) was measured as R1 (1.5 x 7.6 m).

    """
}

test "an unlabeled room that's a little off isn't said to have traded widths with its neighbor" {
  drawn = plan_of("Hall 0 0 7.1 1.2, Study 0 1.3 3 4, Bed 3.1 1.3 4 4", "Hall-Study Hall-Bed")
  expect report_on(drawn, "h 7.1 1.2, s 2.94 4, b 4 4", "h-s h-b", bearing_walls: "Study-Bed")
    .contains("1. Resized room (structural)")
}
