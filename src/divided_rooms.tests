// Whose part a room is, and when it's an addition.
import ./bearing
import ./inspection { inspect }
import ./report
import ./sketches { bungalow, pairs_of, site_of }

const planned_doors = "Hall-Kitchen Hall-Dining Hall-Living Kitchen-Dining Dining-Pantry"

// Takes the bungalow's rooms in a row, which have bearing walls between them, and any others. The
// hall and the pantry are as planned.
fn with_row(row: Str, doors: Str) -> Text {
  site = site_of(bungalow(), "Hall 11.3 1.2, {row}, Pantry 2 1.5", doors)
  walls = bearing.read_walls(bungalow(), pairs_of("Kitchen-Dining Dining-Living"))
  report.write(inspect(site), walls)
}

test "a room keeps its part when its neighbor's part would have fitted it too" {
  row = "Kitchen 1.8 4, Dining 3.3 4, Living 3.6 4, Larder 1.1 4, Den 1.1 4"
  doors = planned_doors.replace("Kitchen-Dining", "")
  expect with_row(row, "{doors} Kitchen-Larder Den-Kitchen Den-Dining") == """
    2 departures from the approved plan, allowing 0.05 m on each side.

    1. Divided room
       Kitchen (3 x 4 m) was measured as Kitchen (1.8 x 4 m) and Larder (1.1 x 4 m).

    2. Moved wall and divided room (structural)
       The bearing wall between Dining and Living moved 0.8 to 0.9 m east.
       Dining (3.6 x 4 m) was measured as Dining (3.3 x 4 m) and Den (1.1 x 4 m).
       Living (4 x 4.5 m) was measured as Living (3.6 x 4 m).

    As approved
       Hall (1.2 x 11.3 m) was measured as Hall (1.2 x 11.3 m).
       Pantry (1.5 x 2 m) was measured as Pantry (1.5 x 2 m).

    """
}

test "a porch behind a room that lost to its neighbor is an addition" {
  row = "Kitchen 3 4, Dining 5.1 4, Living 3 4, Porch 1.6 4"
  expect with_row(row, "{planned_doors} Living-Porch") == """
    3 departures from the approved plan, allowing 0.05 m on each side.

    1. Addition without a permit
       Porch (1.6 x 4 m) isn't in the plan.

    2. Moved wall (structural)
       The bearing wall between Dining and Living moved 1.5 m east.
       Dining (3.6 x 4 m) was measured as Dining (4 x 5.1 m).
       Living (4 x 4.5 m) was measured as Living (3 x 4 m).

    3. New door
       The door between Living and Porch isn't in the plan.

    As approved
       Hall (1.2 x 11.3 m) was measured as Hall (1.2 x 11.3 m).
       Kitchen (3 x 4 m) was measured as Kitchen (3 x 4 m).
       Pantry (1.5 x 2 m) was measured as Pantry (1.5 x 2 m).

    """
}

test "so is one that would give that room its planned size, or nearly" {
  row = "Kitchen 3 4, Dining 5.1 4, Living 3 4, Porch {each("1.2", "1.3", "1.4", "1.5")} 4"
  text = with_row(row, "{planned_doors} Living-Porch")
  expect text.contains("1. Addition without a permit\n   Porch (")
  expect text.contains("The bearing wall between Dining and Living moved 1.5 m east.")
}

test "even if the neighbor that gained was divided" {
  row = "Kitchen 3 4, Dining 3.3 4, Den 1.7 4, Living 3 4, Porch 1.4 4"
  text = with_row(row, "{planned_doors} Living-Porch Dining-Den")
  expect text.starts_with("3 departures") and text.contains("permit\n   Porch (")
  expect text.contains("The bearing wall between Dining and Living moved 1.4 to 1.5 m east.")
}

test "it's still a part if that explains every side too, or if the addition doesn't" {
  row = each("Kitchen 1.5 4, Dining 5.1 4", "Kitchen 3 4, Dining 5.1 4.2")
  expect with_row("{row}, Living 3 4, Porch 1.4 4", "{planned_doors} Living-Porch")
    .contains("Living (4 x 4.5 m) was measured as Living (3 x 4 m) and Porch (1.4 x 4 m).")
}
