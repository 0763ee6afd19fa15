// What the report says of changes at bearing walls.
import ./bearing
import ./inspection { inspect }
import ./plan { Plan }
import ./report
import ./sketches { bungalow, pairs_of, plan_of, site_of }

fn report_on(approved: Plan, walls: Str, rooms: Str, doors: Str) -> Text {
  site = site_of(approved, rooms, doors)
  report.write(inspect(site), bearing.read_walls(approved, pairs_of(walls)))
}

const planned_doors = "Hall-Kitchen Hall-Dining Hall-Living Kitchen-Dining Dining-Pantry"
const joined_doors = "Hall-Kitchen_+_Dining Hall-Living Kitchen_+_Dining-Pantry"

// Takes the sizes of the bungalow's three rooms in a row. The hall and the pantry are as planned.
fn with_row(walls: Str, row: Str, doors: Str = planned_doors) -> Text {
  report_on(bungalow(), walls, "Hall 11.3 1.2, {row}, Pantry 2 1.5", doors)
}

test "a removed and a moved bearing wall are both named, under one mark" {
  expect with_row(
    "Kitchen-Dining Living-Dining",
    "Kitchen_+_Dining 7.1 4, Living 4.1 4",
    joined_doors,
  ) == """
    1 departure from the approved plan, allowing 0.05 m on each side.

    1. Removed wall and moved wall (structural)
       The bearing wall between Kitchen and Dining was removed.
       The bearing wall between Dining and Living moved 0.4 m east.
       Kitchen (3 x 4 m) and Dining (3.6 x 4 m) were measured as Kitchen + Dining (4 x 7.1 m).
       Living (4 x 4.5 m) was measured as Living (4 x 4.1 m).

    As approved
       Hall (1.2 x 11.3 m) was measured as Hall (1.2 x 11.3 m).
       Pantry (1.5 x 2 m) was measured as Pantry (1.5 x 2 m).

    """
}

test "a bearing wall that's listed twice has one line, and one along the change has none" {
  walls = "_living-DINING Dining-Living Hall-Dining"
  expect with_row(walls, "Kitchen 3 4, Dining 4 3.3, Living 4.8 4") == """
    1 departure from the approved plan, allowing 0.05 m on each side.

    1. Moved wall (structural)
       The bearing wall between Dining and Living moved 0.3 m west.
       Dining (3.6 x 4 m) was measured as Dining (3.3 x 4 m).
       Living (4 x 4.5 m) was measured as Living (4 x 4.8 m).

    As approved
       Hall (1.2 x 11.3 m) was measured as Hall (1.2 x 11.3 m).
       Kitchen (3 x 4 m) was measured as Kitchen (3 x 4 m).
       Pantry (1.5 x 2 m) was measured as Pantry (1.5 x 2 m).

    """
}

test "of the stretches of a long wall that moved, only the listed one is a bearing wall" {
  rooms = "Hall 11.3 1.5, Kitchen_+_Dining 6.7 3.7, Living 4.5 3.7, Pantry 2 1.5"
  expect report_on(bungalow(), "Hall-Dining", rooms, joined_doors) == """
    1 departure from the approved plan, allowing 0.05 m on each side.

    1. Removed wall and moved wall (structural)
       The wall between Kitchen and Dining was removed.
       The wall between Hall and Kitchen moved 0.3 m north.
       The bearing wall between Hall and Dining moved 0.3 m north.
       The wall between Hall and Living moved 0.3 m north.
       Hall (1.2 x 11.3 m) was measured as Hall (1.5 x 11.3 m).
       Kitchen (3 x 4 m) and Dining (3.6 x 4 m) were measured as Kitchen + Dining (3.7 x 6.7 m).
       Living (4 x 4.5 m) was measured as Living (3.7 x 4.5 m).

    As approved
       Pantry (1.5 x 2 m) was measured as Pantry (1.5 x 2 m).

    """
}

test "a removed bearing wall is named in the plan's order, even if it's found by size" {
  drawn = plan_of("East 3 0 4 5, West 0 0 3 5", "")
  expect report_on(drawn, "West-East", "{each("West+East", "Open")} 7 5", "").contains("""
    1. Removed wall (structural)
       The bearing wall between East and West was removed.
       East (
    """)
}

test "removing another wall of a room beside a bearing wall isn't structural" {
  row = "Kitchen_+_Dining 6.7 4, Living 4.5 4"
  expect with_row("Dining-Living Hall-Kitchen", row, joined_doors)
    == with_row("", row, joined_doors)
}

test "a house that's within tolerance at a bearing wall passes" {
  expect with_row("Dining-Living", "Kitchen 3 4, Dining 3.65 4, Living 4.45 4") == """
    No departures from the approved plan, allowing 0.05 m on each side.

    As approved
       Hall (1.2 x 11.3 m) was measured as Hall (1.2 x 11.3 m).
       Kitchen (3 x 4 m) was measured as Kitchen (3 x 4 m).
       Dining (3.6 x 4 m) was measured as Dining (3.65 x 4 m).
       Living (4 x 4.5 m) was measured as Living (4 x 4.45 m).
       Pantry (1.5 x 2 m) was measured as Pantry (1.5 x 2 m).

    """
}

test "the bungalow's kitchen and living room can't have a bearing wall" {
  expect with_row(
    "Kitchen-Living",
    "Kitchen 3 4, Dining 3.6 4, Living 4.5 4",
  ) fails bearing.NoSharedWall { first: "Kitchen", second: "Living" }
}
