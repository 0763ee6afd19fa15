// What the report says of changes at bearing walls.
import ./bearing
import ./sketches { bungalow, bungalow_doors, plan_of, report_on, with_row }

const joined_doors = "Hall-Kitchen_+_Dining Hall-Living Kitchen_+_Dining-Pantry"

test "a removed and a moved bearing wall are both named, under one mark" {
  row = "Kitchen_+_Dining 7.1 4, Living 4.1 4"
  expect with_row(row, joined_doors, bearing_walls: "Kitchen-Dining Living-Dining") == """
    1 departure from the approved plan, allowing 0.05 m on each side.

    1. Removed wall and moved wall (structural)
       The bearing wall between Kitchen and Dining was removed.
       The bearing wall between Dining and Living moved 0.4 m east.
       Kitchen (3 x 4 m) and Dining (3.6 x 4 m) were measured as Kitchen + Dining (4 x 7.1 m).
       Living (4 x 4.5 m) was measured as Living (4 x 4.1 m).

    As approved
       Hall (1.2 x 11.3 m) was measured as Hall (1.2 x 11.3 m).
       Pantry (1.5 x 2 m) was measured as Pantry (1.5 x 2 m).

    """
}

test "a bearing wall that's listed twice has one line, and one along the change has none" {
  walls = "_living-DINING Dining-Living Hall-Dining"
  expect with_row("Kitchen 3 4, Dining 4 3.3, Living 4.8 4", bearing_walls: walls) == """
    1 departure from the approved plan, allowing 0.05 m on each side.

    1. Moved wall (structural)
       The bearing wall between Dining and Living moved 0.3 m west.
       Dining (3.6 x 4 m) was measured as Dining (3.3 x 4 m).
       Living (4 x 4.5 m) was measured as Living (4 x 4.8 m).

    As approved
       Hall (1.2 x 11.3 m) was measured as Hall (1.2 x 11.3 m).
       Kitchen (3 x 4 m) was measured as Kitchen (3 x 4 m).
       Pantry (1.5 x 2 m) was measured as Pantry (1.5 x 2 m).

    """
}

test "of the stretches of a long wall that moved, only the listed one is a bearing wall" {
  rooms = "Hall 11.3 1.5, Kitchen_+_Dining 6.7 3.7, Living 4.5 3.7, Pantry 2 1.5"
  expect report_on(bungalow(), rooms, joined_doors, bearing_walls: "Hall-Dining") == """
    1 departure from the approved plan, allowing 0.05 m on each side.

    1. Removed wall and moved wall (structural)
       The wall between Kitchen and Dining was removed.
       The wall between Hall and Kitchen moved 0.3 m north.
       The bearing wall between Hall and Dining moved 0.3 m north.
       The wall between Hall and Living moved 0.3 m north.
       Hall (1.2 x 11.3 m) was measured as Hall (1.5 x 11.3 m).
       Kitchen (3 x 4 m) and Dining (3.6 x 4 m) were measured as Kitchen + Dining (3.7 x 6.7 m).
       Living (4 x 4.5 m) was measured as Living (3.7 x 4.5 m).

    As approved
       Pantry (1.5 x 2 m) was measured as Pantry (1.5 x 2 m).

    """
}

test "a removed bearing wall is named in the plan's order, even if it's found by size" {
  drawn = plan_of("East 3 0 4 5, West 0 0 3 5", "")
  walls = "West-East"
  expect report_on(drawn, "{each("West+East", "Open")} 7 5", "", bearing_walls: walls).contains("""
    1. Removed wall (structural)
       The bearing wall between East and West was removed.
       East (
    """)
}

test "a joined room that was also divided is marked for its removed wall alone" {
  row = "Kitchen+Dining 5.6 4, Larder 1 4, Living 4.5 4"
  doors = "Hall-Kitchen+Dining Hall-Living Kitchen+Dining-Pantry Kitchen+Dining-Larder"
  expect with_row(row, doors, bearing_walls: "Kitchen-Dining Dining-Living") == """
    1 departure from the approved plan, allowing 0.05 m on each side.

    1. Removed wall and divided room (structural)
       The bearing wall between Kitchen and Dining was removed.
       Kitchen (3 x 4 m) and Dining (3.6 x 4 m) were measured as Kitchen+Dining (4 x 5.6 m) and Larder (1 x 4 m).

    As approved
       Hall (1.2 x 11.3 m) was measured as Hall (1.2 x 11.3 m).
       Living (4 x 4.5 m) was measured as Living (4 x 4.5 m).
       Pantry (1.5 x 2 m) was measured as Pantry (1.5 x 2 m).

    """
}

test "removing another wall of a room beside a bearing wall isn't structural" {
  row = "Kitchen_+_Dining 6.7 4, Living 4.5 4"
  expect with_row(row, joined_doors, bearing_walls: "Dining-Living Hall-Kitchen")
    == with_row(row, joined_doors, bearing_walls: "")
}

test "a house that's within tolerance at a bearing wall passes" {
  row = "Kitchen 3 4, Dining 3.65 4, Living 4.45 4"
  expect with_row(row, bearing_walls: "Dining-Living") == """
    No departures from the approved plan, allowing 0.05 m on each side.

    As approved
       Hall (1.2 x 11.3 m) was measured as Hall (1.2 x 11.3 m).
       Kitchen (3 x 4 m) was measured as Kitchen (3 x 4 m).
       Dining (3.6 x 4 m) was measured as Dining (3.65 x 4 m).
       Living (4 x 4.5 m) was measured as Living (4 x 4.45 m).
       Pantry (1.5 x 2 m) was measured as Pantry (1.5 x 2 m).

    """
}

test "the bungalow's kitchen and living room can't have a bearing wall" {
  row = "Kitchen 3 4, Dining 3.6 4, Living 4.5 4"
  walls = "Kitchen-Living"
  expect with_row(row, bearing_walls: walls) fails bearing.NoSharedWall {
    first: "Kitchen",
    second: "Living",
  }
}

// The titles of the marked departures, and all the lines about bearing walls.
fn marks(text: Str) -> Text {
  lines = text.lines().filter(line => line.contains("structural") or line.contains("bearing"))
  lines.map(line => line.trim()).join("\n")
}

test "a room that's resized up to a bearing wall is marked, and keeps its own lines" {
  row = "Kitchen 3 4, Dining 3.6 4, Living 5 4"
  expect with_row(row, bearing_walls: "Dining-Living Hall-Living").contains("""
    1. Resized room (structural)
       The bearing wall between Dining and Living may be affected: Living is 0.5 m longer in the side that runs up to it.
       Living (4 x 4.5 m) was measured as Living (4 x 5 m).
         Its 4.5 m side is 0.5 m longer, and no moved wall explains that.

    As approved
    """)
}

test "a resized room affects the bearing walls at both ends, and each finding has its own line" {
  walls = "Dining-Living Kitchen-Dining Dining-Pantry"
  expect marks(with_row("Kitchen 3 4, Dining 3.549 4, Living 5 4", bearing_walls: walls)) == """
    1. Resized room (structural)
    The bearing wall between Dining and Living may be affected: Dining is 0.051 m shorter in the side that runs up to it.
    The bearing wall between Kitchen and Dining may be affected: Dining is 0.051 m shorter in the side that runs up to it.
    2. Resized room (structural)
    The bearing wall between Dining and Living may be affected: Living is 0.5 m longer in the side that runs up to it.
    """
}

test "a moved wall at a room's other end explains its change" {
  row = "Kitchen 2.7 4, Dining 3.9 4, Living 4.5 4"
  expect with_row(row, bearing_walls: "Dining-Living") == """
    1 departure from the approved plan, allowing 0.05 m on each side.

    1. Moved wall
       The wall between Kitchen and Dining moved 0.3 m west.
       Kitchen (3 x 4 m) was measured as Kitchen (2.7 x 4 m).
       Dining (3.6 x 4 m) was measured as Dining (3.9 x 4 m).

    As approved
       Hall (1.2 x 11.3 m) was measured as Hall (1.2 x 11.3 m).
       Living (4 x 4.5 m) was measured as Living (4 x 4.5 m).
       Pantry (1.5 x 2 m) was measured as Pantry (1.5 x 2 m).

    """
  expect marks(with_row("Kitchen 3 4, Dining 3.9 4, Living 4.2 4", bearing_walls: "Kitchen-Dining"))
    == ""
}

test "but one at the same end doesn't" {
  rooms = "Hall 11.3 1.5, Kitchen 3 3.7, Dining 3.6 4, Living 4.5 4, Pantry 2 1.5"
  expect report_on(bungalow(), rooms, bungalow_doors, bearing_walls: "Hall-Living").contains("""
    1. Moved wall (structural)
       The wall between Hall and Kitchen moved 0.3 m north.
       The bearing wall between Hall and Living may be affected: Hall is 0.3 m longer in the side that runs up to it.
       Hall (
    """)
}

test "a bearing wall has one line in a finding that resizes both of its rooms" {
  rooms = "Hall 11.3 1.5, Kitchen 3 3.7, Dining 3.3 3.7, Living 5 3.7, Pantry 2 1.5"
  expect marks(report_on(bungalow(), rooms, bungalow_doors, bearing_walls: "Dining-Living")) == """
    1. Moved wall (structural)
    The bearing wall between Dining and Living may be affected: Dining is 0.3 m shorter and Living is 0.5 m longer in the side that runs up to it.
    """
}

test "a joined room is resized as one, at the bearing walls of any of its rooms" {
  walls = "Hall-Kitchen Dining-Pantry Dining-Living"
  row = "Kitchen_+_Dining 6.7 5, Living 4.5 4"
  expect marks(with_row(row, joined_doors, bearing_walls: walls)) == """
    1. Removed wall (structural)
    The bearing wall between Hall and Kitchen may be affected: the room that includes Kitchen is 1 m longer in the side that runs up to it.
    The bearing wall between Dining and Pantry may be affected: the room that includes Dining is 1 m longer in the side that runs up to it.
    """
}

test "that includes a bearing wall in the corner of an L" {
  drawn = plan_of("A 0 0 6 2, B 0 2 3 3, Nook 3 2 1.5 3", "B-Nook")
  walls = "A-Nook B-Nook"
  expect marks(report_on(drawn, "A+B 6.5 5, Nook 1.5 3", "A+B-Nook", bearing_walls: walls)) == """
    1. Removed wall (structural)
    The bearing wall between B and Nook may be affected: the room that includes B is 0.5 m longer in the side that runs up to it.
    """
}

test "a new partition isn't structural" {
  row = "Kitchen 3 4, Dining 3.6 4, Living 2.9 4, Office 1.5 4"
  walls = "Dining-Living Hall-Living"
  expect with_row(row, "{bungalow_doors} Living-Office", bearing_walls: walls) == """
    1 departure from the approved plan, allowing 0.05 m on each side.

    1. Divided room
       Living (4 x 4.5 m) was measured as Living (2.9 x 4 m) and Office (1.5 x 4 m).

    As approved
       Hall (1.2 x 11.3 m) was measured as Hall (1.2 x 11.3 m).
       Kitchen (3 x 4 m) was measured as Kitchen (3 x 4 m).
       Dining (3.6 x 4 m) was measured as Dining (3.6 x 4 m).
       Pantry (1.5 x 2 m) was measured as Pantry (1.5 x 2 m).

    """
}

test "but a divided room whose parts overrun it is" {
  row = "Kitchen 3 4, Dining 3.6 4, Living 2.9 4, Office 2 4"
  walls = "Dining-Living Hall-Living"
  expect marks(with_row(row, "{bungalow_doors} Living-Office", bearing_walls: walls)) == """
    1. Divided room (structural)
    The bearing wall between Dining and Living may be affected: Living is 0.4 m longer in the side that runs up to it.
    """
}

test "a missing room and an addition aren't structural" {
  rooms = "Hall 11.3 1.2, Kitchen 3 4, Dining 3.6 4, Living 4.5 4, Shed 9 9"
  doors = "Hall-Kitchen Hall-Dining Hall-Living Kitchen-Dining Living-Shed"
  text = report_on(bungalow(), rooms, doors, bearing_walls: "Dining-Pantry Dining-Living")
  expect text.contains("1. Addition") and text.contains("2. Missing room") and marks(text) == ""
}

test "a square room only may be longer toward a bearing wall" {
  drawn = plan_of("Den 0 0 4 4, Bath 4.1 0 2 3", "Den-Bath")
  expect report_on(drawn, "Den 4 5, Bath 2 3", "Den-Bath", bearing_walls: "Den-Bath") == """
    1 departure from the approved plan, allowing 0.05 m on each side.

    1. Resized room (structural)
       The bearing wall between Den and Bath may be affected: Den may be 1 m longer in the side that runs up to it.
       Den (4 x 4 m) was measured as Den (4 x 5 m).
         Its 4 m side is 1 m longer, and no moved wall explains that.

    As approved
       Bath (2 x 3 m) was measured as Bath (2 x 3 m).

    """
}

test "a square room with one changed side may affect a bearing wall on any side" {
  drawn = plan_of("Den 0 0 4 {each("4", "4.02")}, East 4.1 0 2 3, North 0 4.1 3 2.5", "")
  neighbor = each("East", "North")
  rooms = "Den 5 {each("3.98", "4.03")}, East 2 3, North 3 2.5"
  text = report_on(drawn, rooms, "", bearing_walls: "Den-{neighbor}")
  expect marks(text).starts_with("""
    1. Resized room (structural)
    The bearing wall between Den and {neighbor} may be affected: Den may be
    """)
}

test "unless a moved wall shows which side it was" {
  drawn = plan_of("Den 0 0 4 4, East 4.1 0 2 3, North 0 4.1 3 2.5", "")
  grew_east = "Den 4.4 4, East 1.6 3, North 3 2.5"
  grew_north = "Den 4.4 4, East 2 3, North 3 2.1"
  expect marks(report_on(drawn, grew_east, "", bearing_walls: "Den-North")) == ""
  expect marks(report_on(drawn, grew_north, "", bearing_walls: "Den-East")) == ""
}

test "a new door in a bearing wall is marked, but not a missing one or a change along the wall" {
  doors = "Hall-Kitchen Hall-Dining Hall-Living Dining-Living Dining-Pantry"
  row = "Kitchen 3 4, Dining 3.6 4, Living 4.5 6"
  expect with_row(row, doors, bearing_walls: "Dining-Living Kitchen-Dining") == """
    3 departures from the approved plan, allowing 0.05 m on each side.

    1. Resized room
       Living (4 x 4.5 m) was measured as Living (4.5 x 6 m).
         Its 4 m side is 2 m longer, and no moved wall explains that.

    2. New door (structural)
       The door between Dining and Living isn't in the plan.

    3. Missing door
       The plan's door between Kitchen and Dining wasn't found.

    As approved
       Hall (1.2 x 11.3 m) was measured as Hall (1.2 x 11.3 m).
       Kitchen (3 x 4 m) was measured as Kitchen (3 x 4 m).
       Dining (3.6 x 4 m) was measured as Dining (3.6 x 4 m).
       Pantry (1.5 x 2 m) was measured as Pantry (1.5 x 2 m).

    """
}

test "any of a joined room's rooms, or a divided room's parts, counts for a new door" {
  joined = "Living 4.5 4, Kitchen_+_Dining 6.7 4"
  walls = "Dining-Living"
  expect marks(with_row(joined, "{joined_doors} Kitchen_+_Dining-Living", bearing_walls: walls))
    == "2. New door (structural)"

  divided = "Kitchen 3 4, Dining 3.6 4, Living 2.9 4, Office 1.5 4"
  doors = "{bungalow_doors} Living-Office Dining-{each("Living", "Office")}"
  expect marks(with_row(divided, doors, bearing_walls: "Dining-Living"))
    == "2. New door (structural)"
}

test "a new door in another wall or into an addition isn't marked, nor is a moved entrance" {
  rooms = "Living 4.5 4, Hall 11.3 1.2, Kitchen 3 4, Dining 3.6 4, Pantry 2 1.5, Shed 9 9"
  doors = "{bungalow_doors} Dining-Living Living-Shed"
  text = report_on(bungalow(), rooms, doors, bearing_walls: "Hall-Living Kitchen-Dining")
  expect text.count("New door") == 2 and text.contains("Moved entrance") and marks(text) == ""
}
