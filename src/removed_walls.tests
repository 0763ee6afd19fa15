// Rooms that were knocked together.
import ./plan { Plan }
import ./sketches { bungalow, plan_of, report_on }

// The report's numbered blocks.
fn departures(approved: Plan, rooms: Str, doors: Str) -> Text {
  text = report_on(approved, rooms, doors)
  text.split_text("\n\n").list()[1..].filter(block => block[0].is_digit()).join("\n").trim()
}

test "a plus label's rooms are one finding, in the plan's order" {
  rooms = "Hall 11.3 1.2, living+KITCHEN+Dining 4 11.3, Pantry 2 1.5"
  doors = "Hall-living+KITCHEN+Dining living+KITCHEN+Dining-Pantry"
  expect report_on(bungalow(), rooms, doors) == """
    1 departure from the approved plan, allowing 0.05 m on each side.

    1. Removed wall
       The wall between Kitchen and Dining was removed.
       The wall between Dining and Living was removed.
       Kitchen (3 x 4 m), Dining (3.6 x 4 m) and Living (4 x 4.5 m) were measured as living+KITCHEN+Dining (4 x 11.3 m).

    As approved
       Hall (1.2 x 11.3 m) was measured as Hall (1.2 x 11.3 m).
       Pantry (1.5 x 2 m) was measured as Pantry (1.5 x 2 m).

    """
}

test "a plus label is believed at any size, and its finding comes first" {
  rooms = "Hall 11.3 1.2, Kitchen 3 4, Living 4.5 4, Pantry+Dining 3.6 4, Shed 2 2"
  doors = "Hall-Kitchen Hall-Living Hall-Pantry+Dining Kitchen-Pantry+Dining"
  expect departures(bungalow(), rooms, doors) == """
    1. Removed wall
       The wall between Dining and Pantry was removed.
       Dining (3.6 x 4 m) and Pantry (1.5 x 2 m) were measured as Pantry+Dining (3.6 x 4 m).
         Its 5.6 m side is 1.6 m shorter, and no moved wall explains that.
    2. Addition without a permit
       Shed (2 x 2 m) isn't in the plan.
    """
}

test "a label that's wholly a planned room's name is that room" {
  drawn = plan_of("A 0 0 3 4, B 3 0 2 4, A+B 5 0 5 4", "A-B B-A+B")
  expect report_on(drawn, "A 3 4, B 2 4, a+b 5 4", "A-B B-a+b").starts_with("No departures")
}

test "a label with any other piece is an ordinary one" {
  label = each("A+Nook", "A+", "+A", "A++B", "A+B+C")
  drawn = plan_of("A 0 0 3 4, B 3 0 2 4", "A-B")
  expect report_on(drawn, "A 3 4, {label} 2 4", "A-{label}").starts_with("No departures")
}

test "a plus label is refused if it can't be true" {
  expect report_on(bungalow(), "Hall 1 1, Kitchen+Living 1 1", "") fails :disconnected(
    "Kitchen+Living"
  )
  expect report_on(bungalow(), "Hall 1 1, Dining+dining 1 1", "") fails :repeats(
    "Dining+dining",
    "Dining",
  )
  expect report_on(bungalow(), "Hall+Living 1 1, hall 1 1", "") fails :clashes(
    "Hall+Living",
    "hall",
    "Hall",
  )
  expect report_on(bungalow(), "Hall+Living 1 1, Living+Dining 1 1", "") fails :clashes(
    "Hall+Living",
    "Living+Dining",
    "Living",
  )
}

test "a joined room may have any door of its rooms, and one serves for all to the same neighbor" {
  rooms = "Hall 11.3 1.2, Kitchen+Dining 6.7 4, Living 4.5 4, Pantry 2 1.5"
  doors = "Hall-Living Kitchen+Dining-Pantry"
  expect report_on(bungalow(), rooms, "{doors} Hall-Kitchen+Dining").starts_with("1 departure ")
  expect departures(bungalow(), rooms, "{doors} Living-Kitchen+Dining").ends_with("""
    2. New door
       The door between Kitchen+Dining and Living isn't in the plan.
    3. Missing door
       The plan's door between Hall and Kitchen wasn't found.
    4. Missing door
       The plan's door between Hall and Dining wasn't found.
    """)
}

test "the entrance has only moved if it's outside the joined room that includes the plan's" {
  drawn = plan_of("Hall 0 0 2 4, Den 2 0 3 4, Bed 5 0 4 4", "Hall-Den Den-Bed")
  expect report_on(drawn, "Den+Hall 5 4, Bed 4 4", "Den+Hall-Bed").starts_with("1 departure ")
  expect departures(drawn, "Bed 4 4, Den+Hall 5 4", "Den+Hall-Bed")
    .ends_with("2. Moved entrance\n   It opens into Bed, and not into the plan's Hall.")
}

test "a wall that moved along joined rooms is named for each of them" {
  drawn = plan_of("Hall 0 0 7 2, A 0 2 3 5, B 3 2 4 5", "Hall-A")
  expect departures(drawn, "Hall 7 1.6, A+B 7 5.4", "Hall-A+B") == """
    1. Removed wall and moved wall
       The wall between A and B was removed.
       The wall between Hall and A moved 0.4 m south.
       The wall between Hall and B moved 0.4 m south.
       Hall (2 x 7 m) was measured as Hall (1.6 x 7 m).
       A (3 x 5 m) and B (4 x 5 m) were measured as A+B (5.4 x 7 m).
    """
}

test "a wall inside the corner of an L can't explain its size" {
  drawn = plan_of("A 0 0 6 2, B 0 2 3 3, Nook 3 2 1.5 3", "B-Nook")
  expect departures(drawn, "A+B 6.5 5, Nook 1 3", "A+B-Nook") == """
    1. Removed wall
       The wall between A and B was removed.
       A (2 x 6 m) and B (3 x 3 m) were measured as A+B (5 x 6.5 m).
         Its 6 m side is 0.5 m longer, and no moved wall explains that.
    2. Resized room
       Nook (1.5 x 3 m) was measured as Nook (1 x 3 m).
         Its 1.5 m side is 0.5 m shorter, and no moved wall explains that.
    """
}

test "a room with a plus label can be divided, but an addition isn't a part of it" {
  drawn = plan_of("A 0 0 3 4, B 3 0 4 4", "")
  expect departures(drawn, "A+B 5.9 4, Closet 1 4", "A+B-Closet") == """
    1. Removed wall and divided room
       The wall between A and B was removed.
       A (3 x 4 m) and B (4 x 4 m) were measured as A+B (4 x 5.9 m) and Closet (1 x 4 m).
    """
  expect departures(drawn, "A+B 7 4, Closet 0.1 4", "A+B-Closet")
    .contains("2. Addition without a permit")
}

test "two joined rooms beside one moved wall share a finding" {
  drawn = plan_of("A 0 0 3 4, C 5 0 4 4, D 9 0 2 4, B 3 0 2 4", "B-C")
  expect departures(drawn, "A+B 5.5 4, C+D 4.4 4, Closet 1 4", "A+B-C+D C+D-Closet") == """
    1. Removed wall and moved wall and divided room
       The wall between A and B was removed.
       The wall between C and D was removed.
       The wall between B and C moved 0.45 to 0.5 m east.
       A (3 x 4 m) and B (2 x 4 m) were measured as A+B (4 x 5.5 m).
       C (4 x 4 m) and D (2 x 4 m) were measured as C+D (4 x 4.4 m) and Closet (1 x 4 m).
    """
}

test "a wall beside a joined room can have moved" {
  rooms = "Hall 11.3 1.2, dining+KITCHEN 7.2 4, Living 4 4, Pantry 2 1.5"
  doors = "Hall-dining+KITCHEN Hall-Living dining+KITCHEN-Pantry"
  expect report_on(bungalow(), rooms, doors) == """
    1 departure from the approved plan, allowing 0.05 m on each side.

    1. Removed wall and moved wall
       The wall between Kitchen and Dining was removed.
       The wall between Dining and Living moved 0.5 m east.
       Kitchen (3 x 4 m) and Dining (3.6 x 4 m) were measured as dining+KITCHEN (4 x 7.2 m).
       Living (4 x 4.5 m) was measured as Living (4 x 4 m).

    As approved
       Hall (1.2 x 11.3 m) was measured as Hall (1.2 x 11.3 m).
       Pantry (1.5 x 2 m) was measured as Pantry (1.5 x 2 m).

    """
}

test "a resized joined room can lose a door to its neighbor" {
  rooms = "Hall 11.3 1.2, Kitchen_+_Dining 6.7 5, Living 4.5 4, Pantry 2 1.5"
  expect report_on(bungalow(), rooms, "Hall-Kitchen_+_Dining Hall-Living Living-Pantry") == """
    3 departures from the approved plan, allowing 0.05 m on each side.

    1. Removed wall
       The wall between Kitchen and Dining was removed.
       Kitchen (3 x 4 m) and Dining (3.6 x 4 m) were measured as Kitchen + Dining (5 x 6.7 m).
         Its 4 m side is 1 m longer, and no moved wall explains that.

    2. New door
       The door between Living and Pantry isn't in the plan.

    3. Missing door
       The plan's door between Dining and Pantry wasn't found.

    As approved
       Hall (1.2 x 11.3 m) was measured as Hall (1.2 x 11.3 m).
       Living (4 x 4.5 m) was measured as Living (4 x 4.5 m).
       Pantry (1.5 x 2 m) was measured as Pantry (1.5 x 2 m).

    """
}

fn with_kitchen(size: Str, more_rooms: Str = "", more_doors: Str = "") -> Text {
  rooms = "Hall 11.3 1.2, Kitchen {size}, Living 4.5 4, Pantry 2 1.5{more_rooms}"
  report_on(bungalow(), rooms, "Hall-Kitchen Hall-Living Kitchen-Pantry {more_doors}")
}

const rest_approved = """
  As approved
     Hall (1.2 x 11.3 m) was measured as Hall (1.2 x 11.3 m).
     Living (4 x 4.5 m) was measured as Living (4 x 4.5 m).
     Pantry (1.5 x 2 m) was measured as Pantry (1.5 x 2 m).

  """

test "a room of the joined size may bear one of its rooms' names" {
  expect with_kitchen("6.75 3.95") == """
    1 departure from the approved plan, allowing 0.05 m on each side.

    1. Removed wall
       The wall between Kitchen and Dining was removed.
       Kitchen (3 x 4 m) and Dining (3.6 x 4 m) were measured as Kitchen (3.95 x 6.75 m).

    {rest_approved}
    """
}

test "just past the tolerance, it's a resized room and a missing one" {
  expect with_kitchen("6.751 4") == """
    3 departures from the approved plan, allowing 0.05 m on each side.

    1. Resized room
       Kitchen (3 x 4 m) was measured as Kitchen (4 x 6.751 m).
         Its 3 m side is 3.751 m longer, and no moved wall explains that.

    2. Missing room
       Dining (3.6 x 4 m) wasn't found.

    3. New door
       The door between Kitchen and Pantry isn't in the plan.

    {rest_approved}
    """
}

test "an addition isn't taken for one of the joined rooms" {
  expect with_kitchen("6.7 4", ", Sunroom 3 2.5", "Kitchen-Sunroom") == """
    3 departures from the approved plan, allowing 0.05 m on each side.

    1. Removed wall
       The wall between Kitchen and Dining was removed.
       Kitchen (3 x 4 m) and Dining (3.6 x 4 m) were measured as Kitchen (4 x 6.7 m).

    2. Addition without a permit
       Sunroom (2.5 x 3 m) isn't in the plan.

    3. New door
       The door between Kitchen and Sunroom isn't in the plan.

    {rest_approved}
    """
}

test "nor is one of its size that lacks most of its doors" {
  expect with_kitchen("6.7 4", ", Sunroom 3.6 4", each("Kitchen-Sunroom", "Living-Sunroom"))
    .contains("2. Addition without a permit\n   Sunroom (")
}

test "but an unlabeled room that has all of its doors is that room, even if it's resized" {
  rooms =
    "Hall 11.3 1.2, Kitchen 6.7 4, x {each("3.6 4", "3 4", "2 3")}, Living 4.5 4, Pantry 2 1.5"
  expect report_on(bungalow(), rooms, "Hall-Kitchen Hall-x Hall-Living Kitchen-x x-Pantry")
    .contains("Dining (3.6 x 4 m) was measured as x (")
}

test "three unlabeled rooms can be joined" {
  expect report_on(bungalow(), "R1 11.3 1.2, R2 4 11.3, R3 2 1.5", "R1-R2 R2-R3") == """
    1 departure from the approved plan, allowing 0.05 m on each side.

    1. Removed wall
       The wall between Kitchen and Dining was removed.
       The wall between Dining and Living was removed.
       Kitchen (3 x 4 m), Dining (3.6 x 4 m) and Living (4 x 4.5 m) were measured as R2 (4 x 11.3 m).

    As approved
       Hall (1.2 x 11.3 m) was measured as R1 (1.2 x 11.3 m).
       Pantry (1.5 x 2 m) was measured as R3 (1.5 x 2 m).

    """
}

test "an L-shaped room is measured at its greatest length and width, and can be the entrance" {
  rooms = "Kitchen 11.3 5.3, Dining 3.6 4, Living 4.5 4, Pantry 2 1.5"
  expect report_on(bungalow(), rooms, "Kitchen-Dining Kitchen-Living Dining-Pantry") == """
    1 departure from the approved plan, allowing 0.05 m on each side.

    1. Removed wall
       The wall between Hall and Kitchen was removed.
       Hall (1.2 x 11.3 m) and Kitchen (3 x 4 m) were measured as Kitchen (5.3 x 11.3 m).

    As approved
       Dining (3.6 x 4 m) was measured as Dining (3.6 x 4 m).
       Living (4 x 4.5 m) was measured as Living (4 x 4.5 m).
       Pantry (1.5 x 2 m) was measured as Pantry (1.5 x 2 m).

    """
}

test "of two sets that fit equally well, the first in the plan is taken" {
  (first, last) = each(("A 0", "C 6"), ("A 6", "C 0"))
  doors = each("Hall-A Hall-B Hall-C", "Hall-C C-B B-A Hall-A Hall-B")
  drawn = plan_of("Hall 0 0 20 2, {first} 2 3 5, B 3 2 3 5, {last} 2 3 5", doors)
  expect report_on(drawn, "h 20 2, x 3 5, j 6 5", "h-x h-j x-j")
    .contains("The wall between A and B was removed.")
}

test "but a door or a moved wall can settle which set it is" {
  rooms = "Hall 0 0 20 2, Den 0 2 7 5, A 7 2 3 5, B 10 2 3 5, C 13 2 3 5"
  doors = "Hall-Den Hall-A Hall-B Hall-C"
  removed = "The wall between B and C was removed."
  expect report_on(
    plan_of(rooms, "{doors} Den-A"),
    "h 20 2, d 7 5, x 3 5, j 6 5",
    "h-d h-x h-j d-x",
  ).contains(removed)
  expect report_on(plan_of(rooms, doors), "h 20 2, d 6.6 5, x 3.4 5, j 6 5", "h-d h-x h-j")
    .contains(removed)
}

test "two lookalikes that weren't measured are only enough for one join" {
  var drawn = "Hall 0 0 60 2", found = "Hall 60 2, j 6 5, k 6 5", doors = ""
  var found_doors = "Hall-j Hall-k"
  for room in 0..14 {
    drawn += ", P{room} {room * 3} 2 3 5"
    doors += " Hall-P{room}"
    if room < 12 {
      found += ", M{room} 3 5"
      found_doors += " Hall-M{room}"
    }
  }

  text = report_on(plan_of(drawn, doors), found, found_doors)
  expect text.starts_with("3 departures") and text.count("was removed") == 1
  expect text.contains("The wall between P0 and P1 was removed.")
}

test "a divided room isn't swallowed by a joined room whose outline holds it" {
  drawn = plan_of("A 0 0 2.7 2.7, B 0 2.8 9.4 2.8, C 2.8 0 6.6 2.7", "A-B A-C")
  expect departures(drawn, "j 9.4 5.6, x 3.29 2.71, y 3.21 2.7, n 2.26 2.31", "j-x x-y x-n")
    .contains("C (2.7 x 6.6 m) was measured as x (2.71 x 3.29 m) and y (2.7 x 3.21 m).")
}
