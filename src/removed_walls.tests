// Rooms that were knocked together.
import ./inspection { inspect }
import ./plan { Plan }
import ./report
import ./sketches { plan_of, site_of }

//             +--------+
//             | Pantry |
//   +---------+--------+--------+
//   | Kitchen | Dining | Living |
//   +---------+--------+--------+
//   | Hall                      |
//   +---------------------------+
fn bungalow() -> Plan {
  plan_of(
    "Hall 0 0 11.3 1.2, Kitchen 0 1.3 3 4, Dining 3.1 1.3 3.6 4, Living 6.8 1.3 4.5 4, "
      + "Pantry 3.1 5.4 2 1.5",
    "Hall-Kitchen Hall-Dining Hall-Living Kitchen-Dining Dining-Pantry",
  )
}

fn report_on(approved: Plan, rooms: Str, doors: Str) -> Text {
  site = site_of(approved, rooms, doors)
  report.write(site, inspect(site))
}

// The report's numbered blocks.
fn departures(approved: Plan, rooms: Str, doors: Str) -> Text {
  text = report_on(approved, rooms, doors)
  text.split_text("\n\n").list()[1..].filter(block => block[0].is_digit()).join("\n").trim()
}

test "a plus label's rooms are one finding, in the plan's order" {
  rooms = "Hall 11.3 1.2, living+KITCHEN+Dining 4 11.3, Pantry 2 1.5"
  doors = "Hall-living+KITCHEN+Dining living+KITCHEN+Dining-Pantry"
  expect report_on(bungalow(), rooms, doors) == """
    1 departure from the approved plan, allowing 0.05 m on each side.

    1. Removed wall
       The wall between Kitchen and Dining was removed.
       The wall between Dining and Living was removed.
       Kitchen (3 x 4 m), Dining (3.6 x 4 m) and Living (4 x 4.5 m) were measured as living+KITCHEN+Dining (4 x 11.3 m).

    As approved
       Hall (1.2 x 11.3 m) was measured as Hall (1.2 x 11.3 m).
       Pantry (1.5 x 2 m) was measured as Pantry (1.5 x 2 m).

    """
}

test "a plus label is believed at any size, and its finding comes first" {
  rooms = "Hall 11.3 1.2, Kitchen 3 4, Living 4.5 4, Pantry+Dining 3.6 4, Shed 2 2"
  doors = "Hall-Kitchen Hall-Living Hall-Pantry+Dining Kitchen-Pantry+Dining"
  expect departures(bungalow(), rooms, doors) == """
    1. Removed wall
       The wall between Dining and Pantry was removed.
       Dining (3.6 x 4 m) and Pantry (1.5 x 2 m) were measured as Pantry+Dining (3.6 x 4 m).
         Its 5.6 m side is 1.6 m shorter, and no moved wall explains that.
    2. Addition without a permit
       Shed (2 x 2 m) isn't in the plan.
    """
}

test "a label that's wholly a planned room's name is that room" {
  drawn = plan_of("A 0 0 3 4, B 3 0 2 4, A+B 5 0 5 4", "A-B B-A+B")
  expect report_on(drawn, "A 3 4, B 2 4, a+b 5 4", "A-B B-a+b").starts_with("No departures")
}

test "a label with any other piece is an ordinary one" {
  label = each("A+Nook", "A+", "+A", "A++B", "A+B+C")
  drawn = plan_of("A 0 0 3 4, B 3 0 2 4", "A-B")
  expect report_on(drawn, "A 3 4, {label} 2 4", "A-{label}").starts_with("No departures")
}

test "a plus label is refused if it can't be true" {
  expect report_on(bungalow(), "Hall 1 1, Kitchen+Living 1 1", "") fails :disconnected(
    "Kitchen+Living"
  )
  expect report_on(bungalow(), "Hall 1 1, Dining+dining 1 1", "") fails :repeats(
    "Dining+dining",
    "Dining",
  )
  expect report_on(bungalow(), "Hall+Living 1 1, hall 1 1", "") fails :clashes(
    "Hall+Living",
    "hall",
    "Hall",
  )
  expect report_on(bungalow(), "Hall+Living 1 1, Living+Dining 1 1", "") fails :clashes(
    "Hall+Living",
    "Living+Dining",
    "Living",
  )
}

test "a joined room may have any door of its rooms, and one serves for all to the same neighbor" {
  rooms = "Hall 11.3 1.2, Kitchen+Dining 6.7 4, Living 4.5 4, Pantry 2 1.5"
  doors = "Hall-Living Kitchen+Dining-Pantry"
  expect report_on(bungalow(), rooms, "{doors} Hall-Kitchen+Dining").starts_with("1 departure ")
  expect departures(bungalow(), rooms, "{doors} Living-Kitchen+Dining").ends_with("""
    2. New door
       The door between Kitchen+Dining and Living isn't in the plan.
    3. Missing door
       The plan's door between Hall and Kitchen wasn't found.
    4. Missing door
       The plan's door between Hall and Dining wasn't found.
    """)
}

test "the entrance has only moved if it's outside the joined room that includes the plan's" {
  drawn = plan_of("Hall 0 0 2 4, Den 2 0 3 4, Bed 5 0 4 4", "Hall-Den Den-Bed")
  expect report_on(drawn, "Den+Hall 5 4, Bed 4 4", "Den+Hall-Bed").starts_with("1 departure ")
  expect departures(drawn, "Bed 4 4, Den+Hall 5 4", "Den+Hall-Bed")
    .ends_with("2. Moved entrance\n   It opens into Bed, and not into the plan's Hall.")
}
