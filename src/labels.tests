// A label that's a planned room's name is taken at its word.
import ./sketches { on_flat, plan_of, report_on }

test "labeled rooms that traded sizes have a moved wall" {
  expect on_flat("Hall 6.7 1.2, Study 3.6 4, Bedroom 3 4") == """
    1 departure from the approved plan, allowing 0.05 m on each side.

    1. Moved wall
       The wall between Study and Bedroom moved 0.6 m east.
       Study (3 x 4 m) was measured as Study (3.6 x 4 m).
       Bedroom (3.6 x 4 m) was measured as Bedroom (3 x 4 m).

    As approved
       Hall (1.2 x 6.7 m) was measured as Hall (1.2 x 6.7 m).

    """
}

test "a wall moved the way that the labels say, though the other way is shorter" {
  expect on_flat("Hall 6.7 1.2, Study 3.8 4, Bedroom 2.8 4") == """
    1 departure from the approved plan, allowing 0.05 m on each side.

    1. Moved wall
       The wall between Study and Bedroom moved 0.8 m east.
       Study (3 x 4 m) was measured as Study (3.8 x 4 m).
       Bedroom (3.6 x 4 m) was measured as Bedroom (2.8 x 4 m).

    As approved
       Hall (1.2 x 6.7 m) was measured as Hall (1.2 x 6.7 m).

    """
}

test "one label is enough, in any case" {
  expect on_flat("R1 6.7 1.2, R2 4 2.8, STUDY 4 3.8", "R1-R2 R1-STUDY") == """
    1 departure from the approved plan, allowing 0.05 m on each side.

    1. Moved wall
       The wall between Study and Bedroom moved 0.8 m east.
       Study (3 x 4 m) was measured as STUDY (3.8 x 4 m).
       Bedroom (3.6 x 4 m) was measured as R2 (2.8 x 4 m).

    As approved
       Hall (1.2 x 6.7 m) was measured as R1 (1.2 x 6.7 m).

    """
}

test "a labeled room isn't taken for another whose size it now has" {
  doors = "Hall-Study Hall-Bath Hall-Bedroom"
  row = plan_of("Hall 0 0 7.7 1.2, Study 0 1.3 3 4, Bath 3.1 1.3 2 4, Bedroom 5.2 1.3 2.5 4", doors)
  expect report_on(row, "Hall 7.7 1.2, Study 2.98 4, Bath 1.5 4, Bedroom 3 4", doors) == """
    1 departure from the approved plan, allowing 0.05 m on each side.

    1. Moved wall
       The wall between Bath and Bedroom moved 0.5 m west.
       Bath (2 x 4 m) was measured as Bath (1.5 x 4 m).
       Bedroom (2.5 x 4 m) was measured as Bedroom (3 x 4 m).

    As approved
       Hall (1.2 x 7.7 m) was measured as Hall (1.2 x 7.7 m).
       Study (3 x 4 m) was measured as Study (2.98 x 4 m).

    """
}

test "a moved wall is found in its place among 60 equal rooms" {
  var drawn = "Hall 0 0 183 2", found = "Hall 183 2", doors = ""
  for room in 1..=60 {
    drawn += ", P{room} {room * 3} 2 3 5"
    found += ", P{room} {if room == 7 { "3.4" } else if room == 8 { "2.6" } else { "3" }} 5"
    doors += " Hall-P{room}"
  }

  expect report_on(plan_of(drawn, doors), found, doors).starts_with("""
    1 departure from the approved plan, allowing 0.05 m on each side.

    1. Moved wall
       The wall between P7 and P8 moved 0.4 m east.
    """)
}

test "a room with another label can be a labeled room's second part" {
  doors = "Hall-Study Hall-Bedroom Study-Closet"
  expect on_flat("Hall 6.7 1.2, Study 3 2.5, Closet 3 1.4, Bedroom 3.6 4", doors) == """
    1 departure from the approved plan, allowing 0.05 m on each side.

    1. Divided room
       Study (3 x 4 m) was measured as Study (2.5 x 3 m) and Closet (1.4 x 3 m).

    As approved
       Hall (1.2 x 6.7 m) was measured as Hall (1.2 x 6.7 m).
       Bedroom (3.6 x 4 m) was measured as Bedroom (3.6 x 4 m).

    """
}

test "a labeled room is neither missing nor an addition, whatever its size and doors" {
  expect on_flat("Hall 6.7 1.2, Study 3 4, Bedroom 3.6 9", "Hall-Study Study-Bedroom") == """
    3 departures from the approved plan, allowing 0.05 m on each side.

    1. Resized room
       Bedroom (3.6 x 4 m) was measured as Bedroom (3.6 x 9 m).
         Its 4 m side is 5 m longer, and no moved wall explains that.

    2. New door
       The door between Study and Bedroom isn't in the plan.

    3. Missing door
       The plan's door between Hall and Bedroom wasn't found.

    As approved
       Hall (1.2 x 6.7 m) was measured as Hall (1.2 x 6.7 m).
       Study (3 x 4 m) was measured as Study (3 x 4 m).

    """
}

test "without the plan's names, rooms that traded sizes pass unseen" {
  expect on_flat("R1 6.7 1.2, R2 3.6 4, R3 3 4", "R1-R2 R1-R3") == """
    No departures from the approved plan, allowing 0.05 m on each side.

    As approved
       Hall (1.2 x 6.7 m) was measured as R1 (1.2 x 6.7 m).
       Study (3 x 4 m) was measured as R3 (3 x 4 m).
       Bedroom (3.6 x 4 m) was measured as R2 (3.6 x 4 m).

    """
}

test "two rooms with the plan's names are never the parts of one" {
  text = on_flat("Hall 6.7 1.2, Study 3 2.5, Bedroom 3 1.4", "Hall-Study Study-Bedroom")
  expect text.contains("Study (3 x 4 m) was measured as Study (2.5 x 3 m).")
  expect text.contains("Bedroom (3.6 x 4 m) was measured as Bedroom (1.4 x 3 m).")
}

test "doubts about lookalike rooms leave out the labeled one" {
  row = plan_of("Hall 0 0 9 2, A 0 2 3 5, B 3 2 3 5, C 6 2 3 5", "Hall-A Hall-B Hall-C")
  expect report_on(row, "h 9 2, a 3 5, x 3 5, y 3.6 5", "h-a h-x h-y")
    .ends_with("To check on site\n   Sizes and doors can't tell C from B.\n")
}

// Each wing is a hall with twelve equal bedrooms, and a row of eight closets that lead into each
// other. Either wing could be the east one, but for the label on its last closet.
test "a house built to plan passes when one distant label tells two wings apart" {
  var drawn = "Lobby 0 0 5 5", found = "Lobby 5 5", doors = ""
  for index, wing in ["East", "West"] {
    y = 10 + 10 * index
    drawn += ", {wing} 0 {y} 20 2"
    doors += " Lobby-{wing}"
    for room in 0..20 {
      size = if room < 12 { "3 4" } else { "2 3" }
      drawn += ", {wing}{room} {room * 3} {y + 2} {size}"
      doors += if room <= 12 { " {wing}-{wing}{room}" } else { " {wing}{room - 1}-{wing}{room}" }
    }
  }

  (east, west) = each(("a", "b"), ("b", "a"))
  for wing in ["a", "b"] {
    found += ", {wing} 20 2"
    for room in 0..20 {
      found += ", {wing}{room} {if room < 12 { "3 4" } else { "2 3" }}"
    }
  }

  found_doors = doors.replace("East", east).replace("West", west).replace("{east}19", "East19")
  expect report_on(plan_of(drawn, doors), found.replace("{east}19", "East19"), found_doors)
    .starts_with("No departures")
}
