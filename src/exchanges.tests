import ./inspection { inspect }
import ./report
import ./sketches { plan_of, report_on, site_of }

// A corridor with a row of bedrooms that were all planned as 3 by 5.
fn dormitory(widths: [Str], prefix: Str) -> Site {
  var drawn = "Hall 0 0 40 2", drawn_doors = "", found = "Hall 40 2", found_doors = ""
  for index, width in widths {
    drawn += ", B{index} {index * 3} 2 3 5"
    drawn_doors += " Hall-B{index}"
    found += ", {prefix}{index} {width} 5"
    found_doors += " Hall-{prefix}{index}"
  }

  site_of(plan_of(drawn, drawn_doors), found, found_doors)
}

test "among many equal rooms, the one that gained is put beside the one that lost" {
  result =
    inspect(dormitory(["3", "3.4", "3", "3", "3.9", "3", "2.1", "3", "3", "2.6", "3", "3.6"], "r"))
  departures = result.findings.filter(finding => finding.is_departure())
  expect departures.map(finding => "{finding.kind} {finding.measured}").sorted().join("; ")
    == "moved_wall [2, 10]; moved_wall [5, 7]; resized [12]"
}

test "the report says when a departure could be in another room" {
  house = dormitory(["3", "3", "3.6"], "r")
  expect report.write(inspect(house))
    .ends_with("To check on site\n   Sizes and doors can't tell B2 from B0 or B1.\n")
}

test "that doubt ends the report, and leaves out a labeled lookalike" {
  doors = "Hall-A Hall-B Hall-C"
  row = plan_of("Hall 0 0 9.2 2, A 0 2.1 3 5, B 3.1 2.1 3 5, C 6.2 2.1 3 5", doors)
  expect report_on(row, "Hall 9.2 2, A 3 5, R1 3 5, R2 3.6 5", "Hall-A Hall-R1 Hall-R2") == """
    1 departure from the approved plan, allowing 0.05 m on each side.

    1. Resized room
       C (3 x 5 m) was measured as R2 (3.6 x 5 m).
         Its 3 m side is 0.6 m longer, and no moved wall explains that.

    As approved
       Hall (2 x 9.2 m) was measured as Hall (2 x 9.2 m).
       A (3 x 5 m) was measured as A (3 x 5 m).
       B (3 x 5 m) was measured as R1 (3 x 5 m).

    To check on site
       Sizes and doors can't tell C from B.

    """
}

test "a wall between twins could have gone either way, which is said once" {
  expect inspect(dormitory(["3.4", "2.6"], "r")).doubts == [Doubt { room: 1, lookalikes: [2] }]
}

test "there's no doubt if nothing changed, or the inspector used the plan's names" {
  expect inspect(dormitory(["3", "3", "3"], "r")).doubts.is_empty()

  named = inspect(dormitory(["3", "3.6", "3"], "B"))
  expect named.doubts.is_empty() and named.findings[0].planned == [2]
}

test "the report says when either of two rooms could be the addition" {
  flat = plan_of("Hall 0 0 9 2, Bed 0 2 3 4", "Hall-Bed")
  expect report_on(flat, "h 9 2, a 3 4, b 3 4", "h-a h-b")
    .ends_with("To check on site\n   Sizes and doors can't tell whether the addition is b or a.\n")
}

test "so it does if one of them was noted the other way round" {
  flat = plan_of("Hall 0 0 7 1.5, Bedroom 0 1.6 3 4", "Hall-Bedroom")
  expect report_on(flat, "Hall 7 1.5, R1 3 4, R2 4 3", "Hall-R1 Hall-R2") == """
    2 departures from the approved plan, allowing 0.05 m on each side.

    1. Addition without a permit
       R2 (3 x 4 m) isn't in the plan.

    2. New door
       The door between Hall and R2 isn't in the plan.

    As approved
       Hall (1.5 x 7 m) was measured as Hall (1.5 x 7 m).
       Bedroom (3 x 4 m) was measured as R1 (3 x 4 m).

    To check on site
       Sizes and doors can't tell whether the addition is R2 or R1.

    """
}

test "but not if a label, a size or a door settles that" {
  flat = plan_of("Hall 0 0 9 2, Bed 0 2 3 4", "Hall-Bed")
  (rooms, doors) = each(
    ("Bed 3 4, b 3 4", "h-Bed h-b"),
    ("a 3 4, b 3 4.2", "h-a h-b"),
    ("a 3 4, b 3 4", "h-a a-b"),
  )
  expect not report_on(flat, "h 9 2, {rooms}", doors).contains("To check on site")
}

test "the report says when a missing door could be another room's" {
  twins = plan_of("Hall 0 0 9 2, A 0 2 3 4, B 3 2 3 4", "Hall-A Hall-B")
  expect report_on(twins, "h 9 2, x 3 4, y 3 4", "h-x x-y")
    .ends_with("To check on site\n   Sizes and doors can't tell B from A.\n")
}

test "the report says when the addition could be the joined room, unless something settles that" {
  flat = plan_of("Hall 0 0 9 2, A 0 2 3 4, B 3 2 2 4", "Hall-A Hall-B")
  expect report_on(flat, "h 9 2, x 5 4, y 5 4", "h-x h-y")
    .ends_with("To check on site\n   Sizes and doors can't tell whether the addition is y or x.\n")

  (rooms, doors) =
    each(("A 5 4, y 5 4", "h-A h-y"), ("x 5 4, y 5 4.2", "h-x h-y"), ("x 5 4, y 5 4", "h-x x-y"))
  text = report_on(flat, "h 9 2, {rooms}", doors)
  expect text.contains("Removed wall") and not text.contains("To check on site")
}
