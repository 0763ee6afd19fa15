import ./inspection { inspect }
import ./report
import ./sketches { plan_of, site_of }

// A corridor with a row of bedrooms that were all planned as 3 by 5.
fn dormitory(widths: [Str], prefix: Str) -> Site {
  var drawn = "Hall 0 0 40 2", drawn_doors = "", found = "Hall 40 2", found_doors = ""
  for index, width in widths {
    drawn += ", B{index} {index * 3} 2 3 5"
    drawn_doors += " Hall-B{index}"
    found += ", {prefix}{index} {width} 5"
    found_doors += " Hall-{prefix}{index}"
  }

  site_of(plan_of(drawn, drawn_doors), found, found_doors)
}

test "among many equal rooms, the one that gained is put beside the one that lost" {
  result =
    inspect(dormitory(["3", "3.4", "3", "3", "3.9", "3", "2.1", "3", "3", "2.6", "3", "3.6"], "r"))
  departures = result.findings.filter(finding => finding.is_departure())
  expect departures.map(finding => "{finding.kind} {finding.measured}").sorted().join("; ")
    == "moved_wall [2, 10]; moved_wall [5, 7]; resized [12]"
}

test "the report says when a departure could be in another room" {
  house = dormitory(["3", "3", "3.6"], "r")
  expect report.write(house, inspect(house))
    .ends_with("To check on site\n   Sizes and doors can't tell B2 from B0 or B1.\n")
}

test "a wall between twins could have gone either way, which is said once" {
  expect inspect(dormitory(["3.4", "2.6"], "r")).doubts == [Doubt { room: 1, lookalikes: [2] }]
}

test "there's no doubt if nothing changed, or the inspector used the plan's names" {
  expect inspect(dormitory(["3", "3", "3"], "r")).doubts.is_empty()

  named = inspect(dormitory(["3", "3.6", "3"], "B"))
  expect named.doubts.is_empty() and named.findings[0].planned == [2]
}
