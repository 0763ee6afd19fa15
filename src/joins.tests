import ./plan { Plan }
import ./sketches { cottage, plan_of, site_of }
import ./stages

// Each join is its planned rooms, and then its measured one.
fn possible(approved: Plan, rooms: Str, doors: Str) -> Text {
  site = site_of(approved, rooms, doors)
  fits = of_joined_size(site)
  vacant = vacant_rooms(site, stages.pair_rooms(site), fits)
  fits
    .filter(join => are_vacant(site, vacant, join.rooms))
    .map(join => {
      names = join.rooms.map(room => site.plan.layout.names[room])
      "{names.join("+")}={site.survey.layout.names[join.measured]}"
    })
    .join(" ")
}

fn row() -> Plan {
  plan_of("Hall 0 0 20 2, A 0 2 3 5, B 3 2 4 5, C 7 2 2 5", "Hall-A Hall-B Hall-C")
}

test "both sides have to be within the tolerance of the joined size" {
  expect possible(row(), "h 20 2, j {each("7.05 4.95", "5.05 6.95")}, z 2 5", "h-j h-z") == "A+B=j"
  expect possible(row(), "h 20 2, j {each("7.051 5", "7 4.949")}, z 2 5", "h-j h-z") == ""
}

test "two or three rooms can be joined, if shared walls connect them" {
  expect possible(row(), "h 20 2, j 9 5", "h-j") == "A+B+C=j"
  expect possible(cottage(), "j 7.5 7.5", "")
    == "Hall+Den=j Hall+Den+Bed=j Hall+Den+Bath=j Hall+Bed+Bath=j"
}

test "a joined room may bear the name of one of its rooms, and of no other" {
  expect possible(row(), "h 20 2, B 7 5, z 2 5", "h-B h-z") == "A+B=B"
  expect possible(row(), "h 20 2, C 7 5", "h-C") == ""
}

test "a room that was measured on its own isn't joined" {
  expect possible(row(), "h 20 2, A 7 5, y 4 5, z 2 5", "h-A h-y h-z") == ""
  expect possible(row(), "h 20 2, A 7 5, B 1 1, z 2 5", "h-A h-z") == ""
  expect possible(row(), "h 20 2, A 7 5, y 4 5, z 2 5", "") == ""
}

test "nor are two rooms whose moved wall explains their sizes" {
  expect possible(row(), "h 20 2, x 3.5 5, y 3.5 5, z 2 5, new 7 5", "h-x h-y h-z h-new") == ""
}

test "but a wall vouches for neither of its rooms if it leaves one of them unexplained" {
  doors = "h-A h-y h-C"
  expect possible(row(), "h 20 2, A 7 5, y 3.7 5, C 2.3 5", doors) == ""
  expect possible(row(), "h 20 2, A 7 5, y 3.7 5, C 2.3 6", doors) == "A+B=A"
}

test "a room with its name and its planned size isn't joined, though that's a joined size too" {
  drawn = plan_of("Hall 0 0 9 2, A 0 2 3 5, Shaft 3 2 0.04 5", "Hall-A")
  expect possible(drawn, "h 9 2, A 3.02 5, x 1 1", each("h-A", "x-A")) == ""
}

test "any of several lookalikes may be the ones that weren't measured" {
  drawn = plan_of("Hall 0 0 20 2, A 0 2 3 5, B 3 2 3 5, C 6 2 3 5", "Hall-A Hall-B Hall-C")
  expect possible(drawn, "h 20 2, j 6 5, x 3 5", "h-j h-x") == "A+B=j B+C=j"
  expect possible(drawn, "h 20 2, j 6 5, x 3 5, y 3 5", "h-j h-x h-y") == ""
}
