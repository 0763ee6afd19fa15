import ./plan { Plan }
import ./sketches { cottage, plan_of, site_of }

// The measured rooms are in the plan's order. A wall is named by the rooms beside it.
fn moved(approved: Plan, rooms: Str) -> Text {
  site = site_of(approved, rooms, "")
  var pairs = Pairing(site)
  for room in 0..approved.rooms.size { pairs.pair(room, :whole(room)) }
  names = approved.layout.names
  find_moved(site, pairs)
    .map(wall => "{names[wall.before.room]}|{names[wall.after.room]}")
    .sorted()
    .join(" ")
}

fn two_rooms() -> Plan { plan_of("A 0 0 3 5, B 3.1 0 4 5", "") }

test "a gain and a loss that cancel out are a moved wall, whichever way it went" {
  expect moved(two_rooms(), each("a 3.5 5, b 3.5 5", "a 2.5 5, b 5 4.5")) == "A|B"
}

test "the gain and the loss may differ by their tolerance, and no more" {
  expect moved(two_rooms(), each("a 3.6 5, b 3.5 5", "a 3.4 5, b 3.5 5")) == "A|B"
  expect moved(two_rooms(), each("a 3.601 5, b 3.5 5", "a 3.399 5, b 3.5 5")) == ""
}

test "both rooms have to have changed, in opposite directions and across the wall" {
  expect moved(two_rooms(), "a 3.5 5, b 4.5 5") == ""
  expect moved(two_rooms(), "a 3.08 5, b 3.95 5") == ""
  expect moved(two_rooms(), "a 3 5.5, b 4 4.5") == ""
}

test "rooms that don't share a wall can't have moved one" {
  expect moved(plan_of("A 0 0 3 5, B 4 0 4 5", ""), "a 3.5 5, b 3.5 5") == ""
}

test "a wall may have several rooms on one side, and a room may have two moved walls" {
  expect moved(cottage(), "h 1.5 7.5, d 6 4.4, b 4.7 3.1, w 1.3 3.1") == "Bed|Bath Den|Bath Den|Bed"
}

test "one loss doesn't pay for two gains" {
  expect moved(plan_of("A 0 0 3 6, B 3 0 4 6, C 7 0 2 6", ""), "a 3.5 6, b 3.5 6, c 2.5 6") == "A|B"

  // The square could have lost on either axis, but not on both.
  corner = plan_of("Square 0 0 4 4, North 0 4 4 2, East 4 0 3 4", "")
  expect moved(corner, "s 4 3.5, n 4 2.5, e 3.5 4") == "Square|North"
}

test "a row of gains and losses is explained in full" {
  row = plan_of("B 3 0 4 6, C 7 0 2 6, A 0 0 3 6, D 9 0 5 6", "")
  expect moved(row, "b 3.5 6, c 2.5 6, a 3.5 6, d 4.5 6") == "A|B C|D"
}

test "so is a column of them, wherever its rooms' west ends are" {
  column = plan_of("A 1 0 6 3, B 0 3 7 4, C 0 7 7 2, D 1 9 6 5", "")
  expect moved(column, "a 6 3.5, b 7 3.5, c 7 2.5, d 6 4.5") == "A|B C|D"
}

test "a room may lie the less obvious way if its neighbors bear that out" {
  corner = plan_of("A 0 0 3 4, North 0 4 3 2, East 3 0 6 4", "")
  expect moved(corner, "a 4 3.5, n 3 2.5, e 5 4") == "A|East A|North"
}

test "a room isn't turned just to match one neighbor's change" {
  expect moved(plan_of("A 0 0 3.63 5, B 3.63 0 6.41 5", ""), "a 3.57 5, b 7 5") == ""
  expect moved(two_rooms(), "a 3.07 5.07, b 2 5") == ""
}

// A lost 0.48 m to the east and 0.42 m to the south. Turned, it would have lost 0.62 m and 0.28 m,
// and the den's gain would just match that too.
test "a room lies the way that explains the most, and not the first way that explains something" {
  corner = plan_of("Den 0 0 5.6 4.8, A 0 4.8 3.1 2.9, B 3.2 4.8 2.4 2.9", "")
  expect moved(corner, "d 5.6 5.18, a 2.62 2.48, b 2.9 2.51") == "A|B Den|A Den|B"
}
