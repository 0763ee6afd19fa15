import ./sketches

// Draws a den of 4 by 4 at the origin, and a bath of 2 by 2.
fn with_bath_at(x: Coordinate, y: Coordinate) -> Plan {
  rooms: List<Room> = [
    Room { name: "Den", x: 0, y: 0, width: 4, length: 4 },
    Room { name: "Bath", x, y, width: 2, length: 2 },
  ]
  Plan(Drawing { unit: :m, wall_thickness: 0.1, entrance: "Den", rooms, doors: [] })
}

test "rooms share a wall if they touch or are a wall apart" {
  expect with_bath_at(each(4.0, 4.1), 3).shares_wall(0, 1, :x)
  expect with_bath_at(1, -2.1).shares_wall(1, 0, :y)
}

test "rooms share no wall across a gap or at a corner" {
  expect not with_bath_at(4.101, 0).shares_wall(0, 1, :x)
  expect not with_bath_at(4, 4).shares_wall(0, 1, each(Axis.all))
}

test "a plan whose rooms overlap is refused" {
  expect with_bath_at(each(1.0, 3.999), 1) fails Overlap { first: "Den", second: "Bath" }
}

test "rooms are connected if shared walls lead to them all, by way of each other" {
  row = sketches.plan_of("A 0 0 3 4, C 6 0 3 4, B 3 0 3 4", "A-C")
  expect row.are_connected([0, 1, 2]) and row.are_connected([1, 2])
  expect not row.are_connected([0, 1])
}
