import ./sketches { cottage, plan_of }

fn joining(drawn: Plan, rooms: [DrawnId]) -> JoinedPlan {
  JoinedPlan(drawn, List.filled_by(drawn.rooms.size, id => if rooms.has(id) { 0 } else { none }))
}

test "with nothing joined, it has the plan's rooms and doors" {
  joined = joining(cottage(), [2])
  expect joined.rooms == cottage().rooms.map(room => room.outline())
  expect joined.layout == cottage().layout
}

test "joined rooms are one room at their greatest length and width, with all of their doors" {
  joined = joining(cottage(), [1, 3])
  expect joined.room_of == [0, 1, 2, 1]
  expect joined.rooms[1] == Outline { x: 1.5, y: 0, width: 6, length: 7.5 }
  expect joined.layout.doors() == [(0, 1), (0, 2), (1, 2)]
}

test "a door between joined rooms is gone, and their doors to one neighbor are one" {
  expect joining(cottage(), [2, 3]).layout.doors() == [(0, 1), (0, 2)]
  expect joining(cottage(), [1, 2]).layout.doors() == [(0, 1), (1, 2)]
}

// The nook is in the corner of the L, and the shed is beyond it.
test "a joined room shares a wall only where one of its rooms is on the outline's edge" {
  drawn = plan_of("A 0 0 6 2, B 0 2 3 3, Nook 3 2 1 3, East 6 0 2 2, Shed 6 3 2 2", "")
  joined = joining(drawn, [0, 1])
  expect joined.shares_wall(0, 2, :x)
  expect not joined.shares_wall(0, each(1, 3), each(Axis.all))
}

test "an outline can be longer than any room may be" {
  drawn = plan_of("A -1000000 0 1000000 1, B 0 0 1000000 1, C 1000000 0 1000000 1", "")
  expect joining(drawn, [0, 1, 2]).rooms[0].width == 3_000_000
}
