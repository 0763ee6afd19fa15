// The plan's bearing walls. They're kept out of Plan, so that nothing that pairs rooms or finds
// departures can depend on them.
import system
import ./joined_plan { DrawnId }
import ./layout { Name }
import ./plan { Axis, Plan }

// `before` is to the west or the south of `after`.
pub data BearingWall { axis: Axis, before: DrawnId, after: DrawnId }

pub fn BearingWall.is_between(self, a: DrawnId, b: DrawnId) -> Bool {
  (@before == a and @after == b) or (@before == b and @after == a)
}

pub data NoSharedWall { first: Name, second: Name }

pub NoSharedWall is Shown {
  fn text(self) -> LogLine {
    system.unquoted_line(
      "\"{@first}\" and \"{@second}\" are in bearing_walls, but don't share a wall"
    )
  }
}

// The plan's rooms face each other across this wall.
pub spec fn BearingWall.is_in(self, drawn: Plan) -> Bool {
  drawn.rooms.get(@before) is some(before)
    and drawn.rooms.get(@after) is some(after)
    and plan.faces(before.outline(), after.outline(), @axis, drawn.wall_thickness)
}

spec fn names_wall(drawn: Plan, pair: (Name, Name), wall: BearingWall) -> Bool {
  wall.is_in(drawn)
    and layout.joins(pair, drawn.layout.names[wall.before], drawn.layout.names[wall.after])
}

// A pair that's given twice, in either order, counts once.
pub fn read_walls(drawn: Plan, pairs: [(Name, Name)]) -> List<BearingWall> {
  claim succeeds == every pair in pairs {
    any wall: BearingWall { names_wall(drawn, pair, wall) }
  }

  claim if succeeds {
    every wall: BearingWall {
      result.has(wall) == any pair in pairs { names_wall(drawn, pair, wall) }
    }
  }

  claim if succeeds {
    every index, wall in result { not result[..index].has(wall) }
  }

  var walls = List<BearingWall>()
  for (first, second) in pairs { walls.push_unique(wall_named(drawn, first, second)) }
  walls
}

fn wall_named(drawn: Plan, first: Name, second: Name) -> BearingWall {
  claim if succeeds { names_wall(drawn, (first, second), result) }
  claim every wall: BearingWall {
    if names_wall(drawn, (first, second), wall) { succeeds and result == wall }
  }

  a = drawn.layout.find(first) else fail layout.Problem.unknown_room(first)
  b = drawn.layout.find(second) else fail layout.Problem.unknown_room(second)
  for axis in Axis.all {
    if drawn.shares_wall(a, b, axis) { return BearingWall { axis, before: a, after: b } }
    if drawn.shares_wall(b, a, axis) { return BearingWall { axis, before: b, after: a } }
  }

  fail NoSharedWall { first, second }
}
