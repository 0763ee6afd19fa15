// The plan's bearing walls. They're kept out of Plan, so that nothing that pairs rooms or finds
// departures can depend on them.
import system
import ./joined_plan { DrawnId }
import ./layout { Name }
import ./plan { Axis, Plan }

// `before` is to the west or the south of `after`.
pub data BearingWall { axis: Axis, before: DrawnId, after: DrawnId }

pub fn BearingWall.is_between(self, a: DrawnId, b: DrawnId) -> Bool {
  (@before == a and @after == b) or (@before == b and @after == a)
}

pub data NoSharedWall { first: Name, second: Name }

pub NoSharedWall is Shown {
  fn text(self) -> LogLine {
    system.unquoted_line(
      "\"{@first}\" and \"{@second}\" are in bearing_walls, but don't share a wall"
    )
  }
}

// A pair that's given twice, in either order, counts once.
pub fn read_walls(drawn: Plan, pairs: [(Name, Name)]) -> List<BearingWall> {
  var walls = List<BearingWall>()
  for (first, second) in pairs { walls.push_unique(wall_named(drawn, first, second)) }
  walls
}

fn wall_named(drawn: Plan, first: Name, second: Name) -> BearingWall {
  a = drawn.layout.find(first) else fail layout.Problem.unknown_room(first)
  b = drawn.layout.find(second) else fail layout.Problem.unknown_room(second)
  for axis in Axis.all {
    if drawn.shares_wall(a, b, axis) { return BearingWall { axis, before: a, after: b } }
    if drawn.shares_wall(b, a, axis) { return BearingWall { axis, before: b, after: a } }
  }

  fail NoSharedWall { first, second }
}
