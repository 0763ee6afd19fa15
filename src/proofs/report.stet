// Why each bearing wall that a finding removes or moves has a line in the report.
part of report

// The lines name each wall that the finding's joined rooms share in the plan.
spec fn names_removed_walls(building: Building, finding: Finding, lines: [Text]) -> Bool {
  joined = building.site.plan
  every a: DrawnId, b: DrawnId {
    if joined.is_inner_wall(a, b) and finding.planned.has(joined.room_of[a]) {
      names_wall(building, lines, a, b)
    }
  }
}

// The lines name each two drawn rooms that face each other across a moved wall.
spec fn names_stretches(building: Building, moved: MovedWall, lines: [Text]) -> Bool {
  joined = building.site.plan
  every wall: BearingWall {
    if wall.is_in(joined.drawn)
        and wall.axis == moved.axis
        and joined.room_of[wall.before] == moved.before.room
        and joined.room_of[wall.after] == moved.after.room {
      names_wall(building, lines, wall.before, wall.after)
    }
  }
}

proof fn removed_walls_are_named(building: Building, finding: Finding, lines: [Text]) {
  require names_removed_walls(building, finding, lines)
  claim every wall in building.bearing_walls {
    joined = building.site.plan
    if wall.is_in(joined.drawn)
        and joined.room_of[wall.before] == joined.room_of[wall.after]
        and finding.planned.has(joined.room_of[wall.before]) {
      names_wall(building, lines, min(wall.before, wall.after), max(wall.before, wall.after))
    }
  }
}

proof fn moved_walls_are_named(building: Building, finding: Finding, lines: [Text]) {
  require every moved in finding.walls { names_stretches(building, moved, lines) }
  claim every wall in building.bearing_walls {
    joined = building.site.plan
    if wall.is_in(joined.drawn)
        and structure.has_moved_between(
          finding,
          joined.room_of[wall.before],
          joined.room_of[wall.after],
          wall.axis,
        ) {
      names_wall(building, lines, wall.before, wall.after)
    }
  }
}
