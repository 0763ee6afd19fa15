// The plan as it's compared with a survey, in which rooms that were knocked together count as one.
// A "drawn" room is one of the approved plan's. A "planned" room is one drawn room, or several that
// are joined.
import ./layout { Layout, RoomId }
import ./plan { Axis, Outline, Plan }

// A room's position in the approved plan.
pub type DrawnId = RoomId

// The planned rooms are in the order of their first drawn rooms.
pub type JoinedPlan {
  pub readonly drawn: Plan,
  pub readonly room_of: List<RoomId>,         // By drawn room.
  pub readonly members: List<List<DrawnId>>,  // By planned room.
  pub readonly rooms: List<Outline>,
  pub readonly layout: Layout,
}
  claim @room_of.size == @drawn.rooms.size
  claim @members.size == @rooms.size and @layout.names.size == @rooms.size
  // Each drawn room is in just one planned room.
  claim every room in @room_of { room < @rooms.size }
  claim every room, members in @members {
    members.size > 0
      and layout.are_rooms(members, @room_of.size)
      and every drawn, own in @room_of { members.has(drawn) == (own == room) }
  }
  claim every room, outline in @rooms { @drawn.is_outline(@members[room], outline) }
  claim @layout.entrance == @room_of[@drawn.layout.entrance]
  claim @drawn.layout.has_merged_doors(@room_of, @layout)

// Joins the drawn rooms that one measured room holds.
pub fn JoinedPlan.new(take drawn: Plan, holder_of: [RoomId?]) -> JoinedPlan {
  require holder_of.size == drawn.rooms.size
  claim result.drawn == old drawn
  claim result.is_joined_by(holder_of)

  var room_of = List<RoomId>(), firsts = List<DrawnId>()
  for id, holder in holder_of {
    if holder is not none and holder_of[..id].find(holder) is some(earlier) {
      room_of.push(room_of[earlier])
    } else {
      room_of.push(firsts.size)
      firsts.push(id)
    }
  }

  members = List.filled_by(firsts.size, room => layout.members(room_of, room))
  JoinedPlan {
    rooms: members.map(rooms => drawn.outline(rooms)),
    layout: drawn.layout.merged(room_of, firsts),
    drawn,
    room_of,
    members,
  }
}

pub spec fn JoinedPlan.is_joined_by(self, holder_of: [RoomId?]) -> Bool {
  holder_of.size == @room_of.size and every a, first in holder_of {
    every b, second in holder_of {
      (@room_of[a] == @room_of[b]) == (a == b or (first is not none and first == second))
    }
  }
}

pub fn JoinedPlan.is_joined(self, room: RoomId) -> Bool {
  @members.get(room) is some(drawn) and drawn.size > 1
}

// The outline that these planned rooms would have if they were joined.
pub fn JoinedPlan.outline(self, rooms: [RoomId]) -> Outline {
  @drawn.outline(rooms.flat_map(room => @members[room]))
}

// The two drawn rooms share a wall, and are joined.
pub spec fn JoinedPlan.is_inner_wall(self, a: DrawnId, b: DrawnId) -> Bool {
  a < b < @room_of.size and @room_of[a] == @room_of[b] and @drawn.has_wall_between(a, b)
}

// Lists the walls inside these planned rooms, in the plan's order.
pub fn JoinedPlan.removed_walls(self, rooms: [RoomId]) -> List<(DrawnId, DrawnId)> {
  claim every wall in result {
    @is_inner_wall(wall.0, wall.1) and rooms.has(@room_of[wall.0])
  }

  claim every a: DrawnId, b: DrawnId {
    if @is_inner_wall(a, b) and rooms.has(@room_of[a]) { result.has((a, b)) }
  }

  var walls = List<(DrawnId, DrawnId)>()
  for first, room in @room_of {
    invariant every a: DrawnId, b: DrawnId {
      if a < first and @is_inner_wall(a, b) and rooms.has(@room_of[a]) { walls.has((a, b)) }
    }

    if not rooms.has(room) { continue }

    later = @members[room].filter(other => first < other and @drawn.are_adjacent(first, other))
    walls += later.map(other => (first, other))
  }

  walls
}

// Two of their drawn rooms share a wall, and it's on the edges of both outlines.
pub spec fn JoinedPlan.has_wall(self, before: RoomId, after: RoomId, axis: Axis) -> Bool {
  thickness = @drawn.wall_thickness
  before < @rooms.size
    and after < @rooms.size
    and plan.faces(@rooms[before], @rooms[after], axis, thickness)
    and any a in @members[before] {
      any b in @members[after] {
        plan.faces(@drawn.rooms[a].outline(), @drawn.rooms[b].outline(), axis, thickness)
      }
    }
}

// The search asks this of every two changed rooms, and nearly all fail its first test.
pub inline fn JoinedPlan.shares_wall(self, before: RoomId, after: RoomId, axis: Axis) -> Bool {
  claim result == @has_wall(before, after, axis)

  @rooms[before].is_across_wall(@rooms[after], axis, @drawn.wall_thickness)
    and not @stretches(before, after, axis).is_empty()
}

// Lists the planned rooms that share a wall with this one.
pub fn JoinedPlan.adjacent(self, room: RoomId) -> List<RoomId> {
  @layout.rooms().filter(other => {
    Axis.all.any(axis => @shares_wall(room, other, axis) or @shares_wall(other, room, axis))
  })
}

// Lists the drawn rooms that face each other across the wall between two planned rooms.
pub fn JoinedPlan.stretches(
  self,
  before: RoomId,
  after: RoomId,
  axis: Axis,
) -> List<(DrawnId, DrawnId)> {
  claim every a in @members[before] {
    every b in @members[after] {
      if @drawn.shares_wall(a, b, axis) { result.has((a, b)) }
    }
  }

  @members[before].flat_map(a => {
    @members[after].filter(b => @drawn.shares_wall(a, b, axis)).map(b => (a, b))
  })
}
