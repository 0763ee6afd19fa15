// The approved plan: named rectangles and their doors.
import graph
import json { Json }
import system
import ./layout { Layout, Name, RoomId }
import ./lengths { Allowance, Coordinate, Length, Side, Span, Unit }

// x grows to the east, and y to the north.
pub table Axis | forward: Str | backward: Str {
  x            | "east"       | "west"
  y            | "north"      | "south"
}

pub fn Axis.other(self) -> Axis {
  if self is :x { :y } else { :x }
}

// The inside of a room, with its southwest corner at (x, y).
pub data Room { name: Name, x: Coordinate, y: Coordinate, width: Side, length: Side }

// The smallest rectangle that holds one or more rooms.
pub data Outline { x: Coordinate, y: Coordinate, width: Span, length: Span }

pub fn Room.outline(self) -> Outline { Outline { x: @x, y: @y, width: @width, length: @length } }

pub fn Outline.side(self, axis: Axis) -> Span {
  if axis is :x { @width } else { @length }
}

pub fn Outline.start(self, axis: Axis) -> Length {
  if axis is :x { @x } else { @y }
}

fn Outline.end(self, axis: Axis) -> Length { @start(axis) + @side(axis) }

fn overlap_along(axis: Axis, a: Outline, b: Outline) -> Bool {
  a.start(axis) < b.end(axis) and b.start(axis) < a.end(axis)
}

// A plan as its file gives it.
pub data Drawing {
  unit: Unit,
  wall_thickness: Allowance,  // Rooms that are drawn at most this far apart share a wall.
  entrance: Name,
  rooms: List<Room>,
  doors: List<(Name, Name)>,
  bearing_walls: List<(Name, Name)> = [],
}

pub Drawing is Json

pub type Plan {
  pub readonly unit: Unit,
  pub readonly wall_thickness: Allowance,
  pub readonly rooms: List<Room>,
  pub readonly layout: Layout,
}
  claim @rooms.size == @layout.names.size

pub data Overlap { first: Name, second: Name }

pub Overlap is Shown {
  fn text(self) -> LogLine {
    system.unquoted_line("\"{@first}\" and \"{@second}\" overlap")
  }
}

pub fn Plan.new(drawing: Drawing) -> Plan {
  claim if succeeds {
    result.rooms == drawing.rooms
      and result.wall_thickness == drawing.wall_thickness
      and result.layout.is_as_noted(
        drawing.rooms.map(room => room.name),
        drawing.entrance,
        drawing.doors,
      )
  }

  rooms = drawing.rooms
  layout = Layout(rooms.map(room => room.name), drawing.entrance, drawing.doors)
  for id, room in rooms {
    for earlier in rooms[..id] {
      if Axis.all.all(axis => overlap_along(axis, earlier.outline(), room.outline())) {
        fail Overlap { first: earlier.name, second: room.name }
      }
    }
  }

  Plan { unit: drawing.unit, wall_thickness: drawing.wall_thickness, rooms, layout }
}

// Listing bearing walls gives the same Plan, which is all that an inspection sees of the drawing.
pub proof fn bearing_walls_change_nothing(drawing: Drawing, bearing_walls: List<(Name, Name)>) {
  claim identical(plan_or_none(Drawing { ..drawing, bearing_walls }), plan_or_none(drawing))
}

fn plan_or_none(drawing: Drawing) -> Plan? {
  Plan(drawing) catch _ { return none }
}

// Whether `b` lies just across a wall from `a`, to its east or its north.
pub spec fn faces(a: Outline, b: Outline, axis: Axis, wall_thickness: Allowance) -> Bool {
  match axis {
    :x => 0 <= b.x - (a.x + a.width) <= wall_thickness
      and max(a.y, b.y) < min(a.y + a.length, b.y + b.length)
    :y => 0 <= b.y - (a.y + a.length) <= wall_thickness
      and max(a.x, b.x) < min(a.x + a.width, b.x + b.width)
  }
}

pub fn Outline.is_across_wall(self, after: Outline, axis: Axis, wall_thickness: Allowance) -> Bool {
  claim result == faces(self, after, axis, wall_thickness)

  gap = after.start(axis) - @end(axis)
  0 <= gap <= wall_thickness and overlap_along(axis.other(), self, after)
}

pub fn Plan.shares_wall(self, before: RoomId, after: RoomId, axis: Axis) -> Bool {
  claim result == faces(@rooms[before].outline(), @rooms[after].outline(), axis, @wall_thickness)

  @rooms[before].outline().is_across_wall(@rooms[after].outline(), axis, @wall_thickness)
}

pub spec fn Plan.has_wall_between(self, a: RoomId, b: RoomId) -> Bool {
  if a >= @rooms.size or b >= @rooms.size { return false }

  (first, second) = (@rooms[a].outline(), @rooms[b].outline())
  any axis in Axis.all {
    faces(first, second, axis, @wall_thickness) or faces(second, first, axis, @wall_thickness)
  }
}

pub fn Plan.are_adjacent(self, a: RoomId, b: RoomId) -> Bool {
  claim result == @has_wall_between(a, b)

  Axis.all.any(axis => @shares_wall(a, b, axis) or @shares_wall(b, a, axis))
}

// Whether shared walls lead from the first of these rooms to all the others.
pub fn Plan.are_connected(self, rooms: [RoomId]) -> Bool {
  reached = graph.reachable(rooms.first_items(1), room => {
    rooms.filter(other => @are_adjacent(room, other))
  })

  rooms.all(room => reached.has(room))
}

pub spec fn Outline.holds(self, room: Room) -> Bool {
  @x <= room.x
    and @y <= room.y
    and room.x + room.width <= @x + @width
    and room.y + room.length <= @y + @length
}

// The outline holds all of these rooms, and each of its edges touches one of them.
pub spec fn Plan.is_outline(self, rooms: [RoomId], outline: Outline) -> Bool {
  (every id in rooms { id < @rooms.size and outline.holds(@rooms[id]) })
    and (any id in rooms { @rooms[id].x == outline.x })
    and (any id in rooms { @rooms[id].y == outline.y })
    and (any id in rooms { @rooms[id].x + @rooms[id].width == outline.x + outline.width })
    and (any id in rooms {
      @rooms[id].y + @rooms[id].length == outline.y + outline.length
    })
}

pub fn Plan.outline(self, rooms: [RoomId]) -> Outline {
  require not rooms.is_empty()
  claim @is_outline(rooms, result)

  var outline = @rooms[rooms[0]].outline()
  for id in rooms { outline = outline.around(@rooms[id].outline()) }
  outline
}

fn Outline.around(self, other: Outline) -> Outline {
  (x, y) = (min(@x, other.x), min(@y, other.y))
  Outline {
    x,
    y,
    width: max(@end(:x), other.end(:x)) - x,
    length: max(@end(:y), other.end(:y)) - y,
  }
}
