// The approved plan: named rectangles and their doors.
import json { Json }
import system
import ./layout { Layout, Name, RoomId }
import ./lengths { Allowance, Coordinate, Length, Side, Unit }

// x grows to the east, and y to the north.
pub table Axis | forward: Str | backward: Str {
  x            | "east"       | "west"
  y            | "north"      | "south"
}

pub fn Axis.other(self) -> Axis {
  if self is :x { :y } else { :x }
}

// The inside of a room, with its southwest corner at (x, y).
pub data Room { name: Name, x: Coordinate, y: Coordinate, width: Side, length: Side }

pub fn Room.side(self, axis: Axis) -> Side {
  if axis is :x { @width } else { @length }
}

pub fn Room.start(self, axis: Axis) -> Length {
  if axis is :x { @x } else { @y }
}

fn Room.end(self, axis: Axis) -> Length { @start(axis) + @side(axis) }

fn overlap_along(axis: Axis, a: Room, b: Room) -> Bool {
  a.start(axis) < b.end(axis) and b.start(axis) < a.end(axis)
}

// A plan as its file gives it.
pub data Drawing {
  unit: Unit,
  wall_thickness: Allowance,  // Rooms that are drawn at most this far apart share a wall.
  entrance: Name,
  rooms: List<Room>,
  doors: List<(Name, Name)>,
}

pub Drawing is Json

pub type Plan {
  pub readonly unit: Unit,
  pub readonly wall_thickness: Allowance,
  pub readonly rooms: List<Room>,
  pub readonly layout: Layout,
}
  claim @rooms.size == @layout.names.size

pub data Overlap { first: Name, second: Name }

pub Overlap is Shown {
  fn text(self) -> LogLine {
    system.unquoted_line("\"{@first}\" and \"{@second}\" overlap")
  }
}

pub fn Plan.new(drawing: Drawing) -> Plan {
  claim if succeeds {
    result.rooms == drawing.rooms
      and result.wall_thickness == drawing.wall_thickness
      and result.layout.is_as_noted(
        drawing.rooms.map(room => room.name),
        drawing.entrance,
        drawing.doors,
      )
  }

  rooms = drawing.rooms
  layout = Layout(rooms.map(room => room.name), drawing.entrance, drawing.doors)
  for id, room in rooms {
    for earlier in rooms[..id] {
      if overlap_along(:x, earlier, room) and overlap_along(:y, earlier, room) {
        fail Overlap { first: earlier.name, second: room.name }
      }
    }
  }

  Plan { unit: drawing.unit, wall_thickness: drawing.wall_thickness, rooms, layout }
}

// Whether `b` lies just across a wall from `a`, to its east or its north.
pub spec fn faces(a: Room, b: Room, axis: Axis, wall_thickness: Allowance) -> Bool {
  match axis {
    :x => 0 <= b.x - (a.x + a.width) <= wall_thickness
      and max(a.y, b.y) < min(a.y + a.length, b.y + b.length)
    :y => 0 <= b.y - (a.y + a.length) <= wall_thickness
      and max(a.x, b.x) < min(a.x + a.width, b.x + b.width)
  }
}

pub fn Plan.shares_wall(self, before: RoomId, after: RoomId, axis: Axis) -> Bool {
  claim result == faces(@rooms[before], @rooms[after], axis, @wall_thickness)

  gap = @rooms[after].start(axis) - @rooms[before].end(axis)
  0 <= gap <= @wall_thickness and overlap_along(axis.other(), @rooms[before], @rooms[after])
}
