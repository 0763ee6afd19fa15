// Reads which of the plan's rooms a measured room's label names.
import system
import ./joined_plan { DrawnId }
import ./layout { Name, RoomId }
import ./plan { Plan }

// A label names one room just if it's that room's name.
pub spec fn is_reading(drawn: Plan, label: Name, rooms: [DrawnId]) -> Bool {
  (every room in rooms { room < drawn.rooms.size }) and every room, name in drawn.layout.names {
    layout.is_same_name(name, label) == (rooms == [room])
  }
}

// A label is one room's name, or several with plus signs between them. Any other names no room.
pub fn rooms_named(drawn: Plan, label: Name) -> List<DrawnId> {
  claim is_reading(drawn, label, result)

  if drawn.layout.find(label) is some(room) { return [room] }

  var rooms = List<DrawnId>()
  for piece in label.split('+') { rooms.push(drawn.layout.find(piece) else return []) }
  if rooms.size >= 2 { rooms } else { [] }
}

pub type BadLabel =
  | disconnected(label: Name)
  | repeats(label: Name, room: Name)
  | clashes(label: Name, other: Name, room: Name)

pub BadLabel is Shown {
  fn text(self) -> LogLine {
    system.unquoted_line(match self {
      :disconnected(label) => "shared walls don't connect the rooms of \"{label}\""
      :repeats(label, room) => "\"{label}\" names \"{room}\" twice"
      :clashes(label, other, room) => "\"{label}\" and \"{other}\" both name \"{room}\""
    })
  }
}

// Returns, for each drawn room, the measured room whose label names it. `named` has each label's
// rooms.
pub fn holders(drawn: Plan, labels: [Name], named: [List<DrawnId>]) -> List<RoomId?> {
  claim if succeeds { result.size == drawn.rooms.size }

  var holder_of: List<RoomId?> = List.filled(drawn.rooms.size, none)
  for measured, rooms in named {
    label = labels[measured]
    for room in rooms {
      if holder_of[room] is some(earlier) {
        name = drawn.layout.names[room]
        if earlier == measured { fail BadLabel.repeats(label, name) }
        fail BadLabel.clashes(labels[earlier], label, name)
      }

      holder_of[room] = measured
    }

    if not drawn.are_connected(rooms) { fail BadLabel.disconnected(label) }
  }

  holder_of
}
