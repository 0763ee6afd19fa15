// What a plan and a survey have in common: named rooms, the doors between them and an entrance.
import graph { Network }
import system
import unicode

pub type Name = Text where is_name(it), "must not be blank or hold control characters"

fn is_name(text: Str) -> Bool {
  not unicode.trim(text).is_empty() and not text.chars.any(char => char.is_unsafe_to_print())
}

// A room's position in the file that lists it.
pub type RoomId = Size

// Each of the rooms exists, and is listed once.
pub spec fn are_rooms(rooms: [RoomId], count: Int) -> Bool {
  every index, room in rooms { room < count and not rooms[..index].has(room) }
}

// Lists the rooms that have this number.
pub fn members(groups: [Size], group: Size) -> List<RoomId> {
  claim every room, own in groups { result.has(room) == (own == group) }
  claim are_rooms(result, groups.size)

  var rooms = List<RoomId>()
  for room, own in groups {
    if own == group { rooms.push(room) }
  }

  rooms
}

pub type Layout {
  pub readonly names: List<Name>,
  pub readonly entrance: RoomId,
  pub readonly neighbors: List<List<RoomId>>,  // For each room, the rooms that its doors lead to.
}
  claim every a, first in @names {
    every b, second in @names {
      if unicode.name_key(first) == unicode.name_key(second) { a == b }
    }
  }
  claim @entrance < @names.size and @neighbors.size == @names.size
  // A door joins two of the rooms, and works both ways.
  claim every from, rooms in @neighbors {
    every to in rooms {
      to != from and to < @neighbors.size and @neighbors[to].has(from)
    }
  }

pub type Problem = repeated_name(Name) | unknown_room(Name) | door_to_itself(Name)

pub Problem is Shown {
  fn text(self) -> LogLine {
    system.unquoted_line(match self {
      :repeated_name(name) => "two rooms are named \"{name}\""
      :unknown_room(name) => "no room is named \"{name}\""
      :door_to_itself(name) => "a door leads from \"{name}\" to itself"
    })
  }
}

pub spec fn is_same_name(a: Str, b: Str) -> Bool { unicode.name_key(a) == unicode.name_key(b) }

pub spec fn joins(door: (Name, Name), a: Name, b: Name) -> Bool {
  (is_same_name(door.0, a) and is_same_name(door.1, b))
    or (is_same_name(door.0, b) and is_same_name(door.1, a))
}

// It has just the rooms, the entrance and the doors that a file gives.
pub spec fn Layout.is_as_noted(self, names: [Name], entrance: Name, doors: [(Name, Name)]) -> Bool {
  @names == names and is_same_name(@names[@entrance], entrance) and every a, first in @names {
    every b, second in @names {
      @neighbors[a].has(b) == doors.any(door => joins(door, first, second))
    }
  }
}

// A door that's noted from both of its sides counts once.
pub fn Layout.new(names: [Name], entrance: Name, doors: [(Name, Name)]) -> Layout {
  claim if succeeds { result.is_as_noted(names, entrance, doors) }

  var ids = Map<Text, RoomId>()
  for id, name in names {
    invariant every earlier in 0..id { ids.get(unicode.name_key(names[earlier])) == earlier }
    invariant every key, room in ids { room < id and unicode.name_key(names[room]) == key }

    key = unicode.name_key(name)
    if ids.has(key) { fail Problem.repeated_name(name) }
    ids[key] = id
  }

  var neighbors = List.filled(names.size, List<RoomId>())
  for index, (from_name, to_name) in doors {
    invariant every a, rooms in neighbors {
      every b in rooms { b != a and b < neighbors.size and neighbors[b].has(a) }
    }

    invariant every a, first in names {
      every b, second in names {
        neighbors[a].has(b) == doors[..index].any(door => joins(door, first, second))
      }
    }

    from = look_up(ids, from_name)
    to = look_up(ids, to_name)
    if from == to { fail Problem.door_to_itself(from_name) }
    neighbors[from].push_unique(to)
    neighbors[to].push_unique(from)
  }

  for edit rooms in neighbors { rooms.sort() }
  Layout { names, entrance: look_up(ids, entrance), neighbors }
}

fn look_up(ids: Map<Text, RoomId>, name: Name) -> RoomId {
  ids.get(unicode.name_key(name)) else fail Problem.unknown_room(name)
}

// Merges the rooms that have the same number in `room_of`. Each new room has the name of its room
// in `firsts`, and the doors that lead out of any of its rooms.
pub fn Layout.merged(self, room_of: [RoomId], firsts: [RoomId]) -> Layout {
  proved require room_of.size == @names.size and every room in room_of { room < firsts.size }
  proved require every room, first in firsts { room_of.get(first) == room }
  claim result.names.size == firsts.size and result.entrance == room_of[@entrance]
  claim @has_merged_doors(room_of, result)

  var neighbors = List.filled(firsts.size, List<RoomId>())
  doors = @doors()
  for index, (a, b) in doors {
    invariant every door in doors[..index] {
      room_of[door.0] == room_of[door.1] or neighbors[room_of[door.0]].has(room_of[door.1])
    }

    (from, to) = (room_of[a], room_of[b])
    if from == to { continue }

    neighbors[from].push_unique(to)
    neighbors[to].push_unique(from)
  }

  for edit rooms in neighbors { rooms.sort() }
  Layout { names: firsts.map(room => @names[room]), entrance: room_of[@entrance], neighbors }
}

// Two merged rooms have a door just if one led from a room of the first to a room of the second.
pub spec fn Layout.has_merged_doors(self, room_of: [RoomId], merged: Layout) -> Bool {
  (every a, from in room_of {
    every b, to in room_of {
      if from != to and @is_door(a, b) { merged.is_door(from, to) }
    }
  })
    and every from, rooms in merged.neighbors {
      every to in rooms { @has_door_between(room_of, from, to) }
    }
}

spec fn Layout.has_door_between(self, room_of: [RoomId], from: RoomId, to: RoomId) -> Bool {
  any a, first in room_of {
    any b, second in room_of { first == from and second == to and @is_door(a, b) }
  }
}

pub fn Layout.rooms(self) -> List<RoomId> { List.filled_by(@names.size, room => RoomId(room)) }

pub fn Layout.find(self, name: Str) -> RoomId? {
  claim every room, own in @names {
    if unicode.name_key(own) == unicode.name_key(name) { result == room }
  }

  claim if result is some(room) { room < @names.size and is_same_name(@names[room], name) }

  key = unicode.name_key(name)
  @names.find_where(own => unicode.name_key(own) == key)
}

pub spec fn Layout.is_door(self, from: RoomId, to: RoomId) -> Bool {
  @neighbors.get(from) is some(rooms) and rooms.has(to)
}

pub fn Layout.has_door(self, from: RoomId, to: RoomId) -> Bool { @neighbors[from].has(to) }

// Lists the other rooms that these have a door to.
pub fn Layout.next_to(self, rooms: [RoomId]) -> List<RoomId> {
  var others = rooms.flat_map(room => @neighbors[room]).sorted()
  others.dedup()
  others.filter(other => not rooms.has(other))
}

// Lists each door once.
pub fn Layout.doors(self) -> List<(RoomId, RoomId)> {
  claim every door in result { door.0 < door.1 and @is_door(door.0, door.1) }
  claim every from, rooms in @neighbors {
    every to in rooms {
      if from < to { result.has((from, to)) }
    }
  }

  var doors = List<(RoomId, RoomId)>()
  for from, rooms in @neighbors {
    for to in rooms {
      if from < to { doors.push((from, to)) }
    }
  }

  doors
}

// For each room, the fewest doors between it and each of the landmarks, or none if there's no way.
pub fn Layout.doors_away(self, landmarks: [RoomId]) -> List<List<Int?>> {
  require every room in landmarks { room < @names.size }

  edges = @doors().map(((from, to)) => (Int(from), Int(to)))
  network = Network.undirected(@names.size, edges) else panic("a door joins two of the rooms")
  paths = landmarks.map(room => network.shortest_paths([room], List.filled(edges.size, u32(1))))
  List.filled_by(@names.size, room => paths.map(from_landmark => from_landmark.cost(room)))
}

// Lists the rooms as someone would meet them who starts at the entrance, and sees all that's behind
// one door before trying the next. Rooms that can't be reached that way come last.
pub fn Layout.walk(self) -> List<RoomId> {
  claim every room in 0..@names.size { result.has(room) }

  var seen = Set<RoomId>(), waiting = List<RoomId>()
  for room in reverse 0..@names.size { waiting.push(room) }
  waiting.push(@entrance)
  while waiting.pop() is some(room) {
    invariant every other in 0..@names.size { seen.has(other) or waiting.has(other) }

    if seen.add(room) { waiting.append(@neighbors[room].reversed()) }
  }

  seen.keys()
}
