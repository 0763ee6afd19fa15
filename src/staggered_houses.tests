// Makes up houses whose rooms don't line up, and moves several of their walls at once. Every room
// has the plan's name and is measured exactly, so the report has to give just what was done.
import random { Rng }
import ./bearing
import ./inspection { inspect }
import ./layout { Name }
import ./lengths { Length }
import ./plan { Axis, Drawing, Plan, Room }
import ./report
import ./site { Site }
import ./sketches { city }
import ./survey { NotedRoom, Notes, Survey }

// A straight wall, which may have several rooms on each side. It's 100 mm thick.
data Line { axis: Axis, drawn_at: Int, shift: Int = 0 }

// By axis: the positions in `lines` of a room's two ends.
data Cell { starts: [Int; 2], ends: [Int; 2] }

// Lengths are in millimeters. The first four lines are the outside walls.
type Floor { rng: Rng, lines: List<Line>, cells: List<Cell> }

// Cuts a rectangle in two, and then one of its rooms, and so on.
fn Floor.new(seed: u64) -> Floor {
  var rng = random.new(seed)
  var lines: List<Line> = [
    Line { axis: :x, drawn_at: 0 },
    Line { axis: :y, drawn_at: 0 },
    Line { axis: :x, drawn_at: 100 * rng.between(90, 160) },
    Line { axis: :y, drawn_at: 100 * rng.between(90, 140) },
  ]
  var cells: List<Cell> = [Cell { starts: [0, 1], ends: [2, 3] }]
  for _ in 0..rng.between(8, 24) {
    room = rng.below(cells.size)
    axis = if rng.chance(0.5) { Axis.x } else { Axis.y }
    least = lines[cells[room].starts[Int(axis)]].drawn_at + 2500
    most = lines[cells[room].ends[Int(axis)]].drawn_at - 2500
    if least > most { continue }

    var beyond = cells[room]
    beyond.starts[Int(axis)] = lines.size
    cells[room].ends[Int(axis)] = lines.size
    cells.push(beyond)
    lines.push(Line { axis, drawn_at: 100 * rng.between(least / 100, most / 100) })
  }

  Floor { rng, lines, cells }
}

// Moves up to three inside walls, but never both ends of a room.
fn Floor.move_walls(edit self) {
  for distance in [300, 450, 600] {
    line = @rng.between(4, @lines.size - 1)
    axis = Int(@lines[line].axis)
    is_taken = @cells.any(cell => {
      ends = [cell.starts[axis], cell.ends[axis]]
      ends.has(line) and ends.any(end => @lines[end].shift != 0)
    })

    if not is_taken {
      @lines[line].shift = if @rng.chance(0.5) { distance } else { -distance }
    }
  }
}

fn Floor.start(self, room: Int, axis: Axis) -> Int {
  @lines[@cells[room].starts[Int(axis)]].drawn_at
}

fn Floor.end(self, room: Int, axis: Axis) -> Int {
  @lines[@cells[room].ends[Int(axis)]].drawn_at - 100
}

fn Floor.drawn_side(self, room: Int, axis: Axis) -> Length {
  Length.units(@end(room, axis) - @start(room, axis))
}

fn Floor.built_side(self, room: Int, axis: Axis) -> Length {
  cell = @cells[room]
  gain = @lines[cell.ends[Int(axis)]].shift - @lines[cell.starts[Int(axis)]].shift
  @drawn_side(room, axis) + Length.units(gain)
}

// The stretch of a line that two rooms share.
data Stretch { before: Int, after: Int, line: Line }

fn Floor.stretches(self) -> List<Stretch> {
  var found = List<Stretch>()
  for before, first in @cells {
    for after, second in @cells {
      for axis in Axis.all {
        line = first.ends[Int(axis)]
        along = axis.other()
        is_shared = second.starts[Int(axis)] == line
          and @start(before, along) < @end(after, along)
          and @start(after, along) < @end(before, along)
        if is_shared { found.push(Stretch { before, after, line: @lines[line] }) }
      }
    }
  }

  found
}

// The lines that the report should have about walls.
fn Floor.moved_walls(self) -> List<Text> {
  moved = @stretches().filter(stretch => stretch.line.shift != 0)
  moved
    .map(stretch => {
      line = stretch.line
      distance = Length.units(line.shift.abs()).text().without_trailing_zeros()
      way = if line.shift > 0 { line.axis.forward } else { line.axis.backward }
      "   The wall between P{stretch.before} and P{stretch.after} moved {distance} m {way}."
    })
    .sorted()
}

// Rooms that share a wall have a door.
fn Floor.drawing(self) -> Drawing {
  Drawing {
    unit: :m,
    wall_thickness: 0.1,
    entrance: "P0",
    rooms: List.filled_by(@cells.size, room => Room {
      name: "P{room}",
      x: Length.units(@start(room, :x)),
      y: Length.units(@start(room, :y)),
      width: @drawn_side(room, :x),
      length: @drawn_side(room, :y),
    }),
    doors: @stretches().map(stretch => ("P{stretch.before}", "P{stretch.after}")),
  }
}

fn Floor.notes(self) -> Notes {
  rooms = List.filled_by(@cells.size, room => NotedRoom {
    name: "P{room}",
    width: @built_side(room, :x),
    length: @built_side(room, :y),
  })

  Notes { unit: :m, entrance: "P0", rooms, doors: @drawing().doors }
}

fn Floor.report(self, notes: Notes, bearing_walls: [Stretch] = []) -> Text {
  pairs: List<(Name, Name)> = bearing_walls.map(wall => ("P{wall.after}", "P{wall.before}"))
  site = Site(Plan(@drawing()), Survey(notes), city)
  report.write(inspect(site), bearing.read_walls(site.plan.drawn, pairs))
}

fn wall_lines(text: Str) -> List<Text> {
  text.lines().filter(line => line.contains("The wall between")).map(line => copy line).sorted()
}

test "each wall that moved is reported as it moved, with no other wall and nothing unexplained" {
  set_time_limit(120s)
  var floor = Floor(u64(each(0..1000)))
  floor.move_walls()
  text = floor.report(floor.notes())
  expect wall_lines(text) == floor.moved_walls()
  expect not text.contains("no moved wall explains")
}

// Cuts a part of 0.75 m or more from a room, and gives it a door from the rest. It's too wide to be
// just what the room gained, which would leave a room of the planned size and so be an addition.
fn Floor.divide(edit self, edit notes: Notes, room: Int) {
  axis = if @rng.chance(0.5) { Axis.x } else { Axis.y }
  side = @built_side(room, axis)
  cut = Length.units(@rng.between(750, side.units / 2))
  var part = NotedRoom { ..notes.rooms[room], name: "Part" }
  if axis is :x {
    (part.width, notes.rooms[room].width) = (cut, side - cut - 0.1)
  } else {
    (part.length, notes.rooms[room].length) = (cut, side - cut - 0.1)
  }

  notes.rooms.push(part)
  notes.doors.push(("P{room}", "Part"))
}

// Beside a divided room, the partition blurs how far a wall moved.
fn without_distances(lines: [Text]) -> List<Text> {
  lines.map(line => "{line.cut_text(" moved ").0} {line.cut_last(' ').1 else ""}")
}

test "a room that was also divided is no addition, and hides none of those walls" {
  set_time_limit(120s)
  var floor = Floor(u64(each(0..500)))
  floor.move_walls()
  var notes = floor.notes()
  room = floor.rng.below(floor.cells.size)
  floor.divide(edit notes, room)
  text = floor.report(notes)
  expect text.lines().any(line => line.starts_with("   P{room} (") and line.contains(" and Part ("))
  expect without_distances(wall_lines(text)) == without_distances(floor.moved_walls())
}

test "an addition that's as long as the room in front of it is still an addition" {
  set_time_limit(120s)
  var floor = Floor(u64(each(0..500)))
  floor.move_walls()
  var notes = floor.notes()
  host = floor.rng.below(floor.cells.size)
  length = floor.built_side(host, if floor.rng.chance(0.5) { Axis.x } else { Axis.y })
  notes.rooms.push(NotedRoom {
    name: "New",
    length,
    width: Length.units(floor.rng.between(900, 3000)),
  })

  notes.doors.push(("P{host}", "New"))
  text = floor.report(notes)
  expect text.contains("1. Addition without a permit\n   New (")
  expect wall_lines(text) == floor.moved_walls()
}

// Picks a room and one or more others that shared walls lead to, in the plan's order.
fn Floor.pick_joined(edit self, count: Int) -> List<Int> {
  var rooms: List<Int> = [@rng.below(@cells.size)]
  for _ in 1..count {
    ways_out = @stretches().filter(wall => rooms.has(wall.before) != rooms.has(wall.after))
    wall = @rng.choice(ways_out) else break
    rooms.push(if rooms.has(wall.before) { wall.after } else { wall.before })
  }

  rooms.sorted()
}

// The outermost lines of these rooms.
fn Floor.ends_of(self, rooms: [Int], axis: Axis) -> (Line, Line) {
  starts = rooms.map(room => @lines[@cells[room].starts[Int(axis)]])
  ends = rooms.map(room => @lines[@cells[room].ends[Int(axis)]])
  first = starts.min_by(line => line.drawn_at) else panic("there's a room")
  last = ends.max_by(line => line.drawn_at) else panic("there's a room")
  (first, last)
}

fn Floor.joined_side(self, rooms: [Int], axis: Axis) -> Length {
  (first, last) = @ends_of(rooms, axis)
  Length.units(last.drawn_at + last.shift - first.drawn_at - first.shift - 100)
}

// Notes the rooms as one, which has all of their doors to other rooms.
fn Floor.joined_notes(self, rooms: [Int], label: Str) -> Notes {
  names = List.filled_by(@cells.size, room => if rooms.has(room) { "{label}" } else { "P{room}" })
  var notes = @notes()
  notes.rooms.retain(room => names.has(room.name) and room.name != label)
  notes.rooms.push(NotedRoom {
    name: label,
    width: @joined_side(rooms, :x),
    length: @joined_side(rooms, :y),
  })

  notes.entrance = names[0]
  notes.doors = []
  for wall in @stretches() {
    if names[wall.before] != names[wall.after] {
      notes.doors.push((names[wall.before], names[wall.after]))
    }
  }

  notes
}

fn Floor.removed_walls(self, rooms: [Int]) -> List<Text> {
  @stretches()
    .filter(wall => rooms.has(wall.before) and rooms.has(wall.after))
    .map(wall => (min(wall.before, wall.after), max(wall.before, wall.after)))
    .sorted()
    .map(((a, b)) => "   The wall between P{a} and P{b} was removed.")
}

fn plus_label(rooms: [Int]) -> Text { rooms.reversed().map(room => "p{room}").join(" + ") }

test "rooms that were knocked together are one departure with just their walls, however labeled" {
  set_time_limit(120s)
  var floor = Floor(u64(each(0..300)))
  rooms = floor.pick_joined(each(2, 3))
  label = each(plus_label(rooms), "P{rooms[1]}", "Open")
  lines = floor.report(floor.joined_notes(rooms, label)).lines().map(line => copy line)
  removed = floor.removed_walls(rooms)
  expect lines[0].starts_with("1 departure from") and lines[2] == "1. Removed wall"
  expect lines[3..3 + removed.size] == removed
  expect lines[3 + removed.size].contains(" were measured as {label} (")
}

test "the walls that moved around a room with a plus label are each reported as they moved" {
  set_time_limit(120s)
  var floor = Floor(u64(each(0..500)))
  rooms = floor.pick_joined(each(2, 4))
  floor.move_walls()

  // Of the lines that the joined rooms touch, only one edge on each axis stays moved.
  for axis in Axis.all {
    (first, last) = floor.ends_of(rooms, axis)
    touched = rooms.flat_map(room => [
      floor.cells[room].starts[Int(axis)],
      floor.cells[room].ends[Int(axis)],
    ])
    edge = if first.shift != 0 { first } else { last }
    is_one_line = Set.of(touched).count(line => floor.lines[line].drawn_at == edge.drawn_at) == 1
    for line in touched {
      if floor.lines[line] != edge or not is_one_line { floor.lines[line].shift = 0 }
    }
  }

  text = floor.report(floor.joined_notes(rooms, plus_label(rooms)))
  expect wall_lines(text) == (floor.removed_walls(rooms) + floor.moved_walls()).sorted()
  expect not text.contains("no moved wall explains") and not text.contains(" door")
}

fn Floor.pick_bearing_walls(edit self) -> List<Stretch> {
  var walls = @stretches()
  @rng.shuffle(edit walls)
  walls.truncate(@rng.between(1, walls.size))
  walls
}

fn Stretch.name(self) -> Text { "bearing wall between P{@before} and P{@after} " }

test "of the walls that moved, just the bearing ones are named so, and mark their findings" {
  set_time_limit(120s)
  var floor = Floor(u64(each(0..300)))
  floor.move_walls()
  walls = floor.pick_bearing_walls()
  text = floor.report(floor.notes(), walls)
  for wall in walls { expect text.count(wall.name()) == Int(wall.line.shift != 0) }
  expect text.count("bearing") == walls.count(wall => wall.line.shift != 0)
  for block in text.split_text("\n\n") {
    expect block.lines()[0].ends_with(" (structural)") == block.contains("bearing")
  }
}

test "a room that grew alone affects just the bearing walls that it grew toward" {
  set_time_limit(120s)
  var floor = Floor(u64(each(0..300)))
  walls = floor.pick_bearing_walls()
  room = floor.rng.below(floor.cells.size)
  axis = each(Axis.all)

  // It grows too far for its other side to be mistaken for the one that changed, unless they are
  // equal.
  var notes = floor.notes()
  if axis is :x { notes.rooms[room].width += 20 } else { notes.rooms[room].length += 20 }

  is_square = floor.drawn_side(room, :x) == floor.drawn_side(room, :y)
  affected = walls.filter(wall => {
    (wall.before == room or wall.after == room) and (wall.line.axis == axis or is_square)
  })

  text = floor.report(notes, walls)
  expect text.count("(structural)") == Int(not affected.is_empty())
  expect text.count("bearing") == affected.size
  for wall in affected {
    expect text.contains("{wall.name()}may be affected: P{room} ")
  }
}

test "however odd the survey, bearing walls only add marks to the report, and name each wall once" (
  seed: u64,
  joined_count: u8,
  odd_changes: [(u8, i8, i8)],
  new_doors: [(u8, u8)],
) {
  set_time_limit(120s)
  var floor = Floor(seed)
  walls = floor.pick_bearing_walls()
  floor.move_walls()
  rooms = floor.pick_joined(1 + Int(joined_count) % 3)
  var notes = floor.joined_notes(rooms, plus_label(rooms))
  for (position, wider, longer) in odd_changes.first_items(4) {
    edit room = notes.rooms[Int(position) % notes.rooms.size]
    room.width += Length.units(Int(wider) * 3)
    room.length += Length.units(Int(longer) * 3)
  }

  // Rooms that share a wall have a door already, so no new door is in a bearing wall.
  for (a, b) in new_doors.first_items(4) {
    (from, to) = (Int(a) % notes.rooms.size, Int(b) % notes.rooms.size)
    if from != to {
      notes.doors.push((notes.rooms[from].name, notes.rooms[to].name))
    }
  }

  text = floor.report(notes, walls)
  kept = text.lines().filter(line => not line.contains(" may be affected: ")).join("\n") + "\n"
  expect kept.replace(" (structural)", "").replace("bearing ", "") == floor.report(notes)
  for block in text.split_text("\n\n") {
    named = walls.map(wall => {
      block.count(wall.name())
        + block.count("bearing wall between P{wall.after} and P{wall.before} ")
    })

    expect named.all(count => count <= 1) and named.sum() == block.count("bearing")
    expect block.lines()[0].ends_with(" (structural)") == named.has(1)
  }
}

// Moves a wall just far enough for the rooms on its two sides to trade depths. A long room then
// often has the joined size of those that it faces.
fn Floor.trade_depths(edit self) {
  wall = @rng.choice(@stretches()) else panic("a floor has two rooms")
  axis = wall.line.axis
  shift = @drawn_side(wall.after, axis) - @drawn_side(wall.before, axis)
  line = @cells[wall.before].ends[Int(axis)]
  @lines[line].shift = shift.units
  is_too_far = List.filled_by(@cells.size, room => @built_side(room, axis)).any(side => side < 1)
  if is_too_far { @lines[line].shift = 0 }
}

// Keeps just enough doors to reach every room, since fewer doors allow more pairings.
fn Floor.pick_doors(edit self) -> List<(Name, Name)> {
  var reached: List<Int> = [0], doors = List<(Name, Name)>()
  loop {
    ways_out = @stretches().filter(wall => reached.has(wall.before) != reached.has(wall.after))
    wall = @rng.choice(ways_out) else return doors
    reached.push(if reached.has(wall.before) { wall.after } else { wall.before })
    doors.push(("P{wall.before}", "P{wall.after}"))
  }
}

test "without labels, a house that moved walls alone explain keeps all its walls, rooms and doors" {
  set_time_limit(120s)
  var floor = Floor(u64(each(0..600)))
  floor.trade_depths()
  if floor.rng.chance(0.5) { floor.move_walls() }

  doors = floor.pick_doors()
  drawn = Plan(Drawing { ..floor.drawing(), doors })
  var notes = Notes { ..floor.notes(), doors }

  // Changes that amount to a quarter turn leave a side unexplained, even with the plan's names.
  if report.write(inspect(Site(drawn, Survey(notes), city))).contains("no moved wall") { return }

  notes.entrance = "R0"
  for edit room in notes.rooms { room.name = room.name.replace("P", "R") }
  notes.doors = doors.map(((a, b)) => (a.replace("P", "R"), b.replace("P", "R")))
  floor.rng.shuffle(edit notes.rooms)
  result = inspect(Site(drawn, Survey(notes), city))
  expect result.findings.all(finding => finding.kind is :moved_wall | :resized | :as_approved)
  expect result.door_changes.is_empty()
}
