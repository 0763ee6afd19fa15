// Makes up rows of rooms off a hall, and alters neighbors together. All the rooms are equally long,
// so a part of one usually fits the others too.
import random { Rng }
import ./inspection { inspect }
import ./report
import ./site { Site }
import ./sketches { meters, plan_of, site_of }

// Widths are in millimeters. The planned rooms are P0, P1 and so on, and keep those names.
type Row {
  rng: Rng,
  drawn: List<Int>,
  built: Map<Text, Int>,
  doors: Text = "",
  found_doors: Text = "",
}

fn Row.new(seed: u64) -> Row {
  var rng = random.new(seed)
  count = rng.between(3, 6)
  var row = Row { drawn: List.filled_by(count, _ => 100 * rng.between(30, 48)), built: Map(), rng }
  for room, width in copy row.drawn {
    row.built["P{room}"] = width
    row.doors += " Hall-P{room}"
  }

  row.found_doors = row.doors
  row
}

// Picks some rooms that are side by side, going east or west.
fn Row.pick_run(edit self, count: Int) -> List<Int> {
  first = @rng.between(0, @drawn.size - count)
  rooms = List.filled_by(count, index => first + index)
  if @rng.chance(0.5) { rooms } else { rooms.reversed() }
}

fn Row.widen(edit self, room: Int, amount: Int) { @built.get_or_insert("P{room}", 0) += amount }

// A shorter move could hide in a partition's allowance.
fn Row.move_wall(edit self, gainer: Int, loser: Int) {
  distance = 100 * @rng.between(3, 12)
  @widen(gainer, distance)
  @widen(loser, -distance)
}

fn Row.add_room(edit self, name: Str, width: Int, opens_into: [Text]) {
  @built[name] = width
  for other in opens_into { @found_doors += " {name}-{other}" }
}

// Cuts the part X0 from P0, say. What's left never has the planned size, since the part would then
// be an addition.
fn Row.divide(edit self, room: Int, opens_into: [Text]) {
  gain = (@built.get("P{room}") else panic("every planned room is built")) - @drawn[room]
  var width = 100 * @rng.between(8, 14)
  if width + 100 == gain { width += 200 }
  @widen(room, -width - 100)
  @add_room("X{room}", width, opens_into)
}

// The inspector notes the rooms in any order.
fn Row.site(edit self) -> Site {
  var drawn = "Hall 0 0 40 1.2"
  for room, width in @drawn {
    drawn += ", P{room} {meters(@drawn[..room].sum(before => before + 100))} 1.3 {meters(width)} 9"
  }

  var found = @built.map((name, width) => "{name} {meters(width)} 9")
  @rng.shuffle(edit found)
  site_of(plan_of(drawn, @doors), "Hall 40 1.2, {found.join(", ")}", @found_doors)
}

fn Row.report(edit self) -> Text { report.write(inspect(@site())) }

// The first room's own part opens only into it. The second room's lies between them, and has their
// door. That room's other wall moved.
fn divided_neighbors(seed: u64) -> (Row, List<Int>) {
  var row = Row(seed)
  rooms = row.pick_run(3)
  (first, second, third) = (rooms[0], rooms[1], rooms[2])
  if row.rng.chance(0.7) { row.move_wall(second, third) } else { row.move_wall(third, second) }
  row.doors += " P{first}-P{second}"
  row.divide(first, ["P{first}"])
  row.divide(second, ["P{first}", "P{second}"])
  (row, rooms)
}

test "a part is no addition, whatever became of the room beside its own" {
  set_time_limit(120s)
  var row = divided_neighbors(u64(each(0..500))).0
  expect not row.report().contains("Addition")
}

fn has_wall(text: Str, a: Int, b: Int) -> Bool {
  text.contains("The wall between P{min(a, b)} and P{max(a, b)} moved ")
}

test "an addition of any width hides neither itself nor a moved wall, wherever it opens" {
  set_time_limit(120s)
  var row = Row(u64(each(0..500)))
  rooms = row.pick_run(2)
  row.move_wall(rooms[0], rooms[1])
  host = each("P{rooms[0]}", "P{rooms[1]}", "Hall")
  row.add_room("New", 100 * row.rng.between(5, 25), [host])
  text = row.report()
  expect text.starts_with("3 departures") and text.contains("permit\n   New (")
  expect has_wall(text, rooms[0], rooms[1]) and not text.contains("no moved wall explains")
}

fn has_own_part(text: Str, room: Int) -> Bool {
  text.lines().any(line => line.starts_with("   P{room} (") and line.contains(" X{room} ("))
}

fn Row.rooms(self) -> List<Int> { List.filled_by(@drawn.size, room => room) }

// Leaves each of these rooms a few centimeters out of tolerance, all the same way, so that no wall
// moved between two of them.
fn Row.mismeasure(edit self, rooms: [Int]) {
  way = if @rng.chance(0.5) { 1 } else { -1 }
  for room in rooms { @widen(room, way * @rng.between(60, 90)) }
}

test "a part that opens only into its own room stays with it, and just the moved wall is reported" {
  set_time_limit(120s)
  var row = Row(u64(each(0..500)))
  has_moved_wall = each(false, true)
  moved = row.pick_run(2)
  if has_moved_wall { row.move_wall(moved[0], moved[1]) }

  rooms = row.rooms()
  divided = row.rng.sample(rooms, row.rng.between(1, 3))
  for room in divided {
    row.divide(room, if row.rng.chance(0.5) { ["P{room}"] } else { ["P{room}", "Hall"] })
  }

  row.mismeasure(rooms.filter(room => not divided.has(room) and not moved.has(room)))
  text = row.report()
  for room in divided { expect has_own_part(text, room) }
  expect has_wall(text, moved[0], moved[1]) == has_moved_wall
  expect text.count("The wall between") == Int(has_moved_wall)
}

test "a part that opens into both neighbors, or neither, stays with the room that it fills" {
  set_time_limit(120s)
  var row = Row(u64(each(0..300)))
  rooms = row.pick_run(2)
  row.divide(rooms[0], each<List<Text>>(["Hall"], ["P{rooms[0]}", "P{rooms[1]}"]))
  row.mismeasure(row.rooms().filter(room => room != rooms[0]))
  text = row.report()
  expect has_own_part(text, rooms[0]) and not text.contains("The wall between")
}

test "a part that opens into two rooms doesn't take the place of one that opens into just one" {
  set_time_limit(120s)
  (made, rooms) = divided_neighbors(u64(each(0..500)))
  var row = made
  text = row.report()
  expect has_own_part(text, rooms[0]) and has_own_part(text, rooms[1])
  expect has_wall(text, rooms[1], rooms[2]) and text.starts_with("2 departures")
}

test "however odd the parts and doors, no room is left divided without the walls that it needs" {
  set_time_limit(120s)
  var row = Row(u64(each(0..500)))
  for room in 0..row.drawn.size { row.widen(room, 300 * row.rng.between(-5, 3)) }
  for extra in 0..row.rng.between(1, 5) {
    hosts = row.rng.sample(row.built.keys() + ["Hall"], row.rng.between(1, 2))
    row.add_room("X{extra}", 300 * row.rng.between(2, 6), hosts)
  }

  result = inspect(row.site())
  for finding in result.findings {
    is_needy =
      finding.planned.any(room => result.site.needs_walls(room, result.pairing.built[room]))
    expect not is_needy or not finding.walls.is_empty()
  }
}

// The part X0, say, would bring this room to its planned size, with a partition of up to 0.15 m.
fn Row.would_fill(self, part: Int, room: Int) -> Bool {
  widths = ["X{part}", "P{room}"].map(name => @built.get(name) else panic("both were built"))
  -200 <= widths.sum() - @drawn[room] <= 50
}

type Neighbor = mismeasured | divided | moved_away | divided_and_moved_away | shares_moved_wall

// The plan has a door between the first two rooms. The first is divided, and its part now has the
// only door between them, and perhaps one to the hall. The second room has changed too.
fn behind_planned_door(seed: u64, neighbor: Neighbor, has_hall_door: Bool) -> (Row, List<Int>) {
  var row = Row(seed)
  rooms = row.pick_run(3)
  (first, second) = (rooms[0], rooms[1])
  across = if neighbor is :shares_moved_wall { first } else { rooms[2] }
  match neighbor {
    :mismeasured => row.mismeasure([second])
    :divided => {}
    else => if row.rng.chance(0.5) {
      row.move_wall(second, across)
    } else {
      row.move_wall(across, second)
    }
  }

  if neighbor is :divided | :divided_and_moved_away {
    row.divide(second, if row.rng.chance(0.5) { ["P{second}"] } else { ["P{second}", "Hall"] })
  }

  row.doors += " P{first}-P{second}"
  row.divide(first, if has_hall_door { ["P{second}", "Hall"] } else { ["P{second}"] })
  (row, rooms)
}

test "a planned door never takes a part from the one room that it fills" {
  set_time_limit(120s)
  neighbor = each<Neighbor>(:mismeasured, :divided, :moved_away, :divided_and_moved_away)
  (made, rooms) = behind_planned_door(u64(each(0..200)), neighbor, each(false, true))
  var row = made
  if rooms[1..].any(room => row.would_fill(rooms[0], room)) { return }

  // If the neighbor's own part would fill the room too, either could have the plan's door.
  if row.built.has("X{rooms[1]}") and row.would_fill(rooms[1], rooms[0]) { return }

  text = row.report()
  expect has_own_part(text, rooms[0]) and not has_wall(text, rooms[0], rooms[1])
  expect not text.contains("Addition") and not text.contains(" door")
}

test "a part that fills neither room goes past the plan's door only if it opens into a third" {
  set_time_limit(120s)
  has_hall_door = each(false, true)
  (made, rooms) = behind_planned_door(u64(each(0..300)), :shares_moved_wall, has_hall_door)
  var row = made
  if rooms[..2].any(room => row.would_fill(rooms[0], room)) { return }

  text = row.report()
  expect has_own_part(text, rooms[0]) == has_hall_door
  expect text.starts_with("1 departure") == has_hall_door and has_wall(text, rooms[0], rooms[1])
}

test "a part that fills both rooms, and opens into a third, keeps the plan's door" {
  set_time_limit(120s)
  (made, rooms) = behind_planned_door(u64(each(0..500)), :divided, true)
  var row = made
  if not row.would_fill(rooms[0], rooms[1]) { return }

  text = row.report()
  expect text.starts_with("2 departures") and text.count("Divided room") == 2
}

test "a door that can't be the plan's own still keeps a part from the room that it fills" {
  set_time_limit(120s)
  (made, rooms) = behind_planned_door(u64(each(0..200)), :mismeasured, each(false, true))
  var row = made
  door = " P{rooms[0]}-P{rooms[1]}"
  if each(false, true) { row.found_doors += door } else { row.doors = row.doors.trim_suffix(door) }
  expect not has_own_part(row.report(), rooms[0])
}
