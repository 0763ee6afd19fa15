// Makes up houses whose rooms line up in a grid, alters them in known ways, and checks that an
// inspection finds just those.
import random { Rng }
import ./inspection { inspect }
import ./layout { Name }
import ./lengths { Length, Side }
import ./plan { Axis, Drawing, Plan, Room }
import ./report
import ./site { Site }
import ./sketches { city }
import ./survey { NotedRoom, Notes, Survey }
import ./tolerances { Tolerances }

// In a `suites` or a `maze` house, most rooms are the same size, and only doors tell them apart.
type Style = varied | suites | maze

// The rooms are on a grid. `built` starts out in the plan's order.
type House {
  rng: Rng,
  columns: Int,
  drawing: Drawing,
  built: List<NotedRoom>,
  doors: List<(Int, Int)>,
}

fn grid_sizes(edit rng: Rng, count: Int, style: Style) -> List<Length> {
  List.filled_by(count, _ => {
    Length.units(
      if style is :varied { rng.between(2500, 7000) } else { 3000 + 1000 * Int(rng.chance(0.2)) }
    )
  })
}

fn House.new(seed: u64, style: Style, most_per_side: Int) -> House {
  var rng = random.new(seed)
  columns = rng.between(2, most_per_side)
  rows = rng.between(2, most_per_side)
  widths = grid_sizes(edit rng, columns, style)
  depths = grid_sizes(edit rng, rows, style)

  var rooms = List<Room>(), doors = List<(Int, Int)>()
  for row, length in depths {
    for column, width in widths {
      id = rooms.size
      x = widths[..column].sum(size => size + 0.1)
      y = depths[..row].sum(size => size + 0.1)
      rooms.push(Room { name: "P{id}", x, y, width, length })
      if id == 0 { continue }

      if style is :suites {
        doors.push((id, if rng.chance(0.5) { 0 } else { rng.below(id) }))
      } else {
        goes_west = column > 0 and (row == 0 or rng.chance(0.5))
        if goes_west { doors.push((id, id - 1)) }
        if row > 0 and (not goes_west or rng.chance(0.3)) { doors.push((id, id - columns)) }
      }
    }
  }

  built = List.filled_by(rooms.size, id => NotedRoom {
    name: "M{id}",
    length: rooms[id].length,
    width: rooms[id].width,
  })

  drawing = Drawing {
    unit: :m,
    wall_thickness: 0.1,
    entrance: "P0",
    rooms,
    doors: named(rooms.map(room => room.name), doors),
  }

  House { rng, columns, drawing, built, doors }
}

fn named(names: [Name], doors: [(Int, Int)]) -> List<(Name, Name)> {
  doors.map(((a, b)) => (names[a], names[b]))
}

fn House.add_room_behind(edit self, room: Int, length: Length, width: Length) {
  @doors.push((room, @built.size))
  @built.push(NotedRoom { name: "M{@built.size}", length, width })
}

fn House.stretch(edit self, room: Int, axis: Axis, amount: Length) {
  if axis is :x { @built[room].width += amount } else { @built[room].length += amount }
}

// Rooms are positions in `built`. The addition is behind `host`.
data Renovation { south: Int, north: Int, divided: Int, new_part: Int, host: Int, addition: Int }

// Moves a wall, divides a room and builds an addition, all in different rooms.
fn House.renovate(edit self) -> Renovation {
  count = @built.size
  south = @rng.below(count - @columns)
  north = south + @columns
  shift = Length.units(@rng.between(150, 400))
  @built[south].length += shift
  @built[north].length -= shift

  others = @rng.sample(List.filled_by(count, id => id).filter(id => id != south and id != north), 2)
  part = Length.units(@rng.between(900, 1400))
  @built[others[0]].width -= part + 0.1
  @add_room_behind(others[0], @built[others[0]].length, part)
  @add_room_behind(others[1], Length.units(@rng.between(1500, 5000)), 2.3)
  Renovation {
    south,
    north,
    divided: others[0],
    new_part: count,
    host: others[1],
    addition: count + 1,
  }
}

// Knocks the first two rooms together, after which positions in `built` are no longer the plan's.
fn House.join_first_rooms(edit self) {
  second = @built.remove(1)
  @built[0].width += second.width + 0.1
  @doors = @doors.map(((a, b)) => (max(a - 1, 0), max(b - 1, 0))).filter(((a, b)) => a != b)
}

// Measures each side with an error, and notes the rooms in any order.
fn House.measure(edit self, error: Length) -> Notes {
  var rooms = copy @built
  for edit room in rooms {
    room.length += Length.units(@rng.between(-error.units, error.units))
    room.width += Length.units(@rng.between(-error.units, error.units))
  }

  @rng.shuffle(edit rooms)
  names = @built.map(room => room.name)
  Notes { unit: :m, entrance: names[0], rooms, doors: named(names, @doors) }
}

// Labels about this share of the planned rooms with their own names.
fn House.label(edit self, share: F64) {
  for id, room in @drawing.rooms {
    if @rng.chance(share) { @built[id].name = room.name }
  }
}

fn House.site(self, notes: Notes) -> Site { Site(Plan(@drawing), Survey(notes), city) }

fn passes_as_planned(seed: u64, style: Style) -> Bool {
  var house = House(seed, style, 6)
  notes = house.measure(city.side)
  inspect(house.site(notes)).departure_count() == 0
}

// The one door that's expected is the addition's.
fn expect_renovations_found(seed: u64, style: Style, share_labeled: F64 = 0.0) {
  var house = House(seed, style, 4)
  work = house.renovate()
  if share_labeled > 0.0 { house.label(share_labeled) }
  place = house.site(house.measure(0.02))
  result = inspect(place)
  departures = result.findings.filter(finding => finding.is_departure())
  expect departures.map(finding => finding.kind) == [:addition, :divided, :moved_wall]

  // The survey's order is shuffled, so this gives a measured room's position in `built`.
  built_as = place.survey.layout.names.map(name => {
    house.built.find_where(room => room.name == name) else panic("every measured room was built")
  })

  measured = departures.map(finding => finding.measured.map(room => Int(built_as[room])).sorted())
  expect measured == [[work.addition], [work.divided, work.new_part], [work.south, work.north]]

  [:added(from, to)] = result.door_changes else panic("the doors changed by {result.door_changes}")
  expect [Int(built_as[from]), Int(built_as[to])].sorted() == [work.host, work.addition]

  // Nothing tells unlabeled twins apart, so one may be named for the other if the report says so.
  for room in [work.divided, work.south, work.north] {
    at = built_as.find(room) else panic("every room was measured")
    taken_for = result.pairing.planned_as[at] else panic("it isn't an addition")
    is_in_doubt = result.doubts.any(doubt => {
      (doubt.room == taken_for and doubt.lookalikes.has(room))
        or (doubt.room == room and doubt.lookalikes.has(taken_for))
    })

    expect taken_for == room or is_in_doubt
  }
}

test "a house that was built to its plan is accused of nothing" {
  set_time_limit(120s)
  expect passes_as_planned(u64(each(0..40)), each(Style.all))
}

test "so is one with more lookalike rooms than the search can keep track of" {
  expect passes_as_planned(u64(each(8, 68, 384)), :suites)
}

test "a moved wall, a divided room and an addition are found, and nothing else" {
  set_time_limit(120s)
  expect_renovations_found(u64(each(0..100)), each(Style.varied, Style.maze))
}

// The search isn't exact. Of the first 2,000 houses in this style, it misses 219, 1449 and 1985.
test "they're also found among many lookalike rooms off one hall" {
  expect_renovations_found(u64(each(1, 3, 4, 6, 10, 11, 18, 22, 280, 336)), :suites)
}

test "with every room labeled, they're found in just the right rooms, in any style of house" {
  set_time_limit(120s)
  expect_renovations_found(u64(each(0..40)), each(Style.all), share_labeled: 1.0)
}

test "swapping lengths and widths never changes the report" (
  seed: u64,
  style: Style,
  is_joined: Bool,
  swaps: [u8],
) {
  set_time_limit(120s)
  var house = House(seed, style, 3)
  _ = house.renovate()
  if is_joined { house.join_first_rooms() }
  notes = house.measure(0.08)
  var swapped = copy notes
  for position in swaps {
    edit room = swapped.rooms[Int(position) % notes.rooms.size]
    swap(edit room.length, edit room.width)
  }

  (a, b) = (house.site(notes), house.site(swapped))
  expect report.write(inspect(a)) == report.write(inspect(b))
}

test "the report describes each room once, however odd the measurements and tolerances" (
  seed: u64,
  style: Style,
  odd_sides: [(u8, Side)],
  odd_tolerances: Tolerances?,
  doors_kept: u8,
  is_joined: Bool,
) {
  set_time_limit(120s)
  var house = House(seed, style, 3)
  _ = house.renovate()
  if is_joined { house.join_first_rooms() }
  var notes = house.measure(0.08)
  notes.doors.truncate(doors_kept)
  for (position, side) in odd_sides { notes.rooms[Int(position) % notes.rooms.size].width = side }

  allowed = Tolerances { ..(odd_tolerances else city), unit: :m }
  place = Site(Plan(house.drawing), Survey(notes), allowed)
  result = inspect(place)
  text = report.write(result)
  for name in place.plan.layout.names + place.survey.layout.names {
    expect text.count("{name} (") == 1
  }

  for finding in result.findings {
    for wall in finding.walls {
      expect finding.planned.has(wall.before.room) and finding.planned.has(wall.after.room)
    }
  }

  // The departures are numbered in order, and the approved rooms share the block after them.
  blocks = text.split_text("\n\n").list()
  for index, finding in result.findings {
    number = if finding.is_departure() { index + 1 } else { result.departure_count() + 1 }
    block = blocks[number]
    expect block.starts_with(
      if finding.is_departure() { "{number}. {finding.kind.title}" } else { "As approved\n" }
    )
    joined = result.site.plan
    stretches =
      finding.walls.flat_map(wall => joined.stretches(wall.before.room, wall.after.room, wall.axis))
    expect block.count("The wall between")
      == stretches.size + joined.removed_walls(finding.planned).size
    for room in finding.planned.flat_map(room => joined.members[room]) {
      expect block.contains(" {place.plan.layout.names[room]} (")
    }

    for room in finding.measured {
      expect block.contains(" {place.survey.layout.names[room]} (")
    }
  }
}

test "with every room labeled, a moved wall is reported where it is, and as it moved" {
  var house = House(u64(each(0..100)), each(Style.all), 4)
  house.label(1.0)
  south = house.rng.below(house.built.size - house.columns)
  north = south + house.columns

  // Half of the walls move just far enough for their rooms to trade sizes, if those differ.
  trade = house.built[north].length - house.built[south].length
  shift = if trade.abs() > city.side and house.rng.chance(0.5) {
    trade
  } else {
    Length.units(house.rng.between(100, 2000) * if house.rng.chance(0.5) { 1 } else { -1 })
  }

  house.built[south].length += shift
  house.built[north].length -= shift
  notes = house.measure(0)
  place = house.site(notes)
  text = report.write(inspect(place))
  expect text.starts_with("1 departure from") and not text.contains("To check on site")

  distance = shift.abs().text().without_trailing_zeros()
  way = if shift > 0 { "north" } else { "south" }
  expect text.lines()[3] == "   The wall between P{south} and P{north} moved {distance} m {way}."
}

test "a house that was built to its plan passes, whichever rooms have their own names" {
  set_time_limit(120s)
  var house = House(u64(each(0..20)), each(Style.all), 6)
  house.label(each(0.1, 0.5, 1.0))
  notes = house.measure(city.side)
  expect inspect(house.site(notes)).departure_count() == 0
}

test "any room that's labeled with a planned room's name is reported as that room, with no doubt" (
  seed: u64,
  style: Style,
  odd_sides: [(u8, Side)],
  doors_kept: u8,
) {
  set_time_limit(120s)
  var house = House(seed, style, 3)
  _ = house.renovate()
  house.doors.truncate(doors_kept)

  // The labels go on rooms at random, so most of them are mistaken.
  count = house.rng.between(1, house.drawing.rooms.size)
  labeled = house.rng.sample(List.filled_by(house.built.size, id => id), count)
  planned = house.rng.sample(List.filled_by(house.drawing.rooms.size, id => id), count)
  for index, room in labeled { house.built[room].name = " p{planned[index]} " }

  var notes = house.measure(0.08)
  for (position, side) in odd_sides { notes.rooms[Int(position) % notes.rooms.size].width = side }

  place = house.site(notes)
  text = report.write(inspect(place))
  doubts = text.cut_text("To check on site").1 else ""
  for id in planned {
    expect text.count(" p{id}  (") == 1
    expect text.lines().any(line => {
      is_joined_in =
        line.cut_text(" were measured as ") is (rooms, some(_)) and rooms.contains(" P{id} (")
      (line.starts_with("   P{id} (") or is_joined_in) and line.contains(" p{id}  (")
    })

    expect not doubts.words().any(word => word.trim_suffix(".").upper_ascii() == "P{id}")
  }
}

// No claim says that a wall is found if it's beside a divided room.
test "a wall that moved in any direction is found, even beside a room that was divided either way" {
  set_time_limit(120s)
  var house = House(u64(each(0..40)), :varied, 3)
  axis = each(Axis.all)
  cut = each<Axis?>(none, :x, :y)
  house.label(1.0)
  step = if axis is :x { 1 } else { house.columns }
  firsts = List
    .filled_by(house.built.size - step, id => id)
    .filter(id => axis is :y or (id + 1) % house.columns != 0)
  first = house.rng.choice(firsts) else panic("a house has two rows and two columns")
  second = first + step

  // A shorter move could hide in the partition's allowance.
  shift = Length.units(house.rng.between(250, 500) * if house.rng.chance(0.5) { 1 } else { -1 })
  house.stretch(first, axis, shift)
  house.stretch(second, axis, -shift)
  var outlines: List<NotedRoom> = [house.built[first], house.built[second]]
  var least = shift.abs()
  if cut is some(across) {
    room = if house.rng.chance(0.5) { first } else { second }

    // A narrower part could leave a room of the planned size, and would then be an addition.
    part = Length.units(house.rng.between(500, 1000))
    whole = house.built[room]

    // Across the partition, the room is only sure to have changed by this much.
    is_gain = (room == first) == (shift > 0)
    if across == axis {
      least -= if is_gain { 0.1 } else { city.partition - 0.1 }
    }

    house.stretch(room, across, -part - 0.1)
    if across is :x {
      house.add_room_behind(room, whole.length, part)
    } else {
      house.add_room_behind(room, part, whole.width)
    }

    outlines.push(house.built[room])
  }

  place = house.site(house.measure(0))
  lines = report.write(inspect(place)).lines().map(line => copy line)
  way = match (axis, shift > 0) {
    (:x, true) => "east"
    (:x, false) => "west"
    (:y, true) => "north"
    (:y, false) => "south"
  }

  expect lines[0].starts_with("1 departure from")
  expect lines[2] == if cut is none { "1. Moved wall" } else { "1. Moved wall and divided room" }
  expect lines[3].starts_with("   The wall between P{first} and P{second} moved ")
  expect lines[3].ends_with(" m {way}.")

  // Either side of a room or a part that's nearly square could be the one that changed, and a
  // partition blurs that further. Otherwise the distance has to be exact.
  blur: Length = if cut is none { city.side } else { city.side + city.partition }
  is_nearly_square = outlines.any(room => (room.length - room.width).abs() <= blur)
  slack: Length = if is_nearly_square { blur } else { 0 }
  distances = lines[3].words().filter_map(word => Length.read(word))
  expect (distances[0] - least).abs() <= slack
  expect (distances[distances.size - 1] - shift.abs()).abs() <= slack
}

test "a copy of a room is never passed as that room without a doubt that names them both" {
  set_time_limit(120s)
  var house = House(u64(each(0..40)), each(Style.all), 3)
  house.label(1.0)
  original = house.rng.between(1, house.built.size - 1)
  twin = house.built.size
  house.built[original].name = "Old"
  house.built.push(NotedRoom { ..house.built[original], name: "New" })
  for (a, b) in copy house.doors {
    if a == original or b == original { house.doors.push((a + b - original, twin)) }
  }

  place = house.site(house.measure(0.02))
  text = report.write(inspect(place))
  expect text.ends_with(" is New or Old.\n") or text.ends_with(" is Old or New.\n")
}
