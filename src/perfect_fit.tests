import random { Rng }
import ./inspection { inspect }
import ./sketches { meters, plan_of, site_of }

// A house's shape. Each room is 4 m long and has its width in millimeters. Room 0 is the entrance.
data Shape { widths: List<Int>, doors: List<(Int, Int)> }

// The survey lists the rooms in any order. Only those in `labeled` have the plan's names.
fn site_for(edit rng: Rng, drawn: Shape, built: Shape, labeled: [Int] = []) -> Site {
  names = List.filled_by(built.widths.size, id => if labeled.has(id) { "P{id}" } else { "M{id}" })
  planned = List.filled_by(drawn.widths.size, id => "P{id} {id * 9} 0 {meters(drawn.widths[id])} 4")
  var measured = List.filled_by(names.size, id => "{names[id]} {meters(built.widths[id])} 4")
  rng.shuffle(edit measured[1..])
  site_of(
    plan_of(planned.join(","), drawn.doors.map(((a, b)) => "P{a}-P{b}").join(" ")),
    measured.join(","),
    built.doors.map(((a, b)) => "{names[a]}-{names[b]}").join(" "),
  )
}

fn Shape.add_room(edit self, behind: Int, width: Int) -> Int {
  @doors.push((behind, @widths.size))
  @widths.push(width)
  @widths.size - 1
}

// Adds rooms off the entrance that also lead into each other, in a ring.
fn Shape.add_ring(edit self, size: Int) {
  rooms = List.filled_by(size, _ => @add_room(0, 3000))
  for index, room in rooms { @doors.push((room, rooms[(index + 1) % size])) }
}

fn hall() -> Shape { Shape { widths: [2000], doors: [] } }

// The beam search alone accuses some of these.
test "a corridor of nearly equal flats that was built to its plan is accused of nothing" {
  set_time_limit(120s)
  var rng = random.new(u64(each(0..6))), drawn = hall()
  for _ in 0..18 {
    flat = drawn.add_room(0, 3000 + rng.below(100))
    _ = drawn.add_room(flat, 1500 + rng.below(100))
  }

  built = Shape { ..drawn, widths: drawn.widths.map(width => width + rng.between(-50, 50)) }
  expect inspect(site_for(edit rng, drawn, built)).departure_count() == 0
}

test "nor are two wings of equal bedrooms that only differ eight doors in" {
  set_time_limit(120s)
  var rng = random.new(u64(each(0..4))), drawn = hall()
  for last_width in [1000, 1500] {
    var room = drawn.add_room(0, 8000)
    for _ in 0..14 { _ = drawn.add_room(room, 3000) }
    for _ in 0..7 { room = drawn.add_room(room, 1000) }
    _ = drawn.add_room(room, last_width)
  }

  expect inspect(site_for(edit rng, drawn, drawn)).departure_count() == 0
}

// Every room has the right size and number of doors. Trying each order of them would never end.
test "two rings of three aren't a ring of six, however many other rings there are" {
  var rng = random.new(1), threes = hall()
  for _ in 0..10 { threes.add_ring(3) }

  var six = copy threes
  six.add_ring(6)
  for _ in 0..2 { threes.add_ring(3) }
  expect find(site_for(edit rng, threes, six)) is none
  expect find(site_for(edit rng, six, threes)) is none
  expect find(site_for(edit rng, six, six)) is not none
}

fn Shape.has_door(self, a: Int, b: Int) -> Bool { @doors.has((a, b)) or @doors.has((b, a)) }

// A slow model, which tries each measured room in turn for the next planned one.
fn fits_in_some_order(drawn: Shape, built: Shape, labeled: [Int], order: [Int]) -> Bool {
  planned = order.size
  if planned == drawn.widths.size { return true }

  for measured, width in built.widths {
    is_fixed = planned == 0 or labeled.has(planned)
    if order.has(measured) or (is_fixed and measured != planned) { continue }
    if (width - drawn.widths[planned]).abs() > 50 { continue }

    has_same_doors = List.filled_by(planned, other => other).all(other => {
      drawn.has_door(planned, other) == built.has_door(measured, order[other])
    })

    if has_same_doors and fits_in_some_order(drawn, built, labeled, order + [measured]) {
      return true
    }
  }

  false
}

test "a fit is found just when some order of the rooms has the plan's sizes and doors" {
  set_time_limit(120s)
  var rng = random.new(1), fitted = 0
  for _ in 0..1000 {
    count = rng.between(1, 8)
    spread = if rng.chance(0.5) { 0 } else { 3 }
    var drawn = Shape {
      widths: List.filled_by(count, _ => 3000 + 25 * rng.between(0, spread)),
      doors: [],
    }

    door_share = rng.float()
    for b in 0..count {
      for a in 0..b {
        if rng.chance(door_share) { drawn.doors.push((a, b)) }
      }
    }

    var built = copy drawn
    if rng.chance(0.5) { built.widths[rng.below(count)] += 25 * rng.between(-3, 3) }

    // Two doors trade ends, so that most often each room still has as many.
    if built.doors.size >= 2 and rng.chance(0.8) {
      rng.shuffle(edit built.doors)
      ((a, b), (c, d)) = (built.doors[0], built.doors[1])
      if a != d and c != b {
        built.doors[0] = (a, d)
        built.doors[1] = (c, b)
      }
    }

    labeled = List.filled_by(count, room => room).filter(_ => rng.chance(0.1))
    fits = fits_in_some_order(drawn, built, labeled, [])
    expect (find(site_for(edit rng, drawn, built, labeled)) is not none) == fits
    fitted += Int(fits)
  }

  expect 200 < fitted < 800
}
