// Short ways to write a house in a test. The first room is the entrance, and doors are "a-b a-c".
import ./bearing
import ./inspection { inspect }
import ./layout { Name }
import ./lengths { Length }
import ./plan { Drawing, Plan, Room }
import ./report
import ./site { Site }
import ./survey { NotedRoom, Notes, Survey }
import ./tolerances { Tolerances }

pub const city = Tolerances { unit: :m, side: 0.05, gain_against_loss: 0.1, partition: 0.15 }

// Each room is "name x y width length", and commas separate them.
pub fn plan_of(rooms: Str, doors: Str) -> Plan {
  drawn = rooms.split(',').map(room => {
    [name, x, y, width, length] = room.words().list() else panic("a planned room has five words")
    Room { name, x: number(x), y: number(y), width: number(width), length: number(length) }
  })

  Plan(Drawing {
    unit: :m,
    wall_thickness: 0.1,
    entrance: drawn[0].name,
    rooms: drawn,
    doors: pairs_of(doors),
  })
}

// Each measured room is "name length width". An underscore in a label stands for a space.
pub fn site_of(approved: Plan, rooms: Str, doors: Str) -> Site {
  noted = rooms.split(',').map(room => {
    [name, length, width] = room.words().list() else panic("a measured room has three words")
    NotedRoom { name: name.replace("_", " "), length: number(length), width: number(width) }
  })

  notes = Notes { unit: :m, entrance: noted[0].name, rooms: noted, doors: pairs_of(doors) }
  Site(approved, Survey(notes), city)
}

// Bearing walls are written as doors are.
pub fn report_on(approved: Plan, rooms: Str, doors: Str, bearing_walls: Str = "") -> Text {
  site = site_of(approved, rooms, doors)
  report.write(inspect(site), bearing.read_walls(approved, pairs_of(bearing_walls)))
}

pub fn meters(millimeters: Int) -> Text { Length.units(millimeters).text() }

fn number(word: Str) -> Length { Length.read(word) else panic("a sketch has a bad number") }

fn pairs_of(text: Str) -> List<(Name, Name)> {
  var pairs = List<(Name, Name)>()
  for pair in text.words() {
    (from, some(to)) = pair.cut('-') else panic("a pair has two rooms")
    pairs.push((from.replace("_", " "), to.replace("_", " ")))
  }

  pairs
}

//   +------+-----+------+
//   |      | Bed | Bath |
//   | Hall +-----+------+
//   |      | Den        |
//   +------+------------+
pub fn cottage() -> Plan {
  plan_of(
    "Hall 0 0 1.5 7.5, Den 1.5 0 6 4, Bed 1.5 4 4 3.5, Bath 5.5 4 2 3.5",
    "Hall-Den Hall-Bed Bed-Bath",
  )
}

//             +--------+
//             | Pantry |
//   +---------+--------+--------+
//   | Kitchen | Dining | Living |
//   +---------+--------+--------+
//   | Hall                      |
//   +---------------------------+
pub fn bungalow() -> Plan {
  plan_of(
    "Hall 0 0 11.3 1.2, Kitchen 0 1.3 3 4, Dining 3.1 1.3 3.6 4, Living 6.8 1.3 4.5 4, "
      + "Pantry 3.1 5.4 2 1.5",
    bungalow_doors,
  )
}

pub const bungalow_doors = "Hall-Kitchen Hall-Dining Hall-Living Kitchen-Dining Dining-Pantry"

// Reports on the bungalow, given its three rooms in a row and any new ones. The hall and the pantry
// are as planned, and unless a test says otherwise, the two walls within the row are bearing.
pub fn with_row(
  row: Str,
  doors: Str = bungalow_doors,
  bearing_walls: Str = "Kitchen-Dining Dining-Living",
) -> Text {
  report_on(bungalow(), "Hall 11.3 1.2, {row}, Pantry 2 1.5", doors, bearing_walls)
}

// Reports on a flat whose study and bedroom are side by side off a hall.
pub fn on_flat(rooms: Str, doors: Str = "Hall-Study Hall-Bedroom") -> Text {
  flat =
    plan_of("Hall 0 0 6.7 1.2, Study 0 1.3 3 4, Bedroom 3.1 1.3 3.6 4", "Hall-Study Hall-Bedroom")
  report_on(flat, rooms, doors)
}
