// These tests run the real main on a simulated machine.
import server/scenarios { CommandResult, read_file, run_command, write_file }

const plan_json: Str = embed "../example/plan.json"
const survey_json: Str = embed "../example/survey.json"
const tolerances_json: Str = embed "../example/tolerances.json"
const example_report: Str = embed "../example/report.txt"

fn with_example(scene: fn()) {
  scenarios.run(
    main,
    autostart: false,
    files: [("plan", plan_json), ("survey", survey_json), ("tolerances", tolerances_json)],
    scene,
  )
}

fn edit_file(name: Str, from: Str, to: Str) {
  text = read_file(name) else panic("the example has that file")
  write_file(name, text.replace(from, to))
}

fn run() -> CommandResult { run_command("plan survey tolerances") }

test "the example has departures" with scenarios {
  with_example(() => {
    expect run() == CommandResult { exit_code: 1, stdout: example_report }
  })
}

test "a looser tolerance lets the moved wall pass" with scenarios {
  with_example(() => {
    edit_file("tolerances", "0.05", "0.6")
    expect run().stdout.starts_with("3 departures") and not run().stdout.contains("Moved wall")
  })
}

test "a house with no departures exits with 0" with scenarios {
  with_example(() => {
    common = `"unit":"m","entrance":"Hut","doors":[],"rooms":[{"name":"Hut","width":3,"length":4`
    write_file("plan", "\{" + common + `,"x":0,"y":0}],"wall_thickness":0}`)
    write_file("survey", "\u{feff}\{" + common + "}]}")
    expect run().exit_code == 0
  })
}

table Mistake | file: Str    | from: Str       | to: Str             | message: Str {
  overlap     | "plan"       | "5.1"           | "4"                 | `the plan: "Hall" and "Living room" overlap`
  stray_door  | "survey"     | `"R4"]`         | `"R9"]`             | `the survey: no room is named "R9"`
  same_name   | "survey"     | "R8"            | "r7"                | `the survey: two rooms are named "r7"`
  far_apart   | "survey"     | "R8"            | "Kitchen + Bedroom" | `the survey: shared walls don't connect the rooms of "Kitchen + Bedroom"`
  named_twice | "survey"     | "R8"            | "Study + study"     | `the survey: "Study + study" names "Study" twice`
  no_side     | "tolerances" | `"side": 0.05,` | ""                  | `the tolerances: "side": is needed`
}

test "a mistake in a file exits with 2, and says what it is" with scenarios {
  mistake = each(Mistake.all)
  with_example(() => {
    edit_file(mistake.file, mistake.from, mistake.to)
    expect run() == CommandResult { exit_code: 2, stderr: "asbuilt: {mistake.message}\n" }
  })
}

fn list_bearing_walls(pairs: Str) {
  edit_file("plan", `"doors"`, "\"bearing_walls\": [{pairs}], \"doors\"")
}

test "a plan that lists no bearing walls, or just untouched ones, gets the same report"
    with scenarios {
  pairs = each("", `["Study", "Bathroom"], ["Hall", "Kitchen"]`)
  with_example(() => {
    list_bearing_walls(pairs)
    expect run() == CommandResult { exit_code: 1, stdout: example_report }
  })
}

test "the example's moved wall is marked if it's a bearing wall" with scenarios {
  marked = example_report
    .replace("Moved wall", "Moved wall (structural)")
    .replace("The wall", "The bearing wall")
  with_example(() => {
    list_bearing_walls(`["Kitchen", "Living room"]`)
    expect run() == CommandResult { exit_code: 1, stdout: marked }
  })
}

test "a bearing wall that can't be in the plan exits with 2, and is quoted" with scenarios {
  (pair, message) = each(
    (`["Hall", "Attic"]`, `no room is named "Attic"`),
    (`["Study", "Kitchen"]`, `"Study" and "Kitchen" are in bearing_walls, but don't share a wall`),
  )
  with_example(() => {
    list_bearing_walls(pair)
    expect run() == CommandResult { exit_code: 2, stderr: "asbuilt: the plan: {message}\n" }
  })
}

test "mixed units and missing files are refused" with scenarios {
  with_example(() => {
    edit_file("survey", `"m"`, `"ft"`)
    expect run().exit_code == 2 and run().stderr.contains("m in the plan, ft in the survey")
    expect run_command("x survey tolerances") == CommandResult {
      exit_code: 2,
      stderr: "asbuilt: the plan: \"x\": no such file or folder\n",
    }
  })
}

test "a command line that lacks a file exits with 2, and says what it needs" with scenarios {
  with_example(() => {
    expect run_command("plan survey") == CommandResult {
      exit_code: 2,
      stderr: "asbuilt: too few arguments for PLAN SURVEY TOLERANCES: expected 3 (see --help)\n",
    }
  })
}

const plan_in_feet = """
  \{"unit": "ft", "wall_thickness": 0.5, "entrance": "Living", "doors": [["Living", "Bedroom"]],
   "rooms": [\{"name": "Living", "x": 0, "y": 0, "width": 16, "length": 12},
             \{"name": "Bedroom", "x": 16.5, "y": 0, "width": 11, "length": 12}]}
  """

const survey_in_feet = """
  \{"unit": "ft", "entrance": "Porch", "doors": [["Porch", "Living"], ["Living", "Bedroom"]],
   "rooms": [\{"name": "Porch", "length": 5, "width": 7},
             \{"name": "Living", "length": 12, "width": 17.5},
             \{"name": "Bedroom", "length": 9.25, "width": 12}]}
  """

fn with_house_in_feet(scene: fn()) {
  with_example(() => {
    write_file("plan", plan_in_feet)
    write_file("survey", survey_in_feet)
    write_file("tolerances", `{"unit":"ft","side":0.25,"gain_against_loss":0.25,"partition":0.5}`)
    scene()
  })
}

test "a house that was measured in feet is reported in feet" with scenarios {
  expected = """
    4 departures from the approved plan, allowing 0.25 ft on each side.

    1. Addition without a permit
       Porch (5 x 7 ft) isn't in the plan.

    2. Moved wall
       The wall between Living and Bedroom moved 1.5 to 1.75 ft east.
       Living (12 x 16 ft) was measured as Living (12 x 17.5 ft).
       Bedroom (11 x 12 ft) was measured as Bedroom (9.25 x 12 ft).

    3. Moved entrance
       It opens into Porch, and not into the plan's Living.

    4. New door
       The door between Porch and Living isn't in the plan.

    """
  with_house_in_feet(() => {
    expect run() == CommandResult { exit_code: 1, stdout: expected }
  })
}

test "tolerances in inches are refused for it" with scenarios {
  units = "ft in the plan, ft in the survey and inch in the tolerances"
  with_house_in_feet(() => {
    edit_file("tolerances", `"ft"`, `"inch"`)
    expect run() == CommandResult {
      exit_code: 2,
      stderr: "asbuilt: the files must use one unit, but it's {units}\n",
    }
  })
}

type Input = plan | survey | tolerances

test "a damaged file gives a report or a refusal" (input: Input, position: u16, new_byte: u8?)
    with scenarios {
  with_example(() => {
    var bytes = (read_file(input.name) else panic("the example has that file")).into_bytes()
    index = Int(position) % bytes.size
    if new_byte is some(byte) { bytes[index] = byte } else { bytes.truncate(index) }
    write_file(input.name, bytes)

    result = run()
    expect result.exit_code == if result.stdout.is_empty() { 2 } else { 1 }
  })
}

// A row of four rooms, with their widths. All are 4 m long, and the first is the plan's entrance.
const row: List<(Text, Text)> = [("A", "2"), ("B", "3"), ("C", "5"), ("D", "6")]
const row_doors: List<(Text, Text)> = [("A", "B"), ("B", "C"), ("B", "D")]

fn house_json(entrance: Str, rooms: [Text], doors: [(Text, Text)], rest: Str = "") -> Text {
  pairs = doors.map(((a, b)) => "[\"{a}\", \"{b}\"]").join(",")
  fields = "\"entrance\": \"{entrance}\", \"rooms\": [{rooms.join(",")}], \"doors\": [{pairs}]"
  "\{\"unit\": \"m\", {fields}{rest}}"
}

fn room_json(name: Str, width: Str, rest: Str = "") -> Text {
  "\{\"name\": \"{name}\", \"width\": {width}, \"length\": 4{rest}}"
}

fn run_on_row(entrance: Str, rooms: [(Text, Text)], doors: [(Text, Text)]) -> CommandResult {
  drawn = List.filled_by(row.size, id => {
    room_json(row[id].0, row[id].1, ", \"x\": {[0, 2, 5, 10][id]}, \"y\": 0")
  })

  write_file("plan", house_json("A", drawn, row_doors, ", \"wall_thickness\": 0"))
  write_file(
    "survey",
    house_json(entrance, rooms.map(((name, width)) => room_json(name, width)), doors),
  )
  run()
}

test "every choice of doors and entrance gives just its changes, and only the plan's exits with 0"
    with scenarios {
  set_time_limit(120s)
  entrance = each("A", "B", "C", "D")
  with_example(() => {
    pairs: List<(Text, Text)> = [
      ("A", "B"),
      ("A", "C"),
      ("A", "D"),
      ("B", "C"),
      ("B", "D"),
      ("C", "D"),
    ]
    for chosen in 0..64 {
      var doors = List<(Text, Text)>(), added = List<Text>(), removed = List<Text>()
      for bit, (a, b) in pairs {
        is_built = ((chosen >> bit) & 1) == 1
        is_drawn = row_doors.has((a, b))
        if is_built { doors += [(b, a), (a, b)] }  // It's noted from both sides.
        if is_built and not is_drawn {
          added.push("New door\n   The door between {a} and {b} isn't in the plan.")
        } else if is_drawn and not is_built {
          removed.push("Missing door\n   The plan's door between {a} and {b} wasn't found.")
        }
      }

      var changes = added + removed
      if entrance != "A" {
        changes.insert(0, "Moved entrance\n   It opens into {entrance}, and not into the plan's A.")
      }

      result = run_on_row(entrance, row, doors)
      blocks = result.stdout.split_text("\n\n").list()
      expect result.exit_code == if changes.is_empty() { 0 } else { 1 }
      expect blocks[0].starts_with(if changes.is_empty() { "No " } else { "{changes.size} " })
      expect blocks.size == changes.size + 2
      for index, change in changes { expect blocks[index + 1] == "{index + 1}. {change}" }
    }
  })
}

// Each room is "name width".
table Alteration | rooms: Str                     | heading: Str {
  at_tolerance   | "A 2.05, B 2.95, C 5, D 6"     | "As approved"
  past_tolerance | "A 2, B 3, C 5, D 6.051"       | "1. Resized room"
  shed           | "A 2, B 3, C 5, D 6, Shed 0.1" | "1. Addition without a permit"
  partition      | "A 2, B 3, C 5, D 3, E 2.9"    | "1. Divided room"
  moved_wall     | "A 2.051, B 2.949, C 5, D 6"   | "1. Moved wall"
  demolition     | "A 2, B 3, C 5"                | "1. Missing room"
}

test "any one departure in the rooms is enough to exit with 1" with scenarios {
  alteration = each(Alteration.all)
  with_example(() => {
    var rooms = List<(Text, Text)>()
    for room in alteration.rooms.split(',') {
      [name, width] = room.words().list() else panic("a room has two words")
      rooms.push((name, width))
    }

    doors = row_doors.filter(door => rooms.any(room => room.0 == door.1))
    result = run_on_row("A", rooms, doors)
    passes = alteration is :at_tolerance
    expect result.exit_code == if passes { 0 } else { 1 }
    expect result.stdout.starts_with(if passes { "No departures " } else { "1 departure " })
    expect result.stdout.lines()[2] == alteration.heading
  })
}
