// These tests run the real main on a simulated machine.
import server/scenarios { CommandResult, read_file, run_command, write_file }

const plan_json: Str = embed "../example/plan.json"
const survey_json: Str = embed "../example/survey.json"
const tolerances_json: Str = embed "../example/tolerances.json"
const example_report: Str = embed "../example/report.txt"

fn with_example(scene: fn()) {
  scenarios.run(
    main,
    autostart: false,
    files: [("plan", plan_json), ("survey", survey_json), ("tolerances", tolerances_json)],
    scene,
  )
}

fn edit_file(name: Str, from: Str, to: Str) {
  text = read_file(name) else panic("the example has that file")
  write_file(name, text.replace(from, to))
}

fn run() -> CommandResult { run_command("plan survey tolerances") }

test "the example has departures" with scenarios {
  with_example(() => {
    expect run() == CommandResult { exit_code: 1, stdout: example_report }
  })
}

test "a looser tolerance lets the moved wall pass" with scenarios {
  with_example(() => {
    edit_file("tolerances", "0.05", "0.6")
    expect run().stdout.starts_with("3 departures") and not run().stdout.contains("Moved wall")
  })
}

test "a house with no departures exits with 0" with scenarios {
  with_example(() => {
    common = `"unit":"m","entrance":"Hut","doors":[],"rooms":[{"name":"Hut","width":3,"length":4`
    write_file("plan", "\{" + common + `,"x":0,"y":0}],"wall_thickness":0}`)
    write_file("survey", "\u{feff}\{" + common + "}]}")
    expect run().exit_code == 0
  })
}

table Mistake | file: Str    | from: Str       | to: Str | message: Str {
  overlap     | "plan"       | "5.1"           | "4"     | `the plan: "Hall" and "Living room" overlap`
  stray_door  | "survey"     | `"R4"]`         | `"R9"]` | `the survey: no room is named "R9"`
  same_name   | "survey"     | "R8"            | "r7"    | `the survey: two rooms are named "r7"`
  no_side     | "tolerances" | `"side": 0.05,` | ""      | `the tolerances: "side": is needed`
}

test "a mistake in a file exits with 2, and says what it is" with scenarios {
  mistake = each(Mistake.all)
  with_example(() => {
    edit_file(mistake.file, mistake.from, mistake.to)
    expect run() == CommandResult { exit_code: 2, stderr: "asbuilt: {mistake.message}\n" }
  })
}

test "mixed units and missing files are refused" with scenarios {
  with_example(() => {
    edit_file("survey", `"m"`, `"ft"`)
    expect run().exit_code == 2 and run().stderr.contains("m in the plan, ft in the survey")
    expect run_command("x survey tolerances") == CommandResult {
      exit_code: 2,
      stderr: "asbuilt: the plan: \"x\": no such file or folder\n",
    }
  })
}

type Input = plan | survey | tolerances

test "a damaged file gives a report or a refusal" (input: Input, position: u16, new_byte: u8?)
    with scenarios {
  with_example(() => {
    var bytes = (read_file(input.name) else panic("the example has that file")).into_bytes()
    index = Int(position) % bytes.size
    if new_byte is some(byte) { bytes[index] = byte } else { bytes.truncate(index) }
    write_file(input.name, bytes)

    result = run()
    expect result.exit_code == if result.stdout.is_empty() { 2 } else { 1 }
  })
}
