// asbuilt PLAN SURVEY TOLERANCES
import cli
import io
import json
import system
import ./bearing { BearingWall }
import ./inspection
import ./labels
import ./plan { Drawing, Plan }
import ./report
import ./site { Site }
import ./survey { Notes, Survey }
import ./tolerances { Tolerances }

// Fits measured rooms to an approved floor plan, and lists the departures from it. Exits with 0 if
// there are none, 1 if there are some, and 2 if the input can't be used.
data Options {
  plan: cli.File,        // the approved rectangles and their doors, as JSON
  survey: cli.File,      // the measured rooms and their doors, as JSON
  tolerances: cli.File,  // the city's tolerances, as JSON
}

Options is cli.Cli {
  plan as "PLAN", survey as "SURVEY", tolerances as "TOLERANCES"
}

table Exit    | code: u8 {
  as_approved | 0
  departures  | 1
  bad_input   | 2
  output_lost | 3
}

data BadInput { message: Text }

data House { site: Site, bearing_walls: List<BearingWall> }

fn load(options: Options) -> House {
  claim before Plan.new(drawing) {
    last json.decode_strict<Drawing> returned decoded and identical(decoded, drawing)
  }

  claim before bearing.read_walls(drawn, pairs) {
    (last Plan.new returned approved and approved == drawn)
      and (last json.decode_strict<Drawing> returned decoded and decoded.bearing_walls == pairs)
  }

  claim before Survey.new(notes) {
    last json.decode_strict<Notes> returned decoded and identical(decoded, notes)
  }

  claim if succeeds {
    (last Plan.new returned drawn and result.site.plan.drawn == drawn)
      and (last bearing.read_walls returned walls and result.bearing_walls == walls)
      and (last Survey.new returned found and result.site.survey == found)
      and (last json.decode_strict<Tolerances> returned decoded
        and result.site.tolerances == decoded)
  }

  (approved, bearing_walls) = {
    drawing = json.decode_strict<Drawing>(read_json(options.plan))
    drawn = Plan(drawing)
    (drawn, bearing.read_walls(drawn, drawing.bearing_walls))
  } catch e {
    fail BadInput { message: "the plan: {e}" }
  }

  measured = Survey(json.decode_strict<Notes>(read_json(options.survey))) catch e {
    fail BadInput { message: "the survey: {e}" }
  }

  allowed = json.decode_strict<Tolerances>(read_json(options.tolerances)) catch e {
    fail BadInput { message: "the tolerances: {e}" }
  }

  House { site: Site(approved, measured, allowed), bearing_walls } catch e {
    message = match e {
      labels.BadLabel(label) => "the survey: {label}"
      site.MixedUnits(units) => "{units}"
    }

    fail BadInput { message }
  }
}

// Some editors begin a file with a byte-order mark, which JSON doesn't allow.
fn read_json(file: cli.File) -> Text { io.read_text(file.path()).trim_prefix("\u{feff}") }

fn main() -> u8 {
  // Apart from a request such as --help, only a house that matches its plan exits with 0.
  claim if cli.read<Options> never failed {
    if load failed _ { result == 2 } else { inspection.inspect returned _ }
  }

  claim before inspection.inspect(house) {
    last load returned loaded and identical(loaded.site, house)
  }

  claim every inspection.inspect(_) returned outcome {
    result == 3
      or result == if inspection.matches_plan(outcome.site, outcome.pairing) { 0 } else { 1 }
  }

  // All that's printed is the report on that inspection, with the plan's bearing walls.
  claim before report.write(outcome, walls) {
    (last inspection.inspect returned inspected and identical(inspected, outcome))
      and (last load returned loaded and loaded.bearing_walls == walls)
  }

  claim after inspection.inspect(_) returned _ { report.write returned _ }
  claim every report.write(_, _) returned text { result == 3 or io.printed() == text.bytes }

  claim (result == 3) == (io.write_stdout failed _)

  options = cli.read<Options>("asbuilt") catch e { return cli.report(e) }
  house = load(options) catch e {
    return io.report(Exit.bad_input.code, "asbuilt: {system.unquoted_line(e.message)}")
  }

  outcome = inspection.inspect(house.site)
  io.write_stdout(report.write(outcome, house.bearing_walls)) catch e {
    return io.report(Exit.output_lost.code, "asbuilt: the report is incomplete: {e}")
  }

  if outcome.departure_count() == 0 { Exit.as_approved.code } else { Exit.departures.code }
}
