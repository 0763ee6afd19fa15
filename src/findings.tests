import ./sketches { cottage, site_of }
import ./stages

// Lists the cottage's departures, each as its kind and its rooms.
fn departures(rooms: Str, doors: Str = "h-d h-b b-w") -> Text {
  site = site_of(cottage(), "h 1.5 7.5, {rooms}", doors)
  found = explain(site, stages.pair_rooms(site)).filter(finding => finding.is_departure())
  summaries = found.map(finding => {
    planned = finding.planned.map(room => site.plan.layout.names[room])
    measured = finding.measured.map(room => site.survey.layout.names[room])
    "{finding.kind.name} {(planned + measured).join(" ")}"
  })

  summaries.join(", ")
}

test "rooms within tolerance aren't departures" {
  expect departures("d 6.05 3.95, b 4.02 3.5, w 1.97 3.55") == ""
}

test "a change that no neighbor makes up for is a resized room" {
  expect departures("d 6 4.051, b 4 3.5, w 2 3.5") == "resized Den d"
  expect departures("d 6 4, b 4.6 3.5, w 1.8 3.5") == "resized Bed b, resized Bath w"
}

test "rooms that are only planned or only measured get their own findings" {
  expect departures("d 6 4, b 4 3.5, new 3 5", "h-d h-b d-new") == "missing Bath, addition new"
}

test "both parts of a divided room are in its finding" {
  expect departures("d 3 4, e 2.9 4, b 4 3.5, w 2 3.5", "h-d d-e h-b b-w") == "divided Den d e"
}

test "moved walls that share a room share a finding" {
  expect departures("d 6 4, b 4.6 3.5, w 1.4 3.5") == "moved_wall Bed Bath b w"
  expect departures("d 6 4.3, b 4.6 3.2, w 1.4 3.2") == "moved_wall Den Bed Bath d b w"
}

test "a divided room can have a moved wall too" {
  expect departures("d 6 2.2, e 6 2.1, b 4 3.1, w 2 3.1", "h-d d-e h-b b-w")
    == "moved_wall Den Bed Bath d e b w"
}
