import ./sketches { cottage }

test "a bearing wall is named in any case and either order, and counts once" {
  expect read_walls(cottage(), [(" bath", "BED"), ("Den", "Bath"), ("Bed", "Bath")]) == [
    BearingWall { axis: :x, before: 2, after: 3 },
    BearingWall { axis: :y, before: 1, after: 3 },
  ]
}

test "a pair with an unknown name is refused" {
  expect read_walls(cottage(), [("Attic", "Den")]) fails :unknown_room("Attic")
  expect read_walls(cottage(), [("Den", "Bed"), ("Den", "Bed+Bath")]) fails :unknown_room(
    "Bed+Bath"
  )
}

test "so is a pair that shares no wall, or names one room twice" {
  expect read_walls(cottage(), [("Bath", "Hall")]) fails NoSharedWall {
    first: "Bath",
    second: "Hall",
  }

  expect read_walls(cottage(), [("Den", "den")]) fails NoSharedWall { first: "Den", second: "den" }
}
