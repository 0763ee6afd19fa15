import ./sketches { city }

fn den() -> Outline { Outline { x: 0, y: 0, width: 5, length: 4 } }

// Leaves out the ways that need moved walls.
fn as_parts(a: Sides, b: Sides) -> Overlay? {
  simplest(divided_overlays(den(), a, b, city).filter(overlay => not overlay.needs_walls), city)
}

test "a side may be off by the tolerance, and no more" {
  expect has_planned_size(den(), Sides(3.95, 5.05), city)
  expect not has_planned_size(den(), Sides(3.949, 5), city)
  expect not has_planned_size(den(), Sides(4, 5.051), city)
}

test "one changed side is a simpler story than two, even if the short side became the long one" {
  expect simplest(whole_overlays(den(), Sides(5, 5.5)), city)
    == Overlay { x: Change.exactly(0), y: Change.exactly(1.5) }
}

test "two parts fill a room either way, with a partition of any allowed thickness" {
  expect as_parts(Sides(3, 4), Sides(each(2.0, 1.9, 1.85), 4))?.distance() == 0
  expect as_parts(Sides(5, 2.5), Sides(5, 1.4))?.distance() == 0
}

test "without moved walls, a divided room may have changed on one side, but not on both" {
  expect as_parts(Sides(3, 4), Sides(2.4, 4))?.x == Change { least: 0.4, most: 0.55 }
  expect as_parts(Sides(3, 3.5), Sides(1.9, 3.52))?.y == Change.exactly(-0.5)
  expect as_parts(Sides(3, 3.5), Sides(2.4, 3.5)) is none
}

test "rooms with no side in common aren't parts of one" {
  expect as_parts(Sides(3, 4), Sides(1.9, 3.899)) is none
}

test "an addition isn't a part of the room in front of it" {
  expect as_parts(Sides(5, 4), Sides(5, 1)) is none
  expect as_parts(Sides(4.5, 4), Sides(3, 4)) is none
}
