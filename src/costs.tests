import ./sketches { cottage, site_of }

const hall = 0
const den = 1

test "a room that's as planned costs nothing, and costs more the more it changed" {
  site =
    site_of(cottage(), "h 1.5 7.5, same 4 6.05, wider 4 6.5, widest 4 8", "h-same h-wider h-widest")
  expect of_room(site, den, :whole(1)) == 0
  expect of_room(site, den, :whole(2)) == changed_side + wholly_changed_side / 13
  expect of_room(site, den, :whole(3)) == changed_side + wholly_changed_side / 4
}

test "the front door counts as a door" {
  site = site_of(cottage(), "porch 2 2, h 1.5 7.5, d 4 6, b 4 3.5", "porch-h h-d h-b")
  expect of_room(site, hall, :whole(1)) == lost_door
  expect of_room(site, hall, :missing) == missing_room + lost_door
}

test "parts that are near each other are likelier, and parts that don't fit are ruled out" {
  site = site_of(cottage(), "h 1.5 7.5, a 4 3, near 4 3, far 4 3", "h-a h-near")
  expect of_room(site, den, :divided(1, 2)) == division
  expect of_room(site, den, :divided(1, 3)) == division + distant_parts
  expect of_room(site, den, :divided(0, 1)) is none
}
