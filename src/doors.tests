import ./sketches { cottage, site_of }
import ./stages

fn in_cottage(rooms: Str, doors: Str) -> List<DoorChange> {
  site = site_of(cottage(), rooms, doors)
  changes(site, stages.pair_rooms(site))
}

test "a door that was moved to another room is one added and one removed" {
  expect in_cottage("h 1.5 7.5, d 6 4, b 4 3.5, w 2 3.5", "h-d h-b d-w")
    == [:added(1, 3), :removed(2, 3)]
}

test "a porch has a new door, and moves the entrance" {
  expect in_cottage("p 2 2, h 1.5 7.5, d 6 4, b 4 3.5, w 2 3.5", "p-h h-d h-b b-w")
    == [:moved_entrance, :added(0, 1)]
}

test "the doors that come with a divided or a missing room aren't listed again" {
  expect in_cottage("h 1.5 7.5, d 6 2, e 6 2, b 4 3.5", "h-d h-e d-e h-b").is_empty()
}

test "either part of a divided room can have its door, and any other door of theirs is new" {
  rooms = "Hall 1.5 7.5, Den 3 4, e 2.9 4, Bed 4 3.5, Bath 2 3.5"
  doors = "Den-e Hall-Bed Bed-Bath"
  expect in_cottage(rooms, "{doors} {each("Hall-Den", "Hall-e")}").is_empty()
  expect in_cottage(rooms, "{doors} Hall-Den e-Bath") == [:added(2, 4)]
  expect in_cottage(rooms, doors) == [:removed(0, 1)]
}
