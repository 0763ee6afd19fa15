test "a door works both ways, and counts once however it's spelled" {
  layout = Layout(["Hall", "Den", "Shed"], "hall", [("Den", "Hall"), ("HALL", "den ")])
  expect layout.doors() == [(0, 1)]
  expect layout.has_door(0, 1) and layout.has_door(1, 0) and not layout.has_door(0, 2)
}

test "the walk starts at the entrance, goes deep first and ends with unreachable rooms" {
  doors: List<(Name, Name)> = [("Hall", "Den"), ("Hall", "Bed"), ("Bed", "Bath")]
  layout = Layout(["Shed", "Bed", "Den", "Hall", "Bath"], "Hall", doors)
  expect layout.walk().map(room => layout.names[room]).join(" ") == "Hall Bed Bath Den Shed"
}

test "names that don't add up are refused" {
  expect Layout(["Den", "den"], "Den", []) fails :repeated_name("den")
  expect Layout([], "Hall", []) fails :unknown_room("Hall")
  expect Layout(["Den"], "Den", [("Den", "Loft")]) fails :unknown_room("Loft")
  expect Layout(["Den"], "Den", [("Den", "Den")]) fails :door_to_itself("Den")
}

test "a name can't be blank or forge a line of the report" {
  expect not is_name(each("", " ", "Den\nNo departures."))
  expect is_name("Salle à manger")
}

test "a room's distance from a landmark is the fewest doors between them" {
  doors: List<(Name, Name)> = [("Hall", "Den"), ("Hall", "Bed"), ("Den", "Bed"), ("Bed", "Bath")]
  layout = Layout(["Hall", "Den", "Bed", "Bath", "Shed"], "Hall", doors)
  expect layout.doors_away([0, 3]) == [[0, 2], [1, 2], [1, 1], [2, 0], [none, none]]
}
