import ./plan { Plan }
import ./sketches { cottage, plan_of, site_of }

// Names what each planned room was built as, in the plan's order.
fn paired(approved: Plan, rooms: Str, doors: Str) -> Text {
  site = site_of(approved, rooms, doors)
  names = site.survey.layout.names
  pair_rooms(site).built
    .map(built => {
      if built is :missing { "none" } else { built.rooms().map(room => names[room]).join("+") }
    })
    .join(" ")
}

fn twin_bedrooms(doors: Str) -> Plan {
  plan_of("Hall 0 0 10 1.5, East 0 1.5 4 3, West 4 1.5 4 3, Bath 8 1.5 2 3", doors)
}

test "rooms are paired by size, whatever their order" {
  expect paired(cottage(), "h 7.5 1.5, w 2 3.5, b 3.5 4, d 4 6", "h-d h-b b-w") == "h d b w"
}

// With the bathroom labeled as the den, it and the bedroom come closest to the den's size.
test "a mistaken label is believed" {
  expect paired(cottage(), "h 7.5 1.5, Den 2 3.5, b 3.5 4, d 4 6", "h-d h-b b-Den")
    == "h Den+b d none"
}

test "rooms of one size are told apart by what's behind them" {
  twins = twin_bedrooms("Hall-East Hall-West West-Bath")
  expect paired(twins, "h 10 1.5, a 4 3, b 4 3, c 2 3", "h-a h-b a-c") == "h b a c"
  expect paired(twins, "h 10 1.5, a 4 3, b 4 3, c 2 3", "h-a h-b b-c") == "h a b c"
}

test "the plan's names tell lookalike rooms apart" {
  twins = twin_bedrooms("Hall-East Hall-West Hall-Bath")
  expect paired(twins, "h 10 1.5, west 4 3, east 4 3, c 2 3", "h-west h-east h-c")
    == "h east west c"
}

test "one room may have become two, however the parts are entered" {
  doors = each("h-d1 d1-d2", "h-d2 d1-d2", "h-d1 h-d2", "h-d1 w-d2")
  expect paired(cottage(), "h 1.5 7.5, d1 4 3.3, d2 4 2.6, b 4 3.5, w 2 3.5", "h-b b-w {doors}")
    == "h d1+d2 b w"
}

test "a resized room in its place is preferred to a lookalike somewhere else" {
  expect paired(cottage(), "h 1.5 7.5, new 4 6, d 4 8, b 4 3.5, w 2 3.5", "h-d h-b b-w w-new")
    == "h d b w"
}

test "a missing room isn't paired with an unrelated addition" {
  expect paired(cottage(), "h 1.5 7.5, d 4 6, b 4 3.5, new 3 5", "h-d h-b d-new") == "h d b none"
}

test "a porch in front of the entrance isn't taken for the hall" {
  expect paired(cottage(), "p 2 2, h 1.5 7.5, d 4 6, b 4 3.5, w 2 3.5", "p-h h-d h-b b-w")
    == "h d b w"
}

test "a room that no door leads to is paired by size" {
  house = plan_of("Hall 0 0 2 5, Garage 9 0 3 6", "")
  expect paired(house, "h 2 5, shed 2 2, g 3 6", "") == "h g"
}
