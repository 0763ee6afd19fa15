// Which rooms can be the parts of one, whose part a room is, and when it's an addition.
import ./sketches { bungalow, bungalow_doors, on_flat, plan_of, report_on, with_row }

// The study grew by 0.5 m, and then had a closet cut from it.
test "a closet of any width is a part of a room that grew by a moved wall" {
  doors = "Hall-Study Hall-Bedroom Study-Closet"
  parts =
    each("Study 2.59 4, Closet 0.81 4", "Study 2.7 4, Closet 0.7 4", "Study 3.1 4, Closet 0.3 4")
  expect on_flat("Hall 6.7 1.2, {parts}, Bedroom 3.1 4", doors).starts_with("""
    1 departure from the approved plan, allowing 0.05 m on each side.

    1. Moved wall and divided room
       The wall between Study and Bedroom moved 0.4 to 0.5 m east.
    """)
}

test "and it isn't taken for a part of the neighbor that shrank" {
  doors = "Hall-Study Hall-Bedroom Study-Closet"
  expect on_flat("Hall 6.7 1.2, Study 3.3 4, Closet 0.7 4, Bedroom 2.5 4", doors)
    .contains("Study (3 x 4 m) was measured as Study (3.3 x 4 m) and Closet (0.7 x 4 m).")
}

test "with no such wall, two rooms aren't the parts of one if either comes closer to the plan alone" {
  doors = "Hall-Study Hall-Bedroom Study-Closet"
  bedroom = each("Bedroom 3.6 4", "Bedroom 2.8 4", "Bedroom 3.9 4")
  expect on_flat("Hall 6.7 1.2, Study 2.7 4, Closet 0.7 4, {bedroom}", doors)
    .contains("1. Addition without a permit\n   Closet (")
}

test "a divided room may have changed on both sides, if moved walls explain both" {
  corner = plan_of("Den 0 0 4 5, North 0 5.1 4 3, East 4.1 0 3 5", "Den-North Den-East")
  rooms = "Den 2.5 5.4, Nook 1.9 5.4, North 4 2.6"
  doors = "Den-North Den-East Den-Nook"
  expect report_on(corner, "{rooms}, East 2.5 5", doors).lines()[2]
    == "1. Moved wall and divided room"
  expect report_on(corner, "{rooms}, East 3 5", doors).lines()[2] == "1. Addition without a permit"
}

test "a room keeps its part when its neighbor's part would have fitted it too" {
  row = "Kitchen 1.8 4, Dining 3.3 4, Living 3.6 4, Larder 1.1 4, Den 1.1 4"
  doors = bungalow_doors.replace("Kitchen-Dining", "")
  expect with_row(row, "{doors} Kitchen-Larder Den-Kitchen Den-Dining") == """
    2 departures from the approved plan, allowing 0.05 m on each side.

    1. Divided room
       Kitchen (3 x 4 m) was measured as Kitchen (1.8 x 4 m) and Larder (1.1 x 4 m).

    2. Moved wall and divided room (structural)
       The bearing wall between Dining and Living moved 0.8 to 0.9 m east.
       Dining (3.6 x 4 m) was measured as Dining (3.3 x 4 m) and Den (1.1 x 4 m).
       Living (4 x 4.5 m) was measured as Living (3.6 x 4 m).

    As approved
       Hall (1.2 x 11.3 m) was measured as Hall (1.2 x 11.3 m).
       Pantry (1.5 x 2 m) was measured as Pantry (1.5 x 2 m).

    """
}

test "a porch behind a room that lost to its neighbor is an addition" {
  row = "Kitchen 3 4, Dining 5.1 4, Living 3 4, Porch 1.6 4"
  expect with_row(row, "{bungalow_doors} Living-Porch") == """
    3 departures from the approved plan, allowing 0.05 m on each side.

    1. Addition without a permit
       Porch (1.6 x 4 m) isn't in the plan.

    2. Moved wall (structural)
       The bearing wall between Dining and Living moved 1.5 m east.
       Dining (3.6 x 4 m) was measured as Dining (4 x 5.1 m).
       Living (4 x 4.5 m) was measured as Living (3 x 4 m).

    3. New door
       The door between Living and Porch isn't in the plan.

    As approved
       Hall (1.2 x 11.3 m) was measured as Hall (1.2 x 11.3 m).
       Kitchen (3 x 4 m) was measured as Kitchen (3 x 4 m).
       Pantry (1.5 x 2 m) was measured as Pantry (1.5 x 2 m).

    """
}

test "so is one that would give that room its planned size, or nearly" {
  row = "Kitchen 3 4, Dining 5.1 4, Living 3 4, Porch {each("1.2", "1.3", "1.4", "1.5")} 4"
  text = with_row(row, "{bungalow_doors} Living-Porch")
  expect text.contains("1. Addition without a permit\n   Porch (")
  expect text.contains("The bearing wall between Dining and Living moved 1.5 m east.")
}

test "even if the neighbor that gained was divided" {
  row = "Kitchen 3 4, Dining 3.3 4, Den 1.7 4, Living 3 4, Porch 1.4 4"
  text = with_row(row, "{bungalow_doors} Living-Porch Dining-Den")
  expect text.starts_with("3 departures") and text.contains("permit\n   Porch (")
  expect text.contains("The bearing wall between Dining and Living moved 1.4 to 1.5 m east.")
}

test "it's still a part if that explains every side too, or if the addition doesn't" {
  row = each("Kitchen 1.5 4, Dining 5.1 4", "Kitchen 3 4, Dining 5.1 4.2")
  expect with_row("{row}, Living 3 4, Porch 1.4 4", "{bungalow_doors} Living-Porch")
    .contains("Living (4 x 4.5 m) was measured as Living (3 x 4 m) and Porch (1.4 x 4 m).")
}

test "a part belongs to the room that it opens into, though its neighbor is 6 cm off" {
  row = "Kitchen 3 4, Dining 3.54 4, Living 2.4 4, Den 2 4"
  expect with_row(row, "{bungalow_doors} Den-Living Den-Hall") == """
    2 departures from the approved plan, allowing 0.05 m on each side.

    1. Divided room
       Living (4 x 4.5 m) was measured as Living (2.4 x 4 m) and Den (2 x 4 m).

    2. Resized room (structural)
       The bearing wall between Kitchen and Dining may be affected: Dining is 0.06 m shorter in the side that runs up to it.
       The bearing wall between Dining and Living may be affected: Dining is 0.06 m shorter in the side that runs up to it.
       Dining (3.6 x 4 m) was measured as Dining (3.54 x 4 m).
         Its 3.6 m side is 0.06 m shorter, and no moved wall explains that.

    As approved
       Hall (1.2 x 11.3 m) was measured as Hall (1.2 x 11.3 m).
       Kitchen (3 x 4 m) was measured as Kitchen (3 x 4 m).
       Pantry (1.5 x 2 m) was measured as Pantry (1.5 x 2 m).

    """
}

test "one that opens into neither belongs to the room that it gives its planned size" {
  row = "Kitchen 3 4, Dining 3.7 4, Living 2.4 4, Den 2 4"
  expect with_row(row, "{bungalow_doors} Den-Hall") == """
    2 departures from the approved plan, allowing 0.05 m on each side.

    1. Divided room
       Living (4 x 4.5 m) was measured as Living (2.4 x 4 m) and Den (2 x 4 m).

    2. Resized room (structural)
       The bearing wall between Kitchen and Dining may be affected: Dining is 0.1 m longer in the side that runs up to it.
       The bearing wall between Dining and Living may be affected: Dining is 0.1 m longer in the side that runs up to it.
       Dining (3.6 x 4 m) was measured as Dining (3.7 x 4 m).
         Its 3.6 m side is 0.1 m longer, and no moved wall explains that.

    As approved
       Hall (1.2 x 11.3 m) was measured as Hall (1.2 x 11.3 m).
       Kitchen (3 x 4 m) was measured as Kitchen (3 x 4 m).
       Pantry (1.5 x 2 m) was measured as Pantry (1.5 x 2 m).

    """
}

test "two divided rooms keep their own parts, though each other's would fit better" {
  row = "Kitchen 1.8 4, Dining 2 4, Living 4.5 4, Larder 1.5 4, Nook 1.1 4"
  expect with_row(row, "{bungalow_doors} Kitchen-Larder Dining-Nook") == """
    1 departure from the approved plan, allowing 0.05 m on each side.

    1. Moved wall and divided room (structural)
       The bearing wall between Kitchen and Dining moved 0.3 to 0.35 m east.
       Kitchen (3 x 4 m) was measured as Kitchen (1.8 x 4 m) and Larder (1.5 x 4 m).
       Dining (3.6 x 4 m) was measured as Dining (2 x 4 m) and Nook (1.1 x 4 m).

    As approved
       Hall (1.2 x 11.3 m) was measured as Hall (1.2 x 11.3 m).
       Living (4 x 4.5 m) was measured as Living (4 x 4.5 m).
       Pantry (1.5 x 2 m) was measured as Pantry (1.5 x 2 m).

    """
}

test "the size decides for a room that opens into both, and a door to just one outranks it" {
  row = "Kitchen 3 4, Dining 3.54 4, Living 2.4 4, Den 2 4"
  expect with_row(row, "{bungalow_doors} Den-Living Den-Dining").contains("(2.4 x 4 m) and Den (")
  expect with_row(row, "{bungalow_doors} Den-Hall Den-Dining").contains("(3.54 x 4 m) and Den (")
}

test "a room that opens into one that has a part already is an addition, and not its neighbor's" {
  row = "Kitchen 1.8 4, Dining 2 4, Living 4.5 4, Larder 1.1 4, Nook 1.5 4"
  text = with_row(row, "{bungalow_doors} Kitchen-Larder Kitchen-Nook")
  expect text.contains("permit\n   Nook (") and text.contains("(1.8 x 4 m) and Larder (")
}

test "a porch that would hide a moved wall isn't given to another room instead" {
  row = "Kitchen 1.3 4, Dining 5.1 4, Living 3 4, Porch 1.6 4"
  text = with_row(row, "{bungalow_doors} Living-Porch")
  expect text.contains("permit\n   Porch (") and text.contains("Living moved 1.5 m east.")
}

test "a part that's pushed out by a room's own goes to the other room that it opens into" {
  row = "Kitchen 1.6 4, Dining 3.5 4, Living 3.3 4, Larder 1.3 4, Den 1.2 4"
  doors = bungalow_doors.replace("Kitchen-Dining", "")
  text = with_row(row, "{doors} Kitchen-Larder Den-Kitchen Den-Dining")
  expect text.contains("(1.6 x 4 m) and Larder (") and text.contains("(3.5 x 4 m) and Den (")
}

test "without labels, it's the parts that trade back, and not the rooms that they were cut from" {
  row = "k 1.2 4, d 3 4, l 4.5 4, larder 0.8 4, nook 1.4 4"
  text = with_row(row, "Hall-k Hall-d Hall-l k-d d-Pantry k-larder d-nook")
  expect text.starts_with("1 departure") and text.contains("k (1.2 x 4 m) and larder (")
}

// The plan's door between Kitchen and Dining isn't among these.
const other_doors = "Hall-Kitchen Hall-Dining Hall-Living Dining-Pantry"

test "the plan's door doesn't make an addition of the part that it now leads into" {
  row = "Kitchen 1.8 4, Dining 2 4, Living 4.5 4, Larder 1.1 4, Den 1.5 4"
  doors = "{other_doors} Kitchen-Larder Kitchen-Den {each("Hall-Den", "")}"
  expect with_row(row, doors) == """
    2 departures from the approved plan, allowing 0.05 m on each side.

    1. Divided room
       Kitchen (3 x 4 m) was measured as Kitchen (1.8 x 4 m) and Larder (1.1 x 4 m).

    2. Divided room
       Dining (3.6 x 4 m) was measured as Dining (2 x 4 m) and Den (1.5 x 4 m).

    As approved
       Hall (1.2 x 11.3 m) was measured as Hall (1.2 x 11.3 m).
       Living (4 x 4.5 m) was measured as Living (4 x 4.5 m).
       Pantry (1.5 x 2 m) was measured as Pantry (1.5 x 2 m).

    """
}

test "nor does it without labels" {
  rooms = "R1 11.3 1.2, R2 1.8 4, R3 1.1 4, R4 2 4, R5 1.5 4, R6 4.5 4, R7 2 1.5"
  doors = "R1-R2 R1-R4 R1-R6 R4-R7 R2-R3 R1-R5 R2-R5"
  expect report_on(bungalow(), rooms, doors, bearing_walls: "Kitchen-Dining Dining-Living") == """
    2 departures from the approved plan, allowing 0.05 m on each side.

    1. Divided room
       Kitchen (3 x 4 m) was measured as R2 (1.8 x 4 m) and R3 (1.1 x 4 m).

    2. Divided room
       Dining (3.6 x 4 m) was measured as R4 (2 x 4 m) and R5 (1.5 x 4 m).

    As approved
       Hall (1.2 x 11.3 m) was measured as R1 (1.2 x 11.3 m).
       Living (4 x 4.5 m) was measured as R6 (4 x 4.5 m).
       Pantry (1.5 x 2 m) was measured as R7 (1.5 x 2 m).

    """
}

test "a part that has the plan's door and one to the hall doesn't reverse a moved wall" {
  row = "Kitchen 2.6 4, Dining 2.4 4, Living 4.5 4, Den 1.5 4"
  expect with_row(row, "{other_doors} Hall-Den Kitchen-Den") == """
    1 departure from the approved plan, allowing 0.05 m on each side.

    1. Moved wall and divided room (structural)
       The bearing wall between Kitchen and Dining moved 0.3 to 0.4 m west.
       Kitchen (3 x 4 m) was measured as Kitchen (2.6 x 4 m).
       Dining (3.6 x 4 m) was measured as Dining (2.4 x 4 m) and Den (1.5 x 4 m).

    As approved
       Hall (1.2 x 11.3 m) was measured as Hall (1.2 x 11.3 m).
       Living (4 x 4.5 m) was measured as Living (4 x 4.5 m).
       Pantry (1.5 x 2 m) was measured as Pantry (1.5 x 2 m).

    """
}

test "the plan's door doesn't give a part to a neighbor that's 6 cm off" {
  row = "Kitchen 2.94 4, Dining 2 4, Living 4.5 4, Den 1.5 4"
  expect with_row(row, "{other_doors} Hall-Den Kitchen-Den") == """
    2 departures from the approved plan, allowing 0.05 m on each side.

    1. Divided room
       Dining (3.6 x 4 m) was measured as Dining (2 x 4 m) and Den (1.5 x 4 m).

    2. Resized room (structural)
       The bearing wall between Kitchen and Dining may be affected: Kitchen is 0.06 m shorter in the side that runs up to it.
       Kitchen (3 x 4 m) was measured as Kitchen (2.94 x 4 m).
         Its 3 m side is 0.06 m shorter, and no moved wall explains that.

    As approved
       Hall (1.2 x 11.3 m) was measured as Hall (1.2 x 11.3 m).
       Living (4 x 4.5 m) was measured as Living (4 x 4.5 m).
       Pantry (1.5 x 2 m) was measured as Pantry (1.5 x 2 m).

    """
}

test "a part's only door still decides if size doesn't, though the plan's door is then missing" {
  row = "Kitchen 2.6 4, Dining 2.4 4, Living 4.5 4, Den 1.5 4"
  expect with_row(row, "{other_doors} Dining-Den") == """
    2 departures from the approved plan, allowing 0.05 m on each side.

    1. Moved wall and divided room (structural)
       The bearing wall between Kitchen and Dining moved 0.3 to 0.4 m west.
       Kitchen (3 x 4 m) was measured as Kitchen (2.6 x 4 m).
       Dining (3.6 x 4 m) was measured as Dining (2.4 x 4 m) and Den (1.5 x 4 m).

    2. Missing door
       The plan's door between Kitchen and Dining wasn't found.

    As approved
       Hall (1.2 x 11.3 m) was measured as Hall (1.2 x 11.3 m).
       Living (4 x 4.5 m) was measured as Living (4 x 4.5 m).
       Pantry (1.5 x 2 m) was measured as Pantry (1.5 x 2 m).

    """
}

test "a part's door outranks its size if the plan's door was found elsewhere" {
  row = "Kitchen 2.94 4, Dining 2 4, Living 4.5 4, Den 1.5 4"
  expect with_row(row, "{bungalow_doors} Hall-Den Kitchen-Den") == """
    1 departure from the approved plan, allowing 0.05 m on each side.

    1. Moved wall and divided room (structural)
       The bearing wall between Kitchen and Dining moved 1.44 to 1.6 m east.
       Kitchen (3 x 4 m) was measured as Kitchen (2.94 x 4 m) and Den (1.5 x 4 m).
       Dining (3.6 x 4 m) was measured as Dining (2 x 4 m).

    As approved
       Hall (1.2 x 11.3 m) was measured as Hall (1.2 x 11.3 m).
       Living (4 x 4.5 m) was measured as Living (4 x 4.5 m).
       Pantry (1.5 x 2 m) was measured as Pantry (1.5 x 2 m).

    """
}

test "so it does if the plan's door leads into the neighbor's part" {
  row = "Kitchen 1.8 4, Dining 2 4, Living 4.5 4, Larder 1.1 4, Den 1.5 4"
  text = with_row(row, "{other_doors} Kitchen-Larder Larder-Dining Hall-Den Kitchen-Den")
  expect text.contains("Kitchen (1.8 x 4 m) and Den (")
}

test "or if it joins two parts, though each would fill the other's room" {
  row = "Kitchen 1.8 4, Dining 2 4, Living 4.5 4, Larder 1.5 4, Nook 1.1 4"
  doors = each("Kitchen-Larder Dining-Nook", "Kitchen-Larder Hall-Nook", "Hall-Larder Dining-Nook")
  text = with_row(row, "{other_doors} Larder-Nook {doors}")
  expect text.starts_with("1 departure") and text.contains("(1.8 x 4 m) and Larder (")
}

test "the plan's door may lead into a part that opens into both of the neighbor's" {
  row = "Kitchen 1.8 4, Dining 2 4, Living 4.5 4, Larder 1.1 4, Den 1.5 4"
  text = with_row(row, "{other_doors} Kitchen-Larder Kitchen-Den Larder-Den")
  expect text.starts_with("2 departures") and text.contains("(2 x 4 m) and Den (")
}

test "size comes first for two parts that each open into the other's room" {
  row = "Kitchen 1.8 4, Dining 2 4, Living 4.5 4, Larder 1.1 4, Den 1.5 4"
  text = with_row(row, "{other_doors} Dining-Larder Kitchen-Den")
  expect text.starts_with("2 departures") and text.contains("(2 x 4 m) and Den (")
}

test "a part that has the plan's door keeps its room from a porch, wherever that opens" {
  row = "Kitchen {each("2.94", "2")} 4, Dining 2 4, Living 4.5 4, Den 1.5 4, Porch 1.2 4"
  text = with_row(row, "{other_doors} Hall-Den Kitchen-Den Porch-{each("Dining", "Hall")}")
  expect text.contains("(2 x 4 m) and Den (")
}

test "that porch is the addition, though it opens straight into the room" {
  row = "Kitchen 2.94 4, Dining 2 4, Living 4.5 4, Den 1.5 4, Porch 1.2 4"
  doors = "{other_doors} Hall-Den Kitchen-Den Dining-Porch"
  expect with_row(row, doors, bearing_walls: "") == """
    4 departures from the approved plan, allowing 0.05 m on each side.

    1. Addition without a permit
       Porch (1.2 x 4 m) isn't in the plan.

    2. Divided room
       Dining (3.6 x 4 m) was measured as Dining (2 x 4 m) and Den (1.5 x 4 m).

    3. Resized room
       Kitchen (3 x 4 m) was measured as Kitchen (2.94 x 4 m).
         Its 3 m side is 0.06 m shorter, and no moved wall explains that.

    4. New door
       The door between Dining and Porch isn't in the plan.

    As approved
       Hall (1.2 x 11.3 m) was measured as Hall (1.2 x 11.3 m).
       Living (4 x 4.5 m) was measured as Living (4 x 4.5 m).
       Pantry (1.5 x 2 m) was measured as Pantry (1.5 x 2 m).

    """
}

test "a porch behind that part doesn't make an addition of it" {
  row = "Kitchen 2.94 4, Dining 2 4, Living 4.5 4, Den 1.5 4, Porch 1.6 4"
  text = with_row(row, "{other_doors} Hall-Den Kitchen-Den Den-Porch")
  expect text.contains("permit\n   Porch (") and text.contains("(2 x 4 m) and Den (")
}

test "a room that another part fills doesn't take one that opens into its neighbor" {
  row = "Kitchen 2 4, Dining 2 4, Living 4.5 4, Larder 1.5 4, Den 1.5 4"
  text = with_row(row, "{other_doors} Kitchen-Larder Dining-Den")
  expect text.contains("Kitchen (2 x 4 m) and Larder (") and text.contains("m) and Den (")
}

test "a part that fills both rooms stays with its own if it would be an addition in the other" {
  row = "Kitchen 2.1 4, Dining 2.7 4, Living 5.4 4, Larder 0.8 4"
  text = with_row(row, "{other_doors} Kitchen-Larder Hall-Larder")
  expect text.contains("(2.1 x 4 m) and Larder (") and text.contains("Living moved 0.9 m west")
}

test "a door to a third room that could take the part still counts" {
  row = "Kitchen 2.94 4, Dining 2 4, Living 2.2 4, Den 1.5 4"
  expect not with_row(row, "{other_doors} Kitchen-Den Living-Den").contains("(2 x 4 m) and Den (")
}

test "a part that's moved out of a third room's way still ends up with the plan's door" {
  row = "Kitchen 2.4 4, Dining 3.3 4, Living 3.6 4, Den 0.8 4, Nook 0.8 4"
  text = with_row(row, "{other_doors} Hall-Den Kitchen-Den Hall-Nook")
  expect text.starts_with("2 departures") and text.contains("(3.3 x 4 m) and Den (")
}
