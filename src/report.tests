import ./sketches { cottage, report_on }

fn on_cottage(rooms: Str, doors: Str) -> Text { report_on(cottage(), rooms, doors) }

test "a house that was built to its plan" {
  expect on_cottage("h 7.5 1.5, d 6.02 4, b 4 3.5, w 2 3.5", "h-d h-b b-w") == """
    No departures from the approved plan, allowing 0.05 m on each side.

    As approved
       Hall (1.5 x 7.5 m) was measured as h (1.5 x 7.5 m).
       Den (4 x 6 m) was measured as d (4 x 6.02 m).
       Bed (3.5 x 4 m) was measured as b (3.5 x 4 m).
       Bath (2 x 3.5 m) was measured as w (2 x 3.5 m).

    """
}

test "a moved wall doesn't hide a change in a room's other side" {
  expect on_cottage("h 7.5 1.5, d 6 4, b 3.7 3.5, w 2.32 4.5", "h-d h-b b-w").contains("""
    1. Moved wall
       The wall between Bed and Bath moved 0.3 to 0.32 m west.
       Bed (3.5 x 4 m) was measured as b (3.5 x 3.7 m).
       Bath (2 x 3.5 m) was measured as w (2.32 x 4.5 m).
         Its 3.5 m side is 1 m longer, and no moved wall explains that.
    """)
}

test "a porch, a resized room, a missing room and a moved door" {
  expect on_cottage("p 1.2 1.4, h 7.5 1.5, d 5.5 4, b 4 3.5", "p-h h-d d-b") == """
    7 departures from the approved plan, allowing 0.05 m on each side.

    1. Addition without a permit
       p (1.2 x 1.4 m) isn't in the plan.

    2. Resized room
       Den (4 x 6 m) was measured as d (4 x 5.5 m).
         Its 6 m side is 0.5 m shorter, and no moved wall explains that.

    3. Missing room
       Bath (2 x 3.5 m) wasn't found.

    4. Moved entrance
       It opens into p, and not into the plan's Hall.

    5. New door
       The door between p and h isn't in the plan.

    6. New door
       The door between d and b isn't in the plan.

    7. Missing door
       The plan's door between Hall and Bed wasn't found.

    As approved
       Hall (1.5 x 7.5 m) was measured as h (1.5 x 7.5 m).
       Bed (3.5 x 4 m) was measured as b (3.5 x 4 m).

    """
}

test "a moved wall doesn't hide that a room was divided" {
  expect on_cottage("h 7.5 1.5, d 6 2.2, e 6 2.1, b 4 3.1, w 2 3.1", "h-d d-e h-b b-w")
    .contains("1. Moved wall and divided room\n")
}
