#!/bin/sh
# Runs the built program, $PROGRAM, on corridors of 200 rooms, which is far more than a house has.
# Each scene notes its own rooms and doors, in a folder and a shell of its own.
set -eu
. "$(dirname "$0")/checks.sh"

# hall WIDTH is the entrance, and was built as planned.
hall() {
  echo "{\"name\": \"Hall\", \"x\": 0, \"y\": 0, \"width\": $1, \"length\": 2}" >> planned_rooms
  measured_room Hall 2 "$1"
}

# planned_room NAME X WIDTH LENGTH is north of the hall, and has a door to it.
planned_room() {
  echo "{\"name\": \"$1\", \"x\": $2, \"y\": 2, \"width\": $3, \"length\": $4}" >> planned_rooms
  planned_door Hall "$1"
}

# measured_room NAME WIDTH LENGTH
measured_room() { echo "{\"name\": \"$1\", \"width\": $2, \"length\": $3}" >> measured_rooms; }

measured_off_hall() {
  measured_room "$@"
  measured_door Hall "$1"
}

planned_door() { echo "[\"$1\", \"$2\"]" >> planned_doors; }
measured_door() { echo "[\"$1\", \"$2\"]" >> measured_doors; }
bearing_wall() { echo "[\"$1\", \"$2\"]" >> bearing_walls; }

json_list() { echo "[$(paste -s -d , "$1")]"; }

# inspect CODE runs the program on all that the scene has noted, and expects that exit code.
inspect() {
  touch bearing_walls
  cat > plan <<END
{"unit": "m", "entrance": "Hall", "wall_thickness": 0, "rooms": $(json_list planned_rooms),
 "doors": $(json_list planned_doors), "bearing_walls": $(json_list bearing_walls)}
END
  cat > survey <<END
{"unit": "m", "entrance": "Hall", "rooms": $(json_list measured_rooms),
 "doors": $(json_list measured_doors)}
END
  echo '{"unit": "m", "side": 0.05, "gain_against_loss": 0.1, "partition": 0.15}' > tolerances
  expect_exit "$1" "$PROGRAM" plan survey tolerances
}

# The plan has the rooms P1 to P200 side by side, each 3 x 5 m.
plan_equal_rooms() {
  hall 603
  for room in $(seq 200); do planned_room "P$room" $((room * 3)) 3 5; done
}

# Of those, the 17th gained 0.4 m and the 150th lost as much. Their labels begin with $1.
measure_gain_and_loss() {
  for room in $(seq 200); do
    case $room in
      17) width=3.4 ;;
      150) width=2.6 ;;
      *) width=3 ;;
    esac
    measured_off_hall "$1$room" $width 5
  done
}

# Without the plan's names, the two are taken for neighbors.
unlabeled_moved_wall() {
  plan_equal_rooms
  measure_gain_and_loss M
  inspect 1
  expect_lines 1 '^1 departure from'
  expect_text out 'moved 0.4 m'
  expect_lines 201 'was measured as'
}

# With the plan's names, the rooms that changed are known, and they aren't neighbors.
labeled_resized_rooms() {
  plan_equal_rooms
  measure_gain_and_loss P
  inspect 1
  expect_lines 1 '^2 departures from'
  expect_lines 2 'Resized room'
  expect_lines 200 '^   \(P[0-9]*\) (.*) was measured as \1 ('
}

# Each of the two rooms changed up to its neighbors, and along the hall.
every_wall_bearing() {
  plan_equal_rooms
  for room in $(seq 200); do bearing_wall Hall "P$room"; done
  for room in $(seq 199); do bearing_wall "P$room" "P$((room + 1))"; done
  measure_gain_and_loss P
  inspect 1
  expect_lines 1 '^2 departures from'
  expect_lines 2 'Resized room (structural)$'

  named=$(grep -o 'bearing wall between [^ ]* and [^ ]*' out | cut -d ' ' -f 4,6 | tr '\n' ,)
  expected='P16 P17,P17 P18,P149 P150,P150 P151,'
  [ "$named" = "$expected" ] || fail "expected the bearing walls '$expected', but got '$named'"
}

# Two of the 200 are knocked together. Any two would fit, so they're taken to be the first.
unlabeled_join() {
  plan_equal_rooms
  for room in $(seq 200); do
    case $room in
      17) measured_off_hall "M$room" 6 5 ;;
      150) ;;
      *) measured_off_hall "M$room" 3 5 ;;
    esac
  done

  inspect 1
  expect_lines 1 '^1 departure from'
  expect_text out 'The wall between P1 and P2 was removed'
  expect_lines 199 'was measured as'
}

# Unlabeled rooms of nearly one size, all within tolerance. The beam search alone accuses them.
lookalikes_built_to_plan() {
  hall 804
  for room in $(seq 200); do
    width=$((3000 + room * room * room % 401))
    length=$((5000 + room * room % 199))
    planned_room "P$room" $((room * 4)) ${width}e-3 ${length}e-3
    width=$((width + room * 53 % 101 - 50))
    length=$((length + room * 71 % 101 - 50))
    measured_off_hall "M$room" ${width}e-3 ${length}e-3
  done

  inspect 0
  expect_lines 1 '^No departures'
}

# Labeled rooms, in fours. The first is 6 cm off beside the second, which was divided. The third
# lost 1.2 m to the fourth, and has a porch of about that width.
parts_and_porches() {
  plan_equal_rooms
  for first in $(seq 1 4 200); do
    second=$((first + 1)) third=$((first + 2)) fourth=$((first + 3))
    measured_off_hall "P$first" 2.94 5
    measured_off_hall "P$second" 1.5 5
    measured_off_hall "X$second" 1.4 5
    measured_door "P$second" "X$second"
    measured_off_hall "P$third" 1.8 5
    measured_room "X$third" 1.1 5
    measured_door "P$third" "X$third"
    measured_off_hall "P$fourth" 4.2 5
  done

  inspect 1
  expect_lines 50 '^   P\([0-9]*\) (.*) was measured as P\1 (.*) and X\1 (1.4 '
  expect_lines 50 "^   X[0-9]* (1.1 x 5 m) isn't in the plan"
  expect_lines 50 'The wall between'
  expect_lines 50 'moved 1.2 m west'
}

# Labeled rooms, in pairs with a door between them. The second of each pair was divided, and its
# part has that door. The first is 6 cm off, or else the wall between them moved.
parts_behind_planned_doors() {
  plan_equal_rooms
  for second in $(seq 2 2 200); do
    first=$((second - 1))
    case $((second % 4)) in
      0) first_width=2.94 second_width=1.8 ;;
      2) first_width=2.6 second_width=2.2 ;;
    esac
    planned_door "P$first" "P$second"
    measured_off_hall "P$first" $first_width 5
    measured_off_hall "P$second" $second_width 5
    measured_off_hall "X$second" 1.1 5
    measured_door "P$first" "X$second"
  done

  inspect 1
  expect_lines 1 '^150 departures from'
  expect_lines 100 '^   P\([0-9]*\) (.*) was measured as P\1 (.*) and X\1 (1.1 '
  expect_lines 50 'moved 0.3 to 0.4 m west'
}

run_scene() (
  scene=$1
  mkdir "$scene"
  cd "$scene"
  "$scene"
)

run_scene unlabeled_moved_wall
run_scene labeled_resized_rooms
run_scene every_wall_bearing
run_scene unlabeled_join
run_scene lookalikes_built_to_plan
run_scene parts_and_porches
run_scene parts_behind_planned_doors
