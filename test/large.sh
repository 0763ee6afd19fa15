#!/bin/sh
# Finds the one moved wall along a corridor of 200 equal rooms, which is far more than a house has.
set -eu

drawn='{"name": "Hall", "x": 0, "y": 0, "width": 603, "length": 2}'
found='{"name": "Hall", "length": 603, "width": 2}'
drawn_doors=
found_doors=
for room in $(seq 200); do
  case $room in
    17) width=3.4 ;;
    150) width=2.6 ;;
    *) width=3 ;;
  esac
  drawn="$drawn, {\"name\": \"P$room\", \"x\": $((room * 3)), \"y\": 2, \"width\": 3, \"length\": 5}"
  found="$found, {\"name\": \"M$room\", \"length\": 5, \"width\": $width}"
  drawn_doors="$drawn_doors,[\"Hall\", \"P$room\"]"
  found_doors="$found_doors,[\"Hall\", \"M$room\"]"
done

common='"unit": "m", "entrance": "Hall"'
echo "{$common, \"wall_thickness\": 0, \"rooms\": [$drawn], \"doors\": [${drawn_doors#,}]}" > plan
echo "{$common, \"rooms\": [$found], \"doors\": [${found_doors#,}]}" > survey
echo '{"unit": "m", "side": 0.05, "gain_against_loss": 0.1, "partition": 0.15}' > tolerances

code=0
"$PROGRAM" plan survey tolerances > out || code=$?
test "$code" = 1
grep -q '^1 departure from' out
grep -q 'moved 0.4 m' out
test "$(grep -c 'was measured as' out)" = 201

# With the plan's names, the rooms that changed are known, and they aren't neighbors.
sed 's/"M/"P/g' survey > labeled
code=0
"$PROGRAM" plan labeled tolerances > out || code=$?
test "$code" = 1
grep -q '^2 departures from' out
test "$(grep -c 'Resized room' out)" = 2
test "$(grep -c '^   \(P[0-9]*\) (.*) was measured as \1 (' out)" = 200

# Every wall is a bearing wall. Each of the two rooms changed up to its neighbors, and along the hall.
bearing=$drawn_doors
for room in $(seq 199); do bearing="$bearing,[\"P$room\", \"P$((room + 1))\"]"; done
sed "s/}\$/, \"bearing_walls\": [${bearing#,}]}/" plan > bearing
code=0
"$PROGRAM" bearing labeled tolerances > out || code=$?
test "$code" = 1
grep -q '^2 departures from' out
test "$(grep -c 'Resized room (structural)$' out)" = 2
test "$(grep -o 'bearing wall between [^ ]* and [^ ]*' out | cut -d ' ' -f 4,6 | tr '\n' ,)" \
  = 'P16 P17,P17 P18,P149 P150,P150 P151,'

# Two of the 200 are knocked together. Any two would fit, so they're taken to be the first.
sed -e 's/3\.4}/6}/' -e 's/, {"name": "M150"[^}]*}//' -e 's/,\["Hall", "M150"\]//' survey > joined
code=0
"$PROGRAM" plan joined tolerances > out || code=$?
test "$code" = 1
grep -q '^1 departure from' out
grep -q 'The wall between P1 and P2 was removed' out
test "$(grep -c 'was measured as' out)" = 199

# 200 unlabeled rooms of nearly one size, all within tolerance. The beam search alone accuses them.
drawn='{"name": "Hall", "x": 0, "y": 0, "width": 804, "length": 2}'
found='{"name": "Hall", "length": 804, "width": 2}'
for room in $(seq 200); do
  width=$((3000 + room * room * room % 401))
  length=$((5000 + room * room % 199))
  drawn="$drawn, {\"name\": \"P$room\", \"x\": $((room * 4)), \"y\": 2,"
  drawn="$drawn \"width\": ${width}e-3, \"length\": ${length}e-3}"
  width=$((width + room * 53 % 101 - 50))
  length=$((length + room * 71 % 101 - 50))
  found="$found, {\"name\": \"M$room\", \"width\": ${width}e-3, \"length\": ${length}e-3}"
done

echo "{$common, \"wall_thickness\": 0, \"rooms\": [$drawn], \"doors\": [${drawn_doors#,}]}" > plan
echo "{$common, \"rooms\": [$found], \"doors\": [${found_doors#,}]}" > survey
"$PROGRAM" plan survey tolerances > out
grep -q '^No departures' out

# 200 labeled rooms, in fours. The first is 6 cm off beside the second, which was divided. The third
# lost 1.2 m to the fourth, and has a porch of about that width.
drawn='{"name": "Hall", "x": 0, "y": 0, "width": 603, "length": 2}'
found='{"name": "Hall", "length": 603, "width": 2}'
found_doors=$drawn_doors
for room in $(seq 200); do
  extra=
  case $((room % 4)) in
    1) width=2.94 ;;
    2) width=1.5 extra=1.4 ;;
    3) width=1.8 extra=1.1 ;;
    0) width=4.2 ;;
  esac
  drawn="$drawn, {\"name\": \"P$room\", \"x\": $((room * 3)), \"y\": 2, \"width\": 3, \"length\": 5}"
  found="$found, {\"name\": \"P$room\", \"length\": 5, \"width\": $width}"
  if [ -n "$extra" ]; then
    found="$found, {\"name\": \"X$room\", \"length\": 5, \"width\": $extra}"
    found_doors="$found_doors,[\"P$room\", \"X$room\"]"
  fi
  if [ "$extra" = 1.4 ]; then found_doors="$found_doors,[\"Hall\", \"X$room\"]"; fi
done

echo "{$common, \"wall_thickness\": 0, \"rooms\": [$drawn], \"doors\": [${drawn_doors#,}]}" > plan
echo "{$common, \"rooms\": [$found], \"doors\": [${found_doors#,}]}" > survey
code=0
"$PROGRAM" plan survey tolerances > out || code=$?
test "$code" = 1
test "$(grep -c '^   P\([0-9]*\) (.*) was measured as P\1 (.*) and X\1 (1.4 ' out)" = 50
test "$(grep -c "^   X[0-9]* (1.1 x 5 m) isn't in the plan" out)" = 50
test "$(grep -c 'The wall between' out)" = 50
test "$(grep -c 'moved 1.2 m west' out)" = 50

# 200 labeled rooms, in pairs with a door between them. The second of each pair was divided, and its
# part has that door. The first is 6 cm off, or else the wall between them moved.
found='{"name": "Hall", "length": 603, "width": 2}'
found_doors=$drawn_doors
for room in $(seq 2 2 200); do
  first=$((room - 1))
  case $((room % 4)) in
    0) beside=2.94 width=1.8 ;;
    2) beside=2.6 width=2.2 ;;
  esac
  found="$found, {\"name\": \"P$first\", \"length\": 5, \"width\": $beside}"
  found="$found, {\"name\": \"P$room\", \"length\": 5, \"width\": $width}"
  found="$found, {\"name\": \"X$room\", \"length\": 5, \"width\": 1.1}"
  drawn_doors="$drawn_doors,[\"P$first\", \"P$room\"]"
  found_doors="$found_doors,[\"P$first\", \"X$room\"],[\"Hall\", \"X$room\"]"
done

echo "{$common, \"wall_thickness\": 0, \"rooms\": [$drawn], \"doors\": [${drawn_doors#,}]}" > plan
echo "{$common, \"rooms\": [$found], \"doors\": [${found_doors#,}]}" > survey
code=0
"$PROGRAM" plan survey tolerances > out || code=$?
test "$code" = 1
grep -q '^150 departures from' out
test "$(grep -c '^   P\([0-9]*\) (.*) was measured as P\1 (.*) and X\1 (1.1 ' out)" = 100
test "$(grep -c 'moved 0.3 to 0.4 m west' out)" = 50
