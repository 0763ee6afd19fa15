#!/bin/sh
# Tests the output and exit codes of the built program, $PROGRAM. It runs in an empty folder.
set -eu
. "$(dirname "$0")/checks.sh"

cat > plan <<'END'
{"unit": "ft", "wall_thickness": 0.5, "entrance": "Den", "doors": [["Den", "Bed"]], "rooms": [
  {"name": "Den", "x": 0, "y": 0, "width": 16, "length": 12},
  {"name": "Bed", "x": 16.5, "y": 0, "width": 11, "length": 12}]}
END
cat > survey <<'END'
{"unit": "ft", "entrance": "A", "doors": [["A", "B"]], "rooms": [
  {"name": "A", "length": 18, "width": 12}, {"name": "B", "length": 12, "width": 9}]}
END
echo '{"unit": "ft", "side": 0.25, "gain_against_loss": 0.5, "partition": 0.5}' > strict
echo '{"unit": "ft", "side": 2, "gain_against_loss": 0.5, "partition": 0.5}' > loose

expect_exit 1 "$PROGRAM" plan survey strict
expect_text out 'The wall between Den and Bed moved 2 ft east.'

expect_exit 0 "$PROGRAM" plan survey loose
expect_text out 'No departures'

# A house doesn't pass if its report is lost.
if [ -w /dev/full ]; then
  expect_exit 3 sh -c '"$PROGRAM" plan survey loose > /dev/full'
  expect_text err 'the report is incomplete'
fi

# Nor if its reader has gone away.
mkfifo pipe
true < pipe &
exec 4> pipe
wait
expect_exit 3 sh -c '"$PROGRAM" plan survey loose >&4'
expect_text err 'the report is incomplete'
exec 4>&-

expect_exit 2 "$PROGRAM" plan survey missing
expect_text err 'no such file or folder'

expect_exit 0 "$PROGRAM" --help
expect_text out usage
