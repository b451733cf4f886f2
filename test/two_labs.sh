#!/bin/sh
# Runs the built program, $PROGRAM, for two labs that name the same robot.
set -eu

mkdir robot
"$PROGRAM" --lab north add oat -t 20 -d 7
"$PROGRAM" --lab south add rye -t 20 -d 7

wait_until_placed() {
  timeout 60 sh -c "until grep -qs 'place .* $1' robot/moves.log; do sleep 0.1; done"
}

run_until_killed() {
  timeout 120 "$PROGRAM" --lab "$1" run --robot robot --every 10ms > /dev/null &
  running=$!
}

run_until_killed north
trap 'kill "$running"' EXIT
wait_until_placed oat/1

# The south's run comes between two of the north's placings.
code=0
timeout 10 "$PROGRAM" --lab south run --robot robot --until-done > /dev/null 2> err || code=$?
"$PROGRAM" --lab north add pea -t 20 -d 7
wait_until_placed pea/1

cut -d ' ' -f 2- robot/moves.log > moves
diff - moves <<'END'
place A1 oat/1
place A2 pea/1
END
test "$code" = 1

# It has its turn once the north's run has stopped, and goes round the north's trays.
kill "$running"
wait "$running" 2> /dev/null || true
run_until_killed south
wait_until_placed rye/1
grep 'place A3 rye/1' robot/moves.log > /dev/null
