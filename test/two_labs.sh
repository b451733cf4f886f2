#!/bin/sh
# Runs the built program, $PROGRAM, for two labs that name the same robot.
set -eu

mkdir robot
echo '{}' > robot/setup.json
"$PROGRAM" --lab north add oat -t 20 -d 7
"$PROGRAM" --lab south add rye -t 20 -d 7

wait_until_placed() {
  timeout 60 sh -c "until grep -qs 'place .* $1' robot/moves.log; do sleep 0.1; done"
}

run_until_killed() {
  timeout 120 "$PROGRAM" --lab "$1" run --robot robot --every 10ms > /dev/null &
  running=$!
}

run_until_killed north
trap 'kill "$running"' EXIT
wait_until_placed oat/1

# The south's run comes between two of the north's placings.
code=0
timeout 10 "$PROGRAM" --lab south run --robot robot --until-done > /dev/null 2> err || code=$?
"$PROGRAM" --lab north add pea -t 20 -d 7
wait_until_placed pea/1

cut -d ' ' -f 2- robot/moves.log > moves
diff - moves <<'END'
place A1 oat/1
place A2 pea/1
END
test "$code" = 1

# The robot is still the north's once its run has stopped, under any name for that folder.
kill "$running"
wait "$running" 2> /dev/null || true
cp -R north copy
for lab in south copy; do
  code=0
  timeout 10 "$PROGRAM" --lab "$lab" run --robot robot --until-done 2> err || code=$?
  test "$code" = 1
  grep 'belongs to another lab' err > /dev/null
done
cut -d ' ' -f 2- robot/moves.log | diff - moves

ln -s north link
"$PROGRAM" --lab north add bean -t 25 -d 7
run_until_killed "$PWD/link/"
wait_until_placed bean/1
kill "$running"
wait "$running" 2> /dev/null || true

# The south has its turn once the robot is handed over, and goes round the north's trays.
rm robot/owner.txt
run_until_killed south
wait_until_placed rye/1
grep 'place A3 rye/1' robot/moves.log > /dev/null
