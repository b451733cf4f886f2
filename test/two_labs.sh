#!/bin/sh
# Runs the built program for two labs that name the same robot.
. "$(dirname "$0")/helpers.sh"

mkdir robot
echo '{}' > robot/setup.json
germinate --lab north add oat -t 20 -d 7
germinate --lab south add rye -t 20 -d 7

wait_until_placed() {
  timeout 60 sh -c "until grep -qs 'place .* $1' robot/moves.log; do sleep 0.1; done"
}

run_until_killed() {
  timeout 120 "$PROGRAM" --lab "$1" run --robot robot --every 10ms > /dev/null &
  running=$!
}

run_until_killed north
trap 'kill "$running"' EXIT
wait_until_placed oat/1

# The south's run comes between two of the north's placings.
is_refused 1 'already being run' --lab south run --robot robot --until-done
germinate --lab north add pea -t 20 -d 7
wait_until_placed pea/1

cut -d ' ' -f 2- robot/moves.log > moves
diff - moves <<'END'
place A1 oat/1
place A2 pea/1
END

# The robot is still the north's once its run has stopped, under any name for that folder.
kill "$running"
wait "$running" 2> /dev/null || true
cp -R north copy
for lab in south copy; do
  is_refused 1 'belongs to another lab' --lab "$lab" run --robot robot --until-done
done
cut -d ' ' -f 2- robot/moves.log | diff - moves

ln -s north link
germinate --lab north add bean -t 25 -d 7
run_until_killed "$PWD/link/"
wait_until_placed bean/1
kill "$running"
wait "$running" 2> /dev/null || true

# The south has its turn once the robot is handed over, and goes round the north's trays.
rm robot/owner.txt
run_until_killed south
wait_until_placed rye/1
grep 'place A3 rye/1' robot/moves.log > /dev/null
