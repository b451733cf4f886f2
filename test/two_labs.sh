#!/bin/sh
# Runs the built program for two labs that name the same robot.
. "$(dirname "$0")/helpers.sh"

mkdir robot
echo '{}' > robot/setup.json
germinate --lab north add oat -t 20 -d 7
germinate --lab south add rye -t 20 -d 7

start_run --lab north run --robot robot --every 10ms
wait_for_line 'placed oat/1'

# The south's run comes between two of the north's placings.
is_refused 1 'already being run' --lab south run --robot robot --until-done
germinate --lab north add pea -t 20 -d 7
wait_for_line 'placed pea/1'

cut -d ' ' -f 2- robot/moves.log > moves
diff - moves <<'END'
place A1 oat/1
place A2 pea/1
END

# The robot is still the north's once its run has stopped, under any name for that folder.
stop_run
cp -R north copy
for lab in south copy; do
  is_refused 1 'belongs to another lab' --lab "$lab" run --robot robot --until-done
done
cut -d ' ' -f 2- robot/moves.log | diff - moves

ln -s north link
germinate --lab north add bean -t 25 -d 7
start_run --lab "$PWD/link/" run --robot robot --every 10ms
wait_for_line 'placed bean/1'
stop_run
grep 'place B1 bean/1' robot/moves.log > /dev/null

# The south has its turn once the robot is handed over, and goes round the north's trays.
rm robot/owner.txt
start_run --lab south run --robot robot --every 10ms
wait_for_line 'placed rye/1'
stop_run
grep 'place A3 rye/1' robot/moves.log > /dev/null
