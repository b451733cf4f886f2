#!/bin/sh
# Runs the built program with a Python library whose process really dies.
. "$(dirname "$0")/helpers.sh"

mkdir robot
cat > robot/setup.json <<'END'
{
  "chambers": {"A": {"temperature": 20, "shelves": 1}},
  "clock": {"start": "2027-03-01T09:00:00Z", "step_hours": 6},
  "counts": {"oat/1": [70, 90], "oat/2": [80, 83], "rye/1": [95, 96]},
  "crash_after": [1, 2, 4, 6, 7, 8, 9]
}
END

germinate add oat rye -t 20 -d 4 -d 7 -r 2
germinate run --robot robot --every 1ms --until-done > out 2> err
for action in place count remove; do
  grep "couldn't $action .*: the robot's library crashed" err > /dev/null
done

prints report <<'END'
LOT  TEST  SHELF  SEEDLINGS  VIABILITY  STATUS
oat  1            70 90                 retest booked: spread 20 exceeds 12 for a mean of 80%
oat  2            80 83      82%        accepted: spread 3 is within 12 for a mean of 82%
rye  1            95 96      96%        accepted: spread 1 is within 6 for a mean of 96%
END

# Each tray went in once, and came out before the next.
grep -v photograph robot/moves.log | cut -d ' ' -f 2- > moves
diff - moves <<'END'
place A1 oat/1
remove A1 oat/1
place A1 oat/2
remove A1 oat/2
place A1 rye/1
remove A1 rye/1
END

# A session that can't be opened is an error.
echo 'not JSON' > robot/setup.json
is_refused 1 "couldn't open a session" run --robot robot --until-done

# So is a crash while it's being opened.
echo '{"crash_at_call": [1]}' > robot/setup.json
is_refused 1 "couldn't open a session to the chambers: .*the robot's library crashed" \
  run --robot robot --until-done
