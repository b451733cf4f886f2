#!/bin/sh
# Runs the built program on many more lots than shelves, with some entered meanwhile.
. "$(dirname "$0")/helpers.sh"
lots=${LOTS:-200}

mkdir robot
cat > robot/setup.json <<'END'
{
  "chambers": {"A": {"temperature": 20, "shelves": 30}, "B": {"temperature": 25, "shelves": 10}},
  "clock": {"start": "2027-03-01T09:00:00Z", "step_hours": 24},
  "crash_after": [50, 150, 250]
}
END

germinate add $(seq -f 'oat%g' "$lots") -t 20 -d 4 -d 7
timeout 300 "$PROGRAM" run --robot robot --every 1ms --until-done > out 2> err &
running=$!
for number in $(seq 10); do germinate add "maize$number" -t 25 -d 7 -r 3; done
wait "$running"

# The first run may have finished before the last lot was entered.
timeout 300 "$PROGRAM" run --robot robot --every 1ms --until-done >> out

germinate report > report
test "$(grep -c accepted report)" = "$((lots + 10))"
test "$(grep -c ' place ' robot/moves.log)" = "$(grep -c -e accepted -e 'retest booked' report)"

# The stand-in refuses a shelf that's occupied, so check that it was never asked for one.
test "$(grep '^germinate:' err | grep -vc 'library crashed')" = 0
