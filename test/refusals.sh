#!/bin/sh
# Runs the built program on saved records, with commands that it has to refuse.
. "$(dirname "$0")/helpers.sh"

clock='"clock": {"start": "2027-03-01T09:00:00Z", "step_hours": 24}'

# Makes a new lab whose one test is at the stage in $1, with any shelves in $2, and a new robot.
set_up() {
  rm -rf lab robot
  mkdir lab robot
  echo "{$clock}" > robot/setup.json
  cat > lab/book.json <<END
{"lots": {"oat": {"stet_version": 2, "earlier": [], "latest": {
  "method": {"temperature": 20, "replicates": 2, "count_days": [7]}, "stage": $1}}
}, "shelves": {${2-}}}
END
}

set_up '{"growing": {"placed_at": "2027-03-01T09:00:00.000Z", "counts": []}}' \
  '"A1": {"lot": "oat", "test_number": 1}'
printf 'elsewhere\n1\n' > lab/robot.txt
is_refused 1 'another robot' run --robot robot --every 1ms --until-done

set_up '"waiting"'
echo "{$clock, \"crash_at_call\": [1]}" > robot/setup.json
is_refused 1 "couldn't open" run --robot robot --every 1ms --until-done

# This count is out of tolerance, but has no retest.
set_up '{"finished": {"placed_at": "2027-03-01T09:00:00.000Z", "early_counts": [],
  "final_count": {"at": "2027-03-08T09:00:00.000Z", "seedlings": [70, 90]}}}'
is_refused 1 damaged report

set_up '"waiting"'
is_refused 2 reason void oat/1 --because --lab=north
