#!/bin/sh
# Runs the built program with a library that dies at each of its calls in turn.
. "$(dirname "$0")/helpers.sh"

# Tests one lot in a new folder, with crashes at the calls in $1, and sets `code`.
run_with_crashes() {
  rm -rf lab robot
  mkdir robot
  cat > robot/setup.json <<END
{
  "clock": {"start": "2027-03-01T09:00:00Z", "step_hours": 24},
  "counts": {"oat/1": [80, 83]},
  "crash_at_call": [$1]
}
END

  germinate add oat -t 20 -d 1 -r 2
  code=0
  germinate run --robot robot --every 1ms --until-done > out 2> err || code=$?
}

run_with_crashes 1000
calls=$(sed 's/.*"calls": \([0-9]*\).*/\1/' robot/state.json)
test "$calls" -ge 7

# Each crash is followed by another, as the session is reopened.
for call in $(seq "$calls"); do
  run_with_crashes "$call, $((call + 1))"
  if [ "$call" = 1 ]; then expected="1 waiting"; else expected="0 accepted"; fi
  outcome="$code $(germinate report | grep -o -e waiting -e growing -e accepted)"
  if [ "$outcome" != "$expected" ] || ! grep -q "^germinate: .*library crashed" err; then
    echo "after a crash at call $call, expected '$expected' and a message, but got '$outcome'"
    cat err
    exit 1
  fi
done
