#!/bin/sh
# Runs the built program, $PROGRAM, on folders that don't exist. Only the real runtime creates a
# folder that's granted to the robot's library, so no simulation can check this.
set -eu

mkdir work
cd work

# Lists everything here but the mistyped robot's folder, which may be left behind.
listing() {
  find . ! -path ./robto ! -path ./some ! -path ./some/where | sort
  find . -type f -exec cksum {} + | sort
}

# Expects the message in $1 from the command in the rest, and nothing written.
is_refused() {
  message=$1
  shift
  before=$(listing)
  code=0
  timeout 60 "$PROGRAM" "$@" > ../out 2> ../err || code=$?
  test "$code" = 1
  test ! -s ../out
  test "$(cat ../err)" = "germinate: $message"
  test "$(listing)" = "$before"
}

no_robot="the robot's folder robto is missing or empty"
is_refused "there's no folder named lab" report
is_refused "$no_robot" run --robot robto --until-done
is_refused "the robot's folder some/where is missing or empty" \
  --lab new run --robot some/where --until-done

# The same slip is refused again, though its folder is there by now.
"$PROGRAM" add rye -t 25 -d 7 -r 2
is_refused "$no_robot" run --robot robto --every 1ms --until-done
is_refused "there's no folder named typo" --lab typo report

mkdir robot
is_refused "the robot's folder robot is missing or empty" --lab new run --robot robot --until-done
echo '{}' > robot/setup.json
timeout 60 "$PROGRAM" --lab new run --robot robot --until-done
test -d new
