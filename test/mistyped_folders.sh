#!/bin/sh
# Runs the built program on folders that don't exist. Only the real runtime creates a
# folder that's granted to the robot's library, so no simulation can check this.
. "$(dirname "$0")/helpers.sh"

# The mistyped robot's folder may be left behind.
listing() {
  snapshot | grep -Fvx -e ./robto -e ./some -e ./some/where
}

# Expects just the message in $1 from the command in the rest, and nothing written.
leaves_no_trace() {
  message=$1
  shift
  before=$(listing)
  is_refused 1 "$message" "$@"
  test "$(cat err)" = "germinate: $message"
  test "$(listing)" = "$before"
}

no_robot="the robot's folder robto is missing or empty"
leaves_no_trace "there's no folder named lab" report
leaves_no_trace "$no_robot" run --robot robto --until-done
leaves_no_trace "the robot's folder some/where is missing or empty" \
  --lab new run --robot some/where --until-done

# The same slip is refused again, though its folder is there by now.
germinate add rye -t 25 -d 7 -r 2
leaves_no_trace "$no_robot" run --robot robto --every 1ms --until-done
leaves_no_trace "there's no folder named typo" --lab typo report

mkdir robot
leaves_no_trace "the robot's folder robot is missing or empty" --lab new run --robot robot --until-done
echo '{}' > robot/setup.json
germinate --lab new run --robot robot --until-done
test -d new
