#!/bin/sh
# Runs the built program, $PROGRAM, on folders that don't exist. Only the real runtime creates a
# folder that's granted to the robot's library, so no simulation can check this.
set -eu

mkdir work
cd work

# Expects a refusal that names $1, of the command in the rest, and nothing new in this folder.
is_refused() {
  folder=$1
  shift
  before=$(ls -AR)
  code=0
  timeout 60 "$PROGRAM" "$@" > ../out 2> ../err || code=$?
  test "$code" = 1
  test ! -s ../out
  test "$(cat ../err)" = "germinate: there's no folder named $folder"
  test "$(ls -AR)" = "$before"
}

is_refused lab report
is_refused robto run --robot robto --until-done
is_refused some/where --lab new run --robot some/where --until-done

"$PROGRAM" add rye -t 25 -d 7 -r 2
is_refused robto run --robot robto --every 1ms --until-done
is_refused typo --lab typo report

# An empty folder is a robot's like any other.
mkdir robot
timeout 60 "$PROGRAM" --lab new run --robot robot --until-done
test -d new
