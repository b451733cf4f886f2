#!/bin/sh
# Runs the built program while something else takes the place of one of its folders.
. "$(dirname "$0")/helpers.sh"

# Starts the lab in $1 on the robot in $2, and waits until rye/1 is in a chamber. If the library
# crashes after that move, the run says that it couldn't place the tray.
start() {
  start_run --lab "$1" run --robot "$2" --every 1s --until-done
  wait_for_line 'place.* rye/1'
}

# In the new folder $1, north has rye/1 waiting for r1, and south has its own growing in r2. $2 has
# the moves after which r1's library crashes.
set_up() {
  mkdir "$top/$1"
  cd "$top/$1"
  mkdir r1 r2
  clock='"clock": {"start": "2027-03-01T09:00:00Z", "step_hours": 24}'
  echo "{$clock, \"counts\": {\"rye/1\": [90, 91, 92, 90]}, \"crash_after\": [${2-}]}" > r1/setup.json
  echo "{$clock, \"counts\": {\"rye/1\": [40, 41, 42, 40]}}" > r2/setup.json
  for lab in north south; do germinate --lab "$lab" add rye -t 20 -d 20 -m 85; done
  start south r2
  stop_run
}

# Expects the run to stop, and to blame the folder of the lab or the robot, as $1 says.
stops_for() {
  wait_for_exit
  test "$code" = 1 || { echo "in $PWD, the run exited with $code:"; cat run.log; exit 1; }
  grep '^germinate:' run.log | tail -n 1 | grep "^germinate: the $1's folder" > /dev/null
}

# Expects the lab in $1 to finish on the robot in $2, with the viability in $3.
gets() {
  germinate --lab "$1" run --robot "$2" --every 1ms --until-done > /dev/null
  germinate --lab "$1" report | grep "for a mean of $3, [^(]*$" > /dev/null
}

top=$PWD

set_up lab_relinked
ln -s north lab
start lab r1
ln -sfn south lab
stops_for lab
gets south r2 41%
gets north r1 91%

# The new lab's void test has the label of the old one's growing tray.
set_up lab_renewed
start north r1
mv north old
germinate --lab north add rye -t 20 -d 7
germinate --lab north void rye/1 --because slip
stops_for lab
rm -r north
mv old north
gets north r1 91%

# A library that has crashed starts again in whichever folder has the robot's name by then.
for crash_after in 1 ''; do
  set_up "robot_swapped$crash_after" "$crash_after"
  start north r1
  mv r1 old
  mv r2 r1
  before=$(cksum r1/*)
  stops_for robot
  test "$(cksum r1/*)" = "$before"
  mv r1 r2
  mv old r1
  gets south r2 41%
  gets north r1 91%
done

set_up robot_relinked 1
ln -s r1 robot
start north robot
ln -sfn r2 robot
stops_for robot
gets south r2 41%
gets north r1 91%
