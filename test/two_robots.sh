#!/bin/sh
# Runs the built program for one lab that names several robots.
. "$(dirname "$0")/helpers.sh"

make_robot() {
  mkdir "$1"
  cat > "$1/setup.json" <<END
{
  "chambers": {"A": {"temperature": $2, "shelves": 1}},
  "clock": {"start": "2027-03-$3T09:00:00Z", "step_hours": 24},
  "counts": {"oat/1": [70, 90, 80, 80], "oat/2": [90, 91, 92, 90], "maize/1": [90, 91, 92, 90]}
}
END
}

finish_on() {
  germinate run --robot "$1" --every 1ms --until-done
}

# Leaves the lot in $2 growing in the robot in $1.
start_on() {
  germinate add "$2" -t 30 -d 7
  start_run run --robot "$1" --every 1h
  wait_for_line "placed $2/1"
  stop_run
  germinate report | grep growing > /dev/null
}

is_refused_by() {
  before=$(snapshot)
  is_refused 1 'another robot' run --robot "$1" --every 1ms --until-done
  test "$(snapshot)" = "$before"
}

# Once no shelf is booked, the lab can change robots.
make_robot r1 20 01
make_robot r2 30 06
germinate add oat -t 20 -d 2 -m 85
finish_on r1 > out
germinate add maize -t 30 -d 2
finish_on r2 >> out
diff - out <<'END'
2027-03-01 09:00 UTC  placed oat/1 on A1
2027-03-03 09:00 UTC  counted oat/1: 70 90 80 80, retest booked: spread 20 exceeds 16 for a mean of 80%
2027-03-03 09:00 UTC  placed oat/2 on A1
2027-03-05 09:00 UTC  counted oat/2: 90 91 92 90, accepted: spread 2 is within 11 for a mean of 91%, fit for sale: meets the minimum of 85%
2027-03-06 09:00 UTC  placed maize/1 on A1
2027-03-08 09:00 UTC  counted maize/1: 90 91 92 90, accepted: spread 2 is within 11 for a mean of 91%
END

# While one is, it can't, but a link is the same robot.
start_on r2 rice
make_robot r3 30 20
cp -R r2 copy
for robot in r1 r3 copy; do is_refused_by "$robot"; done
ln -s r2 link
finish_on "$PWD/link/" | grep 'counted rice/1' > /dev/null

# README.md's steps for a robot that has moved,
start_on r2 bean
mv r2 moved
is_refused_by moved
rm lab/robot.txt
finish_on moved | grep 'counted bean/1' > /dev/null

# and for one that's gone for good.
start_on moved okra
rm -r moved
germinate void okra/1 --because 'robot scrapped'
is_refused_by r3
rm lab/robot.txt
germinate rebook okra
finish_on r3 > out
grep 'counted okra/2' out > /dev/null
