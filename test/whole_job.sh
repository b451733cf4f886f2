#!/bin/sh
# Runs the built program from entering lots to their verdicts, with a library that crashes and a
# stranger's tray on one of the two shelves.
. "$(dirname "$0")/helpers.sh"

mkdir robot
cat > robot/setup.json <<'END'
{
  "chambers": {"A": {"temperature": 20, "shelves": 2}},
  "clock": {"start": "2027-03-01T09:00:00Z", "step_hours": 24},
  "counts": {"oat/1": [84, 96, 90], "oat/2": [84, 95, 90], "rye/1": [89, 89, 90]},
  "crash_after": [1, 3]
}
END
cat > robot/state.json <<'END'
{"steps": 0, "moves": 0, "trays": {
  "control": {"shelf": "A1", "at": "2027-02-27T09:00:00+00:00", "replicates": 2, "seeds": 100}
}}
END

prints add oat rye -t 20 -d 3 -d 2 -r 3 -m 90 < /dev/null
is_refused 1 already add pea oat -t 20 -d 7

germinate run --robot robot --every 1ms --until-done > out 2> err
grep crashed err > /dev/null
diff - out <<'END'
2027-03-01 09:00 UTC  placed oat/1 on A2
2027-03-03 09:00 UTC  counted oat/1: 84 96 90
2027-03-05 09:00 UTC  counted oat/1: 84 96 90, retest booked: spread 12 exceeds 11 for a mean of 90%
2027-03-05 09:00 UTC  placed oat/2 on A2
2027-03-07 09:00 UTC  counted oat/2: 84 95 90
2027-03-08 09:00 UTC  counted oat/2: 84 95 90, accepted: spread 11 is within 11 for a mean of 90%, fit for sale: meets the minimum of 90%
2027-03-08 09:00 UTC  placed rye/1 on A2
2027-03-10 09:00 UTC  counted rye/1: 89 89 90
2027-03-11 09:00 UTC  counted rye/1: 89 89 90, accepted: spread 1 is within 11 for a mean of 89%, unfit: below the minimum of 90%
END

prints report <<'END'
LOT  TEST  SHELF  SEEDLINGS  VIABILITY  STATUS
oat  1            84 96 90              retest booked: spread 12 exceeds 11 for a mean of 90% (counted late, on day 4)
oat  2            84 95 90   90%        accepted: spread 11 is within 11 for a mean of 90%, fit for sale: meets the minimum of 90%
rye  1            89 89 90   89%        accepted: spread 1 is within 11 for a mean of 89%, unfit: below the minimum of 90%
END
