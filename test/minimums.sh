#!/bin/sh
# Runs the built program on lots with minimums, beside one from before there were any.
. "$(dirname "$0")/helpers.sh"

mkdir lab robot
cat > lab/book.json <<'END'
{"lots": {"bean": {"stet_version": 2, "earlier": [], "latest": {
  "method": {"temperature": 20, "replicates": 2, "count_days": [4]}, "stage": "waiting"}}
}, "shelves": {}}
END
cat > robot/setup.json <<'END'
{
  "clock": {"start": "2027-03-01T09:00:00Z", "step_hours": 48},
  "counts": {
    "bean/1": [40, 42], "oat/1": [84, 85, 84, 85], "rye/1": [84, 84, 84, 85],
    "pea/1": [80, 98, 90, 92], "pea/2": [70, 72, 74, 76],
    "flax/1": [95, 96], "flax/2": [90, 90], "hemp/1": [88, 90]
  }
}
END

prints add oat rye pea -t 20 -d 2 -d 4 --minimum 85 < /dev/null
prints add flax hemp -t 25 -d 3 -r 2 -m 90 < /dev/null
is_refused 2 minimum add corn -t 20 -d 7 --minimum 101

prints run --robot robot --every 1ms --until-done <<'END'
2027-03-01 09:00 UTC  placed bean/1 on A1
2027-03-01 09:00 UTC  placed oat/1 on A2
2027-03-01 09:00 UTC  placed rye/1 on A3
2027-03-01 09:00 UTC  placed pea/1 on A4
2027-03-01 09:00 UTC  placed flax/1 on B1
2027-03-01 09:00 UTC  placed hemp/1 on B2
2027-03-03 09:00 UTC  counted oat/1: 84 85 84 85
2027-03-03 09:00 UTC  counted rye/1: 84 84 84 85
2027-03-03 09:00 UTC  counted pea/1: 80 98 90 92
2027-03-05 09:00 UTC  counted bean/1: 40 42, accepted: spread 2 is within 15 for a mean of 41%
2027-03-05 09:00 UTC  counted oat/1: 84 85 84 85, accepted: spread 1 is within 14 for a mean of 85%, fit for sale: meets the minimum of 85%
2027-03-05 09:00 UTC  counted rye/1: 84 84 84 85, accepted: spread 1 is within 14 for a mean of 84%, unfit: below the minimum of 85%
2027-03-05 09:00 UTC  counted pea/1: 80 98 90 92, retest booked: spread 18 exceeds 12 for a mean of 90%
2027-03-05 09:00 UTC  counted flax/1: 95 96, accepted: spread 1 is within 6 for a mean of 96%, fit for sale: meets the minimum of 90%
2027-03-05 09:00 UTC  counted hemp/1: 88 90, accepted: spread 2 is within 10 for a mean of 89%, unfit: below the minimum of 90%
2027-03-05 09:00 UTC  placed pea/2 on A1
2027-03-07 09:00 UTC  counted pea/2: 70 72 74 76
2027-03-09 09:00 UTC  counted pea/2: 70 72 74 76, accepted: spread 6 is within 17 for a mean of 73%, unfit: below the minimum of 85%
END

prints void flax/1 --because 'missed its day' < /dev/null
prints rebook flax -d 2 < /dev/null
prints run --robot robot --every 1ms --until-done <<'END'
2027-03-11 09:00 UTC  placed flax/2 on B1
2027-03-13 09:00 UTC  counted flax/2: 90 90, accepted: spread 0 is within 9 for a mean of 90%, fit for sale: meets the minimum of 90%
END

prints report <<'END'
LOT   TEST  SHELF  SEEDLINGS    VIABILITY  STATUS
bean  1            40 42        41%        accepted: spread 2 is within 15 for a mean of 41%
oat   1            84 85 84 85  85%        accepted: spread 1 is within 14 for a mean of 85%, fit for sale: meets the minimum of 85%
rye   1            84 84 84 85  84%        accepted: spread 1 is within 14 for a mean of 84%, unfit: below the minimum of 85%
pea   1            80 98 90 92             retest booked: spread 18 exceeds 12 for a mean of 90%
pea   2            70 72 74 76  73%        accepted: spread 6 is within 17 for a mean of 73%, unfit: below the minimum of 85%
flax  1            95 96                   void: missed its day (counted late, on day 4)
flax  2            90 90        90%        accepted: spread 0 is within 9 for a mean of 90%, fit for sale: meets the minimum of 90%
hemp  1            88 90        89%        accepted: spread 2 is within 10 for a mean of 89%, unfit: below the minimum of 90% (counted late, on day 4)
END
