#!/bin/sh
# Runs the built program to void and rebook tests in records from before it could.
. "$(dirname "$0")/helpers.sh"

# oat/2 overheated, pea's count fell, and rye was entered at 2 °C.
mkdir lab robot
cat > lab/book.json <<'END'
{"lots": {
  "oat": {"method": {"temperature": 20, "replicates": 4, "count_days": [4, 7]},
    "retested": [{"placed_at": "2027-03-01T09:00:00.000Z", "early_counts": [
        {"at": "2027-03-05T09:00:00.000Z", "seedlings": [50, 60, 55, 55]}],
      "final_count": {"at": "2027-03-08T09:00:00.000Z", "seedlings": [70, 90, 80, 80]}}],
    "latest": {"growing": {"placed_at": "2027-03-08T09:00:00.000Z", "counts": [
        {"at": "2027-03-12T09:00:00.000Z", "seedlings": [60, 61, 62, 63]}],
      "wrong_temperature": 45}}},
  "pea": {"method": {"temperature": 20, "replicates": 2, "count_days": [4, 7]}, "retested": [],
    "latest": {"finished": {"placed_at": "2027-03-01T09:00:00.000Z", "early_counts": [
        {"at": "2027-03-05T09:00:00.000Z", "seedlings": [50, 52]}],
      "final_count": {"at": "2027-03-08T09:00:00.000Z", "seedlings": [49, 54]}}}},
  "rye": {"method": {"temperature": 2, "replicates": 4, "count_days": [3]}, "retested": [],
    "latest": "waiting"},
  "bean": {"method": {"temperature": 20, "replicates": 2, "count_days": [2]}, "retested": [],
    "latest": "waiting"}
}, "shelves": {
  "A1": {"lot": "oat", "test_number": 2}
}}
END
cat > robot/setup.json <<'END'
{
  "chambers": {"A": {"temperature": 20, "shelves": 2}},
  "clock": {"start": "2027-03-13T09:00:00Z", "step_hours": 24},
  "counts": {"oat/3": [70, 84], "oat/4": [90, 91], "rye/2": [88, 90], "bean/1": [95, 96]}
}
END
cat > robot/state.json <<'END'
{"steps": 0, "moves": 0, "trays": {
  "oat/2": {"shelf": "A1", "at": "2027-03-08T09:00:00+00:00", "replicates": 4, "seeds": 100}
}}
END

prints void oat/2 pea/1 rye/1 --because 'set up wrongly' < /dev/null
prints report <<'END'
LOT   TEST  SHELF  SEEDLINGS    VIABILITY  STATUS
oat   1            70 90 80 80             retest booked: spread 20 exceeds 16 for a mean of 80%
oat   2     A1     60 61 62 63             void: set up wrongly (chamber was at 45 °C)
pea   1            49 54                   void: set up wrongly (count fell from 50 52)
rye   1                                    void: set up wrongly
bean  1                                    waiting to be placed at 20 °C
END

prints rebook rye oat -t 20 -r 2 < /dev/null
prints run --robot robot --every 1ms --until-done <<'END'
2027-03-13 09:00 UTC  placed oat/3 on A1
2027-03-13 09:00 UTC  placed rye/2 on A2
2027-03-16 09:00 UTC  counted rye/2: 88 90, accepted: spread 2 is within 10 for a mean of 89%
2027-03-16 09:00 UTC  placed bean/1 on A2
2027-03-17 09:00 UTC  counted oat/3: 70 84
2027-03-18 09:00 UTC  counted bean/1: 95 96, accepted: spread 1 is within 6 for a mean of 96%
2027-03-20 09:00 UTC  counted oat/3: 70 84, retest booked: spread 14 exceeds 13 for a mean of 77%
2027-03-20 09:00 UTC  placed oat/4 on A1
2027-03-24 09:00 UTC  counted oat/4: 90 91
2027-03-27 09:00 UTC  counted oat/4: 90 91, accepted: spread 1 is within 9 for a mean of 91%
END

is_refused 1 stands void oat/4 --because 'the grower hoped for more'
is_refused 1 latest void oat/3 --because 'tray dropped'
is_refused 1 bean rebook pea bean
prints report <<'END'
LOT   TEST  SHELF  SEEDLINGS    VIABILITY  STATUS
oat   1            70 90 80 80             retest booked: spread 20 exceeds 16 for a mean of 80%
oat   2            60 61 62 63             void: set up wrongly (chamber was at 45 °C)
oat   3            70 84                   retest booked: spread 14 exceeds 13 for a mean of 77%
oat   4            90 91        91%        accepted: spread 1 is within 9 for a mean of 91%
pea   1            49 54                   void: set up wrongly (count fell from 50 52)
rye   1                                    void: set up wrongly
rye   2            88 90        89%        accepted: spread 2 is within 10 for a mean of 89%
bean  1            95 96        96%        accepted: spread 1 is within 6 for a mean of 96%
END
