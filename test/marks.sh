#!/bin/sh
# Runs the built program on records from before there were marks.
. "$(dirname "$0")/helpers.sh"

# Chamber A has overheated, and two of the three final counts will be lower than the early ones.
mkdir lab robot
cat > lab/book.json <<'END'
{"lots": {
  "oat": {"method": {"temperature": 20, "replicates": 4, "count_days": [4, 7]},
    "latest": {"growing": {"placed_at": "2027-03-01T09:00:00Z", "counts": [
        {"at": "2027-03-05T09:00:00Z", "seedlings": [60, 61, 62, 63]}]}}},
  "rye": {"method": {"temperature": 25, "replicates": 2, "count_days": [4, 7]},
    "latest": {"growing": {"placed_at": "2027-03-01T09:00:00Z", "counts": [
        {"at": "2027-03-05T09:00:00Z", "seedlings": [80, 82]}]}}},
  "pea": {"method": {"temperature": 20, "replicates": 2, "count_days": [4, 7]},
    "latest": {"growing": {"placed_at": "2027-03-01T09:00:00Z", "counts": [
        {"at": "2027-03-05T09:00:00Z", "seedlings": [50, 52]}]}}}
}, "shelves": {
  "A1": {"lot": "oat", "test_number": 1},
  "B1": {"lot": "rye", "test_number": 1},
  "A2": {"lot": "pea", "test_number": 1}
}}
END
cat > robot/setup.json <<'END'
{
  "chambers": {
    "A": {"temperature": 45, "shelves": 2},
    "B": {"temperature": 25, "shelves": 1},
    "C": {"temperature": 20, "shelves": 1}
  },
  "clock": {"start": "2027-03-08T09:00:00Z", "step_hours": 24},
  "counts": {
    "oat/1": [70, 90, 80, 80], "oat/2": [89, 93, 92, 92], "rye/1": [0, 0], "pea/1": [49, 54]
  }
}
END
cat > robot/state.json <<'END'
{"steps": 0, "moves": 0, "trays": {
  "oat/1": {"shelf": "A1", "at": "2027-03-01T09:00:00+00:00", "replicates": 4, "seeds": 100},
  "rye/1": {"shelf": "B1", "at": "2027-03-01T09:00:00+00:00", "replicates": 2, "seeds": 100},
  "pea/1": {"shelf": "A2", "at": "2027-03-01T09:00:00+00:00", "replicates": 2, "seeds": 100}
}}
END

germinate run --robot robot --every 1ms --until-done > out 2> err
diff - out <<'END'
2027-03-08 09:00 UTC  counted oat/1: 70 90 80 80, retest booked: spread 20 exceeds 16 for a mean of 80%
2027-03-08 09:00 UTC  counted rye/1: 0 0, accepted: spread 0 is within 4 for a mean of 0%
2027-03-08 09:00 UTC  counted pea/1: 49 54, accepted: spread 5 is within 16 for a mean of 52%
2027-03-08 09:00 UTC  placed oat/2 on C1
2027-03-12 09:00 UTC  counted oat/2: 89 93 92 92
2027-03-15 09:00 UTC  counted oat/2: 89 93 92 92, accepted: spread 4 is within 11 for a mean of 92%
END
diff - err <<'END'
germinate: the chamber of oat/1 is at 45 °C, and not 20 °C
germinate: the chamber of pea/1 is at 45 °C, and not 20 °C
END

prints report <<'END'
LOT  TEST  SHELF  SEEDLINGS    VIABILITY  STATUS
oat  1            70 90 80 80             retest booked: spread 20 exceeds 16 for a mean of 80% (chamber was at 45 °C)
oat  2            89 93 92 92  92%        accepted: spread 4 is within 11 for a mean of 92%
rye  1            0 0          0%         accepted: spread 0 is within 4 for a mean of 0% (count fell from 80 82)
pea  1            49 54        52%        accepted: spread 5 is within 16 for a mean of 52% (chamber was at 45 °C) (count fell from 50 52)
END

# Tests that were finished long ago are marked too, but one that's still growing hasn't fallen yet.
cat > lab/book.json <<'END'
{"lots": {
  "late": {"method": {"temperature": 20, "replicates": 2, "count_days": [3, 5, 7]},
    "latest": {"finished": {"placed_at": "2027-03-01T09:00:00Z", "early_counts": [
        {"at": "2027-03-04T09:00:00Z", "seedlings": [91, 60]},
        {"at": "2027-03-06T09:00:00Z", "seedlings": [92, 70]}],
      "final_count": {"at": "2027-03-10T09:00:00Z", "seedlings": [90, 92]}}}},
  "first": {"method": {"temperature": 20, "replicates": 2, "count_days": [3, 5, 7]},
    "latest": {"finished": {"placed_at": "2027-03-01T09:00:00Z", "early_counts": [
        {"at": "2027-03-04T09:00:00Z", "seedlings": [91, 60]},
        {"at": "2027-03-06T09:00:00Z", "seedlings": [85, 70]}],
      "final_count": {"at": "2027-03-08T09:00:00Z", "seedlings": [90, 92]}}}},
  "dip": {"method": {"temperature": 20, "replicates": 2, "count_days": [3, 5, 7]},
    "latest": {"finished": {"placed_at": "2027-03-01T09:00:00Z", "early_counts": [
        {"at": "2027-03-04T09:00:00Z", "seedlings": [90, 60]},
        {"at": "2027-03-06T09:00:00Z", "seedlings": [85, 92]}],
      "final_count": {"at": "2027-03-08T09:00:00Z", "seedlings": [90, 92]}}}},
  "again": {"method": {"temperature": 20, "replicates": 2, "count_days": [3, 5, 7]},
    "retested": [{"placed_at": "2027-03-01T09:00:00Z", "early_counts": [
        {"at": "2027-03-04T09:00:00Z", "seedlings": [50, 50]},
        {"at": "2027-03-06T09:00:00Z", "seedlings": [88, 88]}],
      "final_count": {"at": "2027-03-08T09:00:00Z", "seedlings": [60, 90]}}],
    "latest": {"growing": {"placed_at": "2027-03-08T09:00:00Z", "counts": [
        {"at": "2027-03-11T09:00:00Z", "seedlings": [80, 82]},
        {"at": "2027-03-13T09:00:00Z", "seedlings": [70, 82]}]}}},
  "oat ": {"method": {"temperature": 20, "replicates": 4, "count_days": [7]},
    "latest": "waiting"}
}, "shelves": {
  "A1": {"lot": "again", "test_number": 2}
}}
END

prints report <<'END'
LOT    TEST  SHELF  SEEDLINGS  VIABILITY  STATUS
late   1            90 92      91%        accepted: spread 2 is within 9 for a mean of 91% (counted late, on day 9) (count fell from 92 70)
first  1            90 92      91%        accepted: spread 2 is within 9 for a mean of 91% (count fell from 91 60)
dip    1            90 92      91%        accepted: spread 2 is within 9 for a mean of 91%
again  1            60 90                 retest booked: spread 30 exceeds 14 for a mean of 75% (count fell from 88 88)
again  2     A1     70 82                 growing, next count at 2027-03-15 09:00 UTC
oat    1                                  waiting to be placed at 20 °C
END
