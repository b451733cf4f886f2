#!/bin/sh
# Runs the built program with chambers whose readings aren't whole numbers.
. "$(dirname "$0")/helpers.sh"

counts='[90, 91, 92, 90]'
accepted='accepted: spread 2 is within 11 for a mean of 91%'
fit='fit for sale: meets the minimum of 85%'
waiting='{"stet_version": 2, "latest": {
  "method": {"temperature": 20, "replicates": 4, "count_days": [2]}, "stage": "waiting"}}'

# Chamber A has overheated, and C, E and F all count as 20 °C.
mkdir lab robot
cat > lab/book.json <<END
{"lots": {
  "oat": {"stet_version": 2, "latest": {
    "method": {"temperature": 20, "replicates": 4, "count_days": [7], "minimum": 85},
    "stage": {"growing": {"placed_at": "2027-03-01T09:00:00Z"}}}},
  "rye": $waiting, "pea": $waiting, "fig": $waiting, "rue": $waiting
}, "shelves": {"A1": {"lot": "oat", "test_number": 1}}}
END
cat > robot/setup.json <<END
{
  "chambers": {
    "A": {"temperature": 45.5, "shelves": 1}, "B": {"temperature": 20.5, "shelves": 1},
    "C": {"temperature": 19.5, "shelves": 1}, "D": {"temperature": 19.4, "shelves": 1},
    "E": {"temperature": 20.4, "shelves": 1}, "F": {"temperature": 20.0, "shelves": 1}
  },
  "clock": {"start": "2027-03-07T09:00:00Z", "step_hours": 24},
  "counts": {"oat/1": $counts, "rye/1": $counts, "pea/1": $counts, "fig/1": $counts, "rue/1": $counts}
}
END
cat > robot/state.json <<'END'
{"steps": 0, "moves": 0, "trays": {
  "oat/1": {"shelf": "A1", "at": "2027-03-01T09:00:00+00:00", "replicates": 4, "seeds": 100}
}}
END

timeout 30 "$PROGRAM" run --robot robot --every 1ms --until-done > out 2> err
diff - out <<END
2027-03-07 09:00 UTC  placed rye/1 on C1
2027-03-07 09:00 UTC  placed pea/1 on E1
2027-03-07 09:00 UTC  placed fig/1 on F1
2027-03-08 09:00 UTC  counted oat/1: 90 91 92 90, $accepted, $fit
2027-03-09 09:00 UTC  counted rye/1: 90 91 92 90, $accepted
2027-03-09 09:00 UTC  counted pea/1: 90 91 92 90, $accepted
2027-03-09 09:00 UTC  counted fig/1: 90 91 92 90, $accepted
2027-03-09 09:00 UTC  placed rue/1 on C1
2027-03-11 09:00 UTC  counted rue/1: 90 91 92 90, $accepted
END
test "$(cat err)" = 'germinate: the chamber of oat/1 is at 46 °C, and not 20 °C'

prints report <<END
LOT  TEST  SHELF  SEEDLINGS    VIABILITY  STATUS
oat  1            90 91 92 90  91%        $accepted, $fit (chamber was at 46 °C)
rye  1            90 91 92 90  91%        $accepted
pea  1            90 91 92 90  91%        $accepted
fig  1            90 91 92 90  91%        $accepted
rue  1            90 91 92 90  91%        $accepted
END

# A chamber that has no reading holds up no other.
rm -r lab robot
mkdir robot
cat > robot/setup.json <<END
{
  "chambers": {"A": {"temperature": null, "shelves": 1}, "B": {"temperature": 20, "shelves": 1}},
  "clock": {"start": "2027-03-01T09:00:00Z", "step_hours": 24},
  "counts": {"oat/1": $counts}
}
END

germinate add oat -t 20 -d 2
timeout 30 "$PROGRAM" run --robot robot --every 1ms --until-done > out 2> err
diff - out <<END
2027-03-01 09:00 UTC  placed oat/1 on B1
2027-03-03 09:00 UTC  counted oat/1: 90 91 92 90, $accepted
END
test "$(cat err)" = 'germinate: shelf A1 has no usable temperature, so it counts as unlisted'
