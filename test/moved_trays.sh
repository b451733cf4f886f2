#!/bin/sh
# Runs the built program with trays that were put back on other shelves by hand.
. "$(dirname "$0")/helpers.sh"

growing='{"stet_version": 2, "latest": {
  "method": {"temperature": 20, "replicates": 4, "count_days": [7], "minimum": 85},
  "stage": {"growing": {"placed_at": "2027-03-01T09:00:00Z"}}}}'

# Oat has gone into a hot chamber, and rye has left one.
mkdir lab robot
cat > lab/book.json <<END
{"lots": {"oat": $growing, "rye": $growing},
 "shelves": {"A1": {"lot": "oat", "test_number": 1}, "B1": {"lot": "rye", "test_number": 1}}}
END
cat > robot/setup.json <<'END'
{
  "chambers": {
    "A": {"temperature": 20, "shelves": 1}, "B": {"temperature": 30, "shelves": 1},
    "C": {"temperature": 20, "shelves": 1}, "H": {"temperature": 45, "shelves": 1}
  },
  "clock": {"start": "2027-03-07T09:00:00Z", "step_hours": 24},
  "counts": {"oat/1": [90, 91, 92, 90], "rye/1": [90, 91, 92, 90]}
}
END
cat > robot/state.json <<'END'
{"steps": 0, "moves": 0, "trays": {
  "oat/1": {"shelf": "H1", "at": "2027-03-01T09:00:00+00:00", "replicates": 4, "seeds": 100},
  "rye/1": {"shelf": "C1", "at": "2027-03-01T09:00:00+00:00", "replicates": 4, "seeds": 100}
}}
END

status='accepted: spread 2 is within 11 for a mean of 91%, fit for sale: meets the minimum of 85%'
germinate run --robot robot --every 1ms --until-done > out 2> err
diff - out <<END
2027-03-08 09:00 UTC  counted oat/1: 90 91 92 90, $status
2027-03-08 09:00 UTC  counted rye/1: 90 91 92 90, $status
END
test "$(cat err)" = 'germinate: the chamber of oat/1 is at 45 °C, and not 20 °C'

prints report <<END
LOT  TEST  SHELF  SEEDLINGS    VIABILITY  STATUS
oat  1            90 91 92 90  91%        $status (chamber was at 45 °C)
rye  1            90 91 92 90  91%        $status
END
