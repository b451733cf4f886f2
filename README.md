# germinate

Schedules germination tests on a lab robot, and works out each seed lot's viability.
It puts each lot's tray on a free shelf at the right temperature, has it counted on the method's days, and books a retest if the final counts disagree by more than the tolerance table allows.

**The robot here is a stand-in** (robot/labrobot.py), which makes its counts up. src/robot.py is where the real library goes. NOTES.md has this and other open questions, including where the tolerance tables come from.

## Running it
`stet build` needs Python 3.11, and writes tmp/main, with tmp/main.foreign beside it. This rehearses two lots, on a clock that moves six hours each round:

    mkdir -p tmp/demo/robot && cd tmp/demo
    echo '{"clock": {"start": "2027-03-01T09:00:00Z", "step_hours": 6},
           "counts": {"oat/1": [70, 90, 80, 80]}}' > robot/setup.json
    ../main add oat rye --temperature 20 --day 4 --day 7 --replicates 4
    ../main run --robot robot --every 10ms --until-done
    ../main report

The report is:

    LOT  TEST  SHELF  SEEDLINGS    VIABILITY  STATUS
    oat  1            70 90 80 80             retest booked: spread 20 exceeds 16 for a mean of 80%
    oat  2            89 93 92 92  92%        accepted: spread 4 is within 11 for a mean of 92%
    rye  1            59 64 59 59  60%        accepted: spread 5 is within 19 for a mean of 60%

In a lab, leave `run --robot DIR` running, and use `add` and `report` beside it. It can be stopped and started at any time. The records are in lab/book.json, or the folder that `--lab` names. The exit code is 2 for a wrong command line, and 1 for a command that's refused or fails. The top of robot/labrobot.py lists the stand-in's settings.

## What's proved
- Viability is the mean of the replicates, rounded half up.
- A lot gets a retest exactly when a final count's spread exceeds the tolerance for its mean and number of replicates. A spread of 4 or less never gets one, and a spread over 20 always does.
- A count is final exactly when it's dated on or after the method's last day.
- A tray is only given a shelf that the robot reported as empty and at the method's temperature, and that isn't being kept for another tray. The robot is only told to place it on the shelf that it was given.

## What's checked at run time
- The robot has to return one count for each replicate, from 0 to the number of seeds. Otherwise nothing is recorded, and the tray is counted again.
- The rule about retests is checked again whenever the records are read.

## What's only tested
- The numbers in the tolerance tables, against the formula that they come from.
- That shelves are freed at the right times, so that none ever holds two trays, and that a retest isn't placed before its original's final count. These are tested against a robot that crashes and hangs, and through kills and power cuts.
- That the session carries on after the Python process really dies.
- When counts fall due, passing the robot's counts and dates on to the records, the order of lots, saving, commands that run at once, and the report.

Nothing is proved about the Python code, and the robot's clock is taken at its word.
