# Notes

## Open questions
There are none.

## Rules that must always hold
README.md's known limits say where these stop.

1. Viability is the mean of the replicates' percentages, rounded half up to a whole percent.
2. A retest is booked exactly when the spread between the highest and lowest replicate exceeds the table's tolerance for that mean and replicate count.
3. No shelf holds two trays at once. A tray has one shelf, and once it's placed it keeps that until it has been removed, after its final count or its voiding.
4. A retest tray is never placed before its original's final count.
5. No count is recorded that has more seedlings than seeds, or another number of replicates than its method, and no final count is taken early.
6. No lot, and no test's method, dates, counts or marks, are lost or altered by `void`, `rebook`, or a crash of the robot's library or of the tool. The work carries on after a crash.
7. No test is counted, marked or removed through another lab's or robot's tray, unless someone has deliberately handed over.
8. A test is marked exactly when its tray was seen at the wrong temperature while it grew, whatever its shelf, or its final count fell or was late. No later round loses a mark.
9. A mark never changes a viability, a verdict on sale, or whether a retest is booked.
10. A void test never gives a viability or a verdict on sale, and an accepted test with no mark can never be voided.
11. No void tray is left in a chamber, whenever the voiding or a crash comes.
12. No lot is called fit for sale with a viability below its test's minimum.

## Other rules

### The command line
- A lot's name can be entered only once, and a command that repeats a name adds none of its lots. Names are compared exactly, so case and spaces count.
- In a new name or a reason, white space is any of Unicode's, and so are control characters, along with its line and paragraph separators. Digits are 0 to 9. A name after `--` isn't straight after a day.
- A label's number is read as a number, so `oat/02` is `oat/2`.
- A reason may begin with a dash. But a single word that begins with `--` is taken for an option, so the reason is missing.
- If `-t`, `-r` or `-m` is repeated, only the last is read.
- `rebook` can't take a minimum away.

### Counts and retests
- One tray has all of a test's replicates.
- Day N begins N times 24 hours after the tray was placed, by the robot's clock. Times are shown in UTC.
- Each count is of all seedlings so far. If count days are missed, one count is taken for them all.
- Each test is judged, marked and shown alone, by its own method. A retest isn't averaged with its original.
- There's no last retest. One that's out of tolerance is retested too.
- The tolerance tables' last row is for means of 99% and 2%, and also serves for 0%, 1% and 100%. So `0 0 0 5` is accepted.

### Shelves
- Waiting lots get shelves in the order that they were entered, so a retest goes before newer lots.
- A lot waits, with a warning, until a chamber is at exactly its temperature.
- A waiting tray gets a new shelf if another tray or temperature turns up on its own, or if the robot has neither that shelf nor the tray.
- A tray that's been placed keeps its shelf even if the robot sees that as empty, so one that's taken out by hand can be put back.
- A shelf that the robot lists more than once counts as empty only if it's empty each time.
- A void tray's shelf can be used in the round that frees it, and a rebooked test doesn't wait for the void tray to be out.
- A void tray is removed even if it has lost its shelf. So once a lab has a void test, `--until-done` only ends in a round in which the robot has listed its trays.
- If a test is voided while the robot is placing or counting its tray, nothing is recorded or printed from that answer.

### Temperatures
- In rounding a reading, up means warmer, so -4.5 is -4.
- A reading isn't usable if it's text, even `"20"`, a true or false, NaN, an infinity or a number beyond 64 bits. A tray on such a shelf is listed nowhere. If the shelf is also listed with a usable reading and a tray, that listing still counts.
- A growing tray is judged by every listing that has its exact label. If none does, it's judged by every listing of its booked shelf, whatever is on that.
- A round lists the shelves again before it places, and that list can mark a test too. The warning is logged when that temperature is first listed, and again if it comes back or `run` is restarted.
- A test can be marked in the very round that records its placing.

### The robot's library
- A real library behind src/robot.py would have to know the time and which tray is on each shelf, even after a crash or in a chamber that's out of use.
- A call that fails, crashes or takes over 10 minutes is tried again each round, with no limit, while other trays carry on. So a tray that's lost, or can't be placed, is tried until its test is voided. Its warning is logged when the problem begins.
- A library that hangs isn't restarted, since its arm may still be moving, and it's given no other call. So a call that hangs for good holds up every tray, with warnings, until its process dies or someone restarts `run`.
- `run` stops if the robot fails, crashes or takes over 10 minutes as it first connects, or if the records can't be read or saved.

### Labs and robots
- When `run` refuses a robot's folder as missing or empty, it writes nothing in that or the lab's. Any entry makes a folder not empty, even a hidden one.
- A robot becomes a lab's as its first `run` begins, even if that then can't connect or has no lots. It's also the robot that the lab uses from then on, unless it was refused.
- A lab that has changed robots still owns the old one, until that's handed over.
- `another robot` is the reason given even if that robot is also another lab's, or a `run` is going for either.
- `run` stops if its robot's owner.txt comes to name another lab, but not if that's only deleted.
