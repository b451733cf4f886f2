# Notes

## Open questions
There are none. REVIEWS.md has cases for the owner to decide.

## Rules that must always hold
1. Viability is the mean of the replicates' percentages, rounded half up to a whole percent.
2. A retest is booked exactly when the spread between the highest and lowest replicate exceeds the table's tolerance for that mean and replicate count.
3. No shelf holds two trays at once. A tray has one shelf, and once it's placed it keeps that until it has been removed, after its final count or its voiding.
4. A retest tray is never placed before its original's final count.
5. No count is recorded that has more seedlings than seeds, or another number of replicates than its method, and no final count is taken early.
6. A crash, of the robot's library or of the tool, loses no lot and no recorded count, and the work carries on.
7. No test is counted, marked or removed through another lab's or robot's tray, unless someone has deliberately handed over.
8. A test is marked exactly when its chamber was seen at the wrong temperature while it grew, or its final count fell, and no crash or later round loses a mark.
9. A mark never changes a viability, a verdict on sale, or whether a retest is booked.
10. A void test never gives a viability, and an accepted test with no mark can never be voided.
11. No void tray is left in a chamber, whenever the voiding or a crash comes.
12. Neither `void` nor `rebook` loses or alters any test's method, dates, counts or marks.
13. No lot is called fit for sale with a viability below its test's minimum.
14. A void test never shows a verdict on sale.
15. A lab that gives no minimum gets the same answers as before.
16. A growing tray that the robot lists at the wrong temperature is marked, whatever its shelf.

## Other rules
- The robot is the stand-in, robot/labrobot.py. A real library behind src/robot.py would have to know the time and which tray is on each shelf, even after a crash or in a chamber that's out of use.
- The tolerance tables are those in src/viability.stet, for 2, 3 and 4 replicates of 100 seeds. Other numbers of replicates are refused.
- The tables' last row is for means of 99% and 2%, and also serves for 0%, 1% and 100%. So `0 0 0 5` is accepted.
- A retest is judged alone, and isn't averaged with its original.
- There's no last retest. One that's out of tolerance is retested too.
- One tray has all of a test's replicates. Its label is the lot's name and the test's number, as in `oat/2`.
- A lot's name can be entered only once, even if the lot has been withdrawn. A command that repeats a name adds none of its lots. Names are compared exactly, so case and spaces count.
- In a new name, white space is any of Unicode's, and so are control characters, along with its line and paragraph separators. Digits are 0 to 9. A name after `--` isn't straight after a day.
- Waiting lots get shelves in the order that they were entered, so a retest or a rebooked test goes before newer lots. A retest uses its original's method.
- Each reading of a chamber is rounded half up to a whole degree, and that's its temperature for placing, warnings and marks. Up means warmer, so -4.5 is -4.
- A shelf whose reading isn't a usable number counts as unlisted, with a warning that names it. That's any text, even `"20"`, a true or false, NaN, an infinity or a number beyond 64 bits. If the shelf is also listed with a usable reading and a tray, that listing still counts.
- A lot waits, with a warning, until a chamber is at exactly its temperature. `--until-done` waits for it too.
- Day N begins N times 24 hours after the tray was placed, by the robot's clock. Times are shown in UTC.
- Each count is of all seedlings so far. Only the final one decides viability and retests.
- If count days are missed, one count is taken for them all. A final count that's a day or more late still stands, and the report marks it.
- A test that's out of tolerance shows its mean, but gives the lot no viability and no verdict on sale.
- A call to the robot that fails, crashes or takes over 10 minutes is tried again each round, with no limit, while other trays carry on. So a tray that's lost, or can't be placed, is tried until its test is voided. Its warning is logged when the problem begins. But while a call is still hanging, the robot is given no other.
- A library that hangs isn't restarted, since its arm may still be moving. It's only connected again after its process has died, so a call that hangs for good holds up every tray, with warnings, until someone restarts `run`.
- A tray that hasn't been placed gets a new shelf if another tray or temperature turns up on its own, or the robot stops listing that. It keeps an unlisted shelf only if the robot says that it has the tray, as after a placing that gave no answer.
- A tray that's been placed keeps its shelf even if the robot sees that as empty, so one that's taken out by hand can be put back.
- A shelf that the robot lists more than once counts as empty only if it's empty each time.
- `run` stops if the robot fails, crashes or takes over 10 minutes as it first connects, or if the records can't be read or saved. Only one `run` at a time can use a lab's folder, or a robot's.
- `run` also stops if its robot's owner.txt comes to name another lab, but not if that's only deleted.
- A robot becomes a lab's as its first `run` begins, even if that then can't connect or has no lots. It's also the robot that the lab uses from then on, unless it was refused.
- A lab that has changed robots still owns the old one, until that's handed over.
- `another robot` is the reason given even if that robot is also another lab's, or a `run` is going for either.
- A round lists the shelves before it counts and again before it places, and either list can mark a test. The warning is logged when that temperature is first listed, and again if it comes back or `run` is restarted.
- A growing tray is judged by every listing that has its exact label. If none does, it's judged by every listing of its booked shelf, whatever is on that. A tray on a shelf with no usable reading is listed nowhere.
- A test can be marked from the round that records its placing until its final count or its voiding.
- A list that hangs is like any other call that does, so counts wait until it has ended.
- `run` refuses a robot's folder that's missing or empty, and writes nothing in it or the lab's. A missing one may be left behind, empty. Any entry counts, even a hidden one.
- Only a lot's latest test can be voided, and only if it's waiting, growing, or accepted with a mark. It then gains no counts or marks, and gets no retest. Its lot is withdrawn until it's rebooked.
- A label's number is read as a number, so `oat/02` is `oat/2`. A reason has the same white space and control characters as a name, and may begin with a dash. But a single word that begins with `--` is taken for an option, so the reason is missing.
- `void` and `rebook` are all or nothing, and name the first test or lot that they refuse.
- A shelf that's kept for a void test stays kept until the robot says that the tray is out, even if no placing was recorded. It can then be used in the same round.
- A void tray that the robot has is removed even if no shelf is kept for it, as when it was moved by hand before its placing was recorded. So once a lab has a void test, `--until-done` only ends in a round in which the robot has listed its trays.
- If a test is voided while the robot is placing or counting its tray, nothing is recorded or printed from that answer.
- A rebooked test has the void test's method, except for the options given. Days that are given replace all of the old ones. It starts unmarked, and doesn't wait for the void tray to be out.
- Each test is judged, marked and shown by its own method.
- A minimum is part of a test's method, and is optional. `rebook` can give one or change it, but can't take it away. If `-m` is repeated, only the last is read, as with `-t` and `-r`.
- An accepted test that has a minimum makes its lot fit for sale if its viability is at or above that, and unfit if it's below. Either ends the lot's testing, unless the test has a mark and is voided and rebooked.
