# Notes

## Open questions
They keep the numbers that the owner knows them by.
- **4. Does a retest replace its original?** Here it does: it's judged alone, and a lot's viability is that of its first test within tolerance. ISTA's rules would compare the two tests and average them.
- **6. What's fit for sale?** SPEC.md gives no minimum, so the tool reports viability and leaves the verdict to the lab.
- **9. Should a test be withdrawn or restarted by a command?** There's none, so a lot that's entered wrongly stays. A tray that's lost, that's moved by hand before its placing is recorded, or whose shelf is listed but always refused, is tried for ever, with a warning. `--until-done` then never ends.

## Rules that must always hold
1. Viability is the mean of the replicates' percentages, rounded half up to a whole percent.
2. A retest is booked exactly when the spread between the highest and lowest replicate exceeds the table's tolerance for that mean and replicate count.
3. No shelf holds two trays at once. A tray has one shelf, and once it's placed it keeps that until it has had its final count and been removed.
4. A retest tray is never placed before its original's final count.
5. No count is recorded that has more seedlings than seeds, or another number of replicates than its method, and no final count is taken early.
6. A crash, of the robot's library or of the tool, loses no lot and no recorded count, and the work carries on.
7. A lab never counts or removes another lab's tray, unless someone has handed the robot over.
8. A test is marked exactly when its chamber was seen at the wrong temperature while it grew, or its final count fell, and no crash or later round loses a mark.
9. A mark never changes a viability, or whether a retest is booked.

## Other rules
- The robot is the stand-in, robot/labrobot.py. A real library behind src/robot.py would have to know the time and which tray is on each shelf, even after a crash or in a chamber that's out of use.
- The tolerance tables are those in src/viability.stet, for 2, 3 and 4 replicates of 100 seeds. Other numbers of replicates are refused.
- The tables' last row is for means of 99% and 2%, and also serves for 0%, 1% and 100%. So `0 0 0 5` is accepted.
- There's no last retest. One that's out of tolerance is retested too.
- One tray has all of a test's replicates. Its label is the lot's name and the test's number, as in `oat/2`.
- A lot's name can be entered only once, and a lot can't be changed or withdrawn. A command that repeats a name adds none of its lots. Names are compared exactly, so case and spaces count.
- In a new name, white space is any of Unicode's, and so are control characters, along with its line and paragraph separators. Digits are 0 to 9. A name after `--` isn't straight after a day.
- Waiting lots get shelves in the order that they were entered, so a retest goes before newer lots. A retest uses its original's method.
- A lot waits, with a warning, until a chamber is at exactly its temperature. `--until-done` waits for it too.
- Day N begins N times 24 hours after the tray was placed, by the robot's clock. Times are shown in UTC.
- Each count is of all seedlings so far. Only the final one decides viability and retests.
- If count days are missed, one count is taken for them all. A final count that's a day or more late still stands, and the report marks it.
- A test that's out of tolerance shows its mean, but gives the lot no viability.
- A call to the robot that fails, crashes or takes over 10 minutes is tried again each round, with no limit, while other trays carry on. Its warning is logged when the problem begins. But while a call is still hanging, the robot is given no other.
- A library that hangs isn't restarted, since its arm may still be moving. It's only connected again after its process has died, so a call that hangs for good holds up every tray, with warnings, until someone restarts `run`.
- A tray that hasn't been placed gets a new shelf if another tray or temperature turns up on its own, or the robot stops listing that. It keeps an unlisted shelf only if the robot says that it has the tray, as after a placing that gave no answer.
- A tray that's been placed keeps its shelf even if the robot sees that as empty, so one that's taken out by hand can be put back.
- A shelf that the robot lists more than once counts as empty only if it's empty each time.
- `run` stops if the robot fails, crashes or takes over 10 minutes as it first connects, or if the records can't be read or saved. Only one `run` at a time can use a lab's folder, or a robot's.
- A robot becomes a lab's as its first `run` begins, even if that then can't connect or has no lots. A lab may have had several robots.
- A round lists the shelves before it counts and again before it places, and either list can mark a test. Every listing of a shelf counts, even one with no tray on it. The warning is logged when that temperature is first listed, and again if it comes back or `run` is restarted.
- A test can be marked from the round that records its placing until its final count.
- A list that hangs is like any other call that does, so counts wait until it has ended.
- Once `run` has found the robot's folder, it starts itself again in the same process (src/robot_grant.stet says why). So `ps` lists it as `germinate run …`, and `top` as `exe`.
