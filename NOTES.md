# Notes

## Open questions
1. **Which robot library?** SPEC.md names none. robot/labrobot.py stands in for it, and makes its counts up. The real one has to be put behind src/robot.py, and has to know the time and which tray is on each shelf, even after a crash.
2. **Which tolerance tables?** SPEC.md gives none. Those in src/viability.stet are for 2, 3 and 4 replicates of 100 seeds, and were worked out by Miles's formula for a two-way test at 2.5%, on which ISTA's are based. No published copy was at hand, and rounding may move a row's edge by one, so check them against the lab's rules before use. Other numbers of replicates are refused.
3. **Does a retest replace its original?** Here it does: it's judged alone, and a lot's viability is that of its first test within tolerance. ISTA's rules would compare the two tests and average them.
4. **Is there a last retest?** SPEC.md says "exactly when", so a retest that's out of tolerance is retested too, with no limit.
5. **What's fit for sale?** SPEC.md gives no minimum, so the tool reports viability and leaves the verdict to the lab.

## Rules that must always hold
1. Viability is the mean of the replicates' percentages, rounded half up to a whole percent.
2. A retest is booked exactly when the spread between the highest and lowest replicate exceeds the table's tolerance for that mean and replicate count.
3. No shelf holds two trays at once.
4. A retest tray is never placed before its original's final count.
5. No count is recorded that has more seedlings than seeds, and no final count is taken early.
6. A crash, of the robot's library or of the tool, loses no lot and no recorded count, and the work carries on.
