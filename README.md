# germinate

`germinate` is a command for a seed testing lab. It runs germination tests on the lab's robot, works out each seed lot's viability, and says whether the lot is fit for sale.

A technician enters the lots and their test method. The tool has the robot put each lot's tray on a free shelf at the right temperature, and count its seedlings on the method's days. If the replicates' final counts disagree by more than the tolerance table allows, it books a retest. Otherwise their mean is the lot's viability.

**The robot here is a stand-in** (robot/labrobot.py), which makes its counts up. src/robot.py is where the real library goes.

**The tolerance tables need checking against a published copy.** They were worked out by Miles's formula for a two-way test at 2.5%, on which ISTA's are based, and rounding may move a row's edge by one. The closest calls are two replicates at a mean of 80% or 21% (12, all but 13), and four at 67% or 34% (18, all but 19). At a mean of 1% they allow more than the formula: 4 for three replicates in place of 2, and 5 for four in place of 3.

Read the [known limits](#known-limits) before you rely on a result. NOTES.md has the rules that must always hold, and the finer points that this page leaves out.

## Try it
You need Linux, Python 3.11 and Stet. From the top of this project, build the program and put it on your path. If you move it, keep the folder germinate.foreign beside it.

    stet build -o tmp/germinate
    export PATH="$PWD/tmp:$PATH"

Next, make a folder for the stand-in robot. These settings make its clock move six hours each round, and make the counts of the first oat tray disagree. The top of robot/labrobot.py lists the others.

    cd "$(mktemp -d)"
    mkdir robot
    echo '{"clock": {"start": "2027-03-01T09:00:00Z", "step_hours": 6},
           "counts": {"oat/1": [70, 90, 80, 80]}}' > robot/setup.json

Now enter two lots that need a viability of 85%, run their tests, and ask for the results.

    germinate add oat rye --temperature 20 --day 4 --day 7 --minimum 85
    germinate run --robot robot --every 10ms --until-done
    germinate report

`run` prints each placing and count as it happens. The report then shows that the oats were retested and are fit for sale, and that the rye isn't.

```text
LOT  TEST  SHELF  SEEDLINGS    VIABILITY  STATUS
oat  1            70 90 80 80             retest booked: spread 20 exceeds 16 for a mean of 80%
oat  2            89 93 92 92  92%        accepted: spread 4 is within 11 for a mean of 92%, fit for sale: meets the minimum of 85%
rye  1            59 64 59 59  60%        accepted: spread 5 is within 19 for a mean of 60%, unfit: below the minimum of 85%
```

## Everyday use
In a lab, leave `germinate run --robot DIR` running, and use the other commands beside it. Each has a `--help`. The exit code is 2 for a wrong command line, and 1 for a command that's refused or fails.

The lab's records are in book.json, in the folder `lab` or the one that `--lab` names. `add` and `run` create that folder, but the other commands refuse one that doesn't exist.

### Entering lots
`add` books a test for each lot that you name. A test is known by its lot's name and its number, as in `oat/2`, which is also the label of its tray. These options give its method:
- `-t` or `--temperature` is the chamber's temperature, in whole °C.
- `-d` or `--day` is a day to count on. Repeat it for each day, as in `-d 4 -d 7`. The latest is the final count.
- `-r` or `--replicates` is the number of replicates of 100 seeds. It can be 2, 3 or 4, and is 4 if you leave it out.
- `-m` or `--minimum` is the lowest viability that's fit for sale, as a whole number from 1 to 100. You can leave it out.

`add` exits with 2, and adds nothing, if an option is wrong, or if a name begins or ends with white space, has a control character, or is all digits and comes straight after a day. So put a lot that's a number first, as in `germinate add 1042 -t 20 -d 7`.

### Running the robot
`run` works in *rounds*. In each, it checks the chambers' temperatures, counts the trays that are due, removes those whose tests have ended, and places those that are waiting. It then waits for a minute, or as long as `--every` says. With `--until-done`, it stops once every test has ended and its tray is out.

You can stop `run` and start it again at any time, and it carries on by itself if the robot's library crashes. A second `run` for the same lab or robot is refused. So is a robot's folder that's missing or empty, and a missing one may be left behind, empty. For the stand-in, a setup.json of `{}` is enough.

### The verdict on sale
When a test is accepted, its viability is compared with its minimum. One of these then ends the line that `run` prints, and follows the status in the report, before any marks:
- `, fit for sale: meets the minimum of 85%`
- `, unfit: below the minimum of 85%`

Either way, the lot's testing has ended, and its viability is shown. A verdict isn't a mark, so an unfit test with no mark can't be voided. There's no verdict for an early count, a void test or a test with no minimum.

**A test that's out of tolerance is retested even if its mean is below the minimum.** It gives no viability and no verdict itself. The retest has the same method, including the minimum.

### Temperatures
Each of the robot's readings is rounded half up to a whole degree, for placing, warnings and marks. So 19.5, 20.0 and 20.4 are all 20 °C, and 45.5 is 46 °C. A shelf whose reading isn't a usable number counts as unlisted, so it gets no tray and marks none. `run` names it in a warning, and carries on with the others.

### Marks
A test's status ends with any of these, in this order. They're for the lab to judge, and change no viability, retest or verdict on sale, but they let an accepted test be voided.
- `(counted late, on day 9)`: the final count was a day or more late.
- `(chamber was at 45 °C)`: the robot listed the growing tray at another temperature than the method's, on whichever shelf. Only if it's listed nowhere does its booked shelf decide, though that's always the one in the report. `run` checks that each round, before it counts, and warns too. Of several temperatures, this is the furthest from the method's, and on a tie the first seen. An unlisted shelf or a failed list marks nothing, and a retest or a rebooked test starts unmarked.
- `(count fell from 80 82)`: some replicate's final count is lower than it was at an earlier count. This is the latest such count.

### Voiding and rebooking
If a test has gone wrong, end it for good with `void`, as in `germinate void oat/2 rye/1 --because 'set up wrongly'`. Each test has to be its lot's latest, and be waiting, growing, or accepted with a mark. An accepted test with no mark stands.

The report keeps a void test's latest count and its marks, gives it no viability, and says `void: REASON`. The next round has the robot remove its tray. Its lot is then withdrawn: the name stays taken, and `--until-done` waits only for the tray to be out.

`rebook` books a new test for each withdrawn lot, as in `germinate rebook oat rye -t 20`, in the lot's old place in the queue. It has the void test's method, except for any `-t`, `-d`, `-r` or `-m`, which are read as in `add`. Days that are given replace all of the old ones.

Both commands print nothing and need no robot. If either refuses a test or a lot, it names the first that it refuses, exits with 1 and changes nothing. `void` exits with 2 for a label that doesn't end in `/` and digits, or a reason that's missing, is blank, begins or ends with white space, or has a control character.

## Labs and robots
### A robot belongs to one lab
That's the first lab that's run on it, and `run` for any other exits with 1 and moves nothing. The robot's folder has an owner.txt, with the lab's real path and the random id from the lab's id.txt, and both have to match.
- Another spelling of the folder, or a link to it, is the same lab. So is a backup that's put back in the same place, with its id.txt.
- **A lab that's been moved, renamed or copied counts as another lab.** So does a new lab in the old one's place.
- **To hand a robot over,** stop `run`, delete owner.txt from the robot's folder, and run the new lab. First let the old lab finish, or take its trays out, since a label doesn't say whose tray it is. A lab that has only moved can leave its trays where they are.

### A lab uses one robot at a time
While a lab has any shelf booked, even for a waiting or void test, `run` on any other robot exits with 1 and says `another robot`. It moves nothing, marks nothing and doesn't take that robot. Once the report shows no shelf, the lab may change robots. The lab's folder has a robot.txt, with the robot's real path and the random id from the robot's robot-id.txt, and both have to match.
- Another spelling of the robot's folder, or a link to it, is the same robot. **One that's been moved, renamed or copied counts as another,** and so does a new one in its place.
- **To free a lab whose robot has moved,** stop `run`, delete robot.txt from the lab's folder, and run the lab on the robot's new folder. Its tests carry on. If the lab has moved too, hand the robot over as well.
- **To free a lab whose robot is gone for good,** stop `run`, and first `void` each waiting or growing test that has a shelf, or the new robot's chambers could mark it. Then delete robot.txt, `rebook` those lots, and run the lab on the new robot. Any trays in the old one have to be taken out by hand.

### If a folder changes under `run`
Once the lab's folder or the robot's is gone, or is no longer the one that `run` began with, `run` exits with 1 and says which. The newcomer's records and trays stay as they are. That goes for a folder that's deleted, moved, relinked, or given another's files, and for a copy that's put in its place, though a new `run` accepts that as a backup. A step that was under way isn't recorded, and the right lab's next run on the right robot repeats it.

The lab is checked before and after each reading or saving of its records, and the robot before and after each call. So a change between rounds is noticed in the next, and one during a call when that ends or times out.

## Known limits
### Slips that get through
- A stray word in `add` becomes a lot, so the method can be wrong. `-d 4 and 7` makes day 4 the final count, and adds lots named `and` and `7`. `-m 8 5` sets a minimum of 8%, and adds a lot named `5`. The report doesn't show a test's days, and doesn't show its minimum until the verdict, when an unmarked test stands. So look for stray lots in the report while there's still time to void.
- A rebooking can lower the minimum, and the report doesn't show the old one.
- Any folder that isn't empty passes for a robot's.
- A mistyped `--lab` takes a robot that has no owner yet. The right lab is then refused until the robot is handed over.

### Harm that gets no mark
- A tray gets no mark for being out of its chamber, even for days, or for being in a chamber that the robot doesn't list.
- If the robot fails to list its shelves, a count goes ahead with the temperature unchecked, even if it's the final count.
- A tray isn't marked until its placing has been recorded, so crashes during a placing can hide a hot chamber.
- Nobody sees a chamber's temperature between rounds, or while `run` is stopped.
- A test gets no mark for an early count that was missed.

### Lost or restored records
- A backup from before a placing leaves that lot stuck, since the robot already has its tray. If no other shelf is free, there's no warning either.
- A lost book.json passes for an empty lab.

### Trays that are left behind
- A tray that's moved by hand before its placing is recorded can lose its shelf, and be left behind when the lab changes robots, even if it's void. Take it out first.
- After a handover, the new lab can remove a tray that the old one left, if it has a test with the same label.

### A library that keeps failing
A library that keeps crashing or miscounting prints a stack trace every round, which can bury the warnings.

### Folders that change at the wrong moment
A check of a folder and the step after it can't be made one, so it's best to stop `run` before you change its folders. A change can get through at these moments:
- As `run` starts, while it takes its locks and its robot.
- Between a check and the end of the save that follows it, when that one save could reach the new lab.
- Between a check and the restart of a library that had crashed, when that one call could reach the new robot, and place or remove a tray there. Its answer isn't recorded.
- While a folder's files are being deleted or overwritten one by one, until that reaches its id. Nor is a folder noticed if it's swapped and put back between two checks.

## What's proved
`stet prove` shows that the following hold for every input. The *book* is the lab's records, in book.json. A shelf is *kept* for a tray when the book reserves it for that tray.

**Results**
- Viability is the mean of the replicates, rounded half up.
- A lot gets a retest exactly when a final count's spread exceeds the tolerance for its mean and number of replicates. A spread of 4 or less never gets one, nor does a mean of 0% or 100%, and a spread over 20 always does.
- A count is final exactly when it's dated on or after the method's last day. Every recorded count has its method's number of replicates.
- A tray's next count falls due on the earliest of its days that hasn't had one.

**Fit for sale**
- A test has a verdict on sale exactly when it has a minimum, is accepted and isn't void. The verdict is fit if its viability is at or above its minimum, and unfit if it's below, whatever its marks.
- Only a lot's latest test can have a verdict, so a lot that has one has no test waiting or growing.
- In the report, the verdict comes between a finished test's status and its marks, beside the viability that was judged. A void test's status has only its reason and its marks.
- After a count, `run` takes the verdict from that tray's test, as it has just been saved. Printing it is only tested.

**Shelves**
- A shelf is kept for one tray at most, and a tray has one shelf at most.
- A tray is only given a shelf that the robot has just listed as empty and at the method's temperature, and that isn't kept for another. When shelves are given out, no waiting tray is left without one while such a shelf is spare.
- The robot is only told to place a tray on the shelf that's kept for it, and never if its latest list had another tray there. The shelf has to be on that list, unless the robot says that it already has the tray.
- A placed or void tray keeps its shelf until its test has ended and the robot has said that it's out.
- A waiting tray only loses its shelf if the robot lists another tray there, lists it as empty at another temperature, or has neither the shelf nor the tray.

**Retests**
- The robot isn't told to place a retest until the saved records have its original's final count, dated on or after the last day and out of tolerance.
- It isn't told to place a tray that's recorded as placed. It's only told to remove one that has had its final count or is void.

**Voiding and rebooking**
- The book lets a test be voided exactly when it's its lot's latest, isn't void, and isn't an accepted test with no mark. No book has a void test that's accepted with no mark.
- A void test's viability cell in the report is empty.
- Voiding changes nothing but that test's reason. No command saves a book in which a void test has changed, so it gains no count or mark.
- The book lets a lot be rebooked exactly when its latest test is void. That adds one waiting test, and changes no other test, no shelf and no lot's place in the queue.
- A void test is given no shelf, and the robot isn't told to place one that was void when the round gave out the shelves.
- `run` never voids or rebooks a test.

**Marks**

Here a tray's shelf is any on which the robot lists it, or if there's none, the one that's kept for it.
- A chamber's mark is a temperature, other than the method's, that the robot listed for that growing tray's shelf. Marking changes nothing else, so no count, viability or retest. A test starts unmarked.
- If a round gets a list with a wrong temperature for a growing tray's shelf, the test's mark is at least that far from the method's temperature. The mark is saved, unless the run stops first. That every round asks for the list before it counts is only tested.
- No command saves a book in which a mark has gone, or has changed to a temperature that's no further from the method's.
- A count fell exactly when some replicate was higher at an earlier count than at the final one. The count that it fell from is the latest such count.
- A final count is late exactly when it comes 24 hours or more after the method's last day began.

**Folders**
- The robot is never asked to list its shelves, or to place, count or remove a tray, without a new check of a folder. A round never reads or saves the book without a new check of the lab's. That the checks notice the right things, and in the right folder, is only tested.

**Records**
- Each count that's accepted from the robot is saved for the tray that was counted, with its date and numbers unchanged, unless the test is void by then or the run stops first. So is each placing that the robot confirms, with the robot's date. Neither changes another lot or any shelf.
- No command saves a book that has lost or altered a test's method, a date or a count that the file had.

### Where the proofs stop
- They're about what the tool asks of the robot and what it saves. Nothing is proved about the Python code, and the robot's clock, list and answers are taken at their word. So it's up to the robot to refuse a shelf that someone has filled since its list.
- They go by the robot's list once its readings are rounded. It's proved that this makes no shelf up, and only leaves one out for its own reading. The rounding, and which readings are usable, are only tested.
- They're about the book as a round last read or saved it. It's only tested that the book is read back as it was saved, that an older one is converted with nothing lost, and that no other `run` uses the lab or the robot meanwhile.
- Those about the report cover one test's viability and status. That these are printed beside the right lot and test is only tested.
- They don't say that the rounds get a test done, since a tool that never called the robot would break none of them. That's only tested.
- A tray is known by its label alone. It's proved that `run` checks the robot's owner and the lab's robot before it connects, but the checks themselves are only tested.

## What's checked at run time
- The robot has to return one count for each replicate, from 0 to the number of seeds. Otherwise nothing is recorded, and the tray is counted again.
- Whenever book.json is read, it's refused as damaged unless the retests follow the tolerances, each count has its method's replicates, no final count is early, no void test is an accepted one with no mark, each kept shelf is for a test that's been booked, no tray has two shelves and each growing tray has one.
- As each step is saved, its tray has to be at the right stage in the latest book, or the run stops. If it's void, the step is dropped.

## What's only tested
Tests try each of these on some inputs, but nothing proves them:
- The numbers in the tolerance tables, against the formula that they come from, and which table and row a count gets, including the last row for means of 0%, 1% and 100%.
- That every lot gets its result, and that the robot's own shelves never hold two trays. These are tested against a robot that crashes and hangs, with shelves that come and go, and through kills, power cuts and a failing disk.
- That the session carries on after the Python process really dies at any call, and that the robot gets no second call while one hangs. The second is tested on src/robot.py alone, without the ten-minute wait.
- That every void tray is removed, even if it's voided as it's placed or counted, has lost its shelf, or the run is killed.
- How `void` and `rebook` read their labels, names and reasons, which method a rebooked test gets, and that each is all or nothing.
- How `-m` is read, which minimum a rebooked test gets, the minimum that a verdict quotes, and that records from before there were minimums still run.
- That only the first lab gets a robot, however folders are spelled, copied or swapped between runs, and if two start at once.
- That a lab keeps to one robot while it has a shelf booked, in the same cases.
- That `run` stops, and changes no file, if either folder is deleted, moved, relinked or replaced during any of the robot's calls or between rounds, and after a real crash of the library.
- That a missing folder, or a robot's empty one, is refused and nothing is written, which names `add` refuses, and the warnings about chambers and their readings.
- That a round counts the trays that are due, the order of lots, that no two trays share a label, commands that run at once, and the rest of the report, including its layout and the marks that it prints.

## Coming from an older build
- Records that have names which `add` now refuses still open and run.
- Records from before there was `void` still open. The next command that saves them, even a `run` with nothing to do, rewrites them in a form that an older build refuses.
- Once the records have a minimum, a build from before there were minimums refuses them as damaged, and changes nothing. So restart any older `run` with this build before you give one.
- A robot that was last run before there were owners has none yet. If two labs took turns on it, see that only one's trays are in it before the next run.
- Records from before there was a robot.txt take the next robot that they're run on, so see that it's the one with their trays.

## Working on the code
A change has to pass `stet prove --thorough`, and then `stet test --thorough --scripts`. The code is in src/:
- main.stet has the claims that hold for the whole program. command_line.stet reads the arguments, by the rules in wording.stet, and commands.stet carries them out.
- viability.stet, lot.stet and book.stet have the lab's rules, and report.stet puts the results into words. book_file.stet saves the book.
- rounds.stet has the steps of a round. pairing.stet decides which lab and robot a run has, and identity.stet tells one folder from another.
- chambers.stet and readings.stet put the robot's calls into the lab's terms. robot.stet declares those calls, and robot.py answers them.

A module's own tests are beside it. Those of the whole tool are in src/scenarios/, with a file for each subject. The scripts in test/ try the built program, and share test/helpers.sh.
