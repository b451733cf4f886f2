# Reviews
Bugs 1 to 5 have been fixed since these were written. The owner has settled case 1: a test that's out of tolerance is retested whatever its mean. The other numbered cases stand.

## 2027-01-07, at 18b1a77
Two bugs, both seen on the built program with the stand-in robot. Neither gives any warning.

### Bug 1: a `run` that's going serves whichever lab takes its folder's place
One lab gets another's result, and a lot whose tray would count 41% is called fit for sale.

    mkdir r1 r2
    clock='"clock": {"start": "2027-03-01T09:00:00Z", "step_hours": 24}'
    echo "{$clock, \"counts\": {\"rye/1\": [90, 91, 92, 90]}}" > r1/setup.json
    echo "{$clock, \"counts\": {\"rye/1\": [40, 41, 42, 40]}}" > r2/setup.json
    germinate --lab north add rye -t 20 -d 4 -m 85
    germinate --lab south add rye -t 20 -d 4 -m 85
    timeout 2 germinate --lab south run --robot r2    # south's rye/1 is now growing in r2
    ln -s north lab
    germinate run --robot r1 --every 1s --until-done &    # north's is now growing in r1
    sleep 2; ln -sfn south lab; wait
    germinate --lab south report

- **The right answer:** r1 is north's, so nothing of it is counted or removed for south. NOTES.md's rule 7 says that a lab never counts or removes another lab's tray without a handover, and there was none. A new `run` of the same command is refused with "the robot belongs to another lab".
- **What it did:** it counted and removed north's tray, and exited with 0. South's report has `90 91 92 90`, `91%` and `fit for sale: meets the minimum of 85%` with no mark, while its own tray is still in r2, uncounted. North has no count, and its next run warns that `rye/1 isn't in any chamber`.

It needs no link. With `oat/1` growing and `run` left going at the default `--every`, do `mv lab old`, `add oat -t 20 -d 7` and `void oat/1 --because slip` between two rounds. The next round removes the old lab's growing tray. Other lots in the new lab get placed and counted. README.md says that a new lab in the old one's place counts as another lab.

### Bug 2: a tray that the robot lists in a chamber at 45 °C gets no mark, if it was moved there
    mkdir robot
    echo '{"clock": {"start": "2027-03-01T09:00:00Z", "step_hours": 24},
           "chambers": {"A": {"temperature": 20, "shelves": 1}, "H": {"temperature": 45, "shelves": 1}},
           "counts": {"oat/1": [90, 91, 92, 90]}}' > robot/setup.json
    germinate add oat -t 20 -d 7 -m 85
    timeout 2 germinate run --robot robot    # places oat/1 on A1
    sed -i 's/"A1"/"H1"/' robot/state.json   # someone puts it back on the wrong shelf
    germinate run --robot robot --every 1ms --until-done
    germinate report

- **The right answer:** a warning, and `(chamber was at 45 °C)` in the report. Every round for seven days, the robot listed H1 at 45 °C with `oat/1` on it. By rule 8, a test is marked exactly when its chamber was seen at the wrong temperature while it grew. NOTES.md expects trays to be taken out and moved by hand.
- **What it did:** it gave no warning and no mark, and said `fit for sale: meets the minimum of 85%`. `void oat/1` is then refused, since the test "stands", so the lot can't be tested again.

It goes wrong the other way too. Move the tray to C1 at 20 °C, and only then set chamber A to 45 °C. The test is marked `(chamber was at 45 °C)` for a chamber that it had left, so a sound result can be voided.

### For the owner to decide
Each of these was tried. README.md or NOTES.md allows it or leaves it open, but it could hurt.
1. **A lot that's below its minimum can take more shelf time, and end up fit** (NOTES.md, question 10). With `-m 85`, `70 90 80 80` is retested, and `85 85 85 85` then makes it fit. Even `5 40 10 20` is retested. The ticket ends testing there, and SPEC.md books the retest.
2. **A mistyped minimum can't be seen until it's too late.** `add oat -t 20 -d 2 -m 8 5` enters oat with a minimum of 8%, and a lot named `5`. The report shows no minimum until the verdict. Then 40% is `fit for sale: meets the minimum of 8%`, and the test stands. Also, `-m 85 %` adds a lot named `%`, and `-m abc -m 85` is accepted.
3. **An unfit lot can be made fit by lowering its minimum.** An 80% test that was unfit at 85%, and late, was voided and rebooked with `-m 8`. The next 80% was fit, and the report no longer shows the 85% anywhere.
4. **A crash can hide a hot chamber.** The library crashed after placing a tray, and again when the next round repeated that placing. That round listed the tray at 45 °C. The chamber then recovered, and the lot was fit with no mark. NOTES.md only marks from the round that records the placing, but rule 8 has no such exception.
5. **An unmarked test may not have been watched.** One whose chamber was unlisted from the day after its placing, and one whose day 4 count was never taken, were both fit with no mark or warning.
6. **A backup from before a placing leaves that lot stuck.** With the tray on A1, every round fails with `oat/1 is already on A1`. If the chamber has no other free shelf, the lot waits with no warning at all.
7. **A lost book.json passes for an empty lab,** even in a folder that has been run before. Deleted under `run --until-done`, it ended the run with 0 and a tray still in its chamber. `report` printed an empty table.
8. **Two slips in `run` still get through.** Any folder that isn't empty passes for a robot's, so `--robot notes` recorded a placing that the right robot never had. And on a robot's first run, `--lab lba` takes it for a new, empty lab, so the right lab is refused until owner.txt is deleted.
9. **After a handover, the new lab can remove the old one's growing tray.** Both had an `oat/1`. The new one's couldn't be placed, and voiding it removed the old one's. README.md does say to take the trays out first.
10. **The tolerance tables still need checking against a published copy,** which wasn't to hand. `73 86` is retested, by the row that README.md calls one of the closest, and `0 0 0 5` is accepted.

### What else was tried, with nothing wrong
- The 24 given cases.
- Twelve random labs of 25 lots, with means at and around their minimums, through library crashes, kills, and voids and rebookings beside `run`. All 410 rows matched a separate model, no shelf had two trays, and no tray was left.
- `-m` at and past its limits and in other spellings, days up to the largest integer, and names with slashes, quotes, emoji or 100,000 letters.
- Counts that are too high, negative, too many or not whole numbers, among good trays.
- 40 `add`s at once beside `run`, and a second `run`.
- A book that's empty, cut short or a link. A lab behind a link, and a lab and a robot in one folder or one inside the other.
- Size. With 50,000 finished lots, `add` and `report` take 0.3 s, and rehearsing 16 more takes 15 s. Rehearsing 1,000 lots at once takes 22 s, and 3,000 take 131 s, but a lab would spread that over months.

A call that hangs for ten minutes and a power cut weren't tried.

## 2027-01-07, a second review, at 38100c7
Three more bugs, all seen on the built program with the stand-in robot. The code hasn't changed since the review above, so its two are still open, and the numbers go on from there. Each script starts in an empty folder.

### Bug 3: one temperature with a decimal point stops every mark and every placing
    mkdir robot
    setup() {
      echo '{"clock": {"start": "2027-03-01T09:00:00Z", "step_hours": 24},
             "chambers": {"A": {"temperature": '$1', "shelves": 2}, "B": {"temperature": '$2', "shelves": 2}},
             "counts": {"oat/1": [90, 91, 92, 90]}}' > robot/setup.json
    }
    setup 20 25
    germinate add oat -t 20 -d 7 -m 85
    timeout 2 germinate run --robot robot    # places oat/1 on A1
    setup 45.5 25                            # its chamber overheats
    germinate run --robot robot --every 1ms --until-done
    germinate report

- **The right answer:** a warning about the chamber, and a mark, as `setup 45 25` gives. The library listed A1 at 45.5 °C in every round for seven days, and never failed or crashed. Rule 8 marks such a test. No document says that a chamber's temperature has to be a whole number, and the one that matters here is a faulty chamber's.
- **What it did:** it said `fit for sale: meets the minimum of 85%` with no mark, and exited with 0. `void oat/1` is then refused, since the test "stands". The one warning was `couldn't list the shelves: the robot's library crashed`, which is untrue. The real reason is only in some 200 lines of panic traces.

`setup 45.0 25` does the same. So does `setup 45 25.5`, where the fraction is in a chamber that no lot uses. And with B at 22.5 or 20.0 from the start, no tray is ever placed, though A is empty and at exactly 20.

### Bug 4: after its library crashes, `run` carries on with whichever robot has taken its robot's folder
This is like bug 1, but here the lab's folder is never touched, so README.md's advice on that doesn't cover it.

    mkdir robot r2
    clock='"clock": {"start": "2027-03-01T09:00:00Z", "step_hours": 24}'
    echo "{$clock, \"counts\": {\"rye/1\": [40, 41, 42, 40]}, \"crash_after\": [1]}" > robot/setup.json
    echo "{$clock, \"counts\": {\"rye/1\": [90, 91, 92, 90]}}" > r2/setup.json
    germinate --lab north add rye -t 20 -d 4 -m 85
    germinate --lab south add rye -t 20 -d 4 -m 85
    timeout 2 germinate --lab south run --robot r2    # south's rye/1 is now growing in r2
    germinate --lab north run --robot robot --every 3s --until-done &
    sleep 2; mv robot r1; mv r2 robot; wait
    germinate --lab north report

- **The right answer:** north gets nothing from that robot, whose owner.txt names south. That's rule 7, and there was no handover. A new `run` of the same command is refused with "the robot belongs to another lab".
- **What it did:** it counted and removed south's tray, and exited with 0. North's report has `91%` and `fit for sale: meets the minimum of 85%` with no mark, while its own tray, which would count 41%, is still in r1. South's test is lost, and its next run warns that `rye/1 isn't in any chamber`.

The crash can also come well after the move. Until then the robot's calls fail with `Permission denied`, and after it the result is the same. With a link that was switched in place of the move, they went on failing, and no harm was done.

### Bug 5: a lab's second robot marks the tests that are growing in its first
    mkdir r1 r2
    clock='"clock": {"start": "2027-03-01T09:00:00Z", "step_hours": 24}'
    echo "{$clock, \"counts\": {\"oat/1\": [90, 91, 92, 90]}}" > r1/setup.json
    echo "{$clock, \"chambers\": {\"A\": {\"temperature\": 30, \"shelves\": 2}}}" > r2/setup.json
    germinate add oat -t 20 -d 7 -m 95
    timeout 2 germinate run --robot r1    # places oat/1 on r1's A1
    germinate add maize -t 30 -d 7
    timeout 2 germinate run --robot r2    # places maize/1 on r2's A2
    timeout 3 germinate run --robot r1 --every 10ms
    germinate report

- **The right answer:** no marks, or else a refusal to run r2 while r1 has trays. Each tray's chamber was at its method's temperature throughout, and by rule 8 a test is only marked for its own chamber. NOTES.md says that a lab may have had several robots, and nothing says to empty one first.
- **What it did:** it warned of both chambers, and marked oat `(chamber was at 30 °C)` and maize `(chamber was at 20 °C)`, for good. Oat's sound, unfit result could then be voided. No tray was moved by hand, as it was in bug 2.

Trays get left behind too. A test that was placed in r1 and then voided lost its shelf in a `run --robot r2 --until-done`, which exited with 0 and no warning, with the tray still in r1 (rule 11). And when the library crashed as it placed a tray in r1, r2 sowed that test again. The first tray then stayed in r1, even after a run there, which gave no warning.

### For the owner to decide
Each of these was tried. README.md or NOTES.md allows it or leaves it open, but it could hurt.

11. **A tray can spend most of its test out of the chamber, with no warning or mark.** One was out for six of its seven days, and each round listed its shelf as empty. Once it was put back, its 51% was unfit, and the test stands.
12. **A slip in the days can condemn a lot for good.** `add oat -t 20 -d 4 and 7 -m 85` makes day 4 the final count, and adds lots named `and` and `7`. Oat was then unfit at 54%, where day 7 gives 91%. The test stands and the name is taken. `-d 4 , 7` is read in the same way, and `-t 20 30` adds a lot named `30`. The report never shows a test's days.
13. **One crash can hide a hot chamber at the final count.** `run` was restarted on the last day, with the chamber at 45 °C. Its first list crashed, so it counted and removed the tray unchecked, and the lot was fit with no mark. NOTES.md says that a failed list marks nothing, but the count could wait a round for one.
14. **A lasting fault buries the warnings.** A tray whose count is 101 gets its warning once, but also a panic trace of about a dozen lines in every round. So does a library that keeps crashing. A chamber's warning is one line among them.

### What else was tried, with nothing wrong
- A placing that hung for over ten real minutes, with another test voided meanwhile. The robot did nothing more until it ended, and then every lot carried on correctly.
- Nearly 700 library crashes in a row. The run recovered, and its memory and open files didn't grow. Nor did they in 45 s of rounds at `--every 1ms`.
- `run` ended by TERM, INT, HUP and KILL, and by TERM and KILL during a hanging call. It never exited with 0, and no library was left running. A hangup under `nohup`, closed standard streams, output to a full disk, and a limit on the size of files.
- The program's own files replaced by a copy under `run`, and then a library crash.
- A clock with a time zone and microseconds, or with no zone, which is refused.
- Lots named like the book's own keys, or with wide, combining or right-to-left characters. Repeated options, and `--every` at its extremes.
- Robots' folders with spaces, punctuation and Chinese in their names. One with a line break or a byte that isn't UTF-8 doesn't work, but gives errors.
- Size. One `add`, `void` or `rebook` of 20,000 lots takes 0.2 s. Rehearsing 1,000 lots on 1,000 shelves takes 34 s.

A power cut still hasn't been tried on the built program, nor the tolerance tables against a published copy.
