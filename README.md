# Fitted Thermal Model Runner

Replays recorded load streams through a C library of fitted transformer thermal models, and totals each unit's insulation aging in a report that can be resumed. If the library crashes, it's rebuilt from its constants file and the step is repeated.

Build it with `stet build`, which needs a C compiler. That writes tmp/main, and the folder tmp/main.foreign, which has to stay beside it.

    $ tmp/main --constants example/constants.txt --report tmp/report --interval 1h example/*.csv
    thermal: example/MILL.csv: line 20, interval 19: the load is outside the unit's range (9.6 isn't in 0 to 1.5)
    unit    status    resume at  aging (h)  hottest interval          load  top oil  hot spot
    HARBOR  complete         25     63.817  2026-07-14T17:00:00.000Z  1.19    103.4     136.4
    MILL    stopped          19      5.594  2026-07-14T17:00:00.000Z  0.99     81.5     115.9

Change that 9.6 to 0.96 and run it again, and MILL goes on from interval 19. The same goes for a stream that has grown, or a run that was killed.

To start one unit over, as you have to after correcting a counted reading or refitting its constants, add `--forget UNIT`, which may be given several times. It removes that unit's entry from the report before any stream is replayed. If the run has the unit's stream, that's replayed from interval 1, with this run's constants and `--interval`. Otherwise the unit is gone from the report and the summary, which is how to remove a mistyped name. A run with `--forget` needs no stream.

It exits with 0 if every stream that you named is complete, 1 if any stopped or was denied its rows by `--show`, 2 if it couldn't start, and 3 if the report, the summary or the rows couldn't be written.

## Filling short gaps
A *gap* is where a row comes two or more whole intervals after the row before it, and it stops its stream. With `--fill-gaps N`, where N is from 0 (the default) to 100, a gap that lacks N readings or fewer is filled, and the stream goes on. The missing loads lie evenly on the straight line between the loads on either side, and so do the ambients. A unit that stopped at a gap goes on from there, with no `--forget`.

**Filled readings are estimates.** A peak that the logger missed is missing from the aging too. Filled intervals are numbered, counted and shown like any others, and your file is never changed. So each run that starts or resumes a total writes a line on standard error for each filled gap in it, with the gap's first interval. That doesn't affect the exit code.

    $ sed 6,7d example/HARBOR.csv > tmp/HARBOR.csv
    $ tmp/main --constants example/constants.txt --report tmp/filled --interval 1h --fill-gaps 2 tmp/HARBOR.csv
    thermal: tmp/HARBOR.csv: line 6, interval 5: filled 2 missing readings before this line
    unit    status    resume at  aging (h)  hottest interval          load  top oil  hot spot
    HARBOR  complete         25     63.925  2026-07-14T17:00:00.000Z  1.19    103.4     136.4

- A longer gap isn't filled at all. Nor is one straight after the first reading, which more likely means a wrong `--interval`.
- Nor is a gap filled if a later row has a time in it, or the time of the row that ends it. That's a mistyped time or swapped rows, so the stream stops at the gap, and the message gives that row's line too. Mend the file, and it goes on with no `--forget`. If the row only turns up after the gap was counted, the total is kept and isn't resumed.
- **A wrong time on the last row can't be told from a gap,** so the time up to it is filled if that's short enough.
- If the row after a gap is out of range, the stream stops at the gap until you mend that row.
- Keep giving the option: a total isn't resumed with an N that's too small for one of its gaps.
- If you later type in a filled gap's real readings, start the unit over with `--forget`.

## When each unit ran hot
With `--show`, a run replays and saves as usual, and then prints CSV in place of the summary. Units come in the order of the run's streams. A unit's rows cover just the intervals in its total, whichever run counted them. If its total can't be resumed or its rows can't be worked out, it gets none, and a message names its stream.

An interval is *over* if its hot spot, as printed, is above `--hot-spot-limit` (120 by default), or its top oil is above `--top-oil-limit` (105). Days and times are those of `--zone`, which is UTC by default. These three only affect what's printed, so you can change them from run to run.

`--show intervals` has a row for each interval. `time` is its start, and the temperatures are those at its end.

    $ run="tmp/main --constants example/constants.txt --report tmp/report --interval 1h"
    $ $run --show intervals example/HARBOR.csv
    unit,interval,time,load,ambient,top_oil,hot_spot,aging_hours
    HARBOR,1,2026-07-14T00:00:00+00:00,0.67,29,62.6,75.8,0.021504256
    HARBOR,2,2026-07-14T01:00:00+00:00,0.6,27.3,61.1,72.1,0.013605569
    …

`--show days` has a row for each day on which an interval starts, and the interval belongs wholly to that day. `life_percent` is the day's aging as a percent of a normal life of 180,000 hours.

    $ $run --show days --zone America/Los_Angeles example/HARBOR.csv
    unit,day,hours,hours_over,aging_hours,life_percent,max_top_oil,max_hot_spot
    HARBOR,2026-07-13,7.000,0.000,0.061535569,0.000034,62.6,75.8
    HARBOR,2026-07-14,17.000,7.000,63.755360284,0.035420,104.2,136.4

`--show spells` has a row for each unbroken series of intervals that are over. `end` is empty if the spell includes the unit's last counted interval, as MILL's does until its 9.6 is mended.

    $ $run --show spells --hot-spot-limit 110 example/*.csv
    thermal: example/MILL.csv: line 20, interval 19: the load is outside the unit's range (9.6 isn't in 0 to 1.5)
    unit,start,end,hours,aging_hours,max_top_oil,max_hot_spot
    HARBOR,2026-07-14T13:00:00+00:00,2026-07-14T23:00:00+00:00,10.000,62.577419515,104.2,136.4
    MILL,2026-07-14T15:00:00+00:00,,3.000,4.527008706,81.5,115.9

## Files
- **The constants file** has a line for each unit, as in [example/constants.txt](example/constants.txt). Temperatures are in °C, time constants are in minutes, and a load is a multiple of the rated load. The file is read again after a crash, so it has to be an ordinary file, or a link to one. A pipe or standard input is refused, and so is a path that isn't UTF-8.
- **A stream** is a file named UNIT.csv, with the columns `time`, `load` and `ambient`. Apart from gaps, its readings are one `--interval` apart, which is 15m by default. A stream with just one row counts nothing and is stopped, since only a second reading can show that `--interval` is right. Intervals are numbered from 1. An ambient has to be from -60 to 60 °C, both ends allowed, or it's rejected like a load that's out of range. A wrong value within the range can't be told from weather, and is counted. Every row has to end with a line break, so that one that's still being written isn't counted. A row is one line, and so is the header. A quoted cell may hold commas and doubled quotes, but a cell can't hold a line break, so a line that doesn't close its own quotes is damaged.
- **report.json,** in the report folder, has each unit's status, resume point (`resume_at`), aging and hottest interval. Aging is in hours of life at a hot spot of 110 °C. The file is saved every 100,000 intervals (`--save-every`), and at the end. Don't edit it: it has a checksum, and a run refuses a report in which a value has changed.

The C library is in thm/, and follows the exponential model of IEEE C57.91. src/replay.stet is where intervals are stepped and counted, and src/run.stet has the claims that follow a total from one saved report to the next. src/history.stet steps them again for `--show`, src/gaps.stet fills gaps, and src/late_rows.stet finds the rows that keep one from being filled. [NOTES.md](NOTES.md) has the finer rules.

## Limits
- A file's last row needs its line break too, even if the file is finished. Its stream stops there until the break is added.
- A rejected reading stops its stream, and the other streams go on. `--fill-gaps` only fills rows that are missing, so a row with a blank or a logger's code has to be mended or deleted by hand.
- Aging is that of thermally upgraded paper in IEEE C57.91. Plain kraft paper ages faster.
- A unit's readings are in memory while it's replayed, at about 40 bytes each, filled ones included.
- `--show` steps every counted interval again, which takes about as long as a first replay, and keeps all of the run's readings in memory. The report folder stays locked until the rows are printed.
- Time zones come from a copy of IANA's database that's built into the program. A later change to a zone's clocks needs a build with a newer Stet.
- A library that hangs is waited for without limit.
- If the library is killed outside its calls, the run may end with 2 or 101, and so it does if the helper process that restarts the library is killed. What was saved is kept, and another run goes on from there.

## How far you can trust it
Here a *bad line* is one that's damaged, has a time that doesn't fit `--interval`, or comes after a gap that isn't filled. A stream's readings are only taken as far as its first bad line.

**Proved,** for any stream, any earlier report and whatever the library answers:
- **Each interval is counted once.** A unit's readings are stepped in order from the report's resume point. Each report that's saved, partway or at the end, has the earlier total plus the aging of just those intervals, however often a step was tried. Its resume point is the first interval that's missing, and other units' entries are unchanged.
- **Complete means complete.** A run marks a unit complete exactly when its total could be resumed, no bad line was found, the stream isn't a lone row, and every row that was read is in the total. A replay only exits with 0 once every stream that you named is complete and the report has been saved.
- **Counted readings are one `--interval` apart.** The first isn't counted if the second row is missing or is a bad line.
- **A total is only resumed with the same interval, constants and counted readings,** as far as their checksums show. Readings with equal values, such as -0.0 and 0, have the same checksum. The counted readings have to be in range, and so does the row after each of their filled gaps. If all of that holds, or nothing has been counted yet, the total is resumed. Otherwise it's kept as it was.
- **No recorded load or ambient is clamped.** The library is given the numbers in their cells. A load outside the unit's range, or an ambient outside -60 to 60 °C, is never stepped or counted, and one that's in range is never rejected. If the total could be resumed, each such value that was read is rejected with its own line and interval.
- **Filling never changes or drops a recorded reading.** Apart from the filled ones, a stream's readings are its rows, in order from the first and with none skipped.
- **A filled load or ambient is never beyond the two recorded ones around it.** If those are from -1,000 to 1,000, it's within 1e-11 of its place on the straight line.
- **Only short gaps are filled.** A filled gap lacks no more than `--fill-gaps` readings, and isn't straight after the first reading. No part of it is counted if the row after it is out of range.
- **No reading is made up for the time of a row that was found,** before the first bad line or past it.
- **Each filled gap in a total is reported once** by a run that starts or resumes that total, unless the run is killed or can't save. No other gap is reported as filled.
- **The hottest interval** has its own time, load and temperatures. Only a hotter one replaces it, and every hotter one does.
- **A run starts from the saved report,** less the units that it forgets, and from an empty one only if report.json is missing. A report that has a checksum is only loaded if that matches.
- **`--forget` removes just the units that it names.** The report is saved without them before any stream is replayed, so a forgotten unit starts from nothing. Nothing is forgotten unless each name has an entry or a stream, and a run that couldn't start has saved nothing.
- **`--show` comes after the last save,** and works from the report that was saved. Everything above holds with it or without it.
- **`--show` works from just the counted intervals,** each once and in order, and each with the aging of its own hot spot.
- **Days add up.** Each day on which an interval starts is there once, in order, with the count, the aging and the maximums of just its own intervals. Together they have every interval and all of the aging.
- **Spells are whole.** Each interval that's over is in exactly one spell, no other is in any, and no two spells touch. Each has its own intervals' times, aging and maximums, and lacks an end exactly when it includes the last counted interval.

**Checked at run time:**
- **A hot spot is never below its interval's top oil.** Every answer from the library is checked, and so is a saved report as it's loaded. It's proved that no other temperatures get into the report, or into the intervals that `--show` works from.
- Each step checks that the library still has the unit's constants.
- Before a unit's first row is printed, its intervals' aging is checked to add up exactly to its total in the report.

**Where the proofs stop.** These parts of the rules above are only tested:
- **Reading a stream:** splitting the file into rows and cells, telling a good line from a bad one, and reading every row up to the first bad line or the file's end. So are finding the times of the rows from that line on, which of them a message names, and filling every gap that may be filled.
- **The library:** that it only loads an ordinary file, that it gives the range that's in the constants file, and that a crashed load or step is tried again, with the same constants and the same answer. The proofs let any step fail, which stops its stream.
- **Messages:** that a rejection or a `filled` line is printed as it should be. The proofs only cover which values and gaps get one. They leave out the rejections for a unit that can't be resumed.
- **From one run to the next:** that a saved report reads back with the same values, that it survives a kill or a power cut, and that two runs can't use it at once.
- **Checksums:** that a change alters one, that equal constants have the same one, and that an earlier build's are still recognized. They have 32 bits, so they catch accidents and not forgery.
- **`--forget`:** that a replayed unit's entry equals a new report's in every detail.
- **`--show`:** the printed rows, which units get them, whether an interval is over, which day it starts on, and that days and spells are made from the right unit's intervals. So is that the rows are the same after any runs, kills and crashes, and that the report is the same in every byte without `--show`.

**Only tested,** besides the above: the C library, the aging formula, reading times, finding a unit's name from its file's, the other messages and the summary. The tests kill the real library as it loads and as it steps, edit the constants under it, cut a stream anywhere, simulate power cuts and failing disks, damage each byte of a report, and compare any series of edits, gaps, runs and `--forget`s with a plain model. They also work days and spells out from the printed intervals, in any zone.
