# Fitted Thermal Model Runner

This command tells a utility engineer how hard each substation transformer worked through a heat wave. It replays each unit's recorded loads through a C library of fitted thermal models, and totals the unit's insulation aging in a report that can be resumed. If the library crashes, it's rebuilt from its constants file and the step is repeated, so no aging is lost or counted twice.

## Replaying a heat wave
Build it with `stet build`, which needs a C compiler. That writes tmp/main, and the folder tmp/main.foreign, which has to stay beside it.

    $ tmp/main --constants example/constants.txt --report tmp/report --interval 1h example/*.csv
    thermal: example/MILL.csv: line 20, interval 19: the load is outside the unit's range (9.6 isn't in 0 to 1.5)
    unit    status    resume at  aging (h)  hottest interval          load  top oil  hot spot
    HARBOR  complete         25     63.817  2026-07-14T17:00:00.000Z  1.19    103.4     136.4
    MILL    stopped          19      5.594  2026-07-14T17:00:00.000Z  0.99     81.5     115.9

Aging is in hours of life at a hot spot of 110 °C. MILL stopped at a mistyped load. Change that 9.6 to 0.96 and run the command again, and MILL goes on from interval 19. The same goes for a stream that has grown, or a run that was killed.

- **The constants file** has a line for each unit, as in [example/constants.txt](example/constants.txt). Temperatures are in °C, time constants are in minutes, and a load is a multiple of the rated load.
- **A stream** is a file named UNIT.csv, with the columns `time`, `load` and `ambient`. Each row starts an interval, whose length is `--interval`, or 15 minutes by default.
- **The report folder** holds report.json, which has each unit's status, resume point, aging and hottest interval.

If you correct a reading that was counted, or refit a unit's constants, add `--forget UNIT` to start that unit over. Without the unit's stream, that just removes it from the report.

The command exits with 0 if every stream that you named is complete, 1 if any stopped or was denied its rows by `--show`, 2 if it couldn't start, and 3 if the report or the output couldn't be written. `--help` lists the options, and [NOTES.md](NOTES.md) has the finer rules.

## Filling short gaps
Missing rows stop a stream. With `--fill-gaps N`, where N is at most 100, a gap that lacks N readings or fewer is filled, and the stream goes on. The missing loads and ambients lie evenly on the straight line between the rows on either side. Keep giving the option when you resume that total.

    $ sed 6,7d example/HARBOR.csv > tmp/HARBOR.csv
    $ tmp/main --constants example/constants.txt --report tmp/filled --interval 1h --fill-gaps 2 tmp/HARBOR.csv
    thermal: tmp/HARBOR.csv: line 6, interval 5: filled 2 missing readings before this line
    unit    status    resume at  aging (h)  hottest interval          load  top oil  hot spot
    HARBOR  complete         25     63.925  2026-07-14T17:00:00.000Z  1.19    103.4     136.4

**Filled readings are estimates.** A peak that the logger missed is missing from the aging too.

## Seeing when each unit ran hot
With `--show`, a run replays and saves as usual, and then prints CSV in place of the summary. Days and times are those of `--zone`, which is UTC by default. An interval is *over* if its hot spot, as printed, is above `--hot-spot-limit` (120 by default), or its top oil is above `--top-oil-limit` (105).

`--show intervals` has a row for each counted interval, with the temperatures at its end.

    $ run="tmp/main --constants example/constants.txt --report tmp/report --interval 1h"
    $ $run --show intervals example/HARBOR.csv
    unit,interval,time,load,ambient,top_oil,hot_spot,aging_hours
    HARBOR,1,2026-07-14T00:00:00+00:00,0.67,29,62.6,75.8,0.021504256
    HARBOR,2,2026-07-14T01:00:00+00:00,0.6,27.3,61.1,72.1,0.013605569
    …

`--show days` adds up the intervals that start on each day. `life_percent` is their aging as a percent of a normal life of 180,000 hours.

    $ $run --show days --zone America/Los_Angeles example/HARBOR.csv
    unit,day,hours,hours_over,aging_hours,life_percent,max_top_oil,max_hot_spot
    HARBOR,2026-07-13,7.000,0.000,0.061535569,0.000034,62.6,75.8
    HARBOR,2026-07-14,17.000,7.000,63.755360284,0.035420,104.2,136.4

`--show spells` has a row for each unbroken series of intervals that are over.

    $ $run --show spells --hot-spot-limit 110 example/HARBOR.csv
    unit,start,end,hours,aging_hours,max_top_oil,max_hot_spot
    HARBOR,2026-07-14T13:00:00+00:00,2026-07-14T23:00:00+00:00,10.000,62.577419515,104.2,136.4

## Limits
### The model
- The library follows the exponential model of IEEE C57.91, but the oil lags behind the ambient, as in IEC 60076-7. The HARBOR example gives 63.817 hours, and 72.143 with no lag.
- A stream starts settled at its first reading, so start it before the heat. With HARBOR's constants, 15-minute rows and an ambient of 30, one load of 1.6 among 23 of 0.5 gives 229.863 hours as the first row, and 0.358 as the second.
- An interval ages at its last temperature, so long intervals overstate short peaks.
- Aging is that of thermally upgraded paper. Plain kraft paper ages faster.

### Streams
- A load outside the unit's range, or an ambient outside -60 to 60 °C, is rejected and stops its stream, while the other streams go on. A wrong ambient within the range can't be told from weather, and is counted.
- Every row needs its line break, even the last of a finished file, since it might still be being written. A cell can't hold a line break.
- `--fill-gaps` only fills rows that are missing, so a row with a blank or a logger's code has to be mended or deleted by hand.
- A wrong time on the last row can't be told from a gap, so `--fill-gaps` fills the time up to it if that's short enough.

### The report
- report.json doesn't mark a total that has estimates.
- Don't edit report.json, since a run refuses one that doesn't match its checksum. Even sorting its keys can damage it.
- A link that leads out of the report folder ends the run with 2. That folder mustn't be moved during a run.

### Running
- A million readings took about 70 MB of memory, and 260 MB with `--show days`. `--show` keeps all of the run's readings, and steps them again, which takes about as long as a first replay.
- Time zones come from a copy of IANA's database that's built into the program. A later change to a zone's clocks needs a build with a newer Stet.
- A library that hangs is waited for without limit.
- If the library is killed outside its calls, or the helper process that restarts it is killed, the run may end with 2 or 101. What was saved is kept, and another run goes on from there.

## How far you can trust it
A stream's readings are only taken as far as its first *bad line*, which is one that's damaged, has a time that doesn't fit `--interval`, or comes after a gap that isn't filled.

**These are proved,** for any stream, any earlier report and whatever the library answers:
- **Each interval is counted once,** in order, however often its step was tried. Every saved report has the earlier total plus the aging of just those intervals, and resumes at the first that's missing. Counted readings are one `--interval` apart, and the hottest interval has its own time, load and temperatures.
- **Complete means complete.** A run marks a unit complete exactly when its total could be resumed, no bad line was found, the stream isn't a lone row, and every row that was read is in the total. A replay only exits with 0 once every stream is complete and the report is saved.
- **A total is only resumed with the same interval, constants and counted readings,** as far as their checksums show. Otherwise it's kept as it was.
- **No recorded load or ambient is clamped.** One that's out of range is never counted, and one that's in range is never rejected. If the total could be resumed, each such value that was read is rejected with its line and interval.
- **Filling never changes or drops a recorded reading.** Only gaps within `--fill-gaps` are filled, no estimate is beyond the two rows around it, and none has the time of a row that was found. A run that starts or resumes a total reports each of its filled gaps once, unless it's killed or can't save.
- **A run starts from the saved report,** less just the units that it forgets, and leaves every other unit that it doesn't replay as it was. A run that couldn't start has saved nothing.
- **`--show` comes after the last save,** and works from just the counted intervals. Days add up to all of them, and each interval that's over is in exactly one spell.

**These are checked as the program runs:**
- A hot spot is never below its interval's top oil. Every answer from the library is checked for that, and so is a report as it's loaded.
- Each step checks that the library still has the unit's constants.
- Before a unit's rows are printed, their aging is checked to add up exactly to its total.

**The rest is only tested.** That includes these jobs, which the proofs rely on or leave out:
- Splitting a file into rows and cells, telling a good line from a bad one, reading every row up to the first bad line, and finding the times of the rows after it are only tested. So is filling every gap that may be filled.
- The C library, the ranges that it reads and the aging formula are only tested. So is getting the same answer after a crash, since the proofs let any step fail and stop its stream.
- It's only tested that a saved report reads back the same, survives a kill or a power cut, and can't be used by two runs at once, and that a forgotten unit's new entry equals a new report's in every detail.
- It's only tested that a change alters a checksum, and that an earlier build's are recognized. They have 32 bits, so they catch accidents and not forgery.
- Everything that's printed is only tested, as are which units get rows, whether an interval is over, which day it starts on, and that days and spells are made from the right unit's intervals. So is that `--show` leaves the same report in every byte, and gives the same rows after any runs, kills and crashes.

The tests kill the real library as it loads and steps, simulate power cuts and failing disks, damage each byte of a report, and compare random series of edits and runs with a plain model. Run them with `stet test --scripts`, and the proofs with `stet prove`.

## The code
The C library is in thm/. src/main.stet has a run's steps, src/run.stet takes each stream to its entry in the report, and src/replay.stet steps and counts its intervals. A module's tests are beside it, src/scenarios/ runs the whole command on a simulated machine, and test/ runs the built program.
