# Fitted Thermal Model Runner

Replays recorded load streams through a C library of fitted transformer thermal models, and totals each unit's insulation aging in a report that can be resumed. If the library crashes, it's rebuilt from its constants file and the step is repeated.

Build it with `stet build`, which needs a C compiler. That writes tmp/main, and the folder tmp/main.foreign, which has to stay beside it.

    $ tmp/main --constants example/constants.txt --report tmp/report --interval 1h example/*.csv
    thermal: example/MILL.csv: line 20, interval 19: the load is outside the unit's range (9.6 isn't in 0 to 1.5)
    unit    status    resume at  aging (h)  hottest interval          load  top oil  hot spot
    HARBOR  complete         25     63.817  2026-07-14T17:00:00.000Z  1.19    103.4     136.4
    MILL    stopped          19      5.594  2026-07-14T17:00:00.000Z  0.99     81.5     115.9

Change that 9.6 to 0.96 and run it again, and MILL goes on from interval 19. The same goes for a stream that has grown, or a run that was killed. To start over, use a new report folder.

It exits with 0 if every stream that you named is complete, 1 if any stopped, 2 if it couldn't start, and 3 if the report or the summary couldn't be written.

## Files
- **The constants file** has a line for each unit, as in [example/constants.txt](example/constants.txt). Temperatures are in °C, time constants are in minutes, and a load is a multiple of the rated load.
- **A stream** is a file named UNIT.csv, with the columns `time`, `load` and `ambient`. Its readings are one `--interval` apart, which is 15m by default. Intervals are numbered from 1.
- **report.json,** in the report folder, has each unit's status, resume point (`resume_at`), aging and hottest interval. Aging is in hours of life at a hot spot of 110 °C. The file is saved every 100,000 intervals (`--save-every`), and at the end.

The C library is in thm/, and follows the exponential model of IEEE C57.91. src/replay.stet is where intervals are stepped and counted. [NOTES.md](NOTES.md) has the open questions and the finer rules.

## How far you can trust it
**Proved,** for a replay of any readings from any resume point, and whatever the library answers:
- The total grows by each interval's aging exactly once, in order, however often its step was tried. The resume point moves past just those intervals, so it's the first one missing from the total.
- The library is given each load as it was read. A load outside the unit's range is never stepped or counted. The replay stops on it, and never rejects a load that's in range.
- The hot spots in a unit's tally are never below the top oil of the same interval.

**Checked at run time:** each hot spot is compared with its top oil as it arrives from C, which the last proof relies on, and again when a saved report is loaded. Checksums catch constants or counted readings that have changed.

**Only tested:** the C library, the aging formula, reading streams, the messages with their streams and positions, the summary, and saving and resuming the report. So is recovering from crashes. The tests kill the real library mid-run, simulate power cuts and failing disks, and compare totals with a plain model's.
