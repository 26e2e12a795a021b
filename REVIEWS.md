# Reviews

## 2027-01-07, at 6e136d1
**No bug found.** All of this was tried in the built program:
- The 24 given cases, and 400 random streams against a model written apart from the program. They had gaps at and just over N, bad values, repeated times, clock changes and earlier runs on cut files. The counts, `filled` lines, rows, days and spells agreed, and `--forget` gave the same report.
- About 45 odd streams (line endings, encodings, quotes, stray cells, the same file twice, its own output, -0, the years 0 and 9999), and odd values for the options and file names.
- 18 kills of one run that was mostly gaps, two runs at once, a full output, and damaged reports. Library crashes with the constants file edited, replaced, linked or deleted, and 100 crashing streams among 100 good ones.
- 500,000 intervals, with 250,000 gaps or a million rejections (2 s each), and 20,000 units (8 s).

### For the owner to decide
Each was seen, and could hurt a user, but is deliberate or could fairly be wanted. The worst is first.

1. **A mistyped time can put a day of made-up readings in a total.** With `--fill-gaps 100`, take rows at 00:00, 00:15, 00:30 and 00:45, where the third has load 1.4 and the next day's date. 96 readings are filled, and the total is 368 hours when the stream stops at the fourth row. The run says so, but mending the date then takes a `--forget`. It's a larger case of NOTES.md's question about swapped rows.
2. **Two stray quotes hide the rows between them.** In a `note` column, a lone `"` as a ditto mark on two rows makes one cell of all that's between, as CSV has it. If the second is on the last row, the unit is complete with exit 0 and no message, though that row's load of 9.6 was never read. In the middle of a file, `--fill-gaps` fills the hidden rows as if they were missing: recorded loads of 1.5 were counted as 1. Should a cell with a line break be refused?
3. **The report doesn't show that a total has estimates.** Filling a four-hour peak at load 1.4 gave 0.167 hours where the real rows give 51.7. The `filled` line says so, but report.json, and the summary of a run that doesn't replay that unit, just say `complete`.
4. **`--forget A` with a mistyped path loses A's total.** `--forget A nope/A.csv` saves A with no aging and exits with 1. NOTES.md allows it, but it matters if the old stream is gone.
5. **A link that leads out of the report folder stops the whole run.** With `--report .`, a stream or constants file that's reached through a link to another folder ends the run with 2, good streams and all. The message says to edit package.stet. Nothing is lost, and a report folder of its own works. It's Stet's safeguard, but neither README.md nor NOTES.md mentions it.
6. **The lock doesn't follow a report folder that's moved.** Rename it during a run, and start a second run with the same `--report`. Both go ahead, and the first one's save erases the second one's unit with no message.
7. **A report with no checksum is taken on trust.** An old-format total that was edited from 0.5 to 9.5 hours is called complete and given a checksum. Only `--show` notices.
8. **A library that hangs holds the report folder,** with no message, so later runs end with 2 until it's killed.
9. **Bad values after an unfilled gap aren't listed.** With a load of 9, then a gap, then a load of 8, only the 9 is named, and the rest turn up one run at a time. NOTES.md says that the list goes "as far as the first damaged line", which the program takes to include such a gap.

## 2027-01-07, second review, at 8f29a56
**No bug found.** This looked where the review above didn't, all in the built program:
- About 580 kills of the library at random moments, in 12 runs of 200 units with gaps and `--show`. The rows, the reports and the number of `filled` lines were those of a calm run. Six signals to the run itself, and some 1,200 streams that always crash, with only 64 file descriptors (0.16 s each).
- Three loops of runs, 3,370 in all, on a stream that a logger was writing a few bytes at a time. The last report was that of one run on the whole file.
- Closed standard streams, the program piped into itself, report.json as a link, reformatted or from a newer version, odd unit names and headers, a leap second, and intervals from 1us to 263h.
- Each of Python's 598 named zones, at 3,500 times from 1995 to 2099. 15 differ from 2025 or 2026 on, in Canada, Cuba, Morocco and Moldova. That looks like newer zone data, but couldn't be confirmed here.
- Ten years of one-minute readings in each view (25 s each), a run on one core, and the example against the model's equations, with and without their simplifications.

### For the owner to decide
Each was seen, and is deliberate, could fairly be wanted, or is refused with nothing lost. The worst is first.

1. **The first reading can decide the whole total.** A stream starts settled at its first load. With HARBOR's constants, an ambient of 30 and 15-minute rows, a load of 1.6 and then 23 of 0.5 give 229.863 hours and a hot spot of 190.1. With the 1.6 second, they give 0.358 hours and 112.5. So an export that starts in a peak is far off, with exit 0. NOTES.md has the rule, but README.md doesn't say to start a stream before the heat.
2. **The oil lags behind the ambient, and README.md doesn't say so.** It says that the library follows IEEE C57.91, while thm/step.c takes that lag from IEC 60076-7. example/HARBOR.csv gives 63.817 hours and a hot spot of 136.4. Adding each reading's ambient straight to the rises gives 72.143 and 138.1. So an engineer who checks it that way will find the program 12% low.
3. **A long interval overstates a short peak,** since all of it ages at its last temperature, as NOTES.md says. With the same unit and ambient, an hour at 1.6 with six at 0.5 on each side gives 8.041 hours from hourly rows. The same loads in one-minute rows give 3.538. So units with different loggers don't compare fairly.
4. **A good constants file can be refused for a false reason,** with exit 2. If its path isn't UTF-8, as in a folder named `Sév` in Latin-1, the message is `No such file or directory`, though streams and reports in that folder work. `--constants <(cat FILE)` gets the same message, and `/dev/stdin` gets `it declares no units`. A named pipe loads, but after a crash the run waits for it to be written again.
5. **Memory is well above README.md's 40 bytes a reading.** 5.26 million readings, in a file of 152 MB, took 350 MB. They took about 530 MB with `--show intervals` or `spells`, and 1.2 GB with `--show days`.
6. **A stream with one row is counted at any `--interval`.** An hourly logger's first row, run without `--interval 1h`, is complete with a quarter of its aging. Once the file grows, it stops with either interval until it's forgotten.
7. **Typing in the value that was filled can block a unit.** Between 0.8 and 0.9 the program fills 0.8500000000000001. Typing in 0.85 gives "the report's total is from other readings", and takes a `--forget`.
8. **Sorting report.json's keys can make it damaged,** though no value has changed, since the checksum covers the units' order. Every run then ends with 2, until that order is put back.
