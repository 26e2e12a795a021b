# Reviews

## 2027-01-07, at 6e136d1
**No bug found.** All of this was tried in the built program:
- The 24 given cases, and 400 random streams against a model written apart from the program. They had gaps at and just over N, bad values, repeated times, clock changes and earlier runs on cut files. The counts, `filled` lines, rows, days and spells agreed, and `--forget` gave the same report.
- About 45 odd streams (line endings, encodings, quotes, stray cells, the same file twice, its own output, -0, the years 0 and 9999), and odd values for the options and file names.
- 18 kills of one run that was mostly gaps, two runs at once, a full output, and damaged reports. Library crashes with the constants file edited, replaced, linked or deleted, and 100 crashing streams among 100 good ones.
- 500,000 intervals, with 250,000 gaps or a million rejections (2 s each), and 20,000 units (8 s).

### For the owner to decide
Each was seen, and could hurt a user, but is deliberate or could fairly be wanted. The worst is first.

1. **A mistyped time can put a day of made-up readings in a total.** With `--fill-gaps 100`, take rows at 00:00, 00:15, 00:30 and 00:45, where the third has load 1.4 and the next day's date. 96 readings are filled, and the total is 368 hours when the stream stops at the fourth row. The run says so, but mending the date then takes a `--forget`. It's a larger case of NOTES.md's question about swapped rows.
2. **Two stray quotes hide the rows between them.** In a `note` column, a lone `"` as a ditto mark on two rows makes one cell of all that's between, as CSV has it. If the second is on the last row, the unit is complete with exit 0 and no message, though that row's load of 9.6 was never read. In the middle of a file, `--fill-gaps` fills the hidden rows as if they were missing: recorded loads of 1.5 were counted as 1. Should a cell with a line break be refused?
3. **The report doesn't show that a total has estimates.** Filling a four-hour peak at load 1.4 gave 0.167 hours where the real rows give 51.7. The `filled` line says so, but report.json, and the summary of a run that doesn't replay that unit, just say `complete`.
4. **`--forget A` with a mistyped path loses A's total.** `--forget A nope/A.csv` saves A with no aging and exits with 1. NOTES.md allows it, but it matters if the old stream is gone.
5. **A link that leads out of the report folder stops the whole run.** With `--report .`, a stream or constants file that's reached through a link to another folder ends the run with 2, good streams and all. The message says to edit package.stet. Nothing is lost, and a report folder of its own works. It's Stet's safeguard, but neither README.md nor NOTES.md mentions it.
6. **The lock doesn't follow a report folder that's moved.** Rename it during a run, and start a second run with the same `--report`. Both go ahead, and the first one's save erases the second one's unit with no message.
7. **A report with no checksum is taken on trust.** An old-format total that was edited from 0.5 to 9.5 hours is called complete and given a checksum. Only `--show` notices.
8. **A library that hangs holds the report folder,** with no message, so later runs end with 2 until it's killed.
9. **Bad values after an unfilled gap aren't listed.** With a load of 9, then a gap, then a load of 8, only the 9 is named, and the rest turn up one run at a time. NOTES.md says that the list goes "as far as the first damaged line", which the program takes to include such a gap.
