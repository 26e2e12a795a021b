# Notes

## Open questions
None.

## Rules that must always hold
1. Each interval's aging is counted exactly once in its unit's total, even if the library crashed partway through it and the step was repeated.
2. A reported hot-spot temperature is never below the same interval's top-oil temperature.
3. A load outside the unit's declared range is rejected with its stream and position. It's never clamped.
4. The resume point is always the first interval whose aging is missing from the total.
5. A crash of the library during a call doesn't end the run, or change its results. Where a step can't be repeated with the same constants, its stream stops and says so.
6. A total never mixes two sets of constants, or two versions of a stream.
7. An ambient outside -60 to 60 °C is rejected with its stream and position. It's never clamped or counted.
8. A forgotten unit that's replayed gets just the entry that a new report would give it. No saved report mixes its old and new totals, even if the run is killed.
9. Forgetting a unit changes no other unit's entry.
10. A unit's aging in `--show intervals`, and its aging in `--show days`, each add up exactly to its total in the report. No interval is left out or shown twice.
11. The rows are the same however many runs, kills or crashes of the library it took to get them.
12. `--show` never changes a total. The report is the one that the same run would have left without it.
13. Filling never changes or drops a recorded reading.
14. A filled load or ambient is never above the higher of the two recorded ones around it, or below the lower.
15. When a run marks a unit complete, every row of its file is in the total.
16. No reading is made up for a time that the file has a row for.

## Other rules
- A stream's first interval starts with the unit already settled at that reading's load and ambient.
- A reading's time is when its interval starts. The interval's temperatures are those at its end, and its aging is at that hot spot, rounded to a billionth of an hour.
- Of equally hot intervals, the report has the first.
- Both ends of a unit's range are allowed. A range may include negative loads, for reverse flow, which heat the unit as positive ones do.
- When a stream stops at an interval, every later load or ambient that's out of range is listed too, in the file's order, as far as the first damaged line. The same goes for a unit that isn't resumed because a counted reading is out of range. A row with both gets two lines, the load's first.
- A line ends with LF or CR LF. Blank lines are skipped.
- A load or an ambient that isn't a finite number, such as `nan` or `1e999`, makes a damaged line.
- A damaged line, a gap that isn't filled, or a time that's repeated, out of order or between intervals, stops its stream there. If that's at the second reading, the first isn't counted either, since nothing shows that `--interval` is right.
- A stream with just one row stops too, for the same reason. If a total already has that row, it's kept, and the unit is stopped until there's a second.
- A gap is where a row comes two or more whole intervals after the row before it. It's filled if it lacks no more readings than `--fill-gaps`, unless it's straight after the first reading, or a later row has a time after the row before the gap and no later than the row that ends it.
- A later row counts for that if its time can be read, even if it's damaged, is past a damaged line or has no line break. A line that isn't good CSV is cut at each comma. If it has too many or too few cells, its time is looked for in each cell that it could have moved to.
- Only a gap that would otherwise have been filled has such a row's line in its message.
- If the row after a gap that could be filled is out of range, the stream stops at the gap's first interval and says so. The row is rejected with the interval that it has once the gap is filled. Only recorded values are ever listed as out of range.
- A message about a filled interval has the line of the row after its gap.
- A gap gets its `filled` line once its first interval is in the total, even if the rest isn't. A run that can't resume the total writes none.
- Filled readings are counted readings like any others. So a total isn't resumed with a `--fill-gaps` that's too small for one of its gaps, or once a gap's rows have been typed in with other values.
- A call of the library is tried three times, and then its stream stops. The library aborts on a load so large that the temperatures overflow.
- A stream also stops if a hot spot is below its top oil, if its total would pass about 9 billion hours, or if a rebuilt library finds other constants for its unit.
- A run uses the units, constants and ranges that the file had when the run began, even if the file is edited and the library is then rebuilt.
- A unit isn't resumed if its constants, the interval or a counted reading has changed, if its range no longer covers a counted load, or if an earlier build counted an ambient that's out of range. Its total is kept. Widening its range is allowed.
- Minus zero is the same load, ambient or constant as zero. A total that an earlier build saved with a minus zero has to be resumed once before that's rewritten.
- A run takes one stream for each unit. Units that it neither replays nor forgets keep their entries, and are shown in the summary.
- `--forget` takes a unit's name as the report has it, whether or not the constants file does. Naming a unit twice is the same as once.
- The report is saved without the forgotten units before any stream is replayed. Their old totals are gone even if their streams then stop, or the run is killed.
- A run needs a stream or a `--forget`. With no stream, it still needs a good constants file.
- A report is damaged if any value in it has changed since it was saved, which its checksum shows. Its spacing may change. A report from before there were checksums is taken on trust, and gets one when it's next saved.
- A device, or a descriptor's name such as /dev/fd/3, is refused as constants like a pipe, even if the descriptor is open on an ordinary file. A link whose own path is UTF-8 may lead to a file whose path isn't.
- A constants file that isn't an ordinary one or has a mistake anywhere, a first load that crashes on all three tries, a `--fill-gaps` that isn't a whole number from 0 to 100, a damaged report, another run in the same report folder, or a `--forget` of a unit with neither an entry nor a stream ends the run with 2, before it forgets or counts anything.
- `--show` steps each unit's counted intervals again, once the report has been saved, from the readings that the run has already read. A unit gets no rows if one of those steps fails, or if their aging doesn't add up exactly to its total. Its entry stays as it was saved, even if that says complete.
- Nor does a unit get rows if one of its intervals starts outside the years 0 to 9999 in `--zone`.
- The header is printed even if there are no rows.
- `--zone` and the limits are checked even without `--show`. A zone's name is case-sensitive. A limit may be negative, or have any number of decimals.
- A time that isn't on a whole second is written with its fraction, and an offset that isn't a whole minute with its seconds, as in `1970-01-01T11:15:30.250-00:44:30`.
- A temperature that rounds to zero is printed as `0.0`, with no sign.
- `hours`, `hours_over` and `life_percent` are worked out exactly and then rounded, with a half going up.
- A day has one row, even where the clocks go back across midnight and it begins twice.
