# Notes

## Open questions
None.

## Rules that must always hold
1. Each interval's aging is counted exactly once in its unit's total, and the resume point is always the first interval whose aging is missing from it.
2. A reported hot-spot temperature is never below the same interval's top-oil temperature.
3. A load outside the unit's declared range, or an ambient outside -60 to 60 °C, is rejected with its stream and position. It's never clamped or counted.
4. A crash of the library during a call doesn't end the run, or change its results. Where a step can't be repeated with the same constants, its stream stops and says so.
5. A total never mixes two sets of constants, or two versions of a stream.
6. When a run marks a unit complete, every row of its file is in the total.
7. Forgetting a unit changes no other unit's entry. If the unit is replayed, it gets just the entry that a new report would give it, and no saved report mixes its old and new totals, even if the run is killed.
8. Filling never changes or drops a recorded reading, and never makes one up for a time that the file has a row for. A filled load or ambient is never beyond the two recorded ones around it.
9. `--show` leaves the report that the same run would have left without it.
10. A unit's aging in `--show intervals`, and in `--show days`, adds up exactly to its total in the report, with no interval left out or shown twice. The rows are the same however many runs, kills or crashes of the library it took to get them.

## Other rules
### Streams
- A line ends with LF or CR LF. Blank lines are skipped. Intervals are numbered from 1.
- A line is damaged if it doesn't close its own quotes, even if it's the header, or if its load or ambient isn't a finite number, such as `nan` or `1e999`. A quoted cell may hold commas and doubled quotes.
- A time that's repeated, out of order or between intervals makes a bad line.
- The first reading isn't counted if the second row is missing or is a bad line, since nothing shows that `--interval` is right. The unit is stopped until there's a good second row, and a total that already has the first is kept.
- Both ends of a range are allowed. A unit's range may include negative loads, for reverse flow, which heat the unit as positive ones do.
- When a stream stops at an interval, or isn't resumed because a counted reading is out of range, every later recorded load or ambient that's out of range is listed too. The list is in the file's order, with a row's load before its ambient. It ends at the first bad line, so an unfilled gap ends it as a damaged line does.

### Gaps
- A gap is where a row comes two or more whole intervals after the row before it. None of it is filled if it lacks more than `--fill-gaps` readings, which is 0 by default, or if it's straight after the first reading.
- A gap isn't filled if a later row has a time after the row before the gap, and no later than the row that ends it. If nothing else keeps the gap from being filled, its message has the first such row's line.
- A later row counts for that if its time can be read, even if it's damaged, is past a bad line or has no line break. A line that isn't good CSV is cut at each comma. If it has too many or too few cells, its time is looked for in each cell that it could have moved to.
- If the row after a gap that could be filled is out of range, the stream stops at the gap's first interval and says so. The row is rejected with the interval that it has once the gap is filled.
- A unit that stopped at a gap goes on from there, with no `--forget`, once the file is mended or the gap may be filled.
- Filled intervals are numbered, counted and shown like any others, and the stream's file is never changed. A message about one has the line of the row after its gap.
- A gap gets its `filled` line once its first interval is in the total, even if the rest isn't. A run that can't resume the total writes none. The line doesn't affect the exit code.

### Counting
- An interval's aging is rounded to a billionth of an hour. Of equally hot intervals, the report has the first.
- A call of the library is tried three times, and then its stream stops. The library aborts on a load so large that the temperatures overflow.
- A stream also stops if a hot spot is below its top oil, or if its total would pass about 9 billion hours.
- A run uses the units, constants and ranges that the file had when the run began, even if the file is edited and the library is then rebuilt.

### Saving, resuming and forgetting
- The report is saved every `--save-every` intervals, which is 100,000 by default, and at the end. Its folder stays locked until the output is printed.
- A total is kept, and isn't resumed, if its constants, the interval or a counted reading has changed, or if a counted reading, or the row after one of its filled gaps, is now out of range. Widening a range is allowed.
- Nor is a total resumed if one of its gaps may no longer be filled, or has had its rows typed in with other values.
- Minus zero is the same load, ambient or constant as zero. A total that an earlier build saved with a minus zero has to be resumed once before that's rewritten.
- A report's spacing may change. A report from before there were checksums is taken on trust, and gets one when it's next saved.
- Units that a run neither replays nor forgets keep their entries, and are shown in the summary.
- `--forget` takes a unit's name as the report has it, whether or not the constants file does. It may be given several times, and naming a unit twice is the same as once. The report is saved without those units before any stream is replayed, so their old totals are gone even if their streams then stop, or the run is killed.

### Starting a run
- A run needs a stream or a `--forget`, and takes one stream for each unit. With no stream, it still needs a good constants file.
- A run ends with 2, before it forgets or counts anything, for a bad option, a constants file that's refused or has a mistake anywhere, a first load that crashes on all three tries, a damaged report, another run in the same report folder, or a `--forget` of a unit with neither an entry nor a stream.
- The constants have to be an ordinary file, or a link to one, since they're read again after a crash. A pipe, a device, standard input or a descriptor's name such as /dev/fd/3 is refused, even if the descriptor is open on an ordinary file. So is a path that isn't UTF-8, but a link with a UTF-8 path may lead to that file.
- `--zone` and the limits only affect what's printed, so they may change from run to run. They're checked even without `--show`. A zone's name is case-sensitive. A limit may be negative, or have any number of decimals.

### Printing
- `--show` prints units in the order of the run's streams, from the readings that the run has already read. A unit's rows cover its whole total, whichever run counted it.
- A unit gets a message in place of its rows if its total can't be resumed, if one of its steps fails, if their aging doesn't add up exactly to its total, or if one of its intervals starts outside the years 0 to 9999 in `--zone`. Its entry stays as it was saved, even if that says complete.
- The header is printed even if there are no rows.
- A day has one row, even where the clocks go back across midnight and it begins twice.
- A spell's `end` is empty if it includes the unit's last counted interval.
- A time that isn't on a whole second is written with its fraction, and an offset that isn't a whole minute with its seconds, as in `1970-01-01T11:15:30.250-00:44:30`.
- A temperature that rounds to zero is printed as `0.0`, with no sign.
- `hours`, `hours_over` and `life_percent` are worked out exactly and then rounded, with a half going up.
