# Notes

## Rules that must always hold
1. Files that I'm told are repeats really are the same, byte for byte, outside the fields that I masked.
2. No stretch runs across a file that's missing, unreadable or still being written.
3. A file that's still being written is never judged.
4. A feed that stays frozen for longer than is normal for its sensor is always reported, even if it
   was frozen for the whole survey.
5. The "last fresh file" comes before its period, and is never a file that I was told not to trust.
6. A file that couldn't be judged is never passed off as healthy.
7. The survey never changes my folders.
8. Forty readings that come back file for file are never trusted, however coarse the sensor.
9. Every file of a twin that reaches its limit is in a period, in both folders.
10. Exit code 0 never comes with a warning.
11. With a baseline, a freeze over the saved limit that reaches the time I asked about is always reported,
    however often it recurs, and however short that time is.
12. The files that a baseline was learned from have no period when surveyed alone with it.
13. Without `--learn` or `--baseline`, no answer depends on a file before `--since`.
14. No row of `--usable` has a file that's in one of its folder's periods, or overlaps another row of that folder.
15. The spaces that pad a masked cell never make two files differ.
16. A mask never hides a reading outside the field that I declared by taking it for a time of day, except in the
    forms that README.md gives.
17. A file that was due before `--until`, after a surveyed file and before another that exists, is listed if it's
    missing, unless a baseline's `--since` leaves its run out.

With a baseline and `--since`, rules 4, 6, 8 and 9 are about the files from that time on. With `--until`,
rules 4, 6, 8, 9 and 11 are about the files before that time. All the rules go by what the masks find, and
README.md's limits say where that's more or less than was meant.

## Other rules that a user would notice
These are the ones that neither SPEC.md nor README.md gives.

### Names and times
- Hidden names, and those ending in ~, .tmp, .temp, .part, .partial or .filepart, are the ones that are ignored as
  hidden or temporary. A hidden name is ignored even if the `--match` pattern ends in .temp.
- Subfolders aren't entered, and links inside a folder aren't followed. With `--time modified`, a subfolder is a
  name with no time.
- Naming one folder twice, even through a link, is an error and not a twin.
- Times in names are taken and printed as written, with no zone, so a change to summer time looks like
  an hour of missing files.
- A number after a name's minutes is its seconds only if it's under 60, and is separated as they are from
  the hour. After a separator, it has to have two digits. A number of 13 digits is never read as a date.
- A Unix time only goes with a date if just one separator is between them. Its date is taken in UTC, and it's
  printed so.

### Files that aren't judged
- A file is missing if its neighbors are one and a half intervals apart or more, and has the time when it was due. The
  later neighbor may be the first file at or after `--until`, if nothing else keeps that from being surveyed. It may be
  empty, unreadable or unfinished.
- A file with only whitespace outside its masks counts as empty, unless `--bytes` says that it's binary.
- A file whose modification time is in the future counts as being written, unless `--settle` is 0s.
- Linux only tells root or a file's owner whether it has a writer, and only on a local disk. Elsewhere
  the file's age and a change during the read decide, and the report says so.

### Masks and warnings
- Spaces may pad a field's value, so a blank field is only noticed if no word follows it.
- A quoted value has to close on its own line, and `<name>` has to be followed by its value and
  `</name>`, with no other tag between. Otherwise it isn't that field.
- `--column NAME` masks each column with that heading, below the first line that has it and to the end of the
  file. A file isn't judged if a later line has the heading in another column or, with spaces as the
  separator, another number of cells. With spaces, it isn't judged either if a line that has the heading
  begins with a cell that has no letter or digit, of any script.
- A time of day that draws a WARNING never runs across a masked field.
- A fraction draws a WARNING if a time of day that `--field` masks is directly followed by a comma and three or more
  digits with no point after them, unless another mask hides those digits.

### What's normal for a sensor
- Normal variation is learned from how long each sensor's contents usually repeat. No temperature is parsed.
- A sensor's normal hold is the length that all but 1 in 500 of its unreported holds stay within, and
  at least all but 3. It's never below the upper quartile of its holds, unless that's over 288 files,
  the most that's ever normal. It takes 10 changes to learn, and with fewer it's taken to be 1.
- The hold limit for a normal hold of n files is 3 + 5 × (n − 1). A baseline's normal hold and hold limit replace the
  learned ones.
- The limits for cycles and twins use the same formula, on the changes that match by chance at that length or delay in
  the files surveyed. But n is never over the sensor's normal hold, and the limit is never over its hold limit. For a
  twin, that's the lower of the two sensors'. A cycle always needs 3 changes, and a twin from 5 to 58 readings.

### Periods
- In any sensor, a replay is a run of judged files that equals, file for file, a run that began earlier, and has at
  least 40 readings, where a held one counts once. Neither run may cross a gap. Its files that aren't in a stuck or
  cycle period are reported, with the file that the first of them repeats in the earlier run, or in the latest if there
  are several. Replays may overlap: each is followed as far as it matches and gets its own period and source, unless
  it's inside another. A run whose parts each have a later copy may be listed as those parts. Short replays, where
  they're sought, only add files that are in no stuck, cycle or 40-reading period. Three frozen files after a gap
  then count as a short replay, whatever `--hold-limit` says.
- A twin is found if any two of its matching files are at most `--max-delay` apart, to the nearest interval. It's then
  reported whole, however the delay drifts, and in both folders, since the files can't say which is the copy.
- Periods may overlap, as when two folders share one cycle. A twin that only echoes a longer one at
  another delay is left out, but only if all its files, in both folders, are in other periods: those two
  folders' twins, or their own freezes, cycles and replays.
- An odd file is judged, but counts as a gap in deciding which files are fresh, and whether the file that a freeze
  repeats, or a cycle's first turn, is trusted. `--usable` cuts it out even if the period before it was over by
  `--since`, and so isn't listed.
- A trusted file is fresh if it differs from the last fresh one and from all since. It's also fresh if it
  differs from the two before it, and from the one a turn before for each of its feed's cycles, with only
  trusted files between. The first file surveyed is never fresh, as there's nothing to compare it with.
- A period with no judged file after it hasn't ended yet, unless files are missing just before `--until`. Then it ends
  at a file that wasn't judged.

### Baselines
- `--learn` only counts the holds that ended in a change. It saves `short_replays` as true if a survey without a
  baseline would seek them.
- `--learn` judges all its folders together, by the values that it would save. One that changed too seldom is
  judged as it would be without a baseline, so a folder that was frozen throughout gives exit code 1.
  A twin counts if it would show with the folders named in either order.
- Every line of a baseline has to be valid, even another sensor's. Only the surveyed folders' intervals have
  to agree, and `1m` agrees with `60s`.
- A sensor's name is the last part of its folder's path as that's typed, so `.` is a name too.
- With a baseline, the 1,440 files before `--since` are surveyed however old they are, and whether or not they can be
  judged, so a WARNING and `--sample` go by the first of those. A period or a run of unjudged files is then listed
  whole if its last file is at or after `--since`, and otherwise not at all. So a twin is listed only in a folder whose
  own period reaches `--since`.

### Usable times
- `--usable` prints times to the second, as the report does. But if the interval is under 2s, two files may share
  a second, so a modification time then keeps its fraction, as in `2027-01-09 08:00:00.250`.
- `--usable` prints a line on standard error for each WARNING. It leaves out the report's other notes, so only
  the exit code tells of a name with no time.
