# Notes

## Open questions about the spec
None but the reviews' own, which REVIEWS.md lists for the owner to decide.

## Rules that must always hold
1. Files that I'm told are repeats really are the same, byte for byte, outside the fields that I masked.
2. No stretch runs across a file that's missing, unreadable or still being written.
3. A file that's still being written is never judged.
4. A feed that stays frozen for longer than is normal for its sensor is always reported, even if it
   was frozen for the whole survey.
5. The "last fresh file" comes before its period, and is never a file that I was told not to trust.
6. A file that couldn't be judged is never passed off as healthy.
7. The survey never changes my folders.
8. Forty readings that come back file for file are never trusted, however coarse the sensor.
9. Every file of a twin that reaches its limit is in a period, in both folders.
10. Exit code 0 never comes with a warning.
11. With a baseline, a freeze over the saved limit that reaches the time I asked about is always reported,
    however often it recurs, and however short that time is.
12. The files that a baseline was learned from have no period when surveyed alone with it.
13. Without `--learn` or `--baseline`, no answer depends on baselines, or on a file before `--since`.
14. No row of `--usable` has a file that's in one of its folder's periods, or overlaps another row of that folder.
15. The spaces that pad a masked cell never make two files differ.
16. A mask never hides a reading outside the field that I declared by taking it for a time of day, except in the
    forms that README.md gives.
17. A file that was due before `--until`, after a surveyed file and before another that exists, is listed if it's
    missing, unless a baseline's `--since` leaves its run out.

With a baseline and `--since`, rules 4, 6, 8 and 9 are about the files from that time on. With `--until`,
rules 4, 6, 8, 9 and 11 are about the files before that time.

## Other rules that a user would notice
- Normal variation is learned from how long each sensor's contents usually repeat. No temperature is parsed.
- A sensor's normal hold is the length that all but 1 in 500 of its unreported holds stay within, and
  at least all but 3. It's never below the upper quartile of its holds, unless that's over 288 files,
  the most that's ever normal. It takes 10 changes to learn, and with fewer it's taken to be 1.
- The limit for a normal hold of n files is 3 + 5 × (n − 1). Cycles and twins use the same formula, on
  the changes that match by chance at that length or delay, but n is never over the sensor's normal
  hold, or for a twin the shorter of the two. A twin's limit is between 5 and 58 readings.
- Without a baseline, a freeze that makes up over a quarter of a feed's holds, time after time, becomes its
  normal. The report's line on how long a reading normally lasts shows that.
- `--learn` saves the normal hold, and a hold limit of 3 if that's 1. Otherwise the limit is twice the
  third-longest hold that ended in a change, and at most 1,439. It saves `short_replays` as true if a survey
  without a baseline would seek them.
- `--learn` judges all its folders together, by the values that it would save. One that changed too seldom is
  judged as it would be without a baseline, so a folder that was frozen throughout gives exit code 1.
  A twin counts if it would show with the folders named in either order.
- A baseline's normal hold and hold limit replace the learned ones. The limits for cycles and twins still go
  by the surveyed files' chance matches, but are never over the saved limit, or for a twin the lower of the
  two. A cycle always needs 3 changes, and a twin 5 readings. Short replays are sought just if it says so.
- Where short replays aren't sought, each replay that's listed is part of a run of 40 readings or more.
- Every line of a baseline has to be valid, even another sensor's. Only the surveyed folders' intervals have
  to agree, and `1m` agrees with `60s`.
- A sensor's name is the last part of its folder's path as that's typed, so `.` is a name too.
- With a baseline, each folder's last 1,440 files before `--since` are surveyed too, however old they are, and
  whether or not they can be judged. So a WARNING and `--sample` go by the first of those, and a period that
  began before them is listed from there.
- A period or a run of unjudged files is then listed whole if its last file is at or after `--since`, and
  otherwise not at all. A missing file has the time when it was due. So a twin is listed only in a folder
  whose own period reaches `--since`.
- Each side of a gap is judged by its own length, so a frozen feed that loses every fourth file shows up
  only as missing files. But where short replays are sought, three files after the gap count as one,
  whatever `--hold-limit` says.
- In any sensor, a run of judged files is a replay if it equals, file for file, a run that began earlier,
  and has at least 40 readings, where a held one counts once. Neither run may cross a gap. Its files that
  aren't in a stuck or cycle period are reported, with the file that the first of them repeats in the
  earlier run, or in the latest if there are several.
- Such replays may overlap. Each is followed as far as it matches and gets its own period, with its own
  source, unless it's inside another. A run whose parts each have a later copy may be listed as those parts.
- The search for short replays only reports files that are in no stuck, cycle or 40-reading period.
- The files can't say which folder of a twin is the copy, so both are distrusted.
- A feed that has stopped is no fault: files count as missing only between two that exist. The later one may be the
  first at or after `--until`, if nothing else keeps it from being surveyed. It may be empty, unreadable or unfinished.
- A period with no judged file after it hasn't ended yet, unless files are missing just before `--until`. Then it ends
  at a file that wasn't judged.
- The file that a freeze repeats, or a cycle's first turn, is trusted only if the file before it was
  judged. After a gap, or at the start of the survey, it's part of the period.
- A file is odd if it directly follows a stuck or cycle period, and the very next file has the contents of
  one in that period. It's judged, but counts as a gap in deciding which files are fresh, and whether the
  first file or turn after it is trusted.
- A trusted file is fresh if it differs from the last fresh one and from all since. It's also fresh if it
  differs from the two before it, and from the one a turn before for each of its feed's cycles, with only
  trusted files between. The first file surveyed is never fresh, as there's nothing to compare it with.
- Periods may overlap, as when two folders share one cycle. A twin that only echoes a longer one at
  another delay is left out, but only if all its files, in both folders, are in other periods: those two
  folders' twins, or their own freezes, cycles and replays.
- A twin is found if any two of its matching files are at most `--max-delay` apart, to the nearest
  interval. It's then reported whole, however the delay drifts.
- A file is missing if its neighbors are one and a half intervals apart or more. Files less than half an
  interval apart aren't judged, as when two sensors share a folder.
- Spaces may pad a value, so in `seq= 565.1` the next word is masked, even if it's the reading. Only a blank
  field with no word after it is noticed.
- In `time=08:00:00,123` the digits after the comma may be the reading, so they're compared. They draw a
  WARNING if, in the first file that's read, a time of day that `--field` masks is directly followed by a
  comma and three or more digits with no point after them, unless another mask hides those digits.
- A WARNING, or an ignored name with no time, turns exit code 0 into 3. Hidden and temporary names, and those
  that `--match` excludes, don't. With `--time modified`, a subfolder is a name with no time.
- A quoted value has to close on its own line, and `<name>` has to be followed by its value and
  `</name>`, with no other tag between. Otherwise it isn't that field.
- `--column NAME` masks each column with that heading, from the first line that has it to the end of the
  file. A file isn't judged if a later line has the heading in another column or, with spaces as the
  separator, another number of cells. With spaces, it isn't judged either if a line that has the heading
  begins with a cell that has no letter or digit, of any script. Give such a column by its number.
- The line with a named column's heading is compared, spaces and all. If those vary, give the column's number.
- A time of day that draws a WARNING never runs across a masked field.
- A file with only whitespace outside its masks counts as empty, unless `--bytes` says that it's binary.
- Times in names are taken and printed as written, with no zone, so a change to summer time looks like
  an hour of missing files. With `--time modified`, times are in UTC.
- A number after a name's minutes is its seconds only if it's under 60, and is separated as they are from
  the hour. After a separator, it has to have two digits. A number of 13 digits is never read as a date.
- A Unix time only goes with a date if just one separator is between them. Its date is taken in UTC, and it's printed so.
- A file whose modification time is in the future counts as being written, unless `--settle` is 0s.
- Linux only tells root or a file's owner whether it has a writer, and only on a local disk. Elsewhere
  the file's age and a change during the read decide, and the report says so.
- Hidden names, and those ending in ~, .tmp, .temp, .part, .partial or .filepart, are ignored and
  counted. But if the `--match` pattern ends in .temp, such names are surveyed, unless they're hidden.
- Subfolders aren't entered, and links inside a folder aren't followed.
- Naming one folder twice, even through a link, is an error and not a twin.
- `--usable` cuts out an odd file even if the period before it was over by `--since`, and so isn't listed.
- `--usable` prints times to the second, as the report does. But if the interval is under 2s, two files may share
  a second, so a modification time then keeps its fraction, as in `2027-01-09 08:00:00.250`.
- `--usable` prints a line on standard error for each WARNING. It leaves out the report's other notes, so only
  the exit code tells of a name with no time.
