# Notes

## Open questions about the spec
- **What is a sensor's "normal variation"?** The spec gives no measure and no file format. The survey
  never parses a temperature. It learns how long each sensor's contents usually repeat, and reports
  what lasts much longer. That errs both ways. A feed that refreshes only every four hours, for two
  days, has that as its normal and gets exit code 0. A healthy whole-degree sensor on a slow tank, which
  flickers between long plateaus, can be called stuck ten times a day. Should each sensor's limit be
  declared instead? `--hold-limit` sets one for all the folders.
- **Should replays be sought in every sensor?** They're only sought in one that hardly ever repeats by
  chance, and the report doesn't say when they weren't. Four doubled files in a day are enough to hide an
  hour that's sent twice, and a sensor that saves one reading to a tenth of a degree is never searched.
  The alternative is a learned limit, as for cycles.
- **Should an ignored name, or a warning, change the exit code?** Neither does, so that a README in a
  folder isn't a fault. But a feed whose names change to a form that isn't understood, or whose timestamp
  is only partly masked, can then freeze and get exit code 0. The alternative is exit code 3.
- **Is a short stretch stale if it follows a gap in a long one?** The spec says that a stretch is never
  assumed to continue across a gap, so each side is judged by its own length, and a short side isn't
  reported as stuck. A frozen feed that also loses every fourth file shows up only as missing files. But
  where replays are sought, three files after the gap count as one, whatever `--hold-limit` says.
- **Which of two folders is the copy?** The files can't say, so both are distrusted.
- **Is a feed that has stopped a fault to report?** The spec is about folders that look healthy, so
  files count as missing only between two that exist. The report gives each feed's first and last time.
- **Can a masked field be blank?** Spaces may pad a value, so in `seq= 565.1` the next word is taken
  for the value and masked, even if it's the reading. Only a blank field with no word after it is noticed.
- **Where does a timestamp end?** In `time: 08:00:00,123` the digits after the comma may be milliseconds
  or the reading, so they're compared. If they're milliseconds, a freeze goes unseen, with no warning.
  `--line` masks all of it.
- **Can a finished file's name end in `.temp` or `.tmp`?** It's taken to be temporary, even if `--match`
  names it, so such a feed can't be surveyed.

## Rules that must always hold
1. Files that I'm told are repeats really are the same, byte for byte, outside the fields that I masked.
2. No stretch runs across a file that's missing, unreadable or still being written.
3. A file that's still being written is never judged.
4. A feed that stays frozen for longer than is normal for its sensor is always reported, even if it
   was frozen for the whole survey.
5. The "last fresh file" comes before its period, and is never a file that I was told not to trust.
6. A file that couldn't be judged is never passed off as healthy.
7. The survey never changes my folders.

## Other rules that a user would notice
- A sensor's normal hold is the length that all but 1 in 500 of its unreported holds stay within, and
  at least all but 3. It's never below the upper quartile of its holds, unless that's over 288 files,
  the most that's ever normal. It takes 10 changes to learn, and with fewer it's taken to be 1.
- The limit for a normal hold of n files is 3 + 5 × (n − 1). Cycles and twins use the same formula, on
  the changes that match by chance at that length or delay, but n is never over the sensor's normal
  hold, or for a twin the shorter of the two. A twin's limit is between 5 and 58 readings.
- A freeze that makes up over a quarter of a feed's holds, time after time, becomes its normal. The
  report's line on how long a reading normally lasts shows that.
- The file that a freeze repeats, or a cycle's first turn, is trusted only if the file before it was
  judged. After a gap, or at the start of the survey, it's part of the period.
- A trusted file is fresh if it differs from the last fresh one and from all since. It's also fresh if it
  differs from the two before it, and from the one a turn before for each of its feed's cycles, with only
  trusted files between. The first file surveyed is never fresh, as there's nothing to compare it with.
- Periods may overlap, as when two folders share one cycle. A twin that only echoes a longer one at
  another delay isn't listed, though it may have a few more files in one of the two folders.
- A twin is found if any two of its matching files are at most `--max-delay` apart, to the nearest
  interval. It's then reported whole, however the delay drifts.
- A file is missing if its neighbors are one and a half intervals apart or more. Files less than half an
  interval apart aren't judged, as when two sensors share a folder.
- A quoted value has to close on its own line, and `<name>` has to be followed by its value and
  `</name>`, with no other tag between. Otherwise it isn't that field.
- `--column NAME` masks each column with that heading, from the first line that has it to the end of the
  file. A file isn't judged if a later line has the heading in another column or, with spaces as the
  separator, another number of cells. Give such a column by its number.
- A file with only whitespace outside its masks counts as empty, unless `--bytes` says that it's binary.
- Times in names are taken and printed as written, with no zone, so a change to summer time looks like
  an hour of missing files. With `--time modified`, times are in UTC.
- A number after a name's minutes is its seconds only if it's under 60, and is separated as they are from
  the hour. After a separator, it has to have two digits. A number of 13 digits is always a Unix time.
- A file whose modification time is in the future counts as being written, unless `--settle` is 0s.
- Linux only tells root or a file's owner whether it has a writer, and only on a local disk. Elsewhere
  the file's age and a change during the read decide, and the report says so.
- Hidden names, and those ending in ~, .tmp, .temp, .part, .partial or .filepart, are ignored and
  counted. Subfolders aren't entered, and links inside a folder aren't followed.
- Naming one folder twice, even through a link, is an error and not a twin.
