# Reviews

## 2027-01-09, at dfdeb68
I read the code and its claims, and ran the built program on:
- Ordinary content that looks like a timestamp, and timestamps in several forms.
- Freezes, loops and replays that are broken by missing and cut-short files.
- A pipe, a socket, a folder, a link and an open file among the readings, and a full disk for the output.
- Files that were opened and replaced during 1,331 surveys.
- Folder names with quotes, line breaks and bytes that aren't UTF-8, through `--learn`, `--baseline` and `--usable`.
- Baselines that were cut short, doubled, linked or piped in, and extreme options.
- 600 random pairs of folders, where `--usable` always agreed with a separate model built on `--json`.
- Two folders of 90 days that were frozen, looping or flickering. None took over 7 seconds.

Nothing panicked or hung. I found four bugs. Below, files are named `20270101_0000.txt` and so on, one a minute,
and are over a minute old. N is a file's number, from 0, and `/` separates its lines.

### Bugs, worst first
**1. An unmasked timestamp can draw no WARNING, so a frozen feed passes as healthy.**
- Input: 60 files from 00:00, each `calibrated=2026-06-01 00:00:00 / time=2027-01-01 00:NN:00 / seq=N / temp=565.10`.
  Run `frozen --field seq hot`.
- Right: a WARNING, exit code 3, no row from `--usable` and no line from `--learn`. README.md promises a WARNING
  "if a time of day that isn't masked differs between a folder's first two files", and `time` does.
- Seen: "no repetition", no WARNING and exit code 0. `--usable` lists all 60 frozen files, and `--learn` saves a
  line. With `--since 2027-01-01T00:01` it does warn, but a survey of whole days begins at midnight.
  `time=2027-01-01T00:NN+00:00`, with no `calibrated` line, also gets exit code 0.

**2. A temperature is taken for a time of day, so a healthy sensor can't be used or learned.**
- Input: 60 files, each `seq:N / T1:565.NN`. Run `frozen --field seq hot`, and again with `--usable` and `--learn`.
- Right: exit code 0, one row of 60 files, and a line for the baseline, as it gives for `T1: 565.NN`. The
  files have no time of day.
- Seen: "WARNING: 1:565.00 isn't masked" and exit code 3, with no row and no line. `T1:290.NN` draws it too.
  No option turns the WARNING off.

**3. `--field` masks a reading after its value, so files that differ are called repeats.**
- Input: 60 files, each `seq=N 1:565.NN`, which is a counter, and then a channel and its reading. Run
  `frozen --field seq --sample hot`.
- Right: no period. README.md says that a value is "a word, or a word and a time of day", and `1:565.00` isn't a
  time of day. Rule 1 says that repeats are the same outside the fields that I masked.
- Seen: all 60 are "stuck on one reading", with exit code 1, and the sample is `seq=<masked>`.
  `time=1798761600 1:565.00 2:290.1` loses its first channel to `--field time` in the same way.

**4. The last fresh file can be a repeat from the middle of a loop.**
- Input: 100 files with distinct readings, and then five turns of 60 more, so the repeats begin at 02:40. Delete
  the files of 03:10 and 03:13. Each is `seq=N / temp=…`. Run `frozen --field seq hot`.
- Right: 02:39 is the last fresh file before the cycle, since every later one is a copy. SPEC.md promises the last
  fresh file, and README.md said that it's "never a leftover of a loop between two gaps". NOTES.md's rule for a
  fresh file allows the answer below, so that needs mending too.
- Seen: the period from 03:14 has "last fresh: 20270101_0312.txt". That's a copy of 02:12, and comes after the
  same loop's period from 02:40 to 03:09. A simulated sensor that reads to 0.1 degrees, with two files missing
  from its second turn, got a last fresh file that was 44 minutes into the repeats.

### For the owner to decide
These follow rules that README.md or NOTES.md gives, but could hurt. I saw each of them.

1. **Should `--usable` list the scraps of a known fault?** A half hour's freeze, a missing file, two more frozen
   files, a missing file and more of the freeze give a row for those two. Two frozen files after an odd one are listed as
   well. A frozen feed that loses every fourth file has all its files listed, and so does a 0.1-degree sensor that
   resends nine hours and loses every 35th. Both of those give exit code 3, and no other sign.
2. **Should a stray beside a gap be odd?** Take a freeze, a file cut short to `temp=57`, a missing file and more of the
   freeze, as a logger's crash might leave. The cut file is the last fresh one, and `--usable` lists it. So it is if the
   gap comes first, or if the stray is only two files after the freeze began or after another stray.
3. **Should there be a warning when a freeze is learned as normal?** A feed that's frozen from 00:20 for the rest of
   the day, with a cut-short file every 60 to 140 minutes, gets exit code 0 and one row of 1,440 files. `--learn` accepts
   it, with a limit of 244. It doesn't take a quarter of the holds, either: in a day of otherwise distinct readings, four
   freezes each of 3, 12 and 55 files raise the limit to 273. A freeze of 200 then passes too, with exit code 0.
4. **Should a timestamp that's only partly masked always draw a WARNING?** With `--field time`, a frozen feed gets exit
   code 0 for `time=20270101 080000`, `time=01.01.2027 08.00.00` and `time=08:00:00,12` (if the hundredths vary). So does
   one with an unmasked `08:00:00` whose first file was cut short before it. Only `--sample` shows any of this.
5. **Should a shifted column be refused?** `--column time --separator space`, on `tank temp time` above
   `565.1 1798761600 C`, masks the `C`, and a frozen feed gets exit code 0. And `--field seq` on `seq= 565.1` or
   `seq=7:565.1` masks the reading, so a healthy feed is called stuck.
6. **Is a day far enough back for an hourly check?** With a baseline and `--since`, an hour that's resent from 33 hours
   earlier gets exit code 0, and is all usable. Without a baseline, a `--since` three files before the end of an
   hour's freeze lists those three as usable.
7. **Should `--usable` say why it has no rows?** With a mistyped `--field`, it prints just the heading, and nothing on
   standard error. The exit code is 3.
8. **May the survey get in a writer's way?** Asking Linux about writers takes a lease for an instant. With `--settle 0s`,
   a program that kept reopening the files without blocking was refused 27 times in 714,000.
