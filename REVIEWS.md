# Reviews

Bugs 4, 8, 9 and 10 are open. Bugs 1, 2, 3, 5, 6 and 7 are fixed, but a name such as `SN20240115_20270101_0000.txt`,
under bug 7, is still misread. Question 10 is settled: files from `--until` on never count toward a period. The other
questions are open. Each review below describes the program as it was then.

## 2027-01-09, at dfdeb68
I read the code and its claims, and ran the built program on:
- Ordinary content that looks like a timestamp, and timestamps in several forms.
- Freezes, loops and replays that are broken by missing and cut-short files.
- A pipe, a socket, a folder, a link and an open file among the readings, and a full disk for the output.
- Files that were opened and replaced during 1,331 surveys.
- Folder names with quotes, line breaks and bytes that aren't UTF-8, through `--learn`, `--baseline` and `--usable`.
- Baselines that were cut short, doubled, linked or piped in, and extreme options.
- 600 random pairs of folders, where `--usable` always agreed with a separate model built on `--json`.
- Two folders of 90 days that were frozen, looping or flickering. None took over 7 seconds.

Nothing panicked or hung. I found four bugs. Below, files are named `20270101_0000.txt` and so on, one a minute,
and are over a minute old. N is a file's number, from 0, and `/` separates its lines.

### Bugs, worst first
**1. An unmasked timestamp can draw no WARNING, so a frozen feed passes as healthy.**
- Input: 60 files from 00:00, each `calibrated=2026-06-01 00:00:00 / time=2027-01-01 00:NN:00 / seq=N / temp=565.10`.
  Run `frozen --field seq hot`.
- Right: a WARNING, exit code 3, no row from `--usable` and no line from `--learn`. README.md promises a WARNING
  "if a time of day that isn't masked differs between a folder's first two files", and `time` does.
- Seen: "no repetition", no WARNING and exit code 0. `--usable` lists all 60 frozen files, and `--learn` saves a
  line. With `--since 2027-01-01T00:01` it does warn, but a survey of whole days begins at midnight.
  `time=2027-01-01T00:NN+00:00`, with no `calibrated` line, also gets exit code 0.

**2. A temperature is taken for a time of day, so a healthy sensor can't be used or learned.**
- Input: 60 files, each `seq:N / T1:565.NN`. Run `frozen --field seq hot`, and again with `--usable` and `--learn`.
- Right: exit code 0, one row of 60 files, and a line for the baseline, as it gives for `T1: 565.NN`. The
  files have no time of day.
- Seen: "WARNING: 1:565.00 isn't masked" and exit code 3, with no row and no line. `T1:290.NN` draws it too.
  No option turns the WARNING off.

**3. `--field` masks a reading after its value, so files that differ are called repeats.**
- Input: 60 files, each `seq=N 1:565.NN`, which is a counter, and then a channel and its reading. Run
  `frozen --field seq --sample hot`.
- Right: no period. README.md says that a value is "a word, or a word and a time of day", and `1:565.00` isn't a
  time of day. Rule 1 says that repeats are the same outside the fields that I masked.
- Seen: all 60 are "stuck on one reading", with exit code 1, and the sample is `seq=<masked>`.
  `time=1798761600 1:565.00 2:290.1` loses its first channel to `--field time` in the same way.

**4. The last fresh file can be a repeat from the middle of a loop.**
- Input: 100 files with distinct readings, and then five turns of 60 more, so the repeats begin at 02:40. Delete
  the files of 03:10 and 03:13. Each is `seq=N / temp=…`. Run `frozen --field seq hot`.
- Right: 02:39 is the last fresh file before the cycle, since every later one is a copy. SPEC.md promises the last
  fresh file, and README.md said that it's "never a leftover of a loop between two gaps". NOTES.md's rule for a
  fresh file allows the answer below, so that needs mending too.
- Seen: the period from 03:14 has "last fresh: 20270101_0312.txt". That's a copy of 02:12, and comes after the
  same loop's period from 02:40 to 03:09. A simulated sensor that reads to 0.1 degrees, with two files missing
  from its second turn, got a last fresh file that was 44 minutes into the repeats.

### For the owner to decide
These follow rules that README.md or NOTES.md gives, but could hurt. I saw each of them.

1. **Should `--usable` list the scraps of a known fault?** A half hour's freeze, a missing file, two more frozen
   files, a missing file and more of the freeze give a row for those two. Two frozen files after an odd one are listed as
   well. A frozen feed that loses every fourth file has all its files listed, and so does a 0.1-degree sensor that
   resends nine hours and loses every 35th. Both of those give exit code 3, and no other sign.
2. **Should a stray beside a gap be odd?** Take a freeze, a file cut short to `temp=57`, a missing file and more of the
   freeze, as a logger's crash might leave. The cut file is the last fresh one, and `--usable` lists it. So it is if the
   gap comes first, or if the stray is only two files after the freeze began or after another stray.
3. **Should there be a warning when a freeze is learned as normal?** A feed that's frozen from 00:20 for the rest of
   the day, with a cut-short file every 60 to 140 minutes, gets exit code 0 and one row of 1,440 files. `--learn` accepts
   it, with a limit of 244. It doesn't take a quarter of the holds, either: in a day of otherwise distinct readings, four
   freezes each of 3, 12 and 55 files raise the limit to 273. A freeze of 200 then passes too, with exit code 0.
4. **Should a timestamp that's only partly masked always draw a WARNING?** With `--field time`, a frozen feed gets exit
   code 0 for `time=20270101 080000`, `time=01.01.2027 08.00.00` and `time=08:00:00,12` (if the hundredths vary). So does
   one with an unmasked `08:00:00` whose first file was cut short before it. Only `--sample` shows any of this.
5. **Should a shifted column be refused?** `--column time --separator space`, on `tank temp time` above
   `565.1 1798761600 C`, masks the `C`, and a frozen feed gets exit code 0. And `--field seq` on `seq= 565.1` or
   `seq=7:565.1` masks the reading, so a healthy feed is called stuck.
6. **Is a day far enough back for an hourly check?** With a baseline and `--since`, an hour that's resent from 33 hours
   earlier gets exit code 0, and is all usable. Without a baseline, a `--since` three files before the end of an
   hour's freeze lists those three as usable.
7. **Should `--usable` say why it has no rows?** With a mistyped `--field`, it prints just the heading, and nothing on
   standard error. The exit code is 3.
8. **May the survey get in a writer's way?** Asking Linux about writers takes a lease for an instant. With `--settle 0s`,
   a program that kept reopening the files without blocking was refused 27 times in 714,000.

## 2027-01-09, at 014e3e9
A second review of the same code, where the first didn't look. Its four bugs are still open. I ran the built program on:
- Padded, quoted and nested tables and fields, names outside ASCII, and file names with two numbers that look like times.
- Hourly checks that follow one another, with a fault at the boundary, and in another time zone.
- Old contents that come back in reverse, or between new files.
- 36 simulated pairs of healthy sensors, each over two weeks, through a survey, `--learn` and `--baseline`.
- Files that another program had mapped or leased, files deleted during 200 listings, and times from 1901 to 2446.
- Baselines with intervals from 1ms to 24h, 1,100 folders, files of 1 MB, and a copied archive of four sensors' year.

Nothing panicked. I found six more bugs. The inputs are written as in the first review, and U is a file's Unix time.
I ran as root, so files that another user owns or can't read are still untried.

### Bugs, worst first
**5. A left-aligned column's padding is compared, so a feed that's frozen all day passes as healthy.**
- Input: 1,440 files, each what Python writes for `f"{'time':<20}temp\n{round(U + random.random(), 3):<20}565.10\n"`,
  after `random.seed(1)`. About one time in ten is a digit shorter, and so has one more space after it. Run
  `frozen --column time --separator space hot`, or `--column 1`.
- Right: all 1,440 are stuck, with exit code 1, as they are if the column is right-aligned. The table lines up with its
  headings, and only the masked column changes. Rule 4 says that such a freeze is always reported.
- Seen: "no repetition", no WARNING and exit code 0. `--usable` lists all 1,440, and `--learn` saves a limit of 74.
  `--sample` looks right. A left-aligned counter does harm too: in a freeze from 00:50, the frozen file where `seq`
  goes from 99 to 100 is called the last fresh one, and is usable.

**6. Files that are missing just before `--until` aren't reported, so an outage passes every hourly check.**
- Input: a day of files, each `seq=N / temp=…` with distinct readings. Learn a baseline, and delete 08:01 to 08:59.
  Run `frozen --baseline b --since 2027-01-01T08:00 --until 2027-01-01T09:00 hot`, and then the same for the next hour.
- Right: the first lists 59 missing files, with exit code 3, as one check of both hours does. They were due in the hour
  that I asked about, and lie between two files that exist, so the feed hasn't stopped. See rule 6.
- Seen: both give exit code 0, and neither lists a missing file. The first says "Judged 1 file".

**7. A date before a Unix time is misread from 15 January 2027, so a feed that works today can't be judged next week.**
- Input: 60 files, a minute apart, from `2027-01-15_1800000000000.txt`, which is 08:00 UTC. Each is `temp=565.1`.
  Run `frozen hot`.
- Right: stuck from 08:00 to 08:59, with exit code 1, as such names give on 1 January. NOTES.md says that "a number of
  13 digits is always a Unix time".
- Seen: "no file could be judged", and exit code 3. They're listed from 18:00:00, as "less than half an interval from
  another file". So is `2027-01-15_1800000000.txt`, in seconds, and `SN20240115_20270101_0000.txt` is put at
  2024-01-15 20:27:01.

**8. `--field` masks another field whose name ends the same, if the letter before isn't ASCII.**
- Input: 60 files, each `t=U / Δt=12.NN`. Run `frozen --field t --sample hot`.
- Right: no period and exit code 0, as it gives for `dt=12.NN`. I didn't mask `Δt` (rule 1).
- Seen: all 60 are "stuck on one reading", with exit code 1, and the sample has `Δt=<masked>`.

**9. `--column` masks the reading if a quoted cell has a line break.**
- Input: 60 files of valid CSV, each `seq,time,note,temp / N,U,"hot tank / top",565.NN`. Run
  `frozen --column seq --column time --sample hot`.
- Right: no period, or else files that aren't judged. The `temp` column differs in every file (rule 1).
- Seen: all 60 are "stuck on one reading", with exit code 1. The sample's last line is `<masked>,<masked>`.

**10. A copied archive takes minutes to be refused with `--time modified`.**
- Input: four folders of 525,600 healthy files, whose modification times are spread over the same two minutes, as a
  copy that doesn't keep times would leave them. Run `frozen --field seq --time modified y1 y2 y3 y4`.
- Right: "no file could be judged" in seconds. One such folder takes 4 seconds, and all four take 14 by their names.
- Seen: that answer after 173 seconds. Two folders took 95 seconds in the release build.

### For the owner to decide
These follow rules that README.md or NOTES.md gives, or that they leave open, but could hurt. I saw each of them.

9. **Should old contents count when they don't come back in order?** In a sensor that never repeats by chance, I made
   every second file a copy of 01:40 for the rest of the day, as a second, frozen writer would. I also resent ten hours,
   newest first. Both get exit code 0, with or without a baseline, and with one `--usable` lists all 1,440 files.
10. **Should a survey look past `--until`?** With a saved limit of 78 and a freeze from 03:00 to midnight, a check of
    03:00 to 03:30 gets exit code 0, and all 30 files are usable. `--help` says that later files aren't surveyed, but
    rule 11 says that such a freeze is reported "however short that time is". One of the two has to change.
11. **Should README.md's checks by the clock overlap?** A file that's still being written at 09:00 is before the next
    check's `--since`. So a freeze of 08:56 to 08:59 got exit code 0 both times, and 08:57 and 08:58 were usable. Also,
    its `date` gives local time, while `--time modified` is in UTC. In Central Europe, that check judged no file.
12. **Should the report say when short replays aren't sought?** Four files in a day that each repeat the one before turn
    that search off. A resend of 39 files, which is otherwise reported, then gets exit code 0.
13. **Should more than the first two files be checked for a WARNING?** `time=2027-01-02  1:00:00`, with the hour padded by
    a space, is only masked from 10:00 to midnight. In a survey from noon, a freeze of over six hours that night gets exit
    code 0. Two more timestamps draw no WARNING. A Unix `time` in JSON that's quoted inside other JSON hides a whole
    freeze. And `AM` or `PM` is compared, so noon's file in a freeze is the last fresh one, and is usable.
14. **Should a column end with its table?** In `time,seq / U,N`, a blank line and `probe,temp / 1,565.NN`, masking
    `time` and `seq` masks the second table too, and a healthy feed is called stuck.
15. **Should `--learn` say how much it left out?** With 12 good files and 1,428 that lack the field, it saves a line, prints
    nothing on standard error, and exits with 0.
16. **Is the memory for large files acceptable?** A frozen day of 1 MB files has one distinct content, but took 5.5 GB.
    README.md only warns that each distinct content is kept.
17. **May a healthy, smooth sensor be refused a baseline?** One that reads to 0.1 degrees with noise of 0.005 had about 95
    files of its good week called replays in two runs of three, and `--learn` gave it no line. Of the other 33 pairs, two
    had a false twin, and one a false replay in its second week.
18. **Should the survey wait for a file that another program has leased?** If the holder doesn't give way, the survey
    waits 45 seconds for that file, and says nothing of it. Its answer was right.
