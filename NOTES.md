# Notes

## Open questions about the spec
- **What is a sensor's "normal variation"?** The spec gives no measure and no file format. The survey
  never parses a temperature. It learns how long each sensor's contents usually repeat, and reports
  what lasts much longer.
- **Is a short stretch stale if it follows a gap in a long one?** The spec says that a stretch is never
  assumed to continue across a gap, so each side is judged by its own length, and a short side isn't
  reported. A frozen feed that also loses every third file shows up only as missing files.
- **Which of two folders is the copy?** The files can't say, so both are distrusted.

## Rules that must always hold
1. Files that I'm told are repeats really are the same, byte for byte, outside the fields that I masked.
2. No stretch runs across a file that's missing, unreadable or still being written.
3. A file that's still being written is never judged.
4. A feed that stays frozen for longer than is normal for its sensor is always reported, even if it
   was frozen for the whole survey.
5. The "last fresh file" comes before its period, and is never a file that I was told not to trust.
6. A file that couldn't be judged is never passed off as healthy.
7. The survey never changes my folders.
