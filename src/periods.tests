import ./helpers { Letter, series_of, span, spell }

test "the file that a freeze repeats is trusted if the freeze was seen to begin" {
  expect untrusted(series_of("xaaaa"), span(1, 5), 1) == span(2, 5)
  expect untrusted(series_of("xababab"), span(1, 7), 2) == span(3, 7)
  expect untrusted(series_of("x.aaaa"), span(2, 6), 1) == span(2, 6)
  expect untrusted(series_of("aaaa"), span(0, 4), 1) == span(0, 4)
}

fn fresh_before(letters: Str, periods: [Span], turns: [Size] = []) -> List<Size?> {
  last_fresh(series_of(letters), periods, turns)
}

test "the last fresh file is the one whose contents are then repeated" {
  expect fresh_before("xaaaaybbbb", [span(2, 5), span(7, 10)]) == [some(1), some(6)]
}

test "the last fresh file is looked for behind gaps and other periods" {
  expect fresh_before("xaaaa.aaaa", [span(2, 5), span(6, 10)]) == [some(1), some(1)]
}

test "a scrap of a freeze or a loop between two gaps isn't fresh" {
  expect fresh_before("xaaaa.aa.aaaa", [span(2, 5), span(9, 13)]) == [some(1), some(1)]
  expect fresh_before("xababa.ba.ababa", [span(3, 6), span(10, 15)], [2]) == [some(2), some(2)]
  expect fresh_before("xabcabc.cabca.abcabc", [span(4, 7), span(14, 20)], [3]) == [some(3), some(3)]
}

test "a loop that skips a file doesn't become fresh" {
  expect fresh_before("xabcabcbcabca", [span(4, 7), span(10, 13)], [3]) == [some(3), some(3)]
}

test "a feed that's frozen from its first file has no fresh one" {
  expect fresh_before("aaaa", [span(0, 4)]) == [none]
  expect fresh_before("a.aaaa", [span(2, 6)]) == [none]
}

// NOTES.md's rule, tried on each file in turn.
fn slow_fresh_before(letters: Str, periods: [Span], turns: [Size], end: Size) -> Size? {
  var fresh: Size? = none, run = ""
  for at in 0..end {
    since = letters[(fresh else 0)..at].replace(".", "")
    is_trusted = letters[at] != '.' and not periods.any(period => period.start <= at < period.end)
    run = if is_trusted { "{Char(letters[at])}{run}" } else { "" }
    if is_trusted and not since.is_empty() and not since.has(letters[at]) { fresh = at }
    if ([1, 2] + turns).all(turn => turn < run.size and run[turn] != run[0]) { fresh = at }
  }

  fresh
}

type Position = Size where it <= 12
type Turn = Size where 2 <= it <= 5

test "the last fresh file is the one that the rule gives" (
  letters: [Letter; 12],
  ends: [(Position, Position); 2],
  lengths: List<Turn>,
) {
  turns = lengths.map(length => Size(length))
  periods = ends.map(((a, b)) => span(min(a, b), max(a, b)))
  expect fresh_before(spell(letters), periods, turns)
    == periods.map(period => slow_fresh_before(spell(letters), periods, turns, period.start))
}
