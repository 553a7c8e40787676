import ./helpers { series_of }

fn replays_in(letters: Str) -> List<(Size, Size, Size)> {
  series = series_of(letters)
  if not is_chance_rare(series) { return [] }
  found = find(series, List.filled(letters.size, false))
  found.map(replay => (replay.span.start, replay.span.end, replay.source))
}

test replays_in {
  ""               => []
  "abcdefgbcdh"    => [(7, 10, 1)]
  "abcdefgbch"     => []
  "abcdefgfedcba"  => []
  "abcdefgbcd.efg" => [(7, 10, 1), (11, 14, 4)]
  "ab.defgabdeh"   => [(7, 11, 0)]
  "abcdaaa"        => [(4, 7, 0)]
  "abcddddd"       => []
  "abcd.ddd"       => [(5, 8, 3)]
}

test "nothing is reported of a sensor that returns to old contents by chance" {
  expect replays_in("abcdefgbcdhai") == [(7, 10, 1)]
  expect replays_in("abcdefgbcdhaifj").is_empty()
}

test "the search itself goes on however often old contents come back" {
  expect find(series_of("abcdefgbcdhaifj"), List.filled(15, false))
    == [Replay { span: Span { start: 7, end: 10 }, source: 1 }]
}

test "files that are explained already are left out" {
  is_explained = List.filled_by(9, at => at > 4)
  expect find(series_of("abcdaaaaa"), is_explained)
    == [Replay { span: Span { start: 4, end: 5 }, source: 0 }]
}
