import ./helpers { Letter, series_of, span, spell }

fn cycles_in(letters: Str) -> List<(Size, Size, Size)> {
  find(series_of(letters), 10, 1, 3).map(cycle => (cycle.span.start, cycle.span.end, cycle.length))
}

test cycles_in {
  ""                       => []
  "xababy"                 => []
  "xababay"                => [(1, 6, 2)]
  "xabcaby"                => []
  "xabcabcy"               => [(1, 7, 3)]
  "abababababab"           => [(0, 12, 2)]
  "aaaaaaaaaaaa"           => []
  "aabaabaab"              => [(0, 9, 3)]
  "ababa.ababa"            => [(0, 5, 2), (6, 11, 2)]
  "abc.abc.abc.abc"        => []
  "abcdefghijabcdefghij"   => [(0, 20, 10)]
  "abcdefghijkabcdefghijk" => []
}

fn has_period(text: Str, length: Size) -> Bool {
  not text.has('.') and text[length..] == text[..text.size - length]
}

test "probing finds what trying every span does" (before: List<Letter>, turn: List<Letter>) {
  text = (spell(before).first_bytes(12) + spell(turn).first_bytes(6).repeat(2)).repeat(2)
  for length in 2..=text.size {
    var expected = List<Cycle>()
    for start in 0..text.size {
      for end in start + 2 * length..=text.size {
        if not has_period(text[start..end], length) { break }
        can_grow = (start > 0 and has_period(text[start - 1..end], length))
          or (end < text.size and has_period(text[start..end + 1], length))
        is_shortest = List
          .filled_by(length - 1, at => at + 1)
          .all(shorter => not has_period(text[start..end], shorter))
        if is_shortest and not can_grow { expected.push(Cycle { span: span(start, end), length }) }
      }
    }

    expect all_of_length(series_of(text), length) == expected
  }
}

test "a sensor that often flickers has a higher limit, at that length alone" {
  series = series_of("abababxcdcdcdy".repeat(4) + "ef".repeat(11))
  expect limit_at(series, 2, 9, 43) == 23
  expect limit_at(series, 3, 9, 43) == 18
  expect find(series, 2, 9, 43).is_empty()
  expect find(series[56..], 2, 9, 43).size == 1
}

test "a sensor that never holds a reading doesn't flicker by chance" {
  expect limit_at(series_of("abababxcdcdcdy".repeat(4)), 2, 1, 3) == 3
}
