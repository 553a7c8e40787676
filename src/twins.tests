import ./helpers { Letter, series_of, spell }

fn track_of(letters: Str, start: Duration = 0s) -> Track {
  times = List.filled_by(letters.size, at => Moment.epoch() + start + at * 1m)
  Track { series: series_of(letters), times }
}

// `is_explained` says whether all of the files are in periods already, or none of them.
fn twins_of(
  first: Track,
  second: Track,
  hold: normal.Length = 1,
  is_explained: Bool = false,
) -> List<(Size, Size, Size)> {
  in_first = List.filled(first.series.size, is_explained)
  in_second = List.filled(second.series.size, is_explained)
  found = without_echoes(find(first, second, 1m, 2m, hold, normal.limit(hold)), Explained {
    first: in_first,
    second: in_second,
  })

  found.map(twin => (twin.first, twin.second, twin.size))
}

fn twins_in(first: Str, second: Str) -> List<(Size, Size, Size)> {
  twins_of(track_of(first), track_of(second))
}

test twins_in {
  "", "abcde"                          => []
  "xabcdey", "XabcdeY"                 => [(1, 1, 5)]
  "xabcdy", "XabcdY"                   => []
  "abcdexx", "XXabcde"                 => [(0, 2, 5)]
  "XXabcde", "abcdexx"                 => [(2, 0, 5)]
  "abcdexxx", "XXXabcde"               => []
  "aaaaaaaabbbbbbb", "aaaaaaaabbbbbbb" => []
  "abcde.ghijk", "abcdefghijk"         => [(0, 0, 5), (6, 6, 5)]
  "abc.efg", "abc.efg"                 => []
  "abababababab", "abababababab"       => [(0, 0, 12)]
}

test "a shared cycle with gaps in one feed is reported once between each two gaps" {
  (first, second) = (track_of("abababababababababab"), track_of("ababab.bababa.ababab"))
  expect twins_of(first, second, is_explained: true) == [(0, 0, 6), (7, 7, 6), (14, 14, 6)]
}

test "an echo is listed if one of its files is in no other period" {
  expect twins_in("abababab", "ababab") == [(0, 0, 6), (2, 0, 6)]
  expect twins_in("ababab", "abababab") == [(0, 0, 6), (0, 2, 6)]
}

test "the feeds needn't save at the same second, or begin at the same time" {
  second = track_of("cdefgh", 2m + each(-31s, -30s, 0s, 29s, 30s))
  expect twins_of(track_of("abcdefgh"), second) == [(2, 0, 6)]
}

test "a copy is found though its first file is later than the longest delay" {
  var second = track_of("abcdefgh", 2m + 5s)
  second = Track { ..second, times: [second.times[0] + 25s] + second.times[1..] }
  expect twins_of(track_of("abcdefgh"), second) == [(0, 0, 8)]
  expect twins_of(second, track_of("abcdefgh")) == [(0, 0, 8)]
}

test "a copy that catches up is found once" {
  letters = "abcdefghijklmnopqrstuvwxyz"
  times = List.filled_by(26, at => Moment.epoch() + 3m + at * 55s + at % 2 * 12s)
  expect twins_of(track_of(letters), Track { series: series_of(letters), times }) == [(0, 0, 26)]
}

test "a copy with a flaw in every hundred files isn't taken for normal agreement" {
  original = "abcdefghijklmnopqrst".repeat(5)
  flawed = original[..99] + "X"
  (first, second) = (track_of(original.repeat(20)), track_of(flawed.repeat(20)))
  expect twins_of(first, second, each(1, 288)).size == 20
}

test "the window finds what trying every pair does" (left: List<Letter>, right: List<Letter>) {
  shared = spell(left).first_bytes(8).replace(".", "x") + "abcab"
  first = spell(left).last_bytes(3) + shared.repeat(2)
  second = spell(right).first_bytes(5) + shared + spell(right).last_bytes(4) + shared
  var expected = List<Twin>()
  for at in 0..first.size {
    for other in max(at - 2, 0)..min(at + 3, second.size) {
      var run = ""
      while first.get(at + run.size) is some(letter)
          and letter != '.'
          and second.get(other + run.size) == letter {
        run.add("{Char(letter)}")
      }

      is_inside =
        expected.any(twin => twin.first - twin.second == at - other and twin.first + twin.size > at)
      if run.bytes.chunks_by(letter => letter).size >= 5 and not is_inside {
        expected.push(Twin { first: at, second: other, size: run.size })
      }
    }
  }

  expect candidates(track_of(first), track_of(second), 150s) == expected
}

test "what two feeds share by chance is learned for each delay, and a held reading counts once" {
  (first, second) = (track_of("aaabcd1".repeat(4)), track_of("aaabcd2".repeat(4), 2m))
  expect limit_at(first, second, 2m, 1m, 9) == 23
  expect limit_at(first, second, 30m, 1m, 9) == 18
  expect limit_at(first, second, 2m, 1m, 2) == 8
}
