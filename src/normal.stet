// Learns how long a repetition lasts by chance.
//
// Every search compares files in pairs. A *streak* is a run of matches together with the mismatch
// that ends it, so its length is 1 if nothing matched. Each streak counts once, however long it is,
// which keeps a fault from teaching the survey that faults are normal.

// The limit for a sensor that never repeats by chance, and what each normal repeat adds to it. With
// a smaller margin, a healthy sensor is reported as its tank's temperature levels off at a peak.
const lowest_limit = 3
const margin = 5

// However a sensor behaves, no longer streak is taken to be normal. Its limit is just under a day's
// files, at one a minute.
const ceiling = 288

// The longest streaks are set aside as possible faults: one in this many, and at least a few.
const one_outlier_in = 500
const fewest_outliers = 3

// With fewer streaks than this, there's no telling what's typical.
const fewest_streaks = 10

pub type Length = Int where 1 <= it <= ceiling

// The most files alike that a baseline can let pass.
pub const highest_limit = 1_439
pub type HoldLimit = Int where 1 <= it <= highest_limit

// What's normal for a sensor, and the limits that go with it. It's either saved by --learn, or
// inferred from the files that are being judged.
pub data Baseline {
  normal_hold: Length,  // the most files for which a reading normally lasts
  // The most files alike that pass. It also caps what a cycle or a twin has to repeat.
  hold_limit: HoldLimit,
  short_replays: Bool,  // whether they're sought
}

// Returns the longest streak that isn't reported.
pub fn limit(normal: Length) -> Size {
  claim 3 <= result < 1_440

  lowest_limit + margin * (normal - 1)
}

// Counts streaks by their length. The last count has all that are beyond every limit.
pub type Streaks { counts: [Int; margin * ceiling] = [0; margin * ceiling] }
  claim @counts[0] == 0 and every count in @counts { count >= 0 }

pub spec fn Streaks.at_least(self, length: Length) -> Int { @counts[length..].sum() }

pub fn Streaks.new() -> Streaks {
  claim every length: Length { result.at_least(length) == 0 }

  Streaks {}
}

pub fn Streaks.add(edit self, length: Size) {
  require length > 0
  claim every least: Length {
    @at_least(least) == (old self).at_least(least) + if length >= least { 1 } else { 0 }
  }

  @counts[min(length, @counts.size - 1)] += 1
}

// Returns the length that three quarters of the streaks stay within, or none if there are too few.
// The median won't do: half of a steady sensor's streaks can be flickers that last for one file.
pub fn Streaks.typical(self) -> Length? {
  claim if result is some(length) { @at_least(length) >= 3 }

  total = @counts.sum()
  if total < fewest_streaks { return none }
  var seen = 0
  for length in 1..ceiling {
    invariant seen == @counts[1..length].sum() and 4 * seen < 3 * total

    seen += @counts[length]
    if 4 * seen >= 3 * total { return length }
  }

  ceiling
}

// Returns the length that nearly all of the unreported streaks stay within, which is at least
// `least`. Raising it leaves more streaks unreported, so it climbs until it settles. It can't climb
// across a wide range of lengths that hardly occur, so faults that lie beyond one have no say.
pub fn Streaks.normal(self, least: Length) -> Length {
  claim result >= least
  claim result == least or @at_least(result) > 3

  var normal = least
  loop {
    longest = @longest_ordinary(limit(normal))
    if longest <= normal { return normal }
    normal = longest
  }
}

// Returns the length of the third-longest streak, or 1 if there are fewer than three.
pub fn Streaks.third_longest(self) -> Size {
  claim result >= 1

  var seen = 0
  for length in reverse 1..@counts.size {
    seen += @counts[length]
    if seen >= 3 { return length }
  }

  1
}

// Returns how many changes in a row may match by chance, for a sensor with this normal hold.
//
// One that repeats a reading by chance has few readings to choose from, so it also matches a few
// changes, even where that's too rare to be learned. But it's no likelier to match a distant file
// than the one before, so longer streaks than its holds are a fault that's often interrupted.
pub fn Streaks.coincidence(self, hold: Length) -> Length {
  claim result <= hold

  min(@normal(min(hold, 4)), hold)
}

// Returns the longest streak up to `most`, once the outliers among those are set aside.
fn Streaks.longest_ordinary(self, most: Size) -> Length {
  claim result == 1 or @at_least(result) > 3

  outliers = max(@counts[..=most].sum() / one_outlier_in, fewest_outliers)
  var seen = 0
  for length in reverse 1..most + 1 {
    invariant seen == @counts[length..most + 1].sum()

    seen += @counts[length]
    if seen > outliers { return min(length, ceiling) }
  }

  1
}
