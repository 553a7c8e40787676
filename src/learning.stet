// Learns each sensor's baseline from files that are meant to be good.
import ./feeds { Feed }
import ./normal { Baseline }
import ./readings { Reading }
import ./short_replays
import ./statuses { Status }
import ./stuck
import ./survey { Period, Rules }
import ./warnings { Warning }

pub type Lesson =
  | learned(Baseline)
  | repeats(first: Period)
  | warned(first: Warning)
  | changed_too_seldom

// Returns the baseline to save, or none if the sensor changed too seldom. It's the one that a
// survey infers, but for the hold limit of a sensor that normally repeats.
fn baseline_of(series: [Reading?]) -> Baseline? {
  claim result?.normal_hold == stuck.normal_hold(series)
  claim if result is some(baseline) {
    baseline.short_replays == (baseline.normal_hold == 1 and short_replays.seldom_recurs(series))
      and (baseline.normal_hold > 1 or baseline.hold_limit == 3)
  }

  inferred = try survey.infer_baseline(series)
  if inferred.normal_hold == 1 { return inferred }
  hold_limit = min(2 * stuck.holds_of(series).third_longest(), normal.highest_limit)
  Baseline { ..inferred, hold_limit }
}

// Gives each feed the baseline that its files suggest, and says whether that can be saved. The
// feeds are judged together, since a twin takes two.
pub fn learn(edit feeds: List<Feed>, rules: Rules) -> List<Lesson> {
  claim result.size == feeds.size and feeds.size == (old feeds).size
  claim every index, feed in feeds {
    feed == Feed { ..(old feeds)[index], baseline: baseline_of((old feeds)[index].series()) }
  }

  // A baseline is only saved if its own files have no period when they're judged by it.
  claim every index, verdict in survey.judge(feeds, rules) {
    feed = feeds[index]
    mirrored = survey.judge(feeds.reversed(), rules)[feeds.size - 1 - index]
    has_period = not verdict.periods.is_empty() or not mirrored.periods.is_empty()
    (result[index] is :repeats(_)) == has_period
      and if result[index] is :learned(baseline) {
        feed.baseline == baseline and feed.warnings.is_empty()
      } else {
        has_period or feed.baseline is none or not feed.warnings.is_empty()
      }
  }

  // Nor do they when their folder is surveyed by itself.
  claim every index, feed in feeds {
    if survey.judge([feed], rules) returns alone {
      if result[index] is :learned(_) { alone[0].periods.is_empty() }
    }
  }

  for edit feed in feeds { feed.baseline = baseline_of(feed.series()) }
  verdicts = survey.judge(feeds, rules)

  // A delay that's halfway between two intervals is rounded up, so a twin may only show when its
  // folders are named in one order. A later survey may name them in either.
  mirrored = survey.judge(feeds.reversed(), rules).reversed()
  List.filled_by(feeds.size, index => {
    lesson_of(feeds[index], verdicts[index].periods.first() else mirrored[index].periods.first())
  })
}

fn lesson_of(feed: Feed, first_period: Period?) -> Lesson {
  if first_period is some(period) { return :repeats(period) }
  if feed.warnings.first() is some(warning) { return :warned(warning) }
  :learned(feed.baseline else return :changed_too_seldom)
}

pub fn status(lessons: [Lesson]) -> Status {
  if lessons.any(lesson => lesson is :repeats(_)) { return :repeating }
  if lessons.all(lesson => lesson is :learned(_)) { :healthy } else { :incomplete }
}
