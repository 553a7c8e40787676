// A survey's verdicts as JSON, for other programs.
import json { Json }
import ./feeds { Feed }
import ./report
import ./survey { Ending, Verdict }
import ./times

data FeedReport is Json {
  folder: Text,
  judged: Int,
  normal_hold: Int?,
  hold_limit: Int,
  notes: List<Text>,
  periods: List<Period>,
  not_judged: List<Unjudged>,
}

data File { name: Text?, time: Text }

data Period {
  cause: Text,
  cycle_length: Int? = none,
  other_folder: Text? = none,
  same_as: File? = none,  // what a replay's or a twin's first file is the same as
  first: File,
  last: File,
  files: Int,
  last_fresh: File?,
  ending: Ending,
}

data Unjudged { first: File, files: Int, reason: Text }

// Returns one line.
pub fn text(feed: Feed, verdict: Verdict) -> Text {
  json.encode(FeedReport {
    folder: feed.folder,
    judged: verdict.judged,
    normal_hold: verdict.normal_hold,
    hold_limit: verdict.stuck_limit,
    notes: report.notes(feed),
    periods: verdict.periods.map(period => period_of(period)),
    not_judged: verdict.unjudged.map(run => {
      Unjudged {
        first: File { name: run.first_name(), time: times.format(run.first.time) },
        files: run.count,
        reason: report.reason_text(run.reason),
      }
    }),
  }) + "\n"
}

fn file_of(file: survey.File) -> File { File { name: file.name, time: times.format(file.time) } }

fn period_of(period: survey.Period) -> Period {
  stuck = Period {
    cause: "stuck",
    first: file_of(period.first),
    last: file_of(period.last),
    files: period.span.size(),
    last_fresh: period.last_fresh.map(file => file_of(file)),
    ending: period.ending,
  }

  match period.cause {
    :stuck => stuck
    :cycle(length) => Period { ..stuck, cause: "cycle", cycle_length: length }
    :replay(source) => Period { ..stuck, cause: "replay", same_as: file_of(source) }
    :twin(folder, first) => Period {
      ..stuck,
      cause: "twin",
      other_folder: folder,
      same_as: file_of(first),
    }
  }
}
