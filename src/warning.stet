// Every warning that the program gives, and its words.
//
// A run has four stages. Each passes its warnings to `warn` as it ends, and main prints them. So a
// refusal follows the warnings of the earlier stages, since a wrong file or a hidden row may be the
// reason for it, but none of its own stage's.
//
//   1. network_file.read         each file's line breaks
//   2. event_log.read            each file's line breaks, and then its repeats
//   3. the replay, in Study.new  the other kinds, in the order below
//   4. history_file.read         each file's line breaks, and then its repeats, in `report` only
import time { YearMonth }
import ./counting { Period }
import ./input { Place }
import ./long_outages { long_days }

pub type FileKind = log | history

pub type Warning =
  // These come from reading a file.
  | line_breaks(rows: Size, first: Place)
  | repeats(rows: Size, file: Text, kind: FileKind)
  // These come from the replay.
  | fed_fault(fault: Place, section: Text, switch: Text, fed_after: Place?)
  | closed_tie(closing: Place, tie: Text)
  | long_outages(count: Size, start: Text, end: Text, section: Text)
  | empty_period(Period)
  | empty_months(count: Size, first: YearMonth)
  | unused_exclusion(cause: Text)

// The `warn` for a caller that has no use for the warnings.
pub fn ignore(_warnings: [Warning]) {}

pub Warning is Shown {
  fn text(self) -> Text {
    match self {
      :line_breaks(rows, first) => {
        (how_many, which) = one_or_many(rows, "row has", "rows have", "the first")
        "{first}: {how_many} a line break inside a cell, so a stray quote may be hiding other "
          + "rows: {which} begins here"
      }
      :repeats(rows, file, kind) =>
        "{file}: skipped {counted(rows, "row that repeats", "rows that repeat")} an earlier "
          + "{kind.name}, so check that it's the right file"
      :fed_fault(fault, section, switch, fed_after) => {
        when = if fed_after is some(place) { " after {place}" } else { "" }
        "{fault}: the fault on \"{section}\" stays joined to live line by \"{switch}\"{when}, so a "
          + "trip may be missing from the log"
      }
      :closed_tie(closing, tie) =>
        "{closing}: the tie \"{tie}\" is still closed where the log ends, so the row that opened "
          + "it may be missing"
      :long_outages(count, start, end, section) => {
        (how_many, which) = one_or_many(count, "outage lasts", "outages last", "the longest")
        "{how_many} more than {long_days} days, so a date may be mistyped: {which} is from {start} "
          + "to {end}, on \"{section}\""
      }
      :empty_period(period) =>
        "the log has no events in the period, {period.first} to {period.last}"
      :empty_months(count, first) => {
        (how_many, which) = one_or_many(count, "whole month", "whole months", "the first")
        "nothing is logged in {how_many} of the period, so a log may be missing: {which} is {first}"
      }
      :unused_exclusion(cause) => "excluding \"{cause}\" took nothing out, so it may be mistyped"
    }
  }
}

// Unlike `Int.with_noun`, this puts no commas in the number.
fn counted(count: Size, one: Str, many: Str) -> Text {
  "{count} {if count == 1 { one } else { many }}"
}

// For a warning that stands for `count` things and gives one as its `example`, returns the words
// for how many there are, and for that one.
fn one_or_many(count: Size, one: Str, many: Str, example: Str) -> (Text, Str) {
  (counted(count, one, many), if count == 1 { "it" } else { example })
}
