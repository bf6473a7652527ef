import time { Date }
import tzdata
import zone { Zone }
import ./input { Problem }
import ./samples { date, dated_log, log_csv, moment_in, net_csv }
import ./study { Choices }

type AnyYear = Int where 0 <= it <= 9999
type NearLimit = Int where 1970 <= it <= 2109
type YearChoice = far(AnyYear) | near(NearLimit)
type Hour = Int where 0 <= it <= 23
type OffsetHours = Int where -14 <= it <= 14
type DayChoice = first | last | other(u16)

// A time as a log might have it.
data Written { year: YearChoice, day: DayChoice, hour: Hour, offset: OffsetHours? }

fn Written.cell(self) -> Text {
  year = match @year {
    :far(number) => Int(number)
    :near(number) => Int(number)
  }

  day = match @day {
    :first => Date.of(year, 1, 1)
    :last => Date.of(year, 12, 31)
    :other(number) => Date.of(year, Int(number) % 12 + 1, Int(number) % 28 + 1)
  }

  offset = @offset.map(hours => "{if hours < 0 { "-" } else { "+" }}{hours.abs().zero_pad(2)}:00")
  "{day else panic("it exists")} {@hour.zero_pad(2)}:59:59{offset else ""}"
}

fn is_allowed(local: Zone, at: Moment) -> Bool {
  date("1980-01-01") <= local.to_local(at).date <= date("2099-12-31")
}

// Returns the start and end that are listed for an outage that's logged with these.
fn listed(local: Zone, start: Str, end: Str) -> (Moment?, Moment?) {
  log = log_csv(dated_log(["{start},open,S2", "{end},close,S2"]))
  choices = Choices { shortest: 0s, from: none, to: none, local_zone: local }
  study = Study([net_csv()], [log], choices)
  cells = outages(study).lines()[1].split(',').map(cell => Text(cell))
  (moment_in(Zone.new_utc(), cells[3]), moment_in(Zone.new_utc(), cells[4]))
}

test "in any year and zone, times are listed as the log's moments or refused for their year" (
  times: (Written, Written),
  zone_number: u16,
) {
  names = tzdata.names()
  local = tzdata.load(names[Int(zone_number) % names.size]) else panic("it exists")
  cells =
    [times.0.cell(), times.1.cell()].sorted_by(cell => moment_in(local, cell)?.micros() else 0)
  (some(start), some(end)) = (moment_in(local, cells[0]), moment_in(local, cells[1])) else return
  if start == end { return }

  if is_allowed(local, start) and is_allowed(local, end) {
    expect listed(local, cells[0], cells[1]) == (start, end)
  } else {
    reason = "this time's local day isn't in a year from 1980 to 2099"
    line = if is_allowed(local, start) { 3 } else { 2 }
    expect listed(local, cells[0], cells[1]) fails Problem { message: "log.csv:{line}: {reason}" }
  }
}

// A listed offset has no seconds, which some zones' offsets had until the 1970s.
test "every zone's offsets are whole minutes, in the years that a log may have" {
  for name in tzdata.names() {
    local = tzdata.load(name) else panic("it exists")
    var at = local.start_of_day(date("1980-01-01"))
    while at < local.start_of_day(date("2100-01-01")) {
      expect local.offset_at(at).seconds % 60 == 0
      at = local.next_change(at) else break
    }
  }
}
