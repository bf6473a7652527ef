import tasks
import ./input { Problem }
import ./listings
import ./samples { date, log_csv, net_csv, staged_restoration }

// Changes one byte of the text, or cuts it off there.
fn damaged(text: Str, position: u16, new_byte: u8?) -> Text {
  var bytes = copy text.bytes
  at = Int(position) % bytes.size
  if new_byte is some(byte) { bytes[at] = byte } else { bytes.truncate(at) }
  bytes.utf8_lossy()
}

test "a damaged file is either understood or refused" (is_log: Bool, position: u16, new_byte: u8?) {
  var network = net_csv(), log = log_csv(staged_restoration)
  edit victim = if is_log { log } else { network }
  victim.text = damaged(victim.text, position, new_byte)

  choices = Choices { shortest: 5m, from: none, to: none, local_zone: none }
  study = Study([network], [log], choices) catch Problem(_) { return }
  expect listings.outages(study).lines().size == 1 + study.interruptions.size
}

// Makes two changes to a feeder of 1,000 sections, `length` apart, 200 times over from March 1.
// Returns how many outages count. The files are under 100 KB, and it's given 1.5 MB.
fn count_in_little_memory(
  length: Duration,
  changes: (Str, Str) = ("open,R1", "close,R1"),
  customers: Int = 1,
  day: Str = "2026-03-01",
  last_day: Str? = none,
  shortest: Duration = 5m,
  excluded: [Text] = [],
) -> Int {
  var feeder = "substation,N0,,,,\n"
  for n in 1..=1000 {
    feeder.add("section,N{n},F,{customers},,\nswitch,R{n},,,N{n - 1},N{n}\n")
  }

  var log = "time,action,name\n"
  for n in 0..200 {
    start = date("2026-03-01").start_of_day() + length * 2 * n
    log.add("{start},{changes.0}\n{start + length},{changes.1}\n")
  }

  choices = Choices {
    shortest,
    from: date(day),
    to: date(last_day else day),
    local_zone: Zone.new_utc(),
    excluded,
  }

  tasks.isolated(limits: tasks.Limits { memory: 1_500_000 }, () => {
    Study([net_csv(feeder)], [log_csv(log)], choices).interruptions.size
  })
}

test "a recloser's blinks don't fill memory" { expect count_in_little_memory(2s) == 0 }

type Reason =
  | too_short
  | no_time
  | no_customers
  | too_early
  | too_late
  | very_long_but_too_short
  | excluded

test "an outage that doesn't count takes no memory, whatever the reason" {
  changes = each(("open,R1", "close,R1"), ("fault,N0", "repair,N0"))
  count = match each(Reason.all) {
    :too_short => count_in_little_memory(299s, changes)
    :no_time => count_in_little_memory(0s, changes)
    :no_customers => count_in_little_memory(5m, changes, customers: 0)
    :too_early => count_in_little_memory(5m, changes, day: "2026-04-01")
    :too_late => count_in_little_memory(5m, changes, day: "2026-02-01")
    :very_long_but_too_short =>
      count_in_little_memory(15 * 24h, changes, last_day: "2099-12-31", shortest: 16 * 24h)
    :excluded => count_in_little_memory(5m, changes, last_day: "2026-03-31", excluded: ["unknown"])
  }

  expect count == 0
}
