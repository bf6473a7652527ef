import zone
import ./input { Problem }
import ./samples {
  all_outages, log_csv, one_day_log, sample_events, sample_network, staged_restoration,
}

// Returns each outage as its section, its start and its minutes, sorted.
fn outages_in(log: Str) -> List<Text> {
  network = sample_network()
  all_outages(network, sample_events(log)).ended
    .map(outage => {
      "{network.nodes[outage.node].name} {zone.format("%H:%M", outage.start)} {outage.length() / 1m}"
    })
    .sorted()
}

test "each section's minutes stop when its own power returns" {
  expect outages_in(staged_restoration) == ["A 10:00 30", "B 10:00 180", "C 10:00 60"]
}

test "an outage is unbroken while one cause takes over from another" {
  log = one_day_log(["10:00,open,S2", "10:10,fault,C", "10:20,close,S2", "10:40,repair,C"])
  expect outages_in(log) == ["C 10:00 40"]
}

test "power that returns for a while ends one outage, and losing it begins another" {
  log = one_day_log(["10:00,open,S2", "10:10,close,T", "10:11,open,T", "10:41,close,S2"])
  expect outages_in(log) == ["C 10:00 10", "C 10:11 30"]
}

test "a state that lasts no time neither begins an outage nor breaks one" {
  expect outages_in(one_day_log(["10:00,open,S2", "10:00,close,T"])).is_empty()

  log = one_day_log(["10:00,open,S2", "10:10,close,S2", "10:10,open,S2", "10:30,close,S2"])
  expect outages_in(log) == ["C 10:00 30"]
}

test "customers on a borrowed supply lose power with the feeder that lends it" {
  log = one_day_log(["09:00,close,T", "09:01,open,S2", "10:00,open,CB2", "10:15,close,CB2"])
  expect outages_in(log) == ["C 10:00 15", "D 10:00 15"]
}

test "an outage that crosses midnight is one outage, of the day that it began" {
  events = sample_events("time,action,name\n2026-03-01 23:59,open,S2\n2026-03-03 00:09,close,S2")
  expect all_outages(sample_network(), events).ended
      .map(outage => "{outage.day} {outage.length() / 1m}")
    == ["2026-03-01 1450"]
}

test "an outage that the log doesn't end is kept apart" {
  events = sample_events(one_day_log(["10:00,open,S2", "11:00,fault,C"]))
  onset = Onset { at: events[0].at, day: events[0].day, cause: causes.unknown }
  traced = all_outages(sample_network(), events)
  expect traced.ended == [] and traced.unfinished == [Unfinished { node: 4, onset }]
}

test "spare line is out from the first event until it's switched in" {
  network = sample_network("section,X,F1,0,,\ntie,TX,,,C,X")
  log = log_csv(one_day_log(["10:00,close,T", "10:30,close,TX"]))
  expect all_outages(network, event_log.read([log], network, none).events).ended
      .map(outage => outage.length())
    == [30m]
}

test "a log that contradicts itself is refused at that line" {
  expect outages_in(one_day_log(["10:00,open,S1", "11:00,open,S1"])) fails Problem {
    message: `log.csv:3: "S1" is already open`,
  }

  expect outages_in(one_day_log(["10:00,repair,B"])) fails Problem {
    message: `log.csv:2: "B" has no fault to repair`,
  }
}
