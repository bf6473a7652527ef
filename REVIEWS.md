# Reviews

## 2027-01-06, at 173f410: no bug found

### What was tried, on the built program
- **10,000 generated cases against a separate model,** which agreed on the outages, their causes, the daily SAIDI, the report's indices, and the number of repeats, fed faults and very long outages. They had loops, ties, many rows at one time, exclusions and ten clock changes, some at midnight. Logs and histories were split into overlapping files in any order, with times written three ways.
- **Times and options:** 37 odd ways to write a time, listed times from 1980 to 2098 in all 598 zones, and the edges of `--shortest`, `--multiple`, `--from` and `--to`.
- **Files:** stray quotes, line endings, control characters, a file given twice, through a link or joined to itself, one cut short, a slow pipe, `daily` piped into `--history`, and a full or closed output.
- **Size, on 200,000 sections:** a year as 8,760 overlapping hourly logs, a mesh, closed loops, 100,000 faults on one section, 61,000 causes and 5,000 exclusions each took under 3 seconds. A year's log given 30 times took 6.

### For the owner to decide
None of these breaks a written rule of README.md or NOTES.md, but each could hurt a user. All use example/network.csv and `--shortest 5m`.

1. **The order of the logs can change the figures, if one has a cause where the other has a blank.** This is NOTES.md's second question. Log A opens CB2 at 2026-03-01 10:00 and closes it at 11:00, and has no `cause` column. Log B has the same rows, with `planned` on the open, and another planned outage the next day. `daily --exclude planned` gives March 1 a SAIDI of 24 with A first, and 0 with B first. The only warning is the usual one about repeats, which doesn't say that a cause was dropped.
2. **Saved histories that overlap are refused if a day's SAIDI differs at all,** where the ticket on overlaps says to skip by date. This is NOTES.md's first question, and one new customer is enough. Save `daily` for log A. Then give Mill Road 101 customers, and save it for log B. `report` with both exits with 1: "the SAIDI for 2026-03-01 is 23.976023976023978 here, but 24". So a utility whose customers change between runs still trims by hand, whenever the shared day had an outage.
3. **A `"` that's typed as a ditto mark can hide rows, with no warning.** CSV reads all that lies between two of them as one cell. This log gives one outage of 1,560 minutes, and not two of 60 and 120. A spreadsheet would have escaped the marks, so it takes a file that was edited by hand.

       time,action,name,cause,note
       2026-03-01 10:00,open,CB2,tree,"
       2026-03-01 11:00,close,CB2,,x
       2026-03-02 10:00,open,CB2,tree,"
       2026-03-02 12:00,close,CB2,,

4. **Days that no log covers count as days with no outages.** With log A and `--to 2026-03-04`, `daily` gives March 2 to 4 a SAIDI of 0, with no warning. So a monthly export that's left out flatters the year. Saved as a history, such zeros would also contradict the real days, as in 2.
5. **A cause can miss its exclusion with no warning.** `planned` with a no-break space after it still counts under `--exclude planned`, and nothing is said if another row's `planned` matched. The same goes for a trip whose fault is logged a second later, which is `unknown`. If the column is headed `cause code`, every outage is `unknown`, and `--exclude unknown` takes out them all.
6. **Two faults on one section at one time have to be in the same order in both logs.** With `--by-cause`, a log with `tree` and then `ice` is refused beside one with `ice` and then `tree`.

## 2027-01-06, at fb50568: a second review, no bug found

### What was tried, on the built program
- **Every table of the report, against exact fractions,** in 3,000 generated cases: the system, the major event days, the feeders, the causes and their order, and the exclusions. The outages and the threshold were worked out separately too, but each outage's cause was taken from `outages`. Networks were shuffled over three files with different column orders, and had spare line and up to 4 × 10¹⁴ customers on a section. All agreed.
- **Which fault each warning names,** in the same cases. 53 had a warning more than expected, and each of those had a repair and a new fault on one section at one time, as in 6 below.
- **The command line:** 19 odd file names, a path of 3,000 bytes, two files after one `--log`, and missing or repeated options. If `--shortest` or `--zone` is given twice, the last one wins.
- **Files:** a byte-order mark, UTF-16, Windows-1252, trailing NULs, and 17 odd SAIDIs and dates in a history.
- **Logs that are wrong but don't contradict themselves:** a missing row, a stray row, and rows that were corrected between exports.
- **Size:** `daily` for the years 1 to 9999 took 1.5 seconds. With 200,000 sections hung from 20 closed rings, 2,000 switchings of the rings took 1 second. From one ring they took 16, though nobody lost power.

### For the owner to decide
None of these breaks a written rule, but each could mislead a user. All use example/network.csv and `--shortest 5m`, and a time with no date is on 2026-03-01.

1. **A tie whose `open` is missing from the log hides later outages, with no warning.** Close T at 08:00, open CB2 at 10:00 and close it at 14:00. No outage is listed, since Downtown seems to be fed through T. With T opened at 09:00, its 400 customers are out for 240 minutes. The gap is only caught if T is closed again. Nothing says that a log ends with a switch out of its normal state.
2. **Without `--from`, one stray row can move the threshold, with no warning.** Add a blink of CB2 from 2025-07-01 08:00:00 to 08:00:20 to example/log.csv, and run `report` with example/history.csv and `--multiple 2.5`. The blink doesn't count, but the period now begins on its day, so the history's later days are dropped. The threshold goes from 149.4105 to 334.0290, July's storm is no longer major, and SAIDI without major event days goes from 57 to 333. The heading does show the period and the number of days used.
3. **A row that's corrected between two overlapping exports is counted in both forms, with no warning.** Log A opens CB2 at 10:00 and closes it at 11:00. Log B has that outage corrected to 22:00 and 23:00. Together they give a SAIDI of 48, where either gives 24. A corrected switch name is counted both ways too. Nothing says that two logs differ over a day that they share.
4. **Logs that are split by source, and not by date, give figures that depend on their order.** One log has Orchard's `fault`, with `tree`, at 10:00 and its repair at 11:00. Another opens CB1, with `planned`, at 10:00 and closes it at 11:00. `daily --exclude planned` gives a SAIDI of 30 with the faults first, and 0 with the switching first, with no warning. NOTES.md says that such rows go in the order of the `--log` options, but README.md doesn't say that it matters.
5. **In a log that's kept to the minute, an excluded outage can swallow the next one.** Open CB2, with `planned`, at 10:00. At 10:10 close it, log Downtown's `fault` with `tree`, and open it again. Repair and close at 20:00. Power that returns for no time doesn't break an outage, so `--exclude planned` takes out all ten hours.
6. **A repaired fault can be warned of, if its section has a new one at the time of the repair.** The log below gets the right warning for line 6, and also "the fault on "Downtown" stays joined to live line" for line 2, which was cut off until its repair. With line 6 a second later, it alone is warned of. This isn't called a bug, since NOTES.md says that rows with one time take effect together, and that a repair doesn't say which fault it mends. The warning changes no figure.

       time,action,name
       2026-03-01 10:00,fault,Downtown
       2026-03-01 10:00,open,CB2
       2026-03-01 11:00,repair,Downtown
       2026-03-01 11:00,close,CB2
       2026-03-01 11:00,fault,Downtown
       2026-03-01 12:00,repair,Downtown
