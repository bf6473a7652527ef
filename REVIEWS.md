# Reviews

## 2027-01-06, at 173f410: no bug found

### What was tried, on the built program
- **10,000 generated cases against a separate model,** which agreed on the outages, their causes, the daily SAIDI, the report's indices, and the number of repeats, fed faults and very long outages. They had loops, ties, many rows at one time, exclusions and ten clock changes, some at midnight. Logs and histories were split into overlapping files in any order, with times written three ways.
- **Times and options:** 37 odd ways to write a time, listed times from 1980 to 2098 in all 598 zones, and the edges of `--shortest`, `--multiple`, `--from` and `--to`.
- **Files:** stray quotes, line endings, control characters, a file given twice, through a link or joined to itself, one cut short, a slow pipe, `daily` piped into `--history`, and a full or closed output.
- **Size, on 200,000 sections:** a year as 8,760 overlapping hourly logs, a mesh, closed loops, 100,000 faults on one section, 61,000 causes and 5,000 exclusions each took under 3 seconds. A year's log given 30 times took 6.

### For the owner to decide
None of these breaks a written rule of README.md or NOTES.md, but each could hurt a user. All use example/network.csv and `--shortest 5m`.

1. **The order of the logs can change the figures, if one has a cause where the other has a blank.** This is NOTES.md's second question. Log A opens CB2 at 2026-03-01 10:00 and closes it at 11:00, and has no `cause` column. Log B has the same rows, with `planned` on the open, and another planned outage the next day. `daily --exclude planned` gives March 1 a SAIDI of 24 with A first, and 0 with B first. The only warning is the usual one about repeats, which doesn't say that a cause was dropped.
2. **Saved histories that overlap are refused if a day's SAIDI differs at all,** where the ticket on overlaps says to skip by date. This is NOTES.md's first question, and one new customer is enough. Save `daily` for log A. Then give Mill Road 101 customers, and save it for log B. `report` with both exits with 1: "the SAIDI for 2026-03-01 is 23.976023976023978 here, but 24". So a utility whose customers change between runs still trims by hand, whenever the shared day had an outage.
3. **A `"` that's typed as a ditto mark can hide rows, with no warning.** CSV reads all that lies between two of them as one cell. This log gives one outage of 1,560 minutes, and not two of 60 and 120. A spreadsheet would have escaped the marks, so it takes a file that was edited by hand.

       time,action,name,cause,note
       2026-03-01 10:00,open,CB2,tree,"
       2026-03-01 11:00,close,CB2,,x
       2026-03-02 10:00,open,CB2,tree,"
       2026-03-02 12:00,close,CB2,,

4. **Days that no log covers count as days with no outages.** With log A and `--to 2026-03-04`, `daily` gives March 2 to 4 a SAIDI of 0, with no warning. So a monthly export that's left out flatters the year. Saved as a history, such zeros would also contradict the real days, as in 2.
5. **A cause can miss its exclusion with no warning.** `planned` with a no-break space after it still counts under `--exclude planned`, and nothing is said if another row's `planned` matched. The same goes for a trip whose fault is logged a second later, which is `unknown`. If the column is headed `cause code`, every outage is `unknown`, and `--exclude unknown` takes out them all.
6. **Two faults on one section at one time have to be in the same order in both logs.** With `--by-cause`, a log with `tree` and then `ice` is refused beside one with `ice` and then `tree`.
