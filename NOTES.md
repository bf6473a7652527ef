# Notes

## Open questions about the spec
None.

## Rules that must always hold
1. A customer has power exactly when closed switches and sections with no fault join them to a substation with no fault, on whichever feeder.
2. A customer counts once for each unbroken outage, however many switching steps it spans, and their minutes stop when their own power returns.
3. An outage counts if it's at least as long as the shortest that the user gave, unless its cause is excluded. All of it belongs to the day on which it began.
4. A day is a major event day only if its SAIDI exceeds the threshold, and only earlier days with a SAIDI above zero set the threshold.
5. Setting major event days aside takes out those days' outages and nothing else. None is lost or counted twice.
6. Files that contradict themselves or each other are refused, and never turned into numbers.
7. Every time that `outages` lists is the same moment as a time in the log, to the microsecond.
8. A warning never changes a figure or the exit code.
9. If any time in the log has an offset, there are no figures until the user has said which zone sets midnight.
10. Every outage has exactly one cause. The causes' customer interruptions and minutes add up exactly to the system's, with and without major event days.
11. What's excluded and what's left add up exactly to the totals with major event days that there would be with nothing excluded. No cause moves an outage's start or end.
12. Without `--by-cause` and `--exclude`, no answer depends on what a `cause` column holds.
13. A log or a history that's split by date into overlapping files gives the same figures and causes as the whole, in whatever order the files are given, and whichever of the logs has the causes written in.
14. Only repeats are skipped, and rows in one file are never repeats of each other. So files with no repeats are read in full, and get no warning about them.

## Other rules
These are the ones that neither SPEC.md nor README.md gives.

### Files
- Blank rows are skipped. A row with more or fewer cells than the header is refused, and so is a header that has a needed column twice. `cause` is needed only with `--by-cause` or `--exclude`.
- Cells and causes are trimmed of ASCII spaces, tabs and line breaks.
- Names have to match in case. Headers, kinds and actions needn't.
- A network may have loops, and sections with two supplies.
- A date that's in one history file twice is refused, even if an earlier file has it too.
- Histories agree about a day only if its SAIDI is exactly the same number, however that's written. They have to agree even on a day that the threshold doesn't use.

### Times
- A local time that the clocks skipped is refused, and so is one that they showed twice, unless it has an offset.
- A time with an offset is refused for lack of `--zone` before its year is looked at, since its local day depends on the zone.
- Times are kept to the microsecond, and further digits are dropped. 24:00 and 23:59:60 are both the next day's midnight.

### Outages and figures
- Events with the same time take effect together, so a loss of power that lasts no time begins no outage. They still have to make sense in the order they're written.
- Power that returns for any time at all breaks an outage in two.
- Each fault needs its own repair, even if there are several on one section.
- An outage that the log never ends is let through only if it began after the period, or if its section has no customers.
- The customers served are those in the network's files, for the whole period. They count toward their own feeder, whichever one supplies them.
- One threshold serves the whole period. Its standard deviation is the sample's, which divides by n − 1, and its multiple can't be negative.
- A SAIDI within one part in 10¹² of the threshold equals it, so rounding can't make a day major.

### Causes
- A repair doesn't say which fault it mends. So while a place has any fault left, its latest `fault` row is the one that an `open` can take its cause from. If the row that's chosen has no cause, that gives `unknown`, even if an earlier one has a cause.
- `unknown` is a cause like any other. It can be excluded, it stands if it's written on an `open`, and a written one disagrees with a repeat that has another cause.
- The refusal of logs that disagree about a row's cause applies outside the period too.
- An `--exclude` with only no-break spaces is refused as blank.
- An excluded cause takes out only outages that would otherwise have counted, on any day. If there are none, it gets a row of zeros and its warning, even if the log has that cause.
- Excluding changes neither the period, the customers served, the other warnings nor the refusal of an outage that never ends.

### Warnings
- A file's warnings of line breaks and repeats come each time that it's given. They're printed once all the files of its kind have been accepted, even if the run is then refused.
- A carriage return by itself in a cell is a line break too, and so is one that's then trimmed. The header counts as a row for that warning, and skipped blank rows don't.
- A fault gets one warning if its section then stays joined to live line for as long as the shortest outage without a break, or is left joined where the log ends. It gets none if it came after the period, or if that stretch ended before the period. A substation's fault gets none.
- Ties that are still closed are warned of in the network's order, including those that were last closed before the period.
- The 14 days of a very long outage are 20,160 minutes that really passed, whatever the clocks did.
- The warnings go by local days. A period or a month with no events gets its warning even if an outage runs right through it.

### Output
- CAIDI is shown as n/a when there were no interruptions.
- A feeder with no customers isn't listed.
- The table by cause has the most customer minutes first, with major event days. Ties there, and the excluded causes everywhere, go by name in code point order. If no outage counts, it has only its headings.
- `outages` puts a ' before a name or a cause that a spreadsheet would run as a formula, and otherwise lists them as they are. Messages and the report make their control characters harmless.
