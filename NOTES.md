# Notes

## Open questions about the spec
None.

## Rules that must always hold
1. A customer has power exactly when closed switches and sections with no fault join them to a substation with no fault, on whichever feeder.
2. A customer counts once for each unbroken outage, however many switching steps it spans, and their minutes stop when their own power returns.
3. An outage counts if it's at least as long as the shortest that the user gave, unless its cause is excluded. All of it belongs to the day on which it began.
4. A day is a major event day only if its SAIDI exceeds the threshold, and only earlier days with a SAIDI above zero set the threshold.
5. Setting major event days aside takes out those days' outages and nothing else. None is lost or counted twice.
6. Files that contradict themselves or each other are refused, and never turned into numbers.
7. Every time that `outages` lists is the same moment as a time in the log, to the microsecond.
8. A warning never changes a figure or the exit code.
9. If any time in the log has an offset, there are no figures until the user has said which zone sets midnight.
10. Every outage has exactly one cause. The causes' customer interruptions and minutes add up exactly to the system's, with and without major event days.
11. What's excluded and what's left add up exactly to the totals with major event days that there would be with nothing excluded. No cause moves an outage's start or end.
12. Without `--by-cause` and `--exclude`, no answer depends on what a `cause` column holds.
13. A log or a history that's split by date into overlapping files gives the same figures and causes as the whole, in whatever order the files are given, and whichever of the logs has the causes written in.
14. Only repeats are skipped, and rows in one file are never repeats of each other. So files with no repeats are read in full, and get no warning about them.

## Other rules
- Events with the same time take effect together, so a state that lasts no time neither begins an outage nor breaks one. Power that returns for any longer does break it.
- Those events still have to make sense in the order they're written. Opening an open switch, closing a closed one and repairing what has no fault are refused.
- An outage that the log never ends has unknown minutes, so the run is refused. It's let through if it began after the period, or if the section has no customers.
- Each fault needs its own repair, even if there are several on one section.
- A fault gets one warning if its section then stays joined to live line for as long as the shortest outage without a break, or is left joined where the log ends. It gets none if it came after the period, or if that stretch ended before the period. A substation's fault gets none.
- Each tie that's closed where the log ends gets one warning, in the network's order, with the file and line that last closed it. It gets none if that row's local day is after the period, but does if it's before.
- Outages of more than 14 days get one warning between them, whether or not they count. It's about those with customers that began by the period's last day and ended on or after its first. It gives their number and the longest, which in a tie is the earliest, and then the first in the network's files.
- Those 14 days are 20,160 minutes that really passed, whatever the clocks did.
- A period that has no event's local day gets one warning, even if an outage runs right through it.
- In any other period, the calendar months that lie wholly in it and have no event's local day get one warning between them, with their number and the first. Any event will do for a month, but an outage that only runs through it won't.
- Every section with customers has to have power in the normal state. Loops, and sections with two supplies, are allowed.
- The customers served are those in the network's files, for the whole period. They count toward their own feeder, whichever one supplies them.
- Major event days are decided for the whole system, and the same days are set aside for each feeder. A feeder with no customers isn't listed.
- One threshold serves the whole period. Only the history sets it, and not the log's earlier days. A date that's in one history file twice is refused, even if an earlier file has it too.
- A SAIDI within one part in 10¹² of the threshold equals it, so rounding can't make a day major.
- The standard deviation is the sample's, which divides by n − 1.
- The multiple can't be negative.
- CAIDI is shown as n/a when there were no interruptions.
- A local time that the clocks skipped is refused, and so is one that they showed twice, unless it has an offset.
- Any offset needs `--zone`, even `Z` or `+00:00`. That's asked for before the time's year is looked at, since its local day depends on the zone.
- Times are kept to the microsecond, and further digits are dropped. 24:00 and 23:59:60 are both the next day's midnight.
- Blank rows are skipped. A row with more or fewer cells than the header is refused, and so is a header that has a needed column twice. Two `cause` columns are refused only with `--by-cause` or `--exclude`.
- A file with a line break inside any cell gets one warning each time that it's given, with the number of such rows and the line on which the first begins. A carriage return by itself is a line break too, and so is one that's then trimmed. The header counts, and skipped blank rows don't.
- `outages` puts a ' before a name or a cause that a spreadsheet would run as a formula, and otherwise lists them as they are. Messages and the report make their control characters harmless.
- Names have to match in case. Headers, kinds and actions needn't.
- Rows that share a time in different logs are in the order of the `--log` options.
- A repair doesn't say which fault it mends. So while a place has any fault left, its latest `fault` row is the one that an `open` can take its cause from. If the row that's chosen has no cause, that gives `unknown`, even if an earlier one has a cause.
- `unknown` is a cause like any other: it can be excluded, and it stands if it's written on an `open`.
- Causes are trimmed like any other cell, of ASCII spaces, tabs and line breaks. Each no-break space (U+00A0) in one is first read as an ordinary space, so an `--exclude` with nothing else is refused as blank.
- The table by cause has the most customer minutes first, with major event days. Ties there, and the excluded causes everywhere, go by name in code point order. If no outage counts, it has only its headings.
- An excluded cause takes out only outages that would otherwise have counted, on any day. If there are none, it gets a row of zeros and one warning, even if the log has that cause.
- Excluding changes neither the period, the customers served, the other warnings nor the refusal of an outage that never ends.
- A log's row is a repeat if an earlier log has the same moment, action and name. They're matched one for one, first with first, and those beyond the most that any one earlier log has are read as usual. The earlier row keeps its place, and takes a repeat's written cause if it has none.
- With `--by-cause` or `--exclude`, matched rows that have different written causes are refused, even outside the period or with a blank between them. A written `unknown` differs from any other cause.
- A history's row is a repeat if an earlier history has its date. It's refused unless its SAIDI is exactly the same number, however that's written, even on a day that the threshold doesn't use.
- A repeat that can't be read is refused like any other row.
- A file with repeats gets one warning each time that it's given, with its name and their number, in the period or not. The warning is given once all the logs, or all the histories, have been accepted row by row, even if the run is then refused.
