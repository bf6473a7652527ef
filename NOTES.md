# Notes

## Open questions about the spec
- **Does an outage of exactly the shortest length count?** Here it does, since the spec calls that length "the shortest outage that counts". IEEE 1366 counts only those of *more* than five minutes. To match it, give `--shortest 300001ms`.
- **Which standard deviation?** The sample's (dividing by n − 1), as in the standard's worked example.
- **Does a fault trip anything by itself?** No. The faulted section has no power and passes none on, and a breaker or a fuse opens only when the log says so. A faulted section that's left joined to live line gets a warning.
- **What about an outage that the log never ends?** Its minutes are unknown, so the run is refused, and not reported too low. It's let through if it began after the period, or if the section has no customers.
- **Should an unlikely date be questioned?** None is. A restoration with a mistyped year, or an export's 9999-12-31 for "not yet", counts in full and can make its day major. A period that the log doesn't reach is reported as having no outages. The alternative is a warning or a refusal, which needs a limit from the owner.
- **Should a log that's all in UTC need `--zone`?** It doesn't, and its days then end at midnight UTC, which can change which days are major. The alternative is to ask for `--zone UTC` from those who mean that.

## Rules that must always hold
1. A customer has power exactly when closed switches and sections with no fault join them to a substation with no fault, on whichever feeder.
2. A customer counts once for each unbroken outage, however many switching steps it spans, and their minutes stop when their own power returns.
3. An outage counts if it's at least as long as the shortest that the user gave, and all of it belongs to the day on which it began.
4. A day is a major event day only if its SAIDI exceeds the threshold, and only earlier days with a SAIDI above zero set the threshold.
5. Setting major event days aside takes out those days' outages and nothing else. None is lost or counted twice.
6. Files that contradict themselves or each other are refused, and never turned into numbers.
7. Every time that `outages` lists is the same moment as a time in the log.

## Other rules
- Events with the same time take effect together, so a state that lasts no time neither begins an outage nor breaks one. Power that returns for any longer does break it.
- Those events still have to make sense in the order they're written. Opening an open switch, closing a closed one and repairing what has no fault are refused.
- Each fault needs its own repair, even if there are several on one section.
- A fault gets one warning if its section then stays joined to live line for as long as the shortest outage without a break, or is left joined where the log ends. It gets none if it came after the period, or if that stretch ended before the period. A substation's fault gets none.
- Every section with customers has to have power in the normal state. Loops, and sections with two supplies, are allowed.
- The customers served are those in the network's files, for the whole period. They count toward their own feeder, whichever one supplies them.
- Major event days are decided for the whole system, and the same days are set aside for each feeder. A feeder with no customers isn't listed.
- One threshold serves the whole period. Only the history sets it, and not the log's earlier days. A date that's in the history twice is refused.
- A SAIDI within one part in 10¹² of the threshold equals it, so rounding can't make a day major.
- The multiple can't be negative.
- CAIDI is shown as n/a when there were no interruptions.
- A local time that the clocks skipped is refused, and so is one that they showed twice, unless it has an offset. An offset other than zero needs `--zone`, and so do logs that have both local times and UTC.
- Times are kept to the microsecond. 24:00 and 23:59:60 are both the next day's midnight.
- Blank rows are skipped. A row with more or fewer cells than the header is refused, and so is a header that has a needed column twice.
- `outages` puts a ' before a name that a spreadsheet would run as a formula, and otherwise lists names as they are. Messages and the report make their control characters harmless.
- Names have to match in case. Headers, kinds and actions needn't.
