# Notes

## Open questions about the spec
- **Does an outage of exactly the shortest length count?** Here it does, since the spec calls that length "the shortest outage that counts". IEEE 1366 counts only those of *more* than five minutes. To match it, give `--shortest 300001ms`.
- **Which standard deviation?** The sample's (dividing by n − 1), as in the standard's worked example.
- **Does a fault trip anything by itself?** No. The faulted section has no power and passes none on, and a breaker or a fuse opens only when the log says so.
- **What about an outage that the log never ends?** Its minutes are unknown, so a period in which one began is refused, and not reported too low.

## Rules that must always hold
1. A customer has power exactly when closed switches and sections with no fault join them to a substation with no fault, on whichever feeder.
2. A customer counts once for each unbroken outage, however many switching steps it spans, and their minutes stop when their own power returns.
3. An outage counts if it's at least as long as the shortest that the user gave, and all of it belongs to the day on which it began.
4. A day is a major event day only if its SAIDI exceeds the threshold, and only earlier days with a SAIDI above zero set the threshold.
5. Setting major event days aside takes out those days' outages and nothing else. None is lost or counted twice.
6. Files that contradict themselves or each other are refused, with the file and the line, and never turned into numbers.
