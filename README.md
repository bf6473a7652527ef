# reliability

This command tells a utility's engineer how often and how long its customers lost power. It replays a log of faults and switching over the network's feeders, and reports three indices from the standard IEEE 1366:
- **SAIFI** is customer interruptions per customer served.
- **SAIDI** is interrupted minutes per customer served.
- **CAIDI** is minutes per interruption.

It gives each with and without major event days. Those are days, such as a great storm's, whose SAIDI exceeds a threshold that's worked out from past days.

The main steps of the calculation are proved one by one, from who had power when to the totals and the indices. Reading the files, the threshold's formula, joining the steps and printing are only tested. [What's checked](#whats-checked) has the details, and [Limits](#limits) lists some ways in which a log can mislead it.

## Running it
Its main job is `report`, which reads a network, a log and a history of past days' SAIDI. Build the program with `stet build -o out/reliability`, and try it on the files in example/:

    out/reliability report example/network.csv --log example/log.csv \
      --history example/history.csv --multiple 2.5 --shortest 5m \
      --from 2026-01-01 --to 2026-12-31 --zone America/Chicago

The example's log has events in only three months, so a warning about the other nine comes first, on standard error. The report follows on standard output.

```text
reliability: warning: nothing is logged in 9 whole months of the period, so a log may be missing: the first is 2026-01
Period            2026-01-01 to 2026-12-31 in America/Chicago
Customers served  1,000
Shortest outage   5m0s
Major event day   SAIDI above 149.4105 minutes
                  = exp(2.5701 + 2.5 * 0.9746), from 5 past days above zero

Whole system               SAIFI     SAIDI   CAIDI  Customer interruptions  Customer minutes
With major event days     1.6000  333.0000  208.13                   1,600         333,000.0
Without major event days  0.6000   57.0000   95.00                     600          57,000.0

Major event days   SAIFI     SAIDI   CAIDI  Customer interruptions  Customer minutes
2026-07-19        1.0000  276.0000  276.00                   1,000         276,000.0

By feeder, with and without major event days
                     With      With    With  Without  Without  Without
Feeder  Customers   SAIFI     SAIDI   CAIDI    SAIFI    SAIDI    CAIDI
F1            600  2.0000  395.0000  197.50   1.0000  95.0000    95.00
F2            400  1.0000  240.0000  240.00   0.0000   0.0000      n/a
```

Two more commands print the CSV behind the report:

    out/reliability outages example/network.csv --log example/log.csv --shortest 5m
    out/reliability daily example/network.csv --log example/log.csv --shortest 5m

`outages` lists each section's outages that count. `daily` lists each day's SAIDI, and can be saved as the history for a later period.

| Option | Meaning |
|-|-|
| `--shortest TIME` | The shortest outage that counts, such as `5m` or `90s`. One of exactly this length counts. IEEE 1366 counts only those of more than five minutes, so to match it, add a microsecond: `--shortest 5m1us`. |
| `--multiple N` | The threshold for a major event day is exp(mean + N × standard deviation), over the logarithms of past nonzero daily SAIDI. The standard uses 2.5. |
| `--from DATE`, `--to DATE` | The period's first and last days, by default those of the log. An outage belongs wholly to the day it began, even if it ends after the period. |
| `--zone NAME` | The local time zone, which sets midnight and the clock changes. Without it, times are read on a clock that never changes, and a log is refused if any time has an offset, even `Z` or `+00:00`. For days that end at midnight UTC, give `--zone UTC`. |
| `--by-cause` | `outages` gains a last column, `cause`, and `report` a table with each cause that has an outage that counts. A cause's SAIFI and SAIDI are per customer of the whole system. `daily` refuses this option. |
| `--exclude CAUSE` | Outages with this cause don't count, so major event days are decided on what's left. It can be repeated, and can't be blank. `report` names the excluded causes in its heading, and ends with what each took out. **The history is used as given, so make it with the same exclusions.** |

It exits with 1 for a mistake in the files, with 2 for a wrong option or a file that it can't read, and with 3 if it can't print.

Warnings go to standard error, and never change a figure or the exit code. Every command warns of:
- **A fault that stays joined to live line,** since its trip may be missing from the log.
- **A tie that's still closed where the log ends,** unless it was last closed after the period. If the row that opened it is missing, later outages are hidden. Each such tie gets one warning, with the file and line that last closed it.
- **Outages of more than 14 days** (20,160 minutes) that have customers and reach into the period, whether or not they count, since a date may be mistyped. One warning says how many there are, and gives the longest.
- **A period with no events,** since it may be the wrong year's log.
- **Whole calendar months of the period with no events,** since a log may have been left out. One warning says how many there are, and gives the first. A period with no events at all gets only the warning above.
- **An excluded cause that took nothing out,** since it may be mistyped.
- **A file with rows that repeat an earlier one's,** since it may be the wrong file. Each such file gets one warning with their number, which includes those outside the period.
- **A file with a line break inside a cell,** in any column, since a stray quote may be hiding rows. Each such file gets one warning with the number of such rows, and the line on which the first begins.

## The files
All are UTF-8 CSV with a header. Columns may come in any order, and extra ones are ignored. You can give several network files, such as one for each feeder, and repeat `--log` and `--history`.

**Ditto marks can't be told from quotes.** A `"` begins a cell that runs to the next `"`, so two ditto marks swallow the rows between them. A real note can run over several lines too, so such a file is read, with a warning. Write the value out in place of a ditto mark.

**The network** has the columns `kind,name,feeder,customers,from,to`, and a row for each part. No two parts share a name.

| Kind | Also fills | It is |
|-|-|-|
| `substation` | | a source of power |
| `section` | `feeder`, `customers` | the line between some switches, and the customers on it |
| `switch` | `from`, `to` | a breaker, recloser, fuse or switch that's normally closed, between two sections or substations |
| `tie` | `from`, `to` | a switch that's normally open |

**The log** has the columns `time,action,name`, and may have `cause`. A time looks like `2026-03-01 14:05` or `2026-03-01T14:05:30-06:00`, and the rows may be in any order of time. The network is in its normal state before the first event. A time whose local day is before 1980-01-01 or after 2099-12-31 is refused as a mistake, even outside the period. The history's dates, `--from` and `--to` have no such limit.

| Action | Names | Effect |
|-|-|-|
| `open`, `close` | a switch or a tie | Power flows through a closed switch in either direction. |
| `fault`, `repair` | a section or a substation | Until it's repaired, it has no power and passes none on. Nothing trips by itself, so log the breaker or fuse that opened too. |

**The history** has the columns `date,saidi`, in minutes. Every day before the period with a SAIDI above zero is used, and there have to be at least two. The standard suggests five years.

## Files that overlap
Logs may overlap, and so may histories. Repeats are skipped, so one that's split by date into overlapping files gives the same figures as the whole, in whatever order they're given. Rows in one file are never repeats of each other, and a row that can't be read is still refused.

**A log's row is a repeat** if a log that was given earlier has a row with the same moment, action and name. The earlier row keeps its place among those that share its time. Repeats are matched one for one: if a log has a row more times than any one earlier log does, its last ones are read as usual.

A repeat's written cause fills in the earlier row's blank, even if that log has no `cause` column, so it doesn't matter which log has the causes. With `--by-cause` or `--exclude`, logs that write different causes on the same row are refused, even if a log between them leaves it blank.

**A history's row is a repeat** if a history that was given earlier has its date. If they give that day different SAIDIs, they contradict each other, and are refused. The message names both rows, so that you can delete the wrong one.

## Causes
The log's `cause` column is read on `fault` and `open` rows only. A cause is any text. Both there and in `--exclude`, each no-break space (U+00A0) is read as an ordinary one, the cause is then trimmed, and A to Z are put in lower case. So one with only spaces is blank. Other characters have to match exactly, even those that look the same or can't be seen. So do the names of parts, where a no-break space isn't read as an ordinary one.

An outage has the cause of the row that began it, by taking its section's power, and keeps that cause until it ends. Where rows share a time, it's the last one written that took the section from power to none.

A written cause always stands, and a `fault` with none is `unknown`. An `open` with none may be a trip. So once all rows of its time have taken effect, unrepaired faults are looked for:
- on the sections whose outages it began, with customers or not;
- on sections and substations one switch away from those, through the opened switch or a closed one.

The `open` takes the cause of the latest `fault` row for any place so found, or in a tie the last written. If none is found, it's `unknown`. **A fault that's logged at a later time doesn't reach back,** even by a second. So log the fault no later than its trip, or write the cause on the `open`.

## Limits
- **A row whose time or name was corrected between two exports isn't a repeat.** Both forms count, or the logs are refused. Delete the old form before you give both exports.
- **Logs that are split by source, and not by date, depend on their order.** Rows that share a time are taken in the order of the `--log` options. That can change an outage's cause, and so what's excluded.
- **Without `--from`, a stray early row begins the period early.** That drops the history's later days, and can move the threshold. The report's heading shows the period, and how many past days were used.
- **Power that returns for no time doesn't break an outage.** So in a log that's kept to the minute, an excluded outage can swallow the next one, if that begins in the minute when it ends.
- **Any one event covers its month.** If January's export runs into February 1, leaving out February's log gets no warning of an empty month.

## What's checked
What's proved holds for every input, and `stet prove` checks that. What's only tested holds for the inputs that were tried, and `stet test --scripts` tries them.

Each step below is proved on its own. Three things around those steps are only tested, so the proofs don't cover a whole run:
- **Reading.** Tests check that every row of the files is taken in, with the right meaning for each cell, and that each time gets the right moment and local day.
- **Joining the steps.** Tests check that each is given the user's options and the answer of the step before.
- **Printing.** Tests check which rows and warnings are shown and in what order, and that the right names and figures go in each.

### Proved
**The network**
- After any switching, faults and repairs, a section has power exactly when closed switches and sections with no fault join it to a substation with no fault.
- Once a part has been read, it's stored with its own name, feeder, customers and ends. A name never finds another part.
- A network is only accepted if all of its customers have power in the normal state.
- Each customer is counted once among those that the system serves, and once for their own feeder.

**Logs and histories**
- A log is only accepted if every event's day is from 1980 to 2099. A time with an offset is never given a day without a zone.
- When a log is joined to the earlier ones, their events keep their places. Its repeats are matched one for one, skipped and counted, and all its other rows are added in their written order.
- If that join is accepted, each event has the cause that either side wrote on its row, and neither is overruled. Nothing else about an event changes.
- When a history is joined to the earlier ones, each day is kept once with its SAIDI, and the repeats are counted. The join is refused exactly when they give one day different SAIDIs.
- The log is replayed in order of time. The replay refuses it exactly when it opens an open switch, closes a closed one or repairs what has no fault.

**Outages**
- From the log's first event on, each moment that a section spends without power is in exactly one outage, and each moment with power is in none.
- An outage runs from when its section lost power until it got it back, whatever the causes. It belongs to the day of the event that began it.
- Every outage has one cause, which is the one that "Causes" above gives, trips included.
- Two written causes are the same exactly when they match once no-break spaces are made ordinary, and they're trimmed and put in lower case. The excluded causes are exactly those that were named.
- The period runs from the log's earliest day to its latest, except where `--from` or `--to` says otherwise.
- An outage counts exactly when it has customers, is long enough, began in the period and doesn't have an excluded cause.
- There are no figures if customers lost power by the period's last day, and the log never gives it back.

**Figures**
- A day's customer interruptions and minutes are those of the outages that began on it, in full.
- The threshold is worked out from every day of the history that's before the period and has a SAIDI above zero, and from no other. Its formula is only tested.
- A day is major only if the whole system's SAIDI for it exceeds the threshold, and always if it does so by more than 2 parts in 10¹².
- The totals with major event days have every outage that counts, and those without have all but the ones that began on such days.
- Each feeder's totals, and each cause's, are those of its own outages, with the same days set aside. The feeders add up exactly to the system, and so do the causes.
- Each excluded cause's totals are those of its outages that would otherwise have counted. Added to the system's totals with major event days, they give exactly what there would be with nothing excluded.
- SAIFI, SAIDI and CAIDI are their totals divided as defined above, to within rounding.

**Warnings**
- The 14-day warning counts exactly the outages that have customers, last more than 20,160 minutes, began by the period's last day and ended on or after its first. It picks the longest, or in a tie the earliest and then the first in the network's files.
- The warning of a period with no events is made exactly when no event's day is in the period.
- The months that are found for the warning of empty months are exactly those that lie wholly in the period and have no event's day.
- The ties that are found for a warning are exactly those whose last row closes them, on or before the period's last day. Each is found with that row.

### Only tested
Besides reading, joining the steps and printing, it's only tested that:
- every sound network and every valid time is accepted;
- sorting the log loses no event, and keeps the written order of those that share a time;
- overlapping files give the whole one's figures and causes, in any order and whichever log has the causes;
- logs that write different causes on a row are refused, and those that agree are accepted;
- a `cause` column changes nothing without `--by-cause` or `--exclude`;
- the warning of empty months has the right number and the first, and isn't given for a period with no events;
- the right faults, excluded causes and files with line breaks get a warning, and no warning changes a figure or the exit code;
- the times that `outages` lists are the log's;
- the replay ends, and outages that don't count take no memory.

The three commands' output, and the warnings, are compared with a slow model's. It generates networks with loops and ties, logs that are out of order or split into overlapping files with and without their causes, five real clock changes, events a millisecond either side of midnight, of the shortest outage and of 14 days, causes, exclusions, periods, histories and multiples. Generated histories are also split, and compared with the whole, and listed times are read back for generated years and zones.

### Checked as it runs
The program checks that its whole numbers don't overflow, that it never reads past the end of a list, and that the threshold is a number from zero up. A failure would stop it, and not give a wrong figure.

## Time and memory
A year with 2,000 feeders of 100 sections, 2 million customers and 240,000 events takes one to two seconds and about 450 MB, with causes or without. As 168 daily exports that have nearly every row twice, it takes about two seconds and 470 MB. Memory grows with the files and the outages that count. Each event takes time for the sections whose supply it changes, and for their switches. So 40,000 blinks of 1,000-section feeders take about 7 seconds, and opening and closing each of 20,000 switches on a single section takes about 5.
