# Notes

## Rules that must always hold
1. The chosen threshold is the lowest that would have met the fault limit over the preceding window, and nothing moves if none would have.
2. No page is moved before it has sat idle for as long as the threshold, and every page that has is moved.
3. Decisions never use future accesses.
4. Each container's fast and slow pages always add up to its total.
5. The report is honest. Memory counts as saved only while it's slow, and each use of a slow page is one fault, which counts in exactly one slot, that of its touch.
6. A damaged trace is refused, with its line number, and never gets a report. Nothing past that line is replayed. That holds whoever's line it is, with `--only` too.
7. A start of any size is either replayed, passed over by `--only`, or refused with its line number. No one line can use up the machine's memory by the size that it gives: a start takes about 40 MB at most for each setting.
8. When the trace can't be opened, nothing is written to standard output.
9. Whatever the program was printing, lost output ends it with 3.
10. With `--budget`, each row is just what a replay with that setting alone gives.
11. The best setting meets the budget, and none that meets it saves more.
12. A short container never raises the number of slots that may be over.
13. With `--only`, a chosen container's numbers and decisions are just what they are without it. No other container counts in any total or slot, takes memory for its pages, or costs more with many settings than with one.
14. A range that's repeated within a period costs little more than reading it, wherever its pages lie, however it's written, and whether or not it causes faults.

## Other rules
### Traces
- A name is any word of UTF-8 without control characters, line separators, marks that change the direction of text, or the private-use characters U+10FE80 to U+10FEFF. Times go up to 2^56.
- Starting a container counts as a use of all its pages.
- A name can be started again once it has stopped. That's a new container, with its own row and no history.
- The trace ends at its last event, even if that's a short container's. Those that are still running stop then, and have the slots up to that time.
- A last line with no newline is whole, so a trace that's cut off may get a report as if it had ended there.

### Options
- If any option but `--only` is given twice, the last one counts.
- A comma in a list always parts two items, so `1,500` is the limits 1 and 500. Each is read as it would be alone, and it's a repeat if it has the same value as another, however they're written.
- A limit that's given alone isn't a list, so it may have leading zeros, even with `--budget`. In a list, a sign doesn't excuse them: `+05` is refused.
- The default slot has to be a multiple of the period too, but only with `--budget`.
- The text of `--only` isn't trimmed or split at commas. One that no name could begin with, such as a space, just matches nothing.

### Output
- Rows, and the decisions of one scan, are in the order in which the containers started.
- One long name widens every row of the report.
- The worst window counts the unfinished period at the end as one of its periods.
- The `Saved:` line averages over the whole trace, so it needn't be the sum of the rows. Shares round down, and an average over no time is shown as `-`.
- A container that stops at the very second a slot begins has that slot, and one that runs for no time has one slot.
- `Best:` writes its limit without commas, so that it can be given as an option. The other numbers have them.
- `--decisions` prints its header once the trace's first byte or its end has been read, so a pipe that's silent gets none until then. A trace that's empty, or damaged from its first line, gets it. One whose first read fails, as a folder's does, doesn't.
- `--decisions` prints as it goes, a batch of lines at a time, so a damaged trace leaves the earlier decisions in the output.
- Output is what goes to standard output, and a closed pipe loses it too. A message that's lost on standard error doesn't change the exit code.
