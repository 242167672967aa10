# Notes

## Rules that must always hold
1. The chosen threshold is the lowest that would have met the fault limit over the preceding window.
2. If no threshold would have met the limit, nothing moves.
3. No page is moved before it has sat idle for as long as the threshold, and every page that has is moved.
4. Decisions never use future accesses.
5. Each container's fast and slow pages always add up to its total.
6. The report is honest: each use of a slow page is one fault, and memory counts as saved only while it's slow.
7. A damaged trace is refused, with its line number, and never gets a report. Nothing past that line is replayed. That holds whoever's line it is, with `--only` too.
8. A start of any size is either replayed, passed over by `--only`, or refused with its line number. No one line can use up the machine's memory by the size that it gives. With `--budget`, a start takes its 40 MB at most for each setting.
9. When the trace can't be opened, nothing is written to standard output.
10. Whatever the program was printing, lost output ends it with 3.
11. With `--budget`, each row is just what a replay with that setting alone gives. Settings never affect each other.
12. Every fault counts in exactly one slot, the one of its touch.
13. The best setting meets the budget, and none that meets it saves more.
14. With `--only`, a chosen container's numbers and decisions are just what they are without it.
15. No other container counts in any total or slot, or takes memory for its pages. It costs no more with many settings than with one.
16. A short container never raises the number of slots that may be over.
17. A range that's repeated within a period costs little more than reading it, wherever its pages lie, however it's written, and whether or not it causes faults.

## Other rules
- Scans happen at each multiple of the period on the trace's clock. An event at the very time of a scan comes after it.
- Nothing moves until a container has run for a whole window.
- The limit is judged on the past, and is no promise about the future. A container that changes its habits can suffer more faults, and its worst window shows that.
- The limit is a count of faults for each container in each window.
- Only a use brings a slow page back. It stays slow if the threshold rises, or if there's none.
- Equally old neighbors may share their age's byte. The answers are the same as with a byte for each page.
- A threshold is from 1 to 255 periods. It's never 0, which would move pages that are in use.
- Exactly as many faults as the limit still meets it.
- Starting a container counts as a use of all its pages, and its size never changes.
- A last line with no newline is whole, so a trace that's cut off may get a report as if it had ended there.
- The trace ends at its last event, and containers that are still running stop then.
- A name can be started again once it has stopped. That's a new container, with its own row and no history.
- Rows, and the decisions of one scan, are in the order in which the containers started.
- The report's worst window begins at a scan. It's counted over whole periods, and the unfinished one at the end.
- One long name widens every row of the report.
- The `Saved:` line averages over the whole trace, so it needn't be the sum of the rows. Shares round down, and an average over no time is shown as `-`.
- A name is any word of UTF-8 without control characters, line separators or marks that change the direction of text. Times go up to 2^56.
- `--decisions` prints its header once the trace's first byte or its end has been read, so a pipe that's silent gets none until then. A trace that's empty, or damaged from its first line, gets it. One whose first read fails, as a folder's does, doesn't.
- `--decisions` prints as it goes, a batch of lines at a time, so a damaged trace leaves the earlier decisions in the output, and exits with 1.
- Output is what goes to standard output, and a closed pipe loses it too. A message that's lost on standard error doesn't change the exit code.
- A limit that's given alone isn't a list, so it may have leading zeros, even with `--budget`. In a list, a sign doesn't excuse them: `+05` is refused.
- A comma in a list always parts two items, so `1,500` is the limits 1 and 500.
- An item of a list is otherwise read as it would be alone, and it's a repeat if it has the same value as another, however they're written.
- The default slot has to be a multiple of the period too, but only with `--budget`.
- A container that stops at the very second a slot begins has that slot, and one that runs for no time has one slot.
- A short container's lines move the trace's clock like any others. So if one is the trace's last, the containers that are still running last until then, and have the slots for that time.
- `Best:` writes its limit without commas, so that it can be given as an option. The other numbers have them.
- `--only` takes one text, which isn't trimmed or split at commas. One that no name could begin with, such as a space, just matches nothing.
- If any option but `--only` is given twice, the last one counts.
