# Notes

## Open questions about the spec
- **What is the "preceding window" of a container that has just started?** It has none yet, so nothing moves until it has run for a whole window. Read the other way, an empty history would meet any limit, and the first scan would move all that wasn't used in the first period.
- **Is the limit a promise about the future?** No. The spec picks the threshold by the past alone, so a container that changes its habits can suffer more faults than the limit. The report shows each container's worst window, so that this isn't hidden.
- **What is the limit's unit?** A count of faults for each container in each window, and not a share of its working set.
- **Do slow pages come back when the threshold rises, or when there's none?** No, since "nothing moves". Only a use brings a page back.
- **Must each page have a byte of its own for its age?** Each page has a one-byte age, but neighbors that are equally old share that byte, and it's brought up to date when it's used and not at every scan. The answers are the same as with a byte for each page.
- **Is a last line with no newline whole?** It's taken to be. So a trace that's cut off in the middle of a number, or after any line, gets a report as if it had ended there. Requiring the newline would catch most cuts, and refuse some traces written by hand. Only an end marker would catch them all.
- **Can the report's worst window begin at any second?** No, it begins at a scan, as the windows of decisions do. So two faults a second apart, on either side of a scan, are in different windows if a window is one period. A window that began anywhere could have up to twice the faults shown, and finding it would mean keeping the time of each fault.

## Rules that must always hold
1. The chosen threshold is the lowest that would have met the fault limit over the preceding window.
2. If no threshold would have met the limit, nothing moves.
3. No page is moved before it has sat idle for as long as the threshold, and every page that has is moved.
4. Decisions never use future accesses.
5. Each container's fast and slow pages always add up to its total.
6. The report is honest: each use of a slow page is one fault, and memory counts as saved only while it's slow.
7. A damaged trace is refused, with its line number, and never gets a report. Nothing past that line is replayed.
8. A start of any size is either replayed or refused with its line number. No one line can use up the machine's memory by the size that it gives.
9. When the trace can't be opened, nothing is written to standard output.
10. Whatever the program was printing, lost output ends it with 3.

## Other rules
- Scans happen at each multiple of the period on the trace's clock. An event at the very time of a scan comes after it.
- A threshold is from 1 to 255 periods. It's never 0, which would move pages that are in use.
- Exactly as many faults as the limit still meets it.
- Starting a container counts as a use of all its pages, and its size never changes.
- The trace ends at its last event, and containers that are still running stop then.
- A name can be started again once it has stopped. That's a new container, with its own row and no history.
- Rows, and the decisions of one scan, are in the order in which the containers started.
- The worst window is counted over whole periods, and the unfinished one at the end.
- The `Saved:` line averages over the whole trace, so it needn't be the sum of the rows. Shares round down, and an average over no time is shown as `-`.
- A name is any word of UTF-8 without control characters, line separators or marks that change the direction of text. Times go up to 2^56.
- `--decisions` prints its header once the trace's first byte or its end has been read, so a pipe that's silent gets none until then. A trace that's empty, or damaged from its first line, gets it. One whose first read fails, as a folder's does, doesn't.
- `--decisions` prints as it goes, a batch of lines at a time, so a damaged trace leaves the earlier decisions in the output, and exits with 1.
- Output is what goes to standard output, and a closed pipe loses it too. A message that's lost on standard error doesn't change the exit code.
