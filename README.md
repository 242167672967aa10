# coldtune

Learns how long each container's pages should sit idle before they move to slow memory, given a limit on the faults that this causes. It replays a trace of page accesses, and reports the memory saved against the faults suffered.

    stet build -o tmp/coldtune
    tmp/coldtune examples/cluster.trace --fault-limit 100

```text
container   memory  threshold  slow at end  mean saved  share   faults  worst window
web        1.0 GiB         6m    768.0 MiB   384.0 MiB  37.5%        0             0
cache      3.0 GiB        12m      2.0 GiB     1.0 GiB  33.3%        8             8
batch      2.0 GiB        44m      1.0 GiB   716.8 MiB  35.0%  262,144       262,144

Saved: 2.0 GiB of 5.7 GiB (34.5%), on average over 1h
Faults: 262,152
Containers that went over the limit of 100 in 30m: 1 of 3
```

`threshold` is the last one chosen. `mean saved` is the memory in the slow tier, averaged over the container's life, and `share` is that as a part of its memory. `worst window` is the most faults that it suffered in any one window that begins at a scan. That can be over the limit, as it is for batch, whose past gave no warning.

| Option | Meaning |
|-|-|
| `--fault-limit N` | The most faults that each container should suffer in one window. Required |
| `--period 2m` | The time between scans, in whole seconds |
| `--window 30m` | How far back each decision looks. A multiple of the period |
| `--decisions` | In place of the report, print a tab-separated line for each scan that changed a threshold or moved pages. Times and thresholds are in seconds, and the rest in pages |
| `--only TEXT` | Replay just the containers whose names begin with TEXT, which can't be empty. A second `--only` is refused, even with the same text |
| `--budget N` | In place of the report, compare settings against a budget of N real faults for each container in each slot. Not with `--decisions` |
| `--slot 30m` | With `--budget`, the length of a slot. A multiple of the period |
| `--tolerance 2` | With `--budget`, how many slots may be over it, as a percentage of the slots of containers that aren't short, rounded down. A whole number from 0 to 100 |

With no file, or with `-`, it reads standard input. It exits with 1 for a damaged trace, 2 for a wrong option or a file that can't be read, and 3 if output was lost.

## Finding the best settings
The fault limit is judged on the past, so real faults can run far over it. With `--budget`, you say how many you can bear. `--fault-limit` and `--window` then each take a list with commas, and every pairing is replayed, up to 32 of them. An item can't be repeated, and a listed limit can't have a leading zero, so write `1000` and not `1,000`.

    tmp/coldtune examples/cluster.trace --budget 100 --tolerance 15 --fault-limit 0,100 --window 10m,30m,1h

```text
window  limit  mean saved  share   faults  worst slot  slots over  meets
10m         0     3.5 GiB  62.6%  349,537     262,144           2     no
10m       100     3.6 GiB  62.6%  349,537     262,144           2     no
30m         0     2.0 GiB  34.5%  262,152     262,144           1    yes
30m       100     2.0 GiB  34.5%  262,152     262,144           1    yes
1h          0         0 B   0.0%        0           0           0    yes
1h        100         0 B   0.0%        0           0           0    yes

Budget: 100 in 30m
Slots: 9, of which 1 may be over
Best: --fault-limit 100 --period 2m --window 30m
```

A slot begins at each multiple of `--slot` on the trace's clock. Each container has its own, from the one in which it starts to the one in which it stops, and a slot is over if its container suffered more than the budget in it. `mean saved`, `share` and `faults` are the totals of that setting's report, and `worst slot` is the most faults in any one slot. `Best:` is the setting that saves most among those that meet the budget, compared exactly and not as shown. A tie goes to fewer faults, and then to the earlier row. If none meets it, that's `Best: none`, and the exit code is still 0.

**Short containers add nothing to the tolerance.** A container is short if it runs for less time than `--slot`, counted to its stop or the trace's end. Exactly that long isn't short. The tolerance is a share of just the other containers' slots, rounded down. A short container's slots still count in `Slots:` and can still be over, even with `--tolerance 100`, and its faults and savings count like any other's. If any are short, a line after `Slots:` says how many, as in `Short containers, left out of the tolerance: 100`. Quiet containers that run longer do still add to the tolerance, even if they never fault, so many of those loosen the budget for the rest.

**The best is chosen in hindsight.** It's what would have done best on this trace, and is no promise for another day.

**The cost** grows with the number of settings, up to that of the separate replays added together. The trace is read and parsed once, so it can come from a pipe, but each setting keeps its own copy of every container, and they're all in memory at once. On the busy day that's described below, 32 settings took 5.8 seconds and 600 MB, where their separate replays added up to 12 seconds and 1,150 MB. With 32 settings, the largest container takes 1.2 GB to start, each running one at least 350 KB, and each that has stopped about 6 KB.

## Looking at one service
`--only TEXT` chooses the containers whose names begin with TEXT. It's plain text, compared exactly, so `web-` chooses `web-1` and `web-2`, but not `web`, `Web-3` or `myweb-1`. It works with the report, `--decisions` and `--budget`, and the rows, totals, slots, count of short containers and `Best:` then come from the chosen containers alone.

    tmp/coldtune examples/cluster.trace --fault-limit 100 --only cache

```text
container   memory  threshold  slow at end  mean saved  share  faults  worst window
cache      3.0 GiB        12m      2.0 GiB     1.0 GiB  33.3%       8             8

Saved: 1.0 GiB of 3.0 GiB (33.3%), on average over 1h
Faults: 8
Containers that went over the limit of 100 in 30m: 0 of 1
```

The clock is still the whole trace's, from its first event to its last, whoever's they are. So a chosen container's numbers and decisions are just what they are without `--only`, and `Saved:` averages over all that time. If none is chosen, it prints `No container matches.`, or with `--decisions` just the header, and exits with 0.

The other containers aren't replayed, and take no memory for their pages. **Their lines are still checked for damage,** so a trace that's refused without `--only` is refused with it. That takes up to about 1 KB for each of them, with any number of settings, until the batch that has its stop is done. On the busy day that's described below, choosing 11 of the 200 containers took 40% of the time and half the memory. With 32 settings, it took a tenth of each.

## Traces
A line is a time in whole seconds, which never goes back, then an action and a container's name. Pages are 4 KiB, and are numbered from 0 in each container. Blank lines and lines that begin with `#` are skipped.

```text
# web starts with 1,000 pages, uses page 7 and pages 100 to 199, and stops.
0 start web 1000
45 touch web 7 100-199
3600 stop web
```

A container has from 1 to 2^33 pages (8,589,934,592, or 32 TiB), and a start of any other size is a damaged line. The limit is on each container alone. The largest takes about 40 MB to start, so many very large containers together can still use up the machine's memory.

## How it decides
Each page has a one-byte age: the number of whole periods that it has sat idle, up to 255. Each scan adds the ages of the pages that were used again to the container's histogram. A threshold would have caused one fault for each of those at or above it, so the histogram for the last window gives the lowest threshold that would have met the limit. Pages that are at least that old move to the slow tier, and stay there until they're used, which is a fault. Nothing moves if no threshold would have met the limit, or until the container has run for a whole window.

A threshold stops at 255 periods, which is 8h30m by default. So a container whose pages come back after longer than that may get no threshold, and then nothing of it moves. The remedy is a longer `--period`.

## How it's made fast
- The trace is read a few megabytes at a time. All the cores parse a batch, check it for damage, and then share out its containers.
- Neighboring pages that are equally old share the byte for their age. Memory that's too varied for that has a byte for each page, and takes 1.4 bytes a page in all.
- A scan works on a count of the pages of each age. A page's own age catches up when it's next used.
- A period's touches are applied together, so ranges that overlap are visited as one. That's for lines with single spaces and pages of up to 8 digits. Others are read and applied one at a time, and the busy day below takes four times as long with tabs.
- Each container remembers which wide ranges it has used since its last scan, and skips them. So a range that's repeated within a period costs little more than reading it, wherever its pages lie, however it's written, and whether or not it causes faults.

`slow/day.sh` writes a day of one busy host: 200 containers and 149 million pages, in 1.7 million lines and 455 MB. On a four-core Xeon with AVX-512, replaying it takes about 0.6 seconds and 33 MB. One container is replayed by one core, and accesses to random pages of a large one go at about 8 million a second. Each running container takes about 11 KB, however small it is, and at least 64 bytes for each period in its window.

## How it's checked
src/rules.stet says what a use and a scan do to one page. The claims compare the real pages with that, however they're stored, and the lemmas are in src/proofs/.

Proved, for containers of any size:
- **The threshold** is the lowest, from 1 to 255 periods, that would have met the limit over the container's last window. After its first window, a container only goes without one if none of those would have. That's judged on every use of an idle page in the window, each counted once, at the page's age.
- **A scan moves exactly** the fast pages that have reached the threshold, and brings none back. With no threshold, or in a container's first window, every page stays in its tier.
- **The counts are those of the pages:** the slow ones, the fast ones and the idle ones of each age. So fast and slow add up to the total, which never changes.
- **A scan counts as a decision** just if it moved pages or changed the threshold, and the decision has that scan's numbers.
- **Between scans,** a page only changes by being used. Touches use just the pages that they name, even when they're applied together or skip what was used already. A container's faults are just the pages that came back from slow memory, and each is put down to the first touch that names its page.
- **A container's memory saved** grows by one page-second for each slow page each second, from the scan that moves it until that touch or the stop. **Its worst window** is the most faults in as many periods in a row as make a window.
- **Every fault counts in exactly one slot,** the one that has its touch's time. A container's number of slots, how many were over and its worst are those of all the slots from its start to its stop, and a setting's are those of all its containers.
- **The best setting meets the budget,** and none that meets it saves more. A tie goes to fewer faults and then to the earlier row, and there's no best only if none meets it. Meeting it means that no more slots are over than the tolerance allows.
- **A short container never raises the number of slots that may be over,** given how long the others ran. That number is the tolerance's share of just the other containers' slots, rounded down.
- **With `--only`, no other container counts.** What's proved is that the rows, totals and slots are made only from results whose names begin with the text. That every chosen container has a result, and that no other container's touches get into it, is only tested.
- **Decisions never use future accesses.** When a scan runs, every use that its container has been given is from an earlier time. That includes touches that wait to be applied together, and those are applied before the scan runs.
- **Parsing never panics,** whatever the bytes. That covers all of the fast parser and the plain one, from a piece of text to its lines.
- **A trace that can't be opened gets no output.** Neither the header of `--decisions` nor anything else of a replay is printed until a read of the trace has worked.
- **Lost output exits with 3.** The help, the report, the comparison and the decisions are all printed in one way, and if a write fails, that's the code that the program returns.

Where those proofs stop:
- Only the parsers and the choice of a threshold from a histogram are proved not to panic. The rest is proved of calls that return. Elsewhere, indexes and sums are checked at run time, as is that the slow count stays between 0 and the total, and that a container saves no more memory than it holds. Running out of memory ends the program with 102, unless the system kills it first.
- The rules about a container are proved from the touches and scans that it's given to its decisions and final numbers. Those about the best setting are proved from those numbers to the choice of a row. Reading the options and the trace, giving each container its own touches and scans, and collecting and printing the answers, decisions included, are only tested.

Only tested:
- The fast parser reads the same times and pages as the plain one, and each line reaches its container, in order, wherever the pieces and batches end.
- A scan happens at each multiple of the period. Skipping the end of a long silence changes nothing.
- The report shows each container's summary, and its averages, shares and totals are right.
- Each setting's containers get just what a replay with that setting alone gives, with a budget or without. That's tried on generated traces, and with 32 settings on an hour of the busy day.
- With `--only`, each chosen container gets just the numbers and decisions that it gets among all, and no other has decisions or takes memory for its pages or for each setting. Damage is refused at the same line, whoever's it is. The text that's given is the one that's compared.
- The lists are read and paired in order, wrong ones are refused, and the comparison shows each setting's numbers and names the one that was chosen.
- A damaged trace is refused at the right line, and nothing past it is replayed. A sound one isn't refused.
- Repeated ranges cost little. That's tried on drawn pages, spellings and batches, with faults and without, and through the built program on two hours, or with `slow/repeats.sh` on whole days.
- A start is refused unless it has from 1 to 2^33 pages, and any that's allowed is replayed in 64 MiB. That's tried at and beside each power of two.

Those tests compare the program with plain versions that take one line at a time, on damaged traces too, and with a slow model that works from the times of accesses. The model's traces have containers of up to 163,841 pages, and up to 100 pages and ranges to a line. Other tests replace a trace's future and expect the same decisions until then, on containers of millions of pages and on an hour of the busy day.
