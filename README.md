# coldtune

Clusters pay for a great deal of memory that nobody touches. Idle pages can move to slower, cheaper memory, but each one that's used again causes a fault. coldtune replays a trace of page accesses, and learns how long each container's pages should sit idle before they move, given a limit on those faults. It then reports the memory saved against the faults suffered.

## Running it
Build the program, and replay the example trace with a limit of 100 faults for each container in each window of 30 minutes.

    stet build
    tmp/main examples/cluster.trace --fault-limit 100

```text
container   memory  threshold  slow at end  mean saved  share   faults  worst window
web        1.0 GiB         6m    768.0 MiB   384.0 MiB  37.5%        0             0
cache      3.0 GiB        12m      2.0 GiB     1.0 GiB  33.3%        8             8
batch      2.0 GiB        44m      1.0 GiB   716.8 MiB  35.0%  262,144       262,144

Saved: 2.0 GiB of 5.7 GiB (34.5%), on average over 1h
Faults: 262,152
Containers that went over the limit of 100 in 30m: 1 of 3
```

- `threshold` is how long a page had to be idle before it moved, as last chosen.
- `mean saved` is the memory in the slow tier, averaged over the container's life, and `share` is that as a part of its memory.
- `worst window` is the most faults that it suffered in any one window that begins at a scan.

With no file, or with `-`, the program reads standard input. It exits with 1 for a damaged trace, 2 for a wrong option or a file that can't be read, and 3 if output was lost.

## Writing a trace
Each line has a time in whole seconds, which never goes back, then an action and a container's name. Blank lines and lines that begin with `#` are skipped.

```text
# web starts with 1,000 pages, uses page 7 and pages 100 to 199, and stops.
0 start web 1000
45 touch web 7 100-199
3600 stop web
```

Pages are 4 KiB, and are numbered from 0 in each container. A container has from 1 to 2^33 of them, which is 32 TiB, and a start of any other size is a damaged line.

## How it decides
A scan happens at each multiple of the period on the trace's clock, before any event at that same time. A page's age is the number of whole periods that it has sat idle, and each container keeps a histogram of how old its pages were when they were used again. A threshold would have caused a fault for each such use at or above it. So each scan picks the lowest threshold that would have caused no more faults than the limit over the last window, and moves the pages that are at least that old. They stay slow until they're used, whatever the threshold does later.

Nothing moves if no threshold would have met the limit, or until the container has run for a whole window. The limit is judged on the past, and is no promise about the future. In the example, batch went far over it, because its past gave no warning.

An age takes one byte, so a threshold is from 1 to 255 periods, or up to 8h30m by default. A container whose pages come back after longer than that may get no threshold. The remedy is a longer `--period`.

## Options
| Option | Meaning |
|-|-|
| `--fault-limit N` | This is the most faults that each container should suffer in one window. It's required. |
| `--period TIME` | This is the time between scans, in whole seconds. The default is 2m. |
| `--window TIME` | Each decision looks back this far. It's a multiple of the period, and the default is 30m. |
| `--decisions` | In place of the report, it prints a tab-separated line for each scan that changed a threshold or moved pages. Times and thresholds are in seconds, and the rest is in pages. |
| `--only TEXT` | It replays just the containers whose names begin with TEXT. It can't be empty, or be given twice. |
| `--budget N` | In place of the report, it compares settings against N real faults for each container in each slot. It can't be used with `--decisions`. |
| `--slot TIME` | With `--budget`, this is the length of a slot. It's a multiple of the period, and the default is 30m. |
| `--tolerance N` | With `--budget`, this percentage of the slots may be over it. It's a whole number from 0 to 100, and the default is 2. |

### Finding the best settings
With `--budget`, you say how many real faults you can bear. `--fault-limit` and `--window` then each take a list with commas, and every pairing is replayed, up to 32 of them. An item can't be repeated, and a listed limit can't have a leading zero, so write `1000` and not `1,000`.

    tmp/main examples/cluster.trace --budget 100 --tolerance 15 --fault-limit 0,100 --window 10m,30m,1h

```text
window  limit  mean saved  share   faults  worst slot  slots over  meets
10m         0     3.5 GiB  62.6%  349,537     262,144           2     no
10m       100     3.6 GiB  62.6%  349,537     262,144           2     no
30m         0     2.0 GiB  34.5%  262,152     262,144           1    yes
30m       100     2.0 GiB  34.5%  262,152     262,144           1    yes
1h          0         0 B   0.0%        0           0           0    yes
1h        100         0 B   0.0%        0           0           0    yes

Budget: 100 in 30m
Slots: 9, of which 1 may be over
Best: --fault-limit 100 --period 2m --window 30m
```

A slot begins at each multiple of `--slot` on the trace's clock. Each container has its own slots, from the one in which it starts to the one in which it stops, and a slot is over if it has more faults than the budget. `mean saved`, `share` and `faults` are the totals of that setting's report, and `worst slot` is the most faults in any one slot.

`Best:` names the setting that saves most among those that meet the budget, compared exactly and not as shown. A tie goes to fewer faults, and then to the earlier row. If none meets it, the line is `Best: none`, and the exit code is still 0. The choice is made in hindsight, so it's no promise for another day.

A container is short if it runs for less time than one slot, counted to its stop or the trace's end. The tolerance is a share of just the other containers' slots, rounded down, and a line after `Slots:` says how many short ones were left out. Their slots still count in `Slots:` and can still be over, even with `--tolerance 100`, and their faults and savings count like any others. Quiet containers that aren't short do add to the tolerance, so many of those loosen the budget for the rest.

### Looking at one service
`--only` compares plain text exactly, so `--only web-` chooses `web-1`, but not `web`, `Web-3` or `myweb-1`. The report, the decisions and the comparison then come from the chosen containers alone. If there are none, the program prints `No container matches.`, or with `--decisions` just the header, and exits with 0.

The clock is still the whole trace's, so a chosen container's numbers don't change, and `Saved:` averages over the same time. The other containers' lines are still checked for damage.

## What it costs
`slow/day.sh` writes the trace of a busy day on one host. It has 200 containers and 149 million pages, in 1.7 million lines and 455 MB. These figures are the medians of five rounds, measured together on a four-core Xeon with AVX-512. The 32 settings are eight limits with four windows from 10m to 1h.

| Trace | One setting | 32 settings |
|-|-|-|
| The busy day | 0.7 s, 34 MB | 11 s, 500 MB |
| The busy day, with `--only` choosing 11 containers | 0.2 s, 19 MB | 0.8 s, 48 MB |
| The busy day, with tabs for spaces | 2.6 s, 60 MB | |
| 8 million uses of random pages in one large container | 1.2 s, 110 MB | |
| A day with a new five-second job each second | 0.3 s, 84 MB | 2.2 s, 900 MB |
| Starting 10,000 containers of one page | 0.04 s, 84 MB | 0.7 s, 2.4 GB |
| Starting one container of 32 TiB | 0.01 s, 42 MB | 0.2 s, 1.3 GB |

- Run one after another, those 32 settings take 20 seconds on the busy day. A comparison reads the trace just once, so it can come from a pipe, but it keeps a copy of every container for each setting.
- The limit on size is for each container alone, so many very large ones can still use up the machine's memory. A running container also takes at least 64 bytes for each period in its window. One that `--only` passes over takes up to about 1 KB, with any number of settings.
- All the cores parse the trace and share out the containers, but one container is replayed by one core for each setting.
- Lines with single spaces and pages of up to 8 digits are read by a fast parser, and a period's touches are then applied together. Other lines are taken one at a time, which is why tabs are slower. Either way, a range that's repeated within a period costs little more than reading it.
- A scan works on a count of the pages of each age, and doesn't visit them. Neighbors that are equally old share one byte, and the most varied memory takes 1.4 bytes a page.

## What is proved
src/rules.stet says what a use and a scan do to one page, and the claims compare the real pages with that, however they're stored. `stet prove` proves the following, for containers of any size.

- **The threshold is the lowest** that would have met the limit over the last window, counting each use of an idle page once, at its age. After its first window, a container only goes without one if none would have.
- **A scan moves exactly** the fast pages that have reached the threshold, and brings none back. With no threshold, or in the first window, it moves nothing. It counts as a decision just if it moved pages or changed the threshold, and the decision has its numbers.
- **Decisions never use future accesses.** When a scan runs, every use that its container has been given is from an earlier time, and none is still waiting to be applied.
- **Fast and slow pages add up to the total,** which never changes. Those counts, and the count for each age, are those of the pages themselves.
- **Touches use just the pages that they name,** even when they're applied together or skip what was used already. Nothing else changes a page between scans. Each page that comes back from slow memory is one fault, which is put down to the first touch that names it.
- **A page counts as saved** from the scan that moves it until that touch or the stop. A container's worst window is the most faults in as many periods in a row as make a window.
- **Every fault counts in exactly one slot,** the one that has its touch's time. The number of slots, how many were over and the worst are right for each container and each setting.
- **The best setting meets the budget,** and none that meets it saves more. Ties go as described above, and there's no best only if none meets it. Adding a short container never raises the number of slots that may be over, given how long the others ran.
- **With `--only`,** the rows, totals and slots are made only from results whose names begin with the text.
- **Parsing never panics,** whatever the bytes.
- **A trace that can't be opened gets no output, and lost output exits with 3.**

The proofs about a container begin at the touches and scans that it's given, and end at its decisions and final numbers. Those about the best setting go from those numbers to the choice of a row.

Only the parsers and the choice of a threshold are proved not to panic, and the rest is proved of calls that return. Indexes and sums are checked at run time. So is that a container has each page that it uses, that its slow count stays within its total, and that it saves no more memory than it holds. Running out of memory ends the program with 102, unless the system kills it first.

## What is only tested
`stet test --scripts` tests the rest.

- The options are read and paired as described, and wrong ones are refused.
- The fast parser reads what the plain one does, and each line reaches its own container, in order.
- A scan happens at each multiple of the period, and skipping the end of a long silence changes nothing.
- A damaged trace is refused at the right line, whoever's it is, and nothing past it is replayed. A sound one isn't refused.
- Each setting gets just what a replay with that setting alone gives.
- With `--only`, each chosen container gets just what it gets among all. The others have no decisions, and take no memory for their pages or for each setting.
- The report, the comparison and the decisions show the right numbers, averages and totals.
- Repeated ranges cost little, and a start of any allowed size is replayed in 64 MiB. `slow/repeats.sh` tries the repeats on whole days.

These tests compare the program on generated traces with plain versions that take one line at a time, and with a slow model that works from the times of accesses. The model's containers have up to 163,841 pages. Other tests replace a trace's future and expect the same decisions until then. The tests in src/main.tests and src/command/ run the whole command on a simulated machine, and the scripts in test/ run the built program, some on an hour of the busy day.
