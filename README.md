# coldtune

Learns how long each container's pages should sit idle before they move to slow memory, given a limit on the faults that this causes. It replays a trace of page accesses, and reports the memory saved against the faults suffered.

    stet build -o tmp/coldtune
    tmp/coldtune examples/cluster.trace --fault-limit 100

```text
container   memory  threshold  slow at end  mean saved  share   faults  worst window
web        1.0 GiB         6m    768.0 MiB   384.0 MiB  37.5%        0             0
cache      3.0 GiB        12m      2.0 GiB     1.0 GiB  33.3%        8             8
batch      2.0 GiB        44m      1.0 GiB   716.8 MiB  35.0%  262,144       262,144

Saved: 2.0 GiB of 5.7 GiB (34.5%), on average over 1h
Faults: 262,152
Containers that went over the limit of 100 in 30m: 1 of 3
```

`threshold` is the last one chosen. `mean saved` is the memory in the slow tier, averaged over the container's life, and `share` is that as a part of its memory. `worst window` is the most faults that it suffered in any one window. That can be over the limit, as it is for batch, whose past gave no warning.

| Option | Meaning |
|-|-|
| `--fault-limit N` | The most faults that each container should suffer in one window. Required |
| `--period 2m` | The time between scans, in whole seconds |
| `--window 30m` | How far back each decision looks. A multiple of the period |
| `--decisions` | In place of the report, print a tab-separated line for each scan that changed a threshold or moved pages. Times and thresholds are in seconds, and the rest in pages |

With no file, or with `-`, it reads standard input. It exits with 1 for a damaged trace, 2 for a wrong option or a file that can't be read, and 3 if output was lost.

## Traces
A line is a time in whole seconds, which never goes back, then an action and a container's name. Pages are 4 KiB, and are numbered from 0 in each container. Blank lines and lines that begin with `#` are skipped.

```text
# web starts with 1,000 pages, uses page 7 and pages 100 to 199, and stops.
0 start web 1000
45 touch web 7 100-199
3600 stop web
```

## How it decides
Each page has a one-byte age: the number of whole periods that it has sat idle, up to 255. Each scan adds the ages of the pages that were used again to the container's histogram. A threshold would have caused one fault for each of those at or above it, so the histogram for the last window gives the lowest threshold that would have met the limit. Pages that are at least that old move to the slow tier, and stay there until they're used, which is a fault. Nothing moves if no threshold would have met the limit, or until the container has run for a whole window.

## How it's made fast
- The trace is read a few megabytes at a time. All the cores parse a batch, and then share out its containers.
- Neighboring pages that are equally old share the byte for their age. Memory that's too varied for that has a byte for each page, and takes 1.4 bytes a page in all.
- A scan works on a count of the pages of each age. A page's own age catches up when it's next used.
- A period's touches are applied together, so a page that its ranges cover isn't visited again.

`slow/day.sh` writes a day of one busy host: 200 containers and 149 million pages, in 1.7 million lines and 455 MB. On a four-core Xeon with AVX-512, replaying it takes 0.55 seconds and 33 MB. One container is replayed by one core, and accesses to random pages of a large one go at about 8 million a second. Each running container takes about 11 KB, however small it is.

## How it's checked
Proved:
- The threshold that a scan picks is the lowest that meets the limit on the window's histogram. After its first window, a container only goes without a threshold if none meets it.
- A scan with no threshold, or in a container's first window, leaves the count of slow pages as it was.
- The plain parser never panics, whatever a line's bytes. The fast one, which reads the usual kind of touch, is only proved not to as far as the container's name.

Checked at run time: the count of slow pages stays between 0 and the total. The fast pages are counted as the rest, so the two add up.

Only tested, against a plain record for each page, and against a slow model that works from the times of accesses:
- The histogram is right for the window, exactly the pages that have reached the threshold move, and the counts of fast and slow pages match the pages themselves.
- Decisions never use future accesses.
- The faults and the memory saved are right.

The fast parser, the touches that are applied together and the replay in batches are tested against plain versions that take one line at a time, on damaged traces too. The report's wording and the refusal of damaged traces are tested by examples.
