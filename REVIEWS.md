# Reviews

## 2027-01-07, of d53636b
One bug, of speed. No wrong number, panic or lost output turned up.

### Bug: repeated ranges take 80 times as long from page 100,000,000 on, or with tabs
This writes a day of one 512 GiB container, in under 7 MB. It uses scattered pages of a 32 GiB area for half an hour, and then the whole area each second.

```sh
day() {
  awk -v base="$1" 'BEGIN { srand(1); print "0 start db 134217728"
    for (t = 0; t < 86400; t++) {
      line = t " touch db"
      if (t < 1800) for (n = 0; n < 200; n++) line = line " " (base + int(rand() * 2^23))
      else line = line " " base "-" (base + 2^23 - 1)
      print line } }'
}
day 90000000 > tmp/low.trace
day 100000000 > tmp/high.trace
tr ' ' '\t' < tmp/low.trace > tmp/tabs.trace
for trace in low high tabs; do time tmp/main tmp/$trace.trace --fault-limit 100; done
```

- **Right:** all three take a second or two. They're the same accesses, and differ only in where the area lies, or in tabs for spaces. SPEC.md asks for speed, and README.md allows 2^33 pages and says, with no exception, "A period's touches are applied together, so a page that its ranges cover isn't visited again."
- **Seen:** low took 1.4 s, high 112 s and tabs 113 s. The three reports are the same. Any container of more than 381 GiB has such page numbers.
- It takes wide ranges that repeat within a period, over memory that was used unevenly before. The busy day with tabs only goes from 0.5 s to 1.7 s.

### For the owner to decide
These are as README.md or NOTES.md says, but could hurt a user.
1. **A threshold stops at 255 periods, so a short period can save nothing, with no hint why.** A 1 GiB container that uses pages 0-999 each hour for a day saves 91.3% with `--fault-limit 100 --window 2h`. With `--period 10s` too, it saves 0.0%, though its other pages are never used. Should the report say when that's the reason?
2. **A second `--only` silently replaces the first,** and `--budget` shows no names. On examples/cluster.trace, `--budget 100 --fault-limit 100 --only batch --only web` names a best setting, though batch alone gets `Best: none`. Should it be refused?
3. **`--only` refuses damage in other containers' lines.** `0 start web 10` and `5 touch db 1` with `--only web` exit with 1. That's the open question in NOTES.md.
4. Three that the owner has already accepted still hold. A last line that's cut from `0-999` to `0-99` gets a report of 100 faults for 1,000. Fifty starts of 2^33 pages take 1.9 GB. The busy day with `--period 1s --window 24h` takes 1.8 GB.

### What was tried
- About 3,800 generated traces against a new page-by-page model, for the report, `--decisions` and `--budget`, with and without `--only`, from files and pipes. They had windows and silences of about 255 periods, restarts, times near 2^56, CR LF, tabs, leading zeros, names like `touch` and `1-2`, and comments longer than a piece. All agreed.
- The same accesses moved across pages 2^26, 10^8 and 2^32, and up to 2^33. The faults were the same.
- 100,000 containers at once, a million in turn, a line of 20 million pages, and a silence of 2^56 seconds each took about 2 seconds or less. Using all of a 32 TiB container every 10 seconds for a day took 48 s.
- A file that's cut short, replaced or added to during the replay, a link, standard input that's partly read, a pipe that trickles, a socket that's reset, a terminal, the same trace twice, and the program's own output. Each got the right report or a refusal.
- About 30 odd or wrong options, and odd characters in names. The private-use characters U+10FE80 to U+10FEFF are refused in a name, which NOTES.md doesn't list, but no real name would have one.

## 2027-01-07, of 97db21f
One more bug of speed. No wrong number, panic or lost output turned up. The code hasn't changed since the review above, so its bug is still open.

### Bug: repeated ranges take 60 times as long, or more, in a period in which they cause faults
This writes a day of one 64 GiB container, in about 5 MB. It uses scattered pages of a 32 GiB area for half an hour, and then the whole area each second. In the second trace, the area grows by one page at each end every 2 minutes. The third is the second without the lines that repeat within a period.

```sh
day() {
  awk -v grows="$1" 'BEGIN { srand(1); print "0 start db 16777216"
    for (t = 0; t < 86400; t++) {
      line = t " touch db"; more = grows * int(t / 120)
      if (t < 1800) for (n = 0; n < 200; n++) line = line " " (1000 + int(rand() * 2^23))
      else line = line " " (1000 - more) "-" (1000 + 2^23 + more)
      print line } }'
}
day 0 > tmp/steady.trace
day 1 > tmp/growing.trace
awk '$1 < 1800 || $1 % 120 == 0 || $1 == 86399' tmp/growing.trace > tmp/once.trace
for trace in steady growing once; do time tmp/main tmp/$trace.trace --fault-limit 100; done
```

- **Right:** all three take about 2 seconds. Growing has just two more faults a period than steady, and uses the same pages in each period as once. SPEC.md asks for speed, and README.md says, with no exception, "A period's touches are applied together, so a page that its ranges cover isn't visited again."
- **Seen:** steady took 2.3 s, once 2.0 s and growing 137 s. The reports of growing and once are the same.
- An hourly job shows it too. After the same half hour, it reads 32 GiB 30 times a second for the first 2 minutes of each hour, in a day's trace of 6 MB. That took 117 s, against 0.15 s with `--window 2h`, under which it has no faults.
- **This isn't the bug above.** These traces have single spaces, and every page is below 100,000,000. A fix should be tried on both.

### For the owner to decide
These are as README.md or NOTES.md says, but could hurt a user.
1. **Short jobs loosen the budget for every other container.** Each has a slot, though one that stops within its first window can never fault. On examples/cluster.trace, `--budget 100 --fault-limit 100 --window 10m,30m,1h` names 1h, with no faults. Put 100 jobs of one page before it, each starting and stopping at time 0, and it names 10m, with 349,537 faults. A day with a 5-second job each second allows 1,732 slots over, where a service has 48 in all. Should such slots count toward the tolerance?
2. **With `--budget`, `--fault-limit 1,500` is two limits, 1 and 500,** though the table itself writes fifteen hundred that way. Only a group with a leading zero, as in `1,000`, is refused. The rows do show what was replayed. Is that enough?
3. **`--only` takes memory for other containers that have already stopped.** README.md gives 16 KB for each "while it runs", with 32 settings. That day of jobs has six running at most, and choosing one job took 356 MB. Should README.md say so?

### What was tried
- About 2,000 generated traces against a new page-by-page model, from files and pipes, for the report, `--decisions`, `--budget` and `--only`. All agreed.
  - About 1,400 were damaged by changed, lost, repeated or zeroed bytes, some at the edges of pieces. Each was refused at the right line.
  - About 230 had 60,000 or 150,000 lines, with restarts, and half of those ran on one core.
  - About 250 ran under valgrind, which hides AVX-512 from the program.
- SIGINT, SIGTERM and SIGHUP during a replay, which never left a report or an exit of 0. Being stopped and continued, with pipes that don't block and a slow reader, changed nothing.
- A named pipe whose writer comes late, `/dev/stdin`, a deleted file, `..` after a link, odd file names, closed standard streams, and a limit on the output's size.
- About 30 ways to write a time or a limit, and wide, combining and invisible characters in names. A trace whose lines end in CR alone is one line, so if it begins with a comment it gets `The trace has no containers.`
- 5,000 containers for 4 hours with 32 settings took 5 s and 4.9 GB, about what 32 single replays would. From a pipe that's written a line at a time, it took 9 s.
