# Reviews

## 2027-01-07, of d53636b
One bug, of speed. No wrong number, panic or lost output turned up.

### Bug: repeated ranges take 80 times as long from page 100,000,000 on, or with tabs
This writes a day of one 512 GiB container, in under 7 MB. It uses scattered pages of a 32 GiB area for half an hour, and then the whole area each second.

```sh
day() {
  awk -v base="$1" 'BEGIN { srand(1); print "0 start db 134217728"
    for (t = 0; t < 86400; t++) {
      line = t " touch db"
      if (t < 1800) for (n = 0; n < 200; n++) line = line " " (base + int(rand() * 2^23))
      else line = line " " base "-" (base + 2^23 - 1)
      print line } }'
}
day 90000000 > tmp/low.trace
day 100000000 > tmp/high.trace
tr ' ' '\t' < tmp/low.trace > tmp/tabs.trace
for trace in low high tabs; do time tmp/main tmp/$trace.trace --fault-limit 100; done
```

- **Right:** all three take a second or two. They're the same accesses, and differ only in where the area lies, or in tabs for spaces. SPEC.md asks for speed, and README.md allows 2^33 pages and says, with no exception, "A period's touches are applied together, so a page that its ranges cover isn't visited again."
- **Seen:** low took 1.4 s, high 112 s and tabs 113 s. The three reports are the same. Any container of more than 381 GiB has such page numbers.
- It takes wide ranges that repeat within a period, over memory that was used unevenly before. The busy day with tabs only goes from 0.5 s to 1.7 s.

### For the owner to decide
These are as README.md or NOTES.md says, but could hurt a user.
1. **A threshold stops at 255 periods, so a short period can save nothing, with no hint why.** A 1 GiB container that uses pages 0-999 each hour for a day saves 91.3% with `--fault-limit 100 --window 2h`. With `--period 10s` too, it saves 0.0%, though its other pages are never used. Should the report say when that's the reason?
2. **A second `--only` silently replaces the first,** and `--budget` shows no names. On examples/cluster.trace, `--budget 100 --fault-limit 100 --only batch --only web` names a best setting, though batch alone gets `Best: none`. Should it be refused?
3. **`--only` refuses damage in other containers' lines.** `0 start web 10` and `5 touch db 1` with `--only web` exit with 1. That's the open question in NOTES.md.
4. Three that the owner has already accepted still hold. A last line that's cut from `0-999` to `0-99` gets a report of 100 faults for 1,000. Fifty starts of 2^33 pages take 1.9 GB. The busy day with `--period 1s --window 24h` takes 1.8 GB.

### What was tried
- About 3,800 generated traces against a new page-by-page model, for the report, `--decisions` and `--budget`, with and without `--only`, from files and pipes. They had windows and silences of about 255 periods, restarts, times near 2^56, CR LF, tabs, leading zeros, names like `touch` and `1-2`, and comments longer than a piece. All agreed.
- The same accesses moved across pages 2^26, 10^8 and 2^32, and up to 2^33. The faults were the same.
- 100,000 containers at once, a million in turn, a line of 20 million pages, and a silence of 2^56 seconds each took about 2 seconds or less. Using all of a 32 TiB container every 10 seconds for a day took 48 s.
- A file that's cut short, replaced or added to during the replay, a link, standard input that's partly read, a pipe that trickles, a socket that's reset, a terminal, the same trace twice, and the program's own output. Each got the right report or a refusal.
- About 30 odd or wrong options, and odd characters in names. The private-use characters U+10FE80 to U+10FEFF are refused in a name, which NOTES.md doesn't list, but no real name would have one.
