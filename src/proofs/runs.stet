// Which run has a page, and why the runs' sizes count their pages.
part of runs

// The last lane that begins at or before the page.
spec fn run_of(starts: [Offset; lanes], page: Int) -> Int {
  opaque

  claim -1 <= result < lanes
  claim every k in 0..result + 1 { starts[k] <= page }
  claim result == -1 or starts[result] <= page
  claim result == lanes - 1 or page < starts[result + 1]

  (starts.find_where(start => start > page) else lanes) - 1
}

spec fn total_in(mask: u64, sizes: [Offset; lanes]) -> Int {
  range_list(0, lanes).sum(k => if has_bit(mask, k) { sizes.get(k) else 0 } else { 0 })
}

spec fn total_at_age(mask: u64, sizes: [Offset; lanes], ages: [u8; lanes], age: Int) -> Int {
  range_list(0, lanes)
    .sum(k => if has_bit(mask, k) and ages.get(k) == u8.of(age) { sizes.get(k) else 0 } else { 0 })
}

// Where a run begins, if only the pages in `from..to` are looked at.
spec fn cut_start(runs: Runs, run: Int, from: Int, to: Int) -> Int {
  min(max(Int(runs.starts[min(max(run, 0), lanes - 1)]), from), to)
}

// How many of a run's pages are in `from..to`.
spec fn overlap(runs: Runs, run: Int, from: Int, to: Int) -> Int {
  cut_start(runs, run + 1, from, to) - cut_start(runs, run, from, to)
}

// The pages that pass a test can be counted a run at a time, here for the runs before `end`.
proof fn count_by_runs(
  runs: Runs,
  from: Int,
  to: Int,
  end: Int,
  test: fn(Page) -> Bool,
  size: fn(Int) -> Int,
) {
  require runs.has(from, to), 0 <= end <= lanes
  require every k in 0..lanes {
    size(k) == if test(runs.idle.stored(k).page) { overlap(runs, k, from, to) } else { 0 }
  }

  decreases end
  claim range_list(0, end).sum(size)
    == runs.pages_in(from, cut_start(runs, end, from, to)).count(test)

  if end > 0 {
    count_by_runs(runs, from, to, end - 1, test, size)
    (a, b) = (cut_start(runs, end - 1, from, to), cut_start(runs, end, from, to))
    all_alike(runs.pages_in(a, b), runs.idle.stored(end - 1).page, test)
  }
}

proof fn all_alike(pages: [Page], like: Page, test: fn(Page) -> Bool) {
  require every page in pages { page == like }
  claim pages.count(test) == if test(like) { pages.size } else { 0 }
}

proof fn sizes_count_slow(runs: Runs, from: Int, to: Int, sizes: [Offset; lanes], mask: u64) {
  require runs.has(from, to), every page in from..to { runs.stored(page).page.is_possible() }
  require every k in 0..lanes {
    sizes[k] == if has_bit(runs.idle.used, k) { 0 } else { overlap(runs, k, from, to) }
  }

  require every k in 0..lanes {
    has_bit(mask, k) == (sizes[k] > 0 and has_bit(runs.idle.slow, k))
  }

  claim total_in(mask, sizes) == count_slow(runs.pages_in(from, to))

  count_by_runs(
    runs,
    from,
    to,
    lanes,
    page => page.is_slow and not page.is_used,
    k => if has_bit(mask, k) { sizes.get(k) else 0 } else { 0 },
  )
  count_same(
    runs.pages_in(from, to),
    page => page.is_slow and not page.is_used,
    page => page.is_slow,
  )
}

proof fn sizes_count_idle(
  runs: Runs,
  from: Int,
  to: Int,
  sizes: [Offset; lanes],
  mask: u64,
  age: Int,
) {
  require runs.has(from, to), 0 <= age <= max_age
  require every k in 0..lanes {
    sizes[k] == if has_bit(runs.idle.used, k) { 0 } else { overlap(runs, k, from, to) }
  }

  require every k in 0..lanes { has_bit(mask, k) == (sizes[k] > 0) }
  claim total_at_age(mask, sizes, runs.idle.ages, age)
    == rules.count_idle(runs.pages_in(from, to), age)

  count_by_runs(
    runs,
    from,
    to,
    lanes,
    page => page.is_idle_at(age),
    k => if has_bit(mask, k) and runs.idle.ages.get(k) == u8.of(age) {
      sizes.get(k) else 0
    } else {
      0
    },
  )
}
