// Why the counts that a scan works on stay those of the pages themselves.
part of pages

// What a walk through `from..to` has done to a page. It has used all but some in `spared`.
spec fn Cells.has_walked(
  self,
  before: Cells,
  page: Int,
  from: Int,
  to: Int,
  spared: Range?,
) -> Bool {
  if from <= page < to {
    @page(page) == just_used()
      or (spared is some(left) and left.has(page) and @page(page) == before.page(page))
  } else {
    @page(page) == before.page(page)
  }
}

spec fn Pages.has_used(self, streak: Streak) -> Bool {
  streak.first <= streak.end
    and every i in streak.first..streak.end { @cells.page(i) == just_used() }
}

// What holds of a walk that has gone through `from..to`, when it had spared `earlier` before that.
spec fn Pages.has_gone_on(
  self,
  before: Pages,
  from: Int,
  to: Int,
  earlier: Range?,
  spared: Range?,
  spares_slow: Bool,
) -> Bool {
  @cells.is_like(before.cells)
    and @census == before.census
    and (every i in 0..@total { @cells.has_walked(before.cells, i, from, to, spared) })
    and (if spares_slow { @slow == before.slow } else { spared == earlier })
    and if earlier is some(was) {
      spared is some(left) and left.first == was.first and was.last <= left.last < to
    } else {
      spared is not some(left) or (from <= left.first and left.last < to)
    }
}

proof fn none_are_counted(pages: [Page]) {
  require every page in pages { page == just_used() }
  claim count_slow(pages) == 0 and every age in 0..=max_age { count_idle(pages, age) == 0 }
}

proof fn use_changes_counts(before: Cells, after: Cells, from: Int, to: Int) {
  require after.follows_use(before, from, to), 0 <= from <= to <= before.total
  claim count_slow(after.pages_in(0, before.total))
    == count_slow(before.pages_in(0, before.total)) - count_slow(before.pages_in(from, to))
  claim every age in 0..=max_age {
    count_idle(after.pages_in(0, before.total), age)
      == count_idle(before.pages_in(0, before.total), age)
        - count_idle(before.pages_in(from, to), age)
  }

  (left, right) = (before.pages_in(0, from), before.pages_in(to, before.total))
  prove before.pages_in(0, before.total) == left + before.pages_in(from, to) + right
  prove after.pages_in(0, before.total) == left + after.pages_in(from, to) + right
  none_are_counted(after.pages_in(from, to))
}

// Uses can't leave as many pages slow unless they leave the same ones.
proof fn none_came_back(before: [Page], after: [Page]) {
  require after.size == before.size,
    every i, page in after { page == before[i] or page == just_used() }
  decreases before.size
  claim count_slow(after) <= count_slow(before)
  claim if count_slow(after) == count_slow(before) {
    every i, page in after { page.is_slow == before[i].is_slow }
  }

  if before.size > 0 {
    none_came_back(before[..before.size - 1], after[..before.size - 1])
  }
}

// If all the pages that came back were due to one touch, no other touch's count changes.
pub proof fn use_changes_due(before: [Page], after: [Page], firsts: [Int], touch: Int) {
  require after.size == before.size
  require every i, page in after {
    page.is_slow == before[i].is_slow or (before[i].is_slow and firsts.get(i) == touch)
  }

  decreases before.size
  claim every t: Int {
    count_due(before, firsts, t) - count_due(after, firsts, t)
      == if t == touch { count_slow(before) - count_slow(after) } else { 0 }
  }

  if before.size > 0 {
    use_changes_due(before[..before.size - 1], after[..before.size - 1], firsts, touch)
  }
}

// `after` is `before` after a scan. The slow pages were the oldest, so either they've all reached
// the threshold or no others have.
spec fn is_scan(before: [Page], after: [Page], threshold: Threshold?) -> Bool {
  after.size == before.size
    and (every i, page in before {
      0 <= page.age <= max_age and after[i] == page.after_scan(threshold)
    })
    and ((every page in before { not page.is_slow or page.reaches(threshold) })
      or every page in before { page.is_slow or not page.reaches(threshold) })
}

spec fn count_idle_from(pages: [Page], age: Int) -> Int {
  pages.count(page => not page.is_used and page.age >= age)
}

// The counts for each age add up to the count of the idle pages, from any age on.
proof fn counts_from(pages: [Page], census: Histogram, reuses: Histogram, from: Int) {
  require 0 <= from <= max_age + 1, every page in pages { page.age <= max_age }
  require every age in 0..=max_age { census[age] - reuses[age] == count_idle(pages, age) }
  decreases max_age + 1 - from
  claim census[from..].sum() - reuses[from..].sum() == count_idle_from(pages, from)

  if from <= max_age { counts_from(pages, census, reuses, from + 1) }
}

proof fn census_counts_from(pages: [Page], census: Histogram, from: Int) {
  require 0 <= from <= max_age, every page in pages { page.age <= max_age }
  require every age in 0..=max_age { census[age] == count_idle(pages, age) }
  claim census[from..].sum() == count_idle_from(pages, from)

  counts_from(pages, census, empty_histogram, from)
}

spec fn has_grown_older(census: Histogram, reuses: Histogram, grown: Histogram) -> Bool {
  grown[0] == reuses.sum()
    and (every age in 1..max_age { grown[age] == census[age - 1] - reuses[age - 1] })
    and grown[max_age]
      == census[max_age - 1] - reuses[max_age - 1] + census[max_age] - reuses[max_age]
}

proof fn scan_changes_age(before: [Page], after: [Page], threshold: Threshold?, age: Int) {
  require after.size == before.size, 0 <= age <= max_age
  require every i, page in before {
    0 <= page.age <= max_age and after[i] == page.after_scan(threshold)
  }

  decreases before.size
  claim count_idle(after, age)
    == if age == 0 {
      before.size - count_idle_from(before, 0)
    } else {
      count_idle(before, age - 1) + if age == max_age { count_idle(before, max_age) } else { 0 }
    }

  if before.size > 0 {
    scan_changes_age(before[..before.size - 1], after[..before.size - 1], threshold, age)
  }
}

proof fn scan_changes_census(
  before: [Page],
  after: [Page],
  threshold: Threshold?,
  census: Histogram,
  reuses: Histogram,
  grown: Histogram,
) {
  require is_scan(before, after, threshold),
    has_grown_older(census, reuses, grown),
    census.sum() == before.size
  require every age in 0..=max_age { census[age] - reuses[age] == count_idle(before, age) }
  claim every age in 0..=max_age { grown[age] == count_idle(after, age) }
  claim grown.sum() == after.size
  claim every page in after { not page.is_used and 0 <= page.age <= max_age }

  counts_from(before, census, reuses, 0)
  prove every age in 0..=max_age { grown[age] == count_idle(after, age) } by {
    scan_changes_age(before, after, threshold, age)
  }

  census_counts_from(after, grown, 0)
}

spec fn count_moved(pages: [Page], threshold: Threshold?) -> Int {
  pages.count(page => not page.is_slow and page.reaches(threshold))
}

// The pages that have reached the threshold are those that move, and the slow ones that are as old.
proof fn scan_splits_counts(before: [Page], after: [Page], threshold: Threshold?) {
  require after.size == before.size,
    every i, page in before { after[i] == page.after_scan(threshold) }
  decreases before.size
  claim count_slow(after) == count_slow(before) + count_moved(before, threshold)
  claim if threshold is some(age) {
    count_idle_from(after, age)
      == count_moved(before, threshold)
        + before.count(page => page.is_slow and page.reaches(threshold))
  }

  if before.size > 0 {
    scan_splits_counts(before[..before.size - 1], after[..before.size - 1], threshold)
  }
}

proof fn scan_changes_slow(before: [Page], after: [Page], threshold: Threshold?) {
  require is_scan(before, after, threshold)
  claim count_slow(after) == count_slow(before) + count_moved(before, threshold)
  claim count_moved(before, threshold)
    == if threshold is some(age) {
      max(count_idle_from(after, age) - count_slow(before), 0)
    } else {
      0
    }

  scan_splits_counts(before, after, threshold)
}
