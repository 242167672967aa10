// What the spec says happens to each page, one page and one scan at a time. None of this runs: the
// claims compare the real pages with it.
import ./ages { Histogram, Threshold, max_age }

// `age` is the whole periods that it had sat idle at the last scan, or 0 if it has been used since.
pub spec data Page { age: Int, is_used: Bool, is_slow: Bool }

pub spec fn Page.next_age(self) -> Int {
  if @is_used { 0 } else { min(@age + 1, max_age) }
}

pub spec fn Page.reaches(self, threshold: Threshold?) -> Bool {
  threshold is some(age) and @next_age() >= age
}

pub spec fn Page.after_scan(self, threshold: Threshold?) -> Page {
  Page { age: @next_age(), is_used: false, is_slow: @is_slow or @reaches(threshold) }
}

pub spec fn just_used() -> Page { Page { age: 0, is_used: true, is_slow: false } }

// A page that has been used since the last scan is neither old nor slow.
pub spec fn Page.is_possible(self) -> Bool { not @is_used or self == just_used() }

// True if the page hasn't been used since the last scan, and was this old then.
pub spec fn Page.is_idle_at(self, age: Int) -> Bool { not @is_used and @age == age }

pub spec fn count_slow(pages: [Page]) -> Int { pages.count(page => page.is_slow) }

pub spec fn count_idle(pages: [Page], age: Int) -> Int { pages.count(page => page.is_idle_at(age)) }

// True if `after` is `before` with the first use of each of these pages added, at its age.
pub spec fn records_reuses(before: Histogram, after: Histogram, pages: [Page]) -> Bool {
  every age in 0..=max_age { after[age] == before[age] + count_idle(pages, age) }
}

// How many of the slow pages will be a fault of this touch. `firsts` has the first touch to name
// each.
pub spec fn count_due(pages: [Page], firsts: [Int], touch: Int) -> Int {
  decreases pages.size
  claim result >= 0

  last = pages.last() else return 0
  count_due(pages[..pages.size - 1], firsts, touch)
    + Int(last.is_slow and firsts.get(pages.size - 1) == touch)
}
