// What the spec says happens to each page, one page and one scan at a time. None of this runs: the
// claims compare the real pages with it.
import ./ages { Threshold, max_age }

// `age` is the whole periods that it had sat idle at the last scan, or 0 if it has been used since.
pub spec data Page { age: Int, is_used: Bool, is_slow: Bool }

pub spec fn Page.next_age(self) -> Int {
  if @is_used { 0 } else { min(@age + 1, max_age) }
}

pub spec fn Page.reaches(self, threshold: Threshold?) -> Bool {
  threshold is some(age) and @next_age() >= age
}

pub spec fn Page.after_scan(self, threshold: Threshold?) -> Page {
  Page { age: @next_age(), is_used: false, is_slow: @is_slow or @reaches(threshold) }
}
