// Idle ages, histograms of them, and the rule that picks a threshold from a histogram.

// A page's age is the number of whole scan periods that it has sat idle. It's kept in one byte, so
// it stops growing here.
pub const max_age = 255

// Pages of at least this age are moved. It can't be 0, which would move pages that are in use.
pub type Threshold = Int where 1 <= it <= max_age

// For each age, how many pages were that old when they were used again.
pub type Histogram = [Size; max_age + 1]

pub const empty_histogram: Histogram = [0; max_age + 1]

// How many of a histogram's counts are added up at once.
const group_size = 16

// The faults that a threshold would have caused: every page of that age or more would have been
// slow when it was used again.
pub spec fn faults_under(reuses: Histogram, threshold: Threshold) -> Int {
  reuses[threshold..].sum()
}

// Returns the lowest threshold that would have met the limit, or none if none would have.
pub simd fn lowest_threshold(reuses: Histogram, fault_limit: Size) -> Threshold? {
  claim never panics
  claim if result is some(chosen) {
    faults_under(reuses, chosen) <= fault_limit
      and every lower in 1..chosen { faults_under(reuses, lower) > fault_limit }
  }

  claim if result is none {
    every threshold in 1..=max_age { faults_under(reuses, threshold) > fault_limit }
  }

  // Most of the old ages usually fit within the limit, so they're taken a group at a time.
  var faults: Size = 0, end = max_age + 1
  while end > group_size {
    invariant group_size <= end <= max_age + 1 and end % group_size == 0
    invariant faults == reuses[end..].sum() and faults <= fault_limit

    more = reuses[end - group_size..end].sum()
    if more > fault_limit - faults { break }
    (faults, end) = (faults + more, end - group_size)
  }

  for age in reverse 1..end {
    invariant faults == reuses[age..].sum() and faults <= fault_limit

    if reuses[age] > fault_limit - faults { return Threshold.of(age + 1) }
    faults += reuses[age]
  }

  1
}
