// What happened to one container over its latest periods.
import ./ages { Histogram, empty_histogram }

pub type Length = Int where it >= 1

// Most ages don't come up in most periods, so a period keeps only those that did.
type Bin { age: u8, count: Size }
type Period { reuses: List<Bin>, faults: Size }

// `reuses` and `faults` are the totals of the last `length` periods.
pub type Window {
  length: Length,
  periods: Deque<Period>,
  pub readonly reuses: Histogram,
  pub readonly faults: Size,
}

pub fn Window.new(length: Length) -> Window {
  Window { length, periods: Deque<Period>(), reuses: empty_histogram, faults: 0 }
}

// Adds the period that has just ended. If the window is full, its oldest period drops out.
pub fn Window.add(edit self, reuses: Histogram, faults: Size) {
  if @periods.size == @length and @periods.pop_front() is some(oldest) {
    for bin in oldest.reuses { @reuses[bin.age] -= bin.count }
    @faults -= oldest.faults
  }

  var bins = List<Bin>()
  for age, count in reuses {
    if count == 0 { continue }
    bins.push(Bin { age: u8(age), count })
    @reuses[age] += count
  }

  @faults += faults
  @periods.push_back(Period { reuses: bins, faults })
}
