// What happened to one container over its latest periods.
import masks
import ./ages { Histogram, empty_histogram }

pub type Length = Int where it >= 1

// A bit for each age.
type AgeSet = [u64; 4]

// Most ages don't come up in most periods, so a period keeps counts only for those that did.
type Period { ages: AgeSet, counts: List<Size>, faults: Size }

// `reuses` and `faults` are the totals of the last `length` periods.
pub type Window {
  length: Length,
  periods: Deque<Period>,
  pub readonly reuses: Histogram,
  pub readonly faults: Size,
}

pub fn Window.new(length: Length) -> Window {
  Window { length, periods: Deque<Period>(), reuses: empty_histogram, faults: 0 }
}

// Adds the period that has just ended. If the window is full, its oldest period drops out.
pub simd fn Window.add(edit self, reuses: Histogram, faults: Size) {
  if @periods.size == @length and @periods.pop_front() is some(oldest) {
    each_age(oldest.ages, (i, age) => { @reuses[age] -= oldest.counts[i] })
    @faults -= oldest.faults
  }

  var ages: AgeSet = [0; 4], size = 0
  for word in 0..4 {
    ages[word] = masks.bitmask_x64(k => reuses[64 * word + k] != 0)
    size += ages[word].count_ones()
  }

  var counts = List<Size>.filled(size, 0)
  each_age(ages, (i, age) => {
    counts[i] = reuses[age]
    @reuses[age] += reuses[age]
  })

  @faults += faults
  @periods.push_back(Period { ages, counts, faults })
}

// Visits the ages in order, and numbers them from 0.
inline fn each_age(ages: AgeSet, visit: fn(Int, Int)) {
  var i = 0
  for word in 0..4 {
    var left = ages[word]
    while left != 0 {
      visit(i, 64 * word + masks.first_set_bit(left))
      left = masks.clear_first_set_bit(left)
      i += 1
    }
  }
}
