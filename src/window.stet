// What happened to one container over its latest periods.
part proofs/window

import masks
import ./ages { Histogram, Threshold, empty_histogram, faults_under, max_age }

pub type Length = Int where it >= 1

// A bit for each age.
type AgeSet = [u64; 4]

// Most ages don't come up in most periods, so a period keeps counts only for those that did.
type Period { ages: AgeSet, counts: List<Size>, faults: Size }

// A period as it was added.
pub data Ended { reuses: Histogram, faults: Size }

pub type Window {
  pub readonly length: Length,
  periods: Deque<Period>,
  pub readonly reuses: Histogram,
  pub readonly faults: Size,
  pub readonly history: ProofOnly<List<Ended>> = proof_only([]),  // every period, oldest first
}
  // `reuses` and `faults` are the totals of the last `length` periods.
  claim every age in 0..=max_age { @reuses[age] == total_reuses(latest(@history, @length), age) }
  claim @faults == total_faults(latest(@history, @length))
  claim keeps(@periods.items(), latest(@history, @length))

pub spec fn latest(history: [Ended], length: Int) -> [Ended] {
  history[max(history.size - max(length, 0), 0)..]
}

pub spec fn total_reuses(periods: [Ended], age: Int) -> Int {
  periods.sum(ended => ended.reuses.get(age) else 0)
}

pub spec fn total_faults(periods: [Ended]) -> Int { periods.sum(ended => ended.faults) }

// The most faults in any `length` periods in a row.
pub spec fn worst_faults(history: [Ended], length: Int) -> Int {
  decreases history.size
  claim every end in 0..=history.size { total_faults(latest(history[..end], length)) <= result }
  claim any end in 0..=history.size { total_faults(latest(history[..end], length)) == result }
  claim result <= total_faults(history)

  if history.is_empty() { return 0 }
  max(worst_faults(history[..history.size - 1], length), total_faults(latest(history, length)))
}

// The faults that a threshold would have caused, added up a period at a time.
pub spec fn Window.faults_under(self, threshold: Threshold) -> Int {
  latest(@history, @length).sum(ended => faults_under(ended.reuses, threshold))
}

pub fn Window.new(length: Length) -> Window {
  claim result.length == length and result.history.is_empty()

  Window { length, periods: Deque<Period>(), reuses: empty_histogram, faults: 0 }
}

// Adds the period that has just ended. If the window is full, its oldest period drops out.
pub simd fn Window.add(edit self, reuses: Histogram, faults: Size) {
  claim @history == old @history + [Ended { reuses, faults }] and @length == old @length

  if @periods.size == @length and @periods.pop_front() is some(oldest) {
    oldest.subtract_from(edit @reuses)
    @faults -= oldest.faults
  }

  @periods.push_back(Period.add_to(edit @reuses, reuses, faults))
  @faults += faults
  @history = proof_only(@history + [Ended { reuses, faults }])
  proof slides(old @history, Ended { reuses, faults }, @length)
}

inline fn Period.subtract_from(self, edit totals: Histogram) {
  claim every age in 0..=max_age { totals[age] == (old totals)[age] - @count(age) }

  proof numbers_rise(@ages)
  each_age(@ages, (i, age) => {
    invariant every each in 0..=max_age {
      totals[each] == (old totals)[each] - if number_of(@ages, each) < i { @count(each) } else { 0 }
    }

    totals[age] -= @counts[i]
  })
}

// Adds a period's reuses to the totals, and returns what it takes to subtract them again.
inline fn Period.add_to(edit totals: Histogram, reuses: Histogram, faults: Size) -> Period {
  claim result.stands_for(Ended { reuses, faults })
  claim every age in 0..=max_age { totals[age] == (old totals)[age] + reuses[age] }

  var ages: AgeSet = [0; 4], size = 0
  for word in 0..4 {
    ages[word] = masks.bitmask_x64(k => reuses[64 * word + k] != 0)
    size += ages[word].count_ones()
  }

  var counts = List<Size>.filled(size, 0)
  prove every age in 0..=max_age { has_age(ages, age) == (reuses[age] != 0) }
  proof numbers_rise(ages)
  each_age(ages, (i, age) => {
    invariant every each in 0..=max_age {
      if has_age(ages, each) and number_of(ages, each) < i {
        counts.get(number_of(ages, each)) == reuses[each]
          and totals[each] == (old totals)[each] + reuses[each]
      } else {
        totals[each] == (old totals)[each]
      }
    }

    counts[i] = reuses[age]
    totals[age] += reuses[age]
  })

  Period { ages, counts, faults }
}

// Visits the ages in order, and numbers them from 0.
inline fn each_age(ages: AgeSet, visit: fn(Int, Int)) {
  var i = 0
  for word in 0..4 {
    invariant i == number_of(ages, 64 * word)

    var left = ages[word]
    spec var from = 0
    while left != 0 {
      invariant 0 <= from <= 64 and i == number_of(ages, 64 * word + from)
      invariant every k in 0..64 {
        has_bit(left, k) == (k >= from and has_age(ages, 64 * word + k))
      }

      bit = masks.first_set_bit(left)
      proof skips(ages, 64 * word + from, 64 * word + bit)
      visit(i, 64 * word + bit)
      spec from = bit + 1
      left = masks.clear_first_set_bit(left)
      i += 1
    }

    proof skips(ages, 64 * word + from, 64 * word + 64)
  }
}
