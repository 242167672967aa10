// Why a period's short list of counts stands for its whole histogram.
part of window

spec fn has_age(ages: AgeSet, age: Int) -> Bool {
  0 <= age <= max_age and has_bit(ages[age / 64], age % 64)
}

// How many of the set's ages are below this one, which is where its count is.
spec fn number_of(ages: AgeSet, age: Int) -> Int {
  decreases max(age, 0)
  claim result >= 0

  if age <= 0 { 0 } else { number_of(ages, age - 1) + Int(has_age(ages, age - 1)) }
}

spec fn Period.count(self, age: Int) -> Int {
  if has_age(@ages, age) { @counts.get(number_of(@ages, age)) else 0 } else { 0 }
}

spec fn Period.stands_for(self, ended: Ended) -> Bool {
  @faults == ended.faults and every age in 0..=max_age { @count(age) == ended.reuses[age] }
}

spec fn keeps(periods: [Period], ended: [Ended]) -> Bool {
  periods.size == ended.size and every i, period in periods { period.stands_for(ended[i]) }
}

proof fn numbers_rise(ages: AgeSet) {
  claim every high in 0..=max_age + 1 {
    every low in 0..high {
      number_of(ages, low) + Int(has_age(ages, low)) <= number_of(ages, high)
    }
  }
}

proof fn skips(ages: AgeSet, from: Int, to: Int) {
  require 0 <= from <= to, every age in from..to { not has_age(ages, age) }
  decreases to - from
  claim number_of(ages, to) == number_of(ages, from)
}

proof fn slides(history: [Ended], next: Ended, length: Length) {
  claim latest(history + [next], length)
    == latest(history, length)[Int(history.size >= length)..] + [next]
}

proof fn sums_swap(periods: [Ended], totals: Histogram, from: Int) {
  require 1 <= from <= max_age + 1
  require every age in 0..=max_age { totals[age] == total_reuses(periods, age) }
  decreases max_age + 1 - from
  claim totals[from..].sum() == periods.sum(ended => ended.reuses[from..].sum())

  if from <= max_age { sums_swap(periods, totals, from + 1) }
}

pub proof fn histogram_gives_faults(window: Window) {
  claim every age in 1..=max_age { faults_under(window.reuses, age) == window.faults_under(age) }

  prove every age in 1..=max_age {
    faults_under(window.reuses, age) == window.faults_under(age)
  } by {
    sums_swap(latest(window.history, window.length), window.reuses, age)
  }
}
