// Why the latest slot's faults and two running totals are enough to tally every slot.
part of slots

spec fn lies_within(history: [Suffered], budget: Budget, first: Int, last: Int) -> Bool {
  every touch in history { first <= touch.time / budget.slot <= last }
}

proof fn later_are_silent(history: [Suffered], budget: Budget, first: Int, latest: Int, last: Int) {
  require first <= latest <= last, lies_within(history, budget, first, latest)
  decreases last - latest
  claim every slot in latest + 1..=last { faults_in(history, budget, slot) == 0 }
  claim count_over(history, budget, first, last) == count_over(history, budget, first, latest)

  if last > latest { later_are_silent(history, budget, first, latest, last - 1) }
}

proof fn one_slot_grows(
  history: [Suffered],
  next: Suffered,
  budget: Budget,
  first: Int,
  last: Int,
) {
  require first <= last, next.time / budget.slot == last
  claim every slot in first..=last {
    faults_in(history + [next], budget, slot)
      == faults_in(history, budget, slot) + if slot == last { next.faults } else { 0 }
  }

  claim count_over(history + [next], budget, first, last)
    == count_over(history, budget, first, last)
      - Int(faults_in(history, budget, last) > budget.faults)
      + Int(faults_in(history, budget, last) + next.faults > budget.faults)
}

proof fn each_counts_once(history: [Suffered], budget: Budget, first: Int, last: Int) {
  require lies_within(history, budget, first, last)
  claim range_list(first, last + 1).sum(slot => faults_in(history, budget, slot))
    == history.sum(touch => touch.faults)

  sum_up_to(history, budget, first, last)
}

proof fn sum_up_to(history: [Suffered], budget: Budget, first: Int, last: Int) {
  decreases max(last - first + 1, 0)
  claim range_list(first, last + 1).sum(slot => faults_in(history, budget, slot))
    == history.sum(touch => if first <= touch.time / budget.slot <= last {
      touch.faults
    } else {
      0
    })

  if last >= first { sum_up_to(history, budget, first, last - 1) }
}
