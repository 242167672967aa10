// Counts one container's faults by slot. A slot begins at each multiple of its length on the
// trace's clock, and includes that second.
part proofs/slots

import ./policy { Budget, Seconds }

// The faults of one touch.
pub spec data Suffered { time: Int, faults: Int }

// Only the latest slot's faults are kept, so a long life or a long silence costs nothing.
pub type Slots {
  pub readonly budget: Budget,
  pub readonly first: Size,  // Slots are numbered by the trace's clock.
  latest: Size,
  latest_faults: Size = 0,
  over: Size = 0,
  worst: Size = 0,
  pub readonly history: ProofOnly<List<Suffered>> = proof_only([]),  // every touch, in order
}
  claim @first <= @latest and lies_within(@history, @budget, @first, @latest)
  claim @latest_faults == faults_in(@history, @budget, @latest)
  claim @over == count_over(@history, @budget, @first, @latest)
  claim is_worst(@worst, @history, @budget, @first, @latest)
  claim every method { @budget == old @budget and @first == old @first }

// How many slots a container had, how many were over the budget, and the most faults in any one.
pub data Tally { count: Int, over: Size, worst: Size }

// The faults of the touches whose times are in the slot.
pub spec fn faults_in(history: [Suffered], budget: Budget, slot: Int) -> Int {
  history.sum(touch => if touch.time / budget.slot == slot { touch.faults } else { 0 })
}

spec fn count_over(history: [Suffered], budget: Budget, first: Int, last: Int) -> Int {
  range_list(first, last + 1).count(slot => faults_in(history, budget, slot) > budget.faults)
}

spec fn is_worst(worst: Int, history: [Suffered], budget: Budget, first: Int, last: Int) -> Bool {
  (every slot in first..=last { faults_in(history, budget, slot) <= worst })
    and any slot in first..=last { faults_in(history, budget, slot) == worst }
}

pub spec fn Slots.total(self) -> Int { @history.sum(touch => touch.faults) }

// True if the tally is of every slot up to the one that has `stopped`, and those slots have all the
// faults between them, once each.
pub spec fn Slots.is_tallied_by(self, tally: Tally, stopped: Seconds) -> Bool {
  last = stopped / @budget.slot
  tally.count == range_list(@first, last + 1).size
    and tally.over == count_over(@history, @budget, @first, last)
    and is_worst(tally.worst, @history, @budget, @first, last)
    and range_list(@first, last + 1).sum(slot => faults_in(@history, @budget, slot)) == @total()
}

pub fn Slots.new(budget: Budget, started: Seconds) -> Slots {
  claim result.budget == budget and result.history.is_empty()
  claim result.first == started / budget.slot

  first = started / budget.slot
  Slots { budget, first, latest: first }
}

// Adds the faults of a touch. Touches have to come in order of time.
pub fn Slots.add(edit self, time: Seconds, faults: Size) {
  require time / @budget.slot >= @latest
  claim @history == old @history + [Suffered { time, faults }]

  number = time / @budget.slot
  proof later_are_silent(@history, @budget, @first, @latest, number)
  proof one_slot_grows(@history, Suffered { time, faults }, @budget, @first, number)
  before = if number == @latest { @latest_faults } else { 0 }
  (@latest, @latest_faults) = (number, before + faults)
  if before <= @budget.faults < @latest_faults { @over += 1 }
  @worst = max(@worst, @latest_faults)
  @history = proof_only(@history + [Suffered { time, faults }])
}

pub fn Slots.tally(self, stopped: Seconds) -> Tally {
  require stopped / @budget.slot >= @latest
  claim @is_tallied_by(result, stopped)

  last = stopped / @budget.slot
  proof later_are_silent(@history, @budget, @first, @latest, last)
  proof each_counts_once(@history, @budget, @first, last)
  Tally { count: last - @first + 1, over: @over, worst: @worst }
}
