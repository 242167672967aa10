// Counts one container's faults by slot. A slot begins at each multiple of its length on the
// trace's clock, and includes that second.
import ./policy { Budget, Seconds }

// Only the latest slot's faults are kept, so a long life or a long silence costs nothing.
pub type Slots {
  budget: Budget,
  first: Size,  // Slots are numbered by the trace's clock.
  latest: Size,
  latest_faults: Size = 0,
  over: Size = 0,
  worst: Size = 0,
}

// How many slots a container had, how many were over the budget, and the most faults in any one.
pub data Tally { count: Int, over: Size, worst: Size }

pub fn Slots.new(budget: Budget, started: Seconds) -> Slots {
  first = started / budget.slot
  Slots { budget, first, latest: first }
}

// Adds the faults of a touch. Touches have to come in order of time.
pub fn Slots.add(edit self, time: Seconds, faults: Size) {
  require time / @budget.slot >= @latest

  number = time / @budget.slot
  before = if number == @latest { @latest_faults } else { 0 }
  (@latest, @latest_faults) = (number, before + faults)
  if before <= @budget.faults < @latest_faults { @over += 1 }
  @worst = max(@worst, @latest_faults)
}

pub fn Slots.tally(self, stopped: Seconds) -> Tally {
  require stopped / @budget.slot >= @latest

  Tally { count: stopped / @budget.slot - @first + 1, over: @over, worst: @worst }
}
