// Judges each setting's replay against the budget, and picks the best.
import ./policy { Percent, Policy }
import ./replay { Outcome }

// How one setting did, over all the containers. Memory is in page-seconds, so it's exact.
pub data Score {
  policy: Policy,
  saved: i128,
  held: i128,
  faults: Int,
  slots: i128,  // A single container can have 2^56.
  slots_over: Int,
  worst_slot: Size,
}

pub fn Score.of(outcome: Outcome) -> Score {
  var slots: i128 = 0, slots_over = 0, worst_slot: Size = 0
  for summary in outcome.containers {
    tally = summary.slots else panic("the replay had a budget")
    slots += tally.count
    slots_over += tally.over
    worst_slot = max(worst_slot, tally.worst)
  }

  Score {
    policy: outcome.policy,
    saved: outcome.saved(),
    held: outcome.held(),
    faults: outcome.faults(),
    slots,
    slots_over,
    worst_slot,
  }
}

// How many slots may be over.
pub fn Score.allowance(self, tolerance: Percent) -> i128 { @slots * tolerance / 100 }

pub fn Score.meets(self, tolerance: Percent) -> Bool { @slots_over <= @allowance(tolerance) }

fn Score.beats(self, other: Score) -> Bool {
  @saved > other.saved or (@saved == other.saved and @faults < other.faults)
}

// Returns the place of the score that saves most, among those that meet the budget. A tie goes to
// fewer faults, and then to the earlier one.
pub fn best(scores: [Score], tolerance: Percent) -> Size? {
  var found: Size? = none
  for i, score in scores {
    if score.meets(tolerance) and (found is not some(at) or score.beats(scores[at])) { found = i }
  }

  found
}
