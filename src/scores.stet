// Judges each setting's replay against the budget, and picks the best.
import ./container { Summary }
import ./policy { Budget, Policy }
import ./replay { Outcome }

// How one setting did, over all the containers. Memory is in page-seconds, so it's exact.
pub data Score {
  policy: Policy,
  saved: i128,
  held: i128,
  faults: Int,
  slots: i128,          // A single container can have 2^56.
  lasting_slots: i128,  // those of the containers that aren't short
  short_containers: Size,
  slots_over: Int,
  worst_slot: Size,
} where policy.budget is not none, slots >= 0, lasting_slots >= 0

pub fn Score.budget(self) -> Budget {
  claim @policy.budget == result

  @policy.budget else panic("a score's policy has a budget")
}

pub fn Score.of(outcome: Outcome) -> Score {
  claim result.policy == outcome.policy
  claim result.saved == outcome.containers.sum(summary => summary.slow_page_seconds)
  claim result.faults == outcome.containers.sum(summary => summary.faults)
  claim result.slots == outcome.containers.sum(summary => summary.slots?.count else 0)
  claim if outcome.policy.budget is some(budget) {
    result.short_containers == outcome.containers.count(summary => summary.lifetime < budget.slot)
      and result.lasting_slots == outcome.containers.sum(summary => {
        if summary.lifetime >= budget.slot { summary.slots?.count else 0 } else { 0 }
      })
  }

  claim result.slots_over == outcome.containers.sum(summary => summary.slots?.over else 0)
  claim every summary in outcome.containers { (summary.slots?.worst else 0) <= result.worst_slot }
  claim result.worst_slot == 0
    or any summary in outcome.containers { summary.slots?.worst == result.worst_slot }

  budget = outcome.policy.budget else panic("the replay had a budget")
  var slots: i128 = 0, lasting_slots: i128 = 0, short_containers: Size = 0
  var slots_over = 0, worst_slot: Size = 0
  for summary in outcome.containers {
    tally = summary.slots else panic("the replay had a budget")
    slots += tally.count
    if summary.lifetime < budget.slot {
      short_containers += 1
    } else {
      lasting_slots += tally.count
    }

    slots_over += tally.over
    worst_slot = max(worst_slot, tally.worst)
  }

  Score {
    policy: outcome.policy,
    saved: outcome.saved(),
    held: outcome.held(),
    faults: outcome.faults(),
    slots,
    lasting_slots,
    short_containers,
    slots_over,
    worst_slot,
  }
}

// How many slots may be over.
pub fn Score.allowance(self) -> i128 {
  claim 100 * result <= @lasting_slots * @budget().tolerance < 100 * (result + 1)

  @lasting_slots * @budget().tolerance / 100
}

// A short container never raises the number of slots that may be over, wherever it's added.
pub proof fn short_adds_no_allowance(before: Outcome, after: Outcome, at: Size, added: Summary) {
  require before.policy.budget is some(budget) and added.lifetime < budget.slot
  require after.policy == before.policy, at <= before.containers.size
  require after.containers == before.containers[..at] + [added] + before.containers[at..]
  claim if Score.of(before) returns was and Score.of(after) returns now {
    now.allowance() == was.allowance()
  }
}

pub fn Score.meets(self) -> Bool {
  claim result == @is_bearable()

  @slots_over <= @allowance()
}

// The slots that are over, whoever's they are, come to no more than the tolerated share of the
// lasting containers' slots, with no rounding.
spec fn Score.is_bearable(self) -> Bool {
  @policy.budget is some(budget) and 100 * @slots_over <= budget.tolerance * @lasting_slots
}

fn Score.beats(self, other: Score) -> Bool {
  @saved > other.saved or (@saved == other.saved and @faults < other.faults)
}

// Returns the place of the score that saves most, among those that meet the budget. A tie goes to
// fewer faults, and then to the earlier one.
pub fn best(scores: [Score]) -> Size? {
  claim (result is none) == every score in scores { not score.is_bearable() }
  claim if result is some(at) { is_best(scores, at) }

  var found: Size? = none
  for i, score in scores {
    invariant if found is some(at) {
      is_best(scores[..i], at)
    } else {
      every earlier in scores[..i] { not earlier.is_bearable() }
    }

    if score.meets() and (found is not some(at) or score.beats(scores[at])) { found = i }
  }

  found
}

spec fn is_best(scores: [Score], at: Int) -> Bool {
  chosen = scores.get(at) else return false
  chosen.is_bearable() and every i, other in scores {
    if other.is_bearable() {
      other.saved <= chosen.saved
        and (other.saved < chosen.saved or other.faults >= chosen.faults)
        and (other.saved < chosen.saved or other.faults > chosen.faults or i >= at)
    }
  }
}
