// What the operator chooses, which is the same for every container.

// A time in a trace, or the distance between two.
pub type Seconds = Size

pub type Percent = Int where 0 <= it <= 100

// The real faults that the operator can bear. A container is short if it runs for less than a slot.
pub data Budget {
  faults: Size,  // for each container in each slot
  slot: Seconds,
  tolerance: Percent,  // the share of slots that may have more, to which short containers add none
} where slot >= 1

pub data Policy {
  period: Seconds,         // from one scan to the next
  window: Seconds,         // how far back a decision looks
  fault_limit: Size,       // for each container in each window
  budget: Budget? = none,  // what its faults are measured against, which changes no decision
} where 1 <= period <= window, window % period == 0

pub fn Policy.periods_per_window(self) -> Size { @window / @period }

pub type Policies = List<Policy> where it.size > 0

pub type Prefix = Text where not it.is_empty(), "can't be empty"

// What a replay is asked to do.
pub data Plan {
  policies: Policies,
  lists_decisions: Bool = false,
  only: Prefix? = none,  // what the names that are replayed begin with, unless they all are
}
  // Decisions don't say which policy they're from.
  where policies.size == 1 or not lists_decisions

pub fn Plan.chooses(self, name: [u8]) -> Bool { @only is not some(text) or name.starts_with(text) }

// What every chosen name begins with.
pub spec fn Plan.prefix(self) -> [u8] {
  if @only is some(text) { text.bytes } else { [] }
}
