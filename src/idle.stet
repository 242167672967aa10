// The ages and tiers of a small group of pages, which catch up with the scans when they're needed.
//
// A scan does the same to every page that wasn't used: it adds one to the age, and moves the page
// if it's old enough. So any number of scans can be applied to a group in one step.
import ./ages { Threshold, max_age }

// All that a container's scans have done so far.
pub type Scans {
  pub readonly count: Size = 0,

  // A page is slow just if it has been idle for this many periods. Unlike an age, it can pass 255,
  // since it grows along with the slow pages while there's no threshold.
  slow_after: Size = 1,
}

pub fn Scans.new() -> Scans { Scans {} }

pub fn Scans.add(edit self, threshold: Threshold?) {
  @count += 1
  @slow_after += 1
  if threshold is some(age) { @slow_after = min(@slow_after, age) }
}

// Each of the `n` places has an age, and a bit in each mask.
pub data Idle<n> {
  ages: [u8; n],  // 0 for a place that's used
  used: u64,      // since the last scan
  slow: u64,
  scan_count: Size,  // how many scans have been applied
}

pub const all_places = u64.max_value()

// The mask of the places before `end`.
pub inline fn places_before(end: Int) -> u64 {
  require 0 <= end <= 64

  if end == 64 { all_places } else { (u64(1) << end) - 1 }
}

// This has no branches, since whether a group has missed any scans is hard to predict.
pub inline fn Idle.catch_up(edit self, scans: Scans) {
  require n <= 64

  missed = scans.count - @scan_count
  slow_from = scans.slow_after - missed  // as an age before those scans
  (row, used) = (@ages, @used)

  // The first scan only sets a used place's age to 0, so it ends up one period behind the others.
  (growth, growth_if_used) = (u8(min(missed, max_age)), u8((missed - 1).clamp(0, max_age)))
  var grown = row
  for k in 0..n {
    grown[k] = if (used >> k) & 1 == 1 { growth_if_used } else { row[k].saturating_add(growth) }
  }

  lowest = u8(slow_from.clamp(0, max_age))
  var cold: u64 = 0
  for k in 0..n {
    cold |= if row[k] >= lowest { u64(1) << k } else { 0 }
  }

  spared = (used & all_if(slow_from == 0)) | all_if(slow_from > max_age)

  @ages = grown
  @used = used & all_if(missed == 0)
  @slow |= cold & ~spared
  @scan_count = scans.count
}

inline fn all_if(condition: Bool) -> u64 { u64.wrap(-Int(condition)) }
