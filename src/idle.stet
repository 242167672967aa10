// The ages and tiers of a small group of pages, which catch up with the scans when they're needed.
//
// A scan does the same to every page that wasn't used: it adds one to the age, and moves the page
// if it's old enough. So any number of scans can be applied to a group in one step.
part proofs/idle

import ./ages { Threshold, max_age }
import ./rules { Page }

// All that a container's scans have done so far.
pub type Scans {
  pub readonly count: Size = 0,

  // A page is slow just if it has been idle for this many periods. Unlike an age, it can pass 255,
  // since it grows along with the slow pages while there's no threshold.
  slow_after: Size = 1,
}
  claim @slow_after >= 1

pub fn Scans.new() -> Scans { Scans {} }

pub fn Scans.add(edit self, threshold: Threshold?) {
  // To a page that catches up later, it's as if the scan had visited it.
  claim every stored: Stored {
    if (old self).explains(stored) {
      @explains(stored) and @caught_up(stored) == (old self).caught_up(stored).after_scan(threshold)
    }
  }

  @count += 1
  @slow_after += 1
  if threshold is some(age) { @slow_after = min(@slow_after, age) }
}

// Each of the `n` places has an age, and a bit in each mask.
pub data Idle<n> {
  ages: [u8; n],  // 0 for a place that's used
  used: u64,      // since the last scan
  slow: u64,
  scan_count: Size,  // how many scans have been applied
}

// A place as it's stored, which is as it was after `scan_count` scans.
pub spec data Stored { page: Page, scan_count: Int }

pub spec fn Idle.stored(self, place: Int) -> Stored {
  (is_used, is_slow) = (has_bit(@used, place), has_bit(@slow, place))
  Stored { page: Page { age: @ages.get(place) else 0, is_used, is_slow }, scan_count: @scan_count }
}

pub const all_places = u64.max_value()

// The mask of the places before `end`.
pub inline fn places_before(end: Int) -> u64 {
  require 0 <= end <= 64
  claim every k in 0..64 { has_bit(result, k) == (k < end) }

  if end == 64 { all_places } else { (u64(1) << end) - 1 }
}

// Applies the scans that it has missed. That's often none, but too irregularly to be worth a test.
pub inline fn Idle.catch_up(edit self, scans: Scans) {
  require n <= 64
  claim @scan_count == scans.count
  claim every k in 0..n {
    if scans.explains((old self).stored(k)) {
      @stored(k).page == scans.caught_up((old self).stored(k))
    }
  }

  missed = scans.count - @scan_count
  (row, used) = (@ages, @used)

  // The first scan leaves a used place's age at 0, so it ends up one period behind the others.
  growth = [u8(min(missed, max_age)); n]
  growth_if_used = u8((missed - 1).clamp(0, max_age))
  var grown = row
  for k in 0..n { grown[k] = row[k].saturating_add(growth[k]) }
  for k in 0..n {
    grown[k] = if (used >> k) & 1 == 1 { growth_if_used } else { grown[k] }
  }

  if scans.slow_after <= max_age {
    @slow = at_least(grown, u8(scans.slow_after))
  } else if scans.slow_after - missed <= max_age {
    // Ages that have stopped growing can't say which pages are slow, but those from before can.
    slow_from = scans.slow_after - missed
    @slow |= at_least(row, u8(max(slow_from, 0)))
      & (if slow_from == 0 { ~used } else { all_places })
  }

  @ages = grown
  @used = if missed == 0 { used } else { 0 }
  @scan_count = scans.count
}

inline fn at_least<n>(ages: [u8; n], lowest: u8) -> u64 {
  require n <= 64
  claim every k in 0..n { has_bit(result, k) == (ages[k] >= lowest) }

  var mask: u64 = 0
  for k in 0..n {
    mask |= if ages[k] >= lowest { u64(1) << k } else { 0 }
  }

  mask
}
