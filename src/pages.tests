import random

// The plain version, which keeps a record for each page.
type PlainPage { age: Int = 0, is_used: Bool = true, is_slow: Bool = false }

// Runs the real pages and the plain ones side by side, and compares them after each step.
// `reuses` has the ages of the plain pages that were used since the last scan.
type Pair { real: Pages, plain: List<PlainPage>, reuses: List<Int> }

fn Pair.new(total: PageCount) -> Pair {
  reuses = List.filled_by(256, age => if age == 0 { Int(total) } else { 0 })
  Pair { real: Pages.new(total), plain: List.filled(total, PlainPage {}), reuses }
}

fn Pair.touch(edit self, first: Size, last: Size) {
  @touch_quickly(first, last)
  @compare()
}

// This leaves the pages themselves to be compared at the next scan.
fn Pair.touch_quickly(edit self, first: Size, last: Size) {
  var faults = 0
  for edit page in @plain[first..last + 1] {
    if page.is_slow { faults += 1 }
    if not page.is_used { @reuses[page.age] += 1 }
    page = PlainPage {}
  }

  expect @real.touch(Range { first, last }) == faults
}

fn Pair.scan(edit self, threshold: Threshold?) {
  var moved = 0
  for edit page in @plain {
    page.age = if page.is_used { 0 } else { min(page.age + 1, 255) }
    page.is_used = false
    if threshold is some(age) and page.age >= age and not page.is_slow {
      page.is_slow = true
      moved += 1
    }
  }

  for age in 0..256 { expect @real.reuses[age] == @reuses[age] }
  @reuses.fill(0)
  expect @real.scan(threshold) == moved
  @compare()
}

fn Pair.compare(self) {
  expect @real.slow == @plain.count(page => page.is_slow)
  expect @real.fast() == @plain.count(page => not page.is_slow)
  expect @real.look() == @plain
}

// What each page would be if it caught up now. This works on copies, so that the real pages can
// still fall behind.
fn Pages.look(self) -> List<PlainPage> {
  var seen = List<PlainPage>()
  for first in 0..@total by block_size {
    place = @cells.places[first >> @cells.cell_bits]
    var idle = if is_spread(place) {
      copy @cells.blocks[@cells.block_of(place, first)]
    } else {
      @cells.stretches[index_in(place)].spread<block_size>(first % zone_size)
    }

    idle.catch_up(@cells.scans)
    for k in 0..block_size {
      (is_used, is_slow) = ((idle.used >> k) & 1 == 1, (idle.slow >> k) & 1 == 1)
      seen.push(PlainPage { age: idle.ages[k], is_used, is_slow })
    }
  }

  seen.truncate(@total)
  seen
}

type LowThreshold = Int where 1 <= it <= 4
type Step = touch(u8, u8) | scan(LowThreshold?)

test "pages agree with the plain version" (last_page: u8, steps: List<Step>) {
  total = Int(last_page) + 1
  var pair = Pair.new(total)
  for step in steps {
    match step {
      :touch(a, b) => pair.touch(min(a % total, b % total), max(a % total, b % total))
      :scan(threshold) => pair.scan(threshold.map(age => Threshold(age)))
    }
  }
}

test "ranges and totals at the edges of a block" {
  total = each(1, 63, 64, 65, 128, 129, 200)
  edges = [0, 1, 62, 63, 64, 65, 127, 128, 199].filter(page => page < total)
  var pair = Pair.new(total)
  for first in edges {
    for last in edges.filter(page => page >= first) {
      pair.scan(1)
      pair.scan(1)
      expect pair.real.fast() == 0
      pair.touch(first, last)
    }
  }
}

test "a block can hold many different ages" {
  var pair = Pair.new(130), rng = random.new(1)
  for _ in 0..100 {
    page = rng.below(130)
    pair.touch(page, page)
    pair.scan(40)
  }

  pair.touch(0, 129)
  pair.scan(40)
}

test "an age stops at 255, and doesn't wrap" {
  var pair = Pair.new(3)
  for _ in 0..300 { pair.scan(none) }
  pair.touch(1, 1)
  expect pair.real.reuses[255] == 1
  pair.scan(255)
  expect pair.real.slow == 2
}

test "pages that stop aging together stay in their own tiers" {
  var pair = Pair.new(3)
  for _ in 0..2 { pair.scan(1) }
  pair.touch(1, 1)
  for _ in 0..each(254, 255, 256, 257, 600) { pair.scan(none) }
  pair.touch(2, 2)
  pair.scan(each(254, 255))
  pair.touch(0, 2)
}

test "a million pages" {
  part = 1 << 19
  total = 2 * part + each(0, 1, 70)
  var pages = Pages.new(total)
  expect pages.reuses[0] == total
  expect pages.scan(1) == 0
  expect pages.touch(Range { first: part - 3, last: part + 1 }) == 0
  expect pages.scan(none) == 0
  expect pages.scan(2) == total - 5

  expect pages.touch(Range { first: 1, last: total - 1 }) == total - 6
  reuses = pages.reuses
  expect reuses[1] == 5 and reuses[2] == total - 6 and reuses.sum() == total - 1
  expect pages.slow == 1
}

// The touches crowd around one page, so stretches there are split, spread and joined.
fn crowd(total: PageCount, seed: Int, scans: Size) -> Pair {
  var pair = Pair.new(total), rng = random.new(seed)
  center = if total > zone_size { zone_size } else { rng.below(total) }
  for _ in 0..scans {
    reach = 1 << rng.between(4, 11)
    for _ in 0..rng.below(120) {
      first = (center + rng.between(-reach, reach)).clamp(0, total - 1)
      more = if rng.chance(0.05) { rng.below(reach) } else { rng.below(2) }
      pair.touch_quickly(first, min(first + more, total - 1))
    }

    pair.scan(Threshold.of(rng.below(5)))
  }

  pair
}

test "crowded pages agree with the plain version" (seed: u32, last_page: u8) {
  _ = crowd(Int(last_page) * 5 + 1, seed, scans: 12)
}

test "crowded pages around the end of a zone, in cells of one block and of several" {
  set_time_limit(120s)
  pair = crowd(each(zone_size + 1000, 5 * zone_size + 1), seed: 3, scans: 12)
  expect not pair.real.cells.blocks.is_empty()
  expect pair.real.cells.stretches.size > pair.real.total.ceil_div(zone_size)
}

test "stretches that are all used together become one again" {
  var pair = Pair.new(4000)
  pair.scan(none)
  for page in 0..4000 by 20 { pair.touch_quickly(page, page) }
  pair.scan(1)
  expect pair.real.cells.stretches.size - pair.real.cells.spare_stretches.size > 10

  pair.touch(0, 3999)
  expect pair.real.cells.stretches.size - pair.real.cells.spare_stretches.size == 1
}

test "wide ranges that overlap agree with the plain version, where they skip pages" (seed: u32) {
  var pair = Pair.new(3000), rng = random.new(seed)
  pair.scan(none)
  for page in 0..3000 by 2 { pair.touch_quickly(page, page) }
  for _ in 0..4 {
    pair.scan(Threshold.of(rng.below(3)))
    for _ in 0..5 {
      (a, b) = (rng.below(3000), rng.below(3000))
      pair.touch_quickly(min(a, b), max(a, b))
    }
  }

  pair.touch(0, 2999)
  expect pair.real.visited.next_from(0) is not none
}
