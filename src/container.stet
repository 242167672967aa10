// A running container, which learns its own threshold and keeps its own accounts.
import ./ages { Threshold, faults_under, lowest_threshold, max_age }
import ./pages { PageCount, Pages, Range }
import ./policy { Policy, Seconds }
import ./rules { just_used }
import ./sieve { Sieve, Touch, faults_of, name_only_below, uses_just_named }
import ./slots { Slots, Suffered, Tally }
import ./window { Ended, Window, total_faults, worst_faults }

pub type Container {
  pub readonly name: Text,
  pub readonly pages: Pages,
  pub readonly threshold: Threshold? = none,
  policy: Policy,
  started: Seconds,
  window: Window,
  period_faults: Size = 0,  // since the last scan
  faults: Size = 0,
  worst_window: Size = 0,
  slots: Slots?,                // if there's a budget
  slow_page_seconds: i128 = 0,  // up to accounted_until
  accounted_until: Seconds,
  pub readonly latest_use: ProofOnly<Seconds>,  // of all those that it has been told of
}
  claim @window.length == @policy.window / @policy.period
  claim @faults == total_faults(@window.history)
  claim @worst_window == worst_faults(@window.history, @window.length)
  claim every method { @policy == old @policy and @started == old @started }

  // The slots are those of its budget, from the one that it started in, and they miss no fault.
  claim @slots?.budget == @policy.budget
  claim if @slots is some(slots) {
    slots.first == @started / slots.budget.slot and slots.total() == @faults + @period_faults
  }

  claim every method except [touch, touch_together] { identical(@slots, old @slots) }

  // A use can't get in without its time being noted in `latest_use`.
  claim every method except [touch, touch_together, scan] {
    identical(@pages, old @pages) and @latest_use == old @latest_use
  }

  // Nor can the memory saved change in any other way.
  claim every method except [touch, touch_together, scan] {
    every time: Seconds { @saved_by(time) == (old self).saved_by(time) }
  }

// The page-seconds that it will have saved by `time`, if no page changes its tier until then. That
// grows by one for each slow page each second, so it only has to be kept right as pages move.
spec fn Container.saved_by(self, time: Seconds) -> Int {
  @slow_page_seconds + @pages.slow * (time - @accounted_until)
}

// How a container did over its whole life.
pub data Summary {
  name: Text,
  pages: PageCount,
  lifetime: Seconds,
  threshold: Threshold?,  // at the end
  slow_pages: Size,       // at the end
  slow_page_seconds: i128,
  faults: Size,
  worst_window: Size,    // the most faults in any one window
  slots: Tally? = none,  // if there's a budget
} where 0 <= slow_page_seconds <= i128(pages) * lifetime

pub fn Summary.page_seconds(self) -> i128 { i128(@pages) * @lifetime }

pub fn Container.new(name: Str, total: PageCount, now: Seconds, policy: Policy) -> Container {
  claim result.policy == policy and result.started == now and result.latest_use == now
  claim result.pages.total == total and result.pages.slow == 0 and result.window.history.is_empty()
  claim result.saved_by(now) == 0 and result.faults + result.period_faults == 0
  claim result.threshold is none and every page in result.pages.each() { page == just_used() }
  claim every age in 1..=max_age { result.pages.reuses[age] == 0 }

  Container {
    name,
    pages: Pages.new(total),
    policy,
    started: now,
    window: Window.new(policy.periods_per_window()),
    slots: policy.budget.map(budget => Slots.new(budget, now)),
    accounted_until: now,
    latest_use: proof_only(now),
  }
}

pub fn Container.touch(edit self, now: Seconds, ranges: [Range]) {
  require every range in ranges { range.last < @pages.total }
  claim @latest_use == max(old @latest_use, now)
  claim @follows_uses(old self) and @saved_by(now) == (old self).saved_by(now)
  claim every i, page in @pages.each() {
    page == if ranges.any(range => range.has(i)) { just_used() } else { (old @pages).each()[i] }
  }

  claim @has_slotted(old self, [Suffered { time: now, faults: old @pages.slow - @pages.slow }])

  @latest_use = proof_only(max(@latest_use, now))
  @account_until(now)
  var faults: Size = 0
  for range in ranges { faults += @pages.touch(range) }
  @period_faults += faults
  if edit @slots is some(slots) { slots.add(now, faults) }
}

// Applies touches that are all from the current period, in order of time.
pub fn Container.touch_together(edit self, touches: [Touch], edit sieve: Sieve) {
  claim @latest_use == latest_time(old @latest_use, touches)
  claim @follows_uses(old self) and uses_just_named(touches, old @pages, @pages)

  // Like `touch`, it never returns if a page is missing. That's left to what Pages requires, since
  // a `require` here would read every page's number once more.
  claim name_only_below(touches, @pages.total)

  // A page stops counting as saved at the time of the first touch that names it.
  spec time = touches.last()?.time else 0
  claim @saved_by(time)
    == (old self).saved_by(time) - lost_by(time, touches, touches.size, old @pages)

  // Its fault goes to the slots with that same time.
  claim @has_slotted(old self, suffered(touches, touches.size, old @pages))

  end = touches.last()?.time else return
  @latest_use = proof_only(latest_time(@latest_use, touches))

  // This counts the slow pages as saved until the end, so each fault takes back the rest of that.
  @account_until(end)
  each_touch = sieve.apply(edit @pages, touches)
  for i, faults in each_touch {
    invariant @period_faults == old @period_faults + each_touch[..i].sum()

    // The faults of the touches so far have been taken back.
    invariant @slow_page_seconds == (old self).saved_by(end) - lost_by(end, touches, i, old @pages)

    // They've gone to the slots too, each with its own touch's time.
    invariant @has_slotted(old self, suffered(touches, i, old @pages))

    @period_faults += faults
    if edit @slots is some(slots) { slots.add(touches[i].time, faults) }
    @slow_page_seconds -= i128(faults) * (end - touches[i].time)
  }
}

// The page-seconds up to `time` that the faults of the first `count` touches have cost.
spec fn lost_by(time: Seconds, touches: [Touch], count: Int, pages: Pages) -> Int {
  decreases max(count, 0)

  touch = touches.get(count - 1) else return 0
  lost_by(time, touches, count - 1, pages)
    + faults_of(touches, count - 1, pages) * (time - touch.time)
}

// The times and faults of the first `count` touches.
spec fn suffered(touches: [Touch], count: Int, pages: Pages) -> List<Suffered> {
  decreases max(count, 0)

  touch = touches.get(count - 1) else return []
  suffered(touches, count - 1, pages)
    + [Suffered { time: touch.time, faults: faults_of(touches, count - 1, pages) }]
}

// True if the slots, where there are any, have been given just these touches since `before`.
spec fn Container.has_slotted(self, before: Container, added: [Suffered]) -> Bool {
  if before.slots is some(was) {
    @slots is some(slots) and slots.history == was.history + added
  }
}

// Between scans, each page that leaves slow memory is one fault, and nothing else is. No page goes
// there, the period's histogram misses no use, and the window and the threshold stay as they are.
spec fn Container.follows_uses(self, before: Container) -> Bool {
  @period_faults - before.period_faults == before.pages.slow - @pages.slow
    and @pages.is_only_used(before.pages)
    and @pages.records_uses(before.pages)
    and @faults == before.faults
    and @window.history == before.window.history
    and @threshold == before.threshold
}

pub spec fn latest_time(earlier: Seconds, touches: [Touch]) -> Seconds {
  decreases touches.size
  claim result >= earlier and every touch in touches { touch.time <= result }
  claim result == earlier or any touch in touches { touch.time == result }

  last = touches.last() else return earlier
  max(latest_time(earlier, touches[..touches.size - 1]), last.time)
}

// Ends a period, picks the threshold, and moves the pages that have reached it. Returns how many it
// moved.
pub fn Container.scan(edit self, now: Seconds) -> Size {
  // Decisions never use future accesses: it knows of no use at this time or later.
  proved require @latest_use < now
  claim @latest_use == old @latest_use
  claim @faults + @period_faults == old @faults + old @period_faults
  claim @saved_by(now) == (old self).saved_by(now)

  // The threshold is the lowest that the window's histogram allows.
  claim if @threshold is some(chosen) {
    faults_under(@window.reuses, chosen) <= @policy.fault_limit
      and every lower in 1..chosen { faults_under(@window.reuses, lower) > @policy.fault_limit }
  }

  // A container that has run for a whole window only goes without one if none would do.
  claim if @threshold is none and now - @started >= @policy.window {
    every age in 1..=max_age { faults_under(@window.reuses, age) > @policy.fault_limit }
  }

  // That's judged on the window's own periods, and the one that has just ended is the last of them.
  claim @window.history
    == old @window.history + [Ended { reuses: old @pages.reuses, faults: old @period_faults }]
  claim every age in 1..=max_age {
    faults_under(@window.reuses, age) == @window.faults_under(age)
  }

  // Exactly the pages that have reached the threshold move.
  claim @pages.total == old @pages.total and @pages.slow == old @pages.slow + result
  claim every i, page in @pages.each() { page == (old @pages).each()[i].after_scan(@threshold) }
  claim result == (old @pages).each().count(page => not page.is_slow and page.reaches(@threshold))

  // No page is moved without a threshold, or on the strength of less than a whole window.
  claim if @threshold is none or now - @started < @policy.window {
    result == 0
      and @pages.slow == old @pages.slow
      and every i, was in (old @pages).each() { @pages.each()[i].is_slow == was.is_slow }
  }

  @account_until(now)
  @end_period()
  proof window.histogram_gives_faults(@window)
  has_whole_window = now - @started >= @policy.window
  @threshold = if has_whole_window {
    lowest_threshold(@window.reuses, @policy.fault_limit)
  } else {
    none
  }

  @pages.scan(@threshold)
}

pub fn Container.stop(edit self, now: Seconds) -> Summary {
  claim result.pages == @pages.total
    and result.slow_pages == @pages.each().count(page => page.is_slow)
  claim result.faults == old @faults + old @period_faults
  claim result.slow_page_seconds == (old self).saved_by(now)
  claim result.lifetime == now - @started and result.threshold == old @threshold

  // The worst window is taken over all its periods, and the unfinished one is the last of them.
  claim @window.history
    == old @window.history + [Ended { reuses: old @pages.reuses, faults: old @period_faults }]
  claim result.worst_window == worst_faults(@window.history, @policy.window / @policy.period)
  claim result.worst_window <= result.faults
  claim if @slots is some(slots) {
    result.slots is some(tally)
      and slots.is_tallied_by(tally, now)
      and slots.total() == result.faults
  }

  @account_until(now)
  @end_period()  // The faults since the last scan count too.
  Summary {
    name: @name,
    pages: @pages.total,
    lifetime: now - @started,
    threshold: @threshold,
    slow_pages: @pages.slow,
    slow_page_seconds: @slow_page_seconds,
    faults: @faults,
    worst_window: @worst_window,
    slots: @slots.map(slots => slots.tally(now)),
  }
}

fn Container.end_period(edit self) {
  @window.add(@pages.reuses, @period_faults)
  @worst_window = max(@worst_window, @window.faults)
  @faults += @period_faults
  @period_faults = 0
}

// This has to be called before the number of slow pages changes.
fn Container.account_until(edit self, now: Seconds) {
  require now >= @accounted_until

  @slow_page_seconds += i128(@pages.slow) * (now - @accounted_until)
  @accounted_until = now
}
