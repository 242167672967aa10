// A slow model of the spec, and tests that compare whole replays with it. The model has no ages,
// histograms or bit masks. It remembers when each page was used, and steps a second at a time.
import random
import ./driver { drive }
import ./policy { Budget, Percent, Plan, Policy, Prefix }
import ./runs { zone_size }
import ./scores { Score }
import ./slots { Tally }

// A touch has the first and last page of each of its ranges.
type Action = start(pages: Int) | touch(List<(Int, Int)>) | stop
type Event { time: Int, name: Text, action: Action }

// What a replay produces, as lines that are easy to compare.
type Results {
  decisions: List<(Int, Text)> = [],
  summaries: List<Text> = [],
  slots: List<Tally> = [],
  may_be_over: i128 = 0,
}

// `idle` is how long the page had been idle at the latest scan before this use.
type Use { time: Int, idle: Int }

type Model {
  name: Text,
  started: Int,
  last_used: List<Int>,
  is_slow: List<Bool>,
  stopped: Int? = none,
  threshold: Int? = none,
  uses: List<Use> = [],
  fault_times: List<Int> = [],
  slow_page_seconds: Int = 0,
}

fn Model.touch(edit self, now: Int, page: Int, policy: Policy) {
  @uses.push(Use { time: now, idle: now - now % policy.period - @last_used[page] })
  if @is_slow[page] { @fault_times.push(now) }
  @is_slow[page] = false
  @last_used[page] = now
}

fn Model.choose(self, now: Int, policy: Policy) -> Int? {
  if now - @started < policy.window { return none }
  recent = @uses.filter(use => use.time >= now - policy.window)
  for periods in 1..=255 {
    faults = recent.count(use => use.idle > periods * policy.period)
    if faults <= policy.fault_limit { return periods }
  }

  none
}

fn Model.scan(edit self, now: Int, policy: Policy) -> Text? {
  previous = replace(edit @threshold, @choose(now, policy))
  var moved = 0
  if @threshold is some(periods) {
    for page, time in @last_used {
      if now - time > periods * policy.period and not @is_slow[page] {
        @is_slow[page] = true
        moved += 1
      }
    }
  }

  if moved == 0 and @threshold == previous { return none }
  fast = @is_slow.count(is_slow => not is_slow)
  "{@name} {@threshold else -1} {moved} {fast} {@is_slow.count(is_slow => is_slow)}"
}

fn Model.summary(self, end: Int, policy: Policy) -> Text {
  var worst = 0
  for from in Set.of(@fault_times.map(time => time - time % policy.period)) {
    worst = max(worst, @fault_times.count(other => from <= other < from + policy.window))
  }

  "{@name} {@is_slow.size} {(@stopped else end) - @started} {@threshold else -1} "
    + "{@is_slow.count(is_slow => is_slow)} {@slow_page_seconds} {@fault_times.size} {worst}"
}

// Visits each slot from the one in which it starts to the one in which it stops.
fn Model.slots(self, end: Int, budget: Budget) -> Tally {
  var faults = List<Int>(), from = @started - @started % budget.slot
  while from <= (@stopped else end) {
    faults.push(@fault_times.count(time => from <= time < from + budget.slot))
    from += budget.slot
  }

  over = faults.count(count => count > budget.faults)
  Tally { count: faults.size, over, worst: faults.max() else panic("it has a slot") }
}

fn modeled(events: [Event], policy: Policy, only: Prefix? = none) -> Results {
  var results = Results {}, models = List<Model>(), now = events.first()?.time else 0
  for event in events {
    while now < event.time {
      now += 1
      for edit model in models {
        if model.stopped is not none { continue }
        model.slow_page_seconds += model.is_slow.count(is_slow => is_slow)
        if now % policy.period == 0 and model.scan(now, policy) is some(line) {
          results.decisions.push((now, line))
        }
      }
    }

    // Another container's line is passed over, though the clock has come this far.
    if only is some(text) and not event.name.starts_with(text) { continue }

    if event.action is :start(pages) {
      (last_used, is_slow) = (List.filled(pages, now), List.filled(pages, false))
      models.push(Model { name: event.name, started: now, last_used, is_slow })
    }

    edit model = models.last_where(each => each.name == event.name) else panic("it has started")
    match event.action {
      :start(_) => {}
      :touch(ranges) => for (first, last) in ranges {
        for page in first..=last { model.touch(now, page, policy) }
      }
      :stop => model.stopped = now
    }
  }

  results.summaries = models.map(model => model.summary(now, policy))
  if policy.budget is some(budget) {
    results.slots = models.map(model => model.slots(now, budget))
    others = models.filter(model => model.started + budget.slot <= (model.stopped else now))
    results.may_be_over =
      others.sum(model => model.slots(now, budget).count) * budget.tolerance / 100
  }

  results
}

// A page at an even place on its line is written as a range of one.
fn written(ranges: [(Int, Int)]) -> Text {
  List
    .filled_by(ranges.size, i => {
      (first, last) = ranges[i]
      if first == last and i % 2 == 1 { "{first}" } else { "{first}-{last}" }
    })
    .join(" ")
}

// What the real replay makes of the events.
fn replayed(events: [Event], policy: Policy, only: Prefix? = none) -> Results {
  lines = events.map(event => match event.action {
    :start(pages) => "{event.time} start {event.name} {pages}\n"
    :touch(ranges) => "{event.time} touch {event.name} {written(ranges)}\n"
    :stop => "{event.time} stop {event.name}\n"
  })

  batches = lines.chunks(21).map(batch => batch.chunks(8).map(piece => piece.join("").into_bytes()))
  driven = drive(batches, Plan { policies: [policy], lists_decisions: true, only })
  var results = Results {}
  results.decisions = driven.decisions.map(((name, made)) => {
    (made.time, "{name} {Int(made.threshold else -1)} {made.moved} {made.fast} {made.slow}")
  })

  outcome = driven.outcomes[0]
  if policy.budget is not none { results.may_be_over = Score.of(outcome).allowance() }

  containers = outcome.containers
  results.slots = containers.filter_map(each => each.slots)
  results.summaries = containers.map(each => {
    "{each.name} {each.pages} {each.lifetime} {Int(each.threshold else -1)} "
      + "{each.slow_pages} {each.slow_page_seconds} {each.faults} {each.worst_window}"
  })

  results
}

// Makes a valid trace, with ties in time, restarts, and `long_gaps` silences of about the 255
// periods at which ages stop growing.
fn any_trace(seed: Int, policy: Policy, long_gaps: Int) -> List<Event> {
  var rng = random.new(seed), events = List<Event>(), sizes = Map<Text, Int>()
  var time = rng.below(2) * 1_798_761_600 + rng.below(7)
  gaps_at = List.filled_by(long_gaps, _ => rng.below(60))
  for step in 0..60 {
    time += rng.below(2) * rng.below(2 * policy.period + 1)
    if gaps_at.has(step) { time += rng.between(245, 275) * policy.period }

    name = "c{rng.below(3)}"
    if sizes.get(name) is some(pages) {
      if rng.chance(0.05) {
        _ = sizes.swap_remove(name)
        events.push(Event { time, name, action: :stop })
      } else {
        first = rng.below(pages)
        last = min(first + rng.below(2) * rng.below(pages), pages - 1)
        events.push(Event { time, name, action: :touch([(first, last)]) })
      }
    } else {
      pages = if rng.chance(0.2) { rng.between(63, 70) } else { rng.between(1, 6) }
      sizes[name] = pages
      events.push(Event { time, name, action: :start(pages) })
    }
  }

  events
}

type Few = Int where 1 <= it <= 4
type Choices { period: Few, periods_per_window: Few, limit: Few }

fn Choices.policy(self) -> Policy {
  Policy { period: @period, window: @period * @periods_per_window, fault_limit: @limit - 1 }
}

test "a busy trace agrees with the model" (seed: u32, choices: Choices) {
  events = any_trace(seed, choices.policy(), long_gaps: 0)
  expect replayed(events, choices.policy()) == modeled(events, choices.policy())
}

test "a trace with long silences agrees with the model" (seed: u32, choices: Choices) {
  events = any_trace(seed, choices.policy(), long_gaps: 2)
  expect replayed(events, choices.policy()) == modeled(events, choices.policy())
}

test "one chosen name agrees with the model" (seed: u32, choices: Choices, slot: Few) {
  budget = Budget { faults: 1, slot: slot * choices.period, tolerance: 0 }
  policy = Policy { ..choices.policy(), budget }
  (events, only) = (any_trace(seed, policy, long_gaps: 1), "c{seed % 3}")
  expect replayed(events, policy, only) == modeled(events, policy, only)
}

test "decisions never use future accesses" (seed: u32, choices: Choices, cut: u8) {
  policy = choices.policy()
  events = any_trace(seed, policy, long_gaps: 0)
  now = events[cut % events.size].time

  // Another future, in which nothing at all is used from `now` on.
  var other = events.filter(event => event.time < now)
  other.push(Event { time: now + 50, name: "late", action: :start(1) })

  expect replayed(events, policy).decisions.filter(((time, _)) => time <= now)
    == replayed(other, policy).decisions.filter(((time, _)) => time <= now)
}

// Makes a line of up to 100 pages and ranges. Most crowd around one page, so that stretches there
// are split, spread and joined.
fn any_wide_touch(edit rng: random.Rng, pages: Int) -> Action {
  (center, reach) = (min(pages / 2, zone_size), 1 << rng.between(4, 10))
  :touch(List.filled_by(1 + rng.below(100), _ => {
    near = if rng.chance(0.1) { rng.below(pages) } else { center + rng.between(-reach, reach) }
    first = near.clamp(0, pages - 1)
    (first, min(first + if rng.chance(0.1) { rng.below(reach / 4) } else { 0 }, pages - 1))
  }))
}

// Adds touches of the containers, whose names are their places in `sizes`, from `time` on.
fn add_wide_touches(edit events: List<Event>, seed: Int, sizes: [Int], time: Int, policy: Policy) {
  var rng = random.new(seed), now = time
  for _ in 0..30 {
    name = rng.below(sizes.size)
    events.push(Event { time: now, name: "{name}", action: any_wide_touch(edit rng, sizes[name]) })
    now += rng.below(2) * rng.below(2 * policy.period + 1)
  }
}

fn wide_trace(seed: Int, sizes: [Int], policy: Policy) -> List<Event> {
  var events =
    List.filled_by(sizes.size, i => Event { time: 0, name: "{i}", action: :start(sizes[i]) })
  add_wide_touches(edit events, seed, sizes, 0, policy)
  events
}

// Wide lines need a higher limit than narrow ones, for the threshold to vary.
fn Choices.wide_policy(self) -> Policy { Policy { ..@policy(), fault_limit: 4.pow(@limit) - 4 } }

test "wide lines agree with the model" (seed: u32, choices: Choices, size: u8) {
  events = wide_trace(seed, [100 + 10 * Int(size), 700], choices.wide_policy())
  expect replayed(events, choices.wide_policy()) == modeled(events, choices.wide_policy())
}

test "containers of several zones agree with the model, in cells of one block and of several" {
  set_time_limit(120s)
  policy = Policy { period: 2, window: 4, fault_limit: 60 }
  events = wide_trace(each(1, 2), [each(2 * zone_size + 1, 5 * zone_size + 1)], policy)
  results = replayed(events, policy)
  expect results == modeled(events, policy)
  expect results.decisions.size > 5
}

test "each fault is in the slot of its touch" (seed: u32, choices: Choices, slot: Few, most: Few) {
  budget = Budget { faults: 3.pow(most - 1) - 1, slot: slot * choices.period, tolerance: 0 }
  is_wide = each(false, true)
  policy = Policy { ..if is_wide { choices.wide_policy() } else { choices.policy() }, budget }
  events = if is_wide { wide_trace(seed, [100, 700], policy) } else { any_trace(seed, policy, 1) }
  results = replayed(events, policy)
  expect results == modeled(events, policy)
  expect results.slots.size == results.summaries.size
}

test "the tolerance is a share of the slots of containers that aren't short" (
  seed: u32,
  choices: Choices,
  slot: Few,
  tolerance: Percent,
) {
  budget = Budget { faults: 0, slot: slot * slot * choices.period, tolerance }
  policy = Policy { ..choices.policy(), budget }
  events = any_trace(seed, policy, long_gaps: 0)
  only: Prefix? = each(none, "c0")
  expect replayed(events, policy, only) == modeled(events, policy, only)
}

// What happens from some moment on.
type Future = silence | other_pages | every_page

test "a large container's decisions are the same whatever comes next" (
  seed: u32,
  choices: Choices,
  cut: u8,
  future: Future,
) {
  (policy, sizes) = (choices.wide_policy(), [1000, 3 * zone_size, 1 << 22])
  events = wide_trace(seed, sizes, policy)

  // The futures part at the very time of a scan.
  now = events[cut % events.size].time / policy.period * policy.period
  var other = events.filter(event => event.time < now or event.action is :start(_))
  match future {
    :silence => {}
    :other_pages => add_wide_touches(edit other, Int(seed) + 1, sizes, now, policy)
    :every_page => for name, pages in sizes {
      other.push(Event { time: now, name: "{name}", action: :touch([(0, pages - 1)]) })
    }
  }

  // These keep the lines above far enough from the end of their piece to be packed.
  for late in 0..8 {
    other.push(Event { time: now + 500, name: "late-{late}", action: :start(1) })
  }

  expect replayed(events, policy).decisions.filter(((time, _)) => time <= now)
    == replayed(other, policy).decisions.filter(((time, _)) => time <= now)
}

// The replay skips the end of a long silence, and the model doesn't.
test "silences that end just as ages stop growing, or as a long window empties" {
  policy = Policy { period: 1, window: each(2, 255, 260), fault_limit: 0 }
  gap = each(254, 255, 256, 257, 260, 261, 262)
  events: List<Event> = [
    Event { time: 0, name: "a", action: :start(2) },
    Event { time: 3, name: "a", action: :touch([(0, 0)]) },
    Event { time: 3 + gap, name: "a", action: :touch([(0, 0)]) },
    Event { time: 8 + gap, name: "a", action: :stop },
  ]

  expect replayed(events, policy) == modeled(events, policy)
}
