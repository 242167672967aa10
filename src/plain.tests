// The plain version of a replay, which takes one line at a time and scans every container in turn,
// and tests that compare the real one with it, on traces that are damaged too.
import random
import ./container { Container, Summary }
import ./damage { Problem }
import ./driver { drive_to_damage }
import ./events { Malformed }
import ./pages { Range }
import ./policy { Budget, Plan, Policies, Policy, Prefix, Seconds }

// The decisions and the containers up to the end or the damage. A refused trace gets no report, but
// its summaries show whether anything past the damage was replayed.
type Results { decisions: List<Text> = [], summaries: List<Summary> = [], refusal: Text? = none }

type Plain {
  policy: Policy,
  now: Seconds = 0,
  running: List<(Size, Container)> = [],
  stopped: List<(Size, Summary)> = [],
  decisions: List<Text> = [],
}

fn Plain.advance_to(edit self, time: Seconds) {
  if time < @now { fail Problem.time_goes_back(@now) }
  first = if @running.is_empty() { time / @policy.period } else { @now / @policy.period }
  for scan in first + 1..=time / @policy.period {
    for edit running in @running {
      edit it = running.1
      (previous, at) = (it.threshold, scan * @policy.period)
      moved = it.scan(at)
      if moved == 0 and it.threshold == previous { continue }
      threshold = Int(it.threshold else -1)
      @decisions.push("{at} {it.name} {threshold} {moved} {it.pages.fast()} {it.pages.slow}")
    }
  }

  @now = time
}

fn Plain.add_line(edit self, number: Size, line: [u8]) {
  event = events.parse(line) else return
  @advance_to(event.time)
  found = @running.find_where(((_, it)) => it.name.bytes == event.name)
  if event.action is :start(total) {
    name = event.name.utf8() else fail Problem.bad_name
    if name.chars.any(char => char.is_unsafe_to_print()) { fail Problem.bad_name }
    if found is not none { fail Problem.already_running(name) }
    return @running.push((number, Container.new(name, total, @now, @policy)))
  }

  var ranges = List<Range>()
  if event.action is :touch(page_list) { events.parse_ranges(page_list, edit ranges) }
  place = found else fail Problem.not_running(event.name.utf8_lossy())
  if event.action is :stop { return @stop(place) }

  total = @running[place].1.pages.total
  for range in ranges {
    if range.last >= total { fail Problem.no_such_page(range.last, total) }
  }

  @running[place].1.touch(@now, ranges)
}

fn Plain.stop(edit self, place: Size) {
  var running = @running.remove(place)
  @stopped.push((running.0, running.1.stop(@now)))
}

fn plainly(text: [u8], policy: Policy) -> Results {
  var plain = Plain { policy }, refusal: Text? = none
  for i, line in text.split_inclusive('\n') {
    plain.add_line(i, line.strip_suffix("\r\n") else line.strip_suffix("\n") else line) catch e {
      message = match e {
        Malformed(reason) => "{reason.message}"
        Problem(problem) => problem.message()
      }

      refusal = "{i + 1}: {message}"
      break
    }
  }

  while not plain.running.is_empty() { plain.stop(0) }
  summaries = plain.stopped.sorted_by(((number, _)) => number).map(((_, summary)) => summary)
  Results { decisions: plain.decisions, summaries, refusal }
}

// What the real replay gives for each policy. The seed chooses where the pieces and batches end.
// Only a single policy has its decisions listed.
fn in_batches(text: [u8], policies: Policies, seed: Int, only: Prefix? = none) -> List<Results> {
  var rng = random.new(seed)
  lines_in_piece = 1 + rng.below(1 << rng.below(8))
  parts = text.split_inclusive('\n').chunks(lines_in_piece).map(lines => concat(lines))
  batches = parts.chunks(1 + rng.below(4)).map(batch => copy batch)
  driven = drive_to_damage(batches, Plan { policies, lists_decisions: policies.size == 1, only })

  refusal = driven.damage.map(bad => "{bad.number}: {bad.problem.message()}")
  decisions = driven.decisions.map(((name, it)) => {
    "{it.time} {name} {Int(it.threshold else -1)} {it.moved} {it.fast} {it.slow}"
  })

  driven.outcomes.map(outcome => Results { decisions, summaries: outcome.containers, refusal })
}

fn any_pages(edit rng: random.Rng, total: Size) -> Text {
  var words = ""
  for _ in 0..=rng.below(1 << rng.below(7)) {
    first = rng.below(if rng.chance(0.1) { total } else { total.ceil_div(8) })
    words.add(if rng.chance(0.98) { " " } else { ["  ", " 00", "\t"][rng.below(3)] })
    words.add("{first}")
    if rng.chance(0.25) {
      words.add("-{min(first + rng.below(total.ceil_div(40)), total - 1)}")
    }
  }

  words
}

fn any_trace(edit rng: random.Rng) -> List<u8> {
  var text = "", sizes = Map<Text, Size>(), time = rng.below(2) * 1_798_761_600
  ending = if rng.chance(0.2) { "\r\n" } else { "\n" }
  for _ in 0..80 {
    time += rng.below(2) * rng.below(4)
    name = ["a", "web-1", "a-much-longer-name-7"][rng.below(3)]
    if rng.chance(0.03) {
      text.add(["", "# 1 touch a 2", " "][rng.below(3)])
    } else if sizes.get(name) is some(total) {
      if rng.chance(0.04) {
        _ = sizes.swap_remove(name)
        text.add("{time} stop {name}")
      } else {
        text.add("{time} touch {name}{any_pages(edit rng, total)}")
      }
    } else {
      sizes[name] = 1 + rng.below(1 << rng.below(19))
      text.add("{time} start {name} {sizes.get(name) else 0}")
    }

    text.add(ending)
  }

  text.into_bytes()
}

fn any_policy(edit rng: random.Rng) -> Policy {
  period = 1 + rng.below(12)
  Policy { period, window: period * (1 + rng.below(3)), fault_limit: rng.below(1 << rng.below(14)) }
}

test "a replay in batches agrees with the plain one" (seed: u32) {
  var rng = random.new(seed)
  (text, policy) = (any_trace(edit rng), any_policy(edit rng))
  expected = plainly(text, policy)
  expect expected.refusal is none
  expect in_batches(text, [policy], seed)[0] == expected
}

test "each of several policies gets what it would alone, with a budget or without" (seed: u32) {
  var rng = random.new(seed), text = any_trace(edit rng)
  if rng.chance(0.3) { text[rng.below(text.size)] = '#' }
  budget = Budget { faults: rng.below(100), slot: 1 + rng.below(30), tolerance: 0 }
  policies = List.filled_by(2 + rng.below(4), _ => Policy { ..any_policy(edit rng), budget })
  results = in_batches(text, policies, seed)
  expect results.size == policies.size
  for i, policy in policies {
    alone = plainly(text, policy)
    expect results[i] == Results { ..alone, decisions: [] }

    summaries = alone.summaries.map(summary => Summary { ..summary, slots: none })
    expect plainly(text, Policy { ..policy, budget: none }) == Results { ..alone, summaries }
  }
}

test "a damaged trace is refused at the same line, and nothing past it is replayed" (seed: u32) {
  var rng = random.new(seed), text = any_trace(edit rng)
  policy = any_policy(edit rng)
  for _ in 0..=rng.below(3) {
    // Half of the damage is to the start of a line. None makes a time far later, which the plain
    // version would take too long to reach.
    var at = rng.below(text.size)
    start = (text[..at].find_last('\n') else -1) + 1
    if rng.chance(0.5) { at = min(start + rng.below(24), text.size - 1) }
    is_in_time = at < start + 12 or text[at] == '\n'
    bytes = if is_in_time { "- \r\n#x\u{1b}" } else { "0199--  \r\n#x/:" }
    text[at] = bytes[rng.below(bytes.size)]
  }

  expect in_batches(text, [policy], seed)[0] == plainly(text, policy)
}

// What's left once the other containers' decisions and summaries are struck out.
fn Results.of_chosen(self, only: Str) -> Results {
  Results {
    ..self,
    decisions: @decisions.filter(line => line.words().list()[1].starts_with(only)),
    summaries: @summaries.filter(summary => summary.name.starts_with(only)),
  }
}

test "the chosen containers get what they do among all, and any damage is refused" (seed: u32) {
  var rng = random.new(seed), text = any_trace(edit rng)
  if rng.chance(0.5) { text[rng.below(text.size)] = '#' }
  only = ["a", "a-", "web-1", "web-12", "eb", "A"][rng.below(6)]
  budget = Budget { faults: rng.below(100), slot: 1 + rng.below(30), tolerance: 0 }
  policies = List.filled_by(1 + rng.below(3), _ => Policy { ..any_policy(edit rng), budget })
  results = in_batches(text, policies, seed, only)
  for i, policy in policies {
    expected = plainly(text, policy).of_chosen(only)
    expect results[i]
      == if policies.size == 1 { expected } else { Results { ..expected, decisions: [] } }
  }
}

test "each kind of damage is refused in a container that isn't chosen" {
  damaged = each(
    "5 touch b 0 4",
    "5 start b 1",
    "5 touch c 0",
    "5 stop c",
    "5 start d 0",
    "5 start d\u{1b} 1",
    "5 touch b x",
    "3 stop b",
  )

  text =
    "0 start a 4\n0 start b 9\n1 start c 1\n2 stop b\n3 start b 4\n4 stop c\n{damaged}\n9 stop a\n"
  policy = Policy { period: 1, window: 1, fault_limit: 0 }
  results = in_batches(text + padding, [policy], seed: each(0..8), only: "a")[0]
  expect results.refusal is some(refusal) and refusal.starts_with("7: ")
  expect results == plainly(text + padding, policy).of_chosen("a")
}

test "a container of more than 2^32 pages, with and without damage after it" {
  set_time_limit(120s)
  text = """
    0 start a 4
    0 start b 4
    3 touch a 1
    4 stop a
    4 start a {(1 << 32) + 1}
    5 touch b 2
    7 touch a 1 {1 << 32}
    {each("9 stop b", "9 stop c")}

    """

  policy = Policy { period: 1, window: 1, fault_limit: 0 }
  expect in_batches(text, [policy], seed: each(0..4))[0] == plainly(text, policy)
}

// Lines near the end of a piece aren't packed, so this follows those that have to be.
const padding = "# {"-".repeat(80)}\n"

test "touches that are waiting aren't lost at a start that's refused" {
  set_time_limit(120s)
  text = """
    0 start a 4
    3 touch a 1 {each(2, 4)}
    3 start a {(1 << 32) + 1}
    {padding}
    """

  policy = Policy { period: 1, window: 1, fault_limit: 0 }
  expect in_batches(text, [policy], seed: each(0..8))[0] == plainly(text, policy)
}

test "of two damaged lines in the same second, the first is refused" {
  damaged = ["5 touch a 4 0", "5 touch b 0 4", "5 start a 1", "5 stop c", "5 touch b x", "4 stop a"]
  (first, second) = (damaged[each(0..5)], damaged[each(0..6)])
  text = "0 start a 4\n0 start b 4\n{first}\n{second}\n{padding}"
  policy = Policy { period: 1, window: 1, fault_limit: 0 }
  results = in_batches(text, [policy], seed: each(0..8))[0]
  expect results.refusal is some(refusal) and refusal.starts_with("3: ")
  expect results == plainly(text, policy)
}

test "one line that doesn't fit the others is refused, wherever it is" (seed: u32) {
  var rng = random.new(seed)
  (trace, policy) = (any_trace(edit rng), any_policy(edit rng))
  lines = trace.split_inclusive('\n').list()
  at = rng.below(lines.size)
  event = events.parse(lines[at].trim_end()) else return
  (time, name) = (event.time, event.name.utf8_lossy())
  misfit = each(
    "{time} touch {name} 0 {1 << 18} 0",
    "{time} touch {name} 0-{1 << 18}",
    "{time} touch {name} 0 1-0",
    "{time} touch other 0",
    "{time - 1} touch {name} 0",
  )

  text = concat([concat(lines[..=at]), "{misfit}\n", concat(lines[at + 1..])])
  results = in_batches(text, [policy], seed)[0]
  expect results.refusal is some(refusal) and refusal.starts_with("{at + 2}: ")
  expect results == plainly(text, policy)
}
