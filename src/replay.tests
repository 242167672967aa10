import random
import sim
import tasks
import ./damage { Problem }
import ./driver { Batch, drive, one_piece }
import ./policy { Policies, Prefix }

const strict = Policy { period: 10, window: 20, fault_limit: 0 }

fn replay(lines: [Str]) -> Outcome { replay_text(lines.map(line => "{line}\n").join("")) }

fn replay_text(text: [u8], only: Prefix? = none) -> Outcome {
  plan = Plan { policies: [strict], only }
  drive([one_piece(text)], plan).outcomes[0] catch bad { fail bad.problem }
}

expect replay(["", "# nothing"]) == Outcome { policy: strict, duration: 0, containers: [] }

test "a scan comes before a use at the same time" {
  expect replay(["0 start a 2", "19 touch a 0", "21 stop a"]).containers[0].faults == 0
  expect replay(["0 start a 2", "20 touch a 0", "21 stop a"]).containers[0].faults == 1
}

test "a name that's started again is a new container" {
  outcome = replay(["100 start a 2", "100 start b 3", "130 stop a", "135 start a 4", "140 stop b"])
  expect outcome.duration == 40
  expect outcome.containers.map(
    each => "{each.name} {each.pages} {each.lifetime} {each.slow_pages}"
  ) == ["a 2 30 2", "b 3 40 3", "a 4 5 0"]
}

test "a line that doesn't fit the ones before it is refused" {
  expect replay(["5 start a 2", "4 stop a"]) fails Problem.time_goes_back(5)
  expect replay(["0 start a 2", "1 start a 2"]) fails Problem.already_running("a")
  expect replay(["0 touch a 0"]) fails Problem.not_running("a")
  expect replay(["0 start a 2", "1 stop a", "1 stop a"]) fails Problem.not_running("a")
  expect replay(["0 start a 2", "1 touch a 0 1-2"]) fails Problem.no_such_page(2, 2)
  expect replay(["0 start a\u{1b}b 2"]) fails Problem.bad_name
  expect replay_text(concat(["0 start ", [u8(0xff)], " 2"])) fails Problem.bad_name
}

test "damage is refused before later containers can use up the memory between them" {
  text = "0 stop b\n" + List.filled_by(50, i => "0 start c{i} {1 << 32}\n").join("")
  limits = tasks.Limits { memory: 64 << 20 }
  expect tasks.isolated(limits: limits, () => replay_text(text)) fails Problem.not_running("b")
}

test "a start of any size is refused at its line, or replayed in 64 MiB" {
  pages = (i128(1) << each(0..70)) + each(-1, 0, 1)
  text = "# x\n0 start a {pages}\n30 touch a 0-{pages - 1}\n"
  refused_at = tasks.isolated(limits: tasks.Limits { memory: 64 << 20 }, () => {
    driven = drive([one_piece(text)], Plan { policies: [strict] }) catch bad { return bad.number }
    expect driven.outcomes[0].containers[0].faults == pages
    0
  })

  expect refused_at == if 1 <= pages <= 1 << 33 { 0 } else { 2 }
}

test "the largest times, with the longest silence between them" {
  end = 1 << 56
  [summary] = replay(["0 start a 1000", "{end - 10} touch a 0", "{end} stop a"]).containers
    else panic("there's one container")

  expect summary.slow_page_seconds == i128(1000) * (end - 20) - 10
  expect summary.faults == 1 and summary.threshold is none
}

test "the clock is the whole trace's, whichever containers are chosen" {
  outcome = replay_text("5 start b 1\n20 start a 2\n90 stop b\n", only: "a")
  expect outcome.duration == 85
  expect outcome.containers.map(each => "{each.name} {each.lifetime} {each.slow_pages}")
    == ["a 70 2"]
}

// Any one of the others would take about 40 MB.
test "containers that aren't chosen take no memory for their pages" {
  others = List.filled_by(50, i => "0 start c{i} {1 << 33}\n0 touch c{i} 0-{1 << 32}\n").join("")
  outcome = tasks.isolated(limits: tasks.Limits { memory: 8 << 20 }, () => {
    replay_text("0 start a 2\n{others}30 stop c0\n", only: "a")
  })

  expect outcome == replay(["0 start a 2", "30 stop a"])
}

fn settings(count: Size) -> Policies {
  List.filled_by(count, fault_limit => Policy { ..strict, fault_limit })
}

// Replays the containers that begin with a, unless that takes more than `memory` bytes.
fn replay_within(memory: Size, batches: [Batch], policies: Policies) -> List<Outcome> {
  plan = Plan { policies, only: "a" }
  tasks.isolated(limits: tasks.Limits { memory }, () => drive(batches, plan).outcomes)
}

test "stopped jobs that aren't chosen take no more memory with 32 settings than with one" {
  jobs = List.filled_by(5000, i => "{i} start job{i} 1\n{i} stop job{i}\n").join("")
  batch = one_piece("0 start a 2\n0 stop a\n{jobs}")
  outcomes = replay_within(4 << 20, [batch], settings(each(1, 32)))
  expect outcomes.all(outcome => outcome.containers.map(each => each.name) == ["a"])
}

// The lowest limit that the replay fits in, to within a fifth.
fn memory_needed(batches: [Batch], policies: Policies) -> Size {
  var memory: Size = 64 << 10
  loop {
    _ = replay_within(memory, batches, policies) catch tasks.StopReport(report) {
      expect report.reason is :memory
      memory += memory / 5
      continue
    }

    return memory
  }
}

test "other containers cost the same with any number of settings, however they come and go" (
  seed: u32,
) {
  sim.allow_panics(100)  // for the limits that are too low
  var rng = random.new(seed), lines = List<Text>()
  (lifetime, stopping) = (rng.below(1 << rng.below(11)), [0.5, 1.0][rng.below(2)])
  for time in 0..1000 {
    lines.push("{time} start job{time} {1 + rng.below(1 << 33)}\n{time} touch job{time} 0\n")
    if time >= lifetime and rng.chance(stopping) {
      lines.push("{time} stop job{time - lifetime}\n")
    }
  }

  batches = lines.chunks(100 << rng.below(6)).map(batch => one_piece(batch.join("")))
  with_one = memory_needed(batches, settings(1))
  count = 2 + rng.below(31)
  expect replay_within(with_one + (32 << 10), batches, settings(count)).size == count
}
