// Replays a trace a batch of pieces at a time, with the containers shared among the cores.
//
// The results are those of taking the lines one by one. A batch is checked before it's replayed, so
// no container that comes after a damaged line can use up the memory before that line is refused.
//
// It can replay under several policies at once. They share the parsed lines and the check for
// damage, and nothing else: each has its own track for each name.
//
// It can also replay just some of the names. The others' lines still move the clock and are checked
// for damage, but they have no tracks.
import ./container { Summary }
import ./damage { BadLine }
import ./names { Names }
import ./pieces { Piece }
import ./policy { Plan, Policy, Seconds }
import ./roster { Roster }
import ./tracks { Decision, Sound }

pub type Replay {
  first_time: Seconds? = none,
  now: Seconds = 0,
  line_count: Size = 0,
  roster: Roster,
}
  claim every method { @roster.plan == old @roster.plan }

// The containers are in the order in which they started.
pub data Outcome { policy: Policy, duration: Seconds, containers: List<Summary> }

// The page-seconds that were slow, out of all those that were held.
pub fn Outcome.saved(self) -> i128 { @containers.sum(summary => summary.slow_page_seconds) }
pub fn Outcome.held(self) -> i128 { @containers.sum(summary => summary.page_seconds()) }

pub fn Outcome.faults(self) -> Int { @containers.sum(summary => summary.faults) }

pub fn Replay.new(plan: Plan) -> Replay {
  claim result.roster.plan == plan

  Replay { roster: Roster.new(plan) }
}

// The names of the running containers.
pub fn Replay.names(self) -> read Names { @roster.names }

// Replays the next pieces, which must have been parsed with `names` as they are now. If it lists
// decisions, it passes `decided` each that falls due and its container's name, in order of time and
// then of the containers' starts.
pub fn Replay.add<E>(edit self, take pieces: List<Piece>, decided: fn(Str, Decision) fails E) {
  lines_before = @line_count
  unreadable = @admit(edit pieces)
  @roster.add_names(edit pieces)

  // The pieces now end before any damage that `admit` found, so a misfit comes first.
  damage = @roster.check(pieces, lines_before) else unreadable
  if damage is some(bad) { @now = bad.time }

  end_line = damage?.number else @line_count + 1
  @roster.replay(Sound { batch: pieces, lines_before, end_line, end: @now })
  @roster.list_decisions(decided)
  if damage is some(bad) { fail bad }
  @roster.drop_stopped()
}

// Joins the pieces on to the trace. If one is damaged, or begins before the last one ended, it
// drops all that follows and returns that line.
fn Replay.admit(edit self, edit pieces: List<Piece>) -> BadLine? {
  for i in 0..pieces.size {
    before = @line_count
    @line_count += pieces[i].line_count
    if pieces[i].first_event is some((number, time)) {
      if time < @now {
        pieces.truncate(i)
        return BadLine { number: before + number, time: @now, problem: :time_goes_back(@now) }
      }

      @first_time = @first_time else time
      @now = pieces[i].last_time
    }

    if pieces[i].damage is some(bad) {
      line = BadLine { number: before + bad.number, time: @now, problem: bad.problem }
      pieces.truncate(i + 1)
      return line
    }
  }

  none
}

// Stops the containers that are still running, at the time of the last event. Returns an outcome
// for each policy.
pub fn Replay.finish(take self) -> List<Outcome> {
  // No other container is there to count in any total or slot.
  claim every outcome in result {
    every summary in outcome.containers {
      summary.name.bytes.starts_with((old @roster).plan.prefix())
    }
  }

  @roster.stop_all(@now)
  duration = @now - (@first_time else @now)
  var outcomes = List<Outcome>()
  for i, policy in copy @roster.plan.policies {
    outcomes.push(Outcome { policy, duration, containers: @roster.take_summaries(i) })
  }

  outcomes
}
