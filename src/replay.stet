// Replays a trace a batch of pieces at a time, with the containers shared among the cores.
//
// The results are those of taking the lines one by one. A batch is checked before it's replayed, so
// no container that comes after a damaged line can use up the memory before that line is refused.
//
// It can replay under several policies at once. They share the parsed lines and the check for
// damage, and nothing else: each has its own track for each name.
//
// It can also replay just some of the names. The others' lines still move the clock and are checked
// for damage, but they have no tracks.
import parallel
import ./container { Summary }
import ./damage { BadLine }
import ./misfits
import ./names { Names }
import ./pages { PageCount }
import ./pieces { Piece }
import ./policy { Policy, Seconds }
import ./tracks { Decision, Sound, Stopped, Track }

pub type Policies = List<Policy> where it.size > 0

pub type Replay {
  policies: Policies,
  lists_decisions: Bool,
  only: Text,  // what the names that are replayed begin with
  first_time: Seconds? = none,
  now: Seconds = 0,
  line_count: Size = 0,
  pub readonly names: Names = Names.new(),  // of the running containers
  totals: List<PageCount?> = [],            // for each of those names, its container's size
  tracks: List<List<Track>> = [],           // for each name, one for each policy if it's chosen
  stopped: List<List<Stopped>>,             // for each policy
}
  // It only ever holds containers that were chosen.
  claim every list in @tracks {
    every track in list { track.has_only(@only.bytes) }
  }
  claim every list in @stopped {
    every each in list { each.summary.name.bytes.starts_with(@only.bytes) }
  }
  claim every method { @only == old @only }

// The containers are in the order in which they started.
pub data Outcome { policy: Policy, duration: Seconds, containers: List<Summary> }

// The page-seconds that were slow, out of all those that were held.
pub fn Outcome.saved(self) -> i128 { @containers.sum(summary => summary.slow_page_seconds) }
pub fn Outcome.held(self) -> i128 { @containers.sum(summary => summary.page_seconds()) }

pub fn Outcome.faults(self) -> Int { @containers.sum(summary => summary.faults) }

pub fn Replay.new(policies: Policies, lists_decisions: Bool, only: Str = "") -> Replay {
  // Decisions don't say whose they are, and are listed as if each name had one track.
  require policies.size == 1 or not lists_decisions
  claim result.only == only

  Replay { policies, lists_decisions, only, stopped: List.filled(policies.size, []) }
}

// Replays the next pieces, which must have been parsed with `names` as it is now. If it lists
// decisions, it passes `decided` each that falls due and its container's name, in order of time and
// then of the containers' starts.
pub fn Replay.add<E>(edit self, take pieces: List<Piece>, decided: fn(Str, Decision) fails E) {
  lines_before = @line_count
  unreadable = @admit(edit pieces)
  while @totals.size < @names.size() {
    @totals.push(none)
    @tracks.push([])
  }

  // The pieces now end before any damage that `admit` found, so a misfit comes first.
  damage = @check(pieces, lines_before) else unreadable
  if damage is some(bad) { @now = bad.time }

  end_line = damage?.number else @line_count + 1
  (names, sound) = (@names, Sound { batch: pieces, lines_before, end_line, end: @now })
  (policies, lists_decisions, only) = (@policies, @lists_decisions, @only)
  @tracks.parallel_each((number, edit tracks) => {
    name = names.at(number)
    if name.starts_with(only) {
      if tracks.is_empty() {
        tracks = policies.map(policy => Track.new(policy, lists_decisions))
      }

      tracks.parallel_each((_, edit track) => track.replay(name, number, sound))
    }
  })

  @list_decisions(decided)
  if damage is some(bad) { fail bad }
  @drop_stopped()
}

// Joins the pieces on to the trace. If one is damaged, or begins before the last one ended, it
// drops all that follows and returns that line.
fn Replay.admit(edit self, edit pieces: List<Piece>) -> BadLine? {
  for i in 0..pieces.size {
    before = @line_count
    @line_count += pieces[i].line_count
    if pieces[i].first_event is some((number, time)) {
      if time < @now {
        pieces.truncate(i)
        return BadLine { number: before + number, time: @now, problem: :time_goes_back(@now) }
      }

      @first_time = @first_time else time
      @now = pieces[i].last_time
    }

    pieces[i].add_names(edit @names)
    if pieces[i].damage is some(bad) {
      line = BadLine { number: before + bad.number, time: @now, problem: bad.problem }
      pieces.truncate(i + 1)
      return line
    }
  }

  none
}

// Brings `totals` up to date with the pieces, and returns their first line that doesn't fit.
fn Replay.check(edit self, pieces: [Piece], lines_before: Size) -> BadLine? {
  results = parallel.filled_by(@names.size(), number => {
    misfits.check(@names.at(number), number, @totals[number], pieces, lines_before)
  })

  var found = List<BadLine>()
  for number, checked in results {
    match checked {
      :fits(total) => @totals[number] = total
      :misfit(bad) => found.push(bad)
    }
  }

  found.min_by(bad => bad.number)
}

fn Replay.list_decisions<E>(edit self, decided: fn(Str, Decision) fails E) {
  var due = List<(Seconds, Size, Size, Decision)>()
  for number, edit tracks in @tracks {
    for edit track in tracks {
      for each in track.decisions {
        due.push((each.decision.time, each.order, number, each.decision))
      }

      track.decisions.clear()
    }
  }

  due.sort_by(((time, order, _, _)) => (time, order))
  for (_, _, number, decision) in due {
    decided(@names.at(number).utf8() else panic("a container's name was checked"), decision)
  }
}

fn Replay.drop_stopped(edit self) {
  for number in reverse 0..@names.size() {
    for i, edit track in @tracks[number] {
      if not track.stopped.is_empty() { @stopped[i].append(track.stopped.take()) }
    }

    if @totals[number] is none {
      @tracks.swap_remove(number)
      @totals.swap_remove(number)
      @names.swap_remove(number)
    }
  }
}

// Stops the containers that are still running, at the time of the last event. Returns an outcome
// for each policy.
pub fn Replay.finish(take self) -> List<Outcome> {
  // No other container is there to count in any total or slot.
  claim every outcome in result {
    every summary in outcome.containers { summary.name.bytes.starts_with((old @only).bytes) }
  }

  for edit tracks in @tracks {
    for edit track in tracks { track.stop(@now) }
  }

  for edit total in @totals { total = none }
  @drop_stopped()

  duration = @now - (@first_time else @now)
  var outcomes = List<Outcome>()
  for i, policy in @policies {
    var stopped = @stopped[i].take()
    stopped.sort_by_int(each => each.order)
    outcomes.push(Outcome { policy, duration, containers: stopped.map(each => each.summary) })
  }

  outcomes
}
