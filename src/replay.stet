// Replays a trace a batch of pieces at a time, with the containers shared among the cores.
//
// The results are those of taking the lines one by one. A container may run past another's damaged
// line, but then whatever it decided after that line is dropped.
import ./container { Summary }
import ./damage { BadLine }
import ./names { Names }
import ./pieces { Piece }
import ./policy { Policy, Seconds }
import ./tracks { Decision, Stopped, Track }

pub type Replay {
  policy: Policy,
  lists_decisions: Bool,
  first_time: Seconds? = none,
  now: Seconds = 0,
  line_count: Size = 0,
  pub readonly names: Names = Names.new(),  // of the running containers
  tracks: List<Track> = [],                 // for each of those names
  stopped: List<Stopped> = [],
}

// The containers are in the order in which they started.
pub data Outcome { duration: Seconds, containers: List<Summary> }

pub fn Replay.new(policy: Policy, lists_decisions: Bool) -> Replay {
  Replay { policy, lists_decisions }
}

// Replays the next pieces, which must have been parsed with `names` as it is now. If it lists
// decisions, it passes `decided` each that falls due and its container's name, in order of time and
// then of the containers' starts.
pub fn Replay.add<E>(edit self, take pieces: List<Piece>, decided: fn(Str, Decision) fails E) {
  lines_before = @line_count
  var damage = @admit(edit pieces)

  @tracks.grow_to(@names.size(), Track.new(@policy, @lists_decisions))
  (names, end) = (@names, @now)
  @tracks.parallel_each(
    (number, edit track) => track.replay(names.at(number), number, pieces, lines_before, end)
  )

  // Tracks that have paused go on one at a time, as long as there's no damage before them.
  loop {
    for track in @tracks {
      if track.damage is some(bad) and bad.number < (damage?.number else @line_count + 1) {
        damage = bad
      }
    }

    limit = damage?.number else @line_count + 1
    number = @tracks.find_min_by(track => track.paused_at else limit) else break
    if (@tracks[number].paused_at else limit) >= limit { break }
    @tracks[number].replay(names.at(number), number, pieces, lines_before, end)
  }

  @list_decisions(damage?.time else end, decided)
  if damage is some(bad) { fail bad }
  @drop_stopped()
}

// Joins the pieces on to the trace. If one is damaged, or begins before the last one ended, it
// drops all that follows and returns that line.
fn Replay.admit(edit self, edit pieces: List<Piece>) -> BadLine? {
  for i in 0..pieces.size {
    before = @line_count
    @line_count += pieces[i].line_count
    if pieces[i].first_event is some((number, time)) {
      if time < @now {
        pieces.truncate(i)
        return BadLine { number: before + number, time: @now, problem: :time_goes_back(@now) }
      }

      @first_time = @first_time else time
      @now = pieces[i].last_time
    }

    pieces[i].add_names(edit @names)
    if pieces[i].damage is some(bad) {
      line = BadLine { number: before + bad.number, time: @now, problem: bad.problem }
      pieces.truncate(i + 1)
      return line
    }
  }

  none
}

fn Replay.list_decisions<E>(edit self, until: Seconds, decided: fn(Str, Decision) fails E) {
  var due = List<(Seconds, Size, Size, Decision)>()
  for number, edit track in @tracks {
    for each in track.decisions {
      if each.decision.time <= until {
        due.push((each.decision.time, each.order, number, each.decision))
      }
    }

    track.decisions.clear()
  }

  due.sort_by(((time, order, _, _)) => (time, order))
  for (_, _, number, decision) in due {
    decided(@names.at(number).utf8() else panic("a container's name was checked"), decision)
  }
}

fn Replay.drop_stopped(edit self) {
  for number in reverse 0..@tracks.size {
    if not @tracks[number].stopped.is_empty() { @stopped.append(@tracks[number].stopped.take()) }
    if not @tracks[number].is_running() {
      @tracks.swap_remove(number)
      @names.swap_remove(number)
    }
  }
}

// Stops the containers that are still running, at the time of the last event.
pub fn Replay.finish(take self) -> Outcome {
  for edit track in @tracks { track.stop(@now) }
  @drop_stopped()

  @stopped.sort_by_int(stopped => stopped.order)
  Outcome {
    duration: @now - (@first_time else @now),
    containers: @stopped.map(stopped => stopped.summary),
  }
}
