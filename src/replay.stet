// Replays a trace a batch of pieces at a time, with the containers shared among the cores.
//
// The results are those of taking the lines one by one. A batch is checked before it's replayed, so
// no container that comes after a damaged line can use up the memory before that line is refused.
import parallel
import ./container { Summary }
import ./damage { BadLine }
import ./misfits
import ./names { Names }
import ./pieces { Piece }
import ./policy { Policy, Seconds }
import ./tracks { Decision, Sound, Stopped, Track }

pub type Replay {
  policy: Policy,
  lists_decisions: Bool,
  first_time: Seconds? = none,
  now: Seconds = 0,
  line_count: Size = 0,
  pub readonly names: Names = Names.new(),  // of the running containers
  tracks: List<Track> = [],                 // for each of those names
  stopped: List<Stopped> = [],
}

// The containers are in the order in which they started.
pub data Outcome { duration: Seconds, containers: List<Summary> }

pub fn Replay.new(policy: Policy, lists_decisions: Bool) -> Replay {
  Replay { policy, lists_decisions }
}

// Replays the next pieces, which must have been parsed with `names` as it is now. If it lists
// decisions, it passes `decided` each that falls due and its container's name, in order of time and
// then of the containers' starts.
pub fn Replay.add<E>(edit self, take pieces: List<Piece>, decided: fn(Str, Decision) fails E) {
  lines_before = @line_count
  unreadable = @admit(edit pieces)
  @tracks.grow_to(@names.size(), Track.new(@policy, @lists_decisions))

  // The pieces now end before any damage that `admit` found, so a misfit comes first.
  damage = @first_misfit(pieces, lines_before) else unreadable
  if damage is some(bad) { @now = bad.time }

  end_line = damage?.number else @line_count + 1
  (names, sound) = (@names, Sound { batch: pieces, lines_before, end_line, end: @now })
  @tracks.parallel_each((number, edit track) => track.replay(names.at(number), number, sound))

  @list_decisions(decided)
  if damage is some(bad) { fail bad }
  @drop_stopped()
}

// Joins the pieces on to the trace. If one is damaged, or begins before the last one ended, it
// drops all that follows and returns that line.
fn Replay.admit(edit self, edit pieces: List<Piece>) -> BadLine? {
  for i in 0..pieces.size {
    before = @line_count
    @line_count += pieces[i].line_count
    if pieces[i].first_event is some((number, time)) {
      if time < @now {
        pieces.truncate(i)
        return BadLine { number: before + number, time: @now, problem: :time_goes_back(@now) }
      }

      @first_time = @first_time else time
      @now = pieces[i].last_time
    }

    pieces[i].add_names(edit @names)
    if pieces[i].damage is some(bad) {
      line = BadLine { number: before + bad.number, time: @now, problem: bad.problem }
      pieces.truncate(i + 1)
      return line
    }
  }

  none
}

fn Replay.first_misfit(self, pieces: [Piece], lines_before: Size) -> BadLine? {
  found = parallel.filled_by(@tracks.size, number => {
    misfits.first(@names.at(number), number, @tracks[number].total(), pieces, lines_before)
  })

  found.filter_map(bad => bad).min_by(bad => bad.number)
}

fn Replay.list_decisions<E>(edit self, decided: fn(Str, Decision) fails E) {
  var due = List<(Seconds, Size, Size, Decision)>()
  for number, edit track in @tracks {
    for each in track.decisions {
      due.push((each.decision.time, each.order, number, each.decision))
    }

    track.decisions.clear()
  }

  due.sort_by(((time, order, _, _)) => (time, order))
  for (_, _, number, decision) in due {
    decided(@names.at(number).utf8() else panic("a container's name was checked"), decision)
  }
}

fn Replay.drop_stopped(edit self) {
  for number in reverse 0..@tracks.size {
    if not @tracks[number].stopped.is_empty() { @stopped.append(@tracks[number].stopped.take()) }
    if not @tracks[number].is_running() {
      @tracks.swap_remove(number)
      @names.swap_remove(number)
    }
  }
}

// Stops the containers that are still running, at the time of the last event.
pub fn Replay.finish(take self) -> Outcome {
  for edit track in @tracks { track.stop(@now) }
  @drop_stopped()

  @stopped.sort_by_int(stopped => stopped.order)
  Outcome {
    duration: @now - (@first_time else @now),
    containers: @stopped.map(stopped => stopped.summary),
  }
}
