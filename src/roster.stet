// The names that are in use, and all that's kept for each of them.
//
// Containers don't affect each other, so the names are shared among the cores. Every name is
// checked for damage, but only those that are chosen are replayed.
import parallel
import ./container { Summary }
import ./damage { BadLine }
import ./misfits
import ./names { Names }
import ./pages { PageCount }
import ./pieces { Piece }
import ./policy { Plan, Seconds }
import ./tracks { Decision, Sound, Stopped, Track }

// A name is new until its first lines are replayed. One that's chosen has a track for each policy.
type Role = new | passed_over | chosen(List<Track>)

// `total` is the size of the name's container, if the lines that were checked leave one running.
type Entry { total: PageCount? = none, role: Role = :new }

pub type Roster {
  pub readonly plan: Plan,
  pub readonly names: Names = Names.new(),
  entries: List<Entry> = [],     // by the number of the name
  stopped: List<List<Stopped>>,  // for each policy
}
  claim @entries.size == @names.size()

  // It only ever holds containers that were chosen.
  claim every number, entry in @entries {
    if entry.role is :chosen(tracks) {
      @names.at(number).starts_with(@plan.prefix())
        and every track in tracks { track.has_only(@plan.prefix()) }
    }
  }
  claim every list in @stopped {
    every each in list { each.summary.name.bytes.starts_with(@plan.prefix()) }
  }
  claim every method { @plan == old @plan }

pub fn Roster.new(plan: Plan) -> Roster {
  claim result.plan == plan

  Roster { plan, stopped: List.filled(plan.policies.size, []) }
}

// Adds the names that the batch was first to see.
pub fn Roster.add_names(edit self, edit batch: [Piece]) {
  for edit piece in batch { piece.add_names(edit @names) }
  @entries.grow_to(@names.size(), Entry {})
}

// Brings each name's size up to date with the batch, and returns its first line that doesn't fit.
pub fn Roster.check(edit self, batch: [Piece], lines_before: Size) -> BadLine? {
  results = parallel.filled_by(@entries.size, number => {
    misfits.check(@names.at(number), number, @entries[number].total, batch, lines_before)
  })

  var found = List<BadLine>()
  for number, checked in results {
    match checked {
      :fits(total) => @entries[number].total = total
      :misfit(bad) => found.push(bad)
    }
  }

  found.min_by(bad => bad.number)
}

// Replays the chosen names' lines under each policy. They must have been checked.
pub fn Roster.replay(edit self, sound: Sound) {
  (names, plan) = (@names, @plan)
  @entries.parallel_each((number, edit entry) => {
    name = names.at(number)

    // A batch can bring a whole day of short jobs, so tracks are made on the core that uses them.
    if entry.role is :new { entry.role = role_of(name, plan) }
    if edit entry.role is :chosen(tracks) {
      tracks.parallel_each((_, edit track) => track.replay(name, number, sound))
    }
  })
}

fn role_of(name: [u8], plan: Plan) -> Role {
  if not plan.chooses(name) { return :passed_over }
  :chosen(plan.policies.map(policy => Track.new(policy, plan.lists_decisions)))
}

// Passes on the decisions since the last call, in order of time and then of the containers' starts.
pub fn Roster.list_decisions<E>(edit self, decided: fn(Str, Decision) fails E) {
  var due = List<(Seconds, Size, Size, Decision)>()
  for number, edit entry in @entries {
    :chosen(tracks) = edit entry.role else continue
    for edit track in tracks {
      for each in track.decisions {
        due.push((each.decision.time, each.order, number, each.decision))
      }

      track.decisions.clear()
    }
  }

  due.sort_by(((time, order, _, _)) => (time, order))
  for (_, _, number, decision) in due {
    decided(@names.at(number).utf8() else panic("a container's name was checked"), decision)
  }
}

// Forgets the names that have no running container, which renumbers some of the others.
pub fn Roster.drop_stopped(edit self) {
  for number in reverse 0..@entries.size {
    @entries[number].hand_over_stopped(edit @stopped)
    if @entries[number].total is none {
      @entries.swap_remove(number)
      @names.swap_remove(number)
    }
  }
}

// Moves each track's stopped containers to its policy's list.
fn Entry.hand_over_stopped(edit self, edit stopped: [List<Stopped>]) {
  :chosen(tracks) = edit @role else return
  for i, edit track in tracks {
    if not track.stopped.is_empty() { stopped[i].append(track.stopped.take()) }
  }
}

// Stops the containers that are still running.
pub fn Roster.stop_all(edit self, now: Seconds) {
  for edit entry in @entries {
    :chosen(tracks) = edit entry.role else continue
    for edit track in tracks { track.stop(now) }
    entry.hand_over_stopped(edit @stopped)
  }
}

// Takes away one policy's stopped containers, in the order in which they started.
pub fn Roster.take_summaries(edit self, policy_number: Size) -> List<Summary> {
  claim every summary in result { summary.name.bytes.starts_with(@plan.prefix()) }

  var stopped = @stopped[policy_number].take(), summaries = List<Summary>()
  stopped.sort_by_int(each => each.order)
  summaries.reserve(stopped.size)
  for each in take stopped { summaries.push(each.summary) }
  summaries
}
