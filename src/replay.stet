// Replays a trace a line at a time.
//
// Scans happen at each multiple of the period. Those that are due run before a line takes effect,
// so a scan only ever sees uses from before its own time.
import ./ages { Threshold, max_age }
import ./container { Container, Summary }
import ./events
import ./pages { PageCount, Range }
import ./policy { Policy, Seconds }

// A line that's well formed, but doesn't fit with the lines before it.
pub type Inconsistent =
  | time_goes_back(previous: Seconds)
  | bad_name
  | already_running(name: Text)
  | not_running(name: Text)
  | no_such_page(page: Size, total: PageCount)

pub fn Inconsistent.message(self) -> Text {
  match self {
    :time_goes_back(previous) => "the time is before the previous event's, which was {previous}"
    :bad_name => "a name must be UTF-8, with no control characters"
    :already_running(name) => "{name} is already running"
    :not_running(name) => "{name} isn't running"
    :no_such_page(page, total) => "there's no page {page}: the container's last is {total - 1}"
  }
}

// A scan that changed a container's threshold or moved some of its pages. `fast` and `slow` are the
// pages in each tier afterward.
pub data Decision {
  time: Seconds,
  name: Str,
  threshold: Threshold?,
  moved: Size,
  fast: Size,
  slow: Size,
}

// `order` is the container's place among all that have started.
type Running {
  order: Size,
  container: Container,
  moved: Size = 0,           // by the latest scan
  is_changed: Bool = false,  // by the latest scan
}

type Stopped { order: Size, summary: Summary }

pub type Replay {
  policy: Policy,
  first_time: Seconds? = none,
  now: Seconds = 0,
  running: List<Running> = [],          // in no particular order
  places: Map<List<u8>, Size> = Map(),  // each name's index in `running`
  stopped: List<Stopped> = [],
  ranges: List<Range> = [],  // scratch space for one line
}

// The containers are in the order in which they started.
pub data Outcome { duration: Seconds, containers: List<Summary> }

pub fn Replay.new(policy: Policy) -> Replay { Replay { policy } }

// Passes `decided` each decision that falls due, in order of time and then of the containers'
// starts.
pub fn Replay.add_line<E>(edit self, line: [u8], decided: fn(Decision) fails E) {
  event = events.parse(line) else return
  @advance_to(event.time, decided)
  match event.action {
    :start(total) => @start(event.name, total)
    :touch(page_list) => @touch(event.name, page_list)
    :stop => @stop(event.name)
  }
}

// Stops the containers that are still running, at the time of the last event.
pub fn Replay.finish(take self) -> Outcome {
  while @running.pop() is some(running) { @retire(running) }

  @stopped.sort_by_int(stopped => stopped.order)
  Outcome {
    duration: @now - (@first_time else @now),
    containers: @stopped.map(stopped => stopped.summary),
  }
}

fn Replay.advance_to<E>(edit self, time: Seconds, decided: fn(Decision) fails E) {
  if time < @now { fail Inconsistent.time_goes_back(@now) }
  if @first_time is none {
    @first_time = time
  } else {
    // However long a silence is, it only needs scans until nothing more can change. By then every
    // age has stopped growing, and the last use has left the window.
    latest = @now / @policy.period
    settled = latest + max(max_age, @policy.periods_per_window()) + 1
    for scan in latest + 1..=min(time / @policy.period, settled) {
      @scan(scan * @policy.period, decided)
    }
  }

  @now = time
}

fn Replay.scan<E>(edit self, time: Seconds, decided: fn(Decision) fails E) {
  @running.parallel_each((_, edit running) => running.scan(time))

  var decisions = List<(Size, Decision)>()
  for running in @running {
    if running.is_changed { decisions.push((running.order, running.decision(time))) }
  }

  decisions.sort_by_int(((order, _)) => order)
  for (_, decision) in decisions { decided(decision) }
}

fn Running.scan(edit self, time: Seconds) {
  previous = @container.threshold
  @moved = @container.scan(time)
  @is_changed = @moved > 0 or @container.threshold != previous
}

fn Running.decision(self, time: Seconds) -> Decision {
  Decision {
    time,
    name: @container.name,
    threshold: @container.threshold,
    moved: @moved,
    fast: @container.pages.fast(),
    slow: @container.pages.slow,
  }
}

fn Replay.start(edit self, name: [u8], total: PageCount) {
  text = name.utf8() else fail Inconsistent.bad_name
  if text.chars.any(char => char.is_unsafe_to_print()) { fail Inconsistent.bad_name }
  if @places.has(name) { fail Inconsistent.already_running(text) }

  order = @running.size + @stopped.size
  @places[name] = @running.size
  @running.push(Running { order, container: Container.new(text, total, @now, @policy) })
}

fn Replay.touch(edit self, name: [u8], page_list: [u8]) {
  events.parse_ranges(page_list, edit @ranges)
  edit running = @running[@place_of(name)]
  total = running.container.pages.total
  for range in @ranges {
    if range.last >= total { fail Inconsistent.no_such_page(range.last, total) }
  }

  running.container.touch(@now, @ranges)
}

fn Replay.stop(edit self, name: [u8]) {
  place = @place_of(name)
  _ = @places.swap_remove(name)
  running = @running.swap_remove(place)
  if @running.get(place) is some(moved) { @places[moved.container.name.bytes] = place }
  @retire(running)
}

fn Replay.place_of(self, name: [u8]) -> Size {
  @places.get(name) else fail Inconsistent.not_running(name.utf8_lossy())
}

fn Replay.retire(edit self, take running: Running) {
  @stopped.push(Stopped { order: running.order, summary: running.container.stop(@now) })
}
