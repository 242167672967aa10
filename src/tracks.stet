// What happens under one name: the container that has it now, and those that had it before.
//
// Containers don't affect each other, so each name's lines can be replayed on any core. Scans
// happen at each multiple of the period. Those that are due run before a line takes effect, so a
// scan only ever sees uses from before its own time.
import ./ages { Threshold, max_age }
import ./container { Container, Summary }
import ./pages { PageCount }
import ./pieces { Line, Piece }
import ./policy { Policy, Seconds }
import ./sieve { Sieve, Touch, uses_just_named }

// A scan that changed a container's threshold or moved some of its pages. `fast` and `slow` are the
// pages in each tier afterward.
pub data Decision { time: Seconds, threshold: Threshold?, moved: Size, fast: Size, slow: Size }

// `order` is the number of the line that started the container.
type Running { order: Size, container: Container, next_scan: Int, last_event: Seconds }
  claim @container.latest_use < @next_scan

// Packed touches from one period, which wait so that they can be applied together.
type Waiting { touches: List<Touch> = [], sieve: Sieve = Sieve.new() }

pub data Decided { order: Size, decision: Decision }
pub data Stopped { order: Size, summary: Summary }

// The caller takes away what collects in the public fields.
pub type Track {
  policy: Policy,
  lists_decisions: Bool,
  running: Box<Running>? = none,
  pub decisions: List<Decided> = [],
  pub stopped: List<Stopped> = [],
}
  claim if @running is some(running) { running.next_scan % @policy.period == 0 }

// True if the touches that are waiting all come before the next scan.
spec fn Track.is_period_of(self, waiting: Waiting) -> Bool {
  every touch in waiting.touches { @running is some(running) and touch.time < running.next_scan }
}

// True if all its containers, running or stopped, have names that begin with `prefix`.
pub spec fn Track.has_only(self, prefix: [u8]) -> Bool {
  (@running is not some(running) or running.container.name.bytes.starts_with(prefix))
    and every each in @stopped { each.summary.name.bytes.starts_with(prefix) }
}

pub fn Track.new(policy: Policy, lists_decisions: Bool) -> Track {
  Track { policy, lists_decisions }
}

fn Track.is_running(self) -> Bool { @running is not none }

// The part of a batch that comes before any damage: the lines numbered below `end_line`, and the
// scans up to `end`. `lines_before` is the number of lines before the first piece.
pub data Sound { batch: [Piece], lines_before: Size, end_line: Int, end: Seconds }

// Replays the name's lines, and then the scans that are left.
pub fn Track.replay(edit self, name: [u8], name_number: Size, sound: Sound) {
  claim every prefix: List<u8> {
    if (old self).has_only(prefix) and name.starts_with(prefix) { @has_only(prefix) }
  }

  pieces.prefetch(sound.batch, name_number)
  var before = sound.lines_before, waiting = Waiting {}
  for piece in sound.batch {
    for line in piece.lines_of(name_number) {
      // A touch that waits can't be from after the scan that it will be applied before.
      invariant @is_period_of(waiting)

      number = before + line.number
      if number < sound.end_line { @add_line(name, number, line, piece, edit waiting) }
    }

    before += piece.line_count
  }

  @advance_to(sound.end, edit waiting)
}

fn Track.add_line(
  edit self,
  name: [u8],
  number: Size,
  line: Line,
  piece: Piece,
  edit waiting: Waiting,
) {
  from piece
  proved require @is_period_of(waiting)
  claim @is_period_of(waiting)
  claim every prefix: List<u8> {
    if (old self).has_only(prefix) and name.starts_with(prefix) { @has_only(prefix) }
  }

  if line.action is not :packed_touch(_, _) or line.time >= (@running?.next_scan else 0) {
    @advance_to(line.time, edit waiting)
  }

  if line.action is :start(total) { return @start(name, total, number, line.time) }

  edit running = @running else panic("the container was checked to be running")
  running.last_event = line.time
  match line.action {
    :packed_touch(numbers, ranges) =>
      waiting.touches.push(Touch { time: line.time, packed: piece.packed, numbers, ranges })
    :plain_touch(from, to) => running.container.touch(line.time, piece.ranges[from..to])
    :start(_) | :stop => @stop(line.time)
  }
}

fn Track.flush(edit self, edit waiting: Waiting) {
  proved require @is_period_of(waiting)
  claim waiting.touches.is_empty()
  claim if old @running is some(was) {
    @running is some(running)
      and uses_just_named(old waiting.touches, was.container.pages, running.container.pages)
  }

  edit running = @running else return
  running.container.touch_together(waiting.touches, edit waiting.sieve)
  waiting.touches.clear()
}

fn Track.start(edit self, name: [u8], total: PageCount, order: Size, now: Seconds) {
  require not @is_running()

  text = name.utf8() else panic("a container's name was checked")
  @running = Box.of(Running {
    order,
    container: Container.new(text, total, now, @policy),
    next_scan: first_scan_after(now, @policy),
    last_event: now,
  })
}

// Stops the container, if there is one.
pub fn Track.stop(edit self, now: Seconds) {
  edit running = @running else return
  @stopped.push(Stopped { order: running.order, summary: running.container.stop(now) })
  @running = none
}

fn first_scan_after(time: Seconds, policy: Policy) -> Int {
  claim result > time and result % policy.period == 0

  (time / policy.period + 1) * policy.period
}

// Applies the touches that are waiting, and then runs the scans up to `time`.
fn Track.advance_to(edit self, time: Seconds, edit waiting: Waiting) {
  proved require @is_period_of(waiting)
  claim waiting.touches.is_empty()
  claim if @running is some(running) { time < running.next_scan }

  // No scan runs while a use from before it is still waiting.
  claim before Running.scan(_, _) { Track.flush returned _ }

  @flush(edit waiting)
  edit running = @running else return
  if time < running.next_scan { return }

  // However long a silence is, it only needs scans until nothing more can change. By then every
  // age has stopped growing, and the last use has left the window.
  period = @policy.period
  settled = running.last_event / period + max(max_age, @policy.periods_per_window()) + 1
  for scan in running.next_scan / period..=min(time / period, settled) {
    decision = running.scan(scan * period) else continue
    if @lists_decisions { @decisions.push(Decided { order: running.order, decision }) }
  }

  running.next_scan = first_scan_after(time, @policy)
}

fn Running.scan(edit self, time: Seconds) -> Decision? {
  proved require time >= @next_scan
  claim @next_scan == old @next_scan

  // A decision that's listed is this scan's, and its counts are those of the pages themselves.
  claim if result is some(decision) {
    decision.time == time
      and decision.threshold == @container.threshold
      and decision.fast == @container.pages.each().count(page => not page.is_slow)
      and decision.slow == @container.pages.each().count(page => page.is_slow)
      and decision.fast + decision.slow == old @container.pages.total
      and decision.moved == decision.slow - old @container.pages.slow
  }

  // A scan is left out just if it moved nothing and kept the threshold.
  claim (result is none)
    == (@container.pages.slow == old @container.pages.slow
      and @container.threshold == old @container.threshold)

  previous = @container.threshold
  moved = @container.scan(time)
  threshold = @container.threshold
  if moved == 0 and threshold == previous { return none }
  Decision { time, threshold, moved, fast: @container.pages.fast(), slow: @container.pages.slow }
}
