// What happens under one name: the container that has it now, and those that had it before.
//
// Containers don't affect each other, so each name's lines can be replayed on any core. Scans
// happen at each multiple of the period. Those that are due run before a line takes effect, so a
// scan only ever sees uses from before its own time.
import ./ages { Threshold, max_age }
import ./container { Container, Summary }
import ./damage { BadLine, Problem }
import ./pages { PageCount, Range }
import ./pieces { Line, Piece }
import ./policy { Policy, Seconds }

// A scan that changed a container's threshold or moved some of its pages. `fast` and `slow` are the
// pages in each tier afterward.
pub data Decision { time: Seconds, threshold: Threshold?, moved: Size, fast: Size, slow: Size }

// `order` is the number of the line that started the container.
type Running { order: Size, container: Container, next_scan: Int, last_event: Seconds }

pub data Decided { order: Size, decision: Decision }
pub data Stopped { order: Size, summary: Summary }

// The caller takes away what collects in the public fields.
pub type Track {
  policy: Policy,
  lists_decisions: Bool,
  running: Box<Running>? = none,
  pub decisions: List<Decided> = [],
  pub stopped: List<Stopped> = [],
  pub readonly damage: BadLine? = none,
}

pub fn Track.new(policy: Policy, lists_decisions: Bool) -> Track {
  Track { policy, lists_decisions }
}

pub fn Track.is_running(self) -> Bool { @running is not none }

// Replays the name's lines in some pieces, and then the scans up to `end`. It stops at damage.
// `lines_before` is the number of lines before the first piece.
pub fn Track.replay(
  edit self,
  name: [u8],
  name_number: Size,
  pieces: [Piece],
  lines_before: Size,
  end: Seconds,
) {
  var before = lines_before
  for piece in pieces {
    for line in piece.lines_of(name_number) {
      number = before + line.number
      @add_line(name, number, line, piece) catch problem {
        @damage = BadLine { number, time: line.time, problem }
        return
      }
    }

    before += piece.line_count
  }

  @advance_to(end)
}

fn Track.add_line(edit self, name: [u8], number: Size, line: Line, piece: Piece) {
  @advance_to(line.time)
  if line.action is :start(total) { return @start(name, total, number, line.time) }

  edit running = @running else fail Problem.not_running(name.utf8_lossy())
  match line.action {
    :touch(from, to) => running.touch(line.time, piece.ranges[from..to])
    :packed_touch(numbers, ranges) => running.touch(line.time, piece.packed.unpack(numbers, ranges))
    :start(_) | :stop => @stop(line.time)
  }
}

fn Track.start(edit self, name: [u8], total: PageCount, order: Size, now: Seconds) {
  text = name.utf8() else fail Problem.bad_name
  if text.chars.any(char => char.is_unsafe_to_print()) { fail Problem.bad_name }
  if @is_running() { fail Problem.already_running(text) }

  @running = Box.of(Running {
    order,
    container: Container.new(text, total, now, @policy),
    next_scan: first_scan_after(now, @policy),
    last_event: now,
  })
}

// Stops the container, if there is one.
pub fn Track.stop(edit self, now: Seconds) {
  edit running = @running else return
  @stopped.push(Stopped { order: running.order, summary: running.container.stop(now) })
  @running = none
}

fn Running.touch(edit self, now: Seconds, ranges: [Range]) {
  total = @container.pages.total
  for range in ranges {
    if range.last >= total { fail Problem.no_such_page(range.last, total) }
  }

  @container.touch(now, ranges)
  @last_event = now
}

fn first_scan_after(time: Seconds, policy: Policy) -> Int {
  (time / policy.period + 1) * policy.period
}

fn Track.advance_to(edit self, time: Seconds) {
  edit running = @running else return
  if time < running.next_scan { return }

  // However long a silence is, it only needs scans until nothing more can change. By then every
  // age has stopped growing, and the last use has left the window.
  period = @policy.period
  settled = running.last_event / period + max(max_age, @policy.periods_per_window()) + 1
  for scan in running.next_scan / period..=min(time / period, settled) {
    decision = running.scan(scan * period) else continue
    if @lists_decisions { @decisions.push(Decided { order: running.order, decision }) }
  }

  running.next_scan = first_scan_after(time, @policy)
}

fn Running.scan(edit self, time: Seconds) -> Decision? {
  previous = @container.threshold
  moved = @container.scan(time)
  threshold = @container.threshold
  if moved == 0 and threshold == previous { return none }
  Decision { time, threshold, moved, fast: @container.pages.fast(), slow: @container.pages.slow }
}
