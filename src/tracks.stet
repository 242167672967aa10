// What happens under one name: the container that has it now, and those that had it before.
//
// Containers don't affect each other, so each name's lines can be replayed on any core. Scans
// happen at each multiple of the period. Those that are due run before a line takes effect, so a
// scan only ever sees uses from before its own time.
import ./ages { Threshold, max_age }
import ./container { Container, Summary }
import ./damage { BadLine, Problem }
import ./pages { PageCount, Range }
import ./pieces { Line, Piece }
import ./policy { Policy, Seconds }
import ./sieve { Sieve, Touch, uses_just_named }

// A scan that changed a container's threshold or moved some of its pages. `fast` and `slow` are the
// pages in each tier afterward.
pub data Decision { time: Seconds, threshold: Threshold?, moved: Size, fast: Size, slow: Size }

// `order` is the number of the line that started the container.
type Running { order: Size, container: Container, next_scan: Int, last_event: Seconds }
  claim @container.latest_use < @next_scan

// Packed touches from one period, which wait so that they can be applied together.
type Waiting {
  touches: List<Touch> = [],
  line_numbers: List<Size> = [],
  sieve: Sieve = Sieve.new(),
}

pub data Decided { order: Size, decision: Decision }
pub data Stopped { order: Size, summary: Summary }

// A container with more pages than this may not fit in memory, which would end the program. So its
// start waits until no line before it can turn out to be damaged.
const many_pages = 1 << 32

// The caller takes away what collects in the public fields.
pub type Track {
  policy: Policy,
  lists_decisions: Bool,
  running: Box<Running>? = none,
  pub decisions: List<Decided> = [],
  pub stopped: List<Stopped> = [],
  pub readonly damage: BadLine? = none,
  pub readonly paused_at: Size? = none,  // the number of the line with such a start
}
  claim if @running is some(running) { running.next_scan % @policy.period == 0 }

// True if the touches that are waiting all come before the next scan.
spec fn Track.is_period_of(self, waiting: Waiting) -> Bool {
  every touch in waiting.touches { @running is some(running) and touch.time < running.next_scan }
}

pub fn Track.new(policy: Policy, lists_decisions: Bool) -> Track {
  Track { policy, lists_decisions }
}

pub fn Track.is_running(self) -> Bool { @running is not none }

// Replays the name's lines in some pieces, and then the scans up to `end`. It stops at damage.
// If it pauses, it's to be called again with the same arguments. `lines_before` is the number of
// lines before the first piece.
pub fn Track.replay(
  edit self,
  name: [u8],
  name_number: Size,
  batch: [Piece],
  lines_before: Size,
  end: Seconds,
) {
  pieces.prefetch(batch, name_number)
  resumes_at = @paused_at.take() else 0
  var before = lines_before, waiting = Waiting {}
  {
    for piece in batch {
      for line in piece.lines_of(name_number) {
        // A touch that waits can't be from after the scan that it will be applied before.
        invariant @is_period_of(waiting)

        number = before + line.number
        if number < resumes_at { continue }
        if number > resumes_at and line.action is :start(total) and total > many_pages {
          @advance_to(line.time, edit waiting)
          @paused_at = number
          return
        }

        @add_line(name, number, line, piece, edit waiting)
      }

      before += piece.line_count
    }

    @advance_to(end, edit waiting)
  } catch bad {
    @damage = bad
  }
}

fn Track.add_line(
  edit self,
  name: [u8],
  number: Size,
  line: Line,
  piece: Piece,
  edit waiting: Waiting,
) {
  from piece
  proved require @is_period_of(waiting)
  claim if succeeds { @is_period_of(waiting) }

  if line.action is not :packed_touch(_, _) or line.time >= (@running?.next_scan else 0) {
    @advance_to(line.time, edit waiting)
  }

  {
    if line.action is :start(total) { return @start(name, total, number, line.time) }

    edit running = @running else fail Problem.not_running(name.utf8_lossy())
    running.last_event = line.time
    match line.action {
      :packed_touch(numbers, ranges) => {
        waiting.touches.push(Touch { time: line.time, packed: piece.packed, numbers, ranges })
        waiting.line_numbers.push(number)
      }
      :touch(from, to) => {
        check_pages(piece.ranges[from..to], running.container.pages.total)
        running.container.touch(line.time, piece.ranges[from..to])
      }
      :start(_) | :stop => @stop(line.time)
    }
  } catch problem {
    fail BadLine { number, time: line.time, problem }
  }
}

fn Track.flush(edit self, edit waiting: Waiting) {
  proved require @is_period_of(waiting)
  claim if succeeds { waiting.touches.is_empty() }
  claim if succeeds and old @running is some(was) {
    @running is some(running)
      and uses_just_named(old waiting.touches, was.container.pages, running.container.pages)
  }

  edit running = @running else return
  running.container.touch_together(waiting.touches, edit waiting.sieve) catch _ {
    for i, touch in waiting.touches {
      ranges = touch.packed.unpack(touch.numbers, touch.ranges)
      check_pages(ranges, running.container.pages.total) catch problem {
        fail BadLine { number: waiting.line_numbers[i], time: touch.time, problem }
      }
    }

    panic("one of the touches names a page that isn't there")
  }

  waiting.touches.clear()
  waiting.line_numbers.clear()
}

fn check_pages(ranges: [Range], total: PageCount) {
  for range in ranges {
    if range.last >= total { fail Problem.no_such_page(range.last, total) }
  }
}

fn Track.start(edit self, name: [u8], total: PageCount, order: Size, now: Seconds) {
  text = name.utf8() else fail Problem.bad_name
  if text.chars.any(char => char.is_unsafe_to_print()) { fail Problem.bad_name }
  if @is_running() { fail Problem.already_running(text) }

  @running = Box.of(Running {
    order,
    container: Container.new(text, total, now, @policy),
    next_scan: first_scan_after(now, @policy),
    last_event: now,
  })
}

// Stops the container, if there is one.
pub fn Track.stop(edit self, now: Seconds) {
  edit running = @running else return
  @stopped.push(Stopped { order: running.order, summary: running.container.stop(now) })
  @running = none
}

fn first_scan_after(time: Seconds, policy: Policy) -> Int {
  claim result > time and result % policy.period == 0

  (time / policy.period + 1) * policy.period
}

// Applies the touches that are waiting, and then runs the scans up to `time`.
fn Track.advance_to(edit self, time: Seconds, edit waiting: Waiting) {
  proved require @is_period_of(waiting)
  claim if succeeds { waiting.touches.is_empty() }
  claim if succeeds and @running is some(running) { time < running.next_scan }

  // No scan runs while a use from before it is still waiting.
  claim before Running.scan(_, _) { Track.flush returned _ }

  @flush(edit waiting)
  edit running = @running else return
  if time < running.next_scan { return }

  // However long a silence is, it only needs scans until nothing more can change. By then every
  // age has stopped growing, and the last use has left the window.
  period = @policy.period
  settled = running.last_event / period + max(max_age, @policy.periods_per_window()) + 1
  for scan in running.next_scan / period..=min(time / period, settled) {
    decision = running.scan(scan * period) else continue
    if @lists_decisions { @decisions.push(Decided { order: running.order, decision }) }
  }

  running.next_scan = first_scan_after(time, @policy)
}

fn Running.scan(edit self, time: Seconds) -> Decision? {
  proved require time >= @next_scan
  claim @next_scan == old @next_scan

  // A decision that's listed is this scan's, and its counts are those of the pages themselves.
  claim if result is some(decision) {
    decision.time == time
      and decision.threshold == @container.threshold
      and decision.fast == @container.pages.each().count(page => not page.is_slow)
      and decision.slow == @container.pages.each().count(page => page.is_slow)
      and decision.fast + decision.slow == old @container.pages.total
  }

  previous = @container.threshold
  moved = @container.scan(time)
  threshold = @container.threshold
  if moved == 0 and threshold == previous { return none }
  Decision { time, threshold, moved, fast: @container.pages.fast(), slow: @container.pages.slow }
}
