// How a range of pages is used. A walk goes through it in order, and does three things on the way:
// - It skips the ranges in `visited`, whose pages have all been used since the last scan.
// - If it's asked to, it spares each block or stretch that has a slow page in the range.
// - It remembers its long streaks in `visited`, for later walks to skip.
part of pages

// Pages in a row, up to but not including `end`, that a walk has used or skipped.
data Streak { first: Size, end: Size, steps: Size = 0 }

// A streak of more steps than this is remembered. A shorter one costs about as little to repeat.
const few_steps = 8

inline fn Streak.starting_at(page: Size) -> Streak { Streak { first: page, end: page } }

inline fn Streak.step_to(edit self, end: Size) { (@end, @steps) = (end, @steps + 1) }

// Uses the range's pages. Returns a range that has all those that it spared, if there are any.
inline fn Pages.walk(edit self, range: Range, spares_slow: Bool) -> Range? {
  proved require range.last < @total
  claim @has_gone_on(old self, range.first, range.last + 1, none, result, spares_slow)

  var streak = Streak.starting_at(range.first), spared: Range? = none
  while streak.end <= range.last {
    invariant range.first <= streak.first and streak.end <= range.last + 1 and @has_used(streak)
    invariant @has_gone_on(old self, range.first, streak.end, none, spared, spares_slow)

    known = @visited.next_from(streak.end)
    end = min(known?.first else @total, range.last + 1)
    @step_until(end, spares_slow, edit streak, edit spared)
    if known is some(ahead) and ahead.first <= range.last {
      streak.step_to(min(ahead.last, range.last) + 1)
    }
  }

  @remember(streak)
  spared
}

// Goes on from the streak to `end`, a block or a stretch at a step. One that's spared widens
// `spared`, and a new streak begins after it.
inline fn Pages.step_until(
  edit self,
  end: Size,
  spares_slow: Bool,
  edit streak: Streak,
  edit spared: Range?,
) {
  proved require end <= @total and @has_used(streak)
  proved require spared is not some(left) or left.last < streak.end
  claim streak.end == max(old streak.end, end) and streak.first >= old streak.first
  claim @has_used(streak)
  claim @has_gone_on(old self, old streak.end, streak.end, old spared, spared, spares_slow)

  var follows_use = false
  while streak.end < end {
    invariant old streak.end <= streak.end <= max(old streak.end, end)
    invariant streak.first >= old streak.first and @has_used(streak)

    // Each page so far has been used or spared, and no other has changed.
    invariant @has_gone_on(old self, old streak.end, streak.end, old spared, spared, spares_slow)

    invariant not follows_use
      or streak.end >= end
      or (@cells.begins_at(streak.end) and streak.first < streak.end)

    at = streak.end
    spec before = @cells
    step = @cells.step(at, end - 1, spares_slow, follows_use, edit @reuses)
    spec used_to = if step.is_used { step.end } else { at }
    proof use_changes_counts(before, @cells, at, used_to)
    prove not spares_slow or step.faults == 0 by {
      count_range(before.pages_in(at, used_to), page => page.is_slow)
    }

    @slow -= step.faults
    follows_use = step.is_used
    if step.is_used {
      streak.step_to(step.end)
    } else {
      @remember(streak)
      spared = Range { first: spared?.first else at, last: step.end - 1 }
      streak = Streak.starting_at(step.end)
    }
  }
}

inline fn Pages.remember(edit self, streak: Streak) {
  proved require @has_used(streak)
  claim identical(self, Pages { ..old self, visited: @visited })

  if streak.steps > few_steps {
    @visited.add(Range { first: streak.first, last: streak.end - 1 })
  }
}
