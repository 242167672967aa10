import random
import sim
import tasks
import ./ages { Threshold }
import ./packed { Packer }

// Makes a line for each touch, whose pages are mostly in the first eighth of `reach`.
fn any_lines(edit rng: random.Rng, reach: Size) -> List<List<Range>> {
  (ranges_in_ten, longest) = (rng.below(10), 1 + rng.below(reach.ceil_div(20)))
  List.filled_by(1 + rng.below(12), _ => List.filled_by(1 + rng.below(1 << rng.below(8)), _ => {
    first = rng.below(if rng.chance(0.1) { reach } else { reach.ceil_div(8) })
    more = if rng.below(10) < ranges_in_ten { rng.below(longest) } else { 0 }
    Range { first, last: min(first + more, reach - 1) }
  }))
}

fn apply_lines(edit sieve: Sieve, edit pages: Pages, lines: [List<Range>]) -> List<Size> {
  var text = " ".repeat(8), packer = Packer.new(0), at: Size = 8
  for line in lines {
    words = line.map(it => if it.first == it.last { "{it.first}" } else { "{it.first}-{it.last}" })
    text.add("{words.join(" ")}\n")
  }

  text.add(" ".repeat(70))
  parts = lines.map(_ => {
    line = packer.add_line(text, at) else panic("it's a usual line")
    at = line.end
    line
  })

  packed = packer.finish() else panic("its ranges are in order")
  touches = parts.map(line => Touch { time: 0, packed, numbers: line.numbers, ranges: line.ranges })
  sieve.apply(edit pages, touches)
}

fn compare(total: Size, seed: Int) {
  var rng = random.new(seed), sieve = Sieve.new(), real = Pages.new(total), plain = Pages.new(total)
  for _ in 0..10 {
    lines = any_lines(edit rng, total)
    expected = lines.map(line => Size(line.map(range => plain.touch(range)).sum()))
    expect apply_lines(edit sieve, edit real, lines) == expected
    expect real.reuses == plain.reuses

    threshold = Threshold.of(rng.below(4))
    expect real.scan(threshold) == plain.scan(threshold)
  }
}

test "touches cause the same faults together as one by one" (seed: u32, size: u8) {
  total = (1 << (Int(size) % 18)) + Int(size)
  compare(total, seed)
}

test "containers at the largest size whose ranges are sorted by counting" {
  set_time_limit(120s)
  total = (1 << 26) + each(0, 1)
  var sieve = Sieve.new(), pages = Pages.new(total)
  for _ in 0..2 { _ = pages.scan(1) }
  lines = [total - 1, 9, total - 2].map(last => [Range { first: last - 5, last }].list())
  expect apply_lines(edit sieve, edit pages, lines) == [6, 6, 1]
}

test "a range that begins too late to be sorted by counting" {
  set_time_limit(120s)
  var sieve = Sieve.new(), pages = Pages.new((1 << 26) + 2)
  for _ in 0..2 { _ = pages.scan(1) }
  lines = [1 << 26, 0].map(first => [Range { first, last: first + 1 }].list())
  expect apply_lines(edit sieve, edit pages, lines) == [2, 2]
}

test "a page past the end is noticed, alone or in a range" {
  sim.allow_panics(1)
  lines: List<List<Range>> = [
    [Range { first: 0, last: 99 }],
    [Range { first: each(3, 100), last: each(100, 99_999_999) }],
  ]

  expect tasks.isolated(() => {
    var sieve = Sieve.new(), pages = Pages.new(100)
    apply_lines(edit sieve, edit pages, lines)
  }) fails tasks.StopReport { reason: :panic, .. }
}
