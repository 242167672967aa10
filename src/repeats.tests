// A range that's repeated within a period costs little more than reading it, wherever its pages
// lie, however it's written, and whether or not it causes faults.
import random
import tasks
import ./driver { drive, one_piece }
import ./pages { Range }
import ./policy { Plan, Policy }
import ./replay { Outcome }

// A test counts CPU time in steps, so it's the same on any machine. This allows a few times what it
// takes to read the lines, and far less than visiting the area for each.
const area_size = 1 << 26
const line_count = 8000
const allowed = tasks.Limits { cpu: :total(500ms) }

// How a touch is written.
data Spelling { indent: Text, blank: Text, zeros: Text, ending: Text }

const usual = Spelling { indent: "", blank: " ", zeros: "", ending: "\n" }

fn any_spelling(edit rng: random.Rng) -> Spelling {
  match rng.below(8) {
    0 => Spelling { ..usual, indent: " " }
    1 => Spelling { ..usual, blank: "\t" }
    2 => Spelling { ..usual, blank: "  " }
    3 => Spelling { ..usual, zeros: "00000000" }
    4 => Spelling { ..usual, ending: " \r\n# 1 touch db 2\n" }
    else => usual
  }
}

fn Spelling.touch(self, time: Int, range: Range) -> Text {
  words = ["{time}", "touch", "db", "{@zeros}{range.first}-{@zeros}{range.last}"]
  @indent + words.join(@blank) + @ending
}

fn outcome_of(lines: [Text], policy: Policy, lines_in_batch: Size) -> Outcome {
  batches = lines.chunks(lines_in_batch).map(batch => one_piece(batch.join("")))
  drive(batches, Plan { policies: [policy] }).outcomes[0]
}

// How a line differs from those before it.
type Repeat = same | narrower | one_page_wider

test "repeats cost little, and change nothing" (seed: u32) {
  set_time_limit(120s)
  var rng = random.new(seed)
  base = [line_count, 100_000_000 - area_size / 2, (1 << 32) - area_size / 2][rng.below(3)]
  spellings = [any_spelling(edit rng), any_spelling(edit rng)]
  repeat = Repeat.all[rng.below(3)]
  lines_in_batch = [1, 7, line_count][rng.below(3)]

  // With the shorter window, every page is slow when the touches begin.
  policy = Policy { period: 100, window: [100, 1000][rng.below(2)], fault_limit: 0 }

  // The lines take turns among some parts of the area, which have gaps between them.
  part_count = [1, 2, 20][rng.below(3)]
  part_size = area_size / part_count
  var parts = List.filled_by(part_count, i => {
    Range { first: base + i * part_size, last: base + (i + 1) * part_size - line_count }
  })

  start = "0 start db {base + area_size + 1}\n"
  var lines: List<Text> = [start], without_repeats: List<Text> = [start]
  for i in 0..line_count {
    time = 200 + i * 100 / line_count
    edit part = parts[i % part_count]
    var range = copy part
    if i < part_count {
      without_repeats.push(usual.touch(time, part))
    } else if repeat is :narrower {
      range = Range { first: part.first + rng.below(1000), last: part.last - rng.below(1000) }
    } else if repeat is :one_page_wider {
      page = if rng.chance(0.5) { part.first - 1 } else { part.last + 1 }
      part = Range { first: min(part.first, page), last: max(part.last, page) }
      range = part
      without_repeats.push(usual.touch(time, Range { first: page, last: page }))
    }

    lines.push(spellings[rng.below(2)].touch(time, range))
  }

  lines.push("400 stop db\n")
  without_repeats.push("400 stop db\n")
  outcome = tasks.isolated(limits: allowed, () => outcome_of(lines, policy, lines_in_batch))
  expect outcome == outcome_of(without_repeats, policy, line_count)
  expect (outcome.faults() > 0) == (policy.window == 100)
}
