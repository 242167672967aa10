// What the command prints: the report of memory saved against faults suffered, the comparison of
// settings within a budget, or the decisions.
import printf
import unicode
import ./container { Summary }
import ./policy { Policy, Seconds }
import ./replay { Outcome }
import ./scores { Score }
import ./tracks { Decision }

const page_bytes = 4096

const no_containers = "The trace has no containers.\n"
pub const no_match = "No container matches.\n"

pub const decisions_header = "time\tcontainer\tthreshold\tmoved\tfast\tslow\n"

pub fn decision_line(name: Str, decision: Decision, policy: Policy) -> Text {
  Decision { time, threshold, moved, fast, slow } = decision
  seconds = if threshold is some(age) { "{age * policy.period}" } else { "none" }
  "{time}\t{name}\t{seconds}\t{moved}\t{fast}\t{slow}\n"
}

pub fn text(outcome: Outcome) -> Text {
  if outcome.containers.is_empty() { return no_containers }

  var rows: List<List<Text>> = [
    [
      "container", "memory", "threshold", "slow at end", "mean saved", "share", "faults",
      "worst window",
    ],
  ]

  for summary in outcome.containers { rows.push(row(summary, outcome.policy)) }
  "{aligned(rows)}\n{totals(outcome)}"
}

fn row(summary: Summary, policy: Policy) -> List<Text> {
  [
    summary.name,
    memory(summary.pages * page_bytes),
    if summary.threshold is some(age) { time_span(age * policy.period) } else { "none" },
    memory(summary.slow_pages * page_bytes),
    mean_memory(summary.slow_page_seconds, summary.lifetime),
    percent(summary.slow_page_seconds, summary.page_seconds()),
    summary.faults.with_commas(),
    summary.worst_window.with_commas(),
  ]
}

fn totals(outcome: Outcome) -> Text {
  (policy, saved, held) = (outcome.policy, outcome.saved(), outcome.held())
  over_limit = outcome.containers.count(summary => summary.worst_window > policy.fault_limit)

  """
    Saved: {mean_memory(saved, outcome.duration)} of {mean_memory(held, outcome.duration)} ({percent(saved, held)}), on average over {time_span(outcome.duration)}
    Faults: {outcome.faults().with_commas()}
    Containers that went over the limit of {policy.fault_limit.with_commas()} in {time_span(policy.window)}: {over_limit.with_commas()} of {outcome.containers.size.with_commas()}

    """
}

// The outcomes are those of one trace and one budget, so they all have the same containers, time
// and slots.
pub fn comparison(outcomes: [Outcome]) -> Text {
  if outcomes[0].containers.is_empty() { return no_containers }

  var rows: List<List<Text>> = [
    ["window", "limit", "mean saved", "share", "faults", "worst slot", "slots over", "meets"],
  ]

  scored = outcomes.map(outcome => Score.of(outcome))
  for score in scored { rows.push(score_row(score, outcomes[0].duration)) }
  best = scores.best(scored).map(at => as_options(scored[at].policy))
  budget = scored[0].budget()

  """
    {aligned(rows)}
    Budget: {budget.faults.with_commas()} in {time_span(budget.slot)}
    {slot_lines(scored[0])}
    Best: {best else "none"}

    """
}

fn slot_lines(score: Score) -> Text {
  allowance = score.allowance().text().with_commas()
  slots = "Slots: {score.slots.text().with_commas()}, of which {allowance} may be over"
  if score.short_containers == 0 { return slots }
  "{slots}\nShort containers, left out of the tolerance: {score.short_containers.with_commas()}"
}

fn score_row(score: Score, duration: Seconds) -> List<Text> {
  [
    time_span(score.policy.window),
    score.policy.fault_limit.with_commas(),
    mean_memory(score.saved, duration),
    percent(score.saved, score.held),
    score.faults.with_commas(),
    score.worst_slot.with_commas(),
    score.slots_over.with_commas(),
    if score.meets() { "yes" } else { "no" },
  ]
}

// The limit has no commas, which would make it a list.
fn as_options(policy: Policy) -> Text {
  Policy { period, window, fault_limit, .. } = policy
  "--fault-limit {fault_limit} --period {time_span(period)} --window {time_span(window)}"
}

fn aligned(rows: [List<Text>]) -> Text {
  alignments = List.filled_by(rows[0].size, i => if i == 0 { unicode.Align.left } else { :right })
  unicode.format_table(rows, alignments)
}

fn memory(bytes: Int) -> Text { printf.format_size(bytes, :binary) }

// There's no mean over no time, so that's shown as a dash.
fn mean_memory(total_page_seconds: i128, seconds: Seconds) -> Text {
  if seconds == 0 { "-" } else { memory(Int(total_page_seconds * page_bytes / seconds)) }
}

// Rounds down, so that a saving is never overstated.
fn percent(part: i128, whole: i128) -> Text {
  if whole == 0 { return "-" }
  tenths = Int(part * 1000 / whole)
  "{tenths / 10}.{tenths % 10}%"
}

pub fn time_span(seconds: Seconds) -> Text {
  var span = ""
  for (count, unit) in [(seconds / 3600, "h"), (seconds / 60 % 60, "m"), (seconds % 60, "s")] {
    if count > 0 { span.add("{count}{unit}") }
  }

  if span.is_empty() { "0s" } else { span }
}

expect [0, 59, 120, 3601, 90_060].map(seconds => time_span(seconds))
  == ["0s", "59s", "2m", "1h1s", "25h1m"]

expect percent(2, 3) == "66.6%" and percent(5, 5) == "100.0%" and percent(0, 0) == "-"
expect mean_memory(3, 2) == "6.0 KiB" and mean_memory(0, 0) == "-"
