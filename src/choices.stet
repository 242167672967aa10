// The options: their defaults, their help and their checks, and the plan that they come to.
import cli
import ./policy { Budget, Percent, Plan, Policies, Policy, Prefix, Seconds }
import ./report { time_span }

const default_period = 2m
const default_window = 30m
const default_slot = 30m
const default_tolerance = 2
const max_settings = 32

// This is written out because cli's help only shows the defaults of fields, and with one of those
// there's no telling whether --slot or --tolerance was given.
pub const help = """
  usage: coldtune [options] [TRACE]
  Replays a trace of page accesses, learns how long each container's pages should sit idle before
  they move to slow memory, and reports the memory saved against the faults suffered.
    TRACE            the trace, or standard input if it's left out
    --fault-limit N  the most faults that a container should suffer in one window (required)
    --period TIME    the time between scans ({default_period.seconds()}s by default)
    --window TIME    how far back each decision looks ({time_span(default_window.seconds())} by default)
    --budget N       compare lists of limits and windows, as in 30m,1h, against N faults in a slot (at least 0)
    --slot TIME      with --budget, the time over which faults are counted ({time_span(default_slot.seconds())} by default)
    --tolerance N    with --budget, the percentage of slots that may be over, {default_tolerance} by default (0 to 100)
    --only TEXT      replay just the containers whose names begin with TEXT
    --decisions      list the decisions as tab-separated lines, in place of the report
    -h, --help

  """

// The command line as it was written. The rest of the program only sees its trace and its `plan`.
pub type Options {
  pub readonly trace: cli.FileOrDash?,
  fault_limit: CommaList,
  period: WholeSeconds?,
  window: CommaList?,
  budget: Size?,
  slot: WholeSeconds?,
  tolerance: Percent?,
  only: AtMostOnePrefix,
  decisions: Bool,
}

pub Options is cli.Cli {
  trace as "TRACE",
  fault_limit as "--fault-limit N",
  window as "--window TIME",
  only as "--only TEXT"
}

type CommaList = Text

// With a single value, a second --only would silently replace the first.
type AtMostOnePrefix = List<Prefix> where it.size <= 1, "can only be given once"

type WholeSeconds = Duration
  where is_whole_seconds(it), "must be a whole number of seconds, and at least 1s"

fn is_whole_seconds(duration: Duration) -> Bool {
  duration >= 1s
    and Seconds.of(duration.seconds()) is not none
    and Duration.from_seconds(duration.seconds()) == duration
}

// Each item of a list is read as an option of its own, so it takes the same forms as a single
// value, and gets the same messages.
data OneLimit { fault_limit: Size }
data OneWindow { window: WholeSeconds }

OneLimit is cli.Cli
OneWindow is cli.Cli

// Checks the options against each other, and fills in the defaults.
pub fn Options.plan(self) -> Plan {
  if @budget is not none and @decisions { fail refusal("--budget can't be used with --decisions") }

  period = Seconds((@period else default_period).seconds())
  policies = @policies(period, @read_budget(period))
  Plan { policies, lists_decisions: @decisions, only: @only.first() }
}

fn Options.read_budget(self, period: Seconds) -> Budget? {
  faults = @budget else {
    if @slot is not none { fail refusal("--slot needs --budget") }
    if @tolerance is not none { fail refusal("--tolerance needs --budget") }
    return none
  }

  slot = (@slot else default_slot).seconds()
  if slot % period != 0 { fail refusal("--slot must be a multiple of --period") }
  Budget { faults, slot, tolerance: @tolerance else default_tolerance }
}

// Returns every pairing, by window and then by limit. Without a budget there's just one.
fn Options.policies(self, period: Seconds, budget: Budget?) -> Policies {
  window_list = @window else "{default_window}"
  (limit_items, window_items) = (@fault_limit.split(',').list(), window_list.split(',').list())
  if budget is none {
    if limit_items.size > 1 {
      fail refusal("--fault-limit can only be a list with --budget")
    }

    if window_items.size > 1 { fail refusal("--window can only be a list with --budget") }
  }

  if limit_items.size * window_items.size > max_settings {
    fail refusal("--fault-limit and --window make more than {max_settings} settings")
  }

  limits = read_limits(limit_items)
  read_windows(window_items, period).flat_map(window => {
    limits.map(fault_limit => Policy { period, window, fault_limit, budget })
  })
}

fn read_limits(items: [Str]) -> List<Size> {
  limits = items.map(item => cli.parse<OneLimit>("coldtune", ["--fault-limit={item}"]).fault_limit)
  if items.size > 1 and items.any(has_leading_zero) {
    fail refusal("--fault-limit lists a number with a leading zero: write 1000, and not 1,000")
  }

  if Set.of(limits).size < limits.size { fail refusal("--fault-limit lists the same limit twice") }
  limits
}

fn has_leading_zero(number: Str) -> Bool {
  digits = number.trim_prefix("+").trim_prefix("-")
  digits.size > 1 and digits.starts_with("0")
}

fn read_windows(items: [Str], period: Seconds) -> List<Seconds> {
  windows = items.map(item => {
    Seconds(cli.parse<OneWindow>("coldtune", ["--window={item}"]).window.seconds())
  })

  if windows.any(window => window % period != 0) {
    fail refusal("--window must be a multiple of --period")
  }

  if Set.of(windows).size < windows.size { fail refusal("--window lists the same window twice") }
  windows
}

fn refusal(message: LogLine) -> cli.Error { cli.invalid("coldtune", message) }
