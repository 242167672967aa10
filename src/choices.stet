// Reads the limits and windows that the command line gives, and pairs them into settings.
import cli
import ./policy { Budget, Policies, Policy, Seconds }

const max_settings = 32

pub type Span = Duration where is_span(it), "must be a whole number of seconds, and at least 1s"

fn is_span(span: Duration) -> Bool {
  span >= 1s
    and Seconds.of(span.seconds()) is not none
    and Duration.from_seconds(span.seconds()) == span
}

// Each item of a list is read as an option of its own, so it takes the same forms as a single
// value, and gets the same messages.
data OneLimit { fault_limit: Size }
data OneWindow { window: Span }

OneLimit is cli.Cli
OneWindow is cli.Cli

// Returns every pairing, by window and then by limit. Without a budget there's just one.
pub fn policies(limit_list: Str, window_list: Str, period: Span, budget: Budget?) -> Policies {
  (limit_items, window_items) = (limit_list.split(',').list(), window_list.split(',').list())
  if budget is none {
    if limit_items.size > 1 {
      fail refusal("--fault-limit can only be a list with --budget")
    }

    if window_items.size > 1 { fail refusal("--window can only be a list with --budget") }
  }

  if limit_items.size * window_items.size > max_settings {
    fail refusal("--fault-limit and --window make more than {max_settings} settings")
  }

  limits = read_limits(limit_items)
  read_windows(window_items, period).flat_map(window => {
    limits.map(fault_limit => Policy { period: period.seconds(), window, fault_limit, budget })
  })
}

fn read_limits(items: [Str]) -> List<Size> {
  limits = items.map(item => cli.parse<OneLimit>("coldtune", ["--fault-limit={item}"]).fault_limit)
  if items.size > 1 and items.any(has_leading_zero) {
    fail refusal("--fault-limit lists a number with a leading zero: write 1000, and not 1,000")
  }

  if Set.of(limits).size < limits.size { fail refusal("--fault-limit lists the same limit twice") }
  limits
}

fn has_leading_zero(number: Str) -> Bool {
  digits = number.trim_prefix("+").trim_prefix("-")
  digits.size > 1 and digits.starts_with("0")
}

fn read_windows(items: [Str], period: Span) -> List<Seconds> {
  windows = items.map(item => {
    Seconds(cli.parse<OneWindow>("coldtune", ["--window={item}"]).window.seconds())
  })

  if windows.any(window => window % period.seconds() != 0) {
    fail refusal("--window must be a multiple of --period")
  }

  if Set.of(windows).size < windows.size { fail refusal("--window lists the same window twice") }
  windows
}

fn refusal(message: LogLine) -> cli.Error { cli.invalid("coldtune", message) }
