// The reasons for which a trace is refused.
import ./events { Malformed }
import ./pages { PageCount }
import ./policy { Seconds }

// All but the first are lines that are well formed, but don't fit with the lines before them.
pub type Problem =
  | malformed(Malformed)
  | time_goes_back(previous: Seconds)
  | bad_name
  | already_running(name: Text)
  | not_running(name: Text)
  | no_such_page(page: Size, total: PageCount)

pub fn Problem.message(self) -> Text {
  match self {
    :malformed(reason) => reason.message
    :time_goes_back(previous) => "the time is before the previous event's, which was {previous}"
    :bad_name => "a name must be UTF-8, with no control characters"
    :already_running(name) => "{name} is already running"
    :not_running(name) => "{name} isn't running"
    :no_such_page(page, total) => "there's no page {page}: the container's last is {total - 1}"
  }
}

// `time` is how far the trace's clock had got. The scans up to then still happen.
pub data BadLine { number: Size, time: Seconds, problem: Problem }
