// What the operator chooses, which is the same for every container.

// A time in a trace, or the distance between two.
pub type Seconds = Size

pub data Policy {
  period: Seconds,    // from one scan to the next
  window: Seconds,    // how far back a decision looks
  fault_limit: Size,  // for each container in each window
} where 1 <= period <= window, window % period == 0

pub fn Policy.periods_per_window(self) -> Size { @window / @period }
