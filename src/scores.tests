import ./container { Summary }
import ./policy { Budget, Percent }
import ./slots { Tally }

const any_budget = Budget { faults: 0, slot: 100, tolerance: 0 }
const any_policy = Policy { period: 1, window: 1, fault_limit: 0, budget: any_budget }

fn score(saved: i128, faults: Int, slots_over: Int, slots: i128 = 100) -> Score {
  Score {
    policy: any_policy,
    saved,
    held: 1 << 100,
    faults,
    slots,
    lasting_slots: slots,
    short_containers: 0,
    slots_over,
    worst_slot: 0,
  }
}

fn Score.tolerating(self, tolerance: Percent) -> Score {
  Score { ..self, policy: Policy { ..@policy, budget: Budget { ..any_budget, tolerance } } }
}

fn best_within(scores: [Score], tolerance: Percent) -> Size? {
  best(scores.map(each => each.tolerating(tolerance)))
}

test "the share of slots that may be over is rounded down" {
  expect score(0, 0, slots_over: 1, slots: 50).tolerating(2).meets()
  expect not score(0, 0, slots_over: 1, slots: 49).tolerating(2).meets()
  expect not score(0, 0, slots_over: 1, slots: 1 << 70).tolerating(0).meets()
  expect score(0, 0, slots_over: 7, slots: 7).tolerating(100).meets()
}

test "the best saves most among those that meet the budget" {
  scores = [score(5, 0, slots_over: 0), score(9, 9, slots_over: 3), score(6, 9, slots_over: 2)]
  expect best_within(scores, 1) == 0 and best_within(scores, 2) == 2 and best_within(scores, 3) == 1
  expect best_within(scores[1..], 1) is none
}

test "one page-second decides, and a tie goes to fewer faults and then to the earlier row" {
  much = i128(1) << 90
  expect best([score(much, 0, 0), score(much + 1, 50, 0)]) == 1
  expect best([score(7, 3, 0), score(7, 2, 0), score(7, 2, 0), score(6, 0, 0)]) == 1
}

test "a score adds up its containers, but has the worst of their slots" {
  first = Summary {
    name: "a",
    pages: 10,
    lifetime: 100,
    threshold: none,
    slow_pages: 0,
    slow_page_seconds: 300,
    faults: 70,
    worst_window: 60,
    slots: Tally { count: 5, over: 2, worst: 40 },
  }

  second = Summary { ..first, pages: 20, faults: 31, slots: Tally { count: 3, over: 1, worst: 30 } }
  expect Score.of(Outcome { policy: any_policy, duration: 150, containers: [first, second] })
    == Score {
      policy: any_policy,
      saved: 600,
      held: 3000,
      faults: 101,
      slots: 8,
      lasting_slots: 8,
      short_containers: 0,
      slots_over: 3,
      worst_slot: 40,
    }
}
