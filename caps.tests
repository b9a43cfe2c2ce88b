import sim
import tasks

test "a category has its own cap, or else its level's" {
  caps = Caps {
    total: 10,
    per_level: [3, none, 1],
    exceptions: Map.of_pairs([(["sport"], 5), (["news", "Ann"], 0)]),
  }

  expect caps.cap_on([]) == 10
  expect caps.cap_on(["news"]) == 3
  expect caps.cap_on(["sport"]) == 5
  expect caps.cap_on(["news", "Ann"]) == 0
  expect caps.cap_on(["sport", "Ann"]) is none
  expect caps.cap_on(["sport", "Ann", "golf"]) == 1
  expect caps.cap_on(["sport", "Ann", "golf", "May"]) is none
}

fn with_exception(category: [Text]) -> Caps {
  Caps { total: 10, exceptions: Map.of_pairs([(copy category, 5)]) }
}

test "an exception for the whole shortlist panics, where it would otherwise be ignored" {
  sim.allow_panics(1)
  expect with_exception(["sport"]).cap_on(["sport"]) == 5
  expect tasks.isolated(() => with_exception([])) fails tasks.StopReport { reason: :panic, .. }
}
