test "a category has its own cap, or else its level's" {
  caps = Caps {
    total: 10,
    per_level: [3, none, 1],
    exceptions: Map.of_pairs([(["sport"], 5), (["news", "Ann"], 0)]),
  }

  expect caps.cap_on([]) == 10
  expect caps.cap_on(["news"]) == 3
  expect caps.cap_on(["sport"]) == 5
  expect caps.cap_on(["news", "Ann"]) == 0
  expect caps.cap_on(["sport", "Ann"]) is none
  expect caps.cap_on(["sport", "Ann", "golf"]) == 1
  expect caps.cap_on(["sport", "Ann", "golf", "May"]) is none
}
