import random
import ./tests/helpers/contests { random_contest }
import ./tests/helpers/model { Contest }

// Offers 2,000 items, and returns the most candidates that the pool held after any of them.
fn most_held(
  is_ahead: fn(Size, Size) -> Bool,
  path_of: fn(Size) -> List<Text>,
  caps: Caps,
  reserves: Reserves = Reserves.empty(),
) -> Size {
  var pool = Pool {}, most = 0
  for index in 0..2000 {
    pool.offer(index, is_ahead, path_of, caps, reserves)
    most = max(most, pool.candidates.size)
  }

  pool.trim(is_ahead, caps, reserves)
  extra = pool.candidates.size - pool.walk.picks.size - pool.walk.waiting.size
  expect 0 <= extra <= reserves.places.size
  most
}

// Each item beats all those before it, so none can be turned away on arrival.
fn is_later(a: Size, b: Size) -> Bool { a > b }

test "the pool doesn't grow with the number of items or categories" {
  caps = Caps { total: 10, per_level: [3, 1] }
  expect most_held(is_later, index => ["{index % 7}", "{index}"], caps) <= 30
  expect most_held(is_later, index => ["{index}", "{index}"], caps) <= 30
  expect most_held(is_later, index => ["{index / 100}", "{index % 2}"], caps) <= 30
}

test "the pool stays small if the inner caps are what limits the shortlist" {
  caps = Caps { total: 1_000_000, per_level: [2] }
  expect most_held(is_later, index => ["{index % 3}"], caps) <= 18
}

test "the pool holds nothing if nothing can be picked" {
  expect most_held(is_later, _ => [], Caps { total: 0 }) == 0
  expect most_held(is_later, index => ["{index}"], Caps { total: 5, per_level: [0] }) == 0
}

test "the pool holds at most three candidates for each pick, in any order of arrival" (seed: u32) {
  var rng = random.new(seed)
  Contest { items, caps, .. } = random_contest(edit rng, :plain, size_limit: 600)
  paths = items.map(item => item.path)
  expect_few_held(paths, caps, (a, b) => (items[a].score, a) > (items[b].score, b))
  expect_few_held(paths, caps, is_later)
  expect_few_held(paths, caps, (a, b) => a < b)
  expect_few_held(paths, caps, (a, b) => (a + 1) % 3 == b % 3)  // This one is inconsistent.
}

test "with reserves too, the pool doesn't grow with the number of items or categories" {
  caps = Caps { total: 10, per_level: [3, 1] }
  reserves = Reserves.within(caps, Map.of_pairs([(["0"], 2), (["1", "1"], 1), (["none"], 3)]))
  expect most_held(is_later, index => ["{index % 7}", "{index}"], caps, reserves) <= 103
  expect most_held(is_later, index => ["{index}", "{index}"], caps, reserves) <= 103
  expect most_held(is_later, index => ["{index / 100}", "{index % 2}"], caps, reserves) <= 103
}

test "the pool holds at most ten candidates for each pick, and one for each reserve" (seed: u32) {
  var rng = random.new(seed)
  Contest { items, caps, reserves: wanted, .. } = random_contest(edit rng, :with_reserves, 600)
  reserves = Reserves.within(caps, wanted)
  paths = items.map(item => item.path)
  expect_few_held(paths, caps, (a, b) => (items[a].score, a) > (items[b].score, b), reserves)
  expect_few_held(paths, caps, is_later, reserves)
  expect_few_held(paths, caps, (a, b) => (a + 1) % 3 == b % 3, reserves)
}

fn expect_few_held(
  paths: [List<Text>],
  caps: Caps,
  is_ahead: fn(Size, Size) -> Bool,
  reserves: Reserves = Reserves.empty(),
) {
  pick_count = walk_best(paths.size, is_ahead, index => paths[index], caps, reserves).picks.size
  most = (if reserves.places.is_empty() { 3 } else { 10 }) * pick_count + reserves.places.size
  var pool = Pool {}
  for index in 0..paths.size {
    pool.offer(index, is_ahead, at => paths[at], caps, reserves)
    expect pool.candidates.size <= most
    expect pool.walk.runners_up.size <= most + 1 + reserves.places.size
  }
}
