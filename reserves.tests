import sim
import tasks

fn reserve(caps: Caps, places: [(List<Text>, Size)]) -> Reserves {
  Reserves.within(caps, Map.of(places, pair => pair))
}

test "the whole shortlist needs the sum of what its categories need" {
  expect reserve(Caps { total: 3 }, [(["news"], 2), (["sport"], 2)]) fails Overbooked {
    category: [],
    needs: 4,
    cap: 3,
  }

  expect reserve(Caps { total: 4 }, [(["news"], 2), (["sport"], 2)]).on(["sport"]) == 2
}

test "a category needs the sum of those inside it, even if it has no reserve itself" {
  caps = Caps { total: 10, per_level: [3] }
  expect reserve(caps, [(["news", "local"], 2), (["news", "world"], 2)]) fails Overbooked {
    category: ["news"],
    needs: 4,
    cap: 3,
  }
}

test "a category that's shut out can't have a reserve, unless that's 0" {
  caps = Caps { total: 10, exceptions: Map.of_pairs([(["opinion"], 0)]) }
  expect reserve(caps, [(["opinion"], 1)]) fails Overbooked {
    category: ["opinion"],
    needs: 1,
    cap: 0,
  }

  expect reserve(caps, [(["opinion"], 0)]).places.is_empty()
}

test "a reserve inside another counts toward it" {
  nested: List<(List<Text>, Size)> = [(["news"], 3), (["news", "local"], 2)]
  expect reserve(Caps { total: 3 }, nested).on(["news", "local"]) == 2
  expect reserve(Caps { total: 2 }, nested) fails Overbooked { category: [], needs: 3, cap: 2 }
}

test "the category that's named has no overbooked category inside it" {
  caps = Caps { total: 1, per_level: [1, 1] }
  expect reserve(caps, [(["news"], 5), (["news", "local"], 2)]) fails Overbooked {
    category: ["news", "local"],
    needs: 2,
    cap: 1,
  }
}

test "reserves that add up to more than an Int can hold are refused with their exact sum" {
  huge: List<(List<Text>, Size)> = List.filled_by(1024, at => (["{at}"], 1 << 56))
  sum = i128(1 << 56) * 1024
  expect reserve(Caps { total: 10 }, huge) fails Overbooked { category: [], needs: sum, cap: 10 }
}

test "a refusal can be shown to an editor" {
  expect "{Overbooked { category: [], needs: 4, cap: 3 }}"
    == "the whole shortlist needs 4 and has a cap of 3"
  expect "{Overbooked { category: ["news", "Ann"], needs: 2, cap: 1 }}"
    == "news/Ann needs 2 and has a cap of 1"
}

test "a reserve for the whole shortlist panics, as an exception for it does" {
  sim.allow_panics(1)
  expect reserve(Caps { total: 3 }, [([], 0)]).places.is_empty()
  expect tasks.isolated(() => reserve(Caps { total: 3 }, [([], 1)])) fails tasks.StopReport {
    reason: :panic,
    ..,
  }
}
