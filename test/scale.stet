// Runs large inputs of several shapes, and compares the picks with a walk down a full sort. It
// prints how long each of the two took, and then does the same with and without reserves, and
// with pins.

import random
import shortlist { BadPin, Caps, Pick }

data Article { score: Int, section: Text, author: Text }
data WrongAnswer { shape: Text }

const article_count = 1_000_000

fn articles_with(authors: Int, score_of: fn(Int) -> Int) -> List<Article> {
  var rng = random.new(1)
  List.filled_by(article_count, index => {
    section = "section {rng.below(20)}"
    Article { score: score_of(index), section, author: "author {rng.below(authors)}" }
  })
}

fn plain_picks(articles: [Article], total: Size, per_section: Size) -> List<Size> {
  var ranked = List.filled_by(articles.size, index => Size(index))
  ranked.sort_with((a, b) => articles[a].score > articles[b].score)

  var picks = List<Size>(), taken = Map<Text, Int>(), authors = Set<(Text, Text)>()
  for index in ranked {
    if picks.size == total { break }
    Article { section, author, .. } = articles[index]
    if (taken.get(section) else 0) == per_section or authors.has((section, author)) { continue }
    taken.increment(section)
    authors.add((section, author))
    picks.push(index)
  }

  picks
}

fn run(shape: Str, articles: [Article], total: Size, per_section: Size) {
  start = Clock.monotonic()
  list = shortlist.select(
    articles,
    (a, b) => a.score > b.score,
    article => [article.section, article.author],
    Caps { total, per_level: [per_section, 1] },
  )

  selected = Clock.monotonic()
  expected = plain_picks(articles, total, per_section)
  sorted = Clock.monotonic()

  if list.picks.map(pick => pick.index) != expected { fail WrongAnswer { shape } }
  Console.print("{shape}: {(selected - start).ms()} ms (full sort: {(sorted - selected).ms()} ms)")
}

// Times a front page with and without reserves, and checks that each reserve is met or reported.
fn run_reserved(shape: Str, articles: [Article], caps: Caps, reserves: Map<List<Text>, Size>) {
  start = Clock.monotonic()
  plain = shortlist.select(articles, has_higher_score, categories_of, caps)
  middle = Clock.monotonic()
  list = shortlist.select_with_reserves(articles, has_higher_score, categories_of, caps, reserves)
  end = Clock.monotonic()

  if list.picks.size != plain.picks.size { fail WrongAnswer { shape } }
  for category, reserve in reserves {
    picked = list.picks.count(pick => categories_of(articles[pick.index]).starts_with(category))
    is_listed = list.shortfalls.any(each => each.category == category)
    if is_listed != (picked < reserve) { fail WrongAnswer { shape } }
  }

  Console.print("{shape}: {(end - middle).ms()} ms (no reserves: {(middle - start).ms()} ms)")
}

fn has_higher_score(a: Article, b: Article) -> Bool { a.score > b.score }
fn categories_of(article: Article) -> List<Text> { [article.section, article.author] }

fn in_sections(count: Int, reserve: Size) -> Map<List<Text>, Size> {
  Map.of_pairs(List.filled_by(count, at => (List.filled(1, "section {at}"), reserve)))
}

// The only two articles in arts are the worst of all, and arrive first.
fn run_worst_reserved() {
  articles = List.filled_by(article_count, score => {
    Article { score, section: if score < 2 { "arts" } else { "news" }, author: "" }
  })

  caps = Caps { total: 10 }
  reserves: Map<List<Text>, Size> = Map.of_pairs([(["arts"], 1)])
  list = shortlist.select_with_reserves(articles, has_higher_score, categories_of, caps, reserves)
  best = List.filled_by(9, place => Pick { index: 999_999 - place, replacement: 999_990 })
  shape = "a reserve for the two worst"
  if list.picks != best + [Pick { index: 1, replacement: 0 }] { fail WrongAnswer { shape } }
  run_reserved(shape, articles, caps, reserves)
}

// Times a front page with and without pins, checks that it begins with them, and returns its picks.
fn run_pinned(shape: Str, articles: [Article], caps: Caps, pins: [Int]) -> List<Pick> {
  start = Clock.monotonic()
  plain = shortlist.select(articles, has_higher_score, categories_of, caps)
  middle = Clock.monotonic()
  list = shortlist.select_with_pins(articles, has_higher_score, categories_of, caps, pins)
  end = Clock.monotonic()

  begins_with_pins = list.picks.map(pick => Int(pick.index)).starts_with(pins)
  if list.picks.size != plain.picks.size or not begins_with_pins { fail WrongAnswer { shape } }
  Console.print("{shape}: {(end - middle).ms()} ms (no pins: {(middle - start).ms()} ms)")
  list.picks
}

// The articles arrive worst first. The very worst is pinned, and then every one of them.
fn run_worst_pinned() {
  articles = List.filled_by(article_count, score => Article { score, section: "news", author: "" })
  caps = Caps { total: 10 }
  best = List.filled_by(9, place => Pick { index: 999_999 - place, replacement: 999_990 })
  shape = "the worst is pinned"
  picks = run_pinned(shape, articles, caps, [0])
  if picks != [Pick { index: 0, replacement: 999_990 }] + best { fail WrongAnswer { shape } }

  pins = List.filled_by(article_count, index => Int(index))
  _ = shortlist.select_with_pins(
    articles, has_higher_score, categories_of, caps, pins,
  ) catch BadPin { index: 10, .. } {
    return
  }

  fail WrongAnswer { shape: "a million pins for ten places" }
}

// Each article is in a section of its own, and all but the pinned one have a reserve.
fn run_crowded_pin() {
  articles = List.filled_by(20_001, at => Article { score: -at, section: "s\n{at}", author: "" })
  reserves = Map.of(articles[1..], article => (List.filled(1, article.section), Size(1)))
  shape = "20,000 reserves in a pin's way"
  _ = shortlist.select_with_pins(
    articles,
    has_higher_score,
    categories_of,
    Caps { total: 20_000 },
    [0],
    reserves,
  ) catch BadPin(bad) {
    is_complete = bad.reason == :reserved_for(reserves.keys())
    if is_complete and "{bad}".ends_with(` or "s\n10" or 19990 more`) { return }
    fail WrongAnswer { shape }
  }

  fail WrongAnswer { shape }
}

fn main() {
  var rng = random.new(2)
  shuffled = articles_with(100_000, _ => rng.below(1 << 40))
  run("10 picks, random order", shuffled, 10, 3)
  run("100,000 picks, random order", shuffled, 100_000, 6000)
  run("10 picks, worst first", articles_with(100_000, index => index), 10, 3)
  run("10 picks, all tied", articles_with(100_000, _ => 0), 10, 3)
  run("too few authors to fill the list", articles_with(2, _ => rng.below(1 << 40)), 1000, 3)

  page = Caps { total: 10, per_level: [3, 1] }
  run_reserved("six reserves, random order", shuffled, page, in_sections(6, 1))
  run_reserved("six reserves, all tied", articles_with(100_000, _ => 0), page, in_sections(6, 1))
  run_reserved("six reserves, worst first", articles_with(9, at => at), page, in_sections(6, 1))
  few_authors = articles_with(2, _ => rng.below(1 << 40))
  run_reserved("reserves that can't be filled", few_authors, page, in_sections(3, 3))
  run_reserved("reserves with few authors", few_authors, page, in_sections(10, 1))

  // With no reserves, the first few articles would turn all the others away on arrival.
  late = articles_with(100_000, index => if index < 100 { article_count } else { index })
  deep = Map.of(late[100..106], article => (categories_of(article), Size(1)))
  run_reserved("reserves for single authors", late, page, deep)
  rising = List.filled_by(article_count, index => {
    section = if index < 100 { "section {index}" } else { "section {100 + index % 6}" }
    Article { ..late[index], section }
  })

  sections = Map.of(rising[100..106], article => (List.filled(1, article.section), Size(1)))
  run_reserved("only the reserved sections come worst first", rising, page, sections)

  large = Caps { total: 100_000, per_level: [6000, 1] }
  run_reserved("100,000 picks, all reserved", shuffled, large, in_sections(20, 5000))
  run_worst_reserved()

  _ = run_pinned("one pin, random order", shuffled, page, [500_000])
  many = List.filled_by(50_000, at => 999_999 - 7 * at)
  _ = run_pinned("100,000 picks, half pinned", shuffled, Caps { total: 100_000 }, many)
  run_worst_pinned()
  run_crowded_pin()
}
