// Runs large inputs of several shapes, and compares the picks with a walk down a full sort. It
// prints how long each of the two took.

import random
import shortlist { Caps }

data Article { score: Int, section: Text, author: Text }
data WrongAnswer { shape: Text }

const article_count = 1_000_000

fn articles_with(authors: Int, score_of: fn(Int) -> Int) -> List<Article> {
  var rng = random.new(1)
  List.filled_by(article_count, index => {
    section = "section {rng.below(20)}"
    Article { score: score_of(index), section, author: "author {rng.below(authors)}" }
  })
}

fn plain_picks(articles: [Article], total: Size, per_section: Size) -> List<Size> {
  var ranked = List.filled_by(articles.size, index => Size(index))
  ranked.sort_with((a, b) => articles[a].score > articles[b].score)

  var picks = List<Size>(), taken = Map<Text, Int>(), authors = Set<(Text, Text)>()
  for index in ranked {
    if picks.size == total { break }
    Article { section, author, .. } = articles[index]
    if (taken.get(section) else 0) == per_section or authors.has((section, author)) { continue }
    taken.increment(section)
    authors.add((section, author))
    picks.push(index)
  }

  picks
}

fn run(shape: Str, articles: [Article], total: Size, per_section: Size) {
  start = Clock.monotonic()
  list = shortlist.select(
    articles,
    (a, b) => a.score > b.score,
    article => [article.section, article.author],
    Caps { total, per_level: [per_section, 1] },
  )

  selected = Clock.monotonic()
  expected = plain_picks(articles, total, per_section)
  sorted = Clock.monotonic()

  if list.picks.map(pick => pick.index) != expected { fail WrongAnswer { shape } }
  Console.print("{shape}: {(selected - start).ms()} ms (full sort: {(sorted - selected).ms()} ms)")
}

fn main() {
  var rng = random.new(2)
  shuffled = articles_with(100_000, _ => rng.below(1 << 40))
  run("10 picks, random order", shuffled, 10, 3)
  run("100,000 picks, random order", shuffled, 100_000, 6000)
  run("10 picks, worst first", articles_with(100_000, index => index), 10, 3)
  run("10 picks, all tied", articles_with(100_000, _ => 0), 10, 3)
  run("too few authors to fill the list", articles_with(2, _ => rng.below(1 << 40)), 1000, 3)
}
