// Chooses a front page of five articles, with at most two from any section, and one from any author
// within a section. Opinion gets only one place. Then it does so again with places reserved for
// arts and for science.

import shortlist { Caps, Limit, Overbooked, Shortlist }

data Article { title: Text, section: Text, author: Text, score: Int }

const articles: List<Article> = [
  Article { title: "Bridge reopens", section: "news", author: "Ann", score: 88 },
  Article { title: "Cup final report", section: "sport", author: "Cy", score: 90 },
  Article { title: "Mayor resigns", section: "news", author: "Ann", score: 97 },
  Article { title: "Ban the leaf blower", section: "opinion", author: "Di", score: 81 },
  Article { title: "Flood warning", section: "news", author: "Bo", score: 93 },
  Article { title: "New gallery opens", section: "arts", author: "Ed", score: 70 },
  Article { title: "In praise of buses", section: "opinion", author: "Bo", score: 79 },
  Article { title: "School wins prize", section: "news", author: "Flo", score: 75 },
  Article { title: "Marathon results", section: "sport", author: "Ann", score: 64 },
  Article { title: "Jazz in the park", section: "arts", author: "Flo", score: 52 },
]

fn titles(indexes: [Size]) -> Text { indexes.map(index => articles[index].title).join(", ") }

fn name_of(category: [Text]) -> Text {
  if category.is_empty() { "the page" } else { category.join(" / ") }
}

fn describe(limit: Limit) -> Text {
  "{name_of(limit.category)} has room for {limit.cap} ({titles(limit.filled_by)})"
}

fn print_page(heading: Str, list: Shortlist) {
  Console.print(heading)
  for place, pick in list.picks {
    replacement = pick.replacement.map(index => articles[index].title) else "none"
    Console.print("  {place + 1}. {articles[pick.index].title} (replacement: {replacement})")
    if list.needed_by(pick.index) is some(category) {
      Console.print("     needed by {name_of(category)}")
    }
  }

  Console.print("Waiting list")
  Console.print("  {titles(list.waiting)}")

  Console.print("Left out")
  for index, article in articles {
    limit = list.excluded_by(index) else continue
    Console.print("  {article.title}: {describe(limit)}")
    behind = list.filled_behind(index)
    if not behind.is_empty() { Console.print("     passed over for {titles(behind)}") }
  }

  for short in list.shortfalls {
    Console.print("Short: {name_of(short.category)} reserved {short.reserved}, got {short.picked}")
  }
}

fn has_higher_score(a: Article, b: Article) -> Bool { a.score > b.score }
fn categories_of(article: Article) -> List<Text> { [article.section, article.author] }

fn print_with_reserves(caps: Caps, reserves: Map<List<Text>, Size>) {
  list = shortlist.select_with_reserves(
    articles,
    is_better: has_higher_score,
    categories: categories_of,
    caps,
    reserves,
  ) catch Overbooked(refusal) {
    Console.print("\nThose reserves are refused: {refusal}")
    return
  }

  print_page("\nFront page with reserves", list)
}

fn main() {
  caps = Caps { total: 5, per_level: [2, 1], exceptions: Map.of_pairs([(["opinion"], 1)]) }
  print_page("Front page", shortlist.select(articles, has_higher_score, categories_of, caps))
  print_with_reserves(caps, Map.of_pairs([(["arts"], 2), (["science"], 1)]))
  print_with_reserves(caps, Map.of_pairs([(["opinion"], 2)]))
}
