// Chooses a front page of five articles, with at most two from any section, and one from any author
// within a section. Opinion gets only one place.

import shortlist { Caps, Limit }

data Article { title: Text, section: Text, author: Text, score: Int }

const articles: List<Article> = [
  Article { title: "Bridge reopens", section: "news", author: "Ann", score: 88 },
  Article { title: "Cup final report", section: "sport", author: "Cy", score: 90 },
  Article { title: "Mayor resigns", section: "news", author: "Ann", score: 97 },
  Article { title: "Ban the leaf blower", section: "opinion", author: "Di", score: 81 },
  Article { title: "Flood warning", section: "news", author: "Bo", score: 93 },
  Article { title: "New gallery opens", section: "arts", author: "Ed", score: 70 },
  Article { title: "In praise of buses", section: "opinion", author: "Bo", score: 79 },
  Article { title: "School wins prize", section: "news", author: "Flo", score: 75 },
  Article { title: "Marathon results", section: "sport", author: "Ann", score: 64 },
  Article { title: "Jazz in the park", section: "arts", author: "Flo", score: 52 },
]

fn titles(indexes: [Size]) -> Text { indexes.map(index => articles[index].title).join(", ") }

fn describe(limit: Limit) -> Text {
  name = if limit.category.is_empty() { "the page" } else { limit.category.join(" / ") }
  "{name} has room for {limit.cap} ({titles(limit.filled_by)})"
}

fn main() {
  list = shortlist.select(
    articles,
    is_better: (a, b) => a.score > b.score,
    categories: article => [article.section, article.author],
    caps: Caps { total: 5, per_level: [2, 1], exceptions: Map.of_pairs([(["opinion"], 1)]) },
  )

  Console.print("Front page")
  for place, pick in list.picks {
    replacement = pick.replacement.map(index => articles[index].title) else "none"
    Console.print("  {place + 1}. {articles[pick.index].title} (replacement: {replacement})")
  }

  Console.print("Waiting list")
  Console.print("  {titles(list.waiting)}")

  Console.print("Left out")
  for index, article in articles {
    limit = list.excluded_by(index) else continue
    Console.print("  {article.title}: {describe(limit)}")
  }
}
