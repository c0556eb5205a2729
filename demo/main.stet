// Searches a few listings, and shows the query's graph and why each listing matched. Pass a query
// as arguments, or none to search for "red couch new york city".
import synonyms { Graph, Match, Rule, Thesaurus, prose_words }

const listings: List<Text> = [
  "crimson sofa bed nyc pickup only",
  "red settee big apple city views",
  "red sofa big york city",
  "vintage red couch new york city",
  "red sofa ny city centre",
  "red bed nyc",
]

fn shop_rules() -> List<Rule> {
  [
    Rule.two_way(["couch", "sofa"]),
    Rule.two_way(["sofa", "settee"], weight: 0.9),
    Rule.one_way("couch", ["sofa bed"], weight: 0.6),
    Rule.one_way("red", ["crimson"], weight: 0.8),
    Rule.two_way(["new york", "ny", "big apple"], weight: 0.9),
    Rule.two_way(["new york city", "nyc"]),
  ]
}

fn print_graph(graph: Graph) {
  for node in 0..graph.query.size {
    for edge in graph.edges_from(node) {
      Console.print("  {edge.from} -> {edge.to}  {edge.weight.to_fixed(2)}  {edge.words.join(" ")}")
    }
  }
}

fn print_match(listing: Str, found: Match) {
  Console.print("  {found.score.to_fixed(2)}  {listing}")
  for part in found.parts {
    if part.rules.is_empty() { continue }
    Console.print("        {part.words.join(" ")} for {part.original.join(" ")}, by {part.rules}")
  }
}

fn search(query: Str) {
  graph = Thesaurus.new(shop_rules()).expand(prose_words(query))
  Console.print("Graph of \"{query}\":")
  print_graph(graph)

  Console.print("Listings:")
  for listing in listings {
    if graph.find_best(prose_words(listing)) is some(found) {
      print_match(listing, found)
    } else {
      Console.print("  none  {listing}")
    }
  }
}

fn main() {
  args = Env.args().map(arg => "{arg}")
  search(if args.is_empty() { "red couch new york city" } else { args.join(" ") })
}
