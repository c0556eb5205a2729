import sim
import synonyms { Cap, Chaining, Graph, Phrase, PhraseList, Rule, Thesaurus, TooManyEdges, words }
import ./helpers { shop_phrases, shop_rules, thesaurus_of }

fn shop() -> Thesaurus { thesaurus_of(shop_rules, shop_phrases) }

fn edges_of(graph: Graph) -> List<Text> {
  var lines = List<Text>()
  for node in 0..graph.query.size {
    for edge in graph.edges_from(node) { lines.push("{node}-{edge.to} {edge.words.join(" ")}") }
  }

  lines
}

fn numbered(count: Size) -> Phrase { List.filled_by(count, n => "w{n}") }

fn bytes_to_refuse(thesaurus: Thesaurus, query: [Text], max_edges: Cap) -> Int {
  expect thesaurus.expand_within(query, max_edges) fails TooManyEdges { .. }

  // An `expect` allocates the first time that it runs, so it's left out of what's measured.
  sim.bytes_allocated(() => {
    _ = thesaurus.expand_within(query, max_edges) catch _ {}
  })
}

test "a graph within the cap is whole" {
  graph = shop().expand_within(words("couch hot dog"), each(5, 6, Int.max_value()))
  expect edges_of(graph) == ["0-1 couch", "0-1 sofa", "1-2 hot", "1-3 frankfurter", "2-3 dog"]
}

test "a graph with one edge too many is refused, and the refusal names the cap" {
  expect shop().expand_within(words("couch hot dog"), 4) fails TooManyEdges { max_edges: 4 }
  expect "{TooManyEdges { max_edges: 4 }}" == "the query's graph has more edges than the cap of 4"
}

test "the query's own words count, so a cap of 0 allows only the empty query" {
  expect shop().expand_within([], 0).edge_count() == 0
  expect shop().expand_within(words("red"), 0) fails TooManyEdges { max_edges: 0 }
  expect shop().expand_within(words("red chair"), 2).edge_count() == 2
}

test "the edges that chains add count toward the cap, unless rules don't chain" {
  rules = [Rule.two_way(["apple", "fruit"], 0.5), Rule.two_way(["apple", "mac"], 0.5)]
  chained = Thesaurus.new(rules)
  expect chained.expand_within(words("fruit"), 2) fails TooManyEdges { max_edges: 2 }
  graph = chained.expand_within(words("fruit"), 3)
  found = graph.find_best(words("mac")) else panic("the rules lead to it")
  expect graph.edge_count() == 3 and found.score == 0.25 and found.parts[0].rules == [0, 1]

  direct = Thesaurus.new(rules, :direct)
  expect direct.expand_within(words("fruit"), 1) fails TooManyEdges { max_edges: 1 }
  smaller = direct.expand_within(words("fruit"), 2)
  expect smaller.edge_count() == 2 and smaller.find_best(words("mac")) is none
}

test "a refusal doesn't pay for the rest of a long chain" {
  thesaurus = Thesaurus.new(List.filled_by(4_999, n => Rule.two_way(["w{n}", "w{n + 1}"])))
  expect bytes_to_refuse(thesaurus, numbered(10), 100) < 100_000
}

// The ways in which a graph can get large.
type Shape = chain | one_group | rule_for_each | long_query

fn thesaurus_and_query(shape: Shape, chaining: Chaining, size: Size) -> (Thesaurus, Phrase) {
  all = numbered(size)
  match shape {
    :chain => {
      rules = List.filled_by(size, n => Rule.two_way(["w{n}", "w{n + 1}"]))
      (Thesaurus.new(rules), numbered(10))
    }
    :one_group => (Thesaurus.new([Rule.two_way(all.map(word => word[..]))], chaining), numbered(1))
    :rule_for_each =>
      (Thesaurus.new(all.map(word => Rule.one_way("w0", [word])), chaining), numbered(1))
    :long_query => (Thesaurus.new([], chaining, PhraseList.new([all[size - 2..]])), all)
  }
}

test "a refusal costs the same however much of the graph is left" (cap: u8, chaining: Chaining) {
  shape = each(Shape.all)
  costs = [300, 1_200].map(size => {
    (thesaurus, query) = thesaurus_and_query(shape, chaining, size)
    bytes_to_refuse(thesaurus, query, cap)
  })

  expect costs[0] == costs[1]
}

test "substitutes that the list rules out cost nothing" {
  costs = [300, 1_200].map(size => {
    rules = List.filled_by(size, n => Rule.two_way(["w{n}", "w{n + 1}"]))
    thesaurus = Thesaurus.new(rules, listed: PhraseList.new([numbered(2)]))
    sim.bytes_allocated(() => { _ = thesaurus.expand_within(numbered(2), 2) })
  })

  expect costs[0] == costs[1]
}
