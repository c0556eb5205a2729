import synonyms { Graph, InvalidRule, Rule, Thesaurus, words }

// Lists each edge that isn't an original word, as "from-to words weight rules".
fn substitutes(graph: Graph) -> List<Text> {
  var lines = List<Text>()
  for node in 0..=graph.query.size {
    for edge in graph.edges_from(node) {
      if edge.is_original() { continue }
      lines.push("{edge.from}-{edge.to} {edge.words.join(" ")} {edge.weight} {edge.rules()}")
    }
  }

  lines
}

fn expand(rules: [Rule], query: Str) -> List<Text> {
  substitutes(Thesaurus.new(rules).expand(words(query)))
}

test "the first bad rule is refused, by its position" {
  rules = [Rule.two_way(["a", "b"]), Rule.one_way("a", ["c"], 2.0), Rule.one_way("", ["c"])]
  expect Thesaurus.new(rules) fails InvalidRule { rule: 1, problem: :weight_out_of_range }
  expect "{InvalidRule { rule: 2, problem: :empty_phrase }}"
    == "synonym rule 2 is invalid: each phrase needs at least one word"
}

test "each node's first edge is the query's own word" {
  graph = Thesaurus.new([Rule.one_way("red couch", ["divan"])]).expand(words("red couch"))
  for node, word in graph.query {
    edge = graph.edges_from(node)[0]
    expect edge.is_original() and edge.rules().is_empty()
    expect edge.from == node and edge.to == node + 1 and edge.words == [word] and edge.weight == 1.0
  }

  expect graph.edges_from(2).is_empty() and graph.edge_count() == 3
}

test "a one-way rule doesn't run backward" {
  rules = [Rule.one_way("couch", ["sofa bed", "divan"], 0.5)]
  expect expand(rules, "red couch") == ["1-2 sofa bed 0.5 [0]", "1-2 divan 0.5 [0]"]
  expect expand(rules, "sofa bed divan").is_empty()
}

test "a two-way rule runs from each phrase to the others" {
  rules = [Rule.two_way(["ny", "new york", "big apple"], 0.5)]
  expect expand(rules, "ny") == ["0-1 new york 0.5 [0]", "0-1 big apple 0.5 [0]"]
  expect expand(rules, "big apple") == ["0-2 ny 0.5 [0]", "0-2 new york 0.5 [0]"]
  expect expand(rules, "big york").is_empty()
}

test "phrases that overlap or nest all get edges" {
  rules = [
    Rule.one_way("new york", ["ny"]),
    Rule.one_way("new york city", ["nyc"]),
    Rule.one_way("city hall", ["town hall"]),
  ]

  expect expand(rules, "new york city hall")
    == ["0-2 ny 1 [0]", "0-3 nyc 1 [1]", "2-4 town hall 1 [2]"]
}

test "a substitute that's given twice gets one edge, with the better weight" {
  rules = [Rule.one_way("couch", ["sofa", "couch"], 0.25), Rule.two_way(["sofa", "couch"], 0.5)]
  expect expand(rules, "couch") == ["0-1 sofa 0.5 [1]"]
}

test "3 to the power of 100 readings take 300 edges" {
  thesaurus = Thesaurus.new([Rule.two_way(["couch", "sofa", "sofa bed"])])
  expect thesaurus.expand(words("couch ".repeat(100))).edge_count() == 300
}
