import synonyms { Chaining, Graph, InvalidRule, Rule, Thesaurus, words }
import ./helpers { graph_of }

// Lists each edge that isn't an original word, as "from-to words weight rules".
fn substitutes(graph: Graph) -> List<Text> {
  var lines = List<Text>()
  for node in 0..=graph.query.size {
    for edge in graph.edges_from(node) {
      if edge.is_original() { continue }
      lines.push("{edge.from}-{edge.to} {edge.words.join(" ")} {edge.weight} {edge.rules()}")
    }
  }

  lines
}

fn expand(rules: [Rule], query: Str, chaining: Chaining = :chained) -> List<Text> {
  substitutes(Thesaurus.new(rules, chaining).expand(words(query)))
}

test "the first bad rule is refused, by its position" {
  rules = [Rule.two_way(["a", "b"]), Rule.one_way("a", ["c"], 2.0), Rule.one_way("", ["c"])]
  expect Thesaurus.new(rules) fails InvalidRule { rule: 1, problem: :weight_out_of_range }
  expect "{InvalidRule { rule: 2, problem: :empty_phrase }}"
    == "synonym rule 2 is invalid: each phrase needs at least one word"
}

test "each node's first edge is the query's own word" {
  graph = graph_of("red couch", [Rule.one_way("red couch", ["divan"])])
  for node, word in graph.query {
    edge = graph.edges_from(node)[0]
    expect edge.is_original() and edge.rules().is_empty()
    expect edge.from == node and edge.to == node + 1 and edge.words == [word] and edge.weight == 1.0
  }

  expect graph.edges_from(2).is_empty() and graph.edge_count() == 3
}

test "a one-way rule doesn't run backward" {
  rules = [Rule.one_way("couch", ["sofa bed", "divan"], 0.5)]
  expect expand(rules, "red couch") == ["1-2 sofa bed 0.5 [0]", "1-2 divan 0.5 [0]"]
  expect expand(rules, "sofa bed divan").is_empty()
}

test "a two-way rule runs from each phrase to the others" {
  rules = [Rule.two_way(["ny", "new york", "big apple"], 0.5)]
  expect expand(rules, "ny") == ["0-1 new york 0.5 [0]", "0-1 big apple 0.5 [0]"]
  expect expand(rules, "big apple") == ["0-2 ny 0.5 [0]", "0-2 new york 0.5 [0]"]
  expect expand(rules, "big york").is_empty()
}

test "a two-way rule of one phrase is accepted, and adds no edge" {
  expect graph_of("couch", [Rule.two_way(["couch"])]).edge_count() == 1
}

test "phrases that overlap or nest all get edges" {
  rules = [
    Rule.one_way("new york", ["ny"]),
    Rule.one_way("new york city", ["nyc"]),
    Rule.one_way("city hall", ["town hall"]),
  ]

  expect expand(rules, "new york city hall")
    == ["0-2 ny 1 [0]", "0-3 nyc 1 [1]", "2-4 town hall 1 [2]"]
}

test "a substitute that's given twice gets one edge, with the better weight" {
  rules = [Rule.one_way("couch", ["sofa", "couch"], 0.25), Rule.two_way(["sofa", "couch"], 0.5)]
  expect expand(rules, "couch") == ["0-1 sofa 0.5 [1]"]
}

test "3 to the power of 100 readings take 300 edges" {
  thesaurus = Thesaurus.new([Rule.two_way(["couch", "sofa", "sofa bed"])])
  expect thesaurus.expand(words("couch ".repeat(100))).edge_count() == 300
}

test "rules chain, and their weights multiply, unless the owner turns that off" {
  rules = [Rule.one_way("sofa", ["settee"], 0.5), Rule.one_way("couch", ["sofa"], 0.5)]
  expect expand(rules, "couch") == ["0-1 sofa 0.5 [1]", "0-1 settee 0.25 [1, 0]"]
  expect expand(rules, "couch", :direct) == ["0-1 sofa 0.5 [1]"]
}

test "a chain doesn't go backward through a one-way rule" {
  rules = [Rule.one_way("couch", ["furniture"]), Rule.one_way("table", ["furniture"])]
  expect expand(rules, "couch") == ["0-1 furniture 1 [0]"]
}

test "a strong chain beats a weak rule, and a rule beats an equal chain" {
  chain = [Rule.one_way("a", ["b"]), Rule.one_way("b", ["c"], 0.5)]
  expect expand(chain + [Rule.one_way("a", ["c"], 0.25)], "a")[1] == "0-1 c 0.5 [0, 1]"
  expect expand(chain + [Rule.one_way("a", ["c"], 0.5)], "a")[1] == "0-1 c 0.5 [2]"
}

test "of two equal chains, the shorter is named, whichever is listed first" {
  long = [Rule.one_way("a", ["b"]), Rule.one_way("b", ["c"], 0.9), Rule.one_way("c", ["z"], 0.6)]
  short = [Rule.one_way("a", ["y"], 0.6), Rule.one_way("y", ["z"], 0.9)]
  expect expand(long[..] + short, "a").has("0-1 z 0.54 [3, 4]")
  expect expand(short[..] + long, "a").has("0-1 z 0.54 [0, 1]")
}

test "of two chains that rounding makes equal, the one that was heavier on the way is named" {
  rules = [
    Rule.one_way("a", ["b"], 0.9),
    Rule.one_way("b", ["c"], 0.8),
    Rule.one_way("a", ["c"], 0.72),
    Rule.one_way("c", ["d"], 0.7),
  ]

  expect 0.9 * 0.8 * 0.7 == 0.72 * 0.7
  expect expand(rules, "a")[1..] == ["0-1 c 0.7200000000000001 [0, 1]", "0-1 d 0.504 [0, 1, 3]"]
}

test "a rule doesn't rewrite a piece of a substitute" {
  rules = [Rule.one_way("couch", ["sofa bed"]), Rule.one_way("bed", ["cot"])]
  expect expand(rules, "couch") == ["0-1 sofa bed 1 [0]"]
}

test "a rule doesn't join a substitute to the word beside it" {
  rules = [Rule.one_way("couch", ["sofa"]), Rule.one_way("sofa bed", ["futon"])]
  expect expand(rules, "couch bed") == ["0-1 sofa 1 [0]"]
}

test "circular rules finish, even at full weight" {
  rules = [Rule.one_way("a", ["b"]), Rule.one_way("b", ["c"]), Rule.one_way("c", ["a", "b"])]
  expect expand(rules, "a") == ["0-1 b 1 [0]", "0-1 c 1 [0, 1]"]
}

test "a rule whose answer contains its own phrase finishes" {
  expect expand([Rule.one_way("bye", ["bye bye"])], "bye") == ["0-1 bye bye 1 [0]"]
}

test "a circle of 50,000 rules is followed all the way around" {
  size = 50_000
  rules = List.filled_by(size, n => Rule.one_way("w{n}", ["w{(n + 1) % size}"]))
  graph = Thesaurus.new(rules).expand(["w0"])
  expect graph.edge_count() == size
  expect graph.edges_from(0)[size - 1].rules() == List.filled_by(size - 1, n => Size(n))
}
