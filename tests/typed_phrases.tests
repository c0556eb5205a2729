// Listed phrases that stand in the query. Those in a document are in listed.tests.

import synonyms { Allowance, Graph, Match, PhraseList, Rule, Thesaurus, strict, words }

const rules: List<Rule> = [
  Rule.two_way(["couch", "sofa"]),
  Rule.two_way(["puppy", "dog"]),
  Rule.one_way("hot dog", ["frankfurter"], 0.75),
  Rule.one_way("sofa bed", ["futon"], 0.75),
]

fn graph_of(
  query: Str,
  more_rules: [Rule] = [],
  phrases: [Str] = ["sofa bed", "hot dog", "bed frame"],
) -> Graph {
  Thesaurus.new(rules + more_rules, listed: PhraseList.new(phrases.map(words))).expand(words(query))
}

fn up_to(limit: Int) -> Allowance { Allowance.new(limit, weight: 0.5) }

fn outline(found: Match) -> (Int, Int, F64) { (found.start, found.end, found.score) }

fn best(graph: Graph, document: Str, allowance: Allowance = strict) -> (Int, Int, F64)? {
  graph.find_best(words(document), allowance).map(outline)
}

test "a listed phrase that I type is matched as typed, or replaced whole" {
  graph = graph_of("hot dog")
  expect best(graph, "my hot puppy") is none
  expect best(graph, "my hot dog") == (1, 3, 1.0)
  expect best(graph, "a frankfurter") == (1, 2, 0.75)
  expect graph.edge_count() == 3
}

test "a phrase that isn't listed has its words' substitutes" {
  graph = graph_of("hot dog", phrases: [])
  expect graph.edge_count() == 4
  expect best(graph, "my hot puppy") == (1, 3, 1.0)
  expect best(graph_of("couch bed"), "sofa bed") == (0, 2, 1.0)
}

test "the same word has its substitutes outside the phrase" {
  graph = graph_of("dog hot dog")
  expect best(graph, "puppy hot dog") == (0, 3, 1.0)
  expect best(graph, "dog hot puppy") is none
}

test "no extra word lies inside a listed phrase that I type" {
  graph = graph_of("sofa bed")
  document = words(each("couch and bed", "sofa and bed"))
  expect graph.find_best(document, up_to(1)) is none
  expect graph.find_all(document, up_to(1)).is_empty()
  expect graph.match_whole(document, up_to(1)) is none
}

test "extra words may lie beside it, or between two that only touch" {
  expect best(graph_of("red sofa bed"), "red leather sofa bed", up_to(1)) == (0, 4, 0.5)
  expect best(graph_of("sofa bed cover"), "futon dust cover", up_to(1)) == (0, 3, 0.375)
  expect best(graph_of("hot dog sofa bed"), "hot dog on futon", up_to(1)) == (0, 4, 0.375)
}

test "listed phrases that overlap in the query are replaced together or not at all" {
  query = "sofa bed frame"
  expect best(graph_of(query), "futon frame") is none
  expect best(graph_of(query, phrases: ["sofa bed", "hot dog"]), "futon frame") == (0, 2, 0.75)
  expect best(graph_of(query, [Rule.one_way(query, ["futon frame"], 0.5)]), "futon frame")
    == (0, 2, 0.5)
}

test "a substitute can't reach into a listed phrase from either side, but may enclose it" {
  more_rules =
    ["red sofa", "bed cover", "red sofa bed cover"].map(from => Rule.one_way(from, ["x"]))
  graph = graph_of("red sofa bed cover", more_rules)
  expect graph.match_whole(words(each("x bed cover", "red sofa x", "x x"))) is none
  expect graph.match_whole(words("x")).map(outline) == (0, 1, 1.0)
}

test "a graph has no edge for a piece of a listed phrase" {
  graph = graph_of("sofa bed frame or hot dog")
  node = each(0..6)
  substitutes = graph.edges_from(node)[1..].map(edge => (Int(edge.to), edge.words.join(" ")))
  expect substitutes == if node == 4 { [(6, "frankfurter")] } else { [] }
}

test "a phrase hides its words' rules only if it's listed" {
  more_rules = [Rule.two_way(["new york", "big apple"]), Rule.one_way("new", ["big"], 0.5)]
  unlisted = graph_of("new york", more_rules, phrases: [])
  listed = graph_of("new york", more_rules, phrases: ["new york"])
  expect best(unlisted, "big york") == (0, 2, 0.5)
  expect best(listed, "big york") is none
  expect best(unlisted, "big apple") == (0, 2, 1.0) and best(listed, "big apple") == (0, 2, 1.0)
}
