// Listed phrases that stand in the query. Those in a document are in document_phrases.tests.

import synonyms { Rule, words }
import ./helpers { best, graph_of, outline, shop_phrases, shop_rules, up_to }

test "a listed phrase that I type is matched as typed, or replaced whole" {
  graph = graph_of("hot dog", shop_rules, shop_phrases)
  expect best(graph, "my hot puppy") is none
  expect best(graph, "my hot dog") == (1, 3, 1.0)
  expect best(graph, "a frankfurter") == (1, 2, 0.75)
  expect graph.edge_count() == 3
}

test "a phrase that isn't listed has its words' substitutes" {
  graph = graph_of("hot dog", shop_rules)
  expect graph.edge_count() == 4
  expect best(graph, "my hot puppy") == (1, 3, 1.0)
  expect best(graph_of("couch bed", shop_rules, shop_phrases), "sofa bed") == (0, 2, 1.0)
}

test "the same word has its substitutes outside the phrase" {
  graph = graph_of("dog hot dog", shop_rules, shop_phrases)
  expect best(graph, "puppy hot dog") == (0, 3, 1.0)
  expect best(graph, "dog hot puppy") is none
}

test "no extra word lies inside a listed phrase that I type" {
  graph = graph_of("sofa bed", shop_rules, shop_phrases)
  document = words(each("couch and bed", "sofa and bed"))
  expect graph.find_best(document, up_to(1)) is none
  expect graph.find_all(document, up_to(1)).is_empty()
  expect graph.match_whole(document, up_to(1)) is none
}

test "extra words may lie beside it, or between two that only touch" {
  expect best(graph_of("red sofa bed", shop_rules, shop_phrases), "red leather sofa bed", up_to(1))
    == (0, 4, 0.5)
  expect best(graph_of("sofa bed cover", shop_rules, shop_phrases), "futon dust cover", up_to(1))
    == (0, 3, 0.375)
  expect best(graph_of("hot dog sofa bed", shop_rules, shop_phrases), "hot dog on futon", up_to(1))
    == (0, 4, 0.375)
}

test "listed phrases that overlap in the query are replaced together or not at all" {
  query = "sofa bed frame"
  expect best(graph_of(query, shop_rules, shop_phrases), "futon frame") is none
  expect best(graph_of(query, shop_rules, ["sofa bed", "hot dog"]), "futon frame") == (0, 2, 0.75)
  together = [Rule.one_way(query, ["futon frame"], 0.5)]
  expect best(graph_of(query, shop_rules + together, shop_phrases), "futon frame") == (0, 2, 0.5)
}

test "a substitute can't reach into a listed phrase from either side, but may enclose it" {
  more_rules =
    ["red sofa", "bed cover", "red sofa bed cover"].map(from => Rule.one_way(from, ["x"]))
  graph = graph_of("red sofa bed cover", shop_rules + more_rules, shop_phrases)
  expect graph.match_whole(words(each("x bed cover", "red sofa x", "x x"))) is none
  expect graph.match_whole(words("x")).map(outline) == (0, 1, 1.0)
}

test "a graph has no edge for a piece of a listed phrase" {
  graph = graph_of("sofa bed frame or hot dog", shop_rules, shop_phrases)
  node = each(0..6)
  substitutes = graph.edges_from(node)[1..].map(edge => (Int(edge.to), edge.words.join(" ")))
  expect substitutes == if node == 4 { [(6, "frankfurter")] } else { [] }
}

test "a phrase hides its words' rules only if it's listed" {
  more_rules = [Rule.two_way(["new york", "big apple"]), Rule.one_way("new", ["big"], 0.5)]
  unlisted = graph_of("new york", shop_rules + more_rules)
  listed = graph_of("new york", shop_rules + more_rules, ["new york"])
  expect best(unlisted, "big york") == (0, 2, 0.5)
  expect best(listed, "big york") is none
  expect best(unlisted, "big apple") == (0, 2, 1.0) and best(listed, "big apple") == (0, 2, 1.0)
}
