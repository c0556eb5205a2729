// Finding matches inside a longer document, with no extra words and no listed phrases.

import synonyms { Graph, Rule, words }
import ./helpers { best, graph_of }

fn stretches(graph: Graph, document: Str) -> List<(Int, Int)> {
  graph.find_all(words(document)).map(found => (Int(found.start), Int(found.end)))
}

test "a match inside a document gives its parts' positions in that document" {
  graph = graph_of("red couch", [Rule.one_way("couch", ["sofa bed"], 0.5)])
  found = graph.find_best(words("a red red sofa bed for sale")) else panic("it's there")
  expect (found.start, found.end, found.score) == (2, 5, 0.5)
  expect found.parts.map(part => (part.start, part.end)) == [(2, 3), (3, 5)]
}

test "a match has no gaps, and covers the whole query in order" {
  graph = graph_of("red couch", [Rule.one_way("couch", ["sofa bed"])])
  document = each("red leather couch", "couch red", "red sofa", "sofa bed", "")
  expect best(graph, document) is none and stretches(graph, document).is_empty()
}

test "the best match has the highest score, wherever it is" {
  rules = [Rule.one_way("couch", ["divan"], 0.25), Rule.one_way("couch", ["sofa"], 0.5)]
  expect best(graph_of("couch", rules), "divan sofa divan") == (1, 2, 0.5)
}

test "ties go to the original wording, then the leftmost, and then the longest" {
  graph = graph_of("couch", [Rule.two_way(["couch", "sofa", "sofa bed", "old sofa bed set"])])
  expect best(graph, "sofa couch couch") == (1, 2, 1.0)
  expect best(graph, "sofa sofa bed") == (0, 1, 1.0)
  expect best(graph, "old sofa bed set") == (0, 4, 1.0)
  expect best(graph, "sofa bed") == (0, 2, 1.0)
}

test "all matches are listed, even those that overlap" {
  graph = graph_of("couch", [Rule.one_way("couch", ["sofa", "sofa bed", "bed"], 0.5)])
  expect stretches(graph, "sofa bed or couch") == [(0, 1), (0, 2), (1, 2), (3, 4)]
}

test "with only couch = sofa, a match in sofa bed covers just sofa" {
  expect stretches(graph_of("couch", [Rule.two_way(["couch", "sofa"])]), "sofa bed") == [(0, 1)]
}

test "an empty query finds nothing" {
  document = each("", "couch")
  expect best(graph_of(""), document) is none
  expect stretches(graph_of(""), document).is_empty()
}
