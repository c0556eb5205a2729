// Matching all of a document, with no extra words and no listed phrases.

import synonyms { Graph, Match, Part, Rule, words }
import ./helpers { graph_of }

fn score(graph: Graph, document: Str) -> F64? { graph.match_whole(words(document))?.score }

test "a match says which words stand for which, and by which rules" {
  rules = [Rule.one_way("sofa", ["sofa bed"], 0.5), Rule.two_way(["couch", "sofa"], 0.5)]
  red = Part {
    words: ["red"],
    start: 0,
    end: 1,
    original: ["red"],
    query_start: 0,
    query_end: 1,
    weight: 1.0,
    rules: [],
  }

  sofa_bed = Part {
    words: ["sofa", "bed"],
    start: 1,
    end: 3,
    original: ["couch"],
    query_start: 1,
    query_end: 2,
    weight: 0.25,
    rules: [1, 0],
  }

  expect graph_of("red couch", rules).match_whole(words("red sofa bed"))
    == Match { start: 0, end: 3, score: 0.25, parts: [red, sofa_bed] }
}

test "couch reads as sofa bed only if the owner says so" {
  expect score(graph_of("couch", [Rule.two_way(["couch", "sofa"])]), "sofa bed") is none
  expect score(graph_of("couch", [Rule.one_way("sofa bed", ["couch"])]), "sofa bed") is none
  expect score(graph_of("couch", [Rule.one_way("couch", ["sofa bed"])]), "sofa bed") == 1.0
}

test "halves of different synonyms don't match" {
  graph = graph_of("new york", [Rule.two_way(["new york", "big apple", "empire city"])])
  expect score(graph, each("new york", "big apple", "empire city")) == 1.0
  expect score(graph, each("big york", "new apple", "big city", "empire apple", "big")) is none
}

test "either of two overlapping phrases can be replaced, but not both at once" {
  rules = [Rule.one_way("new york", ["ny"], 0.5), Rule.one_way("york times", ["yt"], 0.25)]
  graph = graph_of("new york times", rules)
  expect score(graph, "ny times") == 0.5 and score(graph, "new yt") == 0.25
  expect score(graph, each("ny yt", "ny york times", "ny")) is none
}

test "weights multiply along a reading, and the best reading of the same words wins" {
  rules = [Rule.one_way("red", ["ruby"], 0.5), Rule.one_way("couch", ["sofa"], 0.5)]
  for (weight, best) in [(0.125, 0.25), (0.75, 0.75)] {
    graph = graph_of("red couch", rules + [Rule.one_way("red couch", ["ruby sofa"], weight)])
    expect score(graph, "ruby sofa") == best
  }
}

test "the original wording beats substitutes that spell the same words at full weight" {
  rules = [Rule.one_way("a", ["a b"]), Rule.one_way("b c", ["c"])]
  found = graph_of("a b c", rules).match_whole(words("a b c")) else panic("it's the query")
  expect found.score == 1.0 and found.parts.map(part => part.words) == [["a"], ["b"], ["c"]]
}

test "the only reading of an empty query is empty" {
  graph = graph_of("")
  expect graph.match_whole([]) == Match { start: 0, end: 0, score: 1.0, parts: [] }
  expect score(graph, "couch") is none and score(graph_of("couch"), "") is none
}

test "a document that can be read in a vast number of ways is matched quickly" {
  graph = graph_of("ha ".repeat(100), [Rule.one_way("ha", ["ha ha"], 0.5)])
  expect score(graph, "ha ".repeat(150)) == 0.5.powi(50)
  expect score(graph, "ha ".repeat(201)) is none
}

test "a reading still matches when its score is too small for a float" {
  expect score(graph_of("a a", [Rule.one_way("a", ["b"], 1e-200)]), "b b") == 0.0
}
