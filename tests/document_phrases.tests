// Listed phrases that stand in a document. Those in the query are in query_phrases.tests.

import synonyms { Rule, Thesaurus, words }
import ./helpers { best, extra_positions, graph_of, outline, shop_phrases, up_to }

const rules: List<Rule> = [
  Rule.two_way(["couch", "sofa"]),
  Rule.two_way(["puppy", "dog"]),
  Rule.one_way("couch", ["settee"], 0.5),
  Rule.one_way("futon", ["sofa bed"], 0.75),
]

test "a synonym doesn't find a piece of a listed phrase" {
  expect best(graph_of("couch", rules, shop_phrases), "cheap sofa bed") is none
  expect best(graph_of("couch", rules), "cheap sofa bed") == (1, 2, 1.0)
  expect best(graph_of("puppy", rules, shop_phrases), "hot dog stand") is none
  expect best(graph_of("puppy", rules, shop_phrases), "hot day dog") == (2, 3, 1.0)
}

test "a search answers from the readings that remain" {
  graph = graph_of("couch", rules, shop_phrases)
  expect best(graph, "sofa bed or settee") == (3, 4, 0.5)
  expect graph.find_all(words("sofa sofa bed sofa")).map(outline) == [(0, 1, 1.0), (3, 4, 1.0)]
}

test "a match may hold all of a listed phrase, in one part or several" {
  expect best(graph_of("futon", rules, shop_phrases), "cheap sofa bed") == (1, 3, 0.75)
  found = graph_of("couch bed", rules, shop_phrases).find_best(words("sofa bed"))
    else panic("it's held whole")
  expect outline(found) == (0, 2, 1.0) and found.parts.size == 2
  expect graph_of("couch bed", rules, shop_phrases).match_whole(words("sofa bed")) == found
}

test "listed phrases that overlap all count" {
  expect best(graph_of("futon", rules, shop_phrases), "sofa bed frame") is none
  expect best(graph_of("futon frame", rules, shop_phrases), "sofa bed frame") == (0, 3, 0.75)

  nested = graph_of("puppy", rules, ["very hot tired dog", "hot tired"])
  expect best(nested, "very hot tired dog") is none
}

test "listed phrases that only touch are separate" {
  expect best(graph_of("futon", rules, shop_phrases), "hot dog sofa bed hot dog") == (2, 4, 0.75)
}

test "extra words may be all of a listed phrase, but not a piece" {
  graph = graph_of("couch cover", rules, shop_phrases)
  document = words(each("sofa bed cover", "sofa bed frame cover"))
  expect graph.find_best(document, up_to(2)) is none
  expect graph.find_all(document, up_to(2)).is_empty()
  expect graph.match_whole(document, up_to(2)) is none
  expect best(graph_of("red puppy", rules, shop_phrases), "red hot dog", up_to(2)) is none

  found = graph.find_best(words("sofa hot dog cover"), up_to(2)) else panic("it's passed over")
  expect outline(found) == (0, 4, 0.25) and extra_positions(found) == [1, 2]
  expect best(graph, "sofa hot dog cover", up_to(1)) is none
}

test "a lighter reading of the same stretch may be the answer" {
  lighter = [Rule.one_way("couch", ["sofa bed"], 0.25)]
  expect best(graph_of("couch", rules + lighter, shop_phrases), "sofa bed") == (0, 2, 0.25)

  document = words("sofa bed cover")
  found = graph_of("couch cover", rules + lighter, shop_phrases).find_best(document, up_to(1))
    else panic("it's whole")
  expect outline(found) == (0, 3, 0.25) and found.extras.is_empty()

  unlisted = graph_of("couch cover", rules + lighter).find_best(document, up_to(1))
  expect unlisted.map(outline) == (0, 3, 0.5) and unlisted?.extras[0].word == "bed"
}

test "what I typed, with nothing between, matches even a piece of a listed phrase" {
  expect best(graph_of("sofa", rules, shop_phrases), "couch or sofa bed") == (2, 3, 1.0)
  expect best(graph_of("dog sofa", rules, shop_phrases), "hot dog sofa bed", up_to(each(0, 2)))
    == (1, 3, 1.0)
  expect graph_of("dog", rules, shop_phrases).find_all(words("hot dog puppy")).map(outline)
    == [(1, 2, 1.0), (2, 3, 1.0)]
}

test "with a substitute or an extra word, even my own word can't be a piece" {
  expect best(graph_of("puppy sofa", rules, shop_phrases), "dog sofa bed") is none
  expect best(graph_of("dog couch", rules, shop_phrases), "hot dog sofa") is none
  expect best(graph_of("sofa cover", rules, shop_phrases), "sofa bed cover", up_to(1)) is none
  expect best(graph_of("dog cover", rules, shop_phrases), "hot dog old cover", up_to(1)) is none
}

test "a better start inside a phrase doesn't hide a worse one that holds all of it" {
  graph = graph_of("dog couch", rules + [Rule.one_way("dog", ["hot dog"], 0.25)], shop_phrases)
  expect best(graph, "hot dog sofa") == (0, 3, 0.25)
}

test "a better way into a phrase doesn't hide a worse one that can finish it" {
  // Two trails reach "dog" with one extra word. The heavier has passed over "hot", so it stops.
  ways_in = [Rule.one_way("x", ["hot"], 0.25), Rule.one_way("x", ["old"])]
  graph = graph_of("red x puppy", rules + ways_in, shop_phrases)
  expect best(graph, "red old hot dog", up_to(1)) == (0, 4, 0.125)
}

test "phrases are compared exactly, and listing one twice changes nothing" {
  expect best(graph_of("couch", rules, shop_phrases), "sofa Bed") == (0, 1, 1.0)
  twice = graph_of("puppy", rules, ["hot dog", "hot dog"])
  expect twice.find_all(words("hot dog dog")).map(outline) == [(2, 3, 1.0)]
}

test "listing makes no synonym, and doesn't change the graph of a query with no listed phrase" {
  query = "bed sofa frame or dog hot"
  node = each(0..=6)
  expect graph_of(query, rules, shop_phrases)
      .edges_from(node)
      .map(edge => (edge.to, copy edge.words, edge.weight))
    == graph_of(query, rules).edges_from(node).map(edge => (edge.to, copy edge.words, edge.weight))
}

fn unlisted_thesaurus() -> Thesaurus {
  Thesaurus.new(rules) catch _ { panic("these rules are valid") }
}

const constant_thesaurus: Thesaurus = unlisted_thesaurus()

test "a thesaurus with no list can be a constant, and keeps no phrase whole" {
  expect best(constant_thesaurus.expand(words("couch")), "cheap sofa bed") == (1, 2, 1.0)
}
