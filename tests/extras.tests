import synonyms { Allowance, Extra, Rule, words }
import ./helpers { best, extra_positions, graph_of, outline, up_to }

const rules: List<Rule> = [
  Rule.two_way(["couch", "sofa"]),
  Rule.two_way(["new york", "big apple"]),
  Rule.one_way("red", ["crimson"], 0.75),
]

test "a match passes over an extra word, and says which it was" {
  graph = graph_of("red couch", rules)
  document = "cheap red leather sofa"
  found = graph.find_best(words(document), up_to(1)) else panic("one extra word is allowed")
  expect outline(found) == (1, 4, 0.5)
  expect found.parts.map(part => part.words) == [["red"], ["sofa"]]
  expect found.parts.map(part => part.original) == [["red"], ["couch"]]
  expect found.extras == [Extra { word: "leather", position: 2, weight: 0.5 }]

  expect best(graph, document, up_to(0)) is none
  expect graph.find_best(words(document)) is none
}

test "the limit is for all of the gaps together" {
  graph = graph_of("red couch cover", rules)
  document = "crimson leather sofa dust cover"
  expect best(graph, document, up_to(1)) is none
  found = graph.find_best(words(document), up_to(2)) else panic("two are allowed")
  expect outline(found) == (0, 5, 0.1875) and extra_positions(found) == [1, 3]
}

test "extra words may split the query's own phrase, but not a substitute" {
  graph = graph_of("new york couch", rules)
  matching = each("big apple leather sofa", "new to york sofa")
  expect best(graph, matching, up_to(2)) == (0, 4, 0.5)

  other = each("big red apple sofa", "big old york sofa", "sofa big apple")
  expect best(graph, other, up_to(2)) is none
}

test "the higher score wins, and then the fewer extra words" {
  graph = graph_of("red couch", rules)
  document = "red leather couch or crimson sofa"
  expect best(graph, document, Allowance.new(1, each(0.5, 0.75))) == (4, 6, 0.75)
  expect best(graph, document, Allowance.new(1)) == (0, 3, 0.8)
}

test "after that, ties go to the fewest substitutions, and then the leftmost" {
  graph = graph_of("red couch", rules)
  document = "red old sofa or red old couch or red old couch"
  expect best(graph, document, up_to(1)) == (4, 7, 0.5)
}

test "a free word weighs 1, but counts toward the limit" {
  graph = graph_of("couch cover", rules)
  one = Allowance.new(1, 0.5, free: ["with", "a"])
  two = Allowance.new(2, 0.5, free: ["with", "a"])
  expect best(graph, "couch with a cover", one) is none
  found = graph.find_best(words("couch with a cover"), two) else panic("two are allowed")
  expect outline(found) == (0, 4, 1.0) and found.extras.map(extra => extra.weight) == [1.0, 1.0]

  expect best(graph, "couch with cover or sofa cover", one) == (4, 6, 1.0)
  expect best(graph, "couch with cover or couch cover", one) == (4, 6, 1.0)
}

test "a barrier is never extra, but still matches in the query or a substitute" {
  allowance = Allowance.new(5, 0.5, barriers: ["without", "apple"])
  expect best(graph_of("couch cover", rules), "sofa without cover", allowance) is none
  graph = graph_of("couch without cover", rules)
  found = graph.find_best(words("sofa sold without cover"), allowance) else panic("it's there")
  expect outline(found) == (0, 4, 0.5) and found.extras.map(extra => extra.word) == ["sold"]
  expect best(graph_of("new york couch", rules), "big apple old sofa", allowance) == (0, 4, 0.5)
}

test "a free word or a barrier with a space in it matches only such a token" {
  graph = graph_of("couch cover", rules)
  barred = Allowance.new(2, 0.5, barriers: ["but no"])
  free = Allowance.new(2, 0.5, free: ["but no"])
  expect graph.find_best(["sofa", "but", "no", "cover"], each(barred, free)).map(outline)
    == (0, 4, 0.25)
  expect graph.find_best(["sofa", "but no", "cover"], barred) is none
  expect graph.find_best(["sofa", "but no", "cover"], free).map(outline) == (0, 3, 1.0)
}

test "all matches has the best reading of each stretch, and the query's words may be extra" {
  expect graph_of("red couch", rules).find_all(words("red red sofa couch"), up_to(2)).map(outline)
    == [(0, 3, 0.5), (0, 4, 0.25), (1, 3, 1.0), (1, 4, 0.5)]
}

test "a whole document has no extra words before its first part or after its last" {
  graph = graph_of("red couch", rules)
  found = graph.match_whole(words("red red sofa couch"), up_to(2)) else panic("two are allowed")
  expect found.score == 0.25 and extra_positions(found) == [1, 2]
  expect graph.match_whole(words(each("cheap red sofa", "red sofa bed")), up_to(2)) is none
}

test "a better start that has used up the limit doesn't hide a worse one that hasn't" {
  graph = graph_of("red couch", rules)
  allowance = Allowance.new(2, 1.0)
  expect best(graph, "red crimson with with sofa", allowance) == (1, 5, 0.75)
}

test "a limit of 100 allows 100 extra words, and no more" {
  graph = graph_of("red couch", rules)
  allowance = Allowance.new(100, weight: 1.0)
  expect best(graph, "red {"old ".repeat(100)}sofa", allowance) == (0, 102, 1.0)
  expect best(graph, "red {"old ".repeat(101)}sofa", allowance) is none
}

test "an allowance makes no difference to an empty query" {
  graph = graph_of("", rules)
  document = words(each("", "couch"))
  expect graph.find_best(document, up_to(2)) is none
  expect graph.find_all(document, up_to(2)).is_empty()
  expect graph.match_whole(document, up_to(2)) == graph.match_whole(document)
}

test "a vast number of ways to choose the extra words takes little time" {
  graph = graph_of("{"a ".repeat(20)}z", rules)
  expect best(graph, "{"a ".repeat(10_000)}z", up_to(10)) == (9_980, 10_001, 1.0)
}
