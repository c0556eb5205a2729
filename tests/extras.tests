import synonyms { Allowance, Extra, Graph, Match, Rule, Thesaurus, words }

fn graph_of(query: Str) -> Graph {
  Thesaurus.new([
    Rule.two_way(["couch", "sofa"]),
    Rule.two_way(["new york", "big apple"]),
    Rule.one_way("red", ["crimson"], 0.75),
  ]).expand(words(query))
}

fn up_to(limit: Int) -> Allowance { Allowance.new(limit, weight: 0.5) }

fn outline(found: Match) -> (Int, Int, F64) { (found.start, found.end, found.score) }

fn best(query: Str, document: Str, allowance: Allowance) -> Match? {
  graph_of(query).find_best(words(document), allowance)
}

fn positions(found: Match) -> List<Int> { found.extras.map(extra => Int(extra.position)) }

test "a match passes over an extra word, and says which it was" {
  document = "cheap red leather sofa"
  found = best("red couch", document, up_to(1)) else panic("one extra word is allowed")
  expect outline(found) == (1, 4, 0.5)
  expect found.parts.map(part => part.words) == [["red"], ["sofa"]]
  expect found.parts.map(part => part.original) == [["red"], ["couch"]]
  expect found.extras == [Extra { word: "leather", position: 2, weight: 0.5 }]

  expect best("red couch", document, up_to(0)) is none
  expect graph_of("red couch").find_best(words(document)) is none
}

test "the limit is for all of the gaps together" {
  document = "crimson leather sofa dust cover"
  expect best("red couch cover", document, up_to(1)) is none
  found = best("red couch cover", document, up_to(2)) else panic("two are allowed")
  expect outline(found) == (0, 5, 0.1875) and positions(found) == [1, 3]
}

test "extra words may split the query's own phrase, but not a substitute" {
  matching = each("big apple leather sofa", "new to york sofa")
  expect best("new york couch", matching, up_to(2)).map(outline) == (0, 4, 0.5)

  other = each("big red apple sofa", "big old york sofa", "sofa big apple")
  expect best("new york couch", other, up_to(2)) is none
}

test "the higher score wins, and then the fewer extra words" {
  document = "red leather couch or crimson sofa"
  expect best("red couch", document, Allowance.new(1, each(0.5, 0.75))).map(outline) == (4, 6, 0.75)
  expect best("red couch", document, Allowance.new(1)).map(outline) == (0, 3, 0.8)
}

test "after that, ties go to the fewest substitutions, and then the leftmost" {
  document = "red old sofa or red old couch or red old couch"
  expect best("red couch", document, up_to(1)).map(outline) == (4, 7, 0.5)
}

test "a free word weighs 1, but counts toward the limit" {
  one = Allowance.new(1, 0.5, free: ["with", "a"])
  two = Allowance.new(2, 0.5, free: ["with", "a"])
  expect best("couch cover", "couch with a cover", one) is none
  found = best("couch cover", "couch with a cover", two) else panic("two are allowed")
  expect outline(found) == (0, 4, 1.0) and found.extras.map(extra => extra.weight) == [1.0, 1.0]

  expect best("couch cover", "couch with cover or sofa cover", one).map(outline) == (4, 6, 1.0)
  expect best("couch cover", "couch with cover or couch cover", one).map(outline) == (4, 6, 1.0)
}

test "a barrier is never extra, but still matches in the query or a substitute" {
  allowance = Allowance.new(5, 0.5, barriers: ["without", "apple"])
  expect best("couch cover", "sofa without cover", allowance) is none
  found = best("couch without cover", "sofa sold without cover", allowance) else panic("it's there")
  expect outline(found) == (0, 4, 0.5) and found.extras.map(extra => extra.word) == ["sold"]
  expect best("new york couch", "big apple old sofa", allowance).map(outline) == (0, 4, 0.5)
}

test "a free word or a barrier with a space in it matches only such a token" {
  graph = graph_of("couch cover")
  barred = Allowance.new(2, 0.5, barriers: ["but no"])
  free = Allowance.new(2, 0.5, free: ["but no"])
  expect graph.find_best(["sofa", "but", "no", "cover"], each(barred, free)).map(outline)
    == (0, 4, 0.25)
  expect graph.find_best(["sofa", "but no", "cover"], barred) is none
  expect graph.find_best(["sofa", "but no", "cover"], free).map(outline) == (0, 3, 1.0)
}

test "all matches has the best reading of each stretch, and the query's words may be extra" {
  expect graph_of("red couch").find_all(words("red red sofa couch"), up_to(2)).map(outline)
    == [(0, 3, 0.5), (0, 4, 0.25), (1, 3, 1.0), (1, 4, 0.5)]
}

test "a whole document has no extra words before its first part or after its last" {
  graph = graph_of("red couch")
  found = graph.match_whole(words("red red sofa couch"), up_to(2)) else panic("two are allowed")
  expect found.score == 0.25 and positions(found) == [1, 2]
  expect graph.match_whole(words(each("cheap red sofa", "red sofa bed")), up_to(2)) is none
}

test "a better start that has used up the limit doesn't hide a worse one that hasn't" {
  allowance = Allowance.new(2, 1.0)
  expect best("red couch", "red crimson with with sofa", allowance).map(outline) == (1, 5, 0.75)
}

test "a limit of 100 allows 100 extra words, and no more" {
  allowance = Allowance.new(100, weight: 1.0)
  expect best("red couch", "red {"old ".repeat(100)}sofa", allowance).map(outline) == (0, 102, 1.0)
  expect best("red couch", "red {"old ".repeat(101)}sofa", allowance) is none
}

test "an allowance makes no difference to an empty query" {
  graph = graph_of("")
  document = words(each("", "couch"))
  expect graph.find_best(document, up_to(2)) is none
  expect graph.find_all(document, up_to(2)).is_empty()
  expect graph.match_whole(document, up_to(2)) == graph.match_whole(document)
}

test "a vast number of ways to choose the extra words takes little time" {
  found = best("{"a ".repeat(20)}z", "{"a ".repeat(10_000)}z", up_to(10))
  expect found.map(outline) == (9_980, 10_001, 1.0)
}
