import sim
import synonyms { Allowance, Cap, Graph, Phrase, Rule, words }
import ./helpers { Outline, graph_of, outline, up_to }

fn repeated(word: Str, times: Size) -> Phrase { List.filled_by(times, _ => copy word) }

fn bytes_to_find(graph: Graph, document: [Text], allowance: Allowance, max_matches: Cap) -> Int {
  expect graph.find_all(document, allowance, max_matches).size == max_matches
  sim.bytes_allocated(() => { _ = graph.find_all(document, allowance, max_matches) })
}

test "a cap gives the first matches, and not the best" {
  graph = graph_of("red couch", [Rule.two_way(["couch", "sofa"])])
  document = words("red red sofa couch")
  all: List<Outline> = [(0, 3, 0.5), (0, 4, 0.25), (1, 3, 1.0), (1, 4, 0.5)]
  expect graph.find_all(document, up_to(2)).map(outline) == all

  cap = each(0..=5)
  expect graph.find_all(document, up_to(2), cap).map(outline) == all.first_items(cap)
}

test "a cap needs no allowance" {
  expect graph_of("a").find_all(words("a b a a"), max_matches: 2).map(outline)
    == [(0, 1, 1.0), (2, 3, 1.0)]
}

test "matches that the list leaves out don't count toward the cap" {
  graph = graph_of("couch", [Rule.two_way(["couch", "sofa"])], listed: ["sofa bed"])
  document = words("sofa bed sofa sofa bed couch")
  expect graph.find_all(document).map(outline) == [(2, 3, 1.0), (5, 6, 1.0)]
  expect graph.find_all(document, max_matches: 1).map(outline) == [(2, 3, 1.0)]
  expect graph.find_all(document, max_matches: each(2, 3)) == graph.find_all(document)
}

test "one page of matches doesn't pay for the rest" {
  expect bytes_to_find(graph_of("a a"), repeated("a", 500), up_to(100), 10) < 100_000
}

test "a page costs the same however many starts are left" (cap: u8) {
  graph = graph_of("a a")
  allowance = up_to(each(0, 3, 100))
  expect bytes_to_find(graph, repeated("a", 300), allowance, cap)
    == bytes_to_find(graph, repeated("a", 600), allowance, cap)
}

test "a page costs the same however many ends its last start has left" {
  graph = graph_of("ha ".repeat(40), [Rule.one_way("ha", ["ha ha"])])
  cap = each(0..4)
  expect bytes_to_find(graph, repeated("ha", 50), up_to(0), cap)
    == bytes_to_find(graph, repeated("ha", 80), up_to(0), cap)
}

test "a page may end partway through one start's matches" {
  page = graph_of("a a").find_all(repeated("a", 10_000), up_to(100), 1_000)
  expect page.size == 1_000 and (page[999].start, page[999].end) == (9, 101)
}
