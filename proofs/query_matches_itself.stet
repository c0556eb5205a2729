// The proof that the original wording is always a reading, with the highest score there is.

part of synonyms

pub proof fn original_is_a_reading(
  graph: Graph,
  document: [Text],
  allowance: Allowance,
  start: Size,
) {
  require start + graph.query.size <= document.size
  require document[start..start + graph.query.size] == graph.query

  claim any found: Match {
    graph.covers(document, allowance, found)
      and found.score == 1.0
      and found.is_as_typed()
      and found.start == start
      and found.end == start + graph.query.size
  }

  found = as_typed(graph.query, start)

  prove every k in 0..=found.parts.size { found.score_after(k, 0) == 1.0 }
  prove every k in 0..=found.parts.size { found.is_unbroken(k, 0) }
  prove graph.covers(document, allowance, found)
}

// The match that takes each of the query's words as it is.
spec fn as_typed(query: [Text], start: Size) -> Match {
  require start + query.size <= list_capacity

  parts = range_list(0, query.size).map(k => Part {
    words: [query[k]],
    start: start + k,
    end: start + k + 1,
    original: [query[k]],
    query_start: k,
    query_end: k + 1,
    weight: 1.0,
    rules: [],
  })

  Match { start, end: start + query.size, score: 1.0, parts }
}
