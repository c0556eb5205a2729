// Matches documents against a graph, and explains each match.

part of synonyms

// Says that `document[start..end]` is a reading of the whole query. Its score is the product of its
// parts' weights.
pub data Match { start: Size, end: Size, score: Score, parts: List<Part> }

// Says that `words`, which are `document[start..end]`, stand for `original`, which is
// `query[query_start..query_end]`. `rules` has the positions of the rules that lead from the
// original to the words, in order. It's empty for a word that was matched as it was typed.
pub data Part {
  words: Phrase,
  start: Size,
  end: Size,
  original: Phrase,
  query_start: Size,
  query_end: Size,
  weight: Score,
  rules: List<Size>,
}

// Returns the best reading that spells exactly these words, from the first to the last.
pub fn Graph.match_whole(self, document: [Text]) -> Match? {
  var walk = Walk {}
  walk.offer(Trail.empty(0))
  for at in 0..document.size { _ = walk.advance(self, document, at) }
  @explain(try walk.advance(self, document, document.size))
}

fn Graph.explain(self, trail: Trail) -> Match {
  var parts = List<Part>(), rest = trail.last
  while rest is some(step) {
    edge = @nodes[step.before.node].edges[step.edge]
    parts.push(Part {
      words: edge.words,
      start: step.before.end,
      end: step.before.end + edge.words.size,
      original: @query[edge.from..edge.to],
      query_start: edge.from,
      query_end: edge.to,
      weight: edge.weight,
      rules: edge.rules(),
    })

    rest = step.before.last
  }

  parts.reverse()
  Match { start: trail.start, end: trail.end, score: trail.score, parts }
}
