// Matches documents against a graph, and explains each match.

part of synonyms

// Says that `document[start..end]` is a reading of the whole query. Its score is the product of its
// parts' weights.
pub data Match { start: Size, end: Size, score: Score, parts: List<Part> }

// Says that `words`, which are `document[start..end]`, stand for `original`, which is
// `query[query_start..query_end]`. `rules` has the positions of the rules that lead from the
// original to the words, in order. It's empty for a word that was matched as it was typed.
pub data Part {
  words: Phrase,
  start: Size,
  end: Size,
  original: Phrase,
  query_start: Size,
  query_end: Size,
  weight: Score,
  rules: List<Size>,
}

// Returns the best reading that spells exactly these words, from the first to the last.
pub fn Graph.match_whole(self, document: [Text]) -> Match? {
  var walk = Walk {}
  walk.offer(Trail.empty(0))
  for at in 0..document.size { _ = walk.advance(self, document, at) }
  @explain(try walk.advance(self, document, document.size))
}

// Returns the best match anywhere in the document. Of those with the same score, that's the one
// with the fewest substitutions, then the leftmost, and then the longest. An empty query finds
// nothing.
pub fn Graph.find_best(self, document: [Text]) -> Match? {
  var walk = Walk {}, best: Trail? = none
  for at in 0..=document.size {
    if at < document.size and @may_start_with(document[at]) { walk.offer(Trail.empty(at)) }
    trail = walk.advance(self, document, at) else continue
    if trail.substitutions == 0 { return @explain(trail) }  // Nothing later can beat it.
    if not (best is some(rival) and rival.beats(trail)) { best = trail }
  }

  @explain(try best)
}

// Returns the best reading of each stretch of the document that has one, in order of start and then
// of end. Matches may overlap. An empty query finds nothing.
pub fn Graph.find_all(self, document: [Text]) -> List<Match> {
  var matches = List<Match>()
  for start, word in document {
    if not @may_start_with(word) { continue }

    // Each start has its own walk, so that a better match can't hide one that ends where it does.
    var walk = Walk {}
    walk.offer(Trail.empty(start))
    for at in start..=document.size {
      if walk.trails.is_empty() { break }
      if walk.advance(self, document, at) is some(trail) { matches.push(@explain(trail)) }
    }
  }

  matches
}

fn Graph.explain(self, trail: Trail) -> Match {
  var parts = List<Part>(), rest = trail.last
  while rest is some(step) {
    edge = @nodes[step.before.node].edges[step.edge]
    parts.push(Part {
      words: edge.words,
      start: step.before.end,
      end: step.before.end + edge.words.size,
      original: @query[edge.from..edge.to],
      query_start: edge.from,
      query_end: edge.to,
      weight: edge.weight,
      rules: edge.rules(),
    })

    rest = step.before.last
  }

  parts.reverse()
  Match { start: trail.start, end: trail.end, score: trail.score, parts }
}
