// The proof that a walk misses no reading, and never settles for a lower score, or for a
// substitute in place of the query's own words.

part of synonyms

// The score of the trail that ends at this position and node, or -1 if there's none.
spec fn Walk.score_at(self, end: Int, node: Int) -> F64 {
  claim -1.0 <= result <= 1.0

  if @trails.get(end) is some(rivals) and rivals.get(State { node, extras: 0 }) is some(trail) {
    trail.score
  } else {
    -1.0
  }
}

// Whether there's a trail of the query's own words that ends at this position and node.
spec fn Walk.is_as_typed_at(self, end: Int, node: Int) -> Bool {
  @trails.get(end) is some(rivals)
    and rivals.get(State { node, extras: 0 }) is some(trail)
    and trail.substitutions == 0
}

spec fn Trail.is_as_good_as(self, other: Match) -> Bool {
  @score >= other.score and (@substitutions == 0 or not other.is_as_typed())
}

// Whether the walk is doing at least as well as it was before, at each position after `at`.
spec fn Walk.keeps_up_with(self, before: Walk, at: Int) -> Bool {
  every end: Size, node: Size {
    if end > at {
      @score_at(end, node) >= before.score_at(end, node)
        and (@is_as_typed_at(end, node) or not before.is_as_typed_at(end, node))
    }
  }
}

// Whether the walk has taken the edge from this trail, if its words come next.
spec fn Walk.has_taken(self, trail: Trail, edge: Edge) -> Bool {
  end = trail.end + edge.words.size
  if end <= @document.size and @document[trail.end..end] == edge.words {
    @score_at(end, edge.to) >= trail.score * edge.weight
      and if trail.substitutions == 0 and edge.chain is none { @is_as_typed_at(end, edge.to) }
  }
}

spec fn Walk.has_extended(self, trail: Trail) -> Bool {
  if trail.node < @graph.nodes.size {
    every edge in @graph.nodes[trail.node].edges { @has_taken(trail, edge) }
  }
}

// Whether `before` has become this walk by taking every edge it can from the trails at `at`.
spec fn Walk.has_advanced(self, before: Walk, at: Int) -> Bool {
  @keeps_up_with(before, at)
    and if before.trails.get(at) is some(rivals) {
      every _, trail in rivals { @has_extended(trail.value) }
    }
}

// Whether a walk that's about to advance from `at` is doing at least as well as `found`, at the end
// of whichever part it's in.
spec fn Walk.tracks(self, found: Match, at: Int) -> Bool {
  every k, part in found.parts {
    if part.start < at <= part.end {
      @score_at(part.end, part.query_end) >= found.score_after(k + 1)
        and if found.is_as_typed() { @is_as_typed_at(part.end, part.query_end) }
    }
  }
}

// One advance keeps a walk level with any reading, if it has a trail from where that one starts.
proof fn stays_on_track(before: Walk, after: Walk, found: Match, at: Int) {
  require after.graph.covers(after.document, found), after.has_advanced(before, at)
  require before.tracks(found, at), identical(before.graph, after.graph)
  require at != found.start or before.is_as_typed_at(at, 0)

  claim after.tracks(found, at + 1)

  prove every k, part in found.parts {
    if part.start == at {
      after.score_at(part.end, part.query_end) >= found.score_after(k + 1)
    }
  } by {
    prove before.score_at(at, part.query_start) >= found.score_after(k)
    prove every edge in after.graph.nodes[part.query_start].edges {
      if edge.to == part.query_end and edge.words == part.words and edge.weight >= part.weight {
        after.score_at(part.end, part.query_end) >= found.score_after(k + 1)
      }
    } by {
      score = before.score_at(at, part.query_start)
      prove after.score_at(part.end, part.query_end) >= score * edge.weight
      product_keeps_order(score, found.score_after(k), edge.weight)
      product_keeps_order(edge.weight, part.weight, found.score_after(k))
    }
  }

  prove every part in found.parts {
    if part.start == at and found.is_as_typed() { after.is_as_typed_at(part.end, part.query_end) }
  } by {
    prove before.is_as_typed_at(at, part.query_start)
  }
}

// So a walk that has run out of trails has no reading left to finish.
proof fn has_a_trail(walk: Walk, found: Match, at: Int) {
  require found.lines_up(walk.graph.query, walk.document), walk.tracks(found, at)

  claim if found.start < at <= found.end { not walk.trails.is_empty() }

  if found.start < at <= found.end {
    some_part_spans(found, walk.graph.query, walk.document, at, found.parts.size)
  }
}

proof fn parts_move_forward(found: Match, query: [Text], document: [Text], k: Int) {
  require found.lines_up(query, document), 0 <= k <= found.parts.size

  claim every i in 0..=k { found.start <= found.boundary(i) }

  if k > 0 { parts_move_forward(found, query, document, k - 1) }
}

proof fn some_part_spans(found: Match, query: [Text], document: [Text], at: Int, k: Int) {
  require found.lines_up(query, document), 0 <= k <= found.parts.size
  require found.start < at <= found.boundary(k)

  claim any part in found.parts { part.start < at <= part.end }

  if at <= found.boundary(k - 1) { some_part_spans(found, query, document, at, k - 1) }
}

// So the positions that `may_start_with` passes over begin no reading.
proof fn can_start(graph: Graph, document: [Text], found: Match) {
  require graph.covers(document, found), not graph.query.is_empty()

  claim found.start < document.size
  claim any edge in graph.nodes[0].edges { edge.words[0] == document[found.start] }

  prove graph.offers(found.parts[0]) and found.parts[0].quotes(graph.query, document)
}

proof fn product_keeps_order(high: F64, low: F64, weight: Score) {
  require 0.0 <= low <= high <= 1.0

  claim high * weight >= low * weight
}

// `scores` has the score after each of the match's parts, from the last back to the start.
proof fn scores_multiply(found: Match, scores: [F64], k: Int) {
  require scores.size == found.parts.size + 1, scores[found.parts.size] == 1.0
  require every i, part in found.parts {
    scores[found.parts.size - i - 1] == scores[found.parts.size - i] * part.weight
  }

  require 0 <= k <= found.parts.size

  claim found.score_after(k) == scores[found.parts.size - k]

  if k > 0 { scores_multiply(found, scores, k - 1) }
}
