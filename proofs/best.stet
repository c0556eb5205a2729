// The proof that a walk misses no reading, and never settles for a lower score.

part of synonyms

// Whether `before` has become this walk by taking every edge it can from the trails at `at`.
spec fn Walk.has_advanced(self, before: Walk, at: Int) -> Bool {
  @keeps_up_with(before, at)
    and if before.trails.get(at) is some(rivals) {
      every _, trail in rivals { @has_extended(trail) }
    }
}

// Whether a walk that's about to advance from `at` is doing at least as well as `found`, at the end
// of whichever part it's in.
spec fn Walk.tracks(self, found: Match, at: Int) -> Bool {
  every k, part in found.parts {
    if part.start < at <= part.end {
      @score_at(part.end, part.query_end) >= found.score_after(k + 1)
    }
  }
}

proof fn stays_on_track(before: Walk, after: Walk, found: Match, at: Int) {
  require after.graph.accepts(after.document, found), after.has_advanced(before, at)
  require before.tracks(found, at), at != found.start or before.score_at(at, 0) == 1.0

  claim after.tracks(found, at + 1)

  prove every k, part in found.parts {
    if part.start == at {
      after.score_at(part.end, part.query_end) >= found.score_after(k + 1)
    }
  } by {
    prove before.score_at(at, part.query_start) >= found.score_after(k)
    prove after.score_at(part.end, part.query_end)
      >= before.score_at(at, part.query_start) * part.weight
    product_keeps_order(before.score_at(at, part.query_start), found.score_after(k), part.weight)
  }
}

proof fn can_start(graph: Graph, document: [Text], found: Match) {
  require graph.accepts(document, found), not graph.query.is_empty()

  claim found.start < document.size
  claim any edge in graph.nodes[0].edges { edge.words[0] == document[found.start] }

  prove graph.has_part(found.parts[0]) and found.parts[0].quotes(graph.query, document)
}

proof fn product_keeps_order(high: F64, low: F64, weight: Score) {
  require 0.0 <= low <= high <= 1.0

  claim high * weight >= low * weight
}

// `scores` has the score after each of the match's parts, from the last back to the start.
proof fn scores_multiply(found: Match, scores: [F64], k: Int) {
  require scores.size == found.parts.size + 1, scores[found.parts.size] == 1.0
  require every i, part in found.parts {
    scores[found.parts.size - i - 1] == scores[found.parts.size - i] * part.weight
  }

  require 0 <= k <= found.parts.size

  claim found.score_after(k) == scores[found.parts.size - k]

  if k > 0 { scores_multiply(found, scores, k - 1) }
}
