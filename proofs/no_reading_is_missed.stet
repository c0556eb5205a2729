// The proof that a walk misses no reading, and never settles for a lower score, for more extra
// words, or for a substitute in place of the query's own words.

part of synonyms

// What the proof compares trails and matches by. `next` only says which trails are compared.
spec data Standing { score: F64, extras: Int, is_as_typed: Bool, next: Next = :anything }

spec fn Standing.is_as_good_as(self, other: Standing) -> Bool {
  (@score > other.score or (@score == other.score and @extras <= other.extras))
    and (@is_as_typed or not other.is_as_typed)
}

spec fn Trail.standing(self) -> Standing {
  Standing { score: @score, extras: @extras, is_as_typed: @is_as_typed(), next: @next }
}

spec fn Match.standing(self) -> Standing {
  Standing { score: @score, extras: @extras.size, is_as_typed: @is_as_typed() }
}

spec fn Trail.is_as_good_as(self, other: Match) -> Bool {
  @standing().is_as_good_as(other.standing())
}

// The standing of the match's first k parts and first j extra words.
spec fn Match.standing_after(
  self,
  k: Int,
  j: Int,
  listed: PhraseList,
  document: [Text],
) -> Standing {
  Standing {
    score: @score_after(k, j),
    extras: j,
    is_as_typed: @is_as_typed(),
    next: @next_after(k, j, listed, document),
  }
}

// The trail that's kept for those that end at this position and node, in this state.
spec fn Walk.trail_at(self, end: Int, node: Int, extras: Int, next: Next) -> Trail? {
  if not (0 <= node <= @graph.nodes.size and 0 <= extras <= max_limit) { return none }
  rivals = try @trails.get(end)
  rivals.get(@graph.state_at(node, extras, next))?.value
}

// Whether the walk has a trail that ends at this position and node, stands at least this well, and
// can go on in all the same ways.
spec fn Walk.has_trail(self, end: Int, node: Int, standing: Standing) -> Bool {
  @trail_at(end, node, standing.extras, standing.next) is some(trail)
    and trail.standing().is_as_good_as(standing)
}

spec fn Walk.has_document_joint(self, gap: Int) -> Bool { @graph.listed.has_joint(@document, gap) }

spec fn Walk.has_started(self, at: Int) -> Bool {
  next: Next = if @has_document_joint(at) { :own_word } else { :anything }
  @has_trail(at, 0, Standing { score: 1.0, extras: 0, is_as_typed: true, next })
}

// Whether the walk is doing at least as well as it was before, at every position.
spec fn Walk.keeps_up_with(self, before: Walk) -> Bool {
  every end: Int, node: Int, standing: Standing {
    if before.has_trail(end, node, standing) { @has_trail(end, node, standing) }
  }
}

// The same, at just the positions after `at`.
spec fn Walk.keeps_up_after(self, before: Walk, at: Int) -> Bool {
  every end: Int, node: Int, standing: Standing {
    if end > at and before.has_trail(end, node, standing) { @has_trail(end, node, standing) }
  }
}

// Whether the walk has taken the edge from this trail, if it may and its words come next.
spec fn Walk.has_taken(self, trail: Trail, edge: Edge) -> Bool {
  end = trail.end + edge.words.size
  if trail.next.allows_edge(edge)
      and end <= @document.size
      and @document[trail.end..end] == edge.words {
    @has_trail(end, edge.to, Standing {
      score: trail.score * edge.weight,
      extras: trail.extras,
      is_as_typed: trail.is_as_typed() and edge.chain is none,
      next: trail.next.after_part(@has_document_joint(end)),
    })
  }
}

spec fn Walk.has_extended(self, trail: Trail) -> Bool {
  if trail.node < @graph.nodes.size {
    every edge in @graph.nodes[trail.node].edges { @has_taken(trail, edge) }
  }
}

// Whether the walk has taken the word after this trail as an extra one, if it may.
spec fn Walk.has_passed_over(self, trail: Trail) -> Bool {
  if 0 < trail.node < @graph.nodes.size
      and trail.extras < @allowance.limit
      and trail.next.allows_extra()
      and not @graph.listed.has_joint(@graph.query, trail.node)
      and trail.end < @document.size
      and @allowance.weigh(@document[trail.end]) is some(weight) {
    @has_trail(trail.end + 1, trail.node, Standing {
      score: trail.score * weight,
      extras: trail.extras + 1,
      is_as_typed: false,
      next: Next.after_extra(@has_document_joint(trail.end + 1)),
    })
  }
}

// Whether `before` has become this walk by taking every step it can from the trails at `at`.
spec fn Walk.has_advanced(self, before: Walk, at: Int) -> Bool {
  @keeps_up_after(before, at)
    and if before.trails.get(at) is some(rivals) {
      every _, trail in rivals { @has_extended(trail.value) and @has_passed_over(trail.value) }
    }
}

// Whether the last of the match's first k parts and j extra words begins before `at`, and reaches
// it.
spec fn Match.spans(self, k: Int, j: Int, at: Int) -> Bool {
  0 < k <= @parts.size
    and @is_unbroken(k, j)
    and at <= @boundary(k, j)
    and if @ends_with_extra(k, j) { @extras[j - 1].position < at } else { @parts[k - 1].start < at }
}

// Whether the walk is doing at least as well as `found`, after its first k parts and j extra words.
spec fn Walk.is_level_with(self, found: Match, k: Int, j: Int) -> Bool {
  @has_trail(
    found.boundary(k, j),
    found.query_boundary(k),
    found.standing_after(k, j, @graph.listed, @document),
  )
}

// Whether a walk that's about to advance from `at` is doing at least as well as `found`, at the end
// of whichever part or extra word it's in.
spec fn Walk.tracks(self, found: Match, at: Int) -> Bool {
  every k: Int, j: Int {
    if found.spans(k, j, at) { @is_level_with(found, k, j) }
  }
}

// Whether this is one of the readings that the walk has to find, or do as well as.
spec fn Walk.seeks(self, found: Match) -> Bool {
  @graph.covers(@document, @allowance, found) and @starts.has(found.start)
}

// Whether a walk that's about to step from `at` is doing as well as every reading that it seeks.
spec fn Walk.misses_nothing(self, at: Int) -> Bool {
  every found: Match {
    if @seeks(found) {
      @tracks(found, at) and (found.start < at or (found.start == at and @has_started(at)))
    }
  }
}

// One advance keeps a walk level with any reading, if it has a trail from where that one starts.
proof fn stays_on_track(before: Walk, after: Walk, found: Match, at: Int) {
  require after.graph.covers(after.document, after.allowance, found), after.has_advanced(before, at)
  require before.tracks(found, at),
    identical(before.graph, after.graph),
    before.document == after.document
  require at != found.start or before.has_started(at)

  claim after.tracks(found, at + 1)
  claim if at == found.end {
    before.has_trail(at, before.graph.query.size, found.standing())
  }

  claim found.is_as_typed() or found.parts.is_empty() or not after.has_document_joint(found.end)

  ends_outside_phrases(found, after.graph.query, after.graph.listed, after.document)

  prove every k: Int, j: Int {
    if found.spans(k, j, at + 1) { after.is_level_with(found, k, j) }
  } by {
    if found.spans(k, j, at) {
      // That part was already under way, and an advance loses nothing.
      prove before.is_level_with(found, k, j)
    } else if found.ends_with_extra(k, j) {
      is_level_at_a_boundary(before, found, k, j - 1, after.document)
      takes_the_extra_word(before, after, found, k, j)
    } else {
      is_level_at_a_boundary(before, found, k - 1, j, after.document)
      takes_the_part(before, after, found, k, j)
    }
  }
}

proof fn is_level_at_a_boundary(walk: Walk, found: Match, k: Int, j: Int, document: [Text]) {
  require found.lines_up(walk.graph.query, document), found.is_unbroken(k, j)
  require walk.tracks(found, found.boundary(k, j))
  require found.boundary(k, j) != found.start or walk.has_started(found.start)

  claim walk.is_level_with(found, k, j)
}

proof fn takes_the_part(before: Walk, after: Walk, found: Match, k: Int, j: Int) {
  require after.graph.covers(after.document, after.allowance, found)
  require k > 0, found.is_unbroken(k, j), not found.ends_with_extra(k, j)
  require identical(before.graph, after.graph),
    before.document == after.document,
    before.is_level_with(found, k - 1, j)
  require after.has_advanced(before, found.boundary(k - 1, j))

  claim after.is_level_with(found, k, j)

  part = found.parts[k - 1]
  prove after.graph.offers(part) and part.quotes(after.graph.query, after.document)
  next = found.next_after(k - 1, j, after.graph.listed, after.document)
  may_take_the_part(found, after.graph.query, after.graph.listed, after.document, k, j)
  trail = before.trail_at(part.start, part.query_start, j, next) else return
  prove trail.next == next
  prove trail.end == part.start and trail.node == part.query_start and trail.extras == j
  prove after.has_extended(trail)
  prove every edge in after.graph.nodes[part.query_start].edges {
    if edge.to == part.query_end
        and edge.words == part.words
        and edge.weight >= part.weight
        and (edge.chain is none or not part.rules.is_empty()) {
      after.is_level_with(found, k, j)
    }
  } by {
    prove after.has_taken(trail, edge)
    product_keeps_order(trail.score, found.score_after(k - 1, j), edge.weight)
    product_keeps_order(edge.weight, part.weight, found.score_after(k - 1, j))
    prove trail.score * edge.weight >= found.score_after(k, j)
  }
}

proof fn takes_the_extra_word(before: Walk, after: Walk, found: Match, k: Int, j: Int) {
  require after.graph.covers(after.document, after.allowance, found)
  require found.is_unbroken(k, j), found.ends_with_extra(k, j)
  require identical(before.graph, after.graph),
    before.document == after.document,
    before.is_level_with(found, k, j - 1)
  require after.has_advanced(before, found.boundary(k, j - 1))

  claim after.is_level_with(found, k, j)

  extra = found.extras[j - 1]
  node = found.query_boundary(k)
  prove 0 < node < after.graph.nodes.size
  prove extra.quotes(after.document) and after.allowance.permits(extra.word, extra.weight)
  next = found.next_after(k, j - 1, after.graph.listed, after.document)
  may_take_the_extra_word(found, after.graph.query, after.graph.listed, after.document, k, j)
  extra_word_is_at_no_query_joint(
    found, after.graph.query, after.graph.listed, after.document, k, j,
  )
  trail = before.trail_at(extra.position, node, j - 1, next) else return
  prove trail.next == next
  prove trail.end == extra.position and trail.node == node and trail.extras == j - 1
  prove after.has_passed_over(trail)
  prove after.allowance.weigh(after.document[trail.end]) == extra.weight
  prove after.has_trail(trail.end + 1, node, Standing {
    score: trail.score * extra.weight,
    extras: j,
    is_as_typed: false,
    next: Next.after_extra(after.has_document_joint(trail.end + 1)),
  })

  product_keeps_order(trail.score, found.score_after(k, j - 1), extra.weight)
  prove found.score_after(k, j) == found.score_after(k, j - 1) * extra.weight
}

// So a walk that has run out of trails has no reading left to finish.
proof fn nothing_is_under_way(walk: Walk, at: Int) {
  require walk.misses_nothing(at), walk.trails.is_empty()

  claim every found: Match {
    if walk.seeks(found) { found.end < at }
  } by {
    if found.start < at <= found.end {
      something_spans(found, at, found.parts.size, found.extras.size)
    }
  }
}

proof fn parts_move_forward(found: Match, query: [Text], document: [Text], k: Int, j: Int) {
  require found.lines_up(query, document), found.is_unbroken(k, j)
  decreases k + j

  claim found.start <= found.boundary(k, j)
  claim if k > 0 { found.parts[0].start == found.start }
  claim every at in 0..=found.start { not found.spans(k, j, at) }

  if found.ends_with_extra(k, j) {
    parts_move_forward(found, query, document, k, j - 1)
  } else if k > 0 {
    parts_move_forward(found, query, document, k - 1, j)
  }
}

// So there's nothing to track until a reading has begun.
proof fn nothing_to_track(walk: Walk, found: Match, at: Size) {
  require found.lines_up(walk.graph.query, walk.document), at <= found.start

  claim walk.tracks(found, at) and found.start <= found.end

  parts_move_forward(found, walk.graph.query, walk.document, found.parts.size, found.extras.size)
  prove every k: Int, j: Int { not found.spans(k, j, at) } by {
    if found.is_unbroken(k, j) {
      parts_move_forward(found, walk.graph.query, walk.document, k, j)
    }
  }
}

proof fn starting_misses_nothing(before: Walk, after: Walk, at: Size) {
  require identical(before.graph, after.graph), before.document == after.document
  require identical(before.allowance, after.allowance),
    identical(after.starts, before.starts.with_key(at))
  require before.misses_nothing(at), after.keeps_up_with(before), after.has_started(at)

  claim after.misses_nothing(at)

  prove every found: Match {
    if after.seeks(found) { after.tracks(found, at) and found.start <= at }
  } by {
    if found.start == at { nothing_to_track(after, found, at) } else { prove before.seeks(found) }
  }
}

proof fn something_spans(found: Match, at: Int, k: Int, j: Int) {
  require found.is_unbroken(k, j), found.start < at <= found.boundary(k, j)
  decreases k + j

  claim any parts: Int, extras: Int { found.spans(parts, extras, at) }

  if not found.spans(k, j, at) {
    if found.ends_with_extra(k, j) {
      something_spans(found, at, k, j - 1)
    } else {
      something_spans(found, at, k - 1, j)
    }
  }
}

// So the positions that `may_start_with` passes over begin no reading.
proof fn readings_start_with_an_edge(graph: Graph, document: [Text], allowance: Allowance) {
  claim every found: Match {
    if graph.covers(document, allowance, found) and not graph.query.is_empty() {
      found.start <= found.end
        and found.start < document.size
        and any edge in graph.nodes[0].edges { edge.words[0] == document[found.start] }
    }
  } by {
    parts_move_forward(found, graph.query, document, found.parts.size, found.extras.size)
  }
}
