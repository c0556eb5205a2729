// What it means for a match to be right. Claims use these definitions, which are never compiled.

part of synonyms

// Whether the parts follow one another with no gap or overlap through the whole query, the parts
// and extra words together do so through `document[start..end]`, and each quotes them correctly.
pub spec fn Match.lines_up(self, query: [Text], document: [Text]) -> Bool {
  @query_boundary(@parts.size) == query.size
    and @is_unbroken(@parts.size, @extras.size)
    and @boundary(@parts.size, @extras.size) == @end <= document.size
    and (every extra in @extras { extra.quotes(document) })
    and every k, part in @parts {
      part.query_start == @query_boundary(k) and part.quotes(query, document)
    }
}

// Whether the first k parts and the first j extra words follow one another from the match's start,
// with no gap or overlap, and each of those words has a part before it and another to come.
pub spec fn Match.is_unbroken(self, k: Int, j: Int) -> Bool {
  claim if result { 0 <= k <= @parts.size and 0 <= j <= @extras.size }
  decreases max(k, 0) + max(j, 0)

  if @ends_with_extra(k, j) {
    0 < k < @parts.size
      and @extras[j - 1].position == @boundary(k, j - 1)
      and @is_unbroken(k, j - 1)
  } else if 0 < k <= @parts.size {
    @parts[k - 1].start == @boundary(k - 1, j) and @is_unbroken(k - 1, j)
  } else {
    k == 0 and j == 0
  }
}

// Whether the last of the first j extra words comes after the first k parts.
pub spec fn Match.ends_with_extra(self, k: Int, j: Int) -> Bool {
  0 < j <= @extras.size and @extras[j - 1].position >= @parts_end(k)
}

// Where the first k parts and the first j extra words end in the document.
pub spec fn Match.boundary(self, k: Int, j: Int) -> Int {
  if @ends_with_extra(k, j) { @extras[j - 1].position + 1 } else { @parts_end(k) }
}

// Where the first k parts end, in the document and in the query.
pub spec fn Match.parts_end(self, k: Int) -> Int {
  if 0 < k <= @parts.size { @parts[k - 1].end } else { @start }
}

pub spec fn Match.query_boundary(self, k: Int) -> Int {
  if 0 < k <= @parts.size { @parts[k - 1].query_end } else { 0 }
}

// The product of the weights of the first k parts and the first j extra words, in the document's
// order.
pub spec fn Match.score_after(self, k: Int, j: Int) -> F64 {
  claim 0.0 <= result <= 1.0
  decreases max(k, 0) + max(j, 0)

  if @ends_with_extra(k, j) {
    @score_after(k, j - 1) * @extras[j - 1].weight
  } else if 0 < k <= @parts.size {
    @score_after(k - 1, j) * @parts[k - 1].weight
  } else {
    1.0
  }
}

// Whether the match's extra words are all ones that the allowance permits, and within its limit.
pub spec fn Match.keeps_to(self, allowance: Allowance) -> Bool {
  @extras.size <= allowance.limit
    and every extra in @extras { allowance.permits(extra.word, extra.weight) }
}

// Whether the word may be an extra one, at this weight.
pub spec fn Allowance.permits(self, word: Text, weight: F64) -> Bool {
  not @barriers.has(word) and weight == if @free.has(word) { 1.0 } else { @weight }
}

// Whether the match uses no rule and has no extra word, and so is the query's own wording.
pub spec fn Match.is_as_typed(self) -> Bool {
  @extras.is_empty() and every part in @parts { part.rules.is_empty() }
}

// Whether one of the match's parts has the document's word at this position.
pub spec fn Match.holds(self, at: Int) -> Bool {
  any part in @parts { part.start <= at < part.end }
}

// Whether the match's parts hold some of a listed phrase's words, but not all, at any place where
// that phrase stands in the document.
pub spec fn Match.takes_a_document_piece(self, listed: PhraseList, document: [Text]) -> Bool {
  opaque
  any start: Int, end: Int, held: Int, left: Int {
    listed.stands_at(document, start, end)
      and start <= held < end
      and start <= left < end
      and @holds(held)
      and not @holds(left)
  }
}

// Whether the listed phrases in the document let the match stand. The query's own wording always
// may.
pub spec fn Match.respects_document_phrases(self, listed: PhraseList, document: [Text]) -> Bool {
  @is_as_typed() or not @takes_a_document_piece(listed, document)
}

// Whether `query[from..to]` has some of a listed phrase's words, but not all, at any place where
// that phrase stands in the query.
pub spec fn PhraseList.is_cut_in_query(self, query: [Text], from: Int, to: Int) -> Bool {
  opaque
  any start: Int, end: Int {
    @stands_at(query, start, end) and start < to and from < end and (start < from or to < end)
  }
}

// Whether the gap is between two words of a listed phrase, where that stands in the text.
pub spec fn PhraseList.has_joint(self, text: [Text], gap: Int) -> Bool {
  opaque
  any start: Int, end: Int { @stands_at(text, start, end) and start < gap < end }
}

// Whether no substitute stands for just a piece of a listed phrase in the query.
pub spec fn Match.replaces_no_query_piece(self, listed: PhraseList, query: [Text]) -> Bool {
  every part in @parts {
    part.rules.is_empty() or not listed.is_cut_in_query(query, part.query_start, part.query_end)
  }
}

// Whether no extra word lies between two words of a listed phrase in the query.
pub spec fn Match.opens_no_query_joint(self, listed: PhraseList, query: [Text]) -> Bool {
  every k in 1..@parts.size {
    if listed.has_joint(query, @parts[k].query_start) { @parts[k - 1].end == @parts[k].start }
  }
}

// Whether each word of `query[start..end]` is matched as it was typed, in a row from
// `document[at]`.
pub spec fn Match.shows(
  self,
  query: [Text],
  document: [Text],
  start: Int,
  end: Int,
  at: Int,
) -> Bool {
  0 <= start and end <= query.size and every word in start..end {
    any part in @parts {
      part.query_start == word
        and part.start == at + word - start
        and part.words == [query[word]]
        and part.quotes(query, document)
    }
  }
}

// Whether the match scores better than the other, or as well with no more extra words, and isn't a
// substitute for the query's own wording, which wins even at the same score.
pub spec fn Match.is_as_good_as(self, other: Match) -> Bool {
  (@score > other.score or (@score == other.score and @extras.size <= other.extras.size))
    and (@is_as_typed() or not other.is_as_typed())
}

// Whether one of the matches is for the same stretch as `other`, and at least as good.
pub spec fn has_match_for(matches: [Match], other: Match) -> Bool {
  any found in matches {
    found.start == other.start and found.end == other.end and found.is_as_good_as(other)
  }
}

// Whether the matches have reached the cap, and all come before `other` by start and then by end.
pub spec fn is_full_before(matches: [Match], cap: Int, other: Match) -> Bool {
  matches.size == cap
    and every found in matches { (found.start, found.end) < (other.start, other.end) }
}

// Whether the matches are sorted by start and then by end, with no stretch listed twice.
pub spec fn are_in_order(matches: [Match]) -> Bool {
  every i, later in matches {
    every earlier in matches[..i] { (earlier.start, earlier.end) < (later.start, later.end) }
  }
}

pub spec fn Part.quotes(self, query: [Text], document: [Text]) -> Bool {
  @query_start < @query_end <= query.size
    and @original == query[@query_start..@query_end]
    and @start < @end <= document.size
    and @words == document[@start..@end]
}

pub spec fn Extra.quotes(self, document: [Text]) -> Bool {
  @position < document.size and @word == document[@position]
}

// Whether the part is the whole of one of the graph's edges.
pub spec fn Graph.has_part(self, part: Part) -> Bool {
  part.query_start < @nodes.size and any edge in @nodes[part.query_start].edges {
    edge.to == part.query_end
      and edge.words == part.words
      and edge.weight == part.weight
      and steps_of(edge.chain) == part.rules
  }
}

// Whether the rules and the list let the part's words stand for its stretch of the query.
pub spec fn Thesaurus.allows_part(self, part: Part, query: [Text]) -> Bool {
  part.query_start < part.query_end <= query.size
    and @allows(part.rules, query[part.query_start..part.query_end], part.words, part.weight)
    and (part.rules.is_empty()
      or not @listed.is_cut_in_query(query, part.query_start, part.query_end))
}

// Whether the graph has an edge that's at least as good as the part, for the same words.
pub spec fn Graph.offers(self, part: Part) -> Bool {
  part.query_start < @nodes.size and has_edge_for(@nodes[part.query_start].edges, part)
}

spec fn has_edge_for(edges: [Edge], part: Part) -> Bool {
  any edge in edges {
    edge.to == part.query_end
      and edge.words == part.words
      and edge.weight >= part.weight
      and (edge.chain is none or not part.rules.is_empty())
  }
}

// Whether the match is right, if its parts are. It spells its stretch of the document, keeps to the
// allowance, breaks up no listed phrase by where its words lie, and has the score that they give.
pub spec fn Match.is_well_formed(
  self,
  listed: PhraseList,
  query: [Text],
  document: [Text],
  allowance: Allowance,
) -> Bool {
  @lines_up(query, document)
    and @keeps_to(allowance)
    and @respects_document_phrases(listed, document)
    and @opens_no_query_joint(listed, query)
    and @score == @score_after(@parts.size, @extras.size)
}

// Whether the match is a path through the graph, so that a search may return it.
pub spec fn Graph.accepts(self, document: [Text], allowance: Allowance, found: Match) -> Bool {
  found.is_well_formed(@listed, @query, document, allowance)
    and every part in found.parts { @has_part(part) }
}

// The same, except that a part may weigh less than its edge, as one by a weaker chain does. A
// search has to do at least as well as any such match.
pub spec fn Graph.covers(self, document: [Text], allowance: Allowance, found: Match) -> Bool {
  found.is_well_formed(@listed, @query, document, allowance)
    and every part in found.parts { @offers(part) }
}

// Whether the match is a reading of the query by the thesaurus's rules. This is what a match means,
// with no mention of a graph.
pub spec fn Match.is_reading(
  self,
  thesaurus: Thesaurus,
  query: [Text],
  document: [Text],
  allowance: Allowance,
) -> Bool {
  @is_well_formed(thesaurus.listed, query, document, allowance)
    and @replaces_no_query_piece(thesaurus.listed, query)
    and every part in @parts {
      thesaurus.allows(part.rules, part.original, part.words, part.weight)
    }
}
