// What it means for a match to be right. Claims use these definitions, which are never compiled.

part of synonyms

// Whether the parts follow one another with no gap or overlap, through the whole query and through
// `document[start..end]`, and each quotes both correctly.
pub spec fn Match.lines_up(self, query: [Text], document: [Text]) -> Bool {
  @query_boundary(@parts.size) == query.size
    and @boundary(@parts.size) == @end <= document.size
    and every k, part in @parts {
      part.query_start == @query_boundary(k)
        and part.start == @boundary(k)
        and part.quotes(query, document)
    }
}

// Where the first k parts end, in the document and in the query.
pub spec fn Match.boundary(self, k: Int) -> Int {
  if 0 < k <= @parts.size { @parts[k - 1].end } else { @start }
}

pub spec fn Match.query_boundary(self, k: Int) -> Int {
  if 0 < k <= @parts.size { @parts[k - 1].query_end } else { 0 }
}

// The product of the first k parts' weights.
pub spec fn Match.score_after(self, k: Int) -> F64 {
  claim 0.0 <= result <= 1.0

  if 0 < k <= @parts.size { @score_after(k - 1) * @parts[k - 1].weight } else { 1.0 }
}

// Whether the match uses no rule, and so is the query's own wording.
pub spec fn Match.is_as_typed(self) -> Bool {
  every part in @parts { part.rules.is_empty() }
}

// Whether the match scores at least as well as the other, and isn't a substitute for the query's
// own wording, which wins even at the same score.
pub spec fn Match.is_as_good_as(self, other: Match) -> Bool {
  @score >= other.score and (@is_as_typed() or not other.is_as_typed())
}

// Whether one of the matches is for the same stretch as `other`, and at least as good.
pub spec fn has_match_for(matches: [Match], other: Match) -> Bool {
  any found in matches {
    found.start == other.start and found.end == other.end and found.is_as_good_as(other)
  }
}

// Whether the matches are sorted by start and then by end, with no stretch listed twice.
pub spec fn are_in_order(matches: [Match]) -> Bool {
  every i, later in matches {
    every earlier in matches[..i] { (earlier.start, earlier.end) < (later.start, later.end) }
  }
}

pub spec fn Part.quotes(self, query: [Text], document: [Text]) -> Bool {
  @query_start < @query_end <= query.size
    and @original == query[@query_start..@query_end]
    and @start < @end <= document.size
    and @words == document[@start..@end]
}

// Whether the part is the whole of one of the graph's edges.
pub spec fn Graph.has_part(self, part: Part) -> Bool {
  part.query_start < @nodes.size and any edge in @nodes[part.query_start].edges {
    edge.to == part.query_end
      and edge.words == part.words
      and edge.weight == part.weight
      and steps_of(edge.chain) == part.rules
  }
}

// Whether the rules let the part's words stand for its stretch of the query.
pub spec fn Thesaurus.allows_part(self, part: Part, query: [Text]) -> Bool {
  part.query_start < part.query_end <= query.size
    and @allows(part.rules, query[part.query_start..part.query_end], part.words, part.weight)
}

// Whether the graph has an edge that's at least as good as the part, for the same words.
pub spec fn Graph.offers(self, part: Part) -> Bool {
  part.query_start < @nodes.size and has_edge_for(@nodes[part.query_start].edges, part)
}

spec fn has_edge_for(edges: [Edge], part: Part) -> Bool {
  any edge in edges {
    edge.to == part.query_end
      and edge.words == part.words
      and edge.weight >= part.weight
      and (edge.chain is none or not part.rules.is_empty())
  }
}

// Whether the match is a path through the graph that spells its stretch of the document, and has
// that path's score.
pub spec fn Graph.accepts(self, document: [Text], found: Match) -> Bool {
  found.lines_up(@query, document)
    and found.score == found.score_after(found.parts.size)
    and every part in found.parts { @has_part(part) }
}

// The same, except that a part may weigh less than its edge, as one by a weaker chain does.
pub spec fn Graph.covers(self, document: [Text], found: Match) -> Bool {
  found.lines_up(@query, document)
    and found.score == found.score_after(found.parts.size)
    and every part in found.parts { @offers(part) }
}

// Whether the match is a reading of the query by the thesaurus's rules, with that reading's score.
// This is what a match means, with no mention of a graph.
pub spec fn Match.is_reading(self, thesaurus: Thesaurus, query: [Text], document: [Text]) -> Bool {
  @lines_up(query, document) and @score == @score_after(@parts.size) and every part in @parts {
    thesaurus.allows(part.rules, part.original, part.words, part.weight)
  }
}
