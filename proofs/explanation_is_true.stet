// The proof that following a trail back gives a match that lines up, and has the trail's score.

part of synonyms

// A point on the way back along a trail, with the number of parts and extra words that come after.
spec data Mark { end: Int, node: Int, score: F64, parts: Int, extras: Int }

spec fn Trail.mark(self, parts: Int, extras: Int) -> Mark {
  Mark { end: @end, node: @node, score: @score, parts, extras }
}

// Whether one part or one extra word lies between the two marks. Both lists have the last first.
spec fn Mark.leads_to(self, next: Mark, parts: [Part], extras: [Extra]) -> Bool {
  if not (0 <= next.parts <= @parts <= parts.size and 0 <= next.extras <= @extras <= extras.size) {
    return false
  }

  if @parts == next.parts + 1 and @extras == next.extras {
    part = parts[next.parts]
    @end == part.start < part.end == next.end and next.score == @score * part.weight
  } else if @extras == next.extras + 1 and @parts == next.parts {
    extra = extras[next.extras]
    @end == extra.position == next.end - 1
      and next.score == @score * extra.weight
      and 0 < @node == next.node
      and @parts > 0
  } else {
    false
  }
}

// Whether the parts and extra words are what `trail` took after `rest`, which is its beginning.
// Both lists have the last first.
spec fn Graph.has_retraced(
  self,
  document: [Text],
  allowance: Allowance,
  trail: Trail,
  rest: Trail,
  marks: [Mark],
  parts: [Part],
  extras: [Extra],
) -> Bool {
  rest.is_sound(self, document, allowance)
    and rest.start == trail.start
    and trail.is_marked_back_to(rest, marks, parts, extras)
    and trail.is_counted_back_to(rest, parts, extras)
    and (every part in parts { part.quotes(@query, document) and @has_part(part) })
    and (every extra in extras {
      extra.quotes(document) and allowance.permits(extra.word, extra.weight)
    })
    and (trail.is_as_typed() or rest.is_joined_to(parts, @listed, document))
    and every k, part in parts {
      if @listed.has_joint(@query, part.query_start) {
        part.start == if k + 1 < parts.size { parts[k + 1].end } else { rest.end }
      }
    }
}

// Whether the marks go back from this trail to `rest`, by one part or extra word at a time, and the
// parts go back through the query without a gap.
spec fn Trail.is_marked_back_to(
  self,
  rest: Trail,
  marks: [Mark],
  parts: [Part],
  extras: [Extra],
) -> Bool {
  marks.size > 0
    and marks[0] == @mark(0, 0)
    and marks[marks.size - 1] == rest.mark(parts.size, extras.size)
    and (every i in 1..marks.size { marks[i].leads_to(marks[i - 1], parts, extras) })
    and (every k, part in parts {
      part.query_end == if k == 0 { @node } else { parts[k - 1].query_start }
    })
    and rest.node == if parts.last() is some(part) { part.query_start } else { @node }
}

// Whether the lists agree with this trail's counts of extra words and substitutions.
spec fn Trail.is_counted_back_to(self, rest: Trail, parts: [Part], extras: [Extra]) -> Bool {
  extras.size + rest.extras == @extras
    and if @substitutions == 0 {
      rest.substitutions == 0 and every part in parts { part.rules.is_empty() }
    }
}

proof fn retraced_match_is_accepted(
  graph: Graph,
  document: [Text],
  allowance: Allowance,
  trail: Trail,
  empty: Trail,
  marks: [Mark],
  found: Match,
) {
  spec parts = found.parts.reversed()
  spec extras = found.extras.reversed()

  require trail.is_sound(graph, document, allowance), trail.node == graph.query.size
  require graph.has_retraced(document, allowance, trail, empty, marks, parts, extras)
  require empty.last is none
  require found.start == trail.start, found.end == trail.end, found.score == trail.score

  claim graph.accepts(document, allowance, found)

  marks_line_up(found, marks, parts, extras, 0)
  if not trail.is_as_typed() {
    joined_parts_take_no_document_piece(found, empty, parts, graph.listed, document)
  }
}

proof fn marks_line_up(found: Match, marks: [Mark], parts: [Part], extras: [Extra], i: Int) {
  require identical(found.parts, parts.reversed()), identical(found.extras, extras.reversed())
  require 0 <= i < marks.size
  require marks[marks.size - 1]
    == Mark { end: found.start, node: 0, score: 1.0, parts: parts.size, extras: extras.size }
  require every n in 1..marks.size { marks[n].leads_to(marks[n - 1], parts, extras) }
  decreases marks.size - i

  spec k = parts.size - marks[i].parts
  spec j = extras.size - marks[i].extras

  claim found.is_unbroken(k, j) and found.boundary(k, j) == marks[i].end
  claim found.score_after(k, j) == marks[i].score
  claim k > 0 or marks[i].node == 0

  if i + 1 < marks.size {
    marks_line_up(found, marks, parts, extras, i + 1)
    if marks[i + 1].parts > marks[i].parts {
      same_product(found.score_after(k - 1, j), marks[i + 1].score, found.parts[k - 1].weight)
    } else {
      // The step was an extra word, whose weight is multiplied in just as a part's is.
      same_product(found.score_after(k, j - 1), marks[i + 1].score, found.extras[j - 1].weight)
    }
  }
}

pub proof fn paths_are_readings(
  thesaurus: Thesaurus,
  graph: Graph,
  document: [Text],
  allowance: Allowance,
) {
  require graph.follows(thesaurus)

  claim every found: Match {
    if graph.accepts(document, allowance, found) {
      found.is_reading(thesaurus, graph.query, document, allowance)
    }
  }
}
