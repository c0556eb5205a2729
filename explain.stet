// Turns the trail that a search found into a match, which says what stands for what.

part of synonyms

// Follows a trail that has reached the last node back to its start, collecting what it took.
fn Graph.explain(self, document: [Text], allowance: Allowance, trail: Trail) -> Match {
  proved require trail.is_sound(self, document, allowance) and trail.node == @query.size
  proved require trail.may_end(self, document)

  claim @accepts(document, allowance, result)
  claim result.start == trail.start and result.end == trail.end and result.score == trail.score
  claim result.extras.size == trail.extras and if trail.is_as_typed() { result.is_as_typed() }

  var parts = List<Part>(), extras = List<Extra>(), rest = trail
  spec var marks: [Mark] = [trail.mark(0, 0)]
  while rest.last is some(step) {
    invariant @has_retraced(document, allowance, trail, rest, marks, parts, extras)
    decreases rest.end

    at = step.before.end
    match step.move {
      :extra(weight) => extras.push(Extra { word: document[at], position: at, weight })
      :edge(id) => {
        edge = @nodes[step.before.node].edges[id]
        parts.push(Part {
          words: document[at..rest.end],
          start: at,
          end: rest.end,
          original: @query[edge.from..edge.to],
          query_start: edge.from,
          query_end: edge.to,
          weight: edge.weight,
          rules: edge.rules(),
        })
      }
    }

    rest = step.before.value
    spec marks = marks + [rest.mark(parts.size, extras.size)]
  }

  parts.reverse()
  extras.reverse()
  found = Match { start: trail.start, end: trail.end, score: trail.score, parts, extras }
  proof retraced_match_is_accepted(self, document, allowance, trail, rest, marks, found)
  found
}
