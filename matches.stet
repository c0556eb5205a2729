// Matches documents against a graph, and explains each match.

part of synonyms

// Says that `document[start..end]` is a reading of the whole query, with `extras` between its
// parts. Its score is the product of the weights of both, in the document's order.
pub data Match { start: Size, end: Size, score: Score, parts: List<Part>, extras: List<Extra> = [] }

// Says that a match passed over `word`, which is `document[position]`.
pub data Extra { word: Text, position: Size, weight: Score }

// Says that `words`, which are `document[start..end]`, stand for `original`, which is
// `query[query_start..query_end]`. `rules` has the positions of the rules that lead from the
// original to the words, in order. It's empty for a word that was matched as it was typed.
pub data Part {
  words: Phrase,
  start: Size,
  end: Size,
  original: Phrase,
  query_start: Size,
  query_end: Size,
  weight: Score,
  rules: List<Size>,
}

// Returns the best reading that spells exactly these words, from the first to the last. Even here,
// extra words lie only between parts.
pub fn Graph.match_whole(self, document: [Text], allowance: Allowance = strict) -> Match? {
  claim terminates
  claim if result is some(found) {
    @accepts(document, found) and found.start == 0 and found.end == document.size
  }

  claim every other: Match {
    if @covers(document, other) and other.start == 0 and other.end == document.size {
      result is some(found) and found.is_as_good_as(other)
    }
  }

  var walk = Walk { graph: self, document, allowance, first_start: 0, last_start: 0 }
  walk.offer(Trail.empty(0))
  for at in 0..document.size {
    invariant at > 0 or walk.is_as_typed_at(0, 0)
    invariant every other: Match {
      if @covers(document, other) and other.start == 0 { walk.tracks(other, at) }
    }

    spec before = walk
    _ = walk.advance(at)
    prove every other: Match {
      if @covers(document, other) and other.start == 0 { walk.tracks(other, at + 1) }
    } by {
      stays_on_track(before, walk, other, at)
    }
  }

  @explain(document, try walk.advance(document.size))
}

// Returns the best match anywhere in the document. Of those with the same score, that's the one
// with the fewest extra words, then the fewest substitutions, then the leftmost, and then the
// longest. An empty query finds nothing.
pub fn Graph.find_best(self, document: [Text], allowance: Allowance = strict) -> Match? {
  claim terminates
  claim if result is some(found) { @accepts(document, found) }
  claim @query.size > 0 or result is none
  claim every other: Match {
    if @covers(document, other) and not @query.is_empty() {
      result is some(found) and found.is_as_good_as(other)
    }
  }

  if @query.is_empty() { return none }

  var walk = Walk { graph: self, document, allowance, first_start: 0, last_start: document.size }
  var best: Trail? = none
  for at in 0..document.size + 1 {
    invariant every other: Match {
      if @covers(document, other) {
        walk.tracks(other, at)
          and (at <= other.end
            or ((best?.score else -1.0) >= other.score and not other.is_as_typed()))
      }
    }

    if at < document.size and @may_start_with(document[at]) { walk.offer(Trail.empty(at)) }
    spec before = walk
    finished = walk.advance(at)
    prove every other: Match {
      if @covers(document, other) {
        walk.tracks(other, at + 1)
          and (at != other.end or (finished is some(trail) and trail.is_as_good_as(other)))
      }
    } by {
      can_start(self, document, other)
      stays_on_track(before, walk, other, at)
    }

    trail = finished else continue
    if trail.is_as_typed() { return @explain(document, trail) }  // Nothing later can beat it.
    if not (best is some(rival) and rival.beats(trail)) { best = trail }
  }

  @explain(document, try best)
}

// Returns the best reading of each stretch of the document that has one, in order of start and then
// of end. Matches may overlap. An empty query finds nothing.
pub fn Graph.find_all(self, document: [Text], allowance: Allowance = strict) -> List<Match> {
  claim terminates
  claim every found in result { @accepts(document, found) }
  claim are_in_order(result)
  claim @query.size > 0 or result.is_empty()
  claim every other: Match {
    if @covers(document, other) and not @query.is_empty() { has_match_for(result, other) }
  }

  var matches = List<Match>()
  for start, word in document {
    invariant every found in matches { @accepts(document, found) and found.start < start }
    invariant every other: Match {
      if @covers(document, other) and not @query.is_empty() and other.start < start {
        has_match_for(matches, other)
      }
    }

    if @may_start_with(word) { matches.append(@find_from(document, allowance, start)) }
  }

  matches
}

// Returns the best reading of each stretch that begins at `start`, shortest first. Each start has
// its own walk, so that a better match can't hide one that ends where it does.
fn Graph.find_from(self, document: [Text], allowance: Allowance, start: Size) -> List<Match> {
  proved require start <= document.size

  claim every found in result { @accepts(document, found) and found.start == start }
  claim are_in_order(result)
  claim every other: Match {
    if @covers(document, other) and other.start == start { has_match_for(result, other) }
  }

  var matches = List<Match>()
  var walk = Walk { graph: self, document, allowance, first_start: start, last_start: start }
  walk.offer(Trail.empty(start))
  prove every other: Match {
    if @covers(document, other) and other.start == start {
      walk.tracks(other, start) and start <= other.end
    }
  } by {
    parts_move_forward(other, @query, document, other.parts.size)
  }

  for at in start..document.size + 1 {
    invariant every found in matches {
      @accepts(document, found) and found.start == start and found.end < at
    }

    invariant at > start or walk.is_as_typed_at(start, 0)
    invariant every other: Match {
      if @covers(document, other) and other.start == start {
        walk.tracks(other, at) and (at <= other.end or has_match_for(matches, other))
      }
    }

    if walk.trails.is_empty() {
      prove every other: Match {
        if @covers(document, other) and other.start == start { other.end < at }
      } by {
        has_a_trail(walk, other, at)
      }

      break
    }

    spec before = walk
    finished = walk.advance(at)
    prove every other: Match {
      if @covers(document, other) and other.start == start {
        walk.tracks(other, at + 1)
          and (at != other.end or (finished is some(trail) and trail.is_as_good_as(other)))
      }
    } by {
      stays_on_track(before, walk, other, at)
    }

    if finished is some(trail) { matches.push(@explain(document, trail)) }
  }

  matches
}

// Turns a trail that has reached the last node into a match, by following it back to its start.
fn Graph.explain(self, document: [Text], trail: Trail) -> Match {
  proved require trail.is_sound(self, document) and trail.node == @query.size

  claim @accepts(document, result)
  claim result.start == trail.start and result.end == trail.end and result.score == trail.score
  claim if trail.substitutions == 0 { result.is_as_typed() }

  var parts = List<Part>(), extras = List<Extra>(), rest = trail
  spec var scores: [F64] = [trail.score]
  while rest.last is some(step) {
    invariant scores.size == parts.size + 1
      and scores[0] == trail.score
      and scores[parts.size] == rest.score
    invariant every k, part in parts { scores[k] == scores[k + 1] * part.weight }
    invariant rest.is_sound(self, document) and rest.start == trail.start
    invariant every part in parts { part.quotes(@query, document) and @has_part(part) }
    invariant if trail.substitutions == 0 {
      rest.substitutions == 0 and every part in parts { part.rules.is_empty() }
    }

    invariant every k, part in parts {
      if k == 0 {
        part.end == trail.end and part.query_end == trail.node
      } else {
        part.end == parts[k - 1].start and part.query_end == parts[k - 1].query_start
      }
    }

    invariant if parts.last() is some(part) {
      part.start == rest.end and part.query_start == rest.node
    } else {
      rest.end == trail.end and rest.node == trail.node
    }

    decreases rest.end

    at = step.before.end
    match step.move {
      :extra(weight) => extras.push(Extra { word: document[at], position: at, weight })
      :edge(id) => {
        edge = @nodes[step.before.node].edges[id]
        parts.push(Part {
          words: document[at..rest.end],
          start: at,
          end: rest.end,
          original: @query[edge.from..edge.to],
          query_start: edge.from,
          query_end: edge.to,
          weight: edge.weight,
          rules: edge.rules(),
        })
      }
    }

    rest = step.before.value
    spec scores = scores + [rest.score]
  }

  parts.reverse()
  extras.reverse()
  found = Match { start: trail.start, end: trail.end, score: trail.score, parts, extras }
  proof scores_multiply(found, scores, found.parts.size)
  found
}
