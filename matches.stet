// The three searches of a document, and the matches that they return.

part of synonyms

// Says that `document[start..end]` is a reading of the whole query, with `extras` between its
// parts. Its score is the product of the weights of both, in the document's order.
pub data Match { start: Size, end: Size, score: Score, parts: List<Part>, extras: List<Extra> = [] }

// Says that a match passed over `word`, which is `document[position]`.
pub data Extra { word: Text, position: Size, weight: Score }

// Says that `words`, which are `document[start..end]`, stand for `original`, which is
// `query[query_start..query_end]`. `rules` has the positions of the rules that lead from the
// original to the words, in order. It's empty for a word that was matched as it was typed.
pub data Part {
  words: Phrase,
  start: Size,
  end: Size,
  original: Phrase,
  query_start: Size,
  query_end: Size,
  weight: Score,
  rules: List<Size>,
}

// Returns the best reading that spells exactly these words, from the first to the last. Even here,
// extra words lie only between parts.
pub fn Graph.match_whole(self, document: [Text], allowance: Allowance = strict) -> Match? {
  claim terminates
  claim if result is some(found) {
    @accepts(document, allowance, found) and found.start == 0 and found.end == document.size
  }

  claim every other: Match {
    if @covers(document, allowance, other) and other.start == 0 and other.end == document.size {
      result is some(found) and found.is_as_good_as(other)
    }
  }

  document_joints = @listed.find_joints(document)
  var walk = Walk.new(self, document, allowance, document_joints)
  walk.start_at(0)
  for at in 0..document.size { _ = walk.step(at) }

  @explain(document, allowance, try walk.step(document.size))
}

// Returns the best match anywhere in the document. Of those with the same score, that's the one
// with the fewest extra words, then the fewest substitutions, then the leftmost, and then the
// longest. An empty query finds nothing.
pub fn Graph.find_best(self, document: [Text], allowance: Allowance = strict) -> Match? {
  claim terminates
  claim if result is some(found) { @accepts(document, allowance, found) }
  claim @query.size > 0 or result is none
  claim every other: Match {
    if @covers(document, allowance, other) and not @query.is_empty() {
      result is some(found) and found.is_as_good_as(other)
    }
  }

  if @query.is_empty() { return none }

  document_joints = @listed.find_joints(document)
  var walk = Walk.new(self, document, allowance, document_joints)
  var best: Trail? = none
  proof readings_start_with_an_edge(self, document, allowance)
  for at in 0..document.size + 1 {
    invariant walk.misses_nothing(at)
    invariant every other: Match {
      if @covers(document, allowance, other) and other.start < at {
        walk.seeks(other)
          and (at <= other.end or (best is some(trail) and trail.is_as_good_as(other)))
      }
    }

    if at < document.size and @may_start_with(document[at]) { walk.start_at(at) }
    trail = walk.step(at) else continue

    // Nothing later can beat it.
    if trail.is_as_typed() { return @explain(document, allowance, trail) }
    if not (best is some(rival) and rival.beats(trail)) { best = trail }
  }

  @explain(document, allowance, try best)
}

// More matches than memory can hold. It's what `find_all` uses if it isn't given a cap.
pub const no_cap: Cap = Int.max_value()

// Returns the best reading of each stretch of the document that has one, in order of start and then
// of end. Matches may overlap. An empty query finds nothing. With a cap, it returns just the first
// `max_matches` of them, and looks no further.
pub fn Graph.find_all(
  self,
  document: [Text],
  allowance: Allowance = strict,
  max_matches: Cap = no_cap,
) -> List<Match> {
  claim terminates
  claim every found in result { @accepts(document, allowance, found) }
  claim are_in_order(result) and result.size <= max_matches
  claim @query.size > 0 or result.is_empty()
  claim every other: Match {
    if @covers(document, allowance, other) and not @query.is_empty() {
      has_match_for(result, other) or is_full_before(result, max_matches, other)
    }
  }

  if max_matches == 0 { return [] }

  document_joints = @listed.find_joints(document)
  var matches = List<Match>()
  proof readings_start_with_an_edge(self, document, allowance)
  for start, word in document {
    invariant every found in matches {
      @accepts(document, allowance, found) and found.start < start
    }

    invariant every other: Match {
      if @covers(document, allowance, other) and not @query.is_empty() and other.start < start {
        has_match_for(matches, other) or is_full_before(matches, max_matches, other)
      }
    }

    if @may_start_with(word) {
      matches.append(
        @find_from(document, allowance, document_joints, start, max_matches - matches.size)
      )
      if matches.size == max_matches { break }
    }
  }

  matches
}

// Returns the best reading of each stretch that begins at `start`, shortest first, until it has
// `room` of them. Each start has its own walk, so that a better match can't hide one that ends
// where it does.
fn Graph.find_from(
  self,
  document: [Text],
  allowance: Allowance,
  document_joints: Joints,
  start: Size,
  room: Cap,
) -> List<Match> {
  proved require start <= document.size and not @query.is_empty()
  proved require document_joints.are_for(@listed, document)

  claim every found in result {
    @accepts(document, allowance, found) and found.start == start
  }

  claim are_in_order(result) and result.size <= room
  claim every other: Match {
    if @covers(document, allowance, other) and other.start == start {
      has_match_for(result, other) or is_full_before(result, room, other)
    }
  }

  var matches = List<Match>()
  var walk = Walk.new(self, document, allowance, document_joints)
  walk.start_at(start)
  proof readings_start_with_an_edge(self, document, allowance)
  for at in start..document.size + 1 {
    invariant walk.misses_nothing(at)
    invariant every found in matches {
      @accepts(document, allowance, found) and found.start == start and found.end < at
    }

    invariant every other: Match {
      if walk.seeks(other) and other.end < at { has_match_for(matches, other) }
    }

    if matches.size == room { break }
    if walk.trails.is_empty() {
      proof nothing_is_under_way(walk, at)
      break
    }

    if walk.step(at) is some(trail) { matches.push(@explain(document, allowance, trail)) }
  }

  matches
}
