// Compares the package with a slow model that lists every reading of a query. The model is written
// from the spec, the README and NOTES.md, and calls nothing in the package.

import random
import synonyms {
  Allowance, Chaining, Graph, Match, PhraseList, Rule, Thesaurus, TooManyEdges, strict,
}

// One of the query's words, or a whole substitute, which stands for `query[from..to]`.
type Piece { words: List<Text>, weight: F64, from: Int, to: Int, is_substitute: Bool }
type Reading { pieces: List<Piece>, substitutions: Int }

// An allowance, as its caller gave it.
type Terms { limit: Int = 0, weight: F64 = 0.8, free: List<Text> = [], barriers: List<Text> = [] }

fn Terms.weight_of(self, word: Str) -> F64 {
  if @free.has(word) { 1.0 } else { @weight }
}

// The weight of a phrase's heaviest chain, and the fewest rules in any chain of that weight.
type BestChain { weight: F64, length: Int }

// Returns the best chain of at most `rounds` rules to each phrase that `original` can be read as.
// Each round tries the chains that are one rule longer.
fn model_chains(rules: [Rule], rounds: Int, original: [Text]) -> Map<List<Text>, BestChain> {
  var best = Map<List<Text>, BestChain>()
  best[original] = BestChain { weight: 1.0, length: 0 }
  for length in 1..=rounds {
    for phrase, chain in copy best {
      for rule in rules.filter(rule => rule.from.has(phrase)) {
        weight = chain.weight * rule.weight
        for next in rule.to {
          if not (best.get(next) is some(rival) and rival.weight >= weight) {
            best[next] = BestChain { weight, length }
          }
        }
      }
    }
  }

  _ = best.swap_remove(original)
  best
}

fn model_substitutes(
  rules: [Rule],
  chaining: Chaining,
  original: [Text],
) -> Map<List<Text>, BestChain> {
  model_chains(rules, if chaining is :chained { rules.size } else { 1 }, original)
}

// Whether one more multiplication could round two of these numbers to the same float. The README
// lets such a tie go either way. It never excuses a wrong weight or score.
fn may_round_to_a_tie(numbers: [F64]) -> Bool {
  numbers.any(low => low < 1e-300 or numbers.any(high => low < high < low * (1.0 + 1e-12)))
}

// Lists every way to cut the query into pieces, and keep or replace each piece.
fn model_readings(rules: [Rule], chaining: Chaining, query: [Text]) -> List<Reading> {
  if query.is_empty() { return [Reading { pieces: [], substitutions: 0 }] }
  var readings = List<Reading>()
  for cut in 0..query.size {
    substitutes = model_substitutes(rules, chaining, query[cut..])
    for head in model_readings(rules, chaining, query[..cut]) {
      if cut == query.size - 1 {
        own = Piece {
          words: query[cut..],
          weight: 1.0,
          from: cut,
          to: query.size,
          is_substitute: false,
        }

        readings.push(Reading { ..head, pieces: head.pieces + [own] })
      }

      for phrase, chain in substitutes {
        piece = Piece {
          words: phrase,
          weight: chain.weight,
          from: cut,
          to: query.size,
          is_substitute: true,
        }

        readings.push(Reading {
          pieces: head.pieces + [piece],
          substitutions: head.substitutions + 1,
        })
      }
    }
  }

  readings
}

type Summary { start: Int, end: Int, score: F64, extras: Int, substitutions: Int }

// A match, the positions of the words that its parts hold, and those of the query's words that an
// extra word comes just before.
type Layout { summary: Summary, held: List<Int> = [], after_extras: List<Int> = [] }

// Whether the words that are held include some of a listed phrase's, but not all, anywhere that it
// stands in the document.
fn holds_a_piece(held: [Int], document: [Text], listed: [List<Text>]) -> Bool {
  for phrase in listed {
    for start in 0..=document.size - phrase.size {
      end = start + phrase.size
      count = held.count(at => start <= at < end)
      if document[start..end] == phrase and 0 < count < phrase.size { return true }
    }
  }

  false
}

// Whether a substitute for `query[from..to]` would stand for some of a listed phrase's words, but
// not all.
fn replaces_a_piece(from: Int, to: Int, query: [Text], listed: [List<Text>]) -> Bool {
  holds_a_piece(List.filled_by(to - from, i => from + i), query, listed)
}

// Whether the word at `at` and the one before it are both in one place where a phrase stands.
fn is_inside_a_phrase(at: Int, query: [Text], listed: [List<Text>]) -> Bool {
  for start in 0..at {
    for end in at + 1..=query.size {
      if listed.has(query[start..end]) { return true }
    }
  }

  false
}

// Leaves out the false hits. What was typed, with nothing between, is never one.
fn model_kept(layouts: [Layout], document: [Text], listed: [List<Text>]) -> List<Summary> {
  layouts
    .filter(
      layout => (layout.summary.substitutions == 0 and layout.summary.extras == 0)
        or not holds_a_piece(layout.held, document, listed)
    )
    .map(layout => layout.summary)
}

// Lists every way to go on from `so_far` by laying the pieces on the document, with any extra words
// between them. The first piece comes next, and the last one ends the match. It adds each score on
// the way to `scores`.
fn model_layouts(
  pieces: [Piece],
  document: [Text],
  terms: Terms,
  so_far: Layout,
  edit scores: List<F64>,
) -> List<Layout> {
  piece = pieces[0]
  start = so_far.summary.end
  end = start + piece.words.size
  if end > document.size or document[start..end] != piece.words { return [] }
  var next = copy so_far
  next.summary.end = end
  next.summary.score *= piece.weight
  scores.push_unique(next.summary.score)
  for at in start..end { next.held.push(at) }
  if pieces.size == 1 { return [next] }

  var layouts = model_layouts(pieces[1..], document, terms, next, edit scores)
  next.after_extras.push(piece.to)
  for word in document[end..] {
    if next.summary.extras == terms.limit or terms.barriers.has(word) { break }
    next.summary.end += 1
    next.summary.extras += 1
    next.summary.score *= terms.weight_of(word)
    scores.push_unique(next.summary.score)
    layouts.append(model_layouts(pieces[1..], document, terms, next, edit scores))
  }

  layouts
}

// Lists every way to match any of the readings anywhere in the document, without breaking up a
// listed phrase in the query.
fn model_matches(
  readings: [Reading],
  query: [Text],
  document: [Text],
  terms: Terms,
  listed: [List<Text>],
  edit scores: List<F64>,
) -> List<Layout> {
  var matches = List<Layout>()
  for reading in readings {
    if reading.pieces.any(
      piece => piece.is_substitute and replaces_a_piece(piece.from, piece.to, query, listed)
    ) {
      continue
    }

    for start in 0..document.size {
      substitutions = reading.substitutions
      empty = Summary { start, end: start, score: 1.0, extras: 0, substitutions }
      matches.append(
        model_layouts(reading.pieces, document, terms, Layout { summary: empty }, edit scores)
      )
    }
  }

  matches.filter(layout => not layout.after_extras.any(at => is_inside_a_phrase(at, query, listed)))
}

fn model_best(matches: [Summary]) -> Summary? {
  matches.min_by(
    found => (-found.score, found.extras, found.substitutions, found.start, -found.end)
  )
}

fn summary(found: Match) -> Summary {
  substitutions = found.parts.count(part => not part.rules.is_empty())
  extras = found.extras.size
  Summary { start: found.start, end: found.end, score: found.score, extras, substitutions }
}

// Checks a match against the model's for the same stretch.
fn expect_summary(found: Match, expected: Summary, may_tie: Bool) {
  expect Summary { ..summary(found), substitutions: expected.substitutions } == expected
  expect summary(found) == expected or may_tie
}

// Checks that the rules in `ids` lead from `original` to `words`, have that weight, and are the
// heaviest chain that does, and then the shortest.
fn expect_best_chain(
  thesaurus: Thesaurus,
  original: [Text],
  words: [Text],
  ids: [Size],
  weight: F64,
) {
  var reached: List<List<Text>> = [original], product = 1.0
  for id in ids {
    rule = thesaurus.rules[id]
    expect reached.any(phrase => rule.from.has(phrase))
    reached = rule.to
    product *= rule.weight
  }

  expect reached.has(words) and weight == product
  expect thesaurus.chaining is :chained or ids.size <= 1
  if ids.is_empty() {
    expect original.size == 1
    return
  }

  substitutes = model_substitutes(thesaurus.rules, thesaurus.chaining, original)
  best = substitutes.get(words) else panic("the model doesn't read {original} as {words}")
  expect weight == best.weight
  expect ids.size == best.length
    or may_round_to_a_tie(weights_on_the_way(thesaurus.rules, original))
}

fn weights_on_the_way(rules: [Rule], original: [Text]) -> List<F64> {
  var weights = List<F64>()
  for rounds in 1..=rules.size {
    for _, chain in model_chains(rules, rounds, original) { weights.push(chain.weight) }
  }

  weights
}

// Checks a match's account of itself against the rules, the query, the document and the allowance.
fn expect_true_parts(
  found: Match,
  thesaurus: Thesaurus,
  query: [Text],
  document: [Text],
  terms: Terms,
) {
  var query_at = 0, at: Int = found.start, score = 1.0, extras = 0
  for part in found.parts {
    while query_at > 0 and at < part.start {
      extra = found.extras[extras]
      expect extra.position == at and extra.word == document[at]
      expect extra.weight == terms.weight_of(extra.word) and not terms.barriers.has(extra.word)
      at += 1
      extras += 1
      score *= extra.weight
    }

    expect part.query_start == query_at and part.original == query[query_at..part.query_end]
    expect part.start == at and part.words == document[at..part.end]
    expect_best_chain(thesaurus, part.original, part.words, part.rules, part.weight)
    query_at = part.query_end
    at = part.end
    score *= part.weight
  }

  expect query_at == query.size and at == found.end and score == found.score
  expect extras == found.extras.size and extras <= terms.limit
}

// Checks that the reading which is shown keeps the phrases whole, and not just one that ties with
// it.
fn expect_no_piece(found: Match, query: [Text], document: [Text], listed: [List<Text>]) {
  var held = List<Int>()
  for part in found.parts {
    for at in part.start..part.end { held.push(at) }
  }

  expect document[found.start..found.end] == query or not holds_a_piece(held, document, listed)
  for k, part in found.parts {
    expect part.rules.is_empty()
      or not replaces_a_piece(part.query_start, part.query_end, query, listed)
    if is_inside_a_phrase(part.query_start, query, listed) {
      expect found.parts[k - 1].end == part.start
    }
  }
}

// With only three words, phrases often overlap and rules often form circles.
fn random_words(edit rng: random.Rng, most: Int) -> List<Text> {
  List.filled_by(1 + rng.below(most), _ => "w{rng.below(3)}")
}

type Weights = exact | everyday | tiny

fn random_weight(edit rng: random.Rng, weights: Weights) -> F64 {
  choices: List<F64> = match weights {
    // These multiply without rounding, so no tie is ever excused.
    :exact => [1.0, 1.0, 0.75, 0.5, 0.25]

    // Their products depend on the order, and 0.9 × 0.8 is just above 0.72.
    :everyday => [1.0, 0.9, 0.9, 0.8, 0.72, 0.7, 0.6]

    // Their products lose digits, or become 0.
    :tiny => [1.0, 0.9, 1e-160, 1e-200]
  }

  choices[rng.below(choices.size)]
}

fn random_rule(edit rng: random.Rng, weights: Weights) -> Rule {
  from = List.filled_by(1 + rng.below(2), _ => random_words(edit rng, 2))
  to = List.filled_by(1 + rng.below(2), _ => random_words(edit rng, 3))
  weight = random_weight(edit rng, weights)
  if rng.below(3) == 0 {
    Rule { from: from + to, to: from + to, weight }
  } else {
    Rule { from, to, weight }
  }
}

// No rule or query has w3, so it can only be an extra word.
fn random_terms(edit rng: random.Rng, weights: Weights) -> Terms {
  var terms = Terms { limit: rng.below(5), weight: random_weight(edit rng, weights) }
  for n in 0..4 {
    match rng.below(6) {
      0 => terms.barriers.push("w{n}")
      1 => terms.free.push("w{n}")
      else => {}
    }
  }

  terms
}

// Returns a reading's words. If it's loose, there are others here and there, even in a substitute.
fn spelling(edit rng: random.Rng, reading: Reading, is_loose: Bool) -> List<Text> {
  var spelled = List<Text>()
  for word in reading.pieces.flat_map(piece => copy piece.words) {
    spelled.push(word)
    while is_loose and rng.below(4) == 0 { spelled.push("w{rng.below(4)}") }
  }

  spelled
}

// Most documents are noise around a reading, since noise alone seldom matches a long query.
fn random_document(edit rng: random.Rng, readings: [Reading], is_loose: Bool) -> List<Text> {
  planted = if rng.below(4) == 0 {
    List<Text>()
  } else {
    spelling(edit rng, readings[rng.below(readings.size)], is_loose)
  }

  random_words(edit rng, 3) + planted + random_words(edit rng, 3)
}

// Where a list's phrases come from.
type Listing = no_list | from_document | from_query

// Most of the phrases are cut from the text, so that they stand in it, and often overlap.
fn random_list(edit rng: random.Rng, text: [Text]) -> List<List<Text>> {
  if text.size < 2 { return [] }
  List.filled_by(1 + rng.below(3), _ => {
    start = rng.below(text.size - 1)
    if rng.below(4) == 0 {
      random_words(edit rng, 2) + random_words(edit rng, 1)
    } else {
      copy text[start..].first_items(2 + rng.below(3))
    }
  })
}

// One search, with every way that the model finds to lay a reading on its document.
type Case {
  thesaurus: Thesaurus,
  listed: List<List<Text>>,
  query: List<Text>,
  document: List<Text>,
  terms: Terms,
  allowance: Allowance,
  layouts: List<Layout>,
  may_tie: Bool,
}

// Only a loose search may have extra words.
fn random_case(
  edit rng: random.Rng,
  chaining: Chaining,
  weights: Weights,
  is_loose: Bool,
  listing: Listing,
) -> Case {
  rules = List.filled_by(rng.below(6), _ => random_rule(edit rng, weights))
  query = random_words(edit rng, 4)
  readings = model_readings(rules, chaining, query)
  document = random_document(edit rng, readings, is_loose)
  terms = if is_loose { random_terms(edit rng, weights) } else { Terms {} }
  allowance = if is_loose {
    Allowance.new(terms.limit, terms.weight, terms.free, terms.barriers)
  } else {
    strict
  }

  listed: List<List<Text>> = match listing {
    :no_list => []
    :from_document => random_list(edit rng, document)
    :from_query => random_list(edit rng, query)
  }

  var scores_on_the_way = List<F64>()
  layouts = model_matches(readings, query, document, terms, listed, edit scores_on_the_way)
  may_tie = may_round_to_a_tie(scores_on_the_way)
  thesaurus = Thesaurus.new(rules, chaining, PhraseList.new(listed))
  Case { thesaurus, listed, query, document, terms, allowance, layouts, may_tie }
}

fn Case.layouts_of(self, start: Int, end: Int) -> List<Layout> {
  @layouts.filter(layout => layout.summary.start == start and layout.summary.end == end)
}

// The model's best match for each stretch that has one, by start and then end.
fn Case.model_all(self) -> List<Summary> {
  var all = List<Summary>()
  for start in 0..@document.size {
    for end in start + 1..=@document.size {
      kept = model_kept(@layouts_of(start, end), @document, @listed)
      if model_best(kept) is some(found) { all.push(found) }
    }
  }

  all
}

// Checks a match that was found in `text`, which is the document or a stretch of it.
fn Case.expect_true_account(self, found: Match, text: [Text]) {
  expect_true_parts(found, @thesaurus, @query, text, @terms)
  expect_no_piece(found, @query, text, @listed)
}

fn Case.check_match_whole(self, graph: Graph, start: Int, end: Int) {
  // As a whole document, the stretch has only the listed phrases that lie within it.
  stretch = @document[start..end]
  within = @layouts_of(start, end)
    .map(layout => Layout { ..layout, held: layout.held.map(at => at - start) })
  if model_best(model_kept(within, stretch, @listed)) is some(found) {
    whole = graph.match_whole(stretch, @allowance) else panic("the model reads {stretch}")
    expect_summary(whole, Summary { ..found, start: 0, end: stretch.size }, @may_tie)
    @expect_true_account(whole, stretch)
  } else {
    expect graph.match_whole(stretch, @allowance) is none
  }
}

fn Case.check_find_all(self, graph: Graph, expected: [Summary], cap: Int) {
  all = graph.find_all(@document, @allowance)
  expect all.size == expected.size
  for i, found in all {
    expect_summary(found, expected[i], @may_tie)
    @expect_true_account(found, @document)
  }

  expect graph.find_all(@document, @allowance, cap) == all.first_items(cap)
  if @terms.limit == 0 { expect all == graph.find_all(@document) }
}

fn Case.check_find_best(self, graph: Graph) {
  best = graph.find_best(@document, @allowance)
  winner = model_best(model_kept(@layouts, @document, @listed))
  expect best?.score == winner?.score and best?.extras.size == winner?.extras
  expect best.map(summary) == winner or @may_tie
  if best is some(found) { @expect_true_account(found, @document) }
  if @terms.limit == 0 { expect best == graph.find_best(@document) }
}

// Checks all three searches on a random case, and returns the model's best match for each stretch.
fn compare_with_model(
  seed: u64,
  chaining: Chaining,
  weights: Weights,
  is_loose: Bool,
  listing: Listing = :no_list,
) -> List<Summary> {
  var rng = random.new(seed)
  case = random_case(edit rng, chaining, weights, is_loose, listing)
  graph = case.thesaurus.expand(case.query)
  for start in 0..case.document.size {
    for end in start + 1..=case.document.size { case.check_match_whole(graph, start, end) }
  }

  expected = case.model_all()
  case.check_find_all(graph, expected, cap: rng.below(expected.size + 2))
  case.check_find_best(graph)
  expected
}

test "the searches agree with the model" (seed: u64, chaining: Chaining, weights: Weights) {
  _ = compare_with_model(
    seed,
    chaining,
    weights,
    is_loose: each(false, true),
    listing: each(Listing.all),
  )
}

test "strict searches agree with the model on fixed cases that have plenty of substitutes" {
  chaining = each(Chaining.all)
  weights = each(Weights.all)
  var substituted = 0
  for seed in 0..500 {
    matches = compare_with_model(u64(seed), chaining, weights, is_loose: false)
    substituted += matches.count(found => found.substitutions > 0)
  }

  expect substituted > 500
}

test "loose searches agree with the model on fixed cases that mix substitutes and extra words" {
  chaining = each(Chaining.all)
  weights = each(Weights.all)
  var mixed = 0
  for seed in 0..1_500 {
    matches = compare_with_model(u64(seed), chaining, weights, is_loose: true)
    mixed += matches.count(found => found.substitutions > 0 and found.extras > 1)
  }

  expect mixed > 500
}

test "searches agree with the model on fixed cases whose lists lose stretches and lower scores" {
  weights = each(Weights.all)
  listing: Listing = each(:from_document, :from_query)
  var lost = 0, lowered = 0
  for seed in 0..1_500 {
    is_loose = seed % 4 != 0
    kept = compare_with_model(u64(seed), :chained, weights, is_loose, listing)
    for before in compare_with_model(u64(seed), :chained, weights, is_loose) {
      if kept.first_where(found => found.start == before.start and found.end == before.end)
          is some(after) {
        lowered += Int(after.score < before.score)
      } else {
        lost += 1
      }
    }
  }

  expect lost > 500 and lowered > 20
}

// Returns how many of the edges needed more than one rule.
fn compare_graph_with_model(
  seed: u64,
  chaining: Chaining,
  weights: Weights,
  has_list: Bool = false,
) -> Int {
  var rng = random.new(seed)
  rules = List.filled_by(rng.below(12), _ => random_rule(edit rng, weights))
  query = random_words(edit rng, 8)
  listed = if has_list { random_list(edit rng, query) } else { List<List<Text>>() }
  thesaurus = Thesaurus.new(rules, chaining, PhraseList.new(listed))
  graph = thesaurus.expand(query)
  var edge_count = 0, chained = 0
  for from, word in query {
    var expected: List<(Int, List<Text>)> = [(from + 1, [word])]
    for to in from + 1..=query.size {
      if replaces_a_piece(from, to, query, listed) { continue }
      for phrase, _ in model_substitutes(rules, chaining, query[from..to]) {
        expected.push((to, phrase))
      }
    }

    edges = graph.edges_from(from)
    expect edges.map(edge => (Int(edge.to), copy edge.words)).sorted() == expected.sorted()
    for edge in edges {
      expect edge.from == from and edge.is_original() == edge.rules().is_empty()
      expect_best_chain(thesaurus, query[from..edge.to], edge.words, edge.rules(), edge.weight)
    }

    edge_count += expected.size
    chained += edges.count(edge => edge.rules().size > 1)
  }

  expect graph.edge_count() == edge_count
  for cap in [rng.below(edge_count), edge_count - 1] {
    expect thesaurus.expand_within(query, cap) fails TooManyEdges { .. }
  }

  expect thesaurus.expand_within(query, edge_count).edge_count() == edge_count
  chained
}

test "a graph has each word and each substitute once, by its best chain" (
  seed: u64,
  chaining: Chaining,
  weights: Weights,
) {
  _ = compare_graph_with_model(seed, chaining, weights, has_list: each(false, true))
}

test "graphs agree with the model on fixed cases that have plenty of chains" {
  weights = each(Weights.all)
  var chained = 0
  for seed in 0..500 {
    chained += compare_graph_with_model(u64(seed), :chained, weights)
    expect compare_graph_with_model(u64(seed), :direct, weights) == 0
  }

  expect chained > 2_000
}

test "graphs agree with the model on fixed cases whose lists rule out only some chains" {
  var unlisted = 0, kept = 0
  for seed in 0..1_000 {
    unlisted += compare_graph_with_model(u64(seed), :chained, :exact)
    kept += compare_graph_with_model(u64(seed), :chained, :exact, has_list: true)
  }

  expect kept > 1_000 and unlisted - kept > 1_000
}
