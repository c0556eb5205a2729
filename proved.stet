// Laws about expanding a query and then matching with it, which don't mention the graph in between.
// This file is only here for its proofs.
import ./synonyms {
  Allowance, Cap, Graph, Match, PhraseList, Rule, Thesaurus, Part, are_distinct, begin_alike,
  extras_lie_between, has_match_for, leads, nothing_listed, original_is_a_reading,
  paths_are_readings, reported_once, typed_or_replaced, weight_never_grows, words,
}

// A caller who reads the graph for itself sees only what the rules and the list allow, and sees it
// once. So the edges number the sum of the alternatives, and not their product.
pub proof fn edges_are_justified(thesaurus: Thesaurus, query: [Text], node: Size) {
  require node <= query.size

  claim are_distinct(thesaurus.expand(query).edges_from(node))
  claim every edge in thesaurus.expand(query).edges_from(node) {
    edge.from == node
      and node < edge.to <= query.size
      and thesaurus.allows(edge.rules(), query[node..edge.to], edge.words, edge.weight)
      and edge.is_original() == edge.rules().is_empty()
      and (edge.is_original() or not thesaurus.listed.is_cut_in_query(query, node, edge.to))
  }
}

// It also sees everything that they allow, at its best weight.
pub proof fn no_edge_is_missed(thesaurus: Thesaurus, query: [Text], part: Part) {
  require thesaurus.allows_part(part, query)

  claim any edge in thesaurus.expand(query).edges_from(part.query_start) {
    edge.to == part.query_end and edge.words == part.words and edge.weight >= part.weight
  }
}

pub proof fn matches_are_justified(
  thesaurus: Thesaurus,
  query: [Text],
  document: [Text],
  allowance: Allowance,
) {
  claim if thesaurus.expand(query).match_whole(document, allowance) returns some(found) {
    found.is_reading(thesaurus, query, document, allowance)
  }

  claim if thesaurus.expand(query).find_best(document, allowance) returns some(found) {
    found.is_reading(thesaurus, query, document, allowance)
  }

  claim if thesaurus.expand(query).find_all(document, allowance) returns matches {
    every found in matches { found.is_reading(thesaurus, query, document, allowance) }
  }

  if thesaurus.expand(query) returns graph {
    paths_are_readings(thesaurus, graph, document, allowance)
  }
}

// Whatever reading the rules allow, by any chains and however its phrases overlap with others, it's
// matched at its score or better.
pub proof fn no_reading_is_missed(
  thesaurus: Thesaurus,
  query: [Text],
  document: [Text],
  allowance: Allowance,
  reading: Match,
) {
  require reading.is_reading(thesaurus, query, document, allowance)

  claim if reading.start == 0 and reading.end == document.size {
    thesaurus.expand(query).match_whole(document, allowance) is some(found)
      and found.is_as_good_as(reading)
  }

  claim if not query.is_empty() {
    thesaurus.expand(query).find_best(document, allowance) is some(found)
      and found.is_as_good_as(reading)
  }

  claim if not query.is_empty() {
    has_match_for(thesaurus.expand(query).find_all(document, allowance), reading)
  }

  // The graph has an edge for each part, and matching misses no path of such edges.
  prove thesaurus.expand(query).covers(document, allowance, reading)
}

// The harm to rule out: a search finds words that it didn't have, and that the owner never offered
// as a whole, as with a phrase that's only on the left of a one-way rule, or is half of a synonym.
pub proof fn nothing_is_invented(
  thesaurus: Thesaurus,
  query: [Text],
  document: [Text],
  allowance: Allowance,
) {
  claim if thesaurus.expand(query).find_best(document, allowance) returns some(found) {
    every part in found.parts {
      part.words == part.original or any rule in thesaurus.rules { rule.to.has(part.words) }
    }
  }
}

// The harm to rule out: an owner writes a one-way rule, and a search for one of its answers finds
// the phrase that it started from, or another of its answers.
pub proof fn one_way_never_runs_backward(
  from: Str,
  to: [Str],
  weight: F64,
  steps: [Size],
  original: [Text],
  substitute: [Text],
) {
  require leads([Rule.one_way(from, to, weight)], steps, original, substitute)

  claim original == words(from) or substitute == original

  if not steps.is_empty() {
    one_way_never_runs_backward(from, to, weight, steps[..steps.size - 1], original, words(from))
  }
}

// The harm to rule out: an owner gives a doubtful rule a low weight, and it gets a better one
// anyway.
pub proof fn no_part_outweighs_its_rules(
  thesaurus: Thesaurus,
  query: [Text],
  document: [Text],
  allowance: Allowance,
) {
  claim if thesaurus.expand(query).find_best(document, allowance) returns some(found) {
    every part in found.parts {
      every id in part.rules {
        id < thesaurus.rules.size and part.weight <= thesaurus.rules[id].weight
      }
    }
  }

  if thesaurus.expand(query).find_best(document, allowance) returns some(found) {
    prove every part in found.parts {
      every id in part.rules {
        id < thesaurus.rules.size and part.weight <= thesaurus.rules[id].weight
      }
    } by {
      weight_never_grows(thesaurus, part.rules, part.original, part.words)
    }
  }
}

// The harm to rule out: an owner turns chaining off, and a search still finds a substitute that no
// one rule gives.
pub proof fn direct_rules_never_chain(
  thesaurus: Thesaurus,
  query: [Text],
  document: [Text],
  allowance: Allowance,
) {
  require thesaurus.chaining is :direct

  claim if thesaurus.expand(query).find_best(document, allowance) returns some(found) {
    every part in found.parts {
      part.words == part.original
        or any rule in thesaurus.rules { rule.from.has(part.original) and rule.to.has(part.words) }
    }
  }

  if thesaurus.expand(query).find_best(document, allowance) returns some(found) {
    prove every part in found.parts {
      part.words == part.original
        or any rule in thesaurus.rules { rule.from.has(part.original) and rule.to.has(part.words) }
    } by {
      prove part.rules.size <= 1 and leads(thesaurus.rules, part.rules, part.original, part.words)
    }
  }
}

// A Score is at most 1, so nothing beats the original wording, and it wins a tie too.
pub proof fn the_query_matches_itself(graph: Graph, allowance: Allowance) {
  claim if graph.match_whole(graph.query, allowance) returns answer {
    answer is some(found) and found.score == 1.0 and found.is_as_typed()
  }

  original_is_a_reading(graph, graph.query, allowance, 0)
}

pub proof fn the_query_is_found_in_any_document(
  graph: Graph,
  document: [Text],
  allowance: Allowance,
  start: Size,
) {
  require not graph.query.is_empty(), start + graph.query.size <= document.size
  require document[start..start + graph.query.size] == graph.query

  claim if graph.find_best(document, allowance) returns answer {
    answer is some(found) and found.score == 1.0 and found.is_as_typed()
  }

  claim any found in graph.find_all(document, allowance) {
    found.start == start
      and found.end == start + graph.query.size
      and found.score == 1.0
      and found.is_as_typed()
  }

  original_is_a_reading(graph, document, allowance, start)
}

// The harm to rule out: a document has just what I typed, and I'm shown other words instead.
pub proof fn my_own_words_are_shown(
  thesaurus: Thesaurus,
  query: [Text],
  document: [Text],
  allowance: Allowance,
  start: Size,
) {
  require not query.is_empty(), start + query.size <= document.size
  require document[start..start + query.size] == query

  claim thesaurus.expand(query).find_best(document, allowance) is some(found)
    and every part in found.parts { part.words == part.original }

  original_is_a_reading(thesaurus.expand(query), document, allowance, start)
}

// The harm to rule out: I highlight a match, and one of its words is left out or marked twice, or a
// word outside it is marked. By `matches_are_justified`, this covers all that the searches return.
pub proof fn each_word_is_reported_once(
  thesaurus: Thesaurus,
  query: [Text],
  document: [Text],
  allowance: Allowance,
  found: Match,
  at: Int,
) {
  require found.is_reading(thesaurus, query, document, allowance)

  claim found.parts.count(part => part.start <= at < part.end)
      + found.extras.count(extra => extra.position == at)
    == Int(found.start <= at < found.end)

  reported_once(found, query, document, found.parts.size, found.extras.size, at)
}

// The harm to rule out: a match passes over more words than I allowed, a barrier, or a word that
// isn't between two of its parts.
pub proof fn extra_words_stay_in_bounds(
  thesaurus: Thesaurus,
  query: [Text],
  document: [Text],
  allowance: Allowance,
  found: Match,
) {
  require found.is_reading(thesaurus, query, document, allowance)

  claim found.extras.size <= allowance.limit
  claim every j, extra in found.extras {
    extra.position < document.size
      and not allowance.barriers.has(document[extra.position])
      and (j == 0 or found.extras[j - 1].position < extra.position)
      and any k in 1..found.parts.size {
        found.parts[k - 1].end <= extra.position < found.parts[k].start
      }
  }

  extras_lie_between(found, query, document, found.parts.size, found.extras.size)
}

// The harm to rule out: I loosen a search, and lose a result or see its score fall.
pub proof fn raising_the_limit_loses_nothing(
  graph: Graph,
  document: [Text],
  low: Allowance,
  high: Allowance,
) {
  require low.limit <= high.limit, low.weight == high.weight
  require low.free == high.free, low.barriers == high.barriers

  claim if graph.match_whole(document, low) returns some(before) {
    graph.match_whole(document, high) is some(after) and after.score >= before.score
  }

  claim if graph.find_best(document, low) returns some(before) {
    graph.find_best(document, high) is some(after) and after.score >= before.score
  }

  claim every before in graph.find_all(document, low) {
    any after in graph.find_all(document, high) {
      after.start == before.start and after.end == before.end and after.score >= before.score
    }
  }

  prove every found: Match {
    if graph.accepts(document, low, found) { graph.covers(document, high, found) }
  }
}

// The harm to rule out: I ask for one page of matches, and it's short, or isn't how the full list
// begins.
pub proof fn a_cap_gives_the_first_matches(
  graph: Graph,
  document: [Text],
  allowance: Allowance,
  cap: Cap,
) {
  spec all = graph.find_all(document, allowance)
  spec page = graph.find_all(document, allowance, cap)

  claim page.size == min(cap, all.size)
  claim every i, found in page {
    found.start == all[i].start
      and found.end == all[i].end
      and found.score == all[i].score
      and found.extras.size == all[i].extras.size
  }

  prove every found: Match {
    if graph.accepts(document, allowance, found) { graph.covers(document, allowance, found) }
  }

  begin_alike(page, all, cap, min(cap, all.size))
}

// The harm to rule out: a search shows me a piece of a listed phrase, in words that I didn't type.
// By `matches_are_justified`, this covers all that the searches return.
pub proof fn synonyms_never_find_a_piece(
  thesaurus: Thesaurus,
  query: [Text],
  document: [Text],
  allowance: Allowance,
  found: Match,
  start: Size,
  end: Size,
) {
  require found.is_reading(thesaurus, query, document, allowance)
  require start <= end <= document.size, thesaurus.listed.has(document[start..end])
  require not found.extras.is_empty() or any part in found.parts { part.words != part.original }

  claim if any part in found.parts { part.start < end and start < part.end } {
    every at in start..end {
      any part in found.parts { part.start <= at < part.end }
    }
  }

  prove thesaurus.listed.stands_at(document, start, end)
  prove every part in found.parts {
    if part.start < end and start < part.end {
      every at in start..end { found.holds(at) }
    }
  } by {
    prove start < end and found.holds(max(start, part.start))
  }
}

// The harm to rule out: I type a listed phrase, and I'm shown something that's neither those very
// words in a row nor one substitute for them all. By `matches_are_justified`, this covers all that
// the searches return.
pub proof fn a_typed_phrase_stays_whole(
  thesaurus: Thesaurus,
  query: [Text],
  document: [Text],
  allowance: Allowance,
  found: Match,
  start: Size,
  end: Size,
) {
  require found.is_reading(thesaurus, query, document, allowance)
  require start <= end <= query.size, thesaurus.listed.has(query[start..end])

  claim (any part in found.parts { part.query_start <= start and end <= part.query_end })
    or any at: Int { found.shows(query, document, start, end, at) }

  typed_or_replaced(found, thesaurus, query, document, allowance, start, end)
}

// The harm to rule out: I list some phrases, and lose a match that had no piece of any of them and
// broke up none that I typed, or see its score fall.
pub proof fn listing_hides_nothing_else(
  plain: Thesaurus,
  listing: Thesaurus,
  query: [Text],
  document: [Text],
  allowance: Allowance,
) {
  require identical(plain.rules, listing.rules), plain.chaining == listing.chaining

  claim every before in plain.expand(query).find_all(document, allowance) {
    before.takes_a_document_piece(listing.listed, document)
      or not before.replaces_no_query_piece(listing.listed, query)
      or not before.opens_no_query_joint(listing.listed, query)
      or has_match_for(listing.expand(query).find_all(document, allowance), before)
  }

  prove every before in plain.expand(query).find_all(document, allowance) {
    before.takes_a_document_piece(listing.listed, document)
      or not before.replaces_no_query_piece(listing.listed, query)
      or not before.opens_no_query_joint(listing.listed, query)
      or has_match_for(listing.expand(query).find_all(document, allowance), before)
  } by {
    matches_are_justified(plain, query, document, allowance)
    if not before.takes_a_document_piece(listing.listed, document)
        and before.replaces_no_query_piece(listing.listed, query)
        and before.opens_no_query_joint(listing.listed, query) {
      no_reading_is_missed(listing, query, document, allowance, before)
    }
  }
}

// So with an empty list, a reading is just what it would be if there were no lists.
pub proof fn an_empty_list_leaves_nothing_out(found: Match, query: [Text], document: [Text]) {
  claim every listed in [nothing_listed, PhraseList.new([])] {
    found.respects_document_phrases(listed, document)
      and found.replaces_no_query_piece(listed, query)
      and found.opens_no_query_joint(listed, query)
  }
}
