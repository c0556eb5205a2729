// The proof that the search for substitutes misses none, and gives each its best weight.

part of synonyms

// Whether the edges are as good as every part that the rules allow at node `from`.
spec fn Thesaurus.has_all_edges(self, edges: [Edge], query: [Text], from: Int) -> Bool {
  every part: Part {
    if part.query_start == from and @allows_part(part, query) { has_edge_for(edges, part) }
  }
}

// The same, for just the parts that replace `query[from..to]`.
spec fn Thesaurus.has_all_substitutes(
  self,
  edges: [Edge],
  query: [Text],
  from: Int,
  to: Int,
) -> Bool {
  every part: Part {
    if part.query_start == from
        and part.query_end == to
        and not part.rules.is_empty()
        and @allows_part(part, query) {
      has_edge_for(edges, part)
    }
  }
}

// Stands in for the weight of a chain where there's none. It's lighter than any that's real, so a
// lower bound on a weight also says that the chain exists.
const no_chain = -1.0

// The weight of the chain that a rule was added to, if it has been used.
spec fn Agenda.source(self, id: Size) -> F64 { @sources.get(id) else no_chain }

spec fn Agenda.is_waiting(self, id: Size) -> Bool {
  any chain in @chains.items() { chain.rule == id }
}

spec fn Agenda.is_for(self, thesaurus: Thesaurus) -> Bool {
  (every id in @used_rules { id < thesaurus.rules.size })
    and every chain in @chains.items() { chain.applies_to(thesaurus, @original) }
}

// How many more chains could come off the agenda.
spec fn Agenda.work_left(self, rules: [Rule]) -> Int {
  @chains.size + rules.size - @used_rules.size
}

// Whether this could be the chain that was last taken off.
spec fn Agenda.may_follow(self, previous: Frozen<Chain>?) -> Bool {
  weight_after(previous) == @level and steps_of(previous).size <= @used_rules.size
}

// Whether `before` has become this agenda by adding those of `ids` that it hadn't used.
spec fn Agenda.has_added(self, before: Agenda, ids: [Size]) -> Bool {
  identical(@original, before.original)
    and @level == before.level
    and @used_rules.size >= before.used_rules.size
    and every id: Size {
      if ids.has(id) and not before.used_rules.has(id) {
        @source(id) == @level and @is_waiting(id)
      } else {
        @source(id) == before.source(id) and (@is_waiting(id) or not before.is_waiting(id))
      }
    }
}

// Whether `weights` has just the phrases that were seen, each with its edge's weight.
spec fn records(
  weights: SpecMap<Phrase, F64>,
  seen: Set<Phrase>,
  edges: [Edge],
  original: Phrase,
) -> Bool {
  weights.get(original) == 1.0 and every phrase: Phrase {
    seen.has(phrase) == weights.has(phrase)
      and if weights.get(phrase) is some(weight) and phrase != original {
        any edge in edges { edge.words == phrase and edge.weight == weight }
      }
  }
}

// Whether each phrase that was reached is as heavy as any that's still to come, and the rules for
// it have been used on a chain that's at least as heavy.
spec fn Agenda.has_followed(self, thesaurus: Thesaurus, weights: SpecMap<Phrase, F64>) -> Bool {
  every phrase: Phrase {
    if weights.get(phrase) is some(weight) {
      weight >= @level
        and if thesaurus.chaining is :chained or phrase == @original {
          every id in thesaurus.triggers.get(phrase) { @source(id) >= weight }
        }
    }
  }
}

// Whether each used rule, apart from `except`, is still waiting or has reached all of its phrases.
spec fn Agenda.has_delivered(
  self,
  rules: [Rule],
  weights: SpecMap<Phrase, F64>,
  except: Size?,
) -> Bool {
  every id, rule in rules {
    if @used_rules.has(id) and except != id and not @is_waiting(id) {
      every phrase in rule.to {
        weights.get(phrase) is some(weight) and weight >= @source(id) * rule.weight
      }
    }
  }
}

// What holds all through the search for the substitutes of `query[from..to]`. The edges so far are
// different ones that the rules allow, at the weights that were recorded, and their rules are used.
spec fn Thesaurus.is_searching(
  self,
  query: [Text],
  from: Size,
  to: Size,
  agenda: Agenda,
  edges: [Edge],
  seen: Set<Phrase>,
  weights: SpecMap<Phrase, F64>,
) -> Bool {
  from < to <= query.size
    and agenda.is_for(self)
    and agenda.original == query[from..to]
    and (every edge in edges { edge.replaces(from, to, self, query) })
    and records(weights, seen, edges, agenda.original)
    and are_distinct(edges)
    and (every edge in edges { seen.has(edge.words) and edge.words != query[from..to] })
    and agenda.has_followed(self, weights)
}

proof fn beats_is_an_order(chains: [Chain]) { claim is_strict_weak_order(chains, Chain.beats) }

// A chain's rule is done with once all of its phrases have been seen.
proof fn chain_is_delivered(
  thesaurus: Thesaurus,
  agenda: Agenda,
  weights: SpecMap<Phrase, F64>,
  chain: Chain,
) {
  require chain.applies_to(thesaurus, agenda.original), chain.weight == agenda.level
  require agenda.source(chain.rule) == weight_after(chain.previous)
  require agenda.has_followed(thesaurus, weights),
    agenda.has_delivered(thesaurus.rules, weights, except: chain.rule)
  require every phrase in thesaurus.rules[chain.rule].to { weights.has(phrase) }

  claim agenda.has_delivered(thesaurus.rules, weights, except: none)

  rule = thesaurus.rules[chain.rule]
  product_keeps_order(weight_after(chain.previous), agenda.source(chain.rule), rule.weight)
}

proof fn no_substitute_is_missed(
  thesaurus: Thesaurus,
  agenda: Agenda,
  weights: SpecMap<Phrase, F64>,
  seen: Set<Phrase>,
  edges: [Edge],
  query: [Text],
  from: Size,
  to: Size,
) {
  require from < to <= query.size, agenda.original == query[from..to], agenda.chains.size == 0
  require records(weights, seen, edges, query[from..to]), every edge in edges { edge.to == to }
  require agenda.has_followed(thesaurus, weights),
    agenda.has_delivered(thesaurus.rules, weights, except: none)

  claim thesaurus.has_all_substitutes(edges, query, from, to)

  prove every part: Part {
    if part.query_start == from
        and part.query_end == to
        and not part.rules.is_empty()
        and thesaurus.allows_part(part, query) {
      has_edge_for(edges, part)
    }
  } by {
    every_chain_is_matched(thesaurus, agenda, weights, part.rules, part.words)
  }
}

// Once the agenda is empty, no chain is heavier than the weight that its phrase was given.
proof fn every_chain_is_matched(
  thesaurus: Thesaurus,
  agenda: Agenda,
  weights: SpecMap<Phrase, F64>,
  steps: [Size],
  words: Phrase,
) {
  require agenda.chains.size == 0, weights.get(agenda.original) == 1.0
  require agenda.has_followed(thesaurus, weights),
    agenda.has_delivered(thesaurus.rules, weights, except: none)
  require leads(thesaurus.rules, steps, agenda.original, words)
  require thesaurus.chaining is :chained or steps.size <= 1
  decreases steps.size

  claim (weights.get(words) else no_chain) >= weight_of(thesaurus.rules, steps)

  if steps.last() is some(last) {
    rules = thesaurus.rules
    earlier = steps[..steps.size - 1]
    prove every phrase in rules[last].from {
      if leads(rules, earlier, agenda.original, phrase) {
        agenda.source(last) >= weight_of(rules, earlier) >= 0.0
      }
    } by {
      every_chain_is_matched(thesaurus, agenda, weights, earlier, phrase)
      weight_never_grows(thesaurus, earlier, agenda.original, phrase)
      prove thesaurus.triggers.get(phrase).has(last)
    }

    product_keeps_order(agenda.source(last), weight_of(rules, earlier), rules[last].weight)
  }
}

// It's enough to have the query's own word, and the substitutes of each run that may be replaced.
proof fn other_phrases_have_no_substitutes(
  thesaurus: Thesaurus,
  edges: [Edge],
  query: [Text],
  from: Size,
  sizes: [Size],
) {
  require from < query.size, edges.size > 0
  require edges[0].to == from + 1, edges[0].words == [query[from]], edges[0].chain is none
  require every size in sizes {
    thesaurus.has_all_substitutes(edges, query, from, from + size)
  }

  require thesaurus.has_replaceable_sizes(sizes, query, from)

  claim thesaurus.has_all_edges(edges, query, from)

  prove every part: Part {
    if part.query_start == from
        and thesaurus.allows_part(part, query)
        and not part.rules.is_empty() {
      sizes.has(part.query_end - from)
    }
  } by {
    first_rule_is_filed(thesaurus, part.rules, query[from..part.query_end], part.words)
  }
}

proof fn first_rule_is_filed(thesaurus: Thesaurus, steps: [Size], original: [Text], words: [Text]) {
  require leads(thesaurus.rules, steps, original, words), steps.size > 0
  decreases steps.size

  claim thesaurus.triggers.get(original).has(steps[0])

  rules = thesaurus.rules
  earlier = steps[..steps.size - 1]
  if rules[steps[steps.size - 1]].from.first_where(
    phrase => leads(rules, earlier, original, phrase)
  ) is some(phrase) and earlier.size > 0 {
    first_rule_is_filed(thesaurus, earlier, original, phrase)
  }
}
