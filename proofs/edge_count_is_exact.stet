// The proof that counting a query's edges gives the size of the graph that expanding it would.

part of synonyms

// Whether the graph has all that the thesaurus allows for this query, and nothing else.
spec fn Graph.is_expansion(self, thesaurus: Thesaurus, query: [Text]) -> Bool {
  @query == query and @follows(thesaurus) and every part: Part {
    if thesaurus.allows_part(part, query) { @offers(part) }
  }
}

spec fn Graph.substitutes_at(self, from: Int) -> [Edge] {
  if 0 <= from < @nodes.size { @nodes[from].edges[1..] } else { [] }
}

spec fn Graph.substitute_count(self, from: Int, to: Int) -> Int {
  @substitutes_at(from).count(edge => edge.to == to)
}

// The number of the query's own words, the substitutes that leave a node before `from`, and those
// that leave it and stand for one of these numbers of words.
spec fn Graph.edges_so_far(self, from: Int, sizes: [Size]) -> Int {
  if not 0 <= from <= @nodes.size { return 0 }
  @nodes[..from].sum(node => node.edges.size)
    + @nodes.size
    - from
    + @substitutes_at(from).count(edge => sizes.has(edge.to - from))
}

// Whether `count` is that number for the query's graph, which is never built, and so is described.
spec fn Thesaurus.has_counted(self, query: [Text], from: Int, sizes: [Size], count: Int) -> Bool {
  every graph: Graph {
    if graph.is_expansion(self, query) { graph.edges_so_far(from, sizes) == count }
  }
}

// Whether a chain of at most `most` rules leads from one phrase to the other.
spec fn Thesaurus.reaches(self, original: [Text], phrase: [Text], most: Int) -> Bool {
  any steps: List<Size> {
    leads(@rules, steps, original, phrase)
      and steps.size <= most
      and (@chaining is :chained or steps.size <= 1)
  }
}

// Whether the first phrase is the original, and chains lead from it to the others.
spec fn Thesaurus.reaches_all(self, original: [Text], reached: Set<Phrase>) -> Bool {
  reached.size > 0
    and reached.keys()[0] == original
    and every i, phrase in reached.keys() { @reaches(original, phrase, i) }
}

// Whether every rule for one of these phrases has been used.
spec fn Thesaurus.has_used_rules_for(self, phrases: [Phrase], used_rules: Set<Size>) -> Bool {
  every phrase in phrases {
    every id in @triggers.get(phrase) { used_rules.has(id) }
  }
}

// Whether each used rule, apart from `except`, has reached all of its phrases.
spec fn Thesaurus.has_reached_answers(
  self,
  used_rules: Set<Size>,
  reached: Set<Phrase>,
  except: Size?,
) -> Bool {
  every id, rule in @rules {
    if used_rules.has(id) and except != id {
      every phrase in rule.to { reached.has(phrase) }
    }
  }
}

proof fn reaches_one_more(
  thesaurus: Thesaurus,
  original: [Text],
  phrase: Phrase,
  most: Int,
  id: Size,
  next: Phrase,
) {
  require thesaurus.reaches(original, phrase, most), most <= set_capacity
  require thesaurus.chaining is :chained or most == 0
  require thesaurus.triggers.get(phrase).has(id), thesaurus.rules[id].to.has(next)

  claim thesaurus.reaches(original, next, most + 1)

  prove every steps: List<Size> {
    if leads(thesaurus.rules, steps, original, phrase) and steps.size <= most {
      thesaurus.reaches(original, next, most + 1)
    }
  } by {
    prove (steps + [id])[..steps.size] == steps
  }
}

proof fn each_phrase_has_an_edge(
  thesaurus: Thesaurus,
  query: [Text],
  from: Size,
  to: Size,
  reached: Set<Phrase>,
) {
  require from < to <= query.size, not thesaurus.listed.is_cut_in_query(query, from, to)
  require thesaurus.reaches_all(query[from..to], reached)

  claim every graph: Graph {
    if graph.is_expansion(thesaurus, query) { reached.size - 1 <= graph.substitute_count(from, to) }
  }

  prove every graph: Graph {
    if graph.is_expansion(thesaurus, query) { reached.size - 1 <= graph.substitute_count(from, to) }
  } by {
    offered = graph.substitutes_at(from).filter(edge => edge.to == to).map(edge => edge.words)
    prove every i, phrase in reached.keys()[1..] { offered.has(phrase) } by {
      has_an_edge(thesaurus, graph, from, to, phrase, i + 1)
    }

    pigeonhole(reached.keys()[1..], phrase => phrase, offered)
  }
}

proof fn has_an_edge(
  thesaurus: Thesaurus,
  graph: Graph,
  from: Size,
  to: Size,
  phrase: Phrase,
  most: Int,
) {
  require graph.is_expansion(thesaurus, graph.query)
  require from < to <= graph.query.size, not thesaurus.listed.is_cut_in_query(graph.query, from, to)
  require thesaurus.reaches(graph.query[from..to], phrase, most), phrase != graph.query[from..to]

  claim any edge in graph.substitutes_at(from) { edge.to == to and edge.words == phrase }

  original = graph.query[from..to]
  prove every steps: List<Size> {
    if leads(thesaurus.rules, steps, original, phrase)
        and (thesaurus.chaining is :chained or steps.size <= 1) {
      any edge in graph.nodes[from].edges { edge.to == to and edge.words == phrase }
    }
  } by {
    weight_never_grows(thesaurus, steps, original, phrase)
    part = Part {
      words: phrase,
      start: 0,
      end: 0,
      original: [],
      query_start: from,
      query_end: to,
      weight: weight_of(thesaurus.rules, steps),
      rules: steps,
    }

    prove thesaurus.allows_part(part, graph.query)
    prove graph.offers(part)
  }
}

proof fn each_edge_has_a_phrase(
  thesaurus: Thesaurus,
  query: [Text],
  from: Size,
  to: Size,
  reached: Set<Phrase>,
  used_rules: Set<Size>,
) {
  require from < to <= query.size, reached.size > 0, reached.keys()[0] == query[from..to]
  require thesaurus.has_used_rules_for(
    reached.keys()[..if thesaurus.chaining is :chained { reached.size } else { 1 }],
    used_rules,
  )
  require thesaurus.has_reached_answers(used_rules, reached, except: none)

  claim every graph: Graph {
    if graph.is_expansion(thesaurus, query) { graph.substitute_count(from, to) <= reached.size - 1 }
  }

  prove every graph: Graph {
    if graph.is_expansion(thesaurus, query) { graph.substitute_count(from, to) <= reached.size - 1 }
  } by {
    edges = graph.substitutes_at(from).filter(edge => edge.to == to)
    are_all_substitutes(thesaurus, graph, from)
    prove every edge in edges { reached.keys()[1..].has(edge.words) } by {
      prove edge.follows(thesaurus, query) and edge.words != query[from..to]
      no_chain_leaves(thesaurus, reached, used_rules, steps_of(edge.chain), edge.words)
    }

    pigeonhole(edges, edge => edge.words, reached.keys()[1..])
  }
}

proof fn no_chain_leaves(
  thesaurus: Thesaurus,
  reached: Set<Phrase>,
  used_rules: Set<Size>,
  steps: [Size],
  words: Phrase,
) {
  require reached.size > 0
  require thesaurus.has_used_rules_for(
    reached.keys()[..if thesaurus.chaining is :chained { reached.size } else { 1 }],
    used_rules,
  )
  require thesaurus.has_reached_answers(used_rules, reached, except: none)
  require leads(thesaurus.rules, steps, reached.keys()[0], words)
  require thesaurus.chaining is :chained or steps.size <= 1
  decreases steps.size

  claim reached.has(words)

  if steps.last() is some(last) {
    earlier = steps[..steps.size - 1]
    prove every phrase in thesaurus.rules[last].from {
      if leads(thesaurus.rules, earlier, reached.keys()[0], phrase) { used_rules.has(last) }
    } by {
      no_chain_leaves(thesaurus, reached, used_rules, earlier, phrase)
    }
  }
}

// Only a node's first edge is the query's own word.
proof fn are_all_substitutes(thesaurus: Thesaurus, graph: Graph, from: Size) {
  require graph.follows(thesaurus), from < graph.query.size

  claim every edge in graph.substitutes_at(from) {
    edge.from == from and edge.chain is not none and edge.follows(thesaurus, graph.query)
  }
}

proof fn counts_one_more_size(
  thesaurus: Thesaurus,
  query: [Text],
  from: Size,
  sizes: [Size],
  size: Size,
) {
  require from < query.size, not sizes.has(size)

  claim every graph: Graph {
    if graph.is_expansion(thesaurus, query) {
      graph.edges_so_far(from, sizes) + graph.substitute_count(from, from + size)
        == graph.edges_so_far(from, sizes + [size])
        <= graph.nodes.sum(node => node.edges.size)
    }
  } by {
    are_all_substitutes(thesaurus, graph, from)
    prove graph.nodes[from + 1..].sum(node => node.edges.size) >= graph.nodes.size - from - 1
  }
}

proof fn counts_the_whole_node(thesaurus: Thesaurus, query: [Text], from: Size, sizes: [Size]) {
  require from < query.size, thesaurus.has_replaceable_sizes(sizes, query, from)

  claim every graph: Graph {
    if graph.is_expansion(thesaurus, query) {
      graph.edges_so_far(from + 1, []) == graph.edges_so_far(from, sizes)
    }
  } by {
    are_all_substitutes(thesaurus, graph, from)
    prove every edge in graph.substitutes_at(from) { sizes.has(edge.to - from) } by {
      first_rule_is_filed(thesaurus, steps_of(edge.chain), query[from..edge.to], edge.words)
    }
  }
}
