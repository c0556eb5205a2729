// Checks and indexes an owner's rules, and expands queries by them.

part of synonyms

// Says whether a substitute may have substitutes of its own. Given couch → sofa and sofa → settee,
// couch finds settee only if the rules are `chained`.
pub type Chaining = chained | direct

// Build one once, and use it for any number of queries.
pub type Thesaurus {
  pub readonly rules: List<Rule>,
  pub readonly chaining: Chaining,
  pub readonly listed: PhraseList,

  // Each rule's position, under each phrase of its `from`. Its `to` isn't filed, so nothing can
  // follow the rule backward.
  triggers: PhraseIndex,
}
  claim every rule in @rules { rule.is_valid() }
  claim files_only_from(@triggers, @rules) and files_every_from(@triggers, @rules)

spec fn files_only_from(triggers: PhraseIndex, rules: [Rule]) -> Bool {
  every phrase: Phrase {
    every id in triggers.get(phrase) { id < rules.size and rules[id].from.has(phrase) }
  }
}

spec fn files_every_from(triggers: PhraseIndex, rules: [Rule]) -> Bool {
  every id, rule in rules {
    every phrase in rule.from { triggers.get(phrase).has(id) }
  }
}

// Whether following `steps` lets `words` stand for `original`, at this weight. With no steps that's
// a single word for itself, and with any it's another phrase.
pub spec fn Thesaurus.allows(
  self,
  steps: [Size],
  original: [Text],
  words: [Text],
  weight: F64,
) -> Bool {
  leads(@rules, steps, original, words)
    and weight == weight_of(@rules, steps)
    and (@chaining is :chained or steps.size <= 1)
    and if steps.is_empty() { original.size == 1 } else { words != original }
}

// `rule` is the position of the first bad rule in the list, counting from 0.
pub data InvalidRule { rule: Size, problem: Problem }

InvalidRule is Shown {
  fn text(self) -> Text { "synonym rule {@rule} is invalid: {@problem}" }
}

// The `listed` phrases are kept whole, in queries and in documents. They make no synonyms.
pub fn Thesaurus.new(
  take rules: List<Rule>,
  chaining: Chaining = :chained,
  listed: PhraseList = nothing_listed,
) -> Thesaurus fails InvalidRule {
  claim succeeds == every rule in old rules { rule.is_valid() }
  claim if succeeds {
    identical(result.rules, old rules)
      and result.chaining == chaining
      and identical(result.listed, listed)
  }

  claim if fails InvalidRule { rule: first, problem } {
    first < (old rules).size
      and (old rules)[first].has_problem(problem)
      and every rule in (old rules)[..first] { rule.is_valid() }
  }

  var triggers = PhraseIndex.new()
  for id, rule in rules {
    invariant files_every_from(triggers, rules[..id])

    if rule.problem() is some(problem) { fail InvalidRule { rule: id, problem } }
    for phrase in rule.from { triggers.add(phrase, id) }
  }

  Thesaurus { rules, chaining, listed, triggers }
}

// Returns the graph of all the query's readings. It doesn't borrow the thesaurus or the query.
pub fn Thesaurus.expand(self, query: [Text]) -> Graph {
  claim terminates
  claim result.query == query and result.follows(self)
  claim every part: Part {
    if @allows_part(part, query) { result.offers(part) }
  }

  query_joints = @listed.find_joints(query)
  var nodes = List<Node>()
  for from, word in query {
    invariant every at, node in nodes { @has_all_edges(node.edges, query, at) }

    var edges: List<Edge> = [Edge { from, to: from + 1, words: [word], weight: 1.0, chain: none }]
    sizes = @replaceable_sizes(query, query_joints, from)
    for i, size in sizes {
      // The edges are the query's word, and all the substitutes of each phrase that's done.
      invariant every done in sizes[..i] { @has_all_substitutes(edges, query, from, from + done) }
      invariant every edge in edges {
        (edge.to == from + 1 and edge.words == [word]) or sizes[..i].has(edge.to - from)
      }

      edges.append(@substitutes(query, from, from + size))
    }

    proof other_phrases_have_no_substitutes(self, edges, query, from, sizes)
    nodes.push(Node.new(edges))
  }

  Graph { query, nodes, listed: @listed, query_joints }
}

// Returns the size of each run of the query's words that begins at `from` and may be replaced.
inline fn Thesaurus.replaceable_sizes(
  self,
  query: [Text],
  query_joints: Joints,
  from: Size,
) -> List<Size> {
  proved require from < query.size and query_joints.are_for(@listed, query)

  claim every size in result { @may_replace(query, from, from + size) }
  claim @has_replaceable_sizes(result, query, from) and has_no_repeats(result)

  // A substitute that begins or ends at a joint would stand for a piece of a listed phrase.
  proof cuts_only_at_joints(@listed, query, from)
  if query_joints.has(from) { return [] }
  var sizes = @triggers.prefix_sizes(query[from..])
  if not query_joints.is_empty() { sizes.retain(size => not query_joints.has(from + size)) }
  sizes
}

// Whether some rule is for `query[from..to]`, and that has no piece of a listed phrase.
spec fn Thesaurus.may_replace(self, query: [Text], from: Int, to: Int) -> Bool {
  0 <= from < to <= query.size
    and not @triggers.get(query[from..to]).is_empty()
    and not @listed.is_cut_in_query(query, from, to)
}

spec fn Thesaurus.has_replaceable_sizes(self, sizes: [Size], query: [Text], from: Int) -> Bool {
  every size in 1..=query.size - from {
    if @may_replace(query, from, from + size) { sizes.has(size) }
  }
}

// Returns one edge for each other phrase that can stand for `query[from..to]`, best first.
//
// This is Dijkstra's search. A chain never gains weight as it grows, so the first one to reach a
// phrase or a rule is the best, and each rule is followed only once. That's what ends a circle.
//
// `count_substitutes` follows the same rules with no weights, so that it can stop at a cap, which
// this search can't. Make any change to which phrases are reached there too.
fn Thesaurus.substitutes(self, query: [Text], from: Size, to: Size) -> List<Edge> {
  require from < to <= query.size
  proved require not @listed.is_cut_in_query(query, from, to)

  claim every edge in result { edge.replaces(from, to, self, query) }
  claim @has_all_substitutes(result, query, from, to)
  claim are_distinct(result) and every edge in result { edge.words != query[from..to] }

  var edges = List<Edge>()
  var seen = Set<Phrase>()
  var agenda = Agenda { original: proof_only(query[from..to]) }
  seen.add(query[from..to])
  @follow_rules(query[from..to], none, edit agenda)
  spec var weights = SpecMap<Phrase, F64>().with_entry(agenda.original, 1.0)
  while agenda.next() is some(best) {
    invariant @is_searching(query, from, to, agenda, edges, seen, weights)
    invariant agenda.has_delivered(@rules, weights, except: none)
    decreases agenda.work_left(@rules)

    proof pigeonhole_in_range(agenda.used_rules.keys(), id => id, 0, @rules.size)
    spec work = agenda.work_left(@rules)
    chain = Frozen.of(best)
    for i, phrase in @rules[chain.rule].to {
      invariant @is_searching(query, from, to, agenda, edges, seen, weights)
      invariant agenda.work_left(@rules) == work and agenda.may_follow(chain)
      invariant agenda.has_delivered(@rules, weights, except: chain.rule)
      invariant agenda.source(chain.rule) == weight_after(chain.previous)
      invariant every k in 0..i { weights.has(@rules[chain.rule].to[k]) }

      prove leads(@rules, steps_of(chain), query[from..to], phrase)
      prove chain.weight == weight_of(@rules, steps_of(chain))
      if not seen.add(phrase) { continue }
      edges.push(Edge { from, to, words: phrase, weight: chain.weight, chain })
      spec weights = weights.with_entry(phrase, chain.weight)
      if @chaining is :chained { @follow_rules(phrase, chain, edit agenda) }
    }

    proof chain_is_delivered(self, agenda, weights, chain.value)
  }

  proof no_substitute_is_missed(self, agenda, weights, seen, edges, query, from, to)
  edges
}

// Extends `previous`, which led to `phrase`, by each unused rule for that phrase. A rule has to be
// for all of the phrase, since rewriting a piece would splice two synonyms together.
fn Thesaurus.follow_rules(self, phrase: [Text], previous: Frozen<Chain>?, edit agenda: Agenda) {
  proved require agenda.is_for(self) and agenda.may_follow(previous)
  proved require leads(@rules, steps_of(previous), agenda.original, phrase)
  proved require weight_after(previous) == weight_of(@rules, steps_of(previous))
  proved require @chaining is :chained or previous is none

  claim agenda.is_for(self) and agenda.has_added(old agenda, @triggers.get(phrase))
  claim agenda.work_left(@rules) == (old agenda).work_left(@rules)

  ids = @triggers.get(phrase)
  for i, id in ids {
    invariant agenda.is_for(self) and agenda.has_added(old agenda, ids[..i])
    invariant agenda.work_left(@rules) == (old agenda).work_left(@rules)

    prove @rules[id].from.has(phrase)
    agenda.add(previous, id, @rules[id].weight)
  }
}
