// Checks and indexes an owner's rules, and expands queries by them.

part of synonyms

// Says whether a substitute may have substitutes of its own. Given couch → sofa and sofa → settee,
// couch finds settee only if the rules are `chained`.
pub type Chaining = chained | direct

// Build one once, and use it for any number of queries.
pub type Thesaurus {
  pub readonly rules: List<Rule>,
  pub readonly chaining: Chaining,

  // Each rule's position, under each phrase of its `from`. Its `to` isn't filed, so nothing can
  // follow the rule backward.
  triggers: PhraseIndex,
}
  claim every rule in @rules { rule.is_valid() }
  claim files_only_from(@triggers, @rules)

spec fn files_only_from(triggers: PhraseIndex, rules: [Rule]) -> Bool {
  every phrase: Phrase {
    every id in triggers.get(phrase) { id < rules.size and rules[id].from.has(phrase) }
  }
}

// Whether following `steps` lets `words` stand for `original`, at this weight. With no steps that's
// a single word for itself, and with any it's another phrase.
pub spec fn Thesaurus.allows(
  self,
  steps: [Size],
  original: [Text],
  words: [Text],
  weight: F64,
) -> Bool {
  leads(@rules, steps, original, words)
    and weight == weight_of(@rules, steps)
    and (@chaining is :chained or steps.size <= 1)
    and if steps.is_empty() { original.size == 1 } else { words != original }
}

// `rule` is the position of the first bad rule in the list, counting from 0.
pub data InvalidRule { rule: Size, problem: Problem }

InvalidRule is Shown {
  fn text(self) -> Text { "synonym rule {@rule} is invalid: {@problem}" }
}

pub fn Thesaurus.new(take rules: List<Rule>, chaining: Chaining = :chained) -> Thesaurus
    fails InvalidRule {
  claim succeeds == every rule in old rules { rule.is_valid() }
  claim if succeeds {
    identical(result.rules, old rules) and result.chaining == chaining
  }

  var triggers = PhraseIndex.new()
  for id, rule in rules {
    if rule.problem() is some(problem) { fail InvalidRule { rule: id, problem } }
    for phrase in rule.from { triggers.add(phrase, id) }
  }

  Thesaurus { rules, chaining, triggers }
}

// Returns the graph of all the query's readings. It doesn't borrow the thesaurus or the query.
pub fn Thesaurus.expand(self, query: [Text]) -> Graph {
  claim terminates
  claim result.query == query and result.follows(self)

  var nodes = List<Node>()
  for from, word in query {
    var edges: List<Edge> = [Edge { from, to: from + 1, words: [word], weight: 1.0, chain: none }]
    for size in @triggers.prefix_sizes(query[from..]) {
      edges.append(@substitutes(query, from, from + size))
    }

    nodes.push(Node.new(edges))
  }

  Graph { query, nodes }
}

// Returns one edge for each other phrase that can stand for `query[from..to]`, best first.
//
// This is Dijkstra's search. A chain never gains weight as it grows, so the first one to reach a
// phrase or a rule is the best, and each rule is followed only once. That's what ends a circle.
fn Thesaurus.substitutes(self, query: [Text], from: Size, to: Size) -> List<Edge> {
  require from < to <= query.size

  claim every edge in result { edge.replaces(from, to, self, query) }

  var edges = List<Edge>(), seen = Set<Phrase>(), agenda = Agenda {}
  seen.add(query[from..to])
  @follow_rules(query[from..to], none, edit agenda)
  while agenda.chains.pop(Chain.beats) is some(best) {
    invariant agenda.is_for(self, query[from..to])
    invariant every edge in edges { edge.replaces(from, to, self, query) }
    invariant seen.has(query[from..to])
    decreases agenda.work_left(@rules)

    proof pigeonhole_in_range(agenda.used_rules.keys(), id => id, 0, @rules.size)
    spec work = agenda.work_left(@rules)
    chain = Frozen.of(best)
    for phrase in @rules[chain.rule].to {
      invariant agenda.is_for(self, query[from..to]) and agenda.work_left(@rules) == work
      invariant seen.has(query[from..to])
      invariant chain.length <= agenda.used_rules.size
      invariant every edge in edges { edge.replaces(from, to, self, query) }

      prove leads(@rules, steps_of(chain), query[from..to], phrase)
      prove chain.weight == weight_of(@rules, steps_of(chain))
      if not seen.add(phrase) { continue }
      edges.push(Edge { from, to, words: phrase, weight: chain.weight, chain })
      if @chaining is :chained { @follow_rules(phrase, chain, edit agenda) }
    }
  }

  edges
}

// The chains whose phrases haven't been visited yet, and every rule that has been put in a chain.
type Agenda { chains: Heap<Chain> = Heap(), used_rules: Set<Size> = Set() }

spec fn Agenda.is_for(self, thesaurus: Thesaurus, original: [Text]) -> Bool {
  (every id in @used_rules { id < thesaurus.rules.size }) and every chain in @chains.items() {
    chain.applies_to(thesaurus, original) and chain.length <= @used_rules.size
  }
}

// How many more chains could come off the agenda.
spec fn Agenda.work_left(self, rules: [Rule]) -> Int {
  @chains.size + rules.size - @used_rules.size
}

// Extends `previous`, which led to `phrase`, by each unused rule for that phrase. A rule has to be
// for all of the phrase, since rewriting a piece would splice two synonyms together.
fn Thesaurus.follow_rules(self, phrase: [Text], previous: Frozen<Chain>?, edit agenda: Agenda) {
  proved require steps_of(previous).size <= agenda.used_rules.size
  proved require weight_after(previous) == weight_of(@rules, steps_of(previous))
  proved require @chaining is :chained or previous is none

  claim agenda.used_rules.size >= old agenda.used_rules.size
  claim agenda.work_left(@rules) == (old agenda).work_left(@rules)
  claim every original: Phrase {
    if (old agenda).is_for(self, original) and leads(@rules, steps_of(previous), original, phrase) {
      agenda.is_for(self, original)
    }
  }

  for id in @triggers.get(phrase) {
    invariant agenda.used_rules.size >= old agenda.used_rules.size
    invariant every original: Phrase {
      if (old agenda).is_for(self, original)
          and leads(@rules, steps_of(previous), original, phrase) {
        agenda.is_for(self, original)
      }
    }

    if agenda.used_rules.add(id) {
      agenda.chains.push(Chain.new(previous, id, @rules[id].weight), Chain.beats)
    }
  }
}
