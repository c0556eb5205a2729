// Checks and indexes an owner's rules, and expands queries by them.

part of synonyms

// Build one once, and use it for any number of queries.
pub type Thesaurus {
  pub readonly rules: List<Rule>,

  // Each rule's position, under each phrase of its `from`. Its `to` isn't filed, so nothing can
  // follow the rule backward.
  triggers: PhraseIndex,
}

// `rule` is the position of the first bad rule in the list, counting from 0.
pub data InvalidRule { rule: Size, problem: Problem }

InvalidRule is Shown {
  fn text(self) -> Text { "synonym rule {@rule} is invalid: {@problem}" }
}

pub fn Thesaurus.new(take rules: List<Rule>) -> Thesaurus fails InvalidRule {
  var triggers = PhraseIndex.new()
  for id, rule in rules {
    if rule.problem() is some(problem) { fail InvalidRule { rule: id, problem } }
    for phrase in rule.from { triggers.add(phrase, id) }
  }

  Thesaurus { rules, triggers }
}

// Returns the graph of all the query's readings. It doesn't borrow the thesaurus or the query.
pub fn Thesaurus.expand(self, query: [Text]) -> Graph {
  var nodes = List<Node>()
  for from, word in query {
    var edges: List<Edge> = [Edge { from, to: from + 1, words: [word], weight: 1.0, rule: none }]
    for size in @triggers.prefix_sizes(query[from..]) {
      edges.append(@substitutes(query, from, from + size))
    }

    nodes.push(Node { edges })
  }

  Graph { query, nodes }
}

// Returns one edge for each other phrase that can stand for `query[from..to]`, best first.
fn Thesaurus.substitutes(self, query: [Text], from: Size, to: Size) -> List<Edge> {
  var edges = List<Edge>(), seen = Set<Phrase>()
  seen.add(query[from..to])
  for id in @triggers.get(query[from..to]).sorted_by(id => -@rules[id].weight) {
    for phrase in @rules[id].to {
      if seen.add(phrase) {
        edges.push(Edge { from, to, words: phrase, weight: @rules[id].weight, rule: id })
      }
    }
  }

  edges
}
