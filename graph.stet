// The graph of a query's readings. Node i is the position before the query's word i, so a reading
// is a path from node 0 to node `query.size`.

part of synonyms

// One way to say `query[from..to]`. An edge holds a whole phrase, with no nodes inside it, so a
// path has nowhere to cross from the middle of one synonym into another.
pub type Edge {
  pub readonly from: Size,
  pub readonly to: Size,
  pub readonly words: Phrase,
  pub readonly weight: Score,
  chain: Frozen<Chain>?,
}
  claim @from < @to and @words.size > 0
  claim @chain is not none or @weight == 1.0

// Returns the positions, in the thesaurus's list, of the rules that led to these words, in the
// order they were followed.
pub fn Edge.rules(self) -> List<Size> {
  claim result == steps_of(@chain)

  if @chain is some(chain) { chain.rules() } else { [] }
}

// Whether this is the query's own word, and not a substitute.
pub fn Edge.is_original(self) -> Bool { @chain is none }

// Whether the rules that the edge names let its words stand for the query's, at its weight, and
// it's no substitute for a piece of a listed phrase.
pub spec fn Edge.follows(self, thesaurus: Thesaurus, query: [Text]) -> Bool {
  @from < @to <= query.size
    and thesaurus.allows(steps_of(@chain), query[@from..@to], @words, @weight)
    and (@chain is none or not thesaurus.listed.is_cut_in_query(query, @from, @to))
}

spec fn Edge.replaces(self, from: Int, to: Int, thesaurus: Thesaurus, query: [Text]) -> Bool {
  @from == from and @to == to and @follows(thesaurus, query)
}

// Whether no two of the edges have the same words and lead to the same node.
pub spec fn are_distinct(edges: [Edge]) -> Bool {
  every i in 0..edges.size {
    every j in 0..i {
      edges[j].to != edges[i].to or edges[j].words != edges[i].words
    }
  }
}

// The edges that leave one node, and their positions in that list by their words.
type Node { edges: List<Edge>, index: PhraseIndex }
  claim are_distinct(@edges) and lists_only(@index, @edges)
  claim every id, edge in @edges { @index.get(edge.words).has(id) }

spec fn lists_only(index: PhraseIndex, edges: [Edge]) -> Bool {
  every phrase: Phrase {
    every id in index.get(phrase) { id < edges.size and edges[id].words == phrase }
  }
}

fn Node.new(take edges: List<Edge>) -> Node {
  proved require are_distinct(edges)

  claim identical(result.edges, old edges)

  var index = PhraseIndex.new()
  for id, edge in edges { index.add(edge.words, id) }

  Node { edges, index }
}

pub type Graph {
  pub readonly query: Phrase,
  nodes: List<Node>,
  listed: PhraseList,
  query_joints: Joints,  // The nodes that are inside a listed phrase, where no extra word may lie.
}
  claim @nodes.size == @query.size and @query_joints.are_for(@listed, @query)
  claim every at, node in @nodes { node.is_at(at, @query) }

// Whether the node's edges leave from `at` and stay inside the query, and the first is its word.
spec fn Node.is_at(self, at: Int, query: [Text]) -> Bool {
  0 <= at < query.size
    and (every edge in @edges { edge.from == at and edge.to <= query.size })
    and @edges.first() is some(first)
    and first.chain is none
    and first.to == at + 1
    and first.words == [query[at]]
    and first.weight == 1.0
}

pub spec fn Graph.follows(self, thesaurus: Thesaurus) -> Bool {
  identical(@listed, thesaurus.listed) and every node in @nodes {
    every edge in node.edges { edge.follows(thesaurus, @query) }
  }
}

// Returns the edges that leave a node. The first is the query's own word, and the last node has
// none.
pub fn Graph.edges_from(self, node: Int) -> [Edge] {
  require 0 <= node <= @query.size

  if node == @query.size { [] } else { @nodes[node].edges }
}

// Whether some edge from the first node begins with this word.
fn Graph.may_start_with(self, word: Str) -> Bool {
  claim result or @nodes.is_empty() or every edge in @nodes[0].edges { edge.words[0] != word }

  @nodes.first() is some(node) and node.index.has_first_word(word)
}

pub fn Graph.edge_count(self) -> Int {
  claim result == @nodes.sum(node => node.edges.size)

  // Each edge takes memory, which runs out long before an Int does.
  var count = 0
  for node in @nodes {
    count = count.checked_add(node.edges.size) else out_of_memory()
  }

  count
}
