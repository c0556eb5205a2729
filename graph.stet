// The graph of a query's readings. Node i is the position before the query's word i, so a reading
// is a path from node 0 to node `query.size`.

part of synonyms

// One way to say `query[from..to]`. An edge holds a whole phrase, with no nodes inside it, so a
// path has nowhere to cross from the middle of one synonym into another.
pub type Edge {
  pub readonly from: Size,
  pub readonly to: Size,
  pub readonly words: Phrase,
  pub readonly weight: Score,
  chain: Frozen<Chain>?,
}

// Returns the positions, in the thesaurus's list, of the rules that led to these words, in the
// order they were followed.
pub fn Edge.rules(self) -> List<Size> {
  if @chain is some(chain) { chain.rules() } else { [] }
}

// Whether this is the query's own word, and not a substitute.
pub fn Edge.is_original(self) -> Bool { @chain is none }

// The edges that leave one node, and their positions in that list by their words.
type Node { edges: List<Edge>, index: PhraseIndex }

fn Node.new(take edges: List<Edge>) -> Node {
  var index = PhraseIndex.new()
  for id, edge in edges { index.add(edge.words, id) }
  Node { edges, index }
}

pub type Graph { pub readonly query: Phrase, nodes: List<Node> }

// Returns the edges that leave a node. The first is the query's own word, and the last node has
// none.
pub fn Graph.edges_from(self, node: Int) -> [Edge] {
  require 0 <= node <= @query.size

  if node == @query.size { [] } else { @nodes[node].edges }
}

// Whether some edge from the first node begins with this word.
fn Graph.may_start_with(self, word: Str) -> Bool {
  @nodes.first() is some(node) and node.index.has_first_word(word)
}

pub fn Graph.edge_count(self) -> Int { @nodes.sum(node => node.edges.size) }
