// Walks a graph and a document together, in one pass from left to right.

part of synonyms

// A way from node 0 to `node` whose edges spell `document[start..end]`.
type Trail { start: Size, end: Size, node: Size, score: Score, substitutions: Size, last: Step? }
  claim @substitutions > 0 or @score == 1.0
  claim @substitutions <= @end

// A trail's last edge, by its position among those that leave the node where `before` ends.
type Step { before: Frozen<Trail>, edge: Size }

// Whether the trail is what it says it is, all the way back to its start.
spec fn Trail.is_sound(self, graph: Graph, document: [Text]) -> Bool {
  if not (@start <= @end <= document.size and @node <= graph.nodes.size) { return false }
  step = @last else return @start == @end and @node == 0 and @score == 1.0 and @substitutions == 0
  before = step.before
  node = graph.nodes.get(before.node) else return false
  edge = node.edges.get(step.edge) else return false
  before.is_sound(graph, document)
    and before.start == @start
    and edge.to == @node
    and before.end < @end
    and document[before.end..@end] == edge.words
    and @score == before.score * edge.weight
    and @substitutions == before.substitutions + Int(edge.chain is not none)
}

fn Trail.empty(at: Size) -> Trail {
  Trail { start: at, end: at, node: 0, score: 1.0, substitutions: 0, last: none }
}

// The trail that goes on from `before` by an edge, which is at position `id` in its node.
fn Trail.after(before: Frozen<Trail>, id: Size, edge: Edge) -> Trail {
  proved require before.end + edge.words.size <= 1 << 48

  claim result.end == before.end + edge.words.size and result.node == edge.to
  claim result.score == before.score * edge.weight
  claim result.substitutions == before.substitutions + Int(edge.chain is not none)

  Trail {
    start: before.start,
    end: before.end + edge.words.size,
    node: edge.to,
    score: before.score * edge.weight,
    substitutions: before.substitutions + Int(not edge.is_original()),
    last: Step { before, edge: id },
  }
}

// The higher score wins, and then the fewer substitutions, so that the original wording beats even
// a substitute at full weight. After that, the earlier start wins.
fn Trail.beats(self, other: Trail) -> Bool {
  if @score != other.score { return @score > other.score }
  (@substitutions, @start) < (other.substitutions, other.start)
}

// The trails that are under way, by where they end in the document and then by their node. Two that
// agree on both can go on in just the same ways, so only the better is kept. That's why a walk
// doesn't take time for each of the graph's paths.
type Walk {
  graph: read Graph,
  document: [Text],

  // Every trail starts between these two positions.
  first_start: Size,
  last_start: Size,

  trails: Map<Size, Map<Size, Trail>> = Map(),
}
  claim every end, rivals in @trails {
    every node, trail in rivals {
      trail.end == end
        and trail.node == node
        and @first_start <= trail.start <= @last_start
        and trail.is_sound(@graph, @document)
    }
  }

// Keeps the trail, unless there's one as good that ends at the same position and node.
fn Walk.offer(edit self, take trail: Trail) {
  proved require trail.is_sound(@graph, @document) and @first_start <= trail.start <= @last_start

  claim @keeps_up_with(old self, -1) and @score_at(old trail.end, old trail.node) >= old trail.score
  claim if old trail.substitutions == 0 { @is_as_typed_at(old trail.end, old trail.node) }

  edit rivals = @trails.get_or_insert(trail.end, Map())
  if rivals.get(trail.node) is some(rival) and not trail.beats(rival) { return }
  rivals[trail.node] = trail
}

// Extends each trail that ends at `at`, and returns the one that has reached the last node there,
// if any has. Call it for each position in turn.
fn Walk.advance(edit self, at: Size) -> Trail? {
  claim if result is some(trail) {
    trail.is_sound(@graph, @document)
      and @first_start <= trail.start <= @last_start
      and trail.end == at
      and trail.node == @graph.query.size
  }

  claim (result?.score else -1.0) == (old self).score_at(at, @graph.query.size)
  claim (result?.substitutions == 0) == (old self).is_as_typed_at(at, @graph.query.size)
  claim @has_advanced(old self, at)

  var arrived = try @trails.swap_remove(at)
  finished = arrived.swap_remove(@graph.query.size)
  for _, trail in arrived {
    invariant @keeps_up_with(old self, at)
    invariant every node, done in arrived { _rest.has(node) or @has_extended(done) }

    @extend(Frozen.of(trail))
  }

  finished
}

// Offers a longer trail for each edge whose words all come next in the document.
fn Walk.extend(edit self, trail: Frozen<Trail>) {
  proved require trail.is_sound(@graph, @document) and @first_start <= trail.start <= @last_start
  proved require trail.node < @graph.nodes.size

  claim @keeps_up_with(old self, -1) and @has_extended(trail.value)

  node = @graph.nodes[trail.node]
  sizes = node.index.prefix_sizes(@document[trail.end..])
  for i, size in sizes {
    invariant @keeps_up_with(old self, -1)
    invariant every edge in node.edges {
      if sizes[..i].has(edge.words.size) { @has_taken(trail.value, edge) }
    }

    end = trail.end + size
    ids = node.index.get(@document[trail.end..end])
    spec earlier = self
    for j, id in ids {
      invariant @keeps_up_with(earlier, -1)
      invariant every done in ids[..j] { @has_taken(trail.value, node.edges[done]) }

      @offer(Trail.after(trail, id, node.edges[id]))
    }
  }

  prove every edge in node.edges { @has_taken(trail.value, edge) } by {
    prove node.index.get(edge.words).size > 0
    prove if edge.words.size <= @document.size - trail.end
        and @document[trail.end..][..edge.words.size] == edge.words {
      sizes.has(edge.words.size)
    }
  }
}
