// Walks a graph and a document together, in one pass from left to right.

part of synonyms

// A way from node 0 to `node` whose edges spell `document[start..end]`.
type Trail { start: Size, end: Size, node: Size, score: Score, substitutions: Size, last: Step? }

// A trail's last edge, by its position among those that leave the node where `before` ends.
type Step { before: Frozen<Trail>, edge: Size }

// Whether the trail is what it says it is, all the way back to its start.
spec fn Trail.is_sound(self, graph: Graph, document: [Text]) -> Bool {
  if not (@start <= @end <= document.size and @node <= graph.nodes.size) { return false }
  step = @last else return @start == @end and @node == 0 and @score == 1.0 and @substitutions == 0
  before = step.before
  node = graph.nodes.get(before.node) else return false
  edge = node.edges.get(step.edge) else return false
  before.is_sound(graph, document)
    and before.start == @start
    and edge.to == @node
    and before.end < @end
    and document[before.end..@end] == edge.words
    and @score == before.score * edge.weight
}

fn Trail.empty(at: Size) -> Trail {
  Trail { start: at, end: at, node: 0, score: 1.0, substitutions: 0, last: none }
}

// The higher score wins, and then the fewer substitutions, so that the original wording beats even
// a substitute at full weight. After that, the earlier start wins.
fn Trail.beats(self, other: Trail) -> Bool {
  if @score != other.score { return @score > other.score }
  (@substitutions, @start) < (other.substitutions, other.start)
}

// The trails that are under way, by where they end in the document and then by their node. Two that
// agree on both can go on in just the same ways, so only the better is kept. That's why a walk
// doesn't take time for each of the graph's paths.
type Walk {
  graph: read Graph,
  document: [Text],
  last_start: Size,
  trails: Map<Size, Map<Size, Trail>> = Map(),
}
  claim every end, rivals in @trails {
    every node, trail in rivals {
      trail.end == end
        and trail.node == node
        and trail.start <= @last_start
        and trail.is_sound(@graph, @document)
    }
  }

fn Walk.offer(edit self, take trail: Trail) {
  proved require trail.is_sound(@graph, @document) and trail.start <= @last_start

  edit rivals = @trails.get_or_insert(trail.end, Map())
  if rivals.get(trail.node) is some(rival) and not trail.beats(rival) { return }
  rivals[trail.node] = trail
}

// Extends each trail that ends at `at`, and returns the one that has reached the last node there,
// if any has. Call it for each position in turn.
fn Walk.advance(edit self, at: Size) -> Trail? {
  claim if result is some(trail) {
    trail.is_sound(@graph, @document)
      and trail.start <= @last_start
      and trail.end == at
      and trail.node == @graph.query.size
  }

  var arrived = try @trails.swap_remove(at)
  finished = arrived.swap_remove(@graph.query.size)
  for _, trail in arrived { @extend(Frozen.of(trail)) }
  finished
}

// Offers a longer trail for each edge whose words all come next in the document.
fn Walk.extend(edit self, trail: Frozen<Trail>) {
  proved require trail.is_sound(@graph, @document) and trail.start <= @last_start
  proved require trail.node < @graph.nodes.size

  node = @graph.nodes[trail.node]
  for size in node.index.prefix_sizes(@document[trail.end..]) {
    end = trail.end + size
    for id in node.index.get(@document[trail.end..end]) {
      edge = node.edges[id]
      @offer(Trail {
        start: trail.start,
        end,
        node: edge.to,
        score: trail.score * edge.weight,
        substitutions: trail.substitutions + Int(not edge.is_original()),
        last: Step { before: trail, edge: id },
      })
    }
  }
}
