// Walks a graph and a document together, in one pass from left to right.

part of synonyms

// A way from node 0 to `node` whose edges spell `document[start..end]`.
type Trail { start: Size, end: Size, node: Size, score: Score, substitutions: Size, last: Step? }

// A trail's last edge, by its position among those that leave the node where `before` ends.
type Step { before: Frozen<Trail>, edge: Size }

fn Trail.empty(at: Size) -> Trail {
  Trail { start: at, end: at, node: 0, score: 1.0, substitutions: 0, last: none }
}

// The higher score wins, and then the fewer substitutions, so that the original wording beats even
// a substitute at full weight. After that, the earlier start wins.
fn Trail.beats(self, other: Trail) -> Bool {
  if @score != other.score { return @score > other.score }
  (@substitutions, @start) < (other.substitutions, other.start)
}

// The trails that are under way, by where they end in the document and then by their node. Two that
// agree on both can go on in just the same ways, so only the better is kept. That's why a walk
// doesn't take time for each of the graph's paths.
type Walk { trails: Map<Size, Map<Size, Trail>> = Map() }

fn Walk.offer(edit self, take trail: Trail) {
  edit rivals = @trails.get_or_insert(trail.end, Map())
  if rivals.get(trail.node) is some(rival) and not trail.beats(rival) { return }
  rivals[trail.node] = trail
}

// Extends each trail that ends at `at`, and returns the one that has reached the last node there,
// if any has. Call it for each position in turn.
fn Walk.advance(edit self, graph: Graph, document: [Text], at: Size) -> Trail? {
  var arrived = try @trails.swap_remove(at)
  finished = arrived.swap_remove(graph.query.size)
  for _, trail in arrived { @extend(graph, document, Frozen.of(trail)) }
  finished
}

// Offers a longer trail for each edge whose words all come next in the document.
fn Walk.extend(edit self, graph: Graph, document: [Text], trail: Frozen<Trail>) {
  node = graph.nodes[trail.node]
  for size in node.index.prefix_sizes(document[trail.end..]) {
    end = trail.end + size
    for id in node.index.get(document[trail.end..end]) {
      edge = node.edges[id]
      @offer(Trail {
        start: trail.start,
        end,
        node: edge.to,
        score: trail.score * edge.weight,
        substitutions: trail.substitutions + Int(not edge.is_original()),
        last: Step { before: trail, edge: id },
      })
    }
  }
}
