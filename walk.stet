// Walks a graph and a document together, in one pass from left to right.

part of synonyms

// A way from node 0 to `node` whose edges and extra words spell `document[start..end]`.
type Trail {
  start: Size,
  end: Size,
  node: Size,
  score: Score,
  extras: ExtraCount,
  substitutions: Size,
  next: Next,
  last: Step?,
}
  claim @substitutions > 0 or @extras > 0 or @score == 1.0
  claim @substitutions <= @end

// What a trail may take next, so as to keep the document's listed phrases whole. At a joint it has
// to go on as it came, by a `part` after a part, and by an `extra` word after one of those. A trail
// that starts at a joint has already taken a piece, so it's only a match if every step is the
// query's `own_word`.
type Next = anything | part | extra | own_word

fn Next.allows_edge(self, edge: Edge) -> Bool {
  match self {
    :anything | :part => true
    :extra => false
    :own_word => edge.is_original()
  }
}

fn Next.allows_extra(self) -> Bool { self is :anything | :extra }

fn Next.after_part(self, is_at_joint: Bool) -> Next {
  if self is :own_word { :own_word } else if is_at_joint { :part } else { :anything }
}

fn Next.after_extra(is_at_joint: Bool) -> Next {
  if is_at_joint { :extra } else { :anything }
}

// How a trail goes on from `before`: by the edge at this position among those that leave its node,
// or by staying at that node and passing over a word of this weight.
type Step { before: Frozen<Trail>, move: Move }
type Move = edge(Size) | extra(Score)

// Whether the trail is what it says it is, all the way back to its start.
spec fn Trail.is_sound(self, graph: Graph, document: [Text], allowance: Allowance) -> Bool {
  if not (@start <= @end <= document.size and @node <= graph.nodes.size) { return false }
  if @extras > allowance.limit { return false }
  if (@next is :own_word) != graph.listed.has_joint(document, @start) { return false }
  if @next is :own_word and not @is_as_typed() { return false }
  is_at_joint = graph.listed.has_joint(document, @end)
  step = @last
    else return @start == @end
      and @node == 0
      and @score == 1.0
      and @is_as_typed()
      and @next is :anything | :own_word
  before = step.before
  node = graph.nodes.get(before.node) else return false
  before.is_sound(graph, document, allowance) and before.start == @start and match step.move {
    :edge(id) => node.edges.get(id) is some(edge)
      and edge.to == @node
      and before.next.allows_edge(edge)
      and @next == before.next.after_part(is_at_joint)
      and before.end < @end
      and document[before.end..@end] == edge.words
      and @score == before.score * edge.weight
      and @extras == before.extras
      and @substitutions == before.substitutions + Int(edge.chain is not none)
    :extra(weight) => 0 < before.node == @node
      and before.end + 1 == @end
      and before.next.allows_extra()
      and not graph.listed.has_joint(graph.query, @node)
      and @next == Next.after_extra(is_at_joint)
      and allowance.permits(document[before.end], weight)
      and @score == before.score * weight
      and @extras == before.extras + 1
      and @substitutions == before.substitutions
  }
}

spec fn Trail.may_end(self, graph: Graph, document: [Text]) -> Bool {
  @is_as_typed() or not graph.listed.has_joint(document, @end)
}

fn Trail.empty(at: Size, document_joints: Joints) -> Trail {
  next: Next = if document_joints.has(at) { :own_word } else { :anything }
  Trail { start: at, end: at, node: 0, score: 1.0, extras: 0, substitutions: 0, next, last: none }
}

// The trail that goes on from `before` by an edge, which is at position `id` in its node.
fn Trail.after(before: Frozen<Trail>, id: Size, edge: Edge, document_joints: Joints) -> Trail {
  proved require before.end + edge.words.size <= list_capacity

  claim result.end == before.end + edge.words.size and result.node == edge.to
  claim result.score == before.score * edge.weight and result.extras == before.extras
  claim result.substitutions == before.substitutions + Int(edge.chain is not none)
  claim result.next == before.next.after_part(document_joints.has(result.end))

  end = before.end + edge.words.size
  Trail {
    start: before.start,
    end,
    node: edge.to,
    score: before.score * edge.weight,
    extras: before.extras,
    substitutions: before.substitutions + Int(not edge.is_original()),
    next: before.next.after_part(document_joints.has(end)),
    last: Step { before, move: :edge(id) },
  }
}

// The trail that goes on from `before` by taking the next word as an extra one.
fn Trail.after_extra(before: Frozen<Trail>, weight: Score, document_joints: Joints) -> Trail {
  proved require before.end < list_capacity and before.extras < max_limit

  Trail {
    start: before.start,
    end: before.end + 1,
    node: before.node,
    score: before.score * weight,
    extras: before.extras + 1,
    substitutions: before.substitutions,
    next: Next.after_extra(document_joints.has(before.end + 1)),
    last: Step { before, move: :extra(weight) },
  }
}

// Whether the trail is the query's own words, with nothing between them.
fn Trail.is_as_typed(self) -> Bool { @substitutions == 0 and @extras == 0 }

// The higher score wins, then the fewer extra words, and then the fewer substitutions, so that the
// original wording beats even a free word or a substitute at full weight. After that, the earlier
// start wins.
fn Trail.beats(self, other: Trail) -> Bool {
  if @score != other.score { return @score > other.score }
  (@extras, @substitutions, @start) < (other.extras, other.substitutions, other.start)
}

// What decides how a trail can go on: its node, how many extra words it has used, and what it may
// take next. A better score can't make up for those, since the limit or a listed phrase may stop
// that trail later. The three are packed into one number, which is quicker to look up.
type State = Int

// Nothing goes on from the last node, so all the trails that reach it share one state. No other
// state is negative.
const at_last_node: State = -1

fn Graph.state_at(self, node: Size, extras: ExtraCount, next: Next) -> State {
  proved require node <= @query.size

  if node == @query.size {
    at_last_node
  } else {
    (node * (max_limit + 1) + extras) * Next.all.size + Int(next)
  }
}

// The trails that are under way, by where they end in the document and then by their state. Two
// that agree on both can go on in just the same ways, so only the better is kept. That's why a walk
// doesn't take time for each of the graph's paths, or for each way to choose the extra words.
type Walk {
  graph: read Graph,
  document: [Text],
  allowance: read Allowance,
  document_joints: read Joints,
  trails: Map<Size, Map<State, Frozen<Trail>>> = Map(),

  // The positions that `start_at` has been given, which only claims read.
  starts: ProofOnly<SpecSet<Size>> = proof_only(SpecSet<Size>()),
}
  claim @document_joints.are_for(@graph.listed, @document)
  claim every end, rivals in @trails {
    every state, trail in rivals {
      trail.end == end
        and trail.node <= @graph.query.size
        and state == @graph.state_at(trail.node, trail.extras, trail.next)
        and @may_keep(trail.value)
    }
  }

spec fn Walk.may_keep(self, trail: Trail) -> Bool {
  trail.is_sound(@graph, @document, @allowance) and @starts.has(trail.start)
}

// Whether the trail is a whole reading, which ends at `at`.
spec fn Walk.may_return(self, trail: Trail, at: Int) -> Bool {
  @may_keep(trail)
    and trail.end == at
    and trail.node == @graph.query.size
    and trail.may_end(@graph, @document)
}

// A walk finds nothing until it's given somewhere to start.
fn Walk.new(graph: Graph, document: [Text], allowance: Allowance, document_joints: Joints) -> Walk {
  proved require document_joints.are_for(graph.listed, document)

  Walk { graph, document, allowance, document_joints }
}

// Looks for the readings that start at `at`, as well as those that are under way. Call it just
// before the step from there.
inline fn Walk.start_at(edit self, at: Size) {
  proved require at <= @document.size and @misses_nothing(at)

  claim @misses_nothing(at) and identical(@starts, (old @starts).with_key(at))

  spec before = self
  @starts = proof_only(@starts.with_key(at))
  @offer(Trail.empty(at, @document_joints))
  proof starting_misses_nothing(before, self, at)
}

// Goes on from `at`, and returns the best reading that ends there. Call it for each position in
// turn.
inline fn Walk.step(edit self, at: Size) -> Trail? {
  proved require @misses_nothing(at)

  claim @misses_nothing(at + 1) and identical(@starts, old @starts)
  claim if result is some(trail) { @may_return(trail, at) }
  claim every other: Match {
    if @seeks(other) and other.end == at { result is some(trail) and trail.is_as_good_as(other) }
  }

  // At most words no trail is under way, and it's quicker not to make the call.
  spec before = self
  finished = if @trails.is_empty() { none } else { @advance(at) }
  prove every other: Match {
    if @seeks(other) {
      @tracks(other, at + 1)
        and (at != other.end or (finished is some(trail) and trail.is_as_good_as(other)))
    }
  } by {
    prove before.seeks(other)
    stays_on_track(before, self, other, at)
  }

  finished
}

// Keeps the trail, unless there's one as good that ends at the same position and state.
fn Walk.offer(edit self, take trail: Trail) {
  proved require @may_keep(trail)

  claim @keeps_up_with(old self)
    and @has_trail(old trail.end, old trail.node, (old trail).standing())

  state = @graph.state_at(trail.node, trail.extras, trail.next)
  edit rivals = @trails.get_or_insert(trail.end, Map())
  if rivals.get(state) is some(rival) and not trail.beats(rival.value) { return }
  rivals[state] = Frozen.of(trail)
}

// Extends each trail that ends at `at`, and returns the one that has reached the last node there,
// if any has and it may end there.
fn Walk.advance(edit self, at: Size) -> Trail? {
  claim if result is some(trail) { @may_return(trail, at) }
  claim if (old self).trail_at(at, @graph.query.size, 0, :anything) is some(kept)
      and kept.may_end(@graph, @document) {
    identical(result, kept)
  } else {
    result is none
  }

  claim @has_advanced(old self, at)

  var arrived = try @trails.swap_remove(at)
  finished = arrived.swap_remove(at_last_node)
  for _, trail in arrived {
    invariant @keeps_up_after(old self, at)
    invariant every state, done in arrived {
      _rest.has(state) or (@has_extended(done.value) and @has_passed_over(done.value))
    }

    @extend(trail)
    @pass_over(trail)
  }

  // To end at a joint takes a piece of a phrase, which only the query's own wording may do. That
  // beats every other trail, so it's the one that was kept.
  best = try finished
  if @document_joints.has(at) and not best.is_as_typed() { return none }
  best.value
}

// Offers a trail that takes the next word as an extra one, if that's allowed. A trail at node 0 has
// no part yet, and one at the last node is never extended, so the word lies between two parts.
fn Walk.pass_over(edit self, trail: Frozen<Trail>) {
  proved require @may_keep(trail.value) and trail.node < @graph.nodes.size

  claim @keeps_up_with(old self) and @has_passed_over(trail.value)

  if trail.extras >= @allowance.limit or trail.node == 0 or not trail.next.allows_extra() { return }
  if @graph.query_joints.has(trail.node) { return }
  word = @document.get(trail.end) else return
  weight = @allowance.weigh(word) else return
  @offer(Trail.after_extra(trail, weight, @document_joints))
}

// Offers a longer trail for each edge that it may take, and whose words all come next.
fn Walk.extend(edit self, trail: Frozen<Trail>) {
  proved require @may_keep(trail.value) and trail.node < @graph.nodes.size

  claim @keeps_up_with(old self) and @has_extended(trail.value)

  node = @graph.nodes[trail.node]
  sizes = node.index.prefix_sizes(@document[trail.end..])
  for i, size in sizes {
    invariant @keeps_up_with(old self)
    invariant every edge in node.edges {
      if sizes[..i].has(edge.words.size) { @has_taken(trail.value, edge) }
    }

    end = trail.end + size
    ids = node.index.get(@document[trail.end..end])
    spec earlier = self
    for j, id in ids {
      invariant @keeps_up_with(earlier)
      invariant every done in ids[..j] { @has_taken(trail.value, node.edges[done]) }

      edge = node.edges[id]
      if trail.next.allows_edge(edge) { @offer(Trail.after(trail, id, edge, @document_joints)) }
    }
  }

  prove every edge in node.edges { @has_taken(trail.value, edge) } by {
    prove node.index.get(edge.words).size > 0
    prove if edge.words.size <= @document.size - trail.end
        and @document[trail.end..][..edge.words.size] == edge.words {
      sizes.has(edge.words.size)
    }
  }
}
