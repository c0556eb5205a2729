// Refuses a query whose graph would be too large.

part of synonyms

pub data TooManyEdges { max_edges: Cap }

TooManyEdges is Shown {
  fn text(self) -> Text {
    "the query's graph has more edges than the cap of {@max_edges}"
  }
}

// Returns the graph that `expand` would, unless it has more than `max_edges` edges, counting the
// query's own words. A refusal builds none of it.
pub fn Thesaurus.expand_within(self, query: [Text], max_edges: Cap) -> Graph fails TooManyEdges {
  claim if @expand(query) returns whole {
    if whole.edge_count() <= max_edges {
      succeeds and identical(result, whole)
    } else {
      fails TooManyEdges { max_edges: named } and named == max_edges
    }
  }

  if not @fits(query, max_edges) { fail TooManyEdges { max_edges } }
  @expand(query)
}

// Whether the query's graph would have at most `max_edges` edges. It goes through the same runs as
// `expand`, but builds nothing, and stops counting once it's past.
fn Thesaurus.fits(self, query: [Text], max_edges: Cap) -> Bool {
  claim every graph: Graph {
    if graph.is_expansion(self, query) {
      result == (graph.nodes.sum(node => node.edges.size) <= max_edges)
    }
  }

  if query.size > max_edges { return false }

  query_joints = @listed.find_joints(query)
  var room: Cap = max_edges - query.size
  for from in 0..query.size {
    invariant @has_counted(query, from, [], max_edges - room)

    sizes = @replaceable_sizes(query, query_joints, from)
    for i, size in sizes {
      invariant @has_counted(query, from, sizes[..i], max_edges - room)

      proof counts_one_more_size(self, query, from, sizes[..i], size)
      count = @count_substitutes(query, from, from + size, room) else return false
      room -= count
    }

    proof counts_the_whole_node(self, query, from, sizes)
  }

  true
}

// Returns how many other phrases can stand for `query[from..to]`, or none if that's more than
// `room`.
//
// It has to reach just the phrases that `substitutes` does, and the proof fails if it doesn't. It
// can't share that search, which queues all of a phrase's rules to find the heaviest, and so pays
// for them all before it has one edge. A count needs no weights, so this takes a rule at a time.
fn Thesaurus.count_substitutes(self, query: [Text], from: Size, to: Size, room: Cap) -> Size? {
  require from < to <= query.size
  proved require not @listed.is_cut_in_query(query, from, to)

  claim if result is some(count) { count <= room }
  claim every graph: Graph {
    if graph.is_expansion(self, query) {
      if result is some(count) {
        graph.substitute_count(from, to) == count
      } else {
        graph.substitute_count(from, to) > room
      }
    }
  }

  // The original is first, and the rules for the first `done` phrases have been followed.
  var reached = Set<Phrase>(), used_rules = Set<Size>(), done = 0
  reached.add(query[from..to])
  while done < reached.size and (done == 0 or @chaining is :chained) {
    invariant 0 <= done <= reached.size <= room + 1
    invariant @reaches_all(query[from..to], reached)
    invariant @has_used_rules_for(reached.keys()[..done], used_rules)
    invariant @has_reached_answers(used_rules, reached, except: none)
    decreases room + 1 - done

    source = copy reached.key_at(done)
    ids = @triggers.get(source)
    spec before = reached
    for i, id in ids {
      invariant before.keys().is_prefix_of(reached.keys()) and reached.size <= room + 1
      invariant @reaches_all(query[from..to], reached)
      invariant @has_used_rules_for(before.keys()[..done], used_rules)
      invariant @has_reached_answers(used_rules, reached, except: none)
      invariant every earlier in ids[..i] { used_rules.has(earlier) }

      if not used_rules.add(id) { continue }
      for k, phrase in @rules[id].to {
        invariant before.keys().is_prefix_of(reached.keys()) and reached.size <= room + 1
        invariant @reaches_all(query[from..to], reached)
        invariant @has_reached_answers(used_rules, reached, except: id)
        invariant every earlier in @rules[id].to[..k] { reached.has(earlier) }

        proof reaches_one_more(self, query[from..to], source, done, id, phrase)
        reached.add(phrase)
        if reached.size - 1 > room {
          proof each_phrase_has_an_edge(self, query, from, to, reached)
          return none
        }
      }
    }

    done += 1
  }

  proof each_phrase_has_an_edge(self, query, from, to, reached)
  proof each_edge_has_a_phrase(self, query, from, to, reached, used_rules)
  reached.size - 1
}
