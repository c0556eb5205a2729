// Refuses a query whose graph would be too large.

part of synonyms

// The most edges or matches that a caller will take.
pub type Cap = Int where it >= 0

pub data TooManyEdges { max_edges: Cap }

TooManyEdges is Shown {
  fn text(self) -> Text {
    "the query's graph has more edges than the cap of {@max_edges}"
  }
}

// Returns the query's graph, unless it has more than `max_edges` edges. So far it builds it to see.
pub fn Thesaurus.expand_within(self, query: [Text], max_edges: Cap) -> Graph fails TooManyEdges {
  claim if @expand(query) returns whole {
    if whole.edge_count() <= max_edges {
      succeeds and identical(result, whole)
    } else {
      fails TooManyEdges { max_edges: named } and named == max_edges
    }
  }

  graph = @expand(query)
  if graph.edge_count() > max_edges { fail TooManyEdges { max_edges } }
  graph
}
