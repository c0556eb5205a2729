// Expands a query into a graph of equivalent phrasings, and matches documents against that graph.
//
// Build a Thesaurus from Rules, call `expand` for each query, and pass each document's tokens to
// the Graph's `find_best`, `find_all` or `match_whole`.

pub module

must not panic
must terminate

import ./phrase_index { PhraseIndex, has_no_repeats }

part rules, splitting, phrase_list, chains, agenda, thesaurus, graph, allowance, walk, matches
part explain, edge_cap, match_specs
part proofs/weights, proofs/complete, proofs/best, proofs/explained, proofs/extras, proofs/original
part proofs/joints, proofs/typed, proofs/counted, proofs/first, proofs/capacities

// The most that a caller will take, of edges from `expand_within` or of matches from `find_all`.
pub type Cap = Int where it >= 0
