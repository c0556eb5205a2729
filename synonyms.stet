// Expands a query into a graph of equivalent phrasings, and matches documents against that graph.
//
// Build a Thesaurus from Rules, call `expand` for each query, and pass each document's tokens to
// the Graph's `find_best`, `find_all` or `match_whole`.

pub module

must not panic
must terminate

import ./phrase_index { PhraseIndex, has_no_repeats }

// Expanding a query.
part rules, splitting, phrase_list, thesaurus, chains, agenda, edge_cap, graph

// Searching a document.
part allowance, matches, walk, explain, match_specs

// The steps of the proofs, which proofs/README.md introduces.
part proofs/no_substitute_is_missed, proofs/edge_count_is_exact
part proofs/no_reading_is_missed, proofs/explanation_is_true
part proofs/document_phrases_stay_whole, proofs/query_phrases_stay_whole
part proofs/query_matches_itself, proofs/words_are_reported_once, proofs/cap_gives_first_matches
part proofs/products_of_weights, proofs/capacities

// The most that a caller will take, of edges from `expand_within` or of matches from `find_all`.
pub type Cap = Int where it >= 0
