// Expands a query into a graph of equivalent phrasings, and matches documents against that graph.

pub module

import ./phrase_index { PhraseIndex }

part rules, chains, thesaurus, graph, walk, matches, proofs/best, proofs/original
