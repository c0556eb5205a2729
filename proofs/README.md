# The proofs

These files hold the steps of the proofs, and none of them is compiled into a program. To learn what
is proved, begin outside this folder:

1. [proved.stet](../proved.stet) states the laws that a user relies on.
2. [match_specs.stet](../match_specs.stet) defines their terms. Read `Match.is_reading` first, and
   then `Graph.accepts` and `Graph.covers`.
3. The claims at the top of `Thesaurus.expand` and of the three searches say the rest. Every answer
   is one that the rules allow, and none is missed or beaten.

Come here when a proof fails, and find the code that you changed below.

| The code | Its proof | What that shows |
|-|-|-|
| `expand`, `substitutes` and `Agenda` | [no_substitute_is_missed.stet](no_substitute_is_missed.stet) | The graph has every substitute, at its best weight. |
| `fits` and `count_substitutes` | [edge_count_is_exact.stet](edge_count_is_exact.stet) | Counting edges gives the size of the graph. |
| `Walk` | [no_reading_is_missed.stet](no_reading_is_missed.stet) | A walk does as well as any reading. Begin at `Walk.misses_nothing`. |
| `explain` | [explanation_is_true.stet](explanation_is_true.stet) | A match says what its trail took. |
| `find_joints` and `Next` | [document_phrases_stay_whole.stet](document_phrases_stay_whole.stet) | Looking at joints is enough to keep a document's listed phrases whole. |
| `replaceable_sizes` and `pass_over` | [query_phrases_stay_whole.stet](query_phrases_stay_whole.stet) | The same goes for the query's. |

Three files serve the laws in proved.stet, and don't depend on how the searches work. They are
[query_matches_itself.stet](query_matches_itself.stet),
[words_are_reported_once.stet](words_are_reported_once.stet) and
[cap_gives_first_matches.stet](cap_gives_first_matches.stet).
[products_of_weights.stet](products_of_weights.stet) and [capacities.stet](capacities.stet) have
facts that several proofs use.

`stet prove NAME` proves one function's claims, usually in seconds, while the whole package takes
some minutes. Stet writes found/ to save its longer searches, so commit what it puts there.
