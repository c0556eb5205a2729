# Notes

## Open questions about the spec
None.

## Rules that must always hold
1. What I typed, with nothing between, always matches, scores 1 and wins, even inside a document's
   listed phrase.
2. I only get whole substitutes that the owner's rules lead to. A one-way rule never runs backward,
   and a match never combines half of one synonym with half of another.
3. A match tells me truly which of the document's words stand for which of mine. It accounts for
   each of my words exactly once, and for each document word within it exactly once, in a part or as
   extra. Extra words never exceed my limit, include a barrier or split a substitute.
4. My synonyms never lead a search to just a piece of a listed phrase. Wherever its words stand in a
   row in a document, a match's parts hold all of them or none, unless rule 1 applies.
5. A listed phrase that I type is matched as typed, or replaced whole. Wherever its words stand in a
   row in the query, a substitute stands for all of them or none, and no extra word lies between
   them.
6. No match that's within my allowance and keeps rules 4 and 5 is missed, even where phrases
   overlap, and each gets its best score. So neither raising the limit nor listing a phrase ever
   loses such a match or lowers its score.
7. Expansion always finishes, even if the rules go in circles, and the graph grows with the sum of
   the alternatives, and not with their product.
8. A search's time doesn't grow with the number of ways to choose the extra words.
9. A cap never changes an answer. I get the whole graph or a refusal, and exactly the first matches,
   without paying for the rest. Rules 1 and 6 speak of the matches with no cap.
10. Splitting prose loses, adds and reorders nothing but white space, and makes no empty token.

## Other rules that a user would notice
- An empty query's one reading is empty, so `match_whole` accepts only an empty document, whatever
  the allowance.
- A rule that leads back to the query's own phrase adds no edge.
- A phrase doesn't hide its words' rules unless it's listed. Given "new york" = "big apple" and new
  → big, the query "new york" also reads as "big york".
- A substitute for a whole listed phrase may be any phrase that the rules give, even one that
  differs by a word, as in "hot dog" → "hot puppy".
- Only the document that a search is given is read for listed phrases. So couch matches the whole of
  "sofa", even if the caller cut that word out of "sofa bed".
- A rule with several faults is refused for an empty side, then an empty phrase, and then its
  weight.
- An allowance with several faults is refused for its limit, then its weight, and then the first of
  its free words that's a barrier. A limit of 0 doesn't excuse the others.
