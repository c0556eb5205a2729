# Notes

## Open questions about the spec
None.

## Rules that must always hold
1. What I typed, with nothing between, always matches, scores 1 and wins, even inside a document's
   listed phrase.
2. I only get a substitute that the owner's rules lead to, and a one-way rule never runs backward.
3. A match never combines half of one synonym with half of another.
4. Expansion always finishes, even if the rules go in circles.
5. A match tells me truly which of the document's words stand for which of mine, and each of my
   words is accounted for exactly once.
6. Each document word within a match is reported exactly once, in a part or as extra. Extra words
   never exceed my limit, include a barrier or split a substitute.
7. No match within my allowance is missed, even where phrases overlap, unless rule 10 or 12 leaves
   it out, and a match gets its best score. So raising the limit never loses a stretch or lowers its
   score.
8. The graph grows with the sum of the alternatives, and not with their product.
9. A search's time doesn't grow with the number of ways to choose the extra words.
10. My synonyms never lead a search to just a piece of a listed phrase. Wherever its words stand in
    a row in a document, a match's parts hold all of them or none, unless rule 1 applies.
11. Listing a phrase never hides a match that keeps rules 10 and 12, or lowers its score.
12. A listed phrase that I type is matched as typed, or replaced whole. Wherever its words stand in
    a row in the query, a substitute stands for all of them or none, and no extra word lies between
    them.
13. Splitting prose loses, adds and reorders nothing but white space, and makes no empty token.
14. A cap never changes an answer. I get the whole graph or a refusal, and exactly the first
    matches, without paying for the rest. Rule 1 and rule 7 speak of the list with no cap.

## Other rules that a user would notice
- An empty query finds nothing in any document. Its one reading is empty, so `match_whole` accepts
  only an empty document, whatever the allowance.
- A rule that leads back to the query's own phrase adds no edge.
- With couch = sofa, couch finds the one word "sofa" in "sofa bed", unless that phrase is listed.
  Adding couch → sofa bed at 0.2 leaves that document's best score at 1 if the phrase isn't listed,
  and gives it 0.2 if it is.
- A phrase doesn't hide its words' rules unless it's listed. Given "new york" = "big apple" and new
  → big, the query "new york" also reads as "big york".
- A substitute for a whole listed phrase may be any phrase that the rules give, even one that
  differs by a word. So the rule "hot dog" → "hot puppy" still applies.
- An allowance with several faults is refused for its limit, then its weight, and then the first of
  its free words that's a barrier. A limit of 0 doesn't excuse the others.
- Only the document that a search is given is read for listed phrases. So couch matches the whole of
  "sofa", even if the caller cut that word out of "sofa bed".
