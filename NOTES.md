# Notes

## Open questions about the spec
- **Should "sofa" still find "sofa bed" when that phrase is listed?** The ticket leaves out any
  match that holds a piece of a listed phrase, but rule 1 says that what I typed always matches.
  Rule 1 is kept, so it does.
- **Should that exception be wider?** It's only for the query's own words with nothing between,
  which is where the two clash. So with "sofa bed" listed, "red sofa" doesn't find "crimson sofa
  bed", and "sofa cover" doesn't find "sofa bed cover" by passing over "bed". In both, the piece is
  a word that I typed, and the second uses no synonym at all.

## Rules that must always hold
1. What I typed, with nothing between, always matches, scores 1 and wins.
2. I only get a substitute that the owner's rules lead to, and a one-way rule never runs backward.
3. A match never combines half of one synonym with half of another.
4. Expansion always finishes, even if the rules go in circles.
5. A match tells me truly which of the document's words stand for which of mine, and each of my
   words is accounted for exactly once.
6. Each document word within a match is reported exactly once, in a part or as extra. Extra words
   never exceed my limit, include a barrier or split a substitute.
7. No match within my allowance is missed, even where phrases overlap, unless it takes a piece of a
   listed phrase, and a match gets its best score. So raising the limit never loses a stretch or
   lowers its score.
8. The graph grows with the sum of the alternatives, and not with their product.
9. A search's time doesn't grow with the number of ways to choose the extra words.
10. My synonyms never lead a search to just a piece of a listed phrase. Wherever its words stand in
    a row, a match's parts hold all of them or none, unless rule 1 applies.
11. Leaving out a false hit never hides a match that takes no such piece, or lowers its score.

## Other rules that a user would notice
- An empty query finds nothing in any document. Its one reading is empty, so `match_whole` accepts
  only an empty document, whatever the allowance.
- A rule that leads back to the query's own phrase adds no edge.
- With couch = sofa, couch finds the one word "sofa" in "sofa bed", unless that phrase is listed.
  Adding couch → sofa bed at 0.2 leaves that document's best score at 1 if the phrase isn't listed,
  and gives it 0.2 if it is.
- A phrase doesn't hide its words' rules. Given "new york" = "big apple" and new → big, the query
  "new york" also reads as "big york".
- An allowance with several faults is refused for its limit, then its weight, and then the first of
  its free words that's a barrier. A limit of 0 doesn't excuse the others.
- Only the document that a search is given is read for listed phrases. So couch matches the whole of
  "sofa", even if the caller cut that word out of "sofa bed".
