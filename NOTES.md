# Notes

## Open questions about the spec
None. The owner has settled the earlier ones as they were built.

## Rules that must always hold
1. What I typed, with nothing between, always matches, scores 1 and wins.
2. I only get a substitute that the owner's rules lead to, and a one-way rule never runs backward.
3. A match never combines half of one synonym with half of another.
4. Expansion always finishes, even if the rules go in circles.
5. A match tells me truly which of the document's words stand for which of mine, and each of my
   words is accounted for exactly once.
6. Each document word within a match is reported exactly once, in a part or as extra. Extra words
   never exceed my limit, include a barrier or split a substitute.
7. No match within my allowance is missed, even where phrases overlap, and a match gets its best
   score. So raising the limit never loses a stretch or lowers its score.
8. The graph grows with the sum of the alternatives, and not with their product.
9. A search's time doesn't grow with the number of ways to choose the extra words.

## Other rules that a user would notice
- An empty query finds nothing in any document. Its one reading is empty, so `match_whole` accepts
  only an empty document, whatever the allowance.
- A rule that leads back to the query's own phrase adds no edge.
- With couch = sofa, couch finds the one word "sofa" in "sofa bed". Adding couch → sofa bed at 0.2
  doesn't lower that document's best score from 1.
- A phrase doesn't hide its words' rules. Given "new york" = "big apple" and new → big, the query
  "new york" also reads as "big york".
- An allowance with several faults is refused for its limit, then its weight, and then the first of
  its free words that's a barrier. A limit of 0 doesn't excuse the others.
