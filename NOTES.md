# Notes

## Open questions about the spec
None. The owner has settled the earlier ones as they were built.

## Rules that must always hold
1. What I typed, with nothing between, always matches, scores 1 and wins.
2. I only get a substitute that the owner's rules lead to, and a one-way rule never runs backward.
3. A match never combines half of one synonym with half of another.
4. Expansion always finishes, even if the rules go in circles.
5. A match tells me truly which of the document's words stand for which of mine, and each of my
   words is accounted for exactly once.
6. Each document word within a match is reported exactly once, in a part or as extra. Extra words
   never exceed my limit, include a barrier or split a substitute.
7. No match within my allowance is missed, even where phrases overlap, and a match gets its best
   score. So raising the limit never loses a stretch or lowers its score.
8. The graph grows with the sum of the alternatives, and not with their product.
9. A search's time doesn't grow with the number of ways to choose the extra words.

## Other rules that a user would notice
- An empty query finds nothing in any document. Its one reading is empty, so `match_whole` accepts
  only an empty document, whatever the allowance.
- A rule that leads back to the query's own phrase adds no edge.
- With couch = sofa, couch finds the one word "sofa" in "sofa bed". Adding couch → sofa bed at 0.2
  doesn't lower that document's best score from 1.
- A phrase doesn't hide its words' rules. Given "new york" = "big apple" and new → big, the query
  "new york" also reads as "big york".
- Each search may have an allowance: a limit from 0 to 100 on a match's extra words, their weight
  (above 0, at most 1, and 0.8 by default), free words that weigh 1 but count toward the limit, and
  barriers that are never extra. A bad limit, a bad weight or a word in both lists is refused.
- Extra words lie only between two parts, even in `match_whole`. Each of the query's own words is a
  part. A free word or a barrier still matches where the query or a substitute has it.
- A score is the product of the parts' and the extra words' weights, in the document's order. Ties
  go to the fewest extra words, the fewest substitutions, the leftmost and then the longest. A tie
  that's still left may go either way, as may one that rounding made.
- A match lists its extra words in order, each with its position and its weight.
- An allowance with several faults is refused for its limit, then its weight, and then the first of
  its free words that's a barrier. A limit of 0 doesn't excuse the others.
