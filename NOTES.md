# Notes

## Open questions about the spec
- **Do rules chain?** The spec wants circular rules to finish, which suggests that they do, so
  couch → sofa and sofa → settee let couch find settee. An owner who only means what each rule
  says can turn chaining off.
- **May a rule rewrite a piece of another rule's answer?** We say no. With couch → sofa bed and
  bed → cot, "sofa cot" would be half of one synonym and half of another.
- **With only couch = sofa, does couch find a document that says "sofa bed"?** It finds the word
  "sofa" there, as a search for sofa would, and the match covers just that word. "sofa bed" as a
  whole isn't a reading of couch until a rule says so.

## Rules that must always hold
1. What I typed always matches, and no substitute scores higher.
2. I only get a substitute that the owner's rules lead to, and a one-way rule never runs backward.
3. A match never combines half of one synonym with half of another.
4. Expansion always finishes, even if the rules go in circles.
5. A match tells me truly which of the document's words stand for which of mine, and each of my
   words is accounted for exactly once.
6. No reading is missed, even where phrases overlap, and a match gets its best score.
7. The graph grows with the sum of the alternatives, and not with their product.

## Other rules that a user would notice
- An empty query finds nothing in any document. Its one reading is empty, so `match_whole` accepts
  only an empty document.
- A phrase in a rule doesn't hide the rules for its words. Given "new york" = "nyc" and
  new → novel, the query "new york" also reads as "novel york".
- A rule that leads back to the query's own phrase adds no edge.
- Of two chains with the same weight, a part names the one with fewer rules.
- Scores are floats, multiplied from left to right. A product that's too small for one becomes 0 and
  still matches. Two readings, or two chains, that are equal only after rounding may rank either way
  round: 0.9 × 0.8 × 0.7 is named ahead of 0.72 × 0.7, since 0.9 × 0.8 is just above 0.72.
