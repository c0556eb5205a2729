# Notes

## Open questions about the spec
- **Do rules chain?** The spec wants circular rules to finish, which suggests that they do, so
  couch → sofa and sofa → settee let couch find settee. An owner who only means what each rule
  says can turn chaining off. Should that be the default? With chaining, apple = fruit and
  apple = mac let fruit find mac at a score of 1, and couch = sofa and sofa = settee override
  couch → settee at 0.2. In a large thesaurus whose rules share words, one word can reach most of
  the others. A lowest weight or a longest chain would be a middle way.
- **May a rule rewrite a piece of another rule's answer?** We say no. With couch → sofa bed and
  bed → cot, "sofa cot" would be half of one synonym and half of another.
- **With only couch = sofa, does couch find a document that says "sofa bed"?** It finds the word
  "sofa" there, as a search for sofa would, and the match covers just that word. "sofa bed" as a
  whole isn't a reading of couch until a rule says so. For the same reason, adding couch → sofa bed
  at 0.2 doesn't lower that document's best score from 1.
- **Should a phrase hide the rules for its words?** We say no, so that no reading is lost. Given
  "new york" = "big apple" and new → big, the query "new york" also reads as "big york". That's one
  whole synonym and one of the query's words, but it looks like half of each phrase. Hiding them
  would stop that, but a rule for "red couch" would then stop it from finding "red sofa".
- **Do scores have to be exact?** We say no, and use floats. Exact decimals would let the rules for
  ties always decide, and would rank readings with a thousand substitutions, but a score would grow
  longer with each rule that it used.

## Rules that must always hold
1. What I typed always matches, and no substitute scores higher.
2. I only get a substitute that the owner's rules lead to, and a one-way rule never runs backward.
3. A match never combines half of one synonym with half of another.
4. Expansion always finishes, even if the rules go in circles.
5. A match tells me truly which of the document's words stand for which of mine, and each of my
   words is accounted for exactly once.
6. No reading is missed, even where phrases overlap, and a match gets its best score.
7. The graph grows with the sum of the alternatives, and not with their product.

## Other rules that a user would notice
- An empty query finds nothing in any document. Its one reading is empty, so `match_whole` accepts
  only an empty document.
- A rule that leads back to the query's own phrase adds no edge.
- Where rounding makes two readings or two chains equal, the one that was heavier on the way is
  kept. 0.9 × 0.8 × 0.7 is named ahead of 0.72 × 0.7, though it uses more rules.
