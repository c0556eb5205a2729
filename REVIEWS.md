# Reviews

## 2027-01-07, at 2088da3: no bug found

### What I tried
- **50,000 generated cases,** against a brute-force model written afresh in Python from the spec and
  the tickets, with rule 1's exception. Each document was built from a known reading, and about
  23,000 cases had a reading that the list leaves out. They had circular, one-way and `:direct`
  rules, overlapping listed phrases, free words, barriers, limits from 0 to 100, many ties and
  non-ASCII words, with weights that multiply exactly. All three searches agreed on every stretch,
  score, tie, part, extra word and length of chain.
- **Large inputs.** With 100,000 listed phrases of 2 to 5 words, the best match in a million words
  of Zipf frequencies took 0.35 s, and 0.5 s with a limit of 100. A chain of 2 million rules, a
  query of 2 million words, a rule given 200,000 times and a phrase listed a million times each
  finished within 4 s, with no panic.
- **Programs from before the list,** built with the old and the new package: a thesaurus as a
  constant, in a locked port and shared between cores, and `Thesaurus.new` passed as a function. All
  still work. Short, long and repetitive searches with no list run 2 to 4% fewer instructions.
- **The README's three examples,** in another project by `stet add`. They print what it shows.

### For the owner to decide
None of these breaks the spec, but each could hurt a user. The first three use couch = sofa, puppy =
dog and red → crimson, with "sofa bed" and "hot dog" listed.

1. **A piece that I typed still matches, and can hide the real hit.** In "hot dog stand welcomes
   your puppy", the best match for "dog" is the "dog" of "hot dog", at 1. Nothing in the match says
   that it's a piece. This is the first open question in NOTES.md.
2. **Listing a phrase loses loose matches that use no synonym.** With a limit of 2, "red sofa" finds
   "red sofa bed" at 1, but finds nothing in "red leather sofa bed". Nor does "sofa cover" in "sofa
   bed cover". The ticket's rule says so, but its aim was to stop synonyms. This is the second open
   question.
3. **Punctuation defeats the list, if the caller uses `words`.** "couch" matches "cheap sofa bed,
   red" at 1, since "bed," isn't "bed". It matches "sofa Bed" too. `words` also doesn't split at a
   no-break space, so "couch" misses "red sofa" if that's written with one.
4. **A long query can use up memory if the rules are tangled.** With the README's 50,000 random
   groups of three, expanding 100 words took 12 s and 3 GB, for 6 million edges. The README warns of
   it, but `expand` has no limit and can't refuse, so one pasted paragraph could end a server.
5. **A thesaurus with a list can't be a constant,** though one without a list can. Adding `listed:`
   to such a constant stops the build with "A constant can't hold a Frozen". The README doesn't say
   so.
6. **One refusal reads as if it were wrong.** `PhraseList.new([["sofa bed"]])`, with the phrase left
   as one token, is rightly refused, but says `listed phrase 0 needs at least two words, but is
   "sofa bed"`.
