# Reviews

## 2027-01-07, at 2088da3: no bug found

### What I tried
- **50,000 generated cases,** against a brute-force model written afresh in Python from the spec and
  the tickets, with rule 1's exception. Each document was built from a known reading, and about
  23,000 cases had a reading that the list leaves out. They had circular, one-way and `:direct`
  rules, overlapping listed phrases, free words, barriers, limits from 0 to 100, many ties and
  non-ASCII words, with weights that multiply exactly. All three searches agreed on every stretch,
  score, tie, part, extra word and length of chain.
- **Large inputs.** With 100,000 listed phrases of 2 to 5 words, the best match in a million words
  of Zipf frequencies took 0.35 s, and 0.5 s with a limit of 100. A chain of 2 million rules, a
  query of 2 million words, a rule given 200,000 times and a phrase listed a million times each
  finished within 4 s, with no panic.
- **Programs from before the list,** built with the old and the new package: a thesaurus as a
  constant, in a locked port and shared between cores, and `Thesaurus.new` passed as a function. All
  still work. Short, long and repetitive searches with no list run 2 to 4% fewer instructions.
- **The README's three examples,** in another project by `stet add`. They print what it shows.

### For the owner to decide
None of these breaks the spec, but each could hurt a user. The first three use couch = sofa, puppy =
dog and red → crimson, with "sofa bed" and "hot dog" listed.

1. **A piece that I typed still matches, and can hide the real hit.** In "hot dog stand welcomes
   your puppy", the best match for "dog" is the "dog" of "hot dog", at 1. Nothing in the match says
   that it's a piece. This is the first open question in NOTES.md.
2. **Listing a phrase loses loose matches that use no synonym.** With a limit of 2, "red sofa" finds
   "red sofa bed" at 1, but finds nothing in "red leather sofa bed". Nor does "sofa cover" in "sofa
   bed cover". The ticket's rule says so, but its aim was to stop synonyms. This is the second open
   question.
3. **Punctuation defeats the list, if the caller uses `words`.** "couch" matches "cheap sofa bed,
   red" at 1, since "bed," isn't "bed". It matches "sofa Bed" too. `words` also doesn't split at a
   no-break space, so "couch" misses "red sofa" if that's written with one.
4. **A long query can use up memory if the rules are tangled.** With the README's 50,000 random
   groups of three, expanding 100 words took 12 s and 3 GB, for 6 million edges. The README warns of
   it, but `expand` has no limit and can't refuse, so one pasted paragraph could end a server.
5. **A thesaurus with a list can't be a constant,** though one without a list can. Adding `listed:`
   to such a constant stops the build with "A constant can't hold a Frozen". The README doesn't say
   so.
6. **One refusal reads as if it were wrong.** `PhraseList.new([["sofa bed"]])`, with the phrase left
   as one token, is rightly refused, but says `listed phrase 0 needs at least two words, but is
   "sofa bed"`.

## 2027-01-07, at 33725a1: no bug found

A second review of the same code, which looks where the first didn't.

### What I tried
- **JavaScript and Wasm builds of a caller,** on 40,000 generated cases against a new brute-force
  model. The tokens were odd ones, such as "", NUL, "a b", "a,b", "\_\_proto\_\_" and both spellings
  of "é", and the weights round or underflow, down to 5e-324. About 19,000 cases had a match. The
  two builds gave identical matches, and agreed with the model on stretches, scores and counts of
  extra words. A chain of 200,000 rules and a match of 200,000 parts overflow neither's stack.
- **Several cores and tasks.** Four cores searched 10,000 documents with 100,000 listed phrases,
  sharing one thesaurus and then one graph. They gave one core's answers, 3.5 to 4 times as fast. A
  graph with a chain of a million rules came back whole from `tasks.isolated` and `cores.map`.
- **A million words of real prose,** from Python's documentation and comments, with 100,000 listed
  phrases cut from that same text. The best match took 0.3 to 0.4 s with phrases of 2 to 5 words,
  0.8 s with 2 to 12, and 1.8 s with 2 to 30. Adding a phrase of 3,000 words that begins with "the"
  to the first list made it 0.7 s. With no list and a limit of 5, it took 0.05 s.
- **Lists and rules that could slow a lookup:** 100,000 phrases that share their first 11 words, or
  reorder the same words, or split the same letters; 200,000 pairs that share one word; and a rule
  for every pair of 700 words. Each search took under 0.2 s.
- **The demo,** with an empty query and one that isn't UTF-8, and `stet release --scripts` on a
  clean clone, which passes.

### For the owner to decide
These are in addition to the six above. None breaks the spec.

7. **A listed phrase isn't kept whole in the query.** With puppy = dog and "hot dog" listed, a
   search for "hot dog" finds "my hot puppy" at 1. With couch = sofa, "sofa bed" listed and a limit
   of 1, "sofa bed" finds "couch and bed" at 0.8. The ticket speaks only of documents, and says that
   the graph doesn't change. But the README opens with "phrases that synonyms mustn't break up", and
   nowhere warns of this.
8. **`find_all` can use gigabytes with a high limit,** since every stretch lists each of its extra
   words. With a limit of 100, "a a" in 10,000 "a", a 20 KB document, returned a million matches in
   3.9 s and 4 GB. "the of", with two synonyms for each word, took 1.2 GB in the million words of
   prose, and 55 MB with a limit of 5. The README says only that repetitive text makes `find_all`
   slower "by a factor of the query's length", and a caller can't cap the number of matches.
9. **The README's "." barrier doesn't stop at a sentence's end, if the caller uses `words`,** as that
   example does. With that barrier and a limit of 5, "red couch" matches "red chair. Blue sofa" at
   0.64, since "chair." isn't ".". This is point 3's gap, but the README mentions it only for lists.
10. **Some slips in an owner's setup are accepted, and do nothing.** With the barrier "not for",
    "chair cover" still matches "chair not for cover". Couch doesn't find sofa by
    `Rule.two_way(["couch, sofa"])`, or the words "sofa bed" by `Rule { from: [["couch"]], to:
    [["sofa bed"]] }`. `PhraseList.new` does refuse that last slip.
