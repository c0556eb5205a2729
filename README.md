# synonyms

A Stet package that expands a tokenized query into a graph of equivalent phrasings, and matches
documents against it. Synonyms can be whole phrases, one-way and weighted, and they can overlap.
Each match says which of the document's words stand for which of the query's. A search may also
pass over a few extra words, at a cost, and you can list phrases that synonyms mustn't break up.

Add it to a project with `stet add PATH_TO_THIS_FOLDER search/synonyms`.

```stet
import search/synonyms { Rule, Thesaurus, prose_words }

fn main() {
  thesaurus = Thesaurus.new([
    Rule.two_way(["new york", "big apple", "nyc"]),
    Rule.one_way("couch", ["sofa bed"], weight: 0.6),
  ])

  graph = thesaurus.expand(prose_words("new york couch"))
  for listing in ["cheap big apple sofa bed", "big york couch"] {
    found = graph.find_best(prose_words(listing)) else {
      Console.print("{listing}: no match")
      continue
    }

    Console.print("{listing}: {found.score}")
    for part in found.parts {
      Console.print("  {part.words.join(" ")} stands for {part.original.join(" ")}")
    }
  }
}
```
```text
cheap big apple sofa bed: 0.6
  big apple stands for new york
  sofa bed stands for couch
big york couch: no match
```

[demo/main.stet](demo/main.stet) is a longer program, which also prints the graph. Build it with
`stet build demo/main.stet -o tmp/demo`, and run `tmp/demo` or `tmp/demo red settee`.

## Calls

| Call | What it does |
|-|-|
| `Rule.one_way(from, [to, …], weight)` | A search for `from` also finds each `to`. The weight is above 0 and at most 1, which is the default. |
| `Rule.two_way([phrase, …], weight)` | A search for any of the phrases also finds the others. |
| `Rule { from, to, weight }` | The same, from lists of phrases that you've tokenized yourself. |
| `Thesaurus.new(rules)` | Indexes the rules. It fails with the first one that has an empty side, an empty phrase or a bad weight. |
| `Thesaurus.new(rules, :direct)` | The same, but rules don't chain. |
| `PhraseList.new([phrase, …])` | Lists [phrases to keep whole](#listed-phrases). It fails with the first one that has fewer than two tokens. |
| `Thesaurus.new(rules, listed: list)` | Gives that list to this thesaurus's graphs, and to every search of them. The default is `nothing_listed`. |
| `thesaurus.expand(query)` | Returns the query's graph, which you can use for any number of documents. |
| `thesaurus.expand_within(query, max_edges)` | The same, but fails with `TooManyEdges` if the graph would be over [your cap](#caps). |
| `graph.find_best(document)` | Returns the best match anywhere in the document, or none. |
| `graph.find_all(document)` | Returns the best reading of every stretch that has one, by start and then end. They may overlap. |
| `graph.find_all(document, max_matches: n)` | The same, but [stops after](#caps) the first `n`. The default is `no_cap`. |
| `graph.match_whole(document)` | Returns the best reading of exactly these tokens, or none. |
| `Allowance.new(limit, weight, free, barriers)` | Says which [extra words](#extra-words) a match may have. Pass it to any of those three searches, after the document. Their default is `strict`, which allows none. |
| `words(text)`, `prose_words(text)` | [Split a text](#splitting-text) into tokens. Use the second if it has punctuation. |
| `graph.edges_from(node)`, `graph.edge_count()` | Let you read the graph, as you would to query an index of your own. |

Queries and documents are lists of tokens, which are compared exactly. So fold case and stem in the
same way for rules, queries and documents.

## Splitting text

`words` only splits at ASCII whitespace, so "sofa bed," has the token "bed,", which isn't "bed".

`prose_words` splits at all Unicode white space, such as a no-break space. Then each of the marks
`. , ; : ! ? ( ) "` at either end of a word becomes a token of its own, so `(red) sofa...` is `(`,
`red`, `)`, `sofa` and three of `.`. It has these limits:

- **Split queries, rules and listed phrases the same way as documents.** "st." becomes two tokens.
  `Rule.one_way` and `Rule.two_way` split by `words`, so their "st." never matches it. Write
  `Rule { from: [prose_words("saint")], to: [prose_words("st.")] }`.
- **Marks inside a word stay, and so does case.** "3.5" is one token, and so is "sofa,bed". Other
  marks stay even at a word's end, such as curly quotes, apostrophes, dashes and "…".
- **A mark is a token like any other.** It counts in positions, and "red couch" needs an extra word
  to find "red, couch". The barrier "." stops at an abbreviation too, but not at "!" or "?".

## How it reads a query

- **The graph** has a node at each gap between the query's words, from 0 to `query.size`. Each word
  has an edge, and so does each whole phrase that can stand for a run of words, unless that run has
  just a piece of a [listed phrase](#listed-phrases). A reading is a path from the first node to the
  last.
- **Rules chain.** Given couch → sofa and sofa → settee, couch finds settee, at the product of the
  two weights. A rule applies to a run of the query's own words or to all of a substitute, and never
  to a piece of a substitute. If several chains reach a phrase, the heaviest counts, even over a
  lighter rule for that very pair. Chains have no limit, and join any rules that share a phrase, so
  apple = fruit and apple = mac let fruit find mac. Use `:direct` if your words have several senses.
- **A match** is a run of the document's words that spells a reading of the whole query, with no
  gaps unless you allow extra words. Its `score` is the product of the weights of its parts and its
  extra words, in the document's order, and the query's own words weigh 1. Ties go to the fewest
  extra words, then the fewest substitutions, then the leftmost match, and then the longest. A tie
  that's still left may go either way.
- **Scores round,** since they're floats. 0.9 × 0.8 is just above 0.72, and so beats it. Two
  readings or chains that are equal only after rounding may rank either way round. A score that's
  too small for a float, as after 1,075 substitutions at 0.5, becomes 0, and ties with any other
  that does.
- **A part** has its `words` and their `start` and `end` in the document, the `original` words and
  their `query_start` and `query_end`, its `weight`, and the positions of the `rules` that it used.
  Positions count from 0, and ends are exclusive.

## Extra words

An allowance is chosen for each search, so one graph serves both strict and loose searches.

```stet
import search/synonyms { Allowance, Rule, Thesaurus, prose_words }

fn main() {
  graph = Thesaurus.new([Rule.two_way(["couch", "sofa"])]).expand(prose_words("red couch"))
  loose = Allowance.new(2, free: ["with"], barriers: ["without", "."])
  found = graph.find_best(prose_words("Cheap, red leather sofa."), loose) else return
  for extra in found.extras {
    Console.print("{extra.word} at {extra.position} weighs {extra.weight}")
  }
}
```
```text
leather at 3 weighs 0.8
```

- **`limit`**, from 0 to 100, is the most extra words in one match, over all of its gaps together.
- **`weight`** is what each one weighs. It's above 0 and at most 1, and is 0.8 unless given.
- **`free`** words weigh 1 as extra words, but still count toward the limit.
- **`barriers`** are never extra words. Any other word may be, even one that the query has.

Both lists are empty unless given, and are compared exactly. Their words still match as usual where
the query or a substitute has them. `Allowance.new` fails with an `InvalidAllowance`, which is
`:bad_limit(limit)`, `:bad_weight(weight)` or `:free_and_barrier(word)`.

Extra words lie only between two parts. They're never inside a substitute, before the first part or
after the last, even in `match_whole`. Each of the query's own words is a part, so given "new york"
= "big apple", "new york" can match "new to york" but not "big red apple". If "new york" is listed,
it matches neither. A match's `extras` lists them in order, each with its `word`, `position` and
`weight`.

## Listed phrases

With couch = sofa, couch finds the "sofa" in "sofa bed". List the phrase to say that it names one
thing.

```stet
import search/synonyms { PhraseList, Rule, Thesaurus, prose_words }

fn main() {
  listed = PhraseList.new([prose_words("sofa bed"), prose_words("hot dog")])
  thesaurus = Thesaurus.new([Rule.two_way(["couch", "sofa"])], listed: listed)
  for query in ["couch", "couch bed", "sofa"] {
    found = thesaurus.expand(prose_words(query)).find_best(prose_words("cheap sofa bed, red"))
    Console.print("{query}: {if found is none { "no match" } else { "match" }}")
  }
}
```
```text
couch: no match
couch bed: match
sofa: match
```

- **A match is left out if its parts hold some of a listed phrase's words, but not all.** Every
  place where those words stand in a row in the document counts, even where two overlap. A match may
  hold them all, in one part or several, or pass over them all as extra words.
- **What you typed, with nothing between, still matches,** even if it's a piece of a phrase. That's
  the only exception, so "red sofa" doesn't find "crimson sofa bed".
- **A listed phrase that you type is matched as typed, or replaced whole.** Wherever its words stand
  in a row in the query, a substitute stands for all of them or none, and no extra word lies between
  them. So "hot dog" doesn't find "hot puppy" by puppy = dog, and "sofa bed" doesn't find "sofa and
  bed". Two that overlap can only be replaced together.
- **Searches answer from the readings that remain,** with the usual scores, ties and order. So a
  lighter reading, of the same stretch or another, may become the answer.

Phrases are compared exactly, and listing one twice changes nothing. Listing makes no synonym. A
graph has no substitute for a piece of a listed phrase in the query, but the searches do all the
rest. So if you query your own index by `edges_from`, the list doesn't guard your documents or keep
extra words out. `PhraseList.new` fails with a `ShortPhrase`, which has the position of the `phrase`
in the list, and its `words`. Its text says how many tokens that has, since a token with a space in
it is still one.

## Caps

Nothing is capped unless you ask, so give a cap wherever the text comes from someone else. A cap is
any number from 0 up.

**A graph** has an edge for each of the query's words, and for every phrase that a chain reaches
from each run of them. So with no cap it can grow to the query's length times the phrases in your
rules, or more where several rules' phrases begin at one word. With 50,000 words chained by two-way
rules, a query of 100 of them has 5 million edges and takes 2.3 GB.

`expand_within(query, max_edges)` returns the very graph that `expand` would, if it has at most that
many edges, counting the query's own words. Otherwise it fails with `TooManyEdges`, which has the
`max_edges`. It counts the edges first and stops at the cap, so a refusal builds nothing.

**`find_all`** can return a match for every start in the document and every length that a reading
can have, and a limit of 100 adds 100 more lengths. Each match lists all of its parts and extra
words. So with no cap and that limit, "a a" in 10,000 "a" returns a million matches and takes 4 GB.

`find_all(document, allowance, max_matches)` returns the first that many, by start and then end, and
doesn't look for the rest. They needn't be the best, and to learn whether there are more, ask for
one more. A thesaurus with a list still has the whole document read for listed phrases first.

## Speed

`find_best` and `match_whole` make one pass over the document, and try each edge at most once at
each word for each number of extra words, from 0 to the limit. `find_all` makes a pass from each
word that could start a match, until no reading is left, so on very repetitive text it's slower by a
factor of the query's length.

In test/scale.stet, indexing 200,000 rules takes about 0.6 s, expanding a short query 4 µs, and
searching a million ordinary words 20 ms. Those rules share no phrases. With rules that do, `expand`
takes time and memory for every phrase that a chain reaches, at each word of the query. Given 50,000
random groups of three out of 100,000 words, that's 76,000 edges, 0.17 s and 30 MB a word, so use
`expand_within`.

Where one word in ten begins a reading, searching a million words takes about 60 ms with a limit of
5, and 0.7 s with a limit of 100. Repetitive text costs the most. For twenty "a" and a "z" in 10,000
"a", `find_best` takes 0.2 s with a limit of 10, and 7 s with a limit of 100.

With a list, each search first reads the whole document for listed phrases. At each word, that takes
one lookup for each size of phrase that begins with it, however many phrases there are. With 100,000
phrases of 2 to 5 words, searching a million words takes about 0.2 s. It takes 1.1 s if every word
begins phrases of every size from 2 to 20. Graphs share the list, and `expand` reads just the query
in that way.

## What's proved

These hold for all rules, lists, queries, documents and allowances. The claims are on the functions
themselves and in [proved.stet](proved.stet), and [match_specs.stet](match_specs.stet) defines a
reading.

- **What you typed matches, and wins.** No score is above 1. `match_whole` scores the query itself
  at 1. If a document contains your words in a row, `find_best` returns them at a score of 1, and
  `find_all` returns each place where they appear. Those matches use no rule and have no extra word,
  even where a substitute of weight 1 or a free word would tie. They're found even inside a listed
  phrase.
- **Nothing is invented.** Each edge, and each part of a match, is either one of the query's own
  words or a whole phrase that the rules lead to. It names those rules, and each is followed
  forward. So a one-way rule never runs backward, and halves of synonyms never mix. Under `:direct`,
  a substitute comes from just one rule.
- **Weights come from the rules.** An edge's or a part's weight is the product of the weights of the
  rules that it names, and an extra word's is the allowance's, or 1 if it's free. A match's score is
  the product of the weights of its parts and extra words. These are products of floats, from left
  to right, with their rounding.
- **A match explains itself truly.** Its parts cover the whole query in order, with no gap or
  overlap. Each of the matched words is reported exactly once, in a part or as extra, and no other
  word is. Parts and extra words are in the document's order, and quote the query and the document
  correctly.
- **Extra words keep to your allowance.** They never exceed its limit or include a barrier, and each
  lies between two parts, so none splits a substitute.
- **Synonyms never lead to a piece of a listed phrase.** If a match has a substitute or an extra
  word, then wherever a listed phrase stands in the document, its parts hold all of that phrase's
  words or none.
- **A listed phrase that you type stays whole.** A match has its very words in a row, or one
  substitute for all of them. No edge is a substitute for just a piece of it.
- **The graph has every other substitute that the rules allow, once,** at the weight of its heaviest
  chain. So its edges number the sum of the alternatives, and not their product.
- **No reading is missed, or given too low a score.** This is for any reading that your rules and
  allowance permit, and that keeps listed phrases whole in the query and the document. `find_all`
  has a match for that very stretch, `find_best` finds one somewhere, and so does `match_whole` if
  the reading is the whole document. Each scores higher than the reading, or the same with no more
  extra words.
- **Listing phrases hides nothing else.** If a match keeps them all whole, in the query and the
  document, its stretch still matches, at a score that's no lower. An empty list leaves nothing out.
- **A cap never changes a graph.** `expand_within` returns exactly what `expand` does if that's
  within the cap, and otherwise a refusal that names the cap.
- **`find_all` lists each stretch once,** by start and then end.
- **A cap on `find_all` gives the first matches,** as many as it allows. They have the stretches,
  scores and numbers of extra words that the full list begins with. Where this page says that
  `find_all` misses nothing, it means with no cap.
- **Raising the limit never loses a stretch or lowers its score** in `find_all` or `match_whole`.
  `find_best` may then choose another stretch, but never one with a lower score.
- **An empty query finds nothing** with `find_best` or `find_all`. It's the one exception to what
  they're said to find above.
- **Every call finishes,** even with circular rules, **and none panics,** apart from the
  [checks at run time](#whats-checked-at-run-time).
- **`prose_words` loses, adds and reorders nothing but white space,** and makes no empty token.
- `Rule.one_way` and `Rule.two_way` keep your phrases and your weight. The first keeps `from` and
  `to` on their own sides, and the second puts every phrase on both.
- `Thesaurus.new` accepts a list exactly when all of its rules are valid, and keeps them and the
  listed phrases as given. A refusal names the first bad rule, and a problem that it really has.
- `PhraseList.new` accepts its phrases exactly when each has at least two words, and lists just
  those. A refusal names the first that's too short.
- `Allowance.new` accepts its arguments exactly when they're valid, and keeps them as given. A
  refusal names a problem that they really have.

Where `words` and `prose_words` cut a text is only tested. A listed phrase is kept whole only where
the query or the document has exactly its tokens. The proofs don't limit time or memory, and a
program can still run out of memory.

## What's checked at run time

`edges_from` panics unless its node is from 0 to `query.size`, and a negative cap panics too. If you
build a `Match`, a `Part` or an `Extra` yourself, its score or weight has to be from 0 to 1.

## What's only tested

These ties are checked against a slow model that lists every reading
([tests/model.tests](tests/model.tests)). Unless rounding made the tie:

- Of two matches with the same score and as many extra words, the one with fewer substitutions wins.
- After that, `find_best` takes the leftmost, and then the longest.
- Of two chains with the same weight, an edge or a part names the shorter.

The model also checks the graph and every match, with and without an allowance or a list, and with
weights that multiply exactly, that round (such as 0.9 and 0.6) and that underflow. Weights and
scores have to agree to the bit.

Where two readings of a stretch tie, it's only tested that `find_all` shows the same one with a cap
as without. That neither cap pays for the rest is tested by the memory that a call asks for.

The defaults are only tested too. Unless you say otherwise, a rule weighs 1, rules chain, no phrase
is listed and a search allows no extra words. In an allowance, an extra word weighs 0.8, and no word
is free or a barrier.

`words` and `prose_words` are tested on generated texts, and on every character up to Unicode's last
space. [test/scale.stet](test/scale.stet) checks the answers for large and hostile inputs, and
prints their times.
