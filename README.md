# synonyms

This Stet package lets a search for "couch" find "sofa bed", but only if your rules say so. It
expands a query into a graph of equivalent phrasings, and matches documents against that graph.
Synonyms can be whole phrases, one-way and weighted, and they can overlap. Each match has a score,
and says which of the document's words stand for which of the query's.

## A first search

Add the package to your project with `stet add PATH_TO_THIS_FOLDER search/synonyms`. Build a
thesaurus once, expand each query once, and then search any number of documents.

```stet
import search/synonyms { Rule, Thesaurus, prose_words }

fn main() {
  thesaurus = Thesaurus.new([
    Rule.two_way(["new york", "big apple", "nyc"]),
    Rule.one_way("couch", ["sofa bed"], weight: 0.6),
  ])

  graph = thesaurus.expand(prose_words("new york couch"))
  for listing in ["cheap big apple sofa bed", "big york couch"] {
    found = graph.find_best(prose_words(listing)) else {
      Console.print("{listing}: no match")
      continue
    }

    Console.print("{listing}: {found.score}")
    for part in found.parts {
      Console.print("  {part.words.join(" ")} stands for {part.original.join(" ")}")
    }
  }
}
```

Save that as main.stet, and `stet run main.stet` prints this:

```text
cheap big apple sofa bed: 0.6
  big apple stands for new york
  sofa bed stands for couch
big york couch: no match
```

A match is made of *parts*, and each is one of the query's own words or a whole *substitute*. You
can also let a search pass over a few [extra words](#extra-words), and [list
phrases](#listed-phrases) that synonyms mustn't break up. If the text comes from someone else, give
a [cap](#caps).

[demo/main.stet](demo/main.stet) is a longer program, which also prints the graph. Build it with
`stet build demo/main.stet -o tmp/demo`, and run `tmp/demo` or `tmp/demo red settee`.

## What's proved

These hold for all rules, lists, queries and documents, and any allowance of extra words.
[proofs/README.md](proofs/README.md) says where to find the claims.

- **What you typed matches, and wins.** No score is above 1. Your own words in a row are found as
  typed, at 1, even inside a listed phrase, and even where a substitute or a free word would tie.
- **Nothing is invented.** Each substitute is a whole phrase that the rules it names lead to. So a
  one-way rule never runs backward, and halves of synonyms never mix.
- **Weights come from the rules.** A part weighs the product of its rules' weights, or 1 if it's
  your own word. A match scores the product of its parts' and extra words' weights, in order.
- **A match explains itself truly.** Its parts cover the query in order, with no gap or overlap.
  Each matched word, and no other, is quoted once and in order, in a part or as extra.
- **Extra words keep to your allowance,** in their number, their weights and its barriers. Each lies
  between two parts, so none splits a substitute or is at either end of a match.
- **Synonyms never find a piece of a listed phrase.** Wherever one stands in the document, a match
  with a substitute or an extra word has all of its words in parts, or none.
- **A listed phrase that you type stays whole.** A match has its very words in a row, or one
  substitute for them all. The graph has no substitute for just a piece of it.
- **The graph has every other substitute once,** at the best weight that the rules give it. So it
  grows with the sum of the alternatives, and not with their product.
- **No match is missed or scored too low.** For any match that's permitted above, `find_all` has one
  for that stretch, `find_best` has one somewhere, and so does `match_whole` if it's the whole
  document. Each scores higher, or the same with no more extra words.
- **Raising the limit on extra words never loses a stretch or lowers its score,** though `find_best`
  may then choose another that scores as well or better.
- **Listing phrases hides nothing else.** If a match keeps them all whole, its stretch still
  matches, at a score that's no lower. An empty list leaves nothing out.
- **`find_all` lists each stretch once,** by start and then end.
- **Caps change no answer.** `expand_within` gives exactly what `expand` does if that's within the
  cap, and refuses otherwise. A capped `find_all` gives as many of the first matches as it may, with
  the same stretches, scores and numbers of extra words. The promises above that `find_all` finds a
  match are for a call with no cap.
- **An empty query finds nothing** with `find_best` or `find_all`, despite those promises.
- **Rules, lists and allowances are kept as you gave them,** and are accepted exactly when they're
  valid. A refusal names a real fault, in the first rule or phrase that has one.
- **`prose_words` loses, adds and reorders nothing but white space,** and makes no empty token.
- **Every call finishes,** even with circular rules, **and none panics,** except for three mistakes
  that are checked at run time. Those are a negative cap, a node for `edges_from` that isn't from 0
  to `query.size`, and a `Match`, `Part` or `Extra` of your own whose score or weight isn't from 0
  to 1.

## What's only tested

- **The remaining ties** are tested against [a slow model](tests/model.tests) that lists every
  reading. Of two matches with the same score and as many extra words, the one with fewer
  substitutions wins, and then `find_best` takes the leftmost, and then the longest. Of two equally
  heavy chains of rules, the shorter is named. The model checks graphs and matches to the bit, even
  with weights that round or underflow.
- **A tie that's still left** may go either way, but it's tested that a cap doesn't change which.
- **Where `words` and `prose_words` cut** is tested on generated texts, and on every character up to
  Unicode's last space.
- **The defaults** that this page gives are only tested.
- **Time and memory** have no proved limit, so a program can still run out of memory. Tests measure
  that a capped call doesn't allocate for the rest, and [test/scale.stet](test/scale.stet) checks
  and times large and hostile inputs.

## Calls

| Call | What it does |
|-|-|
| `Rule.one_way(from, [to, …], weight)` | A search for `from` also finds each `to`. The weight is above 0 and at most 1, which is the default. |
| `Rule.two_way([phrase, …], weight)` | A search for any of the phrases also finds the others. A rule of just one phrase is accepted, and does nothing. |
| `Rule { from, to, weight }` | This makes a rule from lists of phrases that you've tokenized yourself. |
| `Thesaurus.new(rules, chaining, listed)` | It indexes the rules, and fails if one has an empty side, an empty phrase or a bad weight. The defaults are `:chained` and `nothing_listed`. |
| `PhraseList.new([phrase, …])` | It makes the list to pass as `listed`. |
| `Allowance.new(limit, weight, free, barriers)` | It says which extra words a search may pass over. |
| `thesaurus.expand(query)` | It returns the query's graph. |
| `thesaurus.expand_within(query, max_edges)` | It does the same, up to a cap. |
| `graph.find_best(document, allowance)` | It returns the best match anywhere in the document, or none. In all three searches the allowance defaults to `strict`, which allows no extra words. |
| `graph.find_all(document, allowance, max_matches)` | It returns the best match for every stretch that has one. They may overlap. The cap defaults to `no_cap`. |
| `graph.match_whole(document, allowance)` | It returns the best match for exactly these tokens, or none. |
| `words(text)`, `prose_words(text)` | They split a text into tokens. Use the second if it has punctuation. |
| `graph.edges_from(node)`, `graph.edge_count()` | They let you read the graph, as you would to query an index of your own. |

A `Match` has its `start`, `end`, `score`, `parts` and `extras`. A `Part` has its `words` with their
`start` and `end` in the document, the `original` words with their `query_start` and `query_end`,
its `weight`, and the positions of the `rules` that it used. An `Extra` has its `word`, `position`
and `weight`. Positions count from 0, and ends are exclusive.

## The fine print

### Tokens

Tokens are compared exactly. So split, fold case and stem in the same way for rules, listed phrases,
queries and documents. A token, free word or barrier with a space in it matches only such a token,
and never two tokens in a row.

`words` only splits at ASCII whitespace, so "sofa bed," has the token "bed,", which isn't "bed".
`prose_words` splits at all Unicode white space, and makes a token of each of the marks
`. , ; : ! ? ( ) "` at either end of a word. It has these limits:

- Case stays, and so do marks inside a word, as in "3.5" and "sofa,bed". Other marks stay even at a
  word's end, such as curly quotes, apostrophes, dashes and "…".
- A mark is a token like any other. It counts in positions, and "red couch" needs an extra word to
  find "red, couch". The barrier "." stops at an abbreviation too, but not at "!" or "?".
- `Rule.one_way` and `Rule.two_way` split by `words`, so their "st." never matches the two tokens
  that prose makes of it. Write `Rule { from: [prose_words("saint")], to: [prose_words("st.")] }`.

### Graphs, chains and scores

A graph has a node at each gap between the query's words, from 0 to `query.size`. Each word and each
substitute has an edge, and a *reading* is a path from the first node to the last.

Rules chain, so given couch → sofa and sofa → settee, couch finds settee. A rule applies to a run of
the query's own words or to all of a substitute, and never to a piece of one. The heaviest chain
counts, even over a lighter rule for that very pair. Chains have no limit, and join any rules that
share a phrase, so apple = fruit and apple = mac let fruit find mac. If your words have several
senses, use `Thesaurus.new(rules, :direct)`. Then each substitute is proved to come from one rule.

Weights are floats that are multiplied from left to right, so they round. 0.9 × 0.8 is just above
0.72, and so beats it. Readings or chains that are equal only after rounding may rank either way
round. A score that's too small for a float, as after 1,075 substitutions at 0.5, becomes 0, and
ties with any other that does.

### Extra words

You choose an allowance for each search, so one graph serves both strict and loose searches. With
couch = sofa and `Allowance.new(2, free: ["with"], barriers: ["without", "."])`, "red couch" finds
"red leather sofa" at 0.8.

- The `limit`, from 0 to 100, is the most extra words in one match, over all of its gaps together.
- The `weight` is what each one weighs. It's above 0 and at most 1, and is 0.8 unless given.
- The `free` words weigh 1 as extra words, but still count toward the limit.
- The `barriers` are never extra words. Any other word may be, even one that the query has.

Both lists are empty unless given, and their words still match where the query or a substitute has
them. `Allowance.new` fails with an `InvalidAllowance`, which is `:bad_limit(limit)`,
`:bad_weight(weight)` or `:free_and_barrier(word)`.

Each of the query's own words is a separate part. So given "new york" = "big apple", "new york" can
match "new to york" unless it's listed, but never "big red apple".

### Listed phrases

With couch = sofa, couch finds the "sofa" in "sofa bed". To say that the phrase names one thing,
write `Thesaurus.new(rules, listed: PhraseList.new([prose_words("sofa bed")]))`. Then "couch"
doesn't find "sofa bed", though "couch bed" and "sofa" do.

- Every place where a phrase's exact tokens stand in a row counts, even where two overlap. In the
  query, two that overlap can only be replaced together.
- A match may hold a phrase in one part or several, or pass over all of it as extra words.
- Only the whole query, as typed and with nothing between, may match a piece of a phrase. So "red
  sofa" doesn't find "crimson sofa bed".
- Searches answer from the readings that remain, so a lighter one, of the same stretch or another,
  may become the answer.
- Listing makes no synonym, and listing a phrase twice changes nothing.
- If you query your own index by `edges_from`, the list doesn't guard your documents or keep extra
  words out, since the searches do that.
- A thesaurus with listed phrases can't be a constant, though one without them can.

A listed phrase needs at least two tokens. `PhraseList.new` fails with a `ShortPhrase`, which has
the position of the `phrase` and its `words`, and whose text says how many tokens that has.

### Caps

Nothing is capped unless you ask. A cap is any number from 0 up. Neither cap limits how long
`find_best` or `match_whole` takes on a long document.

A graph can grow to the query's length times the phrases in your rules, or more where several rules'
phrases begin at one word. With 50,000 words chained by two-way rules, a query of 100 of them has 5
million edges and takes 2.3 GB. With 50,000 random groups of three out of 100,000 words, each word
of a query takes 76,000 edges, 0.17 s and 30 MB. So `expand_within` counts the edges first,
including the query's own words. Once it's past the cap it fails with `TooManyEdges`, which has the
`max_edges`, and builds nothing.

`find_all` can return a match for every start and every length that a reading can have, and a limit
of 100 adds 100 more lengths. With that limit, "a a" in 10,000 "a" returns a million matches and
takes 4 GB. Given `max_matches`, it stops at that many. They needn't be the best, and to learn
whether there are more, ask for one more.

### Speed

`find_best` and `match_whole` make one pass over the document, and try each edge at most once at
each word for each number of extra words. `find_all` makes a pass from each word that could start a
match, so on very repetitive text it's slower by a factor of the query's length.

With a list, `expand` first reads the query for listed phrases, and each search reads the whole
document, even with a cap. At each word, that takes one lookup for each size of phrase that begins
with it, however many phrases there are. Graphs share the list.

| The job | Its time |
|-|-|
| Indexing 200,000 rules that share no phrases | 0.6 s |
| Expanding a short query by those rules | 4 µs |
| Searching a million ordinary words | 20 ms |
| The same, where one word in ten begins a reading, with a limit of 5 or of 100 | 60 ms or 0.7 s |
| Searching a million words with 100,000 listed phrases of 2 to 5 words | 0.2 s |
| The same, if every word begins phrases of every size from 2 to 20 | 1.1 s |
| `find_best` for twenty "a" and a "z" in 10,000 "a", with a limit of 10 or of 100 | 0.2 s or 7 s |
