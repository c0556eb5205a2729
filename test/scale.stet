// Runs large and hostile inputs through the package, checks the answers and prints the times.
import random
import synonyms { Allowance, Cap, Phrase, PhraseList, Rule, Thesaurus, prose_words, words }

fn timed(label: Str, holds: fn() -> Bool) {
  start = Clock.monotonic()
  if not holds() { panic("wrong answer: {label}") }
  Console.print("{(Clock.monotonic() - start).ms()} ms: {label}")
}

fn thesaurus_of(take rules: List<Rule>, phrases: [Phrase] = []) -> Thesaurus {
  Thesaurus.new(rules, listed: PhraseList.new(phrases)) catch _ { panic("these are all valid") }
}

fn up_to(limit: Int) -> Allowance {
  Allowance.new(limit) catch _ { panic("this limit is valid") }
}

fn repeated(word: Str, times: Size) -> Phrase { List.filled_by(times, _ => copy word) }

fn ordinary_use() {
  var thesaurus = thesaurus_of([])
  timed("index 200,000 rules", () => {
    thesaurus = thesaurus_of(List.filled_by(200_000, n => {
      Rule.two_way(["w{n}", "x{n}", "the y{n} z{n}"], 0.5)
    }))

    thesaurus.rules.size == 200_000
  })

  timed("expand 100,000 queries of 4 words", () => {
    var edges = 0
    for n in 0..100_000 {
      edges += thesaurus.expand(words("w{n} the y{n} z{n}")).edge_count()
    }

    edges == 800_000
  })

  // One word in ten can begin a reading, but only the last four words finish one.
  var rng = random.new(1)
  document = List.filled_by(1_000_000, _ => {
    if rng.below(10) == 0 { copy "the" } else { "w{10 + rng.below(100_000)}" }
  }) + words("the y1 z1 x2")

  graph = thesaurus.expand(words("w1 w2"))
  timed("find_best in 1,000,000 words", () => graph.find_best(document)?.start == 1_000_000)
  timed("find_all in 1,000,000 words", () => graph.find_all(document).size == 1)

  // Here one word in ten does begin a reading, which then passes over as many words as it may.
  loose = thesaurus.expand(words("the z1 w2"))
  for limit in [5, 100] {
    timed("find_best in 1,000,000 words, with a limit of {limit}", () => {
      found = loose.find_best(document, up_to(limit)) else return false
      found.start == 1_000_000 and found.extras.map(extra => extra.word) == ["y1"]
    })
  }

  timed("find_all in 1,000,000 words, with a limit of 5", () => {
    starts = [999_996, 999_997, 999_998, 999_999, 1_000_000].filter(at => document[at] == "the")
    loose.find_all(document, up_to(5)).map(found => Int(found.start)) == starts
  })
}

fn tangled_rules() {
  timed("a circle of 200,000 rules", () => {
    rules = List.filled_by(200_000, n => Rule.one_way("w{n}", ["w{(n + 1) % 200_000}"]))
    found = thesaurus_of(rules).expand(["w0"]).match_whole(["w199999"]) else return false
    found.parts[0].rules.size == 199_999
  })

  timed("one group of 200,000 phrases that begin alike", () => {
    group = List.filled_by(200_000, n => words("the w{n}"))
    graph = thesaurus_of([Rule { from: group, to: group }]).expand(words("the w0"))
    graph.find_best(repeated("the", 200_000) + words("w7"))?.start == 199_999
  })
}

fn is_refused(thesaurus: Thesaurus, query: [Text], max_edges: Cap) -> Bool {
  _ = thesaurus.expand_within(query, max_edges) catch refusal {
    return refusal.max_edges == max_edges
  }

  false
}

fn capped_graphs() {
  chain = thesaurus_of(List.filled_by(49_999, n => Rule.two_way(["w{n}", "w{n + 1}"])))
  paragraph = List.filled_by(100, n => "w{n}")
  timed("refuse 5,000,000 edges at a cap of 10,000", () => is_refused(chain, paragraph, 10_000))
  timed("expand 100,000 edges at a cap of as many", () => {
    graph = chain.expand_within(paragraph[..2], 100_000) catch _ { return false }
    graph.edge_count() == 100_000
  })

  hub = thesaurus_of(List.filled_by(200_000, n => Rule.one_way("any", ["w{n}"])))
  timed("refuse a word with 200,000 rules at a cap of 100, 1,000 times", () => {
    List.filled(1_000, 100).all(cap => is_refused(hub, ["any"], cap))
  })
}

fn repetitive_text() {
  thesaurus = thesaurus_of([Rule.one_way("a", ["b"]), Rule.one_way("ha", ["ha ha"])])
  timed("a query of 200,000 words", () => {
    graph = thesaurus.expand(repeated("a", 200_000))
    graph.match_whole(repeated("b", 200_000))?.parts.size == 200_000
  })

  // Every word starts a reading, and each reading gets to the query's last word.
  graph = thesaurus.expand(repeated("ha", 20) + words("end"))
  document = repeated("ha", 100_000) + words("end")
  timed("find_best in 100,000 near misses", () => graph.find_best(document)?.start == 99_980)
  timed("find_all in 100,000 near misses", () => graph.find_all(document).size == 21)
}

// Any of the a's could be the query's, and any could be extra.
fn many_ways_to_choose() {
  graph = thesaurus_of([]).expand(repeated("a", 20) + words("z"))
  document = repeated("a", 10_000) + words("z")
  for limit in [10, 100] {
    timed("find_best in 10,000 a's, with a limit of {limit}", () => {
      graph.find_best(document, up_to(limit))?.start == 9_980
    })
  }

  timed("find_all in 10,000 a's, with a limit of 10", () => {
    graph.find_all(document, up_to(10)).size == 11
  })

  timed("the first 1,000 of 1,000,000 matches", () => {
    page = thesaurus_of([]).expand(words("a a")).find_all(document[..10_000], up_to(100), 1_000)
    page.size == 1_000 and page[999].start == 9 and page[999].end == 101
  })

  timed("match_whole for a query of 20,000 a's, with 100 extra", () => {
    long = thesaurus_of([]).expand(repeated("a", 20_000))
    long.match_whole(repeated("a", 20_100), up_to(100))?.extras.size == 100
  })
}

fn long_list() {
  // The lower numbers are the commoner words, so nearly every word begins a listed phrase, and the
  // common ones begin phrases of every size.
  var rng = random.new(2)
  phrases = List.filled_by(100_000, _ => common_words(edit rng, 2 + rng.below(4)))
  rules: List<Rule> = [Rule.two_way(["couch", "sofa"]), Rule.one_way("couch", ["settee"], 0.5)]
  var thesaurus = thesaurus_of([])
  timed("index 100,000 listed phrases", () => {
    thesaurus = thesaurus_of(rules, phrases + [words("sofa bed")])
    thesaurus.rules.size == 2
  })

  timed("expand and search 100,000 times with that list", () => {
    var hits = 0
    for _ in 0..100_000 {
      hits += thesaurus.expand(words("couch")).find_all(words("sofa bed or sofa")).size
    }

    hits == 100_000
  })

  // Every hundredth word begins a false hit.
  var document = List<Text>()
  for _ in 0..10_000 {
    document.append(common_words(edit rng, 98) + words("sofa bed"))
  }

  document.append(words("settee cover"))

  graph = thesaurus.expand(words("couch"))
  timed("find_best in 1,000,000 words with that list", () => {
    graph.find_best(document)?.start == 1_000_000
  })

  loose = thesaurus.expand(words("couch cover"))
  timed("find_all in 1,000,000 words with that list, and a limit of 5", () => {
    loose.find_all(document, up_to(5)).map(found => Int(found.start)) == [1_000_000]
  })
}

fn common_words(edit rng: random.Rng, count: Size) -> Phrase {
  List.filled_by(count, _ => "w{rng.below(1 + rng.below(1 + rng.below(50_000)))}")
}

// Each phrase overlaps the next, so a match would have to hold all of them or none.
fn overlapping_phrases() {
  thesaurus = thesaurus_of([Rule.one_way("a", ["b"])], [words("b b"), words("b b b")])
  timed("find_best in 1,000,000 words of overlapping phrases, with a limit of 100", () => {
    document = repeated("b", 1_000_000) + words("or b b")
    thesaurus.expand(words("a a")).find_best(document, up_to(100))?.start == 1_000_001
  })

  timed("match_whole for 200,000 words of overlapping phrases", () => {
    graph = thesaurus.expand(repeated("a", 200_000))
    graph.match_whole(repeated("b", 200_000), up_to(100))?.parts.size == 200_000
  })
}

fn long_prose() {
  text = `A (red) sofa, "3.5 ft" wide... `.repeat(200_000)
  timed("split 1,200,000 words of prose", () => prose_words(text).size == 2_800_000)
  timed("split one word with 1,000,000 marks at each end and inside", () => {
    dots = ".".repeat(1_000_000)
    prose_words("{dots}a{dots}a{dots}").size == 2_000_001
  })
}

fn main() {
  ordinary_use()
  tangled_rules()
  capped_graphs()
  repetitive_text()
  many_ways_to_choose()
  long_list()
  overlapping_phrases()
  long_prose()
}
