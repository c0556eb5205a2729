// What the other files of tests share. Texts are split by `words`.

import synonyms { Allowance, Graph, Match, PhraseList, Rule, Thesaurus, strict, words }

// A shop that has rules both for the phrases that it lists and for their words.
pub const shop_rules: List<Rule> = [
  Rule.two_way(["couch", "sofa"]),
  Rule.two_way(["puppy", "dog"]),
  Rule.one_way("hot dog", ["frankfurter"], 0.75),
  Rule.one_way("sofa bed", ["futon"], 0.75),
]

pub const shop_phrases: List<Text> = ["sofa bed", "hot dog", "bed frame"]

pub fn thesaurus_of(rules: [Rule], listed: [Text] = []) -> Thesaurus {
  Thesaurus.new(rules, listed: PhraseList.new(listed.map(phrase => words(phrase))))
}

pub fn graph_of(query: Str, rules: [Rule] = [], listed: [Text] = []) -> Graph {
  thesaurus_of(rules, listed).expand(words(query))
}

// Each extra word weighs 0.5, so that scores are exact.
pub fn up_to(limit: Int) -> Allowance { Allowance.new(limit, weight: 0.5) }

// A match's start, end and score.
pub type Outline = (Int, Int, F64)

pub fn outline(found: Match) -> Outline { (found.start, found.end, found.score) }

pub fn best(graph: Graph, document: Str, allowance: Allowance = strict) -> Outline? {
  graph.find_best(words(document), allowance).map(outline)
}

pub fn extra_positions(found: Match) -> List<Int> { found.extras.map(extra => Int(extra.position)) }
