import synonyms { Rule, Thesaurus }

test "a one-way rule has different sides, and a two-way rule has the same" {
  expect Rule.one_way("couch", ["sofa bed", "divan"], weight: 0.5)
    == Rule { from: [["couch"]], to: [["sofa", "bed"], ["divan"]], weight: 0.5 }
  expect Rule.two_way(["ny", "new york"])
    == Rule { from: [["ny"], ["new", "york"]], to: [["ny"], ["new", "york"]], weight: 1.0 }
}

test "a rule needs a phrase on each side, and a word in each phrase" {
  expect Rule.one_way("couch", []).problem() == :no_phrases
  expect Rule { from: [], to: [["sofa"]] }.problem() == :no_phrases
  expect Rule.one_way("", ["sofa"]).problem() == :empty_phrase
  expect Rule.one_way("couch", ["sofa", " "]).problem() == :empty_phrase
}

test "a weight above 0 and at most 1 is accepted" {
  expect Rule.two_way(["couch", "sofa"], each(1.0, 0.5, 1e-300)).problem() is none
}

test "any other weight is refused" {
  weight = each(0.0, -0.5, 1.0 + F64.epsilon(), F64.infinity(), 0.0 / 0.0)
  expect Rule.two_way(["couch", "sofa"], weight).problem() == :weight_out_of_range
}

fn refusal_of_rule(rule: Rule) -> Text {
  _ = Thesaurus.new([rule]) catch refusal { return "{refusal}" }
  panic("the rule was accepted")
}

test "several faults are refused for an empty side, then an empty phrase, and then the weight" {
  expect refusal_of_rule(Rule.one_way("", [], 2.0))
    == "synonym rule 0 is invalid: each side needs at least one phrase"
  expect refusal_of_rule(Rule.one_way("", ["sofa"], 2.0))
    == "synonym rule 0 is invalid: each phrase needs at least one word"
  expect refusal_of_rule(Rule.one_way("couch", ["sofa"], 2.0))
    == "synonym rule 0 is invalid: the weight has to be above 0 and at most 1"
}
