import synonyms { Allowance, PhraseList, Rule, Thesaurus, prose_words, strict, words }

fn best(
  query: Str,
  document: Str,
  allowance: Allowance = strict,
  rules: [Rule] = [Rule.two_way(["couch", "sofa"])],
) -> (Int, Int, F64)? {
  thesaurus = Thesaurus.new(rules, listed: PhraseList.new([words("sofa bed")]))
  found = try thesaurus.expand(prose_words(query)).find_best(prose_words(document), allowance)
  (found.start, found.end, found.score)
}

test "each mark at either end of a word is a token, and those inside it stay" {
  expect prose_words(`(red) sofa, 3.5 ft... "u.s."`)
    == ["(", "red", ")", "sofa", ",", "3.5", "ft", ".", ".", ".", `"`, "u.s", ".", `"`]
  expect prose_words("?!") == ["?", "!"]
  expect prose_words("Sofa,Bed: “new”") == ["Sofa,Bed", ":", "“new”"]
}

test "prose is split at a no-break space, and an empty text has no token" {
  expect prose_words("red\u{a0}sofa") == ["red", "sofa"]
  expect prose_words(each("", " \u{a0}\n")).is_empty()
}

test "words still leaves punctuation on, and so do rules" {
  expect words("sofa bed,") == ["sofa", "bed,"]
  expect Rule.one_way("st.", ["saint"]).from == [["st."]]
}

test "punctuation neither hides a listed phrase nor a match" {
  expect best("couch", "cheap sofa bed, red") is none
  expect best("couch", "red sofa.") == (1, 2, 1.0)
  expect best("couch", "red\u{a0}sofa") == (1, 2, 1.0)
}

test "a full stop can be a barrier" {
  loose = Allowance.new(5, weight: 0.5, barriers: ["."])
  expect best("red couch", "red chair. Blue sofa", loose) is none
  expect best("red couch", "red leather sofa.", loose) == (0, 3, 0.5)
}

test "a rule with a mark has to be split as prose too" {
  expect best("saint", "st. louis", rules: [Rule.one_way("saint", ["st."])]) is none
  split = Rule { from: [prose_words("saint")], to: [prose_words("st.")] }
  expect best("saint", "st. louis", rules: [split]) == (0, 2, 1.0)
}
