import synonyms { Phrase, PhraseList, ShortPhrase, words }

test "a phrase of fewer than two words is refused, and the first one is named" {
  expect PhraseList.new([words("hot dog"), words("sofa")]) fails ShortPhrase {
    phrase: 1,
    words: ["sofa"],
  }

  expect PhraseList.new([words("hot dog"), words("")]) fails ShortPhrase { phrase: 1, words: [] }
  expect PhraseList.new([words("dog"), words("")]) fails ShortPhrase { phrase: 0, .. }
}

test "a token with a space in it is one word" {
  expect PhraseList.new([["hot dog"]]) fails ShortPhrase { phrase: 0, .. }
}

test "a list may be empty, or have a phrase twice" {
  _ = PhraseList.new([])
  _ = PhraseList.new([words("hot dog"), words("hot dog")])
}

test "a refusal says which phrase is too short" {
  expect "{ShortPhrase { phrase: 1, words: ["sofa"] }}"
    == "listed phrase 1 needs at least 2 tokens, but has 1 token: \"sofa\""
}

fn refusal_of(phrases: [Phrase]) -> Text {
  _ = PhraseList.new(phrases) catch refusal { return "{refusal}" }
  panic("the list was accepted")
}

test "a refusal says how many tokens the phrase has" {
  expect refusal_of([words("hot dog"), ["sofa bed"]])
    == "listed phrase 1 needs at least 2 tokens, but has 1 token: \"sofa bed\""
  expect refusal_of([words("hot dog"), []])
    == "listed phrase 1 needs at least 2 tokens, but has 0 tokens"
}

test "whatever a token holds, a refusal counts it as one" (token: Text, position: u8) {
  phrases = List.filled_by(position, _ => words("hot dog")) + [[token]]
  expect refusal_of(phrases).starts_with("listed phrase {position} ")
  expect refusal_of(phrases).contains("has 1 token")
}
