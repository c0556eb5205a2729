import synonyms { Phrase, PhraseList, ShortPhrase, words }

test "a phrase of fewer than two words is refused, and the first one is named" {
  expect PhraseList.new([words("hot dog"), words("sofa")]) fails ShortPhrase {
    phrase: 1,
    words: ["sofa"],
  }

  expect PhraseList.new([words("hot dog"), words("")]) fails ShortPhrase { phrase: 1, words: [] }
  expect PhraseList.new([words("dog"), words("")]) fails ShortPhrase { phrase: 0, .. }
}

test "a token with a space in it is one word" {
  expect PhraseList.new([["hot dog"]]) fails ShortPhrase { phrase: 0, .. }
}

test "a list may be empty, or have a phrase twice" {
  _ = PhraseList.new([])
  _ = PhraseList.new([words("hot dog"), words("hot dog")])
}

fn refusal_of(phrases: [Phrase]) -> Text {
  _ = PhraseList.new(phrases) catch refusal { return "{refusal}" }
  panic("the list was accepted")
}

test "a refusal gives the phrase's position, and counts its tokens whatever they hold" (
  any_token: Text,
  any_position: u8,
) {
  token: Text = each("sofa", "sofa bed", any_token)
  position = each(1, any_position)
  earlier = List.filled_by(position, _ => words("hot dog"))
  expect refusal_of(earlier + [[token]])
    == "listed phrase {position} needs at least 2 tokens, but has 1 token: \"{token}\""
  expect refusal_of(earlier + [[]])
    == "listed phrase {position} needs at least 2 tokens, but has 0 tokens"
}
