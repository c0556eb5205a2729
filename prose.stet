// Splits running text into words and punctuation marks.

part of synonyms

// Splits text that has punctuation. So far it does just what `words` does.
pub fn prose_words(text: Str) -> Phrase {
  claim joined(result) == without_spaces(text.chars.remaining())
  claim every token in result { not token.is_empty() }

  words(text)
}

// The tokens' bytes, one after another.
pub spec fn joined(tokens: [Text]) -> [u8] { tokens.flat_map(token => token.bytes) }

// The bytes of all the characters that aren't Unicode's white space, in order.
pub spec fn without_spaces(chars: [Char]) -> [u8] {
  chars.filter(char => not char.is_space()).flat_map(char => "{char}".bytes)
}
