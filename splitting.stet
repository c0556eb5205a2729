// The two ways to split a text into tokens.

part of synonyms

// Splits text at ASCII whitespace, for callers that have no tokenizer of their own. For text with
// punctuation, use `prose_words`.
pub fn words(text: Str) -> Phrase { text.words().map(word => copy word) }

const punctuation = ascii_set(`.,;:!?()"`)

// Splits text at Unicode's white space. Each of the marks . , ; : ! ? ( ) " at either end of a word
// becomes a token of its own. Marks inside a word stay, and so does case.
pub fn prose_words(text: Str) -> Phrase {
  claim joined(result) == without_spaces(text.chars.remaining())
  claim every token in result { not token.is_empty() }

  var tokens = List<Text>(), word = ""
  for char in text.chars {
    invariant joined(tokens) + word.bytes + without_spaces(_rest.chars.remaining())
      == without_spaces(text.chars.remaining())

    if char.is_space() {
      push_word(edit tokens, word)
      word.clear()
    } else {
      word.push_char(char)
    }
  }

  push_word(edit tokens, word)
  tokens
}

// Adds the marks that begin the word, then what's between, if anything, and then those that end it.
fn push_word(edit tokens: List<Text>, word: Str) {
  claim joined(tokens) == joined(old tokens) + word.bytes
  claim (old tokens).has("") or not tokens.has("")

  rest = word.trim_start_chars(punctuation)
  middle = rest.trim_end_chars(punctuation)
  push_marks(edit tokens, word[..word.size - rest.size])
  if not middle.is_empty() { tokens.push(middle) }
  push_marks(edit tokens, rest[middle.size..])
}

fn push_marks(edit tokens: List<Text>, marks: Str) {
  claim joined(tokens) == joined(old tokens) + marks.bytes
  claim (old tokens).has("") or not tokens.has("")

  for mark in marks.chars {
    invariant joined(tokens) + _rest.bytes == joined(old tokens) + marks.bytes

    tokens.push("{mark}")
  }
}

// The tokens' bytes, one after another.
pub spec fn joined(tokens: [Text]) -> [u8] { tokens.flat_map(token => token.bytes) }

// The bytes of all the characters that aren't Unicode's white space, in order.
pub spec fn without_spaces(chars: [Char]) -> [u8] {
  chars.filter(char => not char.is_space()).flat_map(char => "{char}".bytes)
}
