// Splits running text into words and punctuation marks.

part of synonyms

// Splits text that has punctuation. So far it does just what `words` does.
pub fn prose_words(text: Str) -> Phrase { words(text) }
