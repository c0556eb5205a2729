// Finds which of many phrases begin at a position in a sequence of words.

pub type PhraseIndex {
  ids: Map<List<Text>, List<Size>> = Map(),

  // The sizes of the phrases that begin with each word. Most words begin none, and cost one lookup.
  sizes: Map<Text, List<Size>> = Map(),
}
  claim every phrase, _ in @ids {
    phrase.size > 0 and @sizes.get(phrase[0]) is some(sizes) and sizes.has(phrase.size)
  }
  claim every _, sizes in @sizes { has_no_repeats(sizes) }
  claim every _, ids in @ids { ids.size > 0 }
  claim every word, sizes in @sizes {
    if sizes.has(1) { @ids.has([word]) }
  }

pub spec fn has_no_repeats(sizes: [Size]) -> Bool {
  every i in 0..sizes.size {
    every j in 0..i { sizes[j] != sizes[i] }
  }
}

pub fn PhraseIndex.new() -> PhraseIndex {
  claim every phrase: List<Text> { result.get(phrase).is_empty() }

  PhraseIndex {}
}

// Files an id under a phrase, which may have others too.
pub fn PhraseIndex.add(edit self, phrase: [Text], id: Size) {
  require not phrase.is_empty()

  claim @get(phrase) == (old self).get(phrase) + [id]
  claim every other: List<Text> { other == phrase or @get(other) == (old self).get(other) }

  @ids.get_or_insert(phrase, []).push(id)
  @sizes.get_or_insert(phrase[0], []).push_unique(phrase.size)
}

// Returns the ids that are filed under exactly this phrase, in the order they were added.
pub fn PhraseIndex.get(self, phrase: [Text]) -> [Size] {
  if @ids.get(phrase) is some(ids) { ids } else { [] }
}

pub fn PhraseIndex.has_first_word(self, word: Str) -> Bool {
  claim result or every phrase: List<Text> { @get(phrase).is_empty() or phrase[0] != word }

  @sizes.has(word)
}

// Returns the size of each filed phrase that `words` starts with.
pub fn PhraseIndex.prefix_sizes(self, words: [Text]) -> List<Size> {
  claim every size in result {
    1 <= size <= words.size and not @get(words[..size]).is_empty()
  }

  claim has_no_repeats(result)
  claim every size in 0..=words.size { result.has(size) or @get(words[..size]).is_empty() }

  first = words.first() else return []
  sizes = @sizes.get(first) else return []

  // A phrase of one word has been found already, and needs no second lookup.
  sizes.filter(size => size == 1 or (size <= words.size and @ids.has(words[..size])))
}
