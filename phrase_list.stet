// The phrases that name one thing, which a match has to keep whole.

part of synonyms

// Every graph shares the index, so expanding a query doesn't take longer as the list grows. An
// empty list has none, since a constant can't hold a Frozen, and a caller's thesaurus may be a
// constant.
pub type PhraseList { index: Frozen<PhraseIndex>? }
  claim every phrase: Phrase {
    if @has(phrase) { phrase.size >= 2 }
  }

// Whether the phrase is listed.
pub spec fn PhraseList.has(self, phrase: [Text]) -> Bool {
  @index is some(index) and not index.get(phrase).is_empty()
}

// Whether `text[start..end]` is a listed phrase. The text is a document or a query.
pub spec fn PhraseList.stands_at(self, text: [Text], start: Int, end: Int) -> Bool {
  0 <= start <= end <= text.size and @has(text[start..end])
}

// `phrase` is the position of the first one with fewer than two words, counting from 0.
pub data ShortPhrase { phrase: Size, words: Phrase }

ShortPhrase is Shown {
  fn text(self) -> Text {
    // A token may hold spaces, so quoting it doesn't show how many there are.
    count = @words.size.with_noun("token", "tokens")
    quoted = if @words is [only] { ": \"{only}\"" } else { "" }
    "listed phrase {@phrase} needs at least 2 tokens, but has {count}{quoted}"
  }
}

// Pass the result to `Thesaurus.new`, with the rules.
pub fn PhraseList.new(phrases: [Phrase]) -> PhraseList fails ShortPhrase {
  claim succeeds == every phrase in phrases { phrase.size >= 2 }
  claim if succeeds {
    every phrase: Phrase { result.has(phrase) == phrases.has(phrase) }
  }

  claim if fails ShortPhrase { phrase: first, words: short } {
    first < phrases.size
      and short == phrases[first]
      and short.size < 2
      and every phrase in phrases[..first] { phrase.size >= 2 }
  }

  if phrases.is_empty() { return nothing_listed }

  // An index only has a phrase if some id is filed under it. Which id it is never matters here.
  var index = PhraseIndex.new()
  for id, phrase in phrases {
    if phrase.size < 2 { fail ShortPhrase { phrase: id, words: phrase } }
    index.add(phrase, id)
  }

  PhraseList { index: Frozen.of(index) }
}

// Lists no phrase. It's what a thesaurus uses if it isn't given a list.
pub const nothing_listed: PhraseList = PhraseList { index: none }

// The gaps in one document or query that are between two words of a listed phrase. Gap i is before
// word i. A match takes a piece of a document's phrase just if it has a part on only one side of
// such a joint.
type Joints { is_joint: List<Bool> = [] }

fn Joints.has(self, gap: Int) -> Bool { @is_joint.get(gap) == true }

fn Joints.is_empty(self) -> Bool { @is_joint.is_empty() }

fn PhraseList.find_joints(self, text: [Text]) -> Joints {
  claim result.are_for(self, text)

  index = @index else return Joints {}
  var is_joint = List<Bool>()
  for start in 0..text.size {
    // The list ends with the last joint so far, so all that it has from here on are joints.
    invariant every gap in start..is_joint.size { is_joint[gap] }
    invariant @marks_only_joints(text, is_joint)
    invariant every from in 0..start { @marks_all_from(text, is_joint, from) }

    sizes = index.prefix_sizes(text[start..])
    for i, size in sizes {
      invariant every done in sizes[..i] { start + done <= is_joint.size }

      prove @stands_at(text, start, start + size)

      // If an earlier phrase reaches past `start`, its gaps are marked already.
      is_joint.grow_to(start + 1, false)
      is_joint.grow_to(start + size, true)
    }

    prove every end: Int {
      if @stands_at(text, start, end) { end <= is_joint.size }
    } by {
      prove sizes.has(end - start)
    }
  }

  Joints { is_joint }
}
