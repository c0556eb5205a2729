fn split(text: Str) -> List<Text> { text.words().map(word => copy word) }

fn index_of(phrases: [Str]) -> PhraseIndex {
  var index = PhraseIndex.new()
  for id, phrase in phrases { index.add(split(phrase), id) }
  index
}

test "every phrase that the words start with is found, once" {
  index = index_of(["new", "new york", "new jersey", "new york city", "york", "new york"])
  expect index.prefix_sizes(split("new york state")) == [1, 2]
  expect index.prefix_sizes(split("new")) == [1]
  expect index.prefix_sizes(split("old new york")).is_empty()
  expect index.prefix_sizes([]).is_empty()
}

test "a phrase keeps all of its ids" {
  index = index_of(["new york", "new", "new york"])
  expect index.get(split("new york")) == [0, 2]
  expect index.get(split("york")).is_empty()
}

test "a token with a space in it isn't two tokens" {
  expect index_of(["new york"]).prefix_sizes(["new york"]).is_empty()
}
