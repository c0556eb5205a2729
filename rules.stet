// The rules that an owner writes, and what makes one valid.

part of synonyms

// A run of tokens. Tokens are compared exactly, so fold case and stem before you pass them in.
pub type Phrase = List<Text>

// What a reading is worth. The original wording scores 1.
pub type Score = F64 where 0.0 <= it <= 1.0

// Says that a query which has any phrase in `from` may be read with any phrase in `to` in its
// place. The weight is what that reading is worth, above 0 and at most 1.
pub data Rule { from: List<Phrase>, to: List<Phrase>, weight: F64 = 1.0 }

pub type Problem = no_phrases | empty_phrase | weight_out_of_range

Problem is Shown {
  fn text(self) -> Text {
    match self {
      :no_phrases => "each side needs at least one phrase"
      :empty_phrase => "each phrase needs at least one word"
      :weight_out_of_range => "the weight has to be above 0 and at most 1"
    }
  }
}

// A search for `from` also finds each of `to`, but not the other way around. Each phrase is split
// by `words`.
pub fn Rule.one_way(from: Str, to: [Str], weight: F64 = 1.0) -> Rule {
  claim result.from == [words(from)] and are_split_from(result.to, to)
  claim identical(result.weight, weight)

  Rule { from: [words(from)], to: to.map(words), weight }
}

// A search for any of the phrases also finds all the others. Each phrase is split by `words`.
pub fn Rule.two_way(phrases: [Str], weight: F64 = 1.0) -> Rule {
  claim are_split_from(result.from, phrases) and are_split_from(result.to, phrases)
  claim identical(result.weight, weight)

  group = phrases.map(words)
  Rule { from: group, to: group, weight }
}

// Whether there's one phrase for each text, with that text's words.
pub spec fn are_split_from(phrases: [Phrase], texts: [Str]) -> Bool {
  phrases.size == texts.size and every i, text in texts { phrases[i] == words(text) }
}

// Returns why the rule can't be used, or none if it can.
pub fn Rule.problem(self) -> Problem? {
  claim (result is none) == @is_valid()
  claim if result is some(problem) { @has_problem(problem) }

  if @from.is_empty() or @to.is_empty() { return :no_phrases }

  // An empty phrase would insert words anywhere in a query, or let a match skip some of its words.
  if @from.any(phrase => phrase.is_empty()) or @to.any(phrase => phrase.is_empty()) {
    return :empty_phrase
  }

  // Above 1, a substitute would beat the original. A weight of 0 could mean either "never match"
  // or "match, but rank last".
  if not 0.0 < @weight <= 1.0 { return :weight_out_of_range }

  none
}

pub spec fn Rule.is_valid(self) -> Bool {
  @from.size > 0
    and @to.size > 0
    and 0.0 < @weight <= 1.0
    and (every phrase in @from { phrase.size > 0 })
    and every phrase in @to { phrase.size > 0 }
}

// Whether this is a true thing to tell the rule's owner. A rule may have several problems.
pub spec fn Rule.has_problem(self, problem: Problem) -> Bool {
  match problem {
    :no_phrases => @from.size == 0 or @to.size == 0
    :empty_phrase => any phrase in @from + @to { phrase.size == 0 }
    :weight_out_of_range => not 0.0 < @weight <= 1.0
  }
}

// Whether following `steps`, which are positions in `rules`, can turn one phrase into the other.
// Each step goes from a whole phrase of its rule's `from` to a whole phrase of its `to`.
pub spec fn leads(rules: [Rule], steps: [Size], original: [Text], substitute: [Text]) -> Bool {
  last = steps.last() else return original == substitute
  last < rules.size
    and (any phrase in rules[last].to { phrase == substitute })
    and any phrase in rules[last].from { leads(rules, steps[..steps.size - 1], original, phrase) }
}

// The product of the weights of the rules at these positions, from the first to the last.
pub spec fn weight_of(rules: [Rule], steps: [Size]) -> F64 {
  last = steps.last() else return 1.0
  if last < rules.size {
    weight_of(rules, steps[..steps.size - 1]) * rules[last].weight
  } else {
    0.0
  }
}
