// How many extra words a search may pass over, which ones, and at what cost.

part of synonyms

const max_limit = 100

// A number of extra words in one match.
pub type ExtraCount = Int where 0 <= it <= max_limit

// Lets a match have up to `limit` extra words, over all of its gaps together. Each weighs `weight`,
// or 1 if it's `free`, and none of them is one of the `barriers`.
pub type Allowance {
  pub readonly limit: ExtraCount,
  pub readonly weight: Score,
  pub readonly free: Set<Text>,
  pub readonly barriers: Set<Text>,
}

pub type InvalidAllowance = bad_limit(Int) | bad_weight(F64) | free_and_barrier(Text)

InvalidAllowance is Shown {
  fn text(self) -> Text {
    match self {
      :bad_limit(limit) => "the limit on extra words has to be from 0 to {max_limit}, not {limit}"
      :bad_weight(weight) => "an extra word's weight has to be above 0 and at most 1, not {weight}"
      :free_and_barrier(word) => "\"{word}\" can't be both a free word and a barrier"
    }
  }
}

// Build one once, and use it for any number of searches, with any graph.
pub fn Allowance.new(
  limit: Int,
  weight: F64 = 0.8,
  free: [Text] = [],
  barriers: [Text] = [],
) -> Allowance fails InvalidAllowance {
  claim succeeds
    == (0 <= limit <= 100 and 0.0 < weight <= 1.0 and every word in free { not barriers.has(word) })
  claim if succeeds {
    result.limit == limit and result.weight == weight and every word: Text {
      result.free.has(word) == free.has(word) and result.barriers.has(word) == barriers.has(word)
    }
  }

  claim if fails :bad_limit(bad) { bad == limit and not 0 <= limit <= 100 }
  claim if fails :bad_weight(bad) { identical(bad, weight) and not 0.0 < weight <= 1.0 }
  claim if fails :free_and_barrier(word) { free.has(word) and barriers.has(word) }

  if not 0 <= limit <= max_limit { fail :bad_limit(limit) }
  if not 0.0 < weight <= 1.0 { fail :bad_weight(weight) }

  allowance = Allowance { limit, weight, free: Set.of(free), barriers: Set.of(barriers) }
  for word in free {
    if allowance.barriers.has(word) { fail :free_and_barrier(word) }
  }

  allowance
}

// Allows no extra words. It's what a search uses if it isn't given an allowance.
pub const strict: Allowance = Allowance { limit: 0, weight: 1.0, free: Set(), barriers: Set() }

// Returns what the word weighs as an extra word, or none if it can't be one.
fn Allowance.weigh(self, word: Str) -> Score? {
  if @barriers.has(word) { return none }
  if @free.has(word) { 1.0 } else { @weight }
}
