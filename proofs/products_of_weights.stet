// Facts about multiplying weights, which hold even though floats round.

part of synonyms

pub proof fn weight_never_grows(
  thesaurus: Thesaurus,
  steps: [Size],
  original: [Text],
  words: [Text],
) {
  require leads(thesaurus.rules, steps, original, words)
  decreases steps.size

  claim 0.0 <= weight_of(thesaurus.rules, steps) <= 1.0
  claim every id in steps {
    id < thesaurus.rules.size and weight_of(thesaurus.rules, steps) <= thesaurus.rules[id].weight
  }

  if steps.last() is some(last) {
    rules = thesaurus.rules
    earlier = steps[..steps.size - 1]
    if rules[last].from.first_where(phrase => leads(rules, earlier, original, phrase))
        is some(phrase) {
      weight_never_grows(thesaurus, earlier, original, phrase)
    }
  }
}

proof fn product_is_lighter(a: F64, b: F64) {
  require 0.0 <= a <= 1.0, 0.0 <= b <= 1.0

  claim 0.0 <= a * b <= a and a * b <= b
}

proof fn same_product(a: F64, b: F64, weight: Score) {
  require 0.0 <= a <= 1.0, a == b

  claim a * weight == b * weight
}

proof fn product_keeps_order(high: F64, low: F64, weight: Score) {
  require 0.0 <= low <= high <= 1.0

  claim high * weight >= low * weight
}
