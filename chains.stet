// The record of which rules led from a query's phrase to a substitute.

part of synonyms

// Rules that were followed one after another, ending with `rule`. Chains share their beginnings, so
// a run of n rules takes n links and not n².
type Chain { previous: Frozen<Chain>?, rule: Size, length: Size, weight: Score }
  claim @length == steps_of(@previous).size + 1

fn Chain.new(take previous: Frozen<Chain>?, rule: Size, weight: Score) -> Chain {
  proved require steps_of(previous).size < list_capacity

  claim result.rule == rule and identical(result.previous, old previous)
  claim result.weight == weight_after(old previous) * weight

  if previous is some(before) {
    Chain { rule, length: before.length + 1, weight: before.weight * weight, previous }
  } else {
    Chain { rule, length: 1, weight, previous: none }
  }
}

// The heavier chain wins, then the shorter, and then the one whose last rule was listed first.
fn Chain.beats(self, other: Chain) -> Bool {
  if @weight != other.weight { return @weight > other.weight }
  (@length, @rule) < (other.length, other.rule)
}

fn Chain.rules(self) -> List<Size> {
  claim result == steps_of(@previous) + [@rule]

  var rules: List<Size> = [@rule], rest = @previous
  while rest is some(link) {
    invariant steps_of(rest) + rules.reversed() == steps_of(@previous) + [@rule]
    decreases steps_of(rest).size

    rules.push(link.rule)
    rest = link.previous
  }

  rules.reverse()
  rules
}

spec fn steps_of(chain: Frozen<Chain>?) -> [Size] {
  link = chain else return []
  steps_of(link.previous) + [link.rule]
}

spec fn weight_after(chain: Frozen<Chain>?) -> F64 { chain?.weight else 1.0 }

// Whether the rules before the last one lead from `original` to a phrase that the last one is for,
// and the chain has their weight and is no longer than the thesaurus allows.
spec fn Chain.applies_to(self, thesaurus: Thesaurus, original: [Text]) -> Bool {
  rules = thesaurus.rules
  @rule < rules.size
    and (any phrase in rules[@rule].from { leads(rules, steps_of(@previous), original, phrase) })
    and @weight == weight_of(rules, steps_of(@previous)) * rules[@rule].weight
    and @weight == weight_after(@previous) * rules[@rule].weight
    and (thesaurus.chaining is :chained or @previous is none)
}
