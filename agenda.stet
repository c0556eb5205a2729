// The chains that a search for one phrase's substitutes has yet to visit.

part of synonyms

type Agenda {
  chains: Heap<Chain> = Heap(),
  used_rules: Set<Size> = Set(),  // Every rule that has been put in a chain.

  // The phrase that the chains start from, the weight of the last chain that was taken off, and
  // what that level was when each rule was used.
  original: ProofOnly<Phrase>,
  level: ProofOnly<F64> = proof_only(1.0),
  sources: ProofOnly<SpecMap<Size, F64>> = proof_only(SpecMap<Size, F64>()),
}
  claim 0.0 <= @level <= 1.0 and is_heap(@chains.items(), Chain.beats)
  claim every chain in @chains.items() {
    chain.weight <= @level
      and chain.length <= @used_rules.size
      and @source(chain.rule) == weight_after(chain.previous)
  }
  claim every id: Size {
    if @used_rules.has(id) { @level <= @source(id) <= 1.0 } else { @source(id) == no_chain }
  }

// Adds the chain that follows `previous` by a rule, unless that rule has been used.
fn Agenda.add(edit self, previous: Frozen<Chain>?, rule: Size, weight: Score) {
  proved require @may_follow(previous)

  claim @has_added(old self, [rule])
  claim @chains.size - @used_rules.size == old @chains.size - old @used_rules.size
  claim every chain in @chains.items() {
    (any other in (old @chains).items() { identical(other, chain) })
      or (chain.rule == rule
        and identical(chain.previous, previous)
        and chain.weight == weight_after(previous) * weight)
  }

  if @used_rules.add(rule) {
    chain = Chain.new(previous, rule, weight)
    proof product_is_lighter(weight_after(previous), weight)
    proof beats_is_an_order(@chains.items() + [chain])
    @chains.push(chain, Chain.beats)
    @sources = proof_only(@sources.with_entry(rule, @level))
  }
}

// Removes and returns the best chain.
fn Agenda.next(edit self) -> Chain? {
  claim identical(@used_rules, old @used_rules) and identical(@sources, old @sources)
  claim @level <= old @level
  claim if result is some(best) {
    @chains.size == old @chains.size - 1
      and @level == best.weight
      and any other in (old @chains).items() { identical(other, best) }
  } else {
    @chains.size == 0
  }

  claim every id: Size {
    if (old self).is_waiting(id) { @is_waiting(id) or result?.rule == id }
  }

  claim every chain in @chains.items() {
    any other in (old @chains).items() { identical(other, chain) }
  }

  best = try @chains.pop(Chain.beats)
  @level = proof_only(best.weight)
  best
}
