import synonyms { Allowance, InvalidAllowance }

test "an extra word weighs 0.8 and both lists are empty, unless they're given" {
  allowance = Allowance.new(3)
  expect allowance.limit == 3 and allowance.weight == 0.8
  expect allowance.free.is_empty() and allowance.barriers.is_empty()
}

test "the limit is from 0 to 100" {
  bad = each(-1, 101, Int.min_value(), Int.max_value())
  expect Allowance.new(bad) fails :bad_limit(_)
  expect Allowance.new(0).limit == 0 and Allowance.new(100, weight: 1.0).limit == 100
}

test "the weight is above 0 and at most 1, whatever the limit" {
  bad = each(0.0, -0.0, -0.5, 1.5, 0.0 / 0.0, F64.infinity())
  expect Allowance.new(each(0, 1), weight: bad) fails :bad_weight(_)
  expect Allowance.new(1, weight: 5e-324).weight == 5e-324
}

test "a word can't be both free and a barrier" {
  expect Allowance.new(1, free: ["a", "with"], barriers: ["with", "."]) fails :free_and_barrier(
    "with"
  )
  expect Allowance.new(1, free: ["with", "with"], barriers: ["With"]).free.size == 1
}

test "a refusal says what's wrong" {
  expect "{InvalidAllowance.bad_limit(101)}"
    == "the limit on extra words has to be from 0 to 100, not 101"
  expect "{InvalidAllowance.bad_weight(1.5)}"
    == "an extra word's weight has to be above 0 and at most 1, not 1.5"
  expect "{InvalidAllowance.free_and_barrier("with")}"
    == "\"with\" can't be both a free word and a barrier"
}

test "several faults are refused for the limit, then the weight, and then the first free barrier" {
  free: List<Text> = ["with", "a"]
  barriers: List<Text> = ["a", "with"]
  expect Allowance.new(101, 1.5, free, barriers) fails :bad_limit(101)
  expect Allowance.new(0, 1.5, free, barriers) fails :bad_weight(_)
  expect Allowance.new(0, 0.5, free, barriers) fails :free_and_barrier("with")
}
