// The proof that a reading has each listed phrase of the query as it was typed, or replaces it
// whole, and that looking at the query's joints is enough to tell.

part of synonyms

pub proof fn typed_or_replaced(
  found: Match,
  thesaurus: Thesaurus,
  query: [Text],
  document: [Text],
  allowance: Allowance,
  start: Int,
  end: Int,
) {
  require found.is_reading(thesaurus, query, document, allowance)
  require thesaurus.listed.stands_at(query, start, end)

  claim (any part in found.parts { part.query_start <= start and end <= part.query_end })
    or any at: Int { found.shows(query, document, start, end, at) }

  if not any part in found.parts { part.query_start <= start and end <= part.query_end } {
    prove every part in found.parts {
      if part.query_start < end and start < part.query_end {
        part.query_end == part.query_start + 1
          and part.words == [query[part.query_start]]
          and part.end == part.start + 1
      }
    }

    first = part_with(found, start, found.parts.size)
    prove every word in start..end {
      any part in found.parts {
        part.query_start == word and part.start == found.parts[first].start + word - start
      }
    } by {
      stays_in_a_row(found, thesaurus.listed, query, document, start, end, first, word - start)
    }

    prove found.shows(query, document, start, end, found.parts[first].start)
  }
}

// Which of the first k parts stands for the query's word at this position.
spec fn part_with(found: Match, word: Int, k: Int) -> Int {
  claim if 0 <= k <= found.parts.size and 0 <= word < found.query_boundary(k) {
    0 <= result < k and found.query_boundary(result) <= word < found.query_boundary(result + 1)
  }

  decreases max(k, 0)

  if k > 0 and word < found.query_boundary(k - 1) { part_with(found, word, k - 1) } else { k - 1 }
}

proof fn stays_in_a_row(
  found: Match,
  listed: PhraseList,
  query: [Text],
  document: [Text],
  start: Int,
  end: Int,
  first: Int,
  n: Int,
) {
  require found.lines_up(query, document), found.opens_no_query_joint(listed, query)
  require listed.stands_at(query, start, end), 0 <= n < end - start
  require 0 <= first < found.parts.size, found.parts[first].query_start == start
  require every part in found.parts {
    if start <= part.query_start < end {
      part.query_end == part.query_start + 1 and part.end == part.start + 1
    }
  }

  decreases n

  claim first + n < found.parts.size
    and found.parts[first + n].query_start == start + n
    and found.parts[first + n].start == found.parts[first].start + n

  if n > 0 {
    stays_in_a_row(found, listed, query, document, start, end, first, n - 1)
  }
}

proof fn cuts_only_at_joints(listed: PhraseList, query: [Text], from: Int) {
  claim every to: Int {
    if from < to {
      listed.is_cut_in_query(query, from, to)
        == (listed.has_joint(query, from) or listed.has_joint(query, to))
    }
  }
}

proof fn extra_word_is_at_no_query_joint(
  found: Match,
  query: [Text],
  listed: PhraseList,
  document: [Text],
  k: Int,
  j: Int,
) {
  require found.lines_up(query, document), found.opens_no_query_joint(listed, query)
  require found.is_unbroken(k, j), found.ends_with_extra(k, j)
  decreases j

  claim not listed.has_joint(query, found.query_boundary(k))

  if found.ends_with_extra(k, j - 1) {
    extra_word_is_at_no_query_joint(found, query, listed, document, k, j - 1)
  } else {
    // This extra word comes straight after a part, so the next part can't.
    prove found.holds(found.parts[k].start)
    holds_only_its_parts(found, query, document, found.parts[k].start)
  }
}
