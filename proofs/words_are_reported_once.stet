// The proof that a match which lines up reports each of its words once, and has its extra words
// between its parts.

part of synonyms

pub proof fn reported_once(found: Match, query: [Text], document: [Text], k: Int, j: Int, at: Int) {
  require found.lines_up(query, document), found.is_unbroken(k, j)
  decreases k + j

  claim found.start <= found.boundary(k, j)
  claim found.parts[..k].count(part => part.start <= at < part.end)
      + found.extras[..j].count(extra => extra.position == at)
    == Int(found.start <= at < found.boundary(k, j))

  if found.ends_with_extra(k, j) {
    reported_once(found, query, document, k, j - 1, at)
  } else if k > 0 {
    reported_once(found, query, document, k - 1, j, at)
  }
}

// Each of the first j extra words is between two of the first k parts, or else after the last of
// those, with another part to come.
pub proof fn extras_lie_between(found: Match, query: [Text], document: [Text], k: Int, j: Int) {
  require found.lines_up(query, document), found.is_unbroken(k, j)
  decreases k + j

  claim every i in 0..j {
    position = found.extras[i].position
    (i == 0 or found.extras[i - 1].position < position)
      and position < found.boundary(k, j)
      and ((0 < k < found.parts.size and found.parts[k - 1].end <= position)
        or any n in 1..k { found.parts[n - 1].end <= position < found.parts[n].start })
  }

  if found.ends_with_extra(k, j) {
    extras_lie_between(found, query, document, k, j - 1)
  } else if k > 0 {
    extras_lie_between(found, query, document, k - 1, j)
  }
}
