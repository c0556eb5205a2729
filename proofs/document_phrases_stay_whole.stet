// The proof that a match takes a piece of a listed phrase just if it has a part on only one side of
// a joint. Claims speak of pieces, and the walk only looks at joints.

part of synonyms

// The text is a document or a query, here and in the next two.
spec fn Joints.are_for(self, listed: PhraseList, text: [Text]) -> Bool {
  every gap: Int { @has(gap) == listed.has_joint(text, gap) }
}

spec fn PhraseList.marks_only_joints(self, text: [Text], is_joint: [Bool]) -> Bool {
  every gap in 0..is_joint.size {
    if is_joint[gap] { @has_joint(text, gap) }
  }
}

// Whether the joints of every phrase that begins at `start` are marked.
spec fn PhraseList.marks_all_from(self, text: [Text], is_joint: [Bool], start: Int) -> Bool {
  every end: Int {
    if @stands_at(text, start, end) {
      end <= is_joint.size and every gap in start + 1..end { is_joint[gap] }
    }
  }
}

// Whether each joint at an end of one of the parts has another part on its other side, except that
// the earliest may have this trail there, if it needs a part next. The list has the last part
// first.
spec fn Trail.is_joined_to(self, parts: [Part], listed: PhraseList, document: [Text]) -> Bool {
  (if @next is :part { parts.size > 0 and parts[parts.size - 1].start == @end })
    and every k, part in parts {
      (if listed.has_joint(document, part.end) { k > 0 and parts[k - 1].start == part.end })
        and if listed.has_joint(document, part.start) {
          if k + 1 < parts.size {
            parts[k + 1].end == part.start
          } else {
            @next is :part and @end == part.start
          }
        }
    }
}

proof fn joined_parts_take_no_document_piece(
  found: Match,
  empty: Trail,
  parts: [Part],
  listed: PhraseList,
  document: [Text],
) {
  require identical(found.parts, parts.reversed()), every part in parts { part.start < part.end }
  require empty.is_joined_to(parts, listed, document), empty.next is :anything

  claim not found.takes_a_document_piece(listed, document)

  // The match holds both sides of each joint or neither, and a phrase's words are linked by joints.
  prove every gap: Size {
    if listed.has_joint(document, gap) { found.holds(gap - 1) == found.holds(gap) }
  }

  prove every start: Int, end: Int, at: Int {
    if listed.stands_at(document, start, end) and start <= at < end {
      found.holds(at) == found.holds(start)
    }
  } by {
    holds_all_or_none(found, listed, document, start, end, at)
  }
}

proof fn holds_all_or_none(
  found: Match,
  listed: PhraseList,
  document: [Text],
  start: Int,
  end: Int,
  at: Int,
) {
  require listed.stands_at(document, start, end), start <= at < end
  require every gap: Size {
    if listed.has_joint(document, gap) { found.holds(gap - 1) == found.holds(gap) }
  }

  decreases at - start

  claim found.holds(at) == found.holds(start)

  if at > start {
    holds_all_or_none(found, listed, document, start, end, at - 1)
  }
}

proof fn holds_only_its_parts(found: Match, query: [Text], document: [Text], at: Int) {
  require found.lines_up(query, document)

  claim if found.holds(at) {
    found.start <= at < found.end and every extra in found.extras { extra.position != at }
  }

  reported_once(found, query, document, found.parts.size, found.extras.size, at)
}

// What a trail may take next, if it has followed the match for k parts and j extra words.
spec fn Match.next_after(self, k: Int, j: Int, listed: PhraseList, document: [Text]) -> Next {
  if listed.has_joint(document, @start) { return :own_word }
  if not listed.has_joint(document, @boundary(k, j)) { return :anything }
  if @ends_with_extra(k, j) { :extra } else { :part }
}

proof fn ends_outside_phrases(found: Match, query: [Text], listed: PhraseList, document: [Text]) {
  require found.lines_up(query, document), found.respects_document_phrases(listed, document)

  claim found.is_as_typed()
    or not (listed.has_joint(document, found.start) or listed.has_joint(document, found.end))

  if not found.is_as_typed() {
    parts_move_forward(found, query, document, found.parts.size, found.extras.size)
    prove found.holds(found.start) and found.holds(found.end - 1)
    holds_only_its_parts(found, query, document, found.start - 1)
    holds_only_its_parts(found, query, document, found.end)
  }
}

proof fn may_take_the_part(
  found: Match,
  query: [Text],
  listed: PhraseList,
  document: [Text],
  k: Int,
  j: Int,
) {
  require found.lines_up(query, document), found.respects_document_phrases(listed, document)
  require k > 0, found.is_unbroken(k, j), not found.ends_with_extra(k, j)

  spec next = found.next_after(k - 1, j, listed, document)

  claim next is not :extra and (next is not :own_word or found.parts[k - 1].rules.is_empty())
  claim found.next_after(k, j, listed, document)
    == next.after_part(listed.has_joint(document, found.parts[k - 1].end))

  ends_outside_phrases(found, query, listed, document)
  if found.ends_with_extra(k - 1, j) {
    gap = found.parts[k - 1].start
    prove found.holds(gap)
    holds_only_its_parts(found, query, document, gap - 1)
  }
}

proof fn may_take_the_extra_word(
  found: Match,
  query: [Text],
  listed: PhraseList,
  document: [Text],
  k: Int,
  j: Int,
) {
  require found.lines_up(query, document), found.respects_document_phrases(listed, document)
  require found.is_unbroken(k, j), found.ends_with_extra(k, j)

  claim found.next_after(k, j - 1, listed, document).allows_extra()
  claim found.next_after(k, j, listed, document)
    == Next.after_extra(listed.has_joint(document, found.extras[j - 1].position + 1))

  ends_outside_phrases(found, query, listed, document)
  if not found.ends_with_extra(k, j - 1) {
    gap = found.extras[j - 1].position
    prove found.holds(gap - 1)
    holds_only_its_parts(found, query, document, gap)
  }
}
