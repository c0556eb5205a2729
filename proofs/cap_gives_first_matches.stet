// The proof that a capped list of matches is how the full list begins.

part of synonyms

pub proof fn begin_alike(page: [Match], all: [Match], cap: Int, count: Int) {
  require are_in_order(page), are_in_order(all), page.size <= cap, 0 <= count <= min(cap, all.size)
  require every found in page { has_match_for(all, found) }
  require every found in all {
    has_match_for(page, found) or is_full_before(page, cap, found)
  }

  decreases count

  claim count <= page.size and (count < all.size or page.size == count)
  claim every i in 0..count {
    page[i].start == all[i].start
      and page[i].end == all[i].end
      and page[i].is_as_good_as(all[i])
      and all[i].is_as_good_as(page[i])
  }

  if count > 0 { begin_alike(page, all, cap, count - 1) }
}
