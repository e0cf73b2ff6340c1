// The facts about lists of pairings that the proofs in draft.stet call on.
part of draft

proof fn merging_keeps_side(before: [Pairing], after: [Pairing], at: Int, language: Language) {
  require 0 <= at and at + 1 < before.size and after.size == before.size - 1
  require identical(after[..at], before[..at]) and identical(after[at + 1..], before[at + 2..])
  require identical(
    after[at].side(language).paragraphs,
    before[at].side(language).paragraphs + before[at + 1].side(language).paragraphs,
  )
  claim identical(paragraphs_in(after, language), paragraphs_in(before, language))
  claim present_words_in(after, language) == present_words_in(before, language)
  claim identical(contents_in(after, language), contents_in(before, language))

  prove identical(before, before[..at] + [before[at]] + [before[at + 1]] + before[at + 2..])
  prove identical(after, before[..at] + [after[at]] + before[at + 2..])
}

proof fn merging_keeps_confirmed_words(before: [Pairing], after: [Pairing], at: Int) {
  require lists.differ_only_at(before, after, at, old_count: 2, count: 1)
  require after[at].en.confirmed_words()
    == before[at].en.confirmed_words() + before[at + 1].en.confirmed_words()
  require after[at].fr.confirmed_words()
    == before[at].fr.confirmed_words() + before[at + 1].fr.confirmed_words()
  claim keeps_confirmed_words(before, after)

  prove identical(before, before[..at] + [before[at]] + [before[at + 1]] + before[at + 2..])
  prove identical(after, before[..at] + [after[at]] + before[at + 2..])
}

spec fn has_same_contents(before: [Pairing], after: [Pairing]) -> Bool {
  identical(contents_in(after, :en), contents_in(before, :en))
    and identical(contents_in(after, :fr), contents_in(before, :fr))
}

proof fn contents_around(pairings: [Pairing], at: Int, language: Language) {
  require 0 <= at < pairings.size
  claim identical(
    contents_in(pairings, language),
    contents_in(pairings[..at], language)
      + pairings[at].side(language).contents()
      + contents_in(pairings[at + 1..], language),
  )
}

proof fn empty_pairings_hold_nothing(pairings: [Pairing], language: Language) {
  claim identical(
    contents_in(
      pairings.filter(pairing => not (pairing.en.is_empty() and pairing.fr.is_empty())),
      language,
    ),
    contents_in(pairings, language),
  )
}

// ## Moving

spec fn is_alone_at(pairings: [Pairing], spot: Spot) -> Bool {
  spot.pairing < pairings.size
    and spot.index == 0
    and pairings[spot.pairing].side(spot.language).paragraphs.size == 1
}

proof fn contents_cut(pairings: [Pairing], at: Int, language: Language) {
  require 0 <= at <= pairings.size
  claim identical(
    contents_in(pairings, language),
    contents_in(pairings[..at], language) + contents_in(pairings[at..], language),
  )
}

proof fn moving_within<T: Exact>(start: [T], middle: [T], end: [T], from: Int, before: Int) {
  require 0 <= from < middle.size and 0 <= before <= middle.size
  claim identical(
    lists.moved_before(start + middle + end, start.size + from, start.size + before),
    start + lists.moved_before(middle, from, before) + end,
  )
}

proof fn reordering_moves_one(before: [Pairing], after: [Pairing], from: Spot, index: Int) {
  require lists.differ_only_at(before, after, from.pairing, old_count: 1, count: 1)
  require from.index < before[from.pairing].side(from.language).paragraphs.size
  require 0 <= index <= before[from.pairing].side(from.language).paragraphs.size
  require after[from.pairing].is_edit_of(
    before[from.pairing],
    from.language,
    lists.moved_before(before[from.pairing].side(from.language).contents(), from.index, index),
  )
  claim has_moved(before, after, from, position_in(before, from.language, from.pairing, index))

  (at, language) = (from.pairing, from.language)
  contents_around(after, at, language)
  contents_around(before, at, language.other())
  contents_around(after, at, language.other())
  start = contents_in(before[..at], language)
  moving_within(
    start,
    before[at].side(language).contents(),
    contents_in(before[at + 1..], language),
    from.index,
    index,
  )
  lists.moving_keeps_items(
    contents_in(before, language),
    start.size + from.index,
    start.size + index,
  )
}

proof fn contents_without(pairings: [Pairing], at: Int, language: Language) {
  require 0 <= at < pairings.size
  claim identical(
    contents_in(pairings.without(at), language),
    contents_in(pairings[..at], language) + contents_in(pairings[at + 1..], language),
  )
}

proof fn contents_with(pairings: [Pairing], at: Int, added: Pairing, language: Language) {
  require 0 <= at <= pairings.size
  claim identical(
    contents_in(lists.inserted(pairings, at, added), language),
    contents_in(pairings[..at], language)
      + added.side(language).contents()
      + contents_in(pairings[at..], language),
  )
}

proof fn moving_a_pairing_keeps_paragraphs(
  pairings: [Pairing],
  from: Int,
  at: Int,
  language: Language,
) {
  require 0 <= from < pairings.size and 0 <= at <= pairings.size
  claim is_permutation(
    contents_in(lists.moved_before(pairings, from, at), language),
    contents_in(pairings, language),
  )

  to = if at > from { at - 1 } else { at }
  contents_around(pairings, from, language)
  contents_without(pairings, from, language)
  contents_cut(pairings.without(from), to, language)
  contents_with(pairings.without(from), to, pairings[from], language)
}

// A pairing's paragraphs come after those of each earlier one.
proof fn positions_rise(pairings: [Pairing], language: Language, first: Int, later: Int) {
  require 0 <= first < later <= pairings.size
  claim position_in(pairings, language, first, pairings[first].side(language).paragraphs.size)
    <= position_in(pairings, language, later, 0)
    <= contents_in(pairings, language).size
}

proof fn empty_sides_take_no_positions(
  pairings: [Pairing],
  language: Language,
  first: Int,
  later: Int,
) {
  require 0 <= first < later <= pairings.size
  require every at in first + 1..later { pairings[at].side(language).is_empty() }
  claim position_in(pairings, language, later, 0)
    == position_in(pairings, language, first, pairings[first].side(language).paragraphs.size)
  decreases later

  if later > first + 1 {
    empty_sides_take_no_positions(pairings, language, first, later - 1)
  }
}

// What taking out a pairing does to the language in which it has one paragraph.
proof fn taking_out_shifts_positions(pairings: [Pairing], from: Spot, at: Int) {
  require is_alone_at(pairings, from) and 0 <= at <= pairings.size
  claim {
    (language, rest) = (from.language, pairings.without(from.pairing))
    position = position_in(pairings, language, from.pairing, 0)
    to = position_in(pairings, language, at, 0)
    position < contents_in(pairings, language).size
      and to <= contents_in(pairings, language).size
      and identical(
        contents_in(pairings, language)[position],
        pairings[from.pairing].side(language).contents()[0],
      )
      and identical(contents_in(rest, language), contents_in(pairings, language).without(position))
      and if at > from.pairing {
        to > position and position_in(rest, language, at - 1, 0) == to - 1
      } else {
        to <= position and position_in(rest, language, at, 0) == to
      }
  }
}

proof fn carrying_before_moves_one(before: [Pairing], after: [Pairing], from: Spot, at: Int) {
  require is_alone_at(before, from) and 0 <= at <= before.size
  require identical(after, lists.moved_before(before, from.pairing, at))
  claim has_moved(before, after, from, position_in(before, from.language, at, 0))

  (rest, to) = (before.without(from.pairing), if at > from.pairing { at - 1 } else { at })
  taking_out_shifts_positions(before, from, at)
  contents_cut(rest, to, from.language)
  contents_with(rest, to, before[from.pairing], from.language)
  moving_a_pairing_keeps_paragraphs(before, from.pairing, at, :en)
  moving_a_pairing_keeps_paragraphs(before, from.pairing, at, :fr)
}

proof fn carrying_into_moves_one(
  before: [Pairing],
  after: [Pairing],
  from: Spot,
  target: Int,
  index: Int,
) {
  require is_alone_at(before, from) and 0 <= target < before.size and target != from.pairing
  require 0 <= index < before[target].side(from.language).paragraphs.size
  require {
    (carried, host, language) = (before[from.pairing], before[target], from.language)
    at = if target > from.pairing { target - 1 } else { target }
    lists.differ_only_at(before.without(from.pairing), after, at, old_count: 1, count: 1)
      and identical(
        after[at].side(language).contents(),
        lists.inserted(host.side(language).contents(), index, carried.side(language).contents()[0]),
      )
      and identical(
        after[at].side(language.other()).contents(),
        host.side(language.other()).contents() + carried.side(language.other()).contents(),
      )
  }

  claim has_moved(before, after, from, position_in(before, from.language, target, index))

  (rest, at) =
    (before.without(from.pairing), if target > from.pairing { target - 1 } else { target })
  (language, other) = (from.language, from.language.other())
  position = position_in(before, language, from.pairing, 0)
  to = position_in(before, language, target, index)
  prove identical(rest[at], before[target])
  prove is_permutation(contents_in(after, other), contents_in(before, other)) by {
    contents_around(before, from.pairing, other)
    contents_without(before, from.pairing, other)
    contents_around(rest, at, other)
    contents_around(after, at, other)
  }

  taking_out_shifts_positions(before, from, target)
  positions_rise(before, language, target, max(target + 1, from.pairing))
  prove identical(
    contents_in(after, language),
    lists.inserted(
      contents_in(rest, language),
      position_in(rest, language, at, index),
      before[from.pairing].side(language).contents()[0],
    ),
  ) by {
    contents_around(rest, at, language)
    contents_around(after, at, language)
  }

  lists.moving_keeps_items(contents_in(before, language), position, to)
}

// What removing a paragraph does to a position in another pairing, or between two.
proof fn removal_shifts_positions(
  before: [Pairing],
  after: [Pairing],
  from: Spot,
  at: Int,
  index: Int,
) {
  require lists.differ_only_at(before, after, from.pairing, old_count: 1, count: 1)
  require from.index < before[from.pairing].side(from.language).paragraphs.size
  require after[from.pairing].is_edit_of(
    before[from.pairing],
    from.language,
    before[from.pairing].side(from.language).contents().without(from.index),
  )
  require 0 <= at <= before.size
  require index == 0
    or (at < before.size
      and at != from.pairing
      and 0 < index <= before[at].side(from.language).paragraphs.size)
  claim {
    (language, other) = (from.language, from.language.other())
    position = position_in(before, language, from.pairing, from.index)
    to = position_in(before, language, at, index)
    position < contents_in(before, language).size
      and to <= contents_in(before, language).size
      and identical(
        contents_in(before, language)[position],
        before[from.pairing].side(language).paragraphs[from.index].content(),
      )
      and identical(contents_in(after, language), contents_in(before, language).without(position))
      and identical(contents_in(after, other), contents_in(before, other))
      and position_in(after, language, at, index) == if to > position { to - 1 } else { to }
  }

  contents_around(before, from.pairing, from.language)
  contents_around(after, from.pairing, from.language)
  contents_around(before, from.pairing, from.language.other())
  contents_around(after, from.pairing, from.language.other())
  if at > from.pairing {
    positions_rise(before, from.language, from.pairing, at)
    contents_around(before[..at], from.pairing, from.language)
    contents_around(after[..at], from.pairing, from.language)
    if at < before.size { positions_rise(before, from.language, at, before.size) }
  } else if at < from.pairing {
    positions_rise(before, from.language, at, from.pairing)
  }
}

// ## Ids and versions
// An edit that only reorders paragraphs, or changes those of one side, keeps track of them all.

proof fn moving_keeps_track(before: Draft, after: Draft) {
  require keeps_every_paragraph(before.pairings, after.pairings) and before.last_id <= after.last_id
  claim keeps_track_of_paragraphs(before.pairings, before.last_id, after.pairings, after.last_id)

  prove is_permutation(all_contents(after.pairings), all_contents(before.pairings))
}

proof fn keeps_track_within(
  start: [Paragraph],
  before: [Paragraph],
  last_before: Int,
  after: [Paragraph],
  last_after: Int,
  end: [Paragraph],
) {
  require keeps_track(before, last_before, after, last_after)
  claim keeps_track(start + before + end, last_before, start + after + end, last_after)
}

proof fn side_change_keeps_track(earlier: Draft, later: Draft, at: Int, language: Language) {
  spec (before, after) = (earlier.pairings, later.pairings)
  spec (last_before, last_after) = (earlier.last_id, later.last_id)

  require lists.differ_only_at(before, after, at, old_count: 1, count: 1)
  require identical(
    after[at].side(language.other()).contents(),
    before[at].side(language.other()).contents(),
  )
  require keeps_track(
    before[at].side(language).contents(),
    last_before,
    after[at].side(language).contents(),
    last_after,
  )

  claim keeps_track_of_paragraphs(before, last_before, after, last_after)

  contents_around(before, at, :en)
  contents_around(after, at, :en)  // Each language is cut around the pairing, before and after.
  contents_around(before, at, :fr)
  contents_around(after, at, :fr)
  (was, now) = (before[at].side(language).contents(), after[at].side(language).contents())
  (start, end) = (contents_in(before[..at], language), contents_in(before[at + 1..], language))
  keeps_track_within(start, was, last_before, now, last_after, end)
  if language == :en {
    keeps_track_within(start, was, last_before, now, last_after, end + contents_in(before, :fr))
  } else {
    keeps_track_within(contents_in(before, :en) + start, was, last_before, now, last_after, end)
  }
}
