// The facts about lists of pairings that the proofs in draft.stet call on.
part of draft

proof fn merging_keeps_side(before: [Pairing], after: [Pairing], at: Int, language: Language) {
  require 0 <= at and at + 1 < before.size and after.size == before.size - 1
  require identical(after[..at], before[..at]) and identical(after[at + 1..], before[at + 2..])
  require identical(
    after[at].side(language).paragraphs,
    before[at].side(language).paragraphs + before[at + 1].side(language).paragraphs,
  )
  claim identical(paragraphs_in(after, language), paragraphs_in(before, language))
  claim words_in(after, language) == words_in(before, language)

  prove identical(before, before[..at] + [before[at]] + [before[at + 1]] + before[at + 2..])
  prove identical(after, before[..at] + [after[at]] + before[at + 2..])
}

proof fn contents_around(pairings: [Pairing], at: Int, language: Language) {
  require 0 <= at < pairings.size
  claim identical(
    contents_in(pairings, language),
    contents_in(pairings[..at], language)
      + pairings[at].side(language).contents()
      + contents_in(pairings[at + 1..], language),
  )

  prove identical(pairings, pairings[..at] + [pairings[at]] + pairings[at + 1..])
}

proof fn empty_pairings_hold_nothing(pairings: [Pairing], language: Language) {
  claim identical(
    contents_in(
      pairings.filter(pairing => not (pairing.en.is_empty() and pairing.fr.is_empty())),
      language,
    ),
    contents_in(pairings, language),
  )

  filter_flat_map(
    pairings,
    pairing => not (pairing.en.is_empty() and pairing.fr.is_empty()),
    pairing => pairing.side(language).contents(),
  )
}
