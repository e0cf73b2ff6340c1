import ./paragraph { ParagraphId }
import ./sketch { words_of }

fn written(id: Int, text: Str) -> Paragraph {
  Paragraph { id: ParagraphId(id), words: words_of(text) }
}

fn confirmed_pairing() -> Pairing {
  var pairing = Pairing.untranslated(PairingId(1), :en, written(2, "Road closed."))
  pairing.insert(:fr, 0, written(3, "Route fermée."))
  pairing.confirm(pairing.version)
  pairing
}

test "a pairing with one language can't be confirmed" {
  var pairing = Pairing.untranslated(PairingId(1), :fr, written(2, "Route fermée."))
  expect pairing.status() == :english_missing
  expect pairing.confirm(1) fails :one_sided
}

test "a rewrite marks the other language" {
  var pairing = confirmed_pairing()
  pairing.rewrite(:fr, 0, words_of("Route ouverte."))
  expect pairing.status() == :english_out_of_date
  expect pairing.en.paragraphs[0].is_out_of_date and not pairing.fr.paragraphs[0].is_out_of_date
}

test "saving the same words changes nothing" {
  var pairing = confirmed_pairing()
  pairing.rewrite(:en, 0, words_of(" Road\nclosed. "))
  expect pairing == confirmed_pairing()
}

test "putting the old words back doesn't stand in for a reviser" {
  var pairing = confirmed_pairing()
  pairing.rewrite(:en, 0, words_of("Road open."))
  pairing.rewrite(:en, 0, words_of("Road closed."))
  expect pairing.status() == :french_out_of_date
}

test "a loaded side's confirmed paragraphs are its present ones, unless the other needs a look" {
  (whole, other_words) = (confirmed_pairing(), words_of("Road open."))
  expect Pairing.from_saved(whole.id, whole.version, whole.en, whole.fr) == whole
  (en, fr) = (
    Side { ..whole.en, confirmed: [Confirmed { id: none, words: other_words }] },
    Side { ..whole.fr, confirmed: [] },
  )
  expect Pairing.from_saved(whole.id, whole.version, en, fr) == whole
}

test "a side's confirmed paragraphs are only saved while the other side needs a look" {
  var pairing = confirmed_pairing()
  expect Language.all.all(language => pairing.confirmed_to_save(language).is_empty())

  pairing.rewrite(:en, 0, words_of("Road open."))
  expect confirmed.spell(pairing.confirmed_to_save(:en)) == "Road closed."
  expect pairing.confirmed_to_save(:fr).is_empty()
}

test "a pairing can't be loaded with a stale paragraph on a side that needs no look" {
  var pairing = confirmed_pairing()
  pairing.rewrite(:en, 0, words_of("Road open."))
  unmarked = Side { ..pairing.fr, needs_look: false }
  expect Pairing.from_saved(pairing.id, pairing.version, pairing.en, unmarked) is none
}

test "when both sides are rewritten, both wait for a reviser who has read them" {
  var pairing = confirmed_pairing()
  pairing.rewrite(:en, 0, words_of("Road open."))
  version_read = pairing.version
  pairing.rewrite(:fr, 0, words_of("Route ouverte."))
  expect pairing.status() == :both_rewritten
  expect pairing.confirm(version_read) fails :changed_since_read

  pairing.confirm(pairing.version)
  expect pairing.status() == :confirmed
}
