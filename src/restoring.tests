// Confirms a side, changes it at random and restores it. There are only a few different words, so
// a comparison of the whole side can't tell which paragraph a word came from.
import random
import ./draft { Draft, Place }
import ./edits { paragraphs_of }
import ./language { Language }
import ./paragraph { Paragraph }
import ./sketch { drawn }
import ./words { Words }

fn any_words(edit rng: random.Rng) -> Words {
  Words(List.filled_by(1 + rng.below(3), _ => Text(["A", "B", "C."][rng.below(3)])))
}

// Rewrites, adds, removes, reorders or comments on a paragraph of the only pairing.
fn change_any(edit draft: Draft, language: Language, edit rng: random.Rng) {
  all = paragraphs_of(draft, language)
  place = Place { before: all.get(rng.below(all.size + 1))?.id, pairing: draft.pairings[0].id }
  target = all.get(rng.below(all.size + 1)) else {
    _ = draft.add(language, any_words(edit rng), place)
    return
  }

  match rng.below(4) {
    0 => draft.rewrite(language, target.id, target.version, any_words(edit rng))
    1 => draft.remove(language, target.id, target.version)
    2 => draft.move(language, target.id, target.version, place)
    else => _ = draft.comment(target.id, target.version, rng.below(target.words.size), none)
  }
}

fn check_restored(confirmed: [Paragraph], before: Draft, after: Draft, language: Language) {
  (was, now) = (paragraphs_of(before, language), paragraphs_of(after, language))
  expect now.map(each => each.words) == confirmed.map(each => each.words)

  for at, each in confirmed {
    own = was.first_where(other => other.id == each.id) else {
      expect Int(now[at].id) > before.last_id or after == before
      continue
    }

    expect now[at].id == own.id
    if own.words != each.words { continue }
    expect now[at] == own
    for comment, _ in own.comments {
      expect after.flagged.has(comment) == before.flagged.has(comment)
    }
  }
}

test "after any rewriting, adding, removing and reordering, a restore gives just what was confirmed" (
  seed: u64,
) {
  var rng = random.new(seed), draft = drawn("A|a")
  (id, language) = (draft.pairings[0].id, Language.all[rng.below(2)])
  for _ in 0..10 {
    for _ in 0..rng.below(3) {
      _ = draft.add(language, any_words(edit rng), Place { pairing: id })
    }

    draft.confirm(id, draft.pairings[0].version)
    confirmed = paragraphs_of(draft, language)
    for _ in 0..rng.below(8) { change_any(edit draft, language, edit rng) }

    before = copy draft
    draft.restore(language, id, draft.pairings[0].version)
    check_restored(confirmed, before, draft, language)

    restored = copy draft
    draft.restore(language, id, draft.pairings[0].version)
    expect draft == restored
  }
}
