// Works out what should be out of date after each generated edit, from the words that face each
// other before and after it. So a mark that's missing fails, and so does one that has no reason.
import ./draft { Draft }
import ./edits { Author, Edit, paragraphs_of, words_on }
import ./language { Language }
import ./pairing { Pairing }

// A restore may rewrite paragraphs, and leave their side with the same words.
fn texts_of(shown: Pairing, language: Language) -> List<Text> {
  shown.side(language).paragraphs.map(each => each.words.join(" "))
}

fn words_on_both_sides(shown: Pairing) -> List<Text> { words_on(shown.en) + words_on(shown.fr) }

// The language whose words an edit may change or reorder.
fn written_language(step: Edit) -> Language? {
  match step {
    :add(language, _, _)
      | :rewrite(language, _, _)
      | :remove(language, _)
      | :move(language, _, _)
      | :restore(language, _, _) => language
    :split(_, _, _) | :join(_, _, _) | :comment(_, _, _) | :move_pairing(_, _) => none
    :confirm(_, _) | :merge(_, _) | :divide(_, _, _, _) => none
  }
}

// The pairings that this one came from. A paragraph that moves without its counterparts doesn't
// make its old pairing one of them.
fn sources_of(now: Pairing, before: Draft, step: Edit) -> List<Pairing> {
  var words = words_on_both_sides(now)
  if step is :move(language, target, place) {
    left = before.pairings[before.find(target.id).pairing].side(language)
    if left.paragraphs.size > 1 or place.pairing is not none {
      words.retain(word => not target.words.has(word))
    }
  }

  before.pairings.filter(
    each => each.id == now.id or words_on_both_sides(each).any(word => words.has(word))
  )
}

fn check_side(before: Draft, step: Edit, now: Pairing, language: Language) {
  side = now.side(language)
  if step is :confirm(id, _) and id == now.id {
    expect not side.needs_look and not side.paragraphs.any(each => each.is_out_of_date)
    return
  }

  (other, sources) = (language.other(), sources_of(now, before, step))
  faces_other_words = written_language(step) == other
    and (sources.is_empty() or sources.any(each => texts_of(each, other) != texts_of(now, other)))
  needed_look = sources.any(each => each.side(language).needs_look)
  earlier = paragraphs_of(before, language)

  for shown in side.paragraphs {
    // A restore rewrites a paragraph, so it doesn't take on the mark of one that had its new words.
    was_stale = earlier.any(each => {
      has_its_words =
        step is not :restore(_, _, _) and each.words.any(word => shown.words.has(word))
      each.is_out_of_date and (each.id == shown.id or has_its_words)
    })

    // Nobody has matched a newcomer to the words that its side is already behind on.
    is_newcomer = written_language(step) == language
      and not sources.any(each => each.side(language).paragraphs.any(own => own.id == shown.id))
    expect shown.is_out_of_date == (was_stale or faces_other_words or (is_newcomer and needed_look))
  }

  expect side.needs_look
    == (needed_look or faces_other_words or side.paragraphs.any(each => each.is_out_of_date))
}

test "text is out of date just when the words that it faces have changed since it was confirmed" (
  seed: u64,
) {
  var author = Author(seed), draft = Draft.empty()
  for _ in 0..80 {
    (before, step) = (copy draft, author.next_edit(draft))
    _ = step.apply(edit draft)
    for each in draft.pairings {
      for language in Language.all { check_side(before, step, each, language) }
    }
  }
}
