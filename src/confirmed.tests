// Works out each side's confirmed paragraphs after each generated edit, from those before it.
import ./draft { Draft }
import ./edits { Author, Edit, words_on }
import ./language { Language }
import ./pairing { PairingId, Side }

// The confirmed words that go with each of the present ones.
fn shares_of(confirmed: [Text], present: [Text]) -> List<List<Text>> {
  runs = changes.between(confirmed, present)
  if runs.is_empty() { return confirmed.map(word => [word]) }

  var shares = List.filled(present.size, List<Text>()), seen = 0
  for at, run in runs {
    is_replaced = runs.get(at + 1)?.kind == :added
    for word in run.words {
      match run.kind {
        :kept => shares[seen].push(word)
        :removed => shares[if is_replaced or seen == 0 { seen } else { seen - 1 }].push(word)
        :added => {}
      }

      if run.kind != :removed { seen += 1 }
    }
  }

  shares
}

fn after_split(
  list: [Confirmed],
  whole: Paragraph,
  at: Size,
  rest: ParagraphId,
) -> List<Confirmed> {
  list.flat_map(each => {
    if each.id != whole.id { return [each] }
    shares = shares_of(each.words, whole.words)
    [(whole.id, shares[..at]), (rest, shares[at..])].filter_map(((id, half)) => {
      Confirmed { id, words: try Words.of(half.flat_map(share => copy share)) }
    })
  })
}

fn after_join(list: [Confirmed], first: ParagraphId, next: ParagraphId) -> List<Confirmed> {
  var made = List<Confirmed>()
  for each in list {
    if each.id == next and made.last()?.id == first {
      made[made.size - 1].words.extend(each.words)
    } else if each.id == next and not list.any(other => other.id == first) {
      made.push(Confirmed { id: first, words: each.words })
    } else {
      made.push(each)
    }
  }

  made
}

// A paragraph that both sides had confirmed stands for the first's only if it's on that side.
fn run_on(sides: [Side]) -> List<Confirmed> {
  var made = List<Confirmed>()
  for at, side in sides {
    for each in side.confirmed {
      made.push(each)
      twin = made[..made.size - 1].find_where(other => other.id == each.id) else continue
      is_on_first = sides[..at].any(earlier => earlier.paragraphs.any(own => own.id == each.id))
      made[if is_on_first { made.size - 1 } else { twin }].id = none
    }
  }

  made
}

fn as_they_are(side: Side) -> List<Confirmed> {
  side.paragraphs.map(each => Confirmed { id: each.id, words: each.words })
}

fn expected(before: Draft, step: Edit, after: Draft, language: Language) -> List<List<Confirmed>> {
  var kept = Map.of(before.pairings, each => (each.id, copy each.side(language).confirmed))
  gone = before.pairings
    .filter(each => not after.pairings.any(other => other.id == each.id))
    .map(each => copy each.side(language))

  match step {
    :confirm(id, _) => kept[id] = as_they_are(side_in(before, id, language))
    :restore(restored, id, _) => if restored == language and after != before {
      kept[id] = as_they_are(side_in(after, id, language))
    }
    :merge(id, _) => kept[id] = run_on([side_in(before, id, language)] + gone)
    :split(_, target, at) => {
      id = pairing_with(after, target.id)
      kept[id] = after_split(kept[id], target, at, ParagraphId(after.last_id))
    }
    :join(_, target, next) => {
      id = pairing_with(after, target.id)
      kept[id] = after_join(run_on([side_in(before, id, language)] + gone), target.id, next.id)
    }
    :move(_, target, place) => if place.pairing is none and not gone.is_empty() {
      id = pairing_with(after, target.id)
      kept[id] = run_on([side_in(before, id, language)] + gone)
    }
    :divide(id, _, _, _) => {
      second = side_in(after, PairingId(after.last_id), language).paragraphs
      var rest = List<Confirmed>()
      while kept[id].any(each => second.any(own => own.id == each.id)) {
        rest.insert(0, kept[id].pop() else panic("it has one"))
      }

      kept[PairingId(after.last_id)] = rest
    }
    :add(_, _, _) | :rewrite(_, _, _) | :remove(_, _) => {}
    :comment(_, _, _) | :move_pairing(_, _) => {}
  }

  after.pairings.map(each => copy (kept.get(each.id) else []))
}

fn side_in(draft: Draft, id: PairingId, language: Language) -> Side {
  copy draft.pairings.first_where(each => each.id == id)?.side(language) else panic("it's there")
}

fn pairing_with(draft: Draft, id: ParagraphId) -> PairingId {
  draft.pairings[draft.find(id).pairing].id
}

test "each side's confirmed paragraphs follow it through any edits" (seed: u64) {
  var author = Author(seed), draft = Draft.empty()
  for _ in 0..120 {
    (before, step) = (copy draft, author.next_edit(draft))
    _ = step.apply(edit draft)
    for language in Language.all {
      expect draft.pairings.map(each => copy each.side(language).confirmed)
        == expected(before, step, draft, language)

      // A paragraph stands for at most one on a side.
      for each in draft.pairings {
        ids = each.side(language).confirmed.filter_map(one => one.id)
        expect Set.of(ids).size == ids.size
      }
    }
  }
}

// Whether the only difference, if any, is that paragraphs were removed and typed again.
fn has_its_paragraphs(side: Side) -> Bool {
  ids = side.paragraphs.map(each => each.id)
  side.confirmed.map(each => each.words) == side.paragraphs.map(each => each.words)
    and side.confirmed.all(each => {
      at = ids.find(each.id else return true) else return true
      side.confirmed[at] == each
    })
}

// Each paragraph's id, version and words after a restore.
fn restored_paragraphs(side: Side, last_id: Int) -> List<(Int, Int, List<Text>)> {
  var restored = List<(Int, Int, List<Text>)>(), new_id = last_id
  for each in if has_its_paragraphs(side) { as_they_are(side) } else { copy side.confirmed } {
    if side.paragraphs.first_where(own => own.id == each.id) is some(own) {
      version = if own.words == each.words { own.version } else { own.version + 1 }
      restored.push((Int(own.id), version, each.words))
    } else {
      new_id += 1
      restored.push((new_id, 1, each.words))
    }
  }

  restored
}

fn check_restoring(before: Draft, at: Size, language: Language) {
  var after = copy before
  (was, side) = (before.pairings[at], before.pairings[at].side(language))
  if side.copy_confirmed_words().is_empty() {
    expect after.restore(language, was.id, was.version) fails :nothing_confirmed
    return
  }

  after.restore(language, was.id, was.version)
  now = after.pairings[at]
  expect now.side(language).paragraphs
      .map(each => (Int(each.id), each.version, copy each.words[..]))
    == restored_paragraphs(side, before.last_id)
  expect words_on(now.side(language)) == side.copy_confirmed_words()
  expect words_on(now.side(language.other())) == words_on(was.side(language.other()))
  expect now.is_confirmed() == was.is_confirmed()
  expect (after == before) == has_its_paragraphs(side)
}

test "after any edits, any side gets back its confirmed paragraphs, as they were split and joined" (
  seed: u64,
) {
  var author = Author(seed), draft = Draft.empty()
  for _ in 0..6 {
    for _ in 0..20 { _ = author.next_edit(draft).apply(edit draft) }
    for at in 0..draft.pairings.size {
      for language in Language.all { check_restoring(draft, at, language) }
    }
  }
}

// The words that each paragraph had when it was last confirmed. After a split or a join, it takes a
// comparison to say, so those paragraphs are left out until they're confirmed again.
fn note_own_words(edit own: Map<ParagraphId, List<Text>>, step: Edit, after: Draft) {
  if step is :split(_, target, _) | :join(_, target, _) { _ = own.swap_remove(target.id) }
  :confirm(id, _) = step else return
  for language in Language.all {
    for each in side_in(after, id, language).paragraphs { own[each.id] = each.words }
  }
}

test "unless paragraphs are moved, the words that one has lost stay in its pairing" (seed: u64) {
  var author = Author(seed), draft = Draft.empty(), own = Map<ParagraphId, List<Text>>()
  for _ in 0..200 {
    step = author.next_edit(draft)
    if step is :move(_, _, _) { continue }
    _ = step.apply(edit draft)
    note_own_words(edit own, step, draft)
    for side in draft.pairings.flat_map(each => [copy each.en, copy each.fr]) {
      for each in side.paragraphs {
        expect (own.get(each.id) else []).all(word => side.copy_confirmed_words().has(word))
      }
    }
  }
}
