// Runs generated edits on a draft, beside a model that knows nothing of pairings or marks: two
// plain lists of paragraphs, and the passages that a reviser has approved.
import ./draft { Draft, Place }
import ./edits { Author, Edit, paragraphs_of, words_on }
import ./language { Language }
import ./pairing { Pairing, PairingId }
import ./paragraph { CommentId, Paragraph, ParagraphId }

data Plain { id: ParagraphId, words: List<Text> }
data Passage { en: List<Text>, fr: List<Text> }

data Model {
  sides: Map<Language, List<Plain>> = Map.of_pairs([(Language.en, []), (Language.fr, [])]),
  approved: List<Passage> = [],
  commented: List<(CommentId, Text)> = [],
  flagged: Set<CommentId> = Set(),
}

// Whether it's one or more approved passages, end to end.
fn Model.has_approved(self, en: [Text], fr: [Text]) -> Bool {
  if en.is_empty() or fr.is_empty() { return false }
  @approved.any(first => {
    rest_en = en.strip_prefix(first.en) else return false
    rest_fr = fr.strip_prefix(first.fr) else return false
    (rest_en.is_empty() and rest_fr.is_empty()) or @has_approved(rest_en, rest_fr)
  })
}

fn passage_of(shown: Pairing) -> Passage {
  Passage { en: words_on(shown.en), fr: words_on(shown.fr) }
}

fn plain(draft: Draft, language: Language) -> List<Plain> {
  paragraphs_of(draft, language).map(each => Plain { id: each.id, words: each.words })
}

fn words_under(comment: CommentId, shown: Paragraph) -> Text {
  span = shown.comments[comment]
  shown.words[span.start..span.end].join(" ")
}

fn Model.position(self, language: Language, id: ParagraphId) -> Size {
  @sides[language].find_where(each => each.id == id) else panic("no such paragraph")
}

fn Model.position_of_place(self, draft: Draft, language: Language, place: Place) -> Size {
  if place.before is some(id) { return @position(language, id) }
  host =
    draft.pairings.find_where(each => each.id == place.pairing) else return @sides[language].size
  draft.pairings[..host + 1].sum(each => each.side(language).paragraphs.size)
}

// Makes the edit in both the draft and the model.
fn Model.apply(edit self, edit draft: Draft, step: Edit) {
  before = copy draft
  new_id = step.apply(edit draft) else 0
  match step {
    :add(language, words, place) => {
      at = @position_of_place(before, language, place)
      @sides[language].insert(at, Plain { id: ParagraphId(new_id), words })
    }
    :rewrite(language, target, words) => {
      at = @position(language, target.id)
      @sides[language][at].words = words
      rewritten = paragraphs_of(draft, language)[at]
      for id, _ in target.comments {
        if words_under(id, rewritten) != words_under(id, target) { @flagged.add(id) }
      }
    }
    :remove(language, target) => {
      at = @position(language, target.id)
      @sides[language].remove(at)
      for id, _ in target.comments { @flagged.add(id) }
    }
    :split(language, target, word) => {
      at = @position(language, target.id)
      rest = @sides[language][at].words.split_off(word)
      @sides[language].insert(at + 1, Plain { id: ParagraphId(new_id), words: rest })
    }
    :join(language, target, _) => {
      at = @position(language, target.id)
      rest = @sides[language].remove(at + 1).words
      @sides[language][at].words.append(rest)
    }
    :move(language, target, place) => {
      (at, to) = (@position(language, target.id), @position_of_place(before, language, place))
      moved = @sides[language].remove(at)
      @sides[language].insert(if to > at { to - 1 } else { to }, moved)
      @accept_new_order(draft, language.other())
    }
    :comment(target, start, end) => for word in target.words[start..(end else target.words.size)] {
      @commented.push((CommentId(new_id), word))
    }
    :move_pairing(id, next) => {
      ids = draft.pairings.map(each => each.id)
      expect next == id or ids.get(1 + (ids.find(id) else panic("it has gone"))) == next
      for language in Language.all { @accept_new_order(draft, language) }
    }
    :confirm(id, _) => {
      expect draft.pairings.any(each => each.id == id and each.is_confirmed())
      for each in before.pairings {
        if each.id == id { @approved.push_unique(passage_of(each)) }
      }
    }
    :restore(language, id, _) => @restore(before, draft, language, id)
    :merge(_, _) => {}
    :divide(id, _, _, _) => if before.pairings.any(each => each.id == id and each.is_confirmed()) {
      for half in draft.pairings {
        if half.id == id or Int(half.id) == new_id { @approved.push_unique(passage_of(half)) }
      }
    }
  }
}

// The side's paragraphs give way to ones that spell its confirmed words. confirmed.tests checks
// which paragraph has which.
fn Model.restore(edit self, before: Draft, draft: Draft, language: Language, id: PairingId) {
  at = before.pairings.find_where(each => each.id == id) else panic("no such pairing")
  (was, now) = (before.pairings[at].side(language), draft.pairings[at].side(language))
  expect words_on(now) == was.copy_confirmed_words()

  end = @position_of_place(before, language, Place { pairing: id })
  restored = now.paragraphs.map(each => Plain { id: each.id, words: each.words })
  @sides[language] =
    @sides[language][..end - was.paragraphs.size] + restored + @sides[language][end..]

  var stayed = List<Text>()
  for each in was.paragraphs {
    other = now.paragraphs.first_where(other => other.id == each.id) else {
      for comment, _ in each.comments { @flagged.add(comment) }
      continue
    }

    common = each.words.filter(word => other.words.has(word))
    is_reordered = common != other.words.filter(word => each.words.has(word))
    stayed.extend(common)
    for comment, _ in each.comments {
      if words_under(comment, other) == words_under(comment, each) { continue }
      @flagged.add(comment)

      // As in any rewrite, one whose words were both moved and changed may not keep them all.
      if is_reordered {
        @commented.retain(((on, word)) => on != comment or not common.has(word))
      }
    }
  }

  // A comment doesn't return to a word that it had lost, or follow one to another paragraph.
  for (comment, word) in copy @commented {
    if was.copy_confirmed_words().has(word) and not stayed.has(word) {
      expect @flagged.has(comment)
      @commented.retain(each => each != (comment, word))
    }
  }
}

// A move may reorder a language, but can't otherwise change it.
fn Model.accept_new_order(edit self, draft: Draft, language: Language) {
  now = plain(draft, language)
  expect now.sorted_by(each => Int(each.id)) == @sides[language].sorted_by(each => Int(each.id))
  @sides[language] = now
}

fn Model.check(self, draft: Draft) {
  all = paragraphs_of(draft, :en) + paragraphs_of(draft, :fr)
  for language in Language.all { expect plain(draft, language) == @sides[language] }
  expect Set.of(all.map(each => each.id)).size == all.size
  expect Set.of(draft.pairings.map(each => each.id)).size == draft.pairings.size

  for each in draft.pairings {
    passage = passage_of(each)
    expect passage.en.size + passage.fr.size > 0
    if each.is_confirmed() { expect @has_approved(passage.en, passage.fr) }
  }

  for each in all {
    for _, span in each.comments { expect span.end <= each.words.size }
    for (id, word) in @commented {
      if each.words.find(word) is some(at) {
        expect each.comments.get(id) is some(span) and span.start <= at < span.end
      }
    }
  }

  // Whatever the edits were, a comment that has lost one of its words says so.
  expect draft.flagged == @flagged
  for (id, word) in @commented {
    expect draft.flagged.has(id) or all.any(each => each.words.has(word))
  }
}

test "any edits keep the words, the comments and the reviser's say" (seed: u64) {
  var author = Author(seed), draft = Draft.empty(), model = Model {}
  for _ in 0..80 {
    model.apply(edit draft, author.next_edit(draft))
    model.check(draft)
  }
}
