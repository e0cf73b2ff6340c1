// Runs generated edits on a draft, beside a model that knows nothing of pairings or marks: two
// plain lists of paragraphs, and the passages that a reviser has approved. No word is used twice.
import random
import ./draft { Draft, Place }
import ./language { Language }
import ./pairing { Pairing }
import ./paragraph { CommentId, Paragraph, ParagraphId }
import ./words { Words }

data Plain { id: ParagraphId, words: List<Text> }
data Passage { en: List<Text>, fr: List<Text> }

data Model {
  sides: Map<Language, List<Plain>> = Map.of_pairs([(Language.en, []), (Language.fr, [])]),
  approved: List<Passage> = [],
  commented: List<(CommentId, Text)> = [],
  last_word: Int = 0,
}

fn Model.new_words(edit self, count: Int) -> Words {
  @last_word += count
  Words(List.filled_by(count, i => "w{@last_word - i}"))
}

// Whether it's one or more approved passages, end to end.
fn Model.has_approved(self, en: [Text], fr: [Text]) -> Bool {
  if en.is_empty() or fr.is_empty() { return false }
  @approved.any(first => {
    rest_en = en.strip_prefix(first.en) else return false
    rest_fr = fr.strip_prefix(first.fr) else return false
    (rest_en.is_empty() and rest_fr.is_empty()) or @has_approved(rest_en, rest_fr)
  })
}

fn passage_of(shown: Pairing) -> Passage {
  Passage {
    en: shown.en.paragraphs.flat_map(each => copy each.words),
    fr: shown.fr.paragraphs.flat_map(each => copy each.words),
  }
}

fn listed(notice: Draft, language: Language) -> List<Paragraph> {
  notice.pairings.flat_map(each => copy each.side(language).paragraphs)
}

fn plain(notice: Draft, language: Language) -> List<Plain> {
  listed(notice, language).map(each => Plain { id: each.id, words: each.words })
}

data Run { rng: random.Rng, notice: Draft = Draft.empty(), model: Model = Model {} }

// Goes before some paragraph or last, and half of the time names that paragraph's pairing.
fn Run.any_place(edit self, language: Language) -> (Place, Size) {
  side = plain(@notice, language)
  at = @rng.below(side.size + 1)
  before = side.get(at)?.id
  if @rng.below(2) == 0 or @notice.pairings.is_empty() { return (Place { before }, at) }
  if before is some(id) {
    return (Place { before, pairing: @notice.pairings[@notice.find(id).pairing].id }, at)
  }

  host = @rng.below(@notice.pairings.size)
  up_to_host = @notice.pairings[..host + 1].sum(each => each.side(language).paragraphs.size)
  (Place { pairing: @notice.pairings[host].id }, up_to_host)
}

fn Run.add(edit self, language: Language) {
  (place, at) = @any_place(language)
  written = @model.new_words(1 + @rng.below(4))
  @model.sides[language].insert(at, Plain {
    id: @notice.add(language, written, place),
    words: written,
  })
}

type Edit = rewrite | remove | split | join | move | comment

fn Run.edit_paragraph(edit self, language: Language, kind: Edit) {
  all = listed(@notice, language)
  if all.is_empty() { return }
  at = @rng.below(all.size)
  (target, word) = (all[at], @rng.below(all[at].words.size))
  match kind {
    :rewrite => {
      written = Words(target.words[..word] + @model.new_words(1) + target.words[word + 1..])
      @notice.rewrite(language, target.id, target.version, written)
      @model.sides[language][at].words = written
    }
    :remove => {
      @notice.remove(language, target.id, target.version)
      @model.sides[language].remove(at)
    }
    :split => if word > 0 {
      id = @notice.split(language, target.id, target.version, word)
      rest = @model.sides[language][at].words.split_off(word)
      @model.sides[language].insert(at + 1, Plain { id, words: rest })
    }
    :join => if all.get(at + 1) is some(next) {
      @notice.join(language, target.id, target.version, next.id, next.version)
      rest = @model.sides[language].remove(at + 1).words
      @model.sides[language][at].words.append(rest)
    }
    :move => {
      (place, to) = @any_place(language)
      @notice.move(language, target.id, target.version, place)
      moved = @model.sides[language].remove(at)
      @model.sides[language].insert(if to > at { to - 1 } else { to }, moved)
      @accept_new_order(language.other())
    }
    :comment => {
      (id, _) = @notice.comment(target.id, target.version, word, none)
      for each in target.words[word..] { @model.commented.push((id, each)) }
    }
  }
}

// A move may reorder the other language, but can't otherwise change it.
fn Run.accept_new_order(edit self, language: Language) {
  now = plain(@notice, language)
  expect now.sorted_by(each => Int(each.id))
    == @model.sides[language].sorted_by(each => Int(each.id))
  @model.sides[language] = now
}

type Revision = confirm | merge | divide

fn Run.revise(edit self, kind: Revision) {
  if @notice.pairings.is_empty() { return }
  at = @rng.below(@notice.pairings.size)
  target = copy @notice.pairings[at]
  fewest = min(target.en.paragraphs.size, target.fr.paragraphs.size)
  match kind {
    :confirm => if fewest > 0 {
      @notice.confirm(target.id, target.version)
      expect @notice.pairings[at].is_confirmed()
      @model.approved.push_unique(passage_of(target))
    }
    :merge => if @notice.pairings.get(at + 1)?.id is some(next) { @notice.merge(target.id, next) }
    :divide => if fewest > 1 {
      _ = @notice.divide(target.id, target.version, 1 + @rng.below(fewest - 1), 1)
      if target.is_confirmed() {
        for half in @notice.pairings[at..at + 2] { @model.approved.push_unique(passage_of(half)) }
      }
    }
  }
}

fn Run.check(self) {
  all = listed(@notice, :en) + listed(@notice, :fr)
  for language in Language.all { expect plain(@notice, language) == @model.sides[language] }
  expect Set.of(all.map(each => each.id)).size == all.size
  expect Set.of(@notice.pairings.map(each => each.id)).size == @notice.pairings.size

  for each in @notice.pairings {
    passage = passage_of(each)
    expect passage.en.size + passage.fr.size > 0
    if each.is_confirmed() { expect @model.has_approved(passage.en, passage.fr) }
  }

  for each in all {
    for _, span in each.comments { expect span.end <= each.words.size }
    for (id, word) in @model.commented {
      if each.words.find(word) is some(at) {
        expect each.comments.get(id) is some(span) and span.start <= at < span.end
      }
    }
  }
}

test "any edits keep the words, the comments and the reviser's say" (seed: u64) {
  var run = Run { rng: random.new(seed) }
  for _ in 0..80 {
    language = Language.all[run.rng.below(2)]
    match run.rng.below(12) {
      0..=2 => run.add(language)
      3..=4 => run.revise(:confirm)
      5 => run.revise(Revision.all[run.rng.below(Revision.all.size)])
      else => run.edit_paragraph(language, Edit.all[run.rng.below(Edit.all.size)])
    }

    run.check()
  }
}
