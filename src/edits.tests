// Makes up valid edits for a draft, as data, so that a test can also send them to a model or to the
// server. No word is used twice.
import random
import ./draft { Draft, Place }
import ./language { Language }
import ./pairing { PairingId, Side }
import ./paragraph { Paragraph }
import ./words { Words }

// Each paragraph is as its editor read it.
pub type Edit =
  | add(language: Language, words: Words, place: Place)
  | rewrite(language: Language, target: Paragraph, words: Words)
  | remove(language: Language, target: Paragraph)
  | split(language: Language, target: Paragraph, at: Size)
  | join(language: Language, target: Paragraph, next: Paragraph)
  | move(language: Language, target: Paragraph, place: Place)
  | comment(target: Paragraph, start: Size, end: Size?)
  | move_pairing(id: PairingId, before: PairingId?)
  | restore(language: Language, id: PairingId, version: Int)
  | confirm(id: PairingId, version: Int)
  | merge(id: PairingId, next: PairingId)
  | divide(id: PairingId, version: Int, en: Size, fr: Size)

// Returns the id of the paragraph, comment or pairing that it made, if it was asked to make one.
pub fn Edit.apply(self, edit to: Draft) -> Int? {
  match self {
    :add(language, written, place) => return Int(to.add(language, written, place))
    :rewrite(language, target, written) => to.rewrite(language, target.id, target.version, written)
    :remove(language, target) => to.remove(language, target.id, target.version)
    :split(language, target, at) => return Int(to.split(language, target.id, target.version, at))
    :join(language, target, next) =>
      to.join(language, target.id, target.version, next.id, next.version)
    :move(language, target, place) => to.move(language, target.id, target.version, place)
    :comment(target, start, end) => return Int(to.comment(target.id, target.version, start, end).0)
    :move_pairing(id, before) => to.move_pairing(id, before)
    :restore(language, id, version) => to.restore(language, id, version)
    :confirm(id, version) => to.confirm(id, version)
    :merge(id, next) => to.merge(id, next)
    :divide(id, version, en, fr) => return Int(to.divide(id, version, en, fr))
  }

  none
}

pub fn paragraphs_of(draft: Draft, language: Language) -> List<Paragraph> {
  draft.pairings.flat_map(each => copy each.side(language).paragraphs)
}

// A side's present words. The models read them here, and not through the code that they check.
pub fn words_on(side: Side) -> List<Text> { side.paragraphs.flat_map(each => copy each.words) }

pub type Author { rng: random.Rng, last_word: Int = 0 }

pub fn Author.new(seed: u64) -> Author { Author { rng: random.new(seed) } }

pub fn Author.next_edit(edit self, draft: Draft) -> Edit {
  loop {
    language = Language.all[@rng.below(2)]
    chosen = match @rng.below(15) {
      0..=2 =>
        some(Edit.add(language, Words(@new_words(1 + @rng.below(4))), @any_place(draft, language)))
      3..=6 => @pairing_edit(draft)
      7 => @restoration(draft, language)
      else => @paragraph_edit(draft, language)
    }

    if chosen is some(valid) { return valid }
  }
}

// Some have what an accent, JSON or a SQL array could get wrong.
const endings: [Str] = ["", "", "é", "\u{a0}:", "\",", "\\", "'}"]

fn Author.new_words(edit self, count: Int) -> List<Text> {
  @last_word += count
  ending = endings[@rng.below(endings.size)]
  List.filled_by(count, i => "w{@last_word - i}{ending}")
}

// Goes before some paragraph or last, and half of the time names a pairing.
fn Author.any_place(edit self, draft: Draft, language: Language) -> Place {
  side = paragraphs_of(draft, language)
  before = side.get(@rng.below(side.size + 1))?.id
  if @rng.below(2) == 0 or draft.pairings.is_empty() { return Place { before } }
  if before is some(id) and @rng.below(2) == 0 {
    return Place { before, pairing: draft.pairings[draft.find(id).pairing].id }
  }

  Place { pairing: draft.pairings[@rng.below(draft.pairings.size)].id }
}

fn Author.paragraph_edit(edit self, draft: Draft, language: Language) -> Edit? {
  all = paragraphs_of(draft, language)
  if all.is_empty() { return none }
  at = @rng.below(all.size)
  target = all[at]
  start = @rng.below(target.words.size)
  end = start + @rng.below(target.words.size - start + 1)
  match @rng.below(7) {
    // This may replace words, add some, delete some or change nothing.
    0 => {
      written = target.words[..start] + @new_words(@rng.below(3)) + target.words[end..]
      :rewrite(language, target, try Words.of(written))
    }
    1 => :remove(language, target)
    2 => if start > 0 { :split(language, target, start) } else { none }
    3 => :join(language, target, try all.get(at + 1))
    4 => :comment(target, start, if end > start { end } else { none })
    else => :move(language, target, @any_place(draft, language))
  }
}

fn Author.pairing_edit(edit self, draft: Draft) -> Edit? {
  all = draft.pairings
  if all.is_empty() { return none }
  at = @rng.below(all.size)
  target = all[at]
  (en, fr) = (target.en.paragraphs.size, target.fr.paragraphs.size)
  match @rng.below(8) {
    0 => :move_pairing(target.id, all.get(@rng.below(all.size + 1))?.id)
    1 => :merge(target.id, try all.get(at + 1)?.id)
    2..=3 if min(en, fr) > 1 =>
      :divide(target.id, target.version, 1 + @rng.below(en - 1), 1 + @rng.below(fr - 1))
    else => if min(en, fr) > 0 { :confirm(target.id, target.version) } else { none }
  }
}

// The words of a paragraph that has moved away would come back as a second copy, so only
// confirmed.tests restores those.
fn Author.restoration(edit self, draft: Draft, language: Language) -> Edit? {
  target = try @rng.choice(draft.pairings.filter(each => {
    confirmed = each.side(language).copy_confirmed_words()
    elsewhere = draft.pairings
      .filter(other => other.id != each.id)
      .flat_map(other => other.side(language).copy_words())
    not words.is_blank(confirmed)
      and Set.of(confirmed + elsewhere).size == confirmed.size + elsewhere.size
  }))

  :restore(language, target.id, target.version)
}
