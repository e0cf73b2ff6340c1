// A pairing is some English paragraphs and the French ones that match them. Only this module can
// change one, so it alone decides what's out of date, and what is confirmed.
import json { Json }
import sql { Row }
import ./confirmed { Confirmed }
import ./language { Language }
import ./limits
import ./lists
import ./paragraph {
  CommentId, Paragraph, ParagraphId, has_joined, has_split, are_new_or_rewrites, are_unique,
  has_blank, keeps_track,
}
import ./refusal { Refusal }
import ./spans { Span }
import ./words { Words }

pub type PairingId = distinct Int
pub PairingId is Json
pub PairingId is Row

// A side needs a look if the other side's words have changed since a reviser confirmed them. Each
// paragraph has a mark too, since a join can bring stale and current paragraphs into one side.
pub data Side {
  paragraphs: List<Paragraph> = [],
  needs_look: Bool = false,
  confirmed: List<Confirmed> = [],  // Its paragraphs when a reviser last confirmed them.
}

pub fn Side.is_empty(self) -> Bool { @paragraphs.is_empty() }

pub spec fn Side.words(self) -> [Text] { @paragraphs.flat_map(paragraph => paragraph.words) }

// `words` is only for claims, so code that runs takes this copy.
pub fn Side.copy_words(self) -> List<Text> {
  claim result == @words()

  @paragraphs.flat_map(paragraph => copy paragraph.words)
}

pub spec fn Side.confirmed_words(self) -> [Text] { confirmed.words_in(@confirmed) }

// Likewise, this is `confirmed_words` for code that runs.
pub fn Side.copy_confirmed_words(self) -> List<Text> {
  claim result == @confirmed_words()

  @confirmed.flat_map(each => copy each.words)
}

pub fn Side.is_unchanged(self) -> Bool { confirmed.is_same(@confirmed, @paragraphs) }

pub spec fn Side.contents(self) -> [Paragraph] { @paragraphs.map(paragraph => paragraph.content()) }

// Whether they have the same paragraphs, words and marks. Their comments may differ.
pub spec fn Side.reads_as(self, other: Side) -> Bool {
  @needs_look == other.needs_look
    and @paragraphs.size == other.paragraphs.size
    and every at, paragraph in @paragraphs {
      paragraph.id == other.paragraphs[at].id
        and paragraph.words == other.paragraphs[at].words
        and paragraph.is_out_of_date == other.paragraphs[at].is_out_of_date
    }
}

fn Side.shows_its_marks(self) -> Bool {
  @needs_look or @paragraphs.all(paragraph => not paragraph.is_out_of_date)
}

fn Side.mark(edit self, is_out_of_date: Bool) {
  claim @needs_look == is_out_of_date and @paragraphs.size == (old @paragraphs).size
  claim every at, paragraph in @paragraphs {
    identical(paragraph, Paragraph { ..(old @paragraphs)[at], is_out_of_date })
  }

  claim identical(@contents(), (old self).contents())
  claim @words() == (old self).words() and @confirmed == old @confirmed

  @needs_look = is_out_of_date
  for edit paragraph in @paragraphs { paragraph.is_out_of_date = is_out_of_date }
}

fn Side.confirm(edit self) {
  @mark(false)
  @confirmed = confirmed.of(@paragraphs)
}

fn Side.split(edit self, at: Size, word: Size, id: ParagraphId) {
  require at < @paragraphs.size and 0 < word < @paragraphs[at].words.size
  claim has_split(old @paragraphs, @paragraphs, at, word, id)
  claim @words() == (old self).words() and @needs_look == old @needs_look
  claim not @is_empty() and (@shows_its_marks() or not (old self).shows_its_marks())

  confirmed.split(edit @confirmed, @paragraphs[at], at, word, id)
  rest = @paragraphs[at].split_off(word, id)
  @paragraphs.insert(at + 1, rest)
  proof one_break_keeps_words(old self, self, at)
}

fn Side.join(edit self, at: Size) {
  require at + 1 < @paragraphs.size
  claim has_joined(old @paragraphs, @paragraphs, at)
  claim @words() == (old self).words() and @needs_look == old @needs_look
  claim not @is_empty() and (@shows_its_marks() or not (old self).shows_its_marks())

  next = @paragraphs.remove(at + 1)
  confirmed.join(edit @confirmed, @paragraphs[at].id, next.id, at)
  @paragraphs[at].append(next)
  proof one_break_keeps_words(self, old self, at)
}

proof fn one_break_keeps_words(joined: Side, parted: Side, at: Int) {
  require 0 <= at < joined.paragraphs.size and parted.paragraphs.size == joined.paragraphs.size + 1
  require identical(parted.paragraphs[..at], joined.paragraphs[..at])
  require identical(parted.paragraphs[at + 2..], joined.paragraphs[at + 1..])
  require joined.paragraphs[at].words
    == parted.paragraphs[at].words + parted.paragraphs[at + 1].words
  claim joined.words() == parted.words()

  (whole, parts) = (joined.paragraphs, parted.paragraphs)
  prove identical(parts, whole[..at] + [parts[at]] + [parts[at + 1]] + whole[at + 1..])
}

fn Side.append(edit self, take next: Side) {
  confirmed.release_ids(edit @confirmed, @paragraphs, next.confirmed)
  confirmed.release_ids(edit next.confirmed, next.paragraphs, @confirmed)
  @needs_look = @needs_look or next.needs_look
  @paragraphs.append(next.paragraphs)
  @confirmed.append(next.confirmed)
}

// Whether the confirmed paragraphs are cut just before the first that the second half has. If it
// has none, the first half has them all.
pub spec fn Side.divides_into(self, first: Side, second: Side) -> Bool {
  first.confirmed + second.confirmed == @confirmed
    and if @is_unchanged() {
      first.is_unchanged() and second.is_unchanged()
    } else {
      (every each in first.confirmed { not each.is_among(second.paragraphs) })
        and (second.confirmed.is_empty() or second.confirmed[0].is_among(second.paragraphs))
    }
}

fn Side.split_off(edit self, at: Size) -> Side {
  require at <= @paragraphs.size
  claim identical(@paragraphs + result.paragraphs, old @paragraphs) and @paragraphs.size == at
  claim @needs_look == old @needs_look and result.needs_look == old @needs_look
  claim (old self).divides_into(self, result)

  staying = if @is_unchanged() { at } else { confirmed.count_before(@confirmed, @paragraphs[at..]) }
  paragraphs = @paragraphs.split_off(at)
  Side { paragraphs, needs_look: @needs_look, confirmed: @confirmed.split_off(staying) }
}

// Whether it has just the paragraphs that `before` had confirmed, unless one of those is blank.
pub spec fn Side.is_restore_of(self, before: Side, last_id: Int) -> Bool {
  are_new_or_rewrites(@paragraphs, before.paragraphs, last_id)
    and (confirmed.are_restored(
      @paragraphs, before.confirmed, before.paragraphs, last_id, @needs_look,
    ) or any each in before.confirmed { not words.can_be_read(each.words) })
}

// A paragraph that comes back takes the id after `last_id`.
fn Side.restore(edit self, wanted: [Confirmed], edit last_id: Int) {
  claim @words() == confirmed.words_in(wanted) and @confirmed_words() == confirmed.words_in(wanted)
  claim confirmed.are_restored(@paragraphs, wanted, old @paragraphs, old last_id, @needs_look)
  claim are_new_or_rewrites(@paragraphs, old @paragraphs, old last_id)
  claim keeps_track(old @paragraphs, old last_id, @paragraphs, last_id)
  claim @shows_its_marks() or not (old self).shows_its_marks()

  var restored = List<Paragraph>()
  for done, each in wanted {
    // The side holds just the paragraphs that are yet to be taken, so none is taken twice.
    invariant every own in @paragraphs {
      any was in old @paragraphs { identical(own, was) }
    }

    invariant every was in old @paragraphs {
      (any own in @paragraphs { own.id == was.id })
        or any earlier in 0..done { wanted[earlier].id == was.id }
    }

    invariant if are_unique(old @paragraphs, old last_id) {
      are_unique(@paragraphs, old last_id) and every now in restored {
        every own in @paragraphs { own.id != now.id }
      }
    }

    at = @paragraphs.find_where(own => own.id == each.id) else {
      last_id += 1
      id = ParagraphId(last_id)
      restored.push(Paragraph { id, words: each.words, is_out_of_date: @needs_look })
      continue
    }

    var own = @paragraphs.remove(at)
    if own.words != each.words { own.rewrite(each.words) }
    restored.push(own)
  }

  @paragraphs = restored
  @confirmed = confirmed.of(@paragraphs)
}

pub type Pairing {
  pub readonly id: PairingId,
  pub readonly version: Int,  // It rises whenever the paragraphs or their marks change.
  pub readonly en: Side,
  pub readonly fr: Side,
}
  claim is_consistent(@en, @fr)
  claim hides_no_change(@en, @fr)
  claim every pub method { @follows(old self) }
  claim every pub method except [confirm, absorb, divide] {
    @en.confirmed_words() == (old @en).confirmed_words()
      and @fr.confirmed_words() == (old @fr).confirmed_words()
  }

  // Rewriting, adding, removing and reordering leave the confirmed paragraphs exactly as they were.
  claim every pub method except [confirm, absorb, divide, split, join, restore] {
    @en.confirmed == (old @en).confirmed and @fr.confirmed == (old @fr).confirmed
  }

// Whether it's a later state of `before`. If the version is the same, so is all that a reviser
// read.
pub spec fn Pairing.follows(self, before: Pairing) -> Bool {
  @id == before.id
    and @version >= before.version
    and (@version > before.version or (@en.reads_as(before.en) and @fr.reads_as(before.fr)))
}

// A stale paragraph or a missing language always leaves a side to be looked at. So a join can't
// hide either one in a pairing that was confirmed.
fn is_consistent(en: Side, fr: Side) -> Bool {
  en.shows_its_marks()
    and fr.shows_its_marks()
    and (en.needs_look or fr.needs_look or not (en.is_empty() or fr.is_empty()))
}

// A side whose paragraphs aren't the confirmed ones always leaves the other to be looked at.
spec fn hides_no_change(en: Side, fr: Side) -> Bool {
  (fr.needs_look or en.is_unchanged()) and (en.needs_look or fr.is_unchanged())
}

pub fn Pairing.untranslated(id: PairingId, language: Language, take first: Paragraph) -> Pairing {
  claim result.en.confirmed.is_empty() and result.fr.confirmed.is_empty()

  written = Side { needs_look: first.is_out_of_date, paragraphs: [first] }
  missing = Side { needs_look: true }
  match language {
    :en => Pairing { id, version: 1, en: written, fr: missing }
    :fr => Pairing { id, version: 1, en: missing, fr: written }
  }
}

pub fn Pairing.side(self, language: Language) -> read Side {
  if language == :en { @en } else { @fr }
}

pub fn Pairing.is_confirmed(self) -> Bool { not @en.needs_look and not @fr.needs_look }

// Whether everything that translates this language is marked.
pub spec fn Pairing.has_stale_counterparts(self, language: Language) -> Bool {
  other = @side(language.other())
  other.needs_look and every paragraph in other.paragraphs { paragraph.is_out_of_date }
}

// Whether it's `before` with these paragraphs in one language, and the same ones in the other.
pub spec fn Pairing.is_edit_of(
  self,
  before: Pairing,
  language: Language,
  contents: [Paragraph],
) -> Bool {
  @id == before.id
    and identical(@side(language).contents(), contents)
    and identical(@side(language.other()).contents(), before.side(language.other()).contents())
}

// Every change to a side's words goes through here.
fn Pairing.change_words(edit self, language: Language, change: fn(edit Side)) {
  if language == :en {
    change(edit @en)
    @fr.mark(true)
  } else {
    change(edit @fr)
    @en.mark(true)
  }

  @version += 1
}

pub fn Pairing.insert(edit self, language: Language, at: Size, take paragraph: Paragraph) {
  require at <= @side(language).paragraphs.size
  claim @has_stale_counterparts(language) and @version > old @version
  claim @is_edit_of(
    old self,
    language,
    lists.inserted((old self).side(language).contents(), at, paragraph.content()),
  )

  @change_words(language, side => {
    side.needs_look = side.needs_look or paragraph.is_out_of_date
    side.paragraphs.insert(at, Paragraph { ..paragraph, is_out_of_date: side.needs_look })
  })
}

pub fn Pairing.rewrite(edit self, language: Language, at: Size, words: Words) {
  require at < @side(language).paragraphs.size
  claim @side(language).paragraphs[at].words == words
  claim if (old self).side(language).paragraphs[at].words == words {
    identical(self, old self)
  } else {
    @has_stale_counterparts(language) and @version > old @version
  }

  claim @is_edit_of(
    old self,
    language,
    (old self).side(language).contents().with_item_at(at, @side(language).paragraphs[at].content()),
  )

  claim @side(language).paragraphs[at].is_rewrite_of((old self).side(language).paragraphs[at])

  // Rewriting a stale translation doesn't make it current.
  claim @side(language).needs_look == (old self).side(language).needs_look

  if @side(language).paragraphs[at].words == words { return }
  @change_words(language, side => side.paragraphs[at].rewrite(words))
}

pub fn Pairing.remove(edit self, language: Language, at: Size) {
  require at < @side(language).paragraphs.size
  claim @has_stale_counterparts(language) and @version > old @version
  claim @is_edit_of(old self, language, (old self).side(language).contents().without(at))

  @change_words(language, side => { side.paragraphs.remove(at) })
}

// Moves a paragraph to just before the one that's now at `before`, or last if that's the side's
// size.
pub fn Pairing.reorder(edit self, language: Language, from: Size, before: Size) {
  require from < @side(language).paragraphs.size and before <= @side(language).paragraphs.size
  claim if before == from or before == from + 1 {
    identical(self, old self)
  } else {
    @has_stale_counterparts(language) and @version > old @version
  }

  claim @is_edit_of(
    old self,
    language,
    lists.moved_before((old self).side(language).contents(), from, before),
  )

  if before == from or before == from + 1 { return }
  @change_words(language, side => lists.move_before(edit side.paragraphs, from, before))
}

// Whether one side has exactly its confirmed words, and needs a look if it did before. The other
// has the same paragraphs.
pub spec fn Pairing.has_restored(self, before: Pairing, language: Language) -> Bool {
  @is_edit_of(before, language, @side(language).contents())
    and @side(language).words() == before.side(language).confirmed_words()
    and @side(language).needs_look == before.side(language).needs_look
}

// Gives a side its confirmed paragraphs again.
pub fn Pairing.restore(edit self, language: Language, edit last_id: Int) {
  require not words.is_blank(@side(language).copy_confirmed_words())
  claim if succeeds {
    (was, now) = ((old self).side(language), @side(language))
    @has_restored(old self, language)
      and now.is_restore_of(was, old last_id)
      and (has_blank(was.paragraphs) or not has_blank(now.paragraphs))
      and keeps_track(was.paragraphs, old last_id, now.paragraphs, last_id)
      and not now.is_empty()
      and @has_stale_counterparts(language)
      and @version > old @version
  } else {
    fails Refusal.too_large and identical(self, old self) and last_id == old last_id
  }

  // A rewrite takes time for each word and each comment, so the sizes are checked first. A draft
  // can only fail with a Refusal, so this has another message than limits.check_paragraph's.
  wanted = confirmed.readable(@side(language).confirmed, @side(language).paragraphs)
  if not wanted.all(each => limits.fits_in_paragraph(words.spell(each.words).size)) {
    fail Refusal.too_large
  }

  @change_words(language, side => side.restore(wanted, edit last_id))
}

// A comment isn't a change, so it leaves the versions as they are.
pub fn Pairing.attach(edit self, language: Language, at: Size, comment: CommentId, span: Span) {
  require at < @side(language).paragraphs.size
  claim @version == old @version
    and @side(language).needs_look == (old self).side(language).needs_look
  claim identical(@side(language.other()), (old self).side(language.other()))
  claim {
    (before, after) = ((old self).side(language).paragraphs, @side(language).paragraphs)
    lists.differ_only_at(before, after, at, old_count: 1, count: 1)
      and after[at].has_gained(before[at], comment, span.start, span.end)
  }

  edit side = if language == :en { @en } else { @fr }
  side.paragraphs[at].comments[comment] = span
}

pub fn Pairing.confirm(edit self, version_read: Int) {
  claim succeeds
    == (version_read == old @version and not (old @en).is_empty() and not (old @fr).is_empty())
  claim if succeeds { @is_confirmed() } else { identical(self, old self) }
  claim if succeeds {
    confirmed.is_same(@en.confirmed, (old @en).paragraphs)
      and confirmed.is_same(@fr.confirmed, (old @fr).paragraphs)
  }

  if version_read != @version { fail Refusal.changed_since_read }
  if @en.is_empty() or @fr.is_empty() { fail Refusal.one_sided }
  if @is_confirmed() { return }

  @en.confirm()
  @fr.confirm()
  @version += 1
}

// Whether only this language's paragraph breaks differ.
pub spec fn differs_only_in_breaks(before: Pairing, after: Pairing, language: Language) -> Bool {
  after.side(language).words() == before.side(language).words()
    and after.side(language).needs_look == before.side(language).needs_look
    and identical(after.side(language.other()), before.side(language.other()))
}

pub fn Pairing.split(edit self, language: Language, at: Size, word: Size, id: ParagraphId) {
  require at < @side(language).paragraphs.size
  require 0 < word < @side(language).paragraphs[at].words.size
  claim differs_only_in_breaks(old self, self, language) and @version > old @version
  claim has_split((old self).side(language).paragraphs, @side(language).paragraphs, at, word, id)

  if language == :en { @en.split(at, word, id) } else { @fr.split(at, word, id) }
  @version += 1
}

// Joins a paragraph to the one after it.
pub fn Pairing.join(edit self, language: Language, at: Size) {
  require at + 1 < @side(language).paragraphs.size
  claim differs_only_in_breaks(old self, self, language) and @version > old @version
  claim has_joined((old self).side(language).paragraphs, @side(language).paragraphs, at)

  if language == :en { @en.join(at) } else { @fr.join(at) }
  @version += 1
}

// Each paragraph keeps its own mark, so one that was current is still shown as current.
pub fn Pairing.absorb(edit self, take next: Pairing) {
  claim @version > old @version
  claim every language: Language {
    identical(
      @side(language).paragraphs,
      (old self).side(language).paragraphs + (old next).side(language).paragraphs,
    )
      and @side(language).needs_look
        == ((old self).side(language).needs_look or (old next).side(language).needs_look)
      and @side(language).confirmed_words()
        == (old self).side(language).confirmed_words() + (old next).side(language).confirmed_words()
  }

  @en.append(next.en)
  @fr.append(next.fr)
  @version += 1
}

// Keeps this many paragraphs in each language, and returns the rest as a new pairing. Nothing says
// which half translates a change, so a side that needed a look needs one in both.
pub fn Pairing.divide(edit self, version_read: Int, en: Size, fr: Size, id: PairingId) -> Pairing {
  claim if succeeds {
    version_read == old @version and every language: Language {
      identical(
        @side(language).paragraphs + result.side(language).paragraphs,
        (old self).side(language).paragraphs,
      )
        and @side(language).needs_look == (old self).side(language).needs_look
        and result.side(language).needs_look == (old self).side(language).needs_look
        and (old self).side(language).divides_into(@side(language), result.side(language))
    }
  }

  if version_read != @version { fail Refusal.changed_since_read }
  if not (0 < en < @en.paragraphs.size and 0 < fr < @fr.paragraphs.size) {
    fail Refusal.half_is_one_sided
  }

  @version += 1
  Pairing { id, version: 1, en: @en.split_off(en), fr: @fr.split_off(fr) }
}

// ## Saving and loading
// By `hides_no_change`, a side's confirmed paragraphs are its present ones unless the other side
// needs a look. So they're only saved then, and otherwise loading copies the present ones.

pub fn Pairing.confirmed_to_save(self, language: Language) -> [Confirmed] {
  if @side(language.other()).needs_look { @side(language).confirmed } else { [] }
}

// Returns none if the marks disagree, which no edit can bring about.
pub fn Pairing.from_saved(id: PairingId, version: Int, take en: Side, take fr: Side) -> Pairing? {
  if not fr.needs_look { en.confirmed = confirmed.of(en.paragraphs) }
  if not en.needs_look { fr.confirmed = confirmed.of(fr.paragraphs) }
  if is_consistent(en, fr) { Pairing { id, version, en, fr } } else { none }
}

// ## Status

pub type Status =
  | confirmed
  | english_missing
  | french_missing
  | english_out_of_date
  | french_out_of_date
  | both_rewritten

pub Status is Json

pub fn Pairing.status(self) -> Status {
  claim (result == :confirmed) == @is_confirmed()

  if @en.is_empty() { return :english_missing }
  if @fr.is_empty() { return :french_missing }
  status_of_marks(@en.needs_look, @fr.needs_look)
}

table status_of_marks(english_needs_look: Bool, french_needs_look: Bool) -> Status {
  false | false => :confirmed
  true  | false => :english_out_of_date
  false | true  => :french_out_of_date
  true  | true  => :both_rewritten
}
