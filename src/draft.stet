// A notice as it's being edited. There's one list of pairings, and they hold the paragraphs. So a
// paragraph can't be outside a pairing, and the languages can't have different orders.
part draft_lemmas

import ./confirmed
import ./language { Language }
import ./lists
import ./pairing { Pairing, PairingId }
import ./paragraph {
  CommentId, Paragraph, ParagraphId, are_unique, has_blank, has_joined, has_split, keeps_track,
}
import ./refusal { Refusal }
import ./spans { Span }
import ./words { Words }

// Pairings, paragraphs and comments take their ids from one counter, so an id is never used again.
pub type Draft {
  pub readonly pairings: List<Pairing> = [],
  pub readonly last_id: Int = 0,
  // The comments whose words have changed. A comment may be on several paragraphs, or on none.
  pub readonly flagged: Set<CommentId> = Set(),
}
  claim every method { @last_id >= old @last_id }
  claim every method { pairings_follow(old @pairings, @pairings, old @last_id) }
  claim every method {
    if has_unique_pairings(old @pairings, old @last_id) { has_unique_pairings(@pairings, @last_id) }
  }

  // This only binds pub methods, so the private ones that `move` calls repeat it. The prover can't
  // prove it of `move` without that.
  claim every pub method except [confirm, split, join, merge, divide, comment] {
    confirms_nothing(old @pairings, @pairings)
  }

  claim every pub method {
    keeps_track_of_paragraphs(old @pairings, old @last_id, @pairings, @last_id)
  }

  // Only a confirmation adds a confirmed word, and only a removal or a move drops or reorders any.
  claim every method except [confirm] { confirms_no_word(old @pairings, @pairings) }
  claim every pub method except [confirm, remove, move, move_pairing] {
    keeps_confirmed_words(old @pairings, @pairings)
  }

  // A flag is never cleared, and only an edit that rewrites or removes a paragraph sets one.
  claim every method { @flagged.has_all(old @flagged) }
  claim every method except [rewrite, remove, restore] { @flagged == old @flagged }

// Whether no two have the same id, and none has an id that's yet to be given out.
pub spec fn has_unique_pairings(pairings: [Pairing], last_id: Int) -> Bool {
  pairings.all_distinct(pairing => pairing.id)
    and every pairing in pairings { Int(pairing.id) <= last_id }
}

// Whether each pairing either has a new id, or is a later state of one that was there.
pub spec fn pairings_follow(before: [Pairing], after: [Pairing], last_id: Int) -> Bool {
  every pairing in after {
    Int(pairing.id) > last_id or any earlier in before { pairing.follows(earlier) }
  }
}

// Whether no paragraph is repeated, changes its language, or has other words at the same version.
pub spec fn keeps_track_of_paragraphs(
  before: [Pairing],
  last_before: Int,
  after: [Pairing],
  last_after: Int,
) -> Bool {
  opaque
  keeps_track(contents_in(before, :en), last_before, contents_in(after, :en), last_after)
    and keeps_track(contents_in(before, :fr), last_before, contents_in(after, :fr), last_after)
    and keeps_track(all_contents(before), last_before, all_contents(after), last_after)
}

pub fn Draft.empty() -> Draft {
  claim has_unique_pairings(result.pairings, result.last_id)
  claim are_unique(all_contents(result.pairings), result.last_id)

  Draft {}
}

// The database's keys keep the ids apart, and `last_id` is saved with the rows that use it.
pub fn Draft.from_saved(
  take pairings: List<Pairing>,
  last_id: Int,
  take flagged: Set<CommentId>,
) -> Draft {
  Draft { pairings, last_id, flagged }
}

fn Draft.new_id(edit self) -> Int {
  @last_id += 1
  @last_id
}

// Whether each of the confirmed pairings was already there, exactly as it is now. That's what keeps
// an editor's words from being published with no reviser.
pub spec fn confirms_nothing(before: [Pairing], after: [Pairing]) -> Bool {
  every pairing in after { not pairing.is_confirmed() or before.has(pairing) }
}

pub spec fn confirmed_words_in(pairings: [Pairing], language: Language) -> [Text] {
  pairings.flat_map(pairing => pairing.side(language).confirmed_words())
}

pub spec fn keeps_confirmed_words(before: [Pairing], after: [Pairing]) -> Bool {
  confirmed_words_in(after, :en) == confirmed_words_in(before, :en)
    and confirmed_words_in(after, :fr) == confirmed_words_in(before, :fr)
}

pub spec fn times_confirmed(pairings: [Pairing], language: Language, word: Text) -> Int {
  pairings.sum(pairing => pairing.side(language).confirmed_words().count(each => each == word))
}

// Whether no word is among a language's confirmed words more often than it was.
pub spec fn confirms_no_word(before: [Pairing], after: [Pairing]) -> Bool {
  every language: Language, word: Text {
    times_confirmed(after, language, word) <= times_confirmed(before, language, word)
  }
}

// One language's paragraphs, as a reader sees them: in one list, with no pairings or marks.
pub spec fn contents_in(pairings: [Pairing], language: Language) -> [Paragraph] {
  pairings.flat_map(pairing => pairing.side(language).contents())
}

pub spec fn all_contents(pairings: [Pairing]) -> [Paragraph] {
  contents_in(pairings, :en) + contents_in(pairings, :fr)
}

// Whether one language now has these paragraphs, and the other has just those that it had.
pub spec fn Draft.is_edit_of(
  self,
  before: Draft,
  language: Language,
  contents: [Paragraph],
) -> Bool {
  identical(contents_in(@pairings, language), contents)
    and identical(
      contents_in(@pairings, language.other()),
      contents_in(before.pairings, language.other()),
    )
}

// ## Finding things

// A paragraph's pairing, and its position on its side of that.
pub data Spot { pairing: Size, language: Language, index: Size }

pub fn Draft.has_spot(self, spot: Spot) -> Bool {
  spot.pairing < @pairings.size
    and spot.index < @pairings[spot.pairing].side(spot.language).paragraphs.size
}

pub fn Draft.at(self, spot: Spot) -> read Paragraph {
  require @has_spot(spot)

  @pairings[spot.pairing].side(spot.language).paragraphs[spot.index]
}

// Where a position on one side of a pairing is, among all of that language's paragraphs.
pub spec fn position_in(pairings: [Pairing], language: Language, at: Int, index: Int) -> Int {
  require 0 <= at <= pairings.size

  contents_in(pairings[..at], language).size + index
}

pub spec fn Draft.position(self, spot: Spot) -> Int {
  require @has_spot(spot)

  position_in(@pairings, spot.language, spot.pairing, spot.index)
}

pub fn Draft.find(self, id: ParagraphId) -> Spot {
  claim if succeeds { @has_spot(result) and @at(result).id == id }
  claim succeeds == any pairing in @pairings {
    pairing.en.paragraphs.any(each => each.id == id)
      or pairing.fr.paragraphs.any(each => each.id == id)
  }

  for at, pairing in @pairings {
    for language in Language.all {
      if pairing.side(language).paragraphs.find_where(each => each.id == id) is some(index) {
        return Spot { pairing: at, language, index }
      }
    }
  }

  fail Refusal.no_such_paragraph
}

fn Draft.find_own(self, language: Language, id: ParagraphId) -> Spot {
  claim if succeeds {
    @has_spot(result) and @at(result).id == id and result.language == language
  }

  spot = @find(id)
  if spot.language != language { fail Refusal.other_language }
  spot
}

// An editor may change a paragraph that's in their language, and is still as they read it.
pub spec fn Draft.may_edit(self, language: Language, id: ParagraphId, version: Int) -> Bool {
  @find(id) returns spot and spot.language == language and @at(spot).version == version
}

fn Draft.find_as_read(self, language: Language, id: ParagraphId, version: Int) -> Spot {
  claim succeeds == @may_edit(language, id, version)
  claim if succeeds {
    @find(id) == result and @has_spot(result) and result.language == language
  }

  spot = @find_own(language, id)
  if @at(spot).version != version { fail Refusal.changed_since_read }
  spot
}

fn Draft.find_pairing(self, id: PairingId) -> Size {
  claim if succeeds { result < @pairings.size and @pairings[result].id == id }
  claim succeeds == any pairing in @pairings { pairing.id == id }

  @pairings.find_where(pairing => pairing.id == id) else fail Refusal.no_such_pairing
}

// Whether no paragraph in their language comes between them.
pub spec fn Draft.are_adjacent(self, first: Spot, next: Spot) -> Bool {
  if next.pairing == first.pairing { return next.index == first.index + 1 }
  first.pairing < next.pairing < @pairings.size
    and first.index + 1 == @pairings[first.pairing].side(first.language).paragraphs.size
    and next.index == 0
    and every at in first.pairing + 1..next.pairing {
      @pairings[at].side(first.language).is_empty()
    }
}

// The next paragraph in the same language.
fn Draft.spot_after(self, spot: Spot) -> Spot? {
  within = Spot { ..spot, index: spot.index + 1 }
  if @has_spot(within) { within } else { @first_spot_after(spot.pairing, spot.language) }
}

fn Draft.first_spot_after(self, pairing: Size, language: Language) -> Spot? {
  claim if result is some(spot) {
    @has_spot(spot) and pairing < spot.pairing and spot.language == language and spot.index == 0
  }

  claim every at in pairing + 1..(result?.pairing else @pairings.size) {
    @pairings[at].side(language).is_empty()
  }

  for at in pairing + 1..@pairings.size {
    if not @pairings[at].side(language).is_empty() {
      return Spot { pairing: at, language, index: 0 }
    }
  }

  none
}

// ## Places

// Where an editor wants a paragraph: before another of theirs, or else last. If a pairing is named,
// that's within it. Otherwise it's within the notice.
pub data Place { before: ParagraphId? = none, pairing: PairingId? = none }

type Gap = before_pairing(Size) | inside(pairing: Size, index: Size)

// Whether what a place names is there, in the editor's language and in the pairing that's named.
pub spec fn Draft.has_place(self, language: Language, place: Place) -> Bool {
  id = place.before
    else return if place.pairing is some(named) { @find_pairing(named) succeeds } else { true }
  @find(id) returns spot
    and spot.language == language
    and if place.pairing is some(named) {
      @find_pairing(named) returns at and at == spot.pairing
    } else {
      true
    }
}

// How many of the language's paragraphs come before a place.
pub spec fn Draft.place_position(self, language: Language, place: Place) -> Int {
  if place.before is some(id) and @find(id) returns spot { return @position(spot) }
  if place.pairing is some(id) and @find_pairing(id) returns at {
    return position_in(@pairings, language, at + 1, 0)
  }

  contents_in(@pairings, language).size
}

spec fn Draft.has_gap(self, language: Language, gap: Gap) -> Bool {
  match gap {
    :before_pairing(at) => at <= @pairings.size
    :inside(at, index) =>
      at < @pairings.size and index <= @pairings[at].side(language).paragraphs.size
  }
}

spec fn Gap.pairing_and_index(self) -> (Int, Int) {
  match self {
    :before_pairing(at) => (at, 0)
    :inside(at, index) => (at, index)
  }
}

spec fn Draft.gap_position(self, language: Language, gap: Gap) -> Int {
  require @has_gap(language, gap)

  (at, index) = gap.pairing_and_index()
  position_in(@pairings, language, at, index)
}

fn Draft.gap(self, language: Language, place: Place) -> Gap {
  claim succeeds == @has_place(language, place)
  claim if succeeds and place.pairing is none and result is :inside(at, index) {
    @has_spot(Spot { pairing: at, language, index })
  }

  claim if succeeds {
    @has_gap(language, result)
      and @gap_position(language, result) == @place_position(language, place)
  }

  next = if place.before is some(id) { some(@find_own(language, id)) } else { none }
  if place.pairing is some(id) {
    at = @find_pairing(id)
    spot = next else return :inside(at, @pairings[at].side(language).paragraphs.size)
    if spot.pairing != at { fail Refusal.not_in_pairing }
    return :inside(at, spot.index)
  }

  spot = next else return :before_pairing(@pairings.size)
  if spot.index == 0 { :before_pairing(spot.pairing) } else { :inside(spot.pairing, spot.index) }
}

fn Draft.put(edit self, language: Language, gap: Gap, take paragraph: Paragraph) {
  proved require @has_gap(language, gap)
  claim confirms_nothing(old @pairings, @pairings)
  claim keeps_confirmed_words(old @pairings, @pairings)
  claim @is_edit_of(
    old self,
    language,
    lists.inserted(
      contents_in(old @pairings, language),
      (old self).gap_position(language, gap),
      (old paragraph).content(),
    ),
  )

  match gap {
    :before_pairing(at) => {
      id = PairingId(@new_id())
      @pairings.insert(at, Pairing.untranslated(id, language, paragraph))
    }
    :inside(at, index) => {
      @pairings[at].insert(language, index, paragraph)
      proof contents_around(old @pairings, at, language)
      proof contents_around(@pairings, at, language)
    }
  }
}

// ## Writing and confirming

pub fn Draft.add(edit self, language: Language, take words: Words, place: Place) -> ParagraphId {
  claim succeeds == (old self).has_place(language, place)
  claim if succeeds {
    before = contents_in(old @pairings, language)
    at = (old self).place_position(language, place)
    added = Paragraph { id: result, words: old words }
    @is_edit_of(old self, language, lists.inserted(before, at, added))
  }

  gap = @gap(language, place)
  id = ParagraphId(@new_id())
  @put(language, gap, Paragraph { id, words })
  id
}

pub fn Draft.rewrite(edit self, language: Language, id: ParagraphId, version: Int, words: Words) {
  claim succeeds == (old self).may_edit(language, id, version)
  claim if succeeds and (old self).find(id) returns spot {
    before = contents_in(old @pairings, language)
    at = (old self).position(spot)
    @has_spot(spot)
      and @at(spot).words == words
      and @at(spot).is_rewrite_of((old self).at(spot))
      and @is_edit_of(old self, language, before.with_item_at(at, @at(spot).content()))
  }

  // Other words mark their own counterparts, and nothing else. The same words change nothing.
  claim if succeeds and (old self).find(id) returns spot {
    if words == (old self).at(spot).words {
      identical(@pairings, old @pairings)
    } else {
      lists.differ_only_at(old @pairings, @pairings, spot.pairing, old_count: 1, count: 1)
        and @pairings[spot.pairing].has_stale_counterparts(language)
    }
  }

  // A comment that's put on other words says so, and no other comment is flagged.
  claim if succeeds and (old self).find(id) returns spot {
    every comment: CommentId {
      @flagged.has(comment)
        == ((old @flagged).has(comment)
          or @at(spot).words_under(comment) != (old self).at(spot).words_under(comment))
    }
  }

  spot = @find_as_read(language, id, version)
  replaced = copy @at(spot)
  @pairings[spot.pairing].rewrite(language, spot.index, words)
  @flagged.add_all(@at(spot).comments_on_other_words(replaced))
  proof contents_around(old @pairings, spot.pairing, language)
  proof contents_around(@pairings, spot.pairing, language)
  proof side_change_keeps_track(old self, self, spot.pairing, language)
}

// The counterparts stay, out of date, since only their own editor may remove them.
pub fn Draft.remove(edit self, language: Language, id: ParagraphId, version: Int) {
  claim succeeds == (old self).may_edit(language, id, version)
  claim if succeeds and (old self).find(id) returns spot {
    before = contents_in(old @pairings, language)
    @is_edit_of(old self, language, before.without((old self).position(spot)))
  }

  // The paragraph's comments are flagged, and no others.
  claim if succeeds and (old self).find(id) returns spot {
    every comment: CommentId {
      @flagged.has(comment)
        == ((old @flagged).has(comment) or (old self).at(spot).comments.has(comment))
    }
  }

  spot = @find_as_read(language, id, version)
  @flagged.extend(@at(spot).comments.keys())
  @pairings[spot.pairing].remove(language, spot.index)
  @drop_empty_pairings()
}

fn Draft.drop_empty_pairings(edit self) {
  claim every pairing in @pairings { (old @pairings).has(pairing) }
  claim every language: Language {
    identical(contents_in(@pairings, language), contents_in(old @pairings, language))
  }

  @pairings.retain(pairing => not (pairing.en.is_empty() and pairing.fr.is_empty()))
  proof empty_pairings_hold_nothing(old @pairings, :en)
  proof empty_pairings_hold_nothing(old @pairings, :fr)  // French is kept for the same reason.
}

// Restores one side's confirmed paragraphs. `version` is the pairing's, as the editor read it.
pub fn Draft.restore(edit self, language: Language, id: PairingId, version: Int) {
  claim if fails { identical(self, old self) }
  claim if (old self).find_pairing(id) returns at and (old @pairings)[at].version == version {
    succeeds
      or fails Refusal.too_large
      or (fails Refusal.nothing_confirmed
        and words.is_blank((old @pairings)[at].side(language).copy_confirmed_words()))
  } else {
    fails
  }

  // The side has exactly its confirmed words, and the other language's words are as they were.
  claim if succeeds and (old self).find_pairing(id) returns at {
    lists.differ_only_at(old @pairings, @pairings, at, old_count: 1, count: 1)
      and @pairings[at].has_restored((old @pairings)[at], language)
      and not @pairings[at].side(language).is_empty()
  }

  // Other paragraphs mark their counterparts. The same ones change nothing.
  claim if succeeds and (old self).find_pairing(id) returns at {
    (was, now) = ((old @pairings)[at].side(language), @pairings[at].side(language))
    if confirmed.is_in_place(was.confirmed, was.paragraphs) {
      identical(self, old self)
    } else {
      @pairings[at].has_stale_counterparts(language) and now.is_restore_of(was, old @last_id)
    }
  }

  // No paragraph is left blank, unless the side is from an older draft that had such a one.
  claim if succeeds and (old self).find_pairing(id) returns at {
    has_blank((old @pairings)[at].side(language).paragraphs)
      or not has_blank(@pairings[at].side(language).paragraphs)
  }

  // A comment that's put on other words, or whose paragraph goes, says so. No other is flagged.
  claim if succeeds and (old self).find_pairing(id) returns at {
    (was, now) = ((old @pairings)[at].side(language), @pairings[at].side(language))
    confirmed.is_in_place(was.confirmed, was.paragraphs) or every comment: CommentId {
      @flagged.has(comment)
        == ((old @flagged).has(comment)
          or any each in was.paragraphs { each.displaces(comment, now.paragraphs) })
    }
  }

  at = @find_pairing(id)
  if version != @pairings[at].version { fail Refusal.changed_since_read }
  before = copy @pairings[at].side(language)

  // A side with no paragraphs and no confirmed ones is trivially in place, but has to be refused.
  if not before.is_empty() and confirmed.is_in_place(before.confirmed, before.paragraphs) { return }
  if words.is_blank(before.copy_confirmed_words()) { fail Refusal.nothing_confirmed }

  @pairings[at].restore(language, edit @last_id)
  after = @pairings[at].side(language)
  @flagged.add_all(paragraph.displaced_comments(before.paragraphs, after.paragraphs))
  proof side_change_keeps_track(old self, self, at, language)
}

// `version` is the pairing's, as the reviser read it.
pub fn Draft.confirm(edit self, id: PairingId, version: Int) {
  claim @pairings.size == (old @pairings).size
  claim if (old self).find_pairing(id) returns at {
    before = (old @pairings)[at]
    succeeds
        == (before.version == version and not before.en.is_empty() and not before.fr.is_empty())
      and (fails or @pairings[at].is_confirmed())
  } else {
    fails
  }

  claim if succeeds and (old self).find_pairing(id) returns at {
    every language: Language {
      confirmed.is_same(
        @pairings[at].side(language).confirmed,
        (old @pairings)[at].side(language).paragraphs,
      )
    }
  }

  claim every at, before in old @pairings {
    @pairings[at] == before or (before.id == id and before.version == version)
  }

  claim every language: Language {
    identical(contents_in(@pairings, language), contents_in(old @pairings, language))
  }

  @pairings[@find_pairing(id)].confirm(version)
}

// ## Splitting and joining

pub spec fn paragraphs_in(pairings: [Pairing], language: Language) -> [Paragraph] {
  pairings.flat_map(pairing => pairing.side(language).paragraphs)
}

pub spec fn present_words_in(pairings: [Pairing], language: Language) -> [Text] {
  pairings.flat_map(pairing => pairing.side(language).words())
}

pub spec fn needs_look_in(pairings: [Pairing], language: Language) -> Bool {
  any pairing in pairings { pairing.side(language).needs_look }
}

// Whether this language has the same words, the other has the same paragraphs with the same marks,
// and each needs a look only if it did before.
pub spec fn keeps_words_and_marks(before: [Pairing], after: [Pairing], language: Language) -> Bool {
  present_words_in(after, language) == present_words_in(before, language)
    and identical(paragraphs_in(after, language.other()), paragraphs_in(before, language.other()))
    and needs_look_in(after, :en) == needs_look_in(before, :en)
    and needs_look_in(after, :fr) == needs_look_in(before, :fr)
}

// Whether one pairing stands where those from `first` to `last` did, and has their marks: a side
// needs a look just if it did in one of them. Every other pairing is untouched.
pub spec fn regroups_only(before: [Pairing], after: [Pairing], first: Int, last: Int) -> Bool {
  first <= last
    and lists.differ_only_at(before, after, first, old_count: last + 1 - first, count: 1)
    and after[first].id == before[first].id
    and after[first].en.needs_look == needs_look_in(before[first..last + 1], :en)
    and after[first].fr.needs_look == needs_look_in(before[first..last + 1], :fr)
}

// Whether those pairings became one, which has their paragraphs, untouched and in order.
pub spec fn has_merged(before: [Pairing], after: [Pairing], first: Int, last: Int) -> Bool {
  regroups_only(before, after, first, last)
    and identical(after[first].en.paragraphs, paragraphs_in(before[first..last + 1], :en))
    and identical(after[first].fr.paragraphs, paragraphs_in(before[first..last + 1], :fr))
}

// The paragraph keeps its first `at` words. Returns the new paragraph, which has the rest.
pub fn Draft.split(
  edit self,
  language: Language,
  id: ParagraphId,
  version: Int,
  at: Size,
) -> ParagraphId {
  claim keeps_words_and_marks(old @pairings, @pairings, language)
  claim if (old self).may_edit(language, id, version) {
    whole = (old self).at((old self).find(id)).words
    succeeds
      == (0 < at < whole.size
        and not words.is_blank(whole[..at])
        and not words.is_blank(whole[at..]))
  } else {
    fails
  }

  claim if succeeds and (old self).find(id) returns spot {
    regroups_only(old @pairings, @pairings, spot.pairing, spot.pairing)
      and has_split(
        (old @pairings)[spot.pairing].side(language).paragraphs,
        @pairings[spot.pairing].side(language).paragraphs,
        spot.index,
        at,
        result,
      )
  }

  // Each half has something to read.
  claim if succeeds and (old self).find(id) returns spot {
    halves = @pairings[spot.pairing].side(language).paragraphs[spot.index..spot.index + 2]
    not words.is_blank(halves[0].words) and not words.is_blank(halves[1].words)
  }

  spot = @find_as_read(language, id, version)
  if not words.can_split(@at(spot).words, at) { fail Refusal.not_between_words }
  rest = ParagraphId(@new_id())
  spec was = @pairings[spot.pairing].side(language).paragraphs
  @pairings[spot.pairing].split(language, spot.index, at, rest)
  prove keeps_track(was, old @last_id, @pairings[spot.pairing].side(language).paragraphs, @last_id)
  proof side_change_keeps_track(old self, self, spot.pairing, language)
  rest
}

// If the two are in different pairings, those become one. So do any between them, which have only
// the other language.
pub fn Draft.join(
  edit self,
  language: Language,
  id: ParagraphId,
  version: Int,
  next_id: ParagraphId,
  next_version: Int,
) {
  claim keeps_words_and_marks(old @pairings, @pairings, language)
  claim succeeds
    == ((old self).may_edit(language, id, version)
      and (old self).may_edit(language, next_id, next_version)
      and (old self).are_adjacent((old self).find(id), (old self).find(next_id)))

  claim if succeeds
      and (old self).find(id) returns first
      and (old self).find(next_id) returns next {
    regroups_only(old @pairings, @pairings, first.pairing, next.pairing)
      and has_joined(
        paragraphs_in((old @pairings)[first.pairing..next.pairing + 1], language),
        @pairings[first.pairing].side(language).paragraphs,
        first.index,
      )
  }

  first = @find_as_read(language, id, version)
  next = @find_as_read(language, next_id, next_version)
  if @spot_after(first) != next { fail Refusal.not_adjacent }

  for last in first.pairing..next.pairing {
    invariant has_merged(old @pairings, @pairings, first.pairing, last)
    invariant has_same_contents(old @pairings, @pairings) and @last_id == old @last_id
    invariant keeps_words_and_marks(old @pairings, @pairings, language)
    invariant keeps_confirmed_words(old @pairings, @pairings)

    @merge_with_next(first.pairing)
  }

  spec merged = self
  @pairings[first.pairing].join(language, first.index)
  proof side_change_keeps_track(merged, self, first.pairing, language)
}

fn Draft.merge_with_next(edit self, at: Size) {
  require at + 1 < @pairings.size
  claim has_merged(old @pairings, @pairings, at, at + 1)
  claim keeps_confirmed_words(old @pairings, @pairings)
  claim has_same_contents(old @pairings, @pairings) and @last_id == old @last_id
  claim every language: Language { keeps_words_and_marks(old @pairings, @pairings, language) }

  next = @pairings.remove(at + 1)
  @pairings[at].absorb(next)
  proof merging_keeps_side(old @pairings, @pairings, at, :en)
  proof merging_keeps_side(old @pairings, @pairings, at, :fr)
  proof merging_keeps_confirmed_words(old @pairings, @pairings, at)
}

// ## Moving

// Whether each language has each of its paragraphs just as often, with its words and its comments.
pub spec fn keeps_every_paragraph(before: [Pairing], after: [Pairing]) -> Bool {
  is_permutation(contents_in(after, :en), contents_in(before, :en))
    and is_permutation(contents_in(after, :fr), contents_in(before, :fr))
}

// Whether, besides, one paragraph went just before the one that was at `to`, and the rest of its
// language stayed in order.
pub spec fn has_moved(before: [Pairing], after: [Pairing], from: Spot, to: Int) -> Bool {
  require 0 <= from.pairing < before.size

  contents = contents_in(before, from.language)
  position = position_in(before, from.language, from.pairing, from.index)
  position < contents.size
    and 0 <= to <= contents.size
    and identical(contents_in(after, from.language), lists.moved_before(contents, position, to))
    and keeps_every_paragraph(before, after)
}

// A paragraph that's alone on its side takes its counterparts along, unless the editor names
// another pairing for it. One of several goes alone, since nothing says which translated words are
// its own.
pub fn Draft.move(edit self, language: Language, id: ParagraphId, version: Int, place: Place) {
  claim succeeds
    == ((old self).may_edit(language, id, version) and (old self).has_place(language, place))

  claim if succeeds and (old self).find(id) returns from {
    has_moved(old @pairings, @pairings, from, (old self).place_position(language, place))
  }

  from = @find_as_read(language, id, version)
  is_alone = @pairings[from.pairing].side(language).paragraphs.size == 1
  match @kept_inside(from, @gap(language, place)) {
    :inside(at, index) if at == from.pairing => @reorder(from, index)
    :before_pairing(at) if is_alone => @carry_before(from, at)
    :inside(at, index) if is_alone and place.pairing is none => @carry_into(from, at, index)
    gap => @move_alone(from, gap)
  }

  proof moving_keeps_track(old self, self)
}

fn Draft.reorder(edit self, from: Spot, index: Size) {
  proved require @has_spot(from) and @has_gap(from.language, :inside(from.pairing, index))
  claim confirms_nothing(old @pairings, @pairings)
  claim has_moved(
    old @pairings,
    @pairings,
    from,
    (old self).gap_position(from.language, :inside(from.pairing, index)),
  )

  @pairings[from.pairing].reorder(from.language, from.index, index)
  proof reordering_moves_one(old @pairings, @pairings, from, index)
}

fn Draft.carry_before(edit self, from: Spot, at: Size) {
  proved require is_alone_at(@pairings, from) and at <= @pairings.size
  claim confirms_nothing(old @pairings, @pairings)
  claim has_moved(old @pairings, @pairings, from, position_in(old @pairings, from.language, at, 0))

  lists.move_before(edit @pairings, from.pairing, at)
  proof carrying_before_moves_one(old @pairings, @pairings, from, at)
}

fn Draft.move_alone(edit self, from: Spot, gap: Gap) {
  proved require @has_spot(from) and @has_gap(from.language, gap)
  proved require not (gap is :inside(at, _) and at == from.pairing)
  claim confirms_nothing(old @pairings, @pairings)
  claim has_moved(old @pairings, @pairings, from, (old self).gap_position(from.language, gap))

  moved = copy @at(from)
  @pairings[from.pairing].remove(from.language, from.index)
  spec place = gap.pairing_and_index()
  proof removal_shifts_positions(old @pairings, @pairings, from, place.0, place.1)
  @put(from.language, gap, moved)
  @drop_empty_pairings()
  proof lists.moving_keeps_items(
    contents_in(old @pairings, from.language),
    (old self).position(from),
    (old self).gap_position(from.language, gap),
  )
}

// A paragraph that only moves to the start or the end of its own pairing stays in it.
fn Draft.kept_inside(self, from: Spot, gap: Gap) -> Gap {
  proved require @has_spot(from) and @has_gap(from.language, gap)
  claim @has_gap(from.language, result)
  claim @gap_position(from.language, result) == @gap_position(from.language, gap)
  claim result == gap or (result is :inside(at, _) and at == from.pairing)

  :before_pairing(at) = gap else return gap
  if at == from.pairing { return :inside(at, 0) }

  following = @first_spot_after(from.pairing, from.language)?.pairing else @pairings.size
  if at != following { return gap }
  proof empty_sides_take_no_positions(@pairings, from.language, from.pairing, at)
  :inside(from.pairing, @pairings[from.pairing].side(from.language).paragraphs.size)
}

// A paragraph that lands among another pairing's can't keep one of its own, so the two become one.
fn Draft.carry_into(edit self, from: Spot, target: Size, index: Size) {
  proved require is_alone_at(@pairings, from) and target != from.pairing
  proved require target < @pairings.size
    and index < @pairings[target].side(from.language).paragraphs.size
  claim confirms_nothing(old @pairings, @pairings)
  claim has_moved(
    old @pairings,
    @pairings,
    from,
    position_in(old @pairings, from.language, target, index),
  )

  carried = @pairings.remove(from.pairing)
  edit host = @pairings[if target > from.pairing { target - 1 } else { target }]
  last = host.side(from.language).paragraphs.size
  host.absorb(carried)
  host.reorder(from.language, last, index)
  proof carrying_into_moves_one(old @pairings, @pairings, from, target, index)
}

// Moves both languages, to just before another pairing or else last.
pub fn Draft.move_pairing(edit self, id: PairingId, before: PairingId?) {
  claim is_permutation(@pairings, old @pairings)
  claim if (old self).find_pairing(id) returns from
      and (old self).position_before(before) returns at {
    succeeds and identical(@pairings, lists.moved_before(old @pairings, from, at))
  } else {
    fails
  }

  claim keeps_every_paragraph(old @pairings, @pairings)

  from = @find_pairing(id)
  at = @position_before(before)
  lists.move_before(edit @pairings, from, at)
  proof moving_a_pairing_keeps_paragraphs(old @pairings, from, at, :en)
  proof moving_a_pairing_keeps_paragraphs(old @pairings, from, at, :fr)
  proof moving_keeps_track(old self, self)
}

fn Draft.position_before(self, next: PairingId?) -> Size {
  claim succeeds == (next is none or any pairing in @pairings { pairing.id == next })
  claim if succeeds {
    result <= @pairings.size and @pairings.get(result)?.id == next
  }

  if next is some(id) { @find_pairing(id) } else { @pairings.size }
}

// ## Regrouping, by a reviser

pub fn Draft.merge(edit self, id: PairingId, next_id: PairingId) {
  claim every language: Language { keeps_words_and_marks(old @pairings, @pairings, language) }
  claim if succeeds and (old self).find_pairing(id) returns at {
    has_merged(old @pairings, @pairings, at, at + 1) and (old @pairings)[at + 1].id == next_id
  }

  at = @find_pairing(id)
  if @find_pairing(next_id) != at + 1 { fail Refusal.not_adjacent }
  @merge_with_next(at)
}

// The pairing keeps `en` English and `fr` French paragraphs. Returns the one that has the rest.
pub fn Draft.divide(edit self, id: PairingId, version: Int, en: Size, fr: Size) -> PairingId {
  claim every language: Language { keeps_words_and_marks(old @pairings, @pairings, language) }

  // Merging the halves would undo it, and each needs a look just where the other does.
  claim if succeeds and (old self).find_pairing(id) returns at {
    (old @pairings)[at].version == version
      and has_merged(@pairings, old @pairings, at, at + 1)
      and @pairings[at].en.paragraphs.size == en
      and @pairings[at].fr.paragraphs.size == fr
      and @pairings[at].en.needs_look == @pairings[at + 1].en.needs_look
      and @pairings[at].fr.needs_look == @pairings[at + 1].fr.needs_look
      and (old @pairings)[at].en.divides_into(@pairings[at].en, @pairings[at + 1].en)
      and (old @pairings)[at].fr.divides_into(@pairings[at].fr, @pairings[at + 1].fr)
  }

  at = @find_pairing(id)
  rest_id = PairingId(@new_id())
  rest = @pairings[at].divide(version, en, fr, rest_id)
  @pairings.insert(at + 1, rest)
  proof merging_keeps_side(@pairings, old @pairings, at, :en)
  proof merging_keeps_side(@pairings, old @pairings, at, :fr)
  proof merging_keeps_confirmed_words(@pairings, old @pairings, at)
  rest_id
}

// ## Comments

// Puts a new comment on some words of a paragraph in either language. With no `end`, they run to
// the paragraph's. Returns the comment's id, and those words.
pub fn Draft.comment(
  edit self,
  id: ParagraphId,
  version: Int,
  start: Size,
  end: Size?,
) -> (CommentId, Text) {
  claim if succeeds { old @last_id < Int(result.0) <= @last_id }
  claim if succeeds and (old self).find(id) returns spot {
    (before, after) = ((old @pairings)[spot.pairing], @pairings[spot.pairing])
    language = spot.language
    read_by_author = (old self).at(spot)
    read_by_author.version == version
      and regroups_only(old @pairings, @pairings, spot.pairing, spot.pairing)
      and identical(after.side(language.other()), before.side(language.other()))
      and lists.differ_only_at(
        before.side(language).paragraphs,
        after.side(language).paragraphs,
        spot.index,
        old_count: 1,
        count: 1,
      )
      and @at(spot).has_gained(read_by_author, result.0, start, end else read_by_author.words.size)
  }

  spot = @find_as_read(@find(id).language, id, version)
  stop = end else @at(spot).words.size
  if not (start < stop <= @at(spot).words.size) { fail Refusal.not_in_paragraph }

  comment = CommentId(@new_id())
  @pairings[spot.pairing].attach(spot.language, spot.index, comment, Span { start, end: stop })
  proof side_change_keeps_track(old self, self, spot.pairing, spot.language)
  (comment, words.spell(@at(spot).words[start..stop]))
}
