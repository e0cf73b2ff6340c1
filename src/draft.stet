// A notice as it's being edited. There's one list of pairings, and they hold the paragraphs. So a
// paragraph can't be outside a pairing, and the languages can't have different orders.
import json { Json }
import ./language { Language }
import ./pairing { Pairing, PairingId }
import ./paragraph { Paragraph, ParagraphId }
import ./refusal { Refusal }
import ./words { Words }

// Pairings and paragraphs take their ids from one counter, so an id is never used again.
pub type Draft { pub readonly pairings: List<Pairing> = [], pub readonly last_id: Int = 0 }

pub fn Draft.empty() -> Draft { Draft {} }

pub fn Draft.restore(take pairings: List<Pairing>, last_id: Int) -> Draft {
  Draft { pairings, last_id }
}

fn Draft.new_id(edit self) -> Int {
  @last_id += 1
  @last_id
}

// Whether each of the confirmed pairings was already there, exactly as it is now. That's what keeps
// an editor's words from being published with no reviser.
pub spec fn confirms_nothing(before: [Pairing], after: [Pairing]) -> Bool {
  every pairing in after { not pairing.is_confirmed() or before.has(pairing) }
}

// ## Finding things

// A paragraph's pairing, and its position on its side of that.
pub data Spot { pairing: Size, language: Language, index: Size }

pub fn Draft.has_spot(self, spot: Spot) -> Bool {
  spot.pairing < @pairings.size
    and spot.index < @pairings[spot.pairing].side(spot.language).paragraphs.size
}

pub fn Draft.at(self, spot: Spot) -> read Paragraph {
  require @has_spot(spot)

  @pairings[spot.pairing].side(spot.language).paragraphs[spot.index]
}

pub fn Draft.find(self, id: ParagraphId) -> Spot {
  claim if succeeds { @has_spot(result) and @at(result).id == id }

  for at, pairing in @pairings {
    for language in Language.all {
      if pairing.side(language).paragraphs.find_where(each => each.id == id) is some(index) {
        return Spot { pairing: at, language, index }
      }
    }
  }

  fail Refusal.no_such_paragraph
}

fn Draft.find_own(self, language: Language, id: ParagraphId) -> Spot {
  claim if succeeds {
    @has_spot(result) and @at(result).id == id and result.language == language
  }

  spot = @find(id)
  if spot.language != language { fail Refusal.other_language }
  spot
}

fn Draft.find_pairing(self, id: PairingId) -> Size {
  @pairings.find_where(pairing => pairing.id == id) else fail Refusal.no_such_pairing
}

// ## Places

// Where an editor wants a paragraph: before another of theirs, or else last. If a pairing is named,
// that's within it. Otherwise it's within the notice.
pub data Place is Json { before: ParagraphId? = none, pairing: PairingId? = none }

type Gap = before_pairing(Size) | inside(pairing: Size, index: Size)

fn Draft.gap(self, language: Language, place: Place) -> Gap {
  next = if place.before is some(id) { some(@find_own(language, id)) } else { none }
  if place.pairing is some(id) {
    at = @find_pairing(id)
    spot = next else return :inside(at, @pairings[at].side(language).paragraphs.size)
    if spot.pairing != at { fail Refusal.not_in_pairing }
    return :inside(at, spot.index)
  }

  spot = next else return :before_pairing(@pairings.size)
  if spot.index == 0 { :before_pairing(spot.pairing) } else { :inside(spot.pairing, spot.index) }
}

fn Draft.put(edit self, language: Language, gap: Gap, take paragraph: Paragraph) {
  claim confirms_nothing(old @pairings, @pairings)

  match gap {
    :before_pairing(at) => {
      id = PairingId(@new_id())
      @pairings.insert(at, Pairing.untranslated(id, language, paragraph))
    }
    :inside(at, index) => @pairings[at].insert(language, index, paragraph)
  }
}

// ## Writing and confirming

pub fn Draft.add(edit self, language: Language, take words: Words, place: Place) -> ParagraphId {
  claim confirms_nothing(old @pairings, @pairings)

  gap = @gap(language, place)
  id = ParagraphId(@new_id())
  @put(language, gap, Paragraph { id, words })
  id
}

// `version` is the paragraph's, as the editor read it.
pub fn Draft.rewrite(edit self, language: Language, id: ParagraphId, version: Int, words: Words) {
  claim confirms_nothing(old @pairings, @pairings)
  claim if succeeds {
    (old self).find(id) returns spot
      and spot.language == language
      and (old self).at(spot).version == version
  }

  spot = @find_own(language, id)
  if @at(spot).version != version { fail Refusal.changed_since_read }
  @pairings[spot.pairing].rewrite(language, spot.index, words)
}

// `version` is the pairing's, as the reviser read it.
pub fn Draft.confirm(edit self, id: PairingId, version: Int) {
  claim @pairings.size == (old @pairings).size
  claim every at, before in old @pairings {
    @pairings[at] == before or (before.id == id and before.version == version)
  }

  @pairings[@find_pairing(id)].confirm(version)
}
