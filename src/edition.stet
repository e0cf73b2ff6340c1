// What blocks a draft's publication, and the text that's published once nothing does.
import json { Json }
import ./draft { Draft, paragraphs_in }
import ./language { Language }
import ./pairing { PairingId, Status }
import ./paragraph { Paragraph }
import ./refusal { Refusal }
import ./words

pub type Blocker = empty_notice | pairing(Unconfirmed)
pub data Unconfirmed { id: PairingId, status: Status }
pub Blocker is Json { tag = :member("type") }

pub fn blockers(draft: Draft) -> List<Blocker> {
  claim result.is_empty() == is_ready(draft)
  claim every each in draft.pairings {
    each.is_confirmed() or result.has(:pairing(Unconfirmed { id: each.id, status: each.status() }))
  }

  if draft.pairings.is_empty() { return [:empty_notice] }
  draft.pairings
    .filter(each => not each.is_confirmed())
    .map(each => :pairing(Unconfirmed { id: each.id, status: each.status() }))
}

pub spec fn is_ready(draft: Draft) -> Bool {
  draft.pairings.size > 0 and every each in draft.pairings { each.is_confirmed() }
}

// Each language's paragraphs. Only a draft with no blockers can make one.
pub type Edition { pub readonly en: List<Text>, pub readonly fr: List<Text> }

// Whether each language has just the draft's paragraphs, in order, with a space between words.
pub spec fn Edition.is_text_of(self, draft: Draft) -> Bool {
  spells_out(@en, paragraphs_in(draft.pairings, :en))
    and spells_out(@fr, paragraphs_in(draft.pairings, :fr))
}

spec fn spells_out(texts: [Text], paragraphs: [Paragraph]) -> Bool {
  texts.size == paragraphs.size
    and every at, paragraph in paragraphs { texts[at] == paragraph.words.join(" ") }
}

pub fn Edition.of(draft: Draft) -> Edition {
  claim succeeds == is_ready(draft)
  claim if succeeds { result.is_text_of(draft) }

  // No reader is given a passage that's out of date, or that the other language's readers lack.
  claim if succeeds {
    every each in draft.pairings {
      every language: Language {
        not each.side(language).is_empty()
          and every paragraph in each.side(language).paragraphs { not paragraph.is_out_of_date }
      }
    }
  }

  if not blockers(draft).is_empty() { fail Refusal.blocked }
  Edition { en: texts(draft, :en), fr: texts(draft, :fr) }
}

fn texts(draft: Draft, language: Language) -> List<Text> {
  claim spells_out(result, paragraphs_in(draft.pairings, language))

  draft.pairings.flat_map(each => {
    each.side(language).paragraphs.map(paragraph => words.spell(paragraph.words))
  })
}
