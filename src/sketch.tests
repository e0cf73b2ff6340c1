// Lets a test write a draft on one line. Pairings are separated by " / ", their languages by "|"
// and paragraphs by ",". A paragraph that's out of date ends with "*".
import ./draft { Draft, Place }
import ./language { Language }
import ./pairing { PairingId }
import ./paragraph { ParagraphId }
import ./words { Words }

pub fn words_of(text: Str) -> Words { words.parse(text) else panic("the test's text has no words") }

// Each pairing that has both languages is confirmed.
pub fn drawn(sketch: Str) -> Draft {
  var made = Draft.empty()
  for row in sketch.split_text(" / ") {
    var place = Place {}
    (english, french) = row.cut('|')
    for (language, side) in [(Language.en, english), (Language.fr, french else "")] {
      for text in side.split(',').filter(text => not text.is_empty()) {
        _ = made.add(language, words_of(text), place)
        place = Place { pairing: made.pairings.last()?.id }
      }
    }
  }

  for each in copy made.pairings {
    if not (each.en.is_empty() or each.fr.is_empty()) { made.confirm(each.id, each.version) }
  }

  made
}

pub fn sketch_of(shown: Draft) -> Text {
  shown.pairings
    .map(
      row => Language.all
        .map(language => {
          row.side(language).paragraphs
            .map(each => {
              words.spell(each.words) + if each.is_out_of_date { "*" } else { "" }
            })
            .join(",")
        })
        .join("|")
    )
    .join(" / ")
}

// These find a paragraph by its text.
pub fn id_of(within: Draft, text: Str) -> ParagraphId {
  all = within.pairings.flat_map(row => row.en.paragraphs + row.fr.paragraphs)
  all.first_where(each => words.spell(each.words) == text)?.id else panic("no such text")
}

pub fn pairing_of(within: Draft, text: Str) -> PairingId {
  within.pairings[within.find(id_of(within, text)).pairing].id
}
