// A paragraph is its words. How they were spaced or encoded isn't kept, so neither can make a
// translation stale.
import unicode

pub type Words = List<Text> where it.size > 0

// Returns none if there's nothing to read, or if the text has a control character. Only ASCII white
// space separates words, so the no-break space of "Avis\u{a0}:" is kept, and is never split at.
pub fn parse(text: Str) -> Words? {
  words = unicode.nfc(text).words().map(word => Text(word))
  if is_blank(words) or words.any(has_control) { return none }
  Words.of(words)
}

pub fn spell(words: [Text]) -> Text { words.join(" ") }

// Undoes `spell`, without checking the words again.
pub fn of_spelling(text: Str) -> List<Text> {
  if text.is_empty() { [] } else { text.split(' ').map(word => Text(word)) }
}

// Whether a reader would see nothing, as with no words, or only a no-break space.
pub fn is_blank(words: [Text]) -> Bool {
  claim result == not can_be_read(words)

  not words.any(word => is_readable(word))
}

pub spec fn can_be_read(words: [Text]) -> Bool {
  any word in words { is_readable(word) }
}

// Whether a reader would see anything besides spaces, of any width.
pub fn is_readable(text: Str) -> Bool {
  unicode.words(text).any(part => part.chars.any(is_visible))
}

// Whether there's something to read both in the first `at` words and in the rest.
pub fn can_split(words: [Text], at: Size) -> Bool {
  0 < at < words.size and not is_blank(words[..at]) and not is_blank(words[at..])
}

fn is_visible(c: Char) -> Bool { not (unicode.is_default_ignorable(c) or is_control(c)) }

fn has_control(word: Text) -> Bool { word.chars.any(is_control) }

fn is_control(c: Char) -> Bool { Int(c) is 0..=0x1f | 0x7f..=0x9f }

test "spacing and the encoding of accents aren't kept" {
  expect parse("  Route \t fermée\r\n") == parse("Route ferme\u{301}e")
  expect parse("Route fermée") == Words(["Route", "fermée"])
}

test "a no-break space is part of its word" {
  expect parse("Avis\u{a0}: fermée") == Words(["Avis\u{a0}:", "fermée"])
}

test "a text needs something to read, and no control characters" {
  expect parse(each("", " \n", "\u{a0}", "\u{200b} \u{202f}", "a\u{0}b", "a \u{1b}")) is none
}

test "words read back as they're spelled" (text: Text) {
  if parse(text) is some(words) {
    expect parse(spell(words)) == words and of_spelling(spell(words)) == words
  }
}
