// Editors move, add and delete whole sentences, which a comparison of words alone can't follow.
import unicode

// Each word's position before and after a rewrite, if its sentence is there just once in both.
pub fn kept_words(before: [Text], after: [Text]) -> List<(Size, Size)> {
  new_starts = starts_by_sentence(after)
  var kept = List<(Size, Size)>()
  for sentence, starts in starts_by_sentence(before) {
    [was_at] = starts else continue
    [is_at] = (new_starts.get(sentence) else continue) else continue
    for offset in 0..sentence.size { kept.push((was_at + offset, is_at + offset)) }
  }

  kept
}

// A sentence ends at a stop, and takes in any quotes or brackets that close after it. So does
// "Mr.", which only makes two runs of words to follow where there could be one.
fn starts_by_sentence(words: [Text]) -> Map<List<Text>, List<Size>> {
  var starts = Map<List<Text>, List<Size>>(), start: Size = 0, has_stopped = false
  for at, word in words {
    (bare, _) = unicode.split_suffix_where(word, is_closing)
    if bare.is_empty() { continue }
    if has_stopped {
      starts.get_or_insert(copy words[start..at], []).push(start)
      start = at
    }

    has_stopped = [".", "?", "!", "…"].any(stop => bare.ends_with(stop))
  }

  starts.get_or_insert(copy words[start..], []).push(start)
  starts
}

fn is_closing(c: Char) -> Bool {
  c is '"' | '\'' | '”' | '’' | '»' | ')' | ']' or c.is_space()
}
