// Editors move, add and delete whole sentences, which a comparison of words alone can't follow.
import unicode

// Each word's position before and after a rewrite, if its sentence is there just once in both.
pub fn kept_words(before: [Text], after: [Text]) -> List<(Size, Size)> {
  new_starts = starts_by_sentence(after)
  var kept = List<(Size, Size)>()
  for sentence, starts in starts_by_sentence(before) {
    [was_at] = starts else continue
    [is_at] = (new_starts.get(sentence) else continue) else continue
    for offset in 0..sentence.size { kept.push((was_at + offset, is_at + offset)) }
  }

  kept
}

fn starts_by_sentence(words: [Text]) -> Map<List<Text>, List<Size>> {
  var starts = Map<List<Text>, List<Size>>(), start: Size = 0
  for end in 1..=words.size {
    if not ends_at(words, end) { continue }
    starts.get_or_insert(copy words[start..end], []).push(start)
    start = end
  }

  starts
}

// Whether a sentence ends after this many words. It ends at a stop, and takes in any quotes or
// brackets that close after it. So does "Mr.", which only makes two where there could be one.
pub fn ends_at(words: [Text], count: Size) -> Bool {
  if count == words.size { return true }
  if bare(words[count]).is_empty() { return false }
  last = words[..count].last_where(word => not bare(word).is_empty()) else return false
  [".", "?", "!", "…"].any(stop => bare(last).ends_with(stop))
}

fn bare(word: Str) -> Str { unicode.split_suffix_where(word, is_closing).0 }

fn is_closing(c: Char) -> Bool {
  c is '"' | '\'' | '”' | '’' | '»' | ')' | ']' or c.is_space()
}
