import json { Json }
import sql { Row }
import ./words { Words }

pub type ParagraphId = distinct Int
pub ParagraphId is Json
pub ParagraphId is Row

pub data Paragraph {
  id: ParagraphId,
  words: Words,
  version: Int = 1,  // It rises whenever the words change.
  is_out_of_date: Bool = false,
}

pub fn Paragraph.rewrite(edit self, take words: Words) {
  @words = words
  @version += 1
}

// Keeps the first `at` words, and returns the rest as a new paragraph.
pub fn Paragraph.split_off(edit self, at: Size, id: ParagraphId) -> Paragraph {
  require 0 < at < @words.size
  claim @words + result.words == old @words and @words.size == at
  claim @is_out_of_date == old @is_out_of_date and result.is_out_of_date == old @is_out_of_date

  rest = Paragraph { id, words: Words(copy @words[at..]), is_out_of_date: @is_out_of_date }
  @words = Words(copy @words[..at])
  @version += 1
  rest
}

pub fn Paragraph.append(edit self, next: Paragraph) {
  claim @words == old @words + next.words
  claim @is_out_of_date == (old @is_out_of_date or next.is_out_of_date)

  @words = Words(@words + next.words)
  @is_out_of_date = @is_out_of_date or next.is_out_of_date
  @version += 1
}
