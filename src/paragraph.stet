import json { Json }
import sql { Row }
import ./words { Words }

pub type ParagraphId = distinct Int
pub ParagraphId is Json
pub ParagraphId is Row

pub data Paragraph {
  id: ParagraphId,
  words: Words,
  version: Int = 1,  // It rises whenever the words change.
  is_out_of_date: Bool = false,
}

pub fn Paragraph.rewrite(edit self, take words: Words) {
  @words = words
  @version += 1
}
