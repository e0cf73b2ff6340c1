import json { Json }
import sql { Row }

pub type Language = en | fr
pub Language is Json
pub Language is Row

pub table Language.other(self) -> Language {
  :en => :fr
  :fr => :en
}

claim every language: Language { language.other() != language }
