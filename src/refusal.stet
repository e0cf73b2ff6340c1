import error

// Why a change to a notice was refused. A case's name is the code that the client gets.
pub table Refusal    | status: u16 | message: Literal {
  no_such_paragraph  | 404         | "the notice has no such paragraph"
  no_such_pairing    | 404         | "the notice has no such pairing"
  other_language     | 403         | "that paragraph is in the other language"
  not_in_pairing     | 409         | "that paragraph isn't in that pairing"
  changed_since_read | 409         | "it has changed since you read it"
  not_between_words  | 422         | "a split needs a word on each side"
  not_in_paragraph   | 422         | "a comment needs one or more of the paragraph's words"
  half_is_one_sided  | 422         | "each half needs a paragraph in both languages"
  not_adjacent       | 409         | "the second doesn't come straight after the first"
  one_sided          | 409         | "the pairing has no paragraph in one of the languages"
  nothing_confirmed  | 409         | "that side has no confirmed words to put back"
  too_large          | 422         | "a paragraph would have too many bytes"
  blocked            | 409         | "the notice's blockers have to be cleared first"
  already_published  | 409         | "that revision has been published"
}

pub fn Refusal.error(self) -> error.Error { error.new(@status, "{@message}", code: "{self}") }
