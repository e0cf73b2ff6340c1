// Why a change to a notice was refused. A case's name is the code that the client gets.
pub table Refusal    | status: u16 | message: Literal {
  changed_since_read | 409         | "it has changed since you read it"
  one_sided          | 409         | "the pairing has no paragraph in one of the languages"
}
