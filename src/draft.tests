import ./sketch { drawn, id_of, pairing_of, sketch_of, words_of }

// Names a place by the texts of its paragraphs.
fn Draft.place(self, before: Str? = none, beside: Str? = none) -> Place {
  Place {
    before: before.map(text => id_of(self, text)),
    pairing: beside.map(text => pairing_of(self, text)),
  }
}

// ## Writing and confirming

fn after_adding(before: Str?, beside: Str?) -> Text {
  var notice = drawn("A|a / B,C|b")
  _ = notice.add(:en, words_of("N"), notice.place(before, beside))
  sketch_of(notice)
}

test after_adding {
  none, none => "A|a / B,C|b / N|"
  "B", none  => "A|a / N| / B,C|b"
  "C", none  => "A|a / B,N,C|b*"
  none, "a"  => "A,N|a* / B,C|b"
  "B", "b"   => "A|a / N,B,C|b*"
}

test "a place has to be in the editor's language, and in the pairing that it names" {
  expect after_adding("a", none) fails :other_language
  expect after_adding("A", "b") fails :not_in_pairing
}

test "a first translation waits for a reviser" {
  var notice = drawn("A|")
  _ = notice.add(:fr, words_of("a"), notice.place(beside: "A"))
  expect sketch_of(notice) == "A*|a*"

  notice.confirm(notice.pairings[0].id, notice.pairings[0].version)
  expect sketch_of(notice) == "A|a"
}

test "a rewrite marks all of its counterparts, and no other pairing" {
  var notice = drawn("A,B|a,b / C|c")
  notice.rewrite(:en, id_of(notice, "A"), 1, words_of("Z"))
  expect sketch_of(notice) == "Z,B|a*,b* / C|c"
}

test "an editor can't rewrite the other language, or words that they haven't read" {
  var notice = drawn("A|a")
  id = id_of(notice, "A")
  expect notice.rewrite(:fr, id, 1, words_of("Y")) fails :other_language
  notice.rewrite(:en, id, 1, words_of("Y"))
  expect notice.rewrite(:en, id, 1, words_of("Z")) fails :changed_since_read
  expect notice.rewrite(:en, ParagraphId(99), 1, words_of("Z")) fails :no_such_paragraph
}
