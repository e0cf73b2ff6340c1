import ./edits { Author, paragraphs_of }
import ./sketch { drawn, id_of, pairing_of, sketch_of, words_of }

// Names a place by the texts of its paragraphs.
fn Draft.place(self, before: Str? = none, beside: Str? = none) -> Place {
  Place {
    before: before.map(text => id_of(self, text)),
    pairing: beside.map(text => pairing_of(self, text)),
  }
}

fn Draft.paragraph(self, text: Str) -> Paragraph { copy @at(@find(id_of(self, text))) }

fn Draft.language_of(self, text: Str) -> Language { @find(id_of(self, text)).language }

// Each of these is made by the paragraph's own editor, at its present version.
fn Draft.reword(edit self, text: Str, to: Str) {
  seen = @paragraph(text)
  @rewrite(@language_of(text), seen.id, seen.version, words_of(to))
}

fn Draft.remove_text(edit self, text: Str) {
  seen = @paragraph(text)
  @remove(@language_of(text), seen.id, seen.version)
}

fn Draft.split_text(edit self, text: Str, at: Size) {
  seen = @paragraph(text)
  _ = @split(@language_of(text), seen.id, seen.version, at)
}

fn Draft.join_texts(edit self, first: Str, second: Str) {
  (one, other) = (@paragraph(first), @paragraph(second))
  @join(@language_of(first), one.id, one.version, other.id, other.version)
}

fn Draft.move_text(edit self, text: Str, place: Place) {
  seen = @paragraph(text)
  @move(@language_of(text), seen.id, seen.version, place)
}

fn Draft.comment_on(edit self, text: Str, start: Size, end: Size?) -> (CommentId, Text) {
  seen = @paragraph(text)
  @comment(seen.id, seen.version, start, end)
}

fn Draft.divide_first(edit self, en: Size) {
  _ = @divide(@pairings[0].id, @pairings[0].version, en, 1)
}

fn Draft.restore_first(edit self, language: Language) {
  @restore(language, @pairings[0].id, @pairings[0].version)
}

// ## Writing and confirming

fn after_adding(before: Str?, beside: Str?) -> Text {
  var draft = drawn("A|a / B,C|b")
  _ = draft.add(:en, words_of("N"), draft.place(before, beside))
  sketch_of(draft)
}

test after_adding {
  none, none => "A|a / B,C|b / N|"
  "B", none  => "A|a / N| / B,C|b"
  "C", none  => "A|a / B,N,C|b*"
  none, "a"  => "A,N|a* / B,C|b"
  "B", "b"   => "A|a / N,B,C|b*"
}

test "a place has to be in the editor's language, and in the pairing that it names" {
  expect after_adding("a", none) fails :other_language
  expect after_adding("A", "b") fails :not_in_pairing
}

test "a first translation waits for a reviser" {
  var draft = drawn("A|")
  _ = draft.add(:fr, words_of("a"), draft.place(beside: "A"))
  expect sketch_of(draft) == "A*|a*"

  draft.confirm(draft.pairings[0].id, draft.pairings[0].version)
  expect sketch_of(draft) == "A|a"
}

test "a rewrite marks all of its counterparts, and no other pairing" {
  var draft = drawn("A,B|a,b / C|c")
  draft.reword("A", "Z")
  expect sketch_of(draft) == "Z,B|a*,b* / C|c"
}

test "an editor can't rewrite the other language, or words that they haven't read" {
  var draft = drawn("A|a")
  id = id_of(draft, "A")
  expect draft.rewrite(:fr, id, 1, words_of("Y")) fails :other_language
  draft.rewrite(:en, id, 1, words_of("Y"))
  expect draft.rewrite(:en, id, 1, words_of("Z")) fails :changed_since_read
  expect draft.rewrite(:en, ParagraphId(99), 1, words_of("Z")) fails :no_such_paragraph
}

fn Draft.versions(self) -> Text {
  all = paragraphs_of(self, :en) + paragraphs_of(self, :fr)
  all.map(each => "{words.spell(each.words)}:{each.version}").join(",")
}

test "a paragraph's version starts at 1, and rises by one only when its own words change" {
  var draft = drawn("A B,C|a / D|d")
  _ = draft.add(:en, words_of("N"), draft.place(beside: "d"))
  _ = draft.comment_on("A B", 0, none)
  draft.reword("D", "Z")
  draft.split_text("A B", 1)
  expect draft.versions() == "A:2,B:1,C:1,Z:2,N:1,a:1,d:1"

  draft.join_texts("A", "B")
  draft.move_text("C", draft.place(beside: "d"))
  draft.remove_text("N")
  expect draft.versions() == "A B:3,Z:2,C:1,a:1,d:1"
}

test "a removal marks the counterparts, and a pairing goes with its last paragraph" {
  var draft = drawn("A,B|a / C|c")
  draft.remove_text("A")
  draft.remove_text("C")
  expect sketch_of(draft) == "B|a* / |c*"

  draft.remove_text("c")
  expect sketch_of(draft) == "B|a*"
}

// ## Splitting and joining

fn after_splitting(sketch: Str, text: Str, at: Size) -> Text {
  var draft = drawn(sketch)
  draft.split_text(text, at)
  sketch_of(draft)
}

test "a split stays in its pairing, and needs a word on each side" {
  expect after_splitting("A B C,D|a / E|e", "A B C", 2) == "A B,C,D|a / E|e"
  expect after_splitting("A B|a", "A B", each(0, 2, 3)) fails :not_between_words
}

fn after_joining(sketch: Str) -> (Text, List<pairing.Status>) {
  var draft = drawn(sketch)
  draft.join_texts("A", "B")
  (sketch_of(draft), draft.pairings.map(row => row.status()))
}

test after_joining {
  "Z,A,B,C|a"             => ("Z,A B,C|a", [:confirmed])
  "Z,A|a / B,C|b,c / D|d" => ("Z,A B,C|a,b,c / D|d", [:confirmed, :confirmed])
  "A| / B|"               => ("A B|", [:french_missing])
}

test "a join doesn't hide words that have no translation" {
  expect after_joining("A|a / B|") == ("A B|a", [:french_out_of_date])
  expect after_joining("A|a / |x / |y / B|b") == ("A B|a,x,y,b", [:english_out_of_date])
}

test "only a paragraph and the next can be joined" {
  expect after_joining(
    each("B,A|a", "A,C,B|a", "A|a / C|c / B|b", "A|a / C,B|b", "A,C|a / B|b")
  ) fails :not_adjacent
  expect after_joining("A|B") fails :other_language
}

test "joining to a stale pairing leaves the current translation unmarked" {
  var draft = drawn("A|a / B|b")
  draft.reword("B", "Z")
  draft.join_texts("A", "Z")
  expect sketch_of(draft) == "A Z|a,b*"
}

test "a stale paragraph is still stale when it's split or joined" {
  var draft = drawn("A|a / B C|b")
  draft.reword("b", "z")
  draft.split_text("B C", 1)
  expect sketch_of(draft) == "A|a / B*,C*|z"
  draft.join_texts("A", "B")
  expect sketch_of(draft) == "A B*,C*|a,z"
}

// ## Moving

fn after_moving(text: Str, before: Str?, beside: Str?) -> Text {
  var draft = drawn("A|a / B,C|b / |x / D|d")
  draft.move_text(text, draft.place(before, beside))
  sketch_of(draft)
}

test "a paragraph that's alone on its side takes its translation along" {
  expect after_moving("A", none, none) == "B,C|b / |x / D|d / A|a"
  expect after_moving("A", "D", none) == "B,C|b / |x / A|a / D|d"
  expect after_moving("D", "A", none) == "D|d / A|a / B,C|b / |x"
  expect after_moving("A", "C", none) == "B,A,C|b*,a* / |x / D|d"
  expect after_moving("D", "C", none) == "A|a / B,D,C|b*,d* / |x"
}

test "one of several paragraphs moves alone, and marks what it leaves" {
  expect after_moving("B", "A", none) == "B| / A|a / C|b* / |x / D|d"
  expect after_moving("C", none, none) == "A|a / B|b* / |x / D|d / C|"
}

test "a move to either end of a pairing stays in it" {
  expect after_moving("C", "B", none) == "A|a / C,B|b* / |x / D|d"
  expect after_moving("B", "D", none) == "A|a / C,B|b* / |x / D|d"
}

test "a move that changes no order marks nothing" {
  (text, before) =
    each(("A", some("A")), ("A", some("B")), ("B", some("C")), ("C", some("D")), ("D", none))
  expect after_moving(text, before, none) == "A|a / B,C|b / |x / D|d"
}

test "naming a pairing moves the paragraph into it, without its translation" {
  expect after_moving("A", none, "x") == "|a* / B,C|b / A*|x* / D|d"
  expect after_moving("C", "D", "d") == "A|a / B|b* / |x / C,D|d*"
}

test "two drafts that were written apart can be paired" {
  var draft = drawn("A| / |a")
  draft.move_text("a", draft.place(beside: "A"))
  expect sketch_of(draft) == "A*|a*"
}

test "a stale paragraph is still stale after a move" {
  var draft = drawn("A,B|a / C|c")
  draft.reword("a", "z")
  draft.move_text("B", draft.place(beside: "c"))
  expect sketch_of(draft) == "A*|z* / C,B*|c*"
}

test "a whole pairing moves without going stale" {
  var draft = drawn("A|a / B,C|b / D|d")
  draft.move_pairing(pairing_of(draft, "B"), pairing_of(draft, "A"))
  draft.move_pairing(pairing_of(draft, "A"), none)
  expect sketch_of(draft) == "B,C|b / D|d / A|a"
}

// ## Regrouping

test "a pairing is merged only with the next" {
  var draft = drawn("A|a / B|b / C|c")
  (first, second, third) = (pairing_of(draft, "A"), pairing_of(draft, "B"), pairing_of(draft, "C"))
  expect draft.merge(first, each(first, third)) fails :not_adjacent
  expect draft.merge(second, first) fails :not_adjacent
  draft.merge(first, second)
  expect sketch_of(draft) == "A,B|a,b / C|c" and draft.pairings[0].is_confirmed()
}

test "dividing leaves both languages in each half, and clears nothing" {
  var draft = drawn("A,B,C|a,b")
  draft.reword("A", "Z")
  (id, version) = (draft.pairings[0].id, draft.pairings[0].version)
  (en, fr) = each((0, 1), (1, 0), (3, 1), (1, 2))
  expect draft.divide(id, version, en, fr) fails :half_is_one_sided
  expect draft.divide(id, version - 1, 2, 1) fails :changed_since_read

  _ = draft.divide(id, version, 2, 1)
  expect sketch_of(draft) == "Z,B|a* / C|b*"
}

// ## Confirmed words

fn Draft.confirmed(self) -> Text {
  @pairings
    .map(
      row => "{row.en.copy_confirmed_words().join(" ")}|{row.fr.copy_confirmed_words().join(" ")}"
    )
    .join(" / ")
}

fn confirmed_after_moving(text: Str, before: Str?, beside: Str?) -> Text {
  var draft = drawn("A|a / B,C|b / D|d")
  draft.move_text(text, draft.place(before, beside))
  draft.confirmed()
}

test confirmed_after_moving {
  "A", none, none => "B C|b / D|d / A|a"
  "A", "C", none  => "B C A|b a / D|d"
  "A", "C", "b"   => "A|a / B C|b / D|d"
  "C", "B", none  => "A|a / B C|b / D|d"
  "C", none, none => "A|a / B C|b / D|d / |"
}

test "a pairing that loses its last paragraph goes, with its confirmed words" {
  var draft = drawn("A|a / B|b")
  draft.remove_text("a")
  expect draft.confirmed() == "A|a / B|b"
  draft.move_text("A", draft.place(beside: "b"))
  expect draft.confirmed() == "B|b"
}

test "a join keeps the confirmed words of a pairing that it passes over" {
  var draft = drawn("A|a / X|x / B|b")
  draft.remove_text("X")
  draft.join_texts("A", "B")
  expect draft.confirmed() == "A X B|a x b"
}

// Each confirmed English paragraph's words.
fn Draft.confirmed_english(self) -> Text {
  @pairings.map(row => row.en.confirmed.map(each => each.words.join(" ")).join(",")).join(" / ")
}

fn divided_without(removed: Str, at: Size) -> Text {
  var draft = drawn("A,B,C,D|a,b")
  for text in removed.split(',') { draft.remove_text(text) }
  _ = draft.add(:en, words_of("N"), draft.place(beside: "a"))
  draft.divide_first(at)
  draft.confirmed_english()
}

test divided_without {
  "A", 1   => "A,B / C,D"
  "B", 1   => "A,B / C,D"
  "C", 1   => "A / B,C,D"
  "B,C", 1 => "A,B,C / D"
  "D", 3   => "A,B,C,D / "
}

test "a paragraph that was confirmed in two pairings stands for the one that has it" {
  var draft = drawn("A,B,C|a / D|d")
  draft.move_text("B", draft.place("D", "d"))
  draft.confirm(draft.pairings[1].id, draft.pairings[1].version)
  draft.merge(draft.pairings[0].id, draft.pairings[1].id)
  draft.divide_first(2)
  expect draft.confirmed_english() == "A,B,C / B,D"
}

// ## Restoring

// The English after a restore. A paragraph that's new ends with "+".
fn Draft.restored_english(edit self) -> Text {
  last_id = @last_id
  @restore_first(:en)
  @pairings[0].en.paragraphs
    .map(each => words.spell(each.words) + if Int(each.id) > last_id { "+" } else { "" })
    .join(",")
}

// The first paragraph is rewritten, and split after this many words.
fn restored_after_splitting(sketch: Str, text: Str, at: Size) -> Text {
  var draft = drawn("{sketch}|a")
  draft.reword(sketch.cut(',').0, text)
  draft.split_text(text, at)
  draft.restored_english()
}

test restored_after_splitting {
  "A B C D E", "B D", 1   => "A B C,D E"
  "A B C D", "A X Y D", 2 => "A B C,D"
  "A B C D", "A X Y D", 1 => "A,B C D"
  "A B", "X A B", 1       => "A B"
  "A B", "A B X", 2       => "A B"
  "A B C", "B C A", 2     => "A B C"
  "A,B C", "A B", 1       => "A,B C"
}

test "a restore undoes a join of paragraphs that were swapped, or had another between them" {
  var swapped = drawn("A,B|a")
  swapped.move_text("B", swapped.place("A"))
  swapped.join_texts("B", "A")
  expect swapped.restored_english() == "A+,B"

  var parted = drawn("A,X,B|a")
  parted.remove_text("X")
  parted.join_texts("A", "B")
  expect parted.restored_english() == "A,X+,B+"
}

test "a restore discards the words that a join or a merge brought in" {
  var draft = drawn("N| / A|a / M|")
  draft.join_texts("N", "A")
  draft.merge(draft.pairings[0].id, draft.pairings[1].id)
  expect draft.restored_english() == "A"
}

test "a paragraph that moves away and comes back is still itself" {
  var draft = drawn("A,B|a / C|c")
  draft.move_text("B", draft.place(beside: "c"))
  draft.move_text("B", draft.place("A", "a"))
  expect draft.restored_english() == "A,B"
}

test "a side whose paragraph was removed and typed again is left alone" {
  var draft = drawn("A,B|a")
  draft.remove_text("B")
  _ = draft.add(:en, words_of("B"), draft.place(beside: "a"))
  before = copy draft
  draft.restore_first(:en)
  expect draft == before
}

test "a restore raises only the versions of paragraphs that it changes, and clears no mark" {
  var draft = drawn("A|a / B|b")
  draft.reword("B", "Z")
  draft.reword("a", "y")
  draft.merge(pairing_of(draft, "A"), pairing_of(draft, "Z"))
  expect sketch_of(draft) == "A*,Z|y,b*"

  draft.restore_first(:en)
  expect sketch_of(draft) == "A*,B|y*,b*"
  expect paragraphs_of(draft, :en).map(each => each.version) == [1, 3]
}

test "a paragraph that comes back is out of date if its side needs a look" {
  var draft = drawn("A,B|a")
  draft.reword("a", "z")
  for text in ["A", "B"] { draft.remove_text(text) }
  draft.restore_first(:en)
  expect sketch_of(draft) == "A*,B*|z*"
}

test "a restore leaves a paragraph that has moved to another pairing where it is" {
  var draft = drawn("A,B|a / C|c")
  draft.move_text("B", draft.place(beside: "c"))
  draft.restore_first(:en)
  expect sketch_of(draft) == "A,B|a* / C,B|c*"
}

test "a side with no changes is left alone, and one with no confirmed words is refused" {
  var draft = drawn("A|a / B|")
  (before, (first, second)) = (copy draft, (copy draft.pairings[0], copy draft.pairings[1]))
  draft.restore(:en, first.id, first.version)
  expect draft.restore(:en, first.id, first.version - 1) fails :changed_since_read
  expect draft.restore(each(Language.all), second.id, second.version) fails :nothing_confirmed
  expect draft.restore(:en, PairingId(99), 1) fails :no_such_pairing
  expect draft == before
}

test "a restored paragraph may have 20,000 bytes, and no more" {
  longest = "é".repeat(9999) + " B"
  expect restored_after_splitting(longest, "X Y", 1) == longest
  expect restored_after_splitting(longest + "B", "X Y", 1) fails :too_large
}

// ## Comments

fn Draft.commented_words(self, id: CommentId) -> List<Text> {
  @pairings.flat_map(row => row.en.paragraphs + row.fr.paragraphs).filter_map(each => {
    span = try each.comments.get(id)
    words.spell(each.words[span.start..span.end])
  })
}

test "a comment stays on its words through a split, a join, a move and a rewrite" {
  var draft = drawn("Z|z / A B C D|a")
  (comment, quote) = draft.comment_on("A B C D", 1, 3)
  expect quote == "B C" and draft.pairings.all(row => row.is_confirmed())

  draft.split_text("A B C D", 2)
  expect draft.commented_words(comment) == ["B", "C"]
  draft.join_texts("A B", "C D")
  draft.join_texts("Z", "A B C D")
  expect draft.commented_words(comment) == ["B C"]

  draft.split_text("Z A B C D", 2)
  draft.move_text("B C D", draft.place("Z A"))
  draft.reword("B C D", "Y B C")
  expect draft.commented_words(comment) == ["B C"]
}

test "a comment is on words that are there, as its author read them" {
  var draft = drawn("A B|a")
  id = id_of(draft, "A B")
  (start, end) = each((1, 1), (1, 0), (0, 3))
  expect draft.comment(id, 1, start, end) fails :not_in_paragraph
  expect draft.comment(id, 2, 0, 1) fails :changed_since_read
  expect draft.comment(id, 1, 0, none).1 == "A B"
}

test "a rewrite is judged by the words that a comment was on just before, in that paragraph" {
  var draft = drawn("A B C D|a")
  (comment, _) = draft.comment_on("A B C D", 1, 3)
  draft.split_text("A B C D", 2)
  draft.reword("A B", "A B X")
  draft.join_texts("A B X", "C D")
  draft.reword("A B X C D", "Y B X C")
  expect draft.commented_words(comment) == ["B X C"] and draft.flagged.is_empty()

  draft.reword("Y B X C", "Y B C")
  expect draft.commented_words(comment) == ["B C"] and draft.flagged.has(comment)
}

test "a comment is flagged if its word is deleted, or changes only in case or punctuation" {
  var draft = drawn("A B C|a")
  (comment, _) = draft.comment_on("A B C", 1, 2)
  draft.reword("A B C", each("A C", "A b C", "A B, C"))
  expect draft.flagged.has(comment)
}

test "a comment stays flagged when it's back on its old words" {
  var draft = drawn("A B C|a")
  (comment, quote) = draft.comment_on("A B C", 1, 2)
  draft.reword("A B C", "A X C")
  draft.reword("A X C", "A B C")
  expect draft.commented_words(comment) == [quote] and draft.flagged.has(comment)
}

test "a restore flags the comments on the words that it takes away, and keeps the rest in place" {
  var draft = drawn("A B C D|a")
  draft.reword("A B C D", "B X D")
  _ = draft.add(:en, words_of("Y"), draft.place(beside: "a"))
  (on_kept, _) = draft.comment_on("B X D", 0, 1)
  (on_replaced, _) = draft.comment_on("B X D", 1, 2)
  (on_gone, _) = draft.comment_on("Y", 0, none)

  draft.restore_first(:en)
  expect [on_kept, on_replaced, on_gone].map(id => draft.commented_words(id).join(","))
    == ["B", "C", ""]
  expect draft.flagged == Set.of([on_replaced, on_gone])
}

test "a restore that reorders a comment's words treats it as retyping them would" {
  var draft = drawn("A B C D|a")
  draft.reword("A B C D", "D X C")
  (comment, _) = draft.comment_on("D X C", 0, none)
  var retyped = copy draft
  retyped.reword("D X C", "A B C D")
  draft.restore_first(:en)
  expect draft == retyped and draft.flagged.has(comment)
}

// ## Blank paragraphs

fn could_be_added(written: [Text]) -> Bool { words.parse(words.spell(written)) is not none }

test "a restore gives words that can't be seen to a paragraph that has something to read" {
  expect restored_after_splitting("A \u{a0},B", "A \u{a0} X", 1) == "A \u{a0},B"
  expect restored_after_splitting("\u{200b} A,B", "X \u{200b} A", 2) == "\u{200b} A,B"

  var draft = drawn("A,\u{a0} B|a")
  draft.reword("\u{a0} B", "X \u{a0} B")
  draft.split_text("X \u{a0} B", 2)
  expect draft.restored_english() == "A \u{a0},B"
}

test "a restore leaves an older draft's blank paragraph as it is" {
  var draft = drawn("A|a")
  _ = draft.add(:en, Words(["\u{a0}"]), draft.place(beside: "a"))
  draft.confirm(draft.pairings[0].id, draft.pairings[0].version)
  draft.reword("A", "Z")
  draft.restore_first(:en)
  expect sketch_of(draft) == "A,\u{a0}|a*"

  // Once it has been removed, it doesn't come back as a paragraph.
  draft.remove_text("\u{a0}")
  expect draft.restored_english() == "A \u{a0}"
}

test "a side isn't restored if a division has left it no confirmed word that can be read" {
  var draft = drawn("A \u{a0}|a,b")
  draft.reword("A \u{a0}", "A \u{a0} X")
  draft.split_text("A \u{a0} X", 1)
  id = draft.divide(draft.pairings[0].id, draft.pairings[0].version, 1, 1)
  if each(false, true) { draft.remove_text("\u{a0} X") }
  expect draft.confirmed() == "A|a / \u{a0}|b"
  expect draft.restore(:en, id, draft.pairings[1].version) fails :nothing_confirmed
}

test "no edit leaves a paragraph that couldn't have been added" (seed: u64) {
  var author = Author(seed)
  var draft = drawn("\u{a0} A \u{200b} B|a \u{202f} \u{ad} / C \u{feff}|\u{3000} c \u{a0} d")
  for _ in 0..40 {
    step = author.next_edit(draft)
    if step is :rewrite(_, _, written) and not could_be_added(written) { continue }  // a 400
    _ = step.apply(edit draft) catch :not_between_words {
      :split(_, target, at) = step else panic("only a split is refused for that")
      expect not (could_be_added(target.words[..at]) and could_be_added(target.words[at..]))
      continue
    }

    expect (paragraphs_of(draft, :en) + paragraphs_of(draft, :fr)).all(
      each => could_be_added(each.words)
    )
  }
}
