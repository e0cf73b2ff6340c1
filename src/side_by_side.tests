import ./draft { Draft }
import ./edits { Author }

// The words of some markup, less those in one kind of element. A "<" in a word is escaped.
fn words_outside(markup: Str, element: Str) -> List<Text> {
  var found = List<Text>(), is_inside = false
  for part in markup.split('<') {
    (tag, text) = part.cut('>')
    if tag == element or tag == "/{element}" { is_inside = tag == element }
    if not is_inside { found.append((text else "").words().map(word => Text(word))) }
  }

  found
}

fn escaped(written: [Text]) -> List<Text> {
  written.map(word => {
    as_markup: Html = "{word}"
    Text(as_markup.text())
  })
}

test "after any edits, a side shows its paragraphs and its confirmed words, each where it belongs" (
  seed: u64,
) {
  var author = Author(seed), draft = Draft.empty()
  for _ in 0..80 { _ = author.next_edit(draft).apply(edit draft) }

  for side in draft.pairings.flat_map(each => [copy each.en, copy each.fr]) {
    var unshown = Map<CommentId, Comment>()
    open = Set.of(side.paragraphs.flat_map(each => each.comments.keys()))
    whole = cell(view.side_view(side), :en, open, edit unshown)
    if side.confirmed.is_empty() {
      expect whole.text().contains(">New<") == not side.is_empty()
      expect not whole.text().contains("<ins>") and not whole.text().contains("<del>")
      continue
    }

    expect words_outside(whole.text(), "ins") == escaped(side.copy_confirmed_words())
    shown = whole.text().split_text("</p>").list()
    var count = 0
    for at, each in side.paragraphs {
      expect words_outside(shown[at], "del") == escaped(each.words)

      // Each removed run is in the paragraph of the word that it belongs with.
      count += each.words.size
      expect words_outside(shown[..at + 1].join(""), "ins").size
        == changes.confirmed_with_first(count, side.copy_confirmed_words(), side.copy_words())
    }
  }
}
