import ./edits { Author }

// In the order in which load_rows gets them, with ties broken against the draft's own order.
fn as_loaded(rows: Rows) -> Rows {
  Rows {
    pairings: rows.pairings.reversed().sorted_by(row => row.position),
    paragraphs: rows.paragraphs.reversed().sorted_by(row => row.position),
    anchors: rows.anchors.reversed().sorted_by(row => Int(row.comment_id)),
    flagged: rows.flagged.reversed(),
  }
}

test "a draft comes back from its rows as it was, after any edits" (seed: u64) {
  var author = Author(seed), edited = Draft.empty()
  for _ in 0..80 {
    _ = author.next_edit(edited).apply(edit edited)
    row = NoticeRow { id: 1, name: "Roads", revision: 0, last_id: edited.last_id }
    expect notice_of(row, as_loaded(rows_of(1, edited))).draft == edited
  }
}
