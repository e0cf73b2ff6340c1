import ./draft { Place }
import ./sketch { drawn, id_of, words_of }

fn at_revision_7(sketch: Str) -> Notice { Notice.from_saved(1, "Roads", 7, drawn(sketch)) }

test "a split makes a new revision, though no word or mark has changed" {
  var notice = at_revision_7("A B|a")
  _ = notice.change(edited => edited.split(:en, id_of(edited, "A B"), 1, 1))
  expect notice.edition(7) fails :changed_since_read
  expect notice.edition(8).en == ["A", "B"] and notice.edition(8).fr == ["a"]
}

test "a change that leaves the text and its marks alone leaves the revision too" {
  var notice = at_revision_7("A|a")
  (id, first) = (id_of(notice.draft, "A"), copy notice.draft.pairings[0])
  notice.change(edited => edited.rewrite(:en, id, 1, words_of("A")))
  notice.change(edited => edited.move(:en, id, 1, Place {}))
  notice.change(edited => edited.move_pairing(first.id, none))
  notice.change(edited => edited.confirm(first.id, first.version))
  _ = notice.change(edited => edited.comment(id, 1, 0, none))
  expect notice.revision == 7
}
