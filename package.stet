stet 55 sha384:26ddffcae810c9e652173bd82c143449b901fbec22662ef3d37be99e9c436ea6b13803723d2f2c6d0cbd96cded67af8a

// All that this program may access.
limits src/main.stet
  may listen on ($HOST or 127.0.0.1):($PORT or 8080)
  may connect to $DATABASE_URL

  // One file says which rows a statement can reach. Plain SQL can reach any.
  only src/access may use server/tables
  nobody may use db.unchecked

  // Only the two pages and signing out accept a browser's cookie.
  only src/notices, src/sessions may use src/access.open_to_browsers

  // A draft's rows are only written by store.change, which locks their notice.
  only src/store may use src/access.pairings, src/access.paragraphs, src/access.anchors
  only src/publishing may use src/access.editions

  // The proofs are about edits, so nothing but loading may set a mark, a version or a revision.
  only src/store may use src/notice.Notice.from_saved, src/draft.Draft.from_saved, src/pairing.Pairing.from_saved

  // Only the revisers' routes confirm or regroup, and publishing can't skip the revision's check.
  only src/revising may use src/draft.Draft.confirm, src/draft.Draft.merge, src/draft.Draft.divide
  only src/draft may use src/pairing.Pairing.confirm
  only src/publishing may use src/notice.Notice.edition
  only src/notice may use src/edition.Edition.of
