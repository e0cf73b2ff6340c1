// The routes by which editors change their own language's paragraphs.
import error
import json { Json }
import server/db { Tx }
import server/http { Created }
import server/verbs { Verbs }
import ./access { Editor }
import ./draft { Draft, Place }
import ./limits
import ./pairing { PairingId }
import ./paragraph { ParagraphId }
import ./store
import ./words { Words }

pub fn add_routes(edit router: http.Router<Text>) {
  router.change("POST /notices/:notice_id/paragraphs", add)
  router.change("PUT /notices/:notice_id/paragraphs/:id", rewrite)
  router.change("DELETE /notices/:notice_id/paragraphs/:id", remove)
  router.change("POST /notices/:notice_id/paragraphs/:id/join", join)
  router.change("POST /notices/:notice_id/paragraphs/:id/move", move)
  router.change("POST /notices/:notice_id/pairings/:id/move", move_pairing)
  router.with(limits.for_slow_routes(), slow => {
    slow.change("POST /notices/:notice_id/paragraphs/:id/split", split)
    slow.change("POST /notices/:notice_id/pairings/:id/restore", restore)
  })
}

// Where a paragraph is after a change, and the version to send with the next one.
data Placed is Json { id: ParagraphId, version: Int, pairing_id: PairingId }

fn placed(within: Draft, id: ParagraphId) -> Placed {
  spot = within.find(id)
  Placed { id, version: within.at(spot).version, pairing_id: within.pairings[spot.pairing].id }
}

fn read_words(text: Str) -> Words {
  claim if succeeds { words.spell(result).size <= limits.max_paragraph_bytes }

  written = error.check_field("text", words.parse(text), "needs a word, and no control characters")
  limits.check_paragraph(words.spell(written).size)
  written
}

data NewParagraph is Json { text: Text, before: ParagraphId? = none, pairing: PairingId? = none }

fn add(editor: Editor, edit tx: Tx, notice_id: Int, new: NewParagraph) -> Created<Placed> {
  written = read_words(new.text)
  Created(store.change(edit tx, notice_id, draft => {
    id = draft.add(editor.language, written, Place { before: new.before, pairing: new.pairing })
    placed(draft, id)
  }))
}

data Rewrite is Json { version: Int, text: Text }

fn rewrite(editor: Editor, edit tx: Tx, notice_id: Int, id: ParagraphId, sent: Rewrite) -> Placed {
  written = read_words(sent.text)
  store.change(edit tx, notice_id, draft => {
    draft.rewrite(editor.language, id, sent.version, written)
    placed(draft, id)
  })
}

data Removal is http.Query { version: Int }

fn remove(editor: Editor, edit tx: Tx, notice_id: Int, id: ParagraphId, sent: Removal) {
  store.change(edit tx, notice_id, draft => draft.remove(editor.language, id, sent.version))
}

data Split is Json { version: Int, at: Size }
data Halves is Json { first: Placed, second: Placed }

fn split(editor: Editor, edit tx: Tx, notice_id: Int, id: ParagraphId, sent: Split) -> Halves {
  store.change(edit tx, notice_id, draft => {
    rest = draft.split(editor.language, id, sent.version, sent.at)
    Halves { first: placed(draft, id), second: placed(draft, rest) }
  })
}

data Join is Json { version: Int, next: ParagraphId, next_version: Int }

fn join(editor: Editor, edit tx: Tx, notice_id: Int, id: ParagraphId, sent: Join) -> Placed {
  store.change(edit tx, notice_id, draft => {
    draft.join(editor.language, id, sent.version, sent.next, sent.next_version)
    placed(draft, id)
  })
}

data Move is Json { version: Int, before: ParagraphId? = none, pairing: PairingId? = none }

fn move(editor: Editor, edit tx: Tx, notice_id: Int, id: ParagraphId, sent: Move) -> Placed {
  store.change(edit tx, notice_id, draft => {
    draft.move(editor.language, id, sent.version, Place {
      before: sent.before,
      pairing: sent.pairing,
    })

    placed(draft, id)
  })
}

data PairingMove is Json { before: PairingId? = none }

fn move_pairing(_: Editor, edit tx: Tx, notice_id: Int, id: PairingId, sent: PairingMove) {
  store.change(edit tx, notice_id, draft => draft.move_pairing(id, sent.before))
}

data Restoration is Json { version: Int }

fn restore(editor: Editor, edit tx: Tx, notice_id: Int, id: PairingId, sent: Restoration) {
  store.change(edit tx, notice_id, draft => draft.restore(editor.language, id, sent.version))
}
