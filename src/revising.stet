// The routes by which revisers confirm and regroup pairings.
import json { Json }
import server/db { Tx }
import server/http
import server/verbs { Verbs }
import ./access { Reviser }
import ./confirmed
import ./draft { Draft }
import ./limits
import ./pairing { PairingId }
import ./store

pub fn add_routes(edit router: http.Router<Text>) {
  router.change("POST /notices/:notice_id/pairings/:id/confirm", confirm)
  router.change("POST /notices/:notice_id/pairings/:id/merge", merge)

  // A division no longer compares words, though loading an older draft does. It keeps these limits,
  // since lower ones could stop a large division that works with them.
  router.with(limits.for_slow_routes(), slow => {
    slow.change("POST /notices/:notice_id/pairings/:id/divide", divide)
  })
}

data Confirmation is Json { version: Int }

fn confirm(_: Reviser, edit tx: Tx, notice_id: Int, id: PairingId, sent: Confirmation) {
  (before, after) = store.change(edit tx, notice_id, draft => {
    bytes_before = confirmed_bytes(draft)
    draft.confirm(id, sent.version)
    (bytes_before, confirmed_bytes(draft))
  })

  limits.check_confirmation(before, after)  // A refusal rolls the change back.
}

fn confirmed_bytes(draft: Draft) -> Int {
  draft.pairings.sum(
    each => confirmed.spell(each.en.confirmed).size + confirmed.spell(each.fr.confirmed).size
  )
}

data Merge is Json { next: PairingId }

fn merge(_: Reviser, edit tx: Tx, notice_id: Int, id: PairingId, sent: Merge) {
  store.change(edit tx, notice_id, draft => draft.merge(id, sent.next))
}

data Division is Json { version: Int, en: Size, fr: Size }
data Halves is Json { first: PairingId, second: PairingId }

fn divide(_: Reviser, edit tx: Tx, notice_id: Int, id: PairingId, sent: Division) -> Halves {
  store.change(edit tx, notice_id, draft => {
    Halves { first: id, second: draft.divide(id, sent.version, sent.en, sent.fr) }
  })
}
