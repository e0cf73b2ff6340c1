// The routes by which revisers confirm and regroup pairings.
import json { Json }
import server/db { Tx }
import server/http
import server/verbs { Verbs }
import ./access { Reviser }
import ./pairing { PairingId }
import ./store

pub fn add_routes(edit router: http.Router<Text>) {
  router.change("POST /notices/:notice_id/pairings/:id/confirm", confirm)
  router.change("POST /notices/:notice_id/pairings/:id/merge", merge)
  router.change("POST /notices/:notice_id/pairings/:id/divide", divide)
}

data Confirmation is Json { version: Int }

fn confirm(_: Reviser, edit tx: Tx, notice_id: Int, id: PairingId, sent: Confirmation) {
  store.change(edit tx, notice_id, notice => notice.confirm(id, sent.version))
}

data Merge is Json { next: PairingId }

fn merge(_: Reviser, edit tx: Tx, notice_id: Int, id: PairingId, sent: Merge) {
  store.change(edit tx, notice_id, notice => notice.merge(id, sent.next))
}

data Division is Json { version: Int, en: Size, fr: Size }
data Halves is Json { first: PairingId, second: PairingId }

fn divide(_: Reviser, edit tx: Tx, notice_id: Int, id: PairingId, sent: Division) -> Halves {
  store.change(edit tx, notice_id, notice => {
    Halves { first: id, second: notice.divide(id, sent.version, sent.en, sent.fr) }
  })
}
