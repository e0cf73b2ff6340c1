// The routes by which revisers confirm pairings.
import json { Json }
import server/db { Tx }
import server/http
import server/verbs { Verbs }
import ./access { Reviser }
import ./pairing { PairingId }
import ./store

pub fn add_routes(edit router: http.Router<Text>) {
  router.change("POST /notices/:notice_id/pairings/:id/confirm", confirm)
}

data Confirmation is Json { version: Int }

fn confirm(_: Reviser, edit tx: Tx, notice_id: Int, id: PairingId, sent: Confirmation) {
  store.change(edit tx, notice_id, notice => notice.confirm(id, sent.version))
}
