// A reviser publishes a draft as an edition, which anyone may read and nobody can change.
import error
import json { Json }
import sql { Row }
import server/db { Tx }
import server/http { Anyone, Created }
import server/verbs { Verbs }
import ./access { Reviser }
import ./refusal { Refusal }
import ./store

pub fn add_routes(edit router: http.Router<Text>) {
  router.change("POST /notices/:id/publish", publish)
  router.read("GET /published/:id", show_edition)
}

data Publication is Json { revision: Int }
data Receipt is Json, Row { revision: Int, published_at: Moment }

fn publish(reviser: Reviser, edit tx: Tx, id: Int, sent: Publication) -> Created<Receipt> {
  notice = store.lock(edit tx, id)
  text = notice.edition(sent.revision) catch refusal { fail refusal.error() }

  Created(
    tx.execute_one<Receipt>("""
      insert into {access.editions(id)} (notice_id, revision, reviser_id, en, fr)
      values ({id}, {notice.revision}, {reviser.account_id}, {text.en}::text[], {text.fr}::text[])
      on conflict (notice_id, revision) do nothing returning revision, published_at
      """)
      else fail Refusal.already_published.error()
  )
}

pub fn last_published_revision(edit tx: Tx, id: Int) -> Int? {
  tx.one<Int>("select revision from {access.editions(id)} order by revision desc limit 1")
}

data Wanted is http.Query { revision: Int? = none }
data Published is Json, Row { revision: Int, published_at: Moment, en: List<Text>, fr: List<Text> }

fn show_edition(_: Anyone, id: Int, wanted: Wanted) -> Published {
  var rows = access.editions(id).read_only()
  if wanted.revision is some(revision) { rows = rows.where("revision = {revision}") }
  error.found(db.one<Published>("select * from {rows} order by revision desc limit 1"))
}
