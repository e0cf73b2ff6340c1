// An editing service that keeps a notice's English and French paragraphs paired. Any number of
// copies can share the database. NOTES.md lists the rules that must always hold.

import cores
import keys
import settings
import system
import server/config
import server/db { Db, Tx }
import server/http
import ./access { Role }
import ./accounts
import ./comments
import ./database
import ./draft { Draft }
import ./editing
import ./limits
import ./notices
import ./paragraph { Paragraph }
import ./publishing
import ./revising
import ./sessions
import ./words

// A rewrite takes time for each word and each comment, so its size is checked before it's made.
claim before Draft.rewrite(_, _, _, _, written) {
  words.spell(written).size <= limits.max_paragraph_bytes
}

// So is each of those that a restore makes.
claim before Paragraph.rewrite(_, written) {
  words.spell(written).size <= limits.max_paragraph_bytes
}

fn add_routes(edit router: http.Router<Text>) {
  accounts.add_routes(edit router)
  sessions.add_routes(edit router)
  notices.add_routes(edit router)
  editing.add_routes(edit router)
  revising.add_routes(edit router)
  comments.add_routes(edit router)
  publishing.add_routes(edit router)
  router.health("/healthz", () => true)
}

// HOSTS lists the names that the server answers to, and DATABASE_URL names the database.
fn main() {
  system.private_file_modes()  // so that this machine's other users can't read what it saves
  host = settings.host("HOST") else "127.0.0.1"
  port = settings.port("PORT") else 8080
  admin_token = Keys.get("ADMIN_TOKEN") else fail config.invalid("ADMIN_TOKEN", "it isn't set")
  if not keys.has_min_size(admin_token, 16) {
    fail config.invalid("ADMIN_TOKEN", "it's under 16 bytes, so it could be guessed")
  }

  // These allow for the largest paragraph and the largest notice in limits.stet.
  http_config = http.Config { max_body: 131_072, cpu: 2s, staff_role: Int(Role.admin) }

  // Check the settings first, since a migration can't be undone.
  http_config.validate(host)

  // Changes to one notice nearly always overlap, so they wait for its lock (see store.stet) rather
  // than conflict and run again.
  var opened = db.open_from_settings(db.all_read_committed())
  opened.migrate<database.Migrations>()

  // Up to four cores serve requests. They share what's created above, and the database's
  // connections. Each has its own copy of anything that's created inside this call.
  cores.each(config.core_count(port), _ => {
    with Db = opened {
      http.serve(
        host,
        port,
        http_config,
        request => access.sign_in(request, admin_token),
        http.json_errors,
        add_routes,
        order: sessions.LeadToForm {},
      )
    }
  })
}
