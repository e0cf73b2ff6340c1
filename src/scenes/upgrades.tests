// The server starts on rows that an older build saved. The oldest builds come first.
import json
import keys { KeyChecks }
import sql
import server/db { Schema }
import server/scenarios { anonymous }
import server/test_db
import /src/access
import /src/database
import /src/main { run_scene, server_keys, with_saved_rows }
import /src/store
import /src/view { View }
import /src/words
import ./requests { restore, set_resolved }
import ./team { Team, admin, cookie_of, with_token }

with scenarios
with Keys, KeyChecks = server_keys()

// Each has some words of the first migration that it lacked, since a step's name can't be read.
table OldBuild                | first_lacked: Str {
  before_comment_flags        | "update account set token_hash = null"
  before_confirmed_words      | "alter table session add began_at"
  before_confirmed_paragraphs | "add english_confirmed_ids"
}

fn with_upgrade_from(build: OldBuild, rows: Sql, scene: fn()) {
  all = database.Migrations.steps
  count = all.find_where(step => step.statement().with_placeholders().contains(build.first_lacked))
    else panic("no migration has those words")
  run_scene(all[..count], [rows], scene: scene)
}

// Both notices have a comment 3, and only the first one's is still on a paragraph.
const comments_before_flags: Sql = """
  insert into notice (name, last_id) values ('Roads', 4), ('Ferries', 3);
  insert into pairing values (1, 2, 0, 1, false, true);
  insert into paragraph values (1, 1, 2, 'en', 0, 'Z', 2, false);
  insert into comment (notice_id, id, author_id, text, quote)
    values (1, 3, 1, 'Why?', 'A'), (1, 4, 1, 'Why?', 'B'), (2, 3, 1, 'Why?', 'C');
  insert into anchor values (1, 1, 3, 0, 1)
  """

test "a comment that was already saved starts unflagged, unless it's on no paragraph" {
  with_upgrade_from(:before_comment_flags, comments_before_flags, () => {
    for (notice_id, flags) in [(1, "[false, true]"), (2, "[true]")] {
      shown = json.decode<View>(admin().get("/notices/{notice_id}").body)
      expect "{shown.comments.map(each => each.words_changed)}" == flags
    }
  })
}

const old_secret: Str = "0123456789abcdef0123456789abcdef0123456789abcdef0123456789abcdef"

// The cookie and the token are the same text here.
const session_before_expiry: Sql = """
  insert into account (name, role, token_hash) values ('rae', 'reviser',
    sha256('0123456789abcdef0123456789abcdef0123456789abcdef0123456789abcdef'));
  insert into session (cookie_hash, token_hash) select token_hash, token_hash from account where id = 2
  """

test "a sign-in from before they had a time limit has ended" {
  with_upgrade_from(:before_confirmed_words, session_before_expiry, () => {
    cookie = anonymous().with_header("cookie", "{access.session_cookie}={old_secret}")
    expect cookie.get("/").header("location") == "/sign-in"
    expect test_db.rows("select id from session").is_empty()
    expect cookie_of(with_token("rae", old_secret)).get("/").status() == 200
  })
}

// Notice 1 has a pairing with each status, and its rows aren't in the order of their positions.
const pairings_before_confirmed_words: Sql = """
  insert into notice (name, last_id) values ('Roads', 30), ('Ferries', 30);
  insert into pairing values
    (1, 1, 0, 1, false, false), (1, 2, 1, 1, false, true), (1, 3, 2, 1, true, false),
    (1, 4, 3, 1, true, true), (1, 5, 4, 1, false, true), (1, 6, 5, 1, true, false),
    (2, 1, 0, 1, false, false);
  insert into paragraph values
    (1, 11, 1, 'en', 1, 'C', 1, false), (1, 12, 1, 'en', 0, 'A B', 1, false),
    (1, 13, 1, 'fr', 1, 'b c', 1, false), (1, 14, 1, 'fr', 0, 'a', 1, false),
    (1, 15, 2, 'en', 0, 'D', 1, false), (1, 16, 2, 'fr', 0, 'd', 1, true),
    (1, 17, 3, 'en', 0, 'E', 1, true), (1, 18, 3, 'fr', 0, 'e', 1, false),
    (1, 19, 4, 'en', 0, 'F', 1, true), (1, 20, 4, 'fr', 0, 'f', 1, true),
    (1, 21, 5, 'en', 0, 'G', 1, false), (1, 22, 6, 'fr', 0, 'h', 1, false),
    (2, 11, 1, 'en', 0, 'Z', 1, false), (2, 12, 1, 'fr', 0, 'z', 1, false)
  """

test "a saved side's confirmed words start as its present ones, unless the other needs a look" {
  with_upgrade_from(:before_confirmed_words, pairings_before_confirmed_words, () => {
    with db.Pool = db.new_pool(), db.Db = test_db.of_scene() {
      for (id, expected) in [(1, "A B C|a b c / |d / E| / | / | / |"), (2, "Z|z")] {
        saved = db.snapshot(tx => store.read(edit tx, id)).draft.pairings
        expect saved
            .map(
              each => "{words.spell(each.en.copy_confirmed_words())}|{words.spell(each.fr.copy_confirmed_words())}"
            )
            .join(" / ")
          == expected
      }
    }
  })
}

// The English is unchanged in pairing 1, changed in 2, and removed in 3.
const pairings_before_confirmed_paragraphs: Sql = """
  insert into notice (name, last_id) values ('Roads', 30);
  insert into pairing values
    (1, 1, 0, 1, true, true, 'A B C', 'z'), (1, 2, 1, 1, false, true, 'D E F G', ''),
    (1, 3, 2, 1, false, true, 'H I', '');
  insert into paragraph values
    (1, 11, 1, 'en', 0, 'A B', 1, true), (1, 12, 1, 'en', 1, 'C', 1, true),
    (1, 13, 1, 'fr', 0, 'a', 1, true), (1, 14, 2, 'en', 0, 'D', 2, false),
    (1, 15, 2, 'en', 1, 'N', 1, false), (1, 16, 2, 'en', 2, 'E X G', 2, false),
    (1, 17, 2, 'fr', 0, 'd', 1, true), (1, 18, 3, 'fr', 0, 'h', 1, true)
  """

test "a saved side's confirmed words start in the paragraphs where the page shows them" {
  with_upgrade_from(:before_confirmed_paragraphs, pairings_before_confirmed_paragraphs, () => {
    team = Team.hired()

    team.reword(:en, "C", "Y")
    team.reword(:en, "A B", "A B C")
    for row in team.view().pairings {
      expect restore(team.english, row.id, row.version).status() == 204
    }

    expect team.restore_first(:fr).status() == 204
    expect team.sketch() == "A B*,C*|z* / D,E F G|d* / H I|h*"
    expect ["A B", "C", "z", "D", "E F G", "H I"].map(text => Int(team.paragraph(text).id))
      == [11, 12, 13, 14, 16, 31]
  })
}

const blank_names: Sql = """
  insert into account (name, role) values (' ', 'reviser');
  insert into notice (name, last_id) values ('   ', 1);
  insert into comment (notice_id, id, author_id, text, quote) values (1, 1, 2, '  ', 'A')
  """

test "blank names and comments that were already saved stay" {
  with_saved_rows(blank_names, () => {
    expect set_resolved(admin(), 1, true).status() == 204
    shown = json.decode<View>(admin().get("/notices/1").body)
    expect shown.name == "   "
      and shown.comments[0].author == " "
      and shown.comments[0].text == "  "
    expect admin().get("/notices").text_at("items.0.name") == "   "
    expect admin().get("/accounts").text_at("items.1.name") == " "
  })
}
