// These tests run the real server beside an empty database, on a simulated network and clock.
import json
import keys { FakeKeys }
import sql
import tasks
import server/access_test { Customer }
import server/db { Schema }
import server/request_search
import server/scenarios {
  BrowserClient, Reply, TestClient, anonymous, as_user, kill, move_clock, start,
}
import server/test_db
import ./draft { Draft, Place }
import ./edits { Author, Edit }
import ./language { Language }
import ./notice { Notice }
import ./pairing { PairingId, Side }
import ./paragraph { Paragraph }
import ./scenes/requests {
  add, add_account, add_notice, beside, comment, confirm, divide, join, merge, move, move_pairing,
  publish, remove, replace_token, restore, revoke_token, rewrite, set_resolved, sign_in, sign_out,
  split,
}
import ./scenes/team {
  Team, admin, admin_token, cookie_of, first_page, hire, published, runs_of, token_of,
  version_shown, with_token,
}
import ./view { PairingView, ParagraphView, SideView, View }
import ./words
import ./changes

with scenarios
with Keys, KeyChecks = server_keys()

// The test database accepts any client, so its password is empty.
pub fn server_keys() -> FakeKeys {
  FakeKeys.with_keys([("DATABASE_URL", "".bytes), ("ADMIN_TOKEN", admin_token.bytes)])
}

// The database has had the migrations in `steps`, and the server runs the rest as it starts.
pub fn run_scene(
  steps: [db.Step] = database.Migrations.steps,
  inserts: [Sql] = [],
  settings: [Str] = [],
  scene: fn(),
) {
  test_db.run(main, steps, settings: settings, inserts: inserts, scene)
}

pub fn with_server(scene: fn()) { run_scene(scene: scene) }

pub fn with_saved_rows(rows: Sql, scene: fn()) { run_scene(inserts: [rows], scene: scene) }

pub fn with_named_server(scene: fn()) {
  run_scene(settings: ["HOSTS=notices.example"], scene: scene)
}

// ## Generated edits

fn Team.send(self, step: Edit) -> Reply {
  match step {
    :add(language, written, place) => add(@editor(language), written.join(" "), place)
    :rewrite(language, target, written) =>
      rewrite(@editor(language), as_seen(target), written.join(" "))
    :remove(language, target) => remove(@editor(language), as_seen(target))
    :split(language, target, at) => split(@editor(language), as_seen(target), at)
    :join(language, target, next) => join(@editor(language), as_seen(target), as_seen(next))
    :move(language, target, place) => move(@editor(language), as_seen(target), place)
    :comment(target, first, end) => comment(@reviser, as_seen(target), first, end)
    :move_pairing(id, before) => move_pairing(@french, id, before)
    :put_back(language, id, version) => restore(@editor(language), id, version)
    :confirm(id, version) => confirm(@reviser, id, version)
    :merge(id, next) => merge(@reviser, id, next)
    :divide(id, version, en, fr) => divide(@reviser, id, version, en, fr)
  }
}

fn as_seen(kept: Paragraph) -> ParagraphView {
  ParagraphView {
    id: kept.id,
    version: kept.version,
    text: kept.words.join(" "),
    is_out_of_date: kept.is_out_of_date,
    comments: kept.comments
      .map((id, span) => view.Anchor { id, start: span.start, end: span.end })
      .sorted_by(anchor => Int(anchor.id)),
  }
}

fn side_as_seen(kept: Side) -> SideView {
  present = kept.paragraphs.flat_map(each => copy each.words)
  SideView {
    needs_look: kept.needs_look,
    paragraphs: kept.paragraphs.map(as_seen),
    confirmed_text: kept.past().join(" "),
    changes: changes.between(kept.past(), present)
      .map(run => view.RunView { kind: run.kind, text: run.words.join(" ") }),
  }
}

// Makes an edit on the server, and in a notice that's never saved or loaded.
fn Team.edit_both(self, edit kept: Notice, step: Edit) {
  _ = kept.change(edited => step.apply(edit edited))
  expect @send(step).status() is 200 | 201 | 204

  shown = @view()
  expect shown.revision == kept.revision
  expect shown.pairings == kept.draft.pairings.map(each => PairingView {
    id: each.id,
    version: each.version,
    status: each.status(),
    en: side_as_seen(each.en),
    fr: side_as_seen(each.fr),
  })

  for each in shown.comments { expect each.words_changed == kept.draft.flagged.has(each.id) }
}

// Gives the first blocked pairing a language that it lacks, or else confirms it.
fn unblocking_edit(kept: Draft) -> Edit? {
  if kept.pairings.is_empty() { return :add(:en, words.Words(["A"]), Place {}) }
  blocked = try kept.pairings.first_where(each => not each.is_confirmed())
  lacking = Language.all.first_where(language => blocked.side(language).is_empty())
    else return :confirm(blocked.id, blocked.version)
  :add(lacking, words.Words(["A"]), Place { pairing: blocked.id })
}

test "any edits are saved, shown and published as they'd be in memory" (seed: u64) {
  set_time_limit(2m)
  with_server(() => {
    team = Team()

    // Each notice numbers its rows from 1, so a statement that forgot its notice would reach these.
    _ = add_notice(team.english, "Ferries")
    _ = team.english.post("/notices/2/paragraphs", `{"text":"A B"}`)
    expect team.french.post("/notices/2/paragraphs/1/comments", `{"version":1,"text":"Why?"}`)
        .status()
      == 201
    bystander = team.reviser.get("/notices/2").body

    var author = Author(seed)
    var kept = Notice.restore(1, "Roads", 0, Draft.empty())
    var comment_count = 0
    for _ in 0..60 {
      step = author.next_edit(kept.draft)
      team.edit_both(edit kept, step)
      if step is :comment(_, _, _) { comment_count += 1 }
    }

    while unblocking_edit(kept.draft) is some(step) {
      page = team.page()
      for each in kept.draft.pairings { expect version_shown(page, each.id) == each.version }
      expect team.publish().text_at("code") == "blocked"
      team.edit_both(edit kept, step)
    }

    expect team.view().comments.size == comment_count
    expect team.reviser.get("/notices/2").body == bystander
    expect team.publish().status() == 201
    edition = json.parse(anonymous().get("/published/1").body)
    for language in Language.all {
      expect edition.at(language.name).decode<List<Text>>()
        == edits.listed(kept.draft, language).map(each => each.words.join(" "))
    }
  })
}

// ## Every route

// One or more requests for each route that changes a notice, which work in this order. Pairings,
// paragraphs and comments are numbered from 1 in each notice. They're written out as data, so that
// a test can send each one as another client, or to another notice.
fn changes_by(
  english: TestClient,
  french: TestClient,
  reviser: TestClient,
) -> List<(TestClient, Text, Text, Text)> {
  [
    (english, "POST", "paragraphs", `{"text":"A B C"}`),
    (french, "POST", "paragraphs", `{"text":"a b c","pairing":2}`),
    (french, "POST", "paragraphs/1/comments", `{"version":1,"text":"Why?","start":0,"end":2}`),
    (english, "PATCH", "comments/4", `{"is_resolved":true}`),
    (english, "POST", "paragraphs/1/split", `{"version":1,"at":1}`),
    (french, "POST", "paragraphs/3/split", `{"version":1,"at":1}`),
    (reviser, "POST", "pairings/2/divide", `{"version":4,"en":1,"fr":1}`),
    (english, "POST", "pairings/7/move", `{"before":2}`),
    (english, "POST", "paragraphs/1/move", `{"version":2,"before":5}`),
    (reviser, "POST", "pairings/2/merge", `{"next":7}`),
    (english, "POST", "paragraphs/1/join", `{"version":2,"next":5,"next_version":1}`),
    (english, "PUT", "paragraphs/1", `{"version":3,"text":"A B"}`),
    (french, "DELETE", "paragraphs/6?version=1", ""),
    (reviser, "POST", "pairings/2/confirm", `{"version":9}`),
    (reviser, "POST", "publish", `{"revision":12}`),
    (french, "PUT", "paragraphs/3", `{"version":2,"text":"z"}`),
    (french, "POST", "pairings/2/restore", `{"version":11}`),
    (english, "POST", "paragraphs", `{"text":"Z","before":1}`),
  ]
}

test "a browser's cookie is refused for each request that works with its owner's token" {
  with_server(() => {
    team = Team()
    for (client, method, route, body) in changes_by(team.english, team.french, team.reviser) {
      before = team.reviser.get("/notices/1").body
      expect cookie_of(client).call(method, "/notices/1/{route}", body).status() == 401
      expect team.reviser.get("/notices/1").body == before
      expect client.call(method, "/notices/1/{route}", body).status() < 300
    }

    cookie = cookie_of(team.english)
    for path in ["/notices", "/notices/1", "/accounts"] { expect cookie.get(path).status() == 401 }
    expect add_notice(cookie, "Fees").status() == 401
    expect add_account(cookie, "eve", :admin).status() == 401
    for method in ["POST", "DELETE"] {
      expect cookie.call(method, "/accounts/2/token", "").status() == 401
    }
  })
}

// The requests here are the examples that the two tests below start from.
fn set_up(name: Str) -> Customer {
  english = hire("{name} in English", :english_editor)
  french = hire("{name} in French", :french_editor)
  reviser = hire("{name} revising", :reviser)
  notice_id = add_notice(english, name).int_at("id")
  path = "/notices/{notice_id}"

  for (client, method, route, body) in changes_by(english, french, reviser) {
    expect client.call(method, "{path}/{route}", body).status() < 300
  }

  revisers_routes = """
    POST /notices/:id/publish /notices/:notice_id/pairings/:id/confirm
    /notices/:notice_id/pairings/:id/merge /notices/:notice_id/pairings/:id/divide
    """.replace("\n", " ")

  // Without an example of each browser's route, the searches spend minutes looking for one.
  login = sign_in(reviser, token_of(reviser), "?notice={notice_id}")
  browser = as_user("{name} in a browser").with_login(login)
  expect browser.get("/").status() == 200 and sign_out(browser).status() == 303

  Customer {
    people: [english, french, reviser],
    staff: [admin()],
    staff_only: ["/accounts/*"],
    refused: [(english, revisers_routes), (french, revisers_routes)],
    never_changes: [
      ([french, reviser], "select id, text from paragraph where language = 'en' order by id"),
      ([english, reviser], "select id, text from paragraph where language = 'fr' order by id"),
      ([english, french], "select * from edition"),
    ],
  }
}

test "no route lets an editor change the other language, or do a reviser's job" {
  set_time_limit(10m)
  access_test.run(with_server, set_up, [:shared("/*")], read_rows: test_db.rows)
}

test "no sequence of requests gets a 500" (seed: request_search.Seed) {
  set_time_limit(10m)

  // None of the people is a browser, so none can sign out.
  request_search.run(with_server, seed, set_up, except: ["POST /sign-out"])
}
