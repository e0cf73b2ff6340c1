// Tries every route with a cookie, as the wrong person, and with generated requests.
import keys { KeyChecks }
import server/access_test { Customer }
import server/request_search
import server/scenarios { TestClient, as_user }
import server/test_db
import /src/main { server_keys, with_server }
import ./requests { add_account, add_notice, sign_in, sign_out }
import ./team { Team, admin, cookie_of, hire, token_of }

with scenarios
with Keys, KeyChecks = server_keys()

// One or more requests for each route that changes a notice, which work in this order. Pairings,
// paragraphs and comments are numbered from 1 in each notice. They're written out as data, so that
// a test can send each one as another client, or to another notice.
fn changes_by(
  english: TestClient,
  french: TestClient,
  reviser: TestClient,
) -> List<(TestClient, Text, Text, Text)> {
  [
    (english, "POST", "paragraphs", `{"text":"A B C"}`),
    (french, "POST", "paragraphs", `{"text":"a b c","pairing":2}`),
    (french, "POST", "paragraphs/1/comments", `{"version":1,"text":"Why?","start":0,"end":2}`),
    (english, "PATCH", "comments/4", `{"is_resolved":true}`),
    (english, "POST", "paragraphs/1/split", `{"version":1,"at":1}`),
    (french, "POST", "paragraphs/3/split", `{"version":1,"at":1}`),
    (reviser, "POST", "pairings/2/divide", `{"version":4,"en":1,"fr":1}`),
    (english, "POST", "pairings/7/move", `{"before":2}`),
    (english, "POST", "paragraphs/1/move", `{"version":2,"before":5}`),
    (reviser, "POST", "pairings/2/merge", `{"next":7}`),
    (english, "POST", "paragraphs/1/join", `{"version":2,"next":5,"next_version":1}`),
    (english, "PUT", "paragraphs/1", `{"version":3,"text":"A B"}`),
    (french, "DELETE", "paragraphs/6?version=1", ""),
    (reviser, "POST", "pairings/2/confirm", `{"version":9}`),
    (reviser, "POST", "publish", `{"revision":12}`),
    (french, "PUT", "paragraphs/3", `{"version":2,"text":"z"}`),
    (french, "POST", "pairings/2/restore", `{"version":11}`),
    (english, "POST", "paragraphs", `{"text":"Z","before":1}`),
  ]
}

test "a browser's cookie is refused for each request that works with its owner's token" {
  with_server(() => {
    team = Team()
    for (client, method, route, body) in changes_by(team.english, team.french, team.reviser) {
      before = team.reviser.get("/notices/1").body
      expect cookie_of(client).call(method, "/notices/1/{route}", body).status() == 401
      expect team.reviser.get("/notices/1").body == before
      expect client.call(method, "/notices/1/{route}", body).status() < 300
    }

    cookie = cookie_of(team.english)
    for path in ["/notices", "/notices/1", "/accounts"] { expect cookie.get(path).status() == 401 }
    expect add_notice(cookie, "Fees").status() == 401
    expect add_account(cookie, "eve", :admin).status() == 401
    for method in ["POST", "DELETE"] {
      expect cookie.call(method, "/accounts/2/token", "").status() == 401
    }
  })
}

// The requests here are the examples that the two tests below start from.
fn set_up(name: Str) -> Customer {
  english = hire("{name} in English", :english_editor)
  french = hire("{name} in French", :french_editor)
  reviser = hire("{name} revising", :reviser)
  notice_id = add_notice(english, name).int_at("id")
  path = "/notices/{notice_id}"

  for (client, method, route, body) in changes_by(english, french, reviser) {
    expect client.call(method, "{path}/{route}", body).status() < 300
  }

  revisers_routes = """
    POST /notices/:id/publish /notices/:notice_id/pairings/:id/confirm
    /notices/:notice_id/pairings/:id/merge /notices/:notice_id/pairings/:id/divide
    """.replace("\n", " ")

  // Without an example of each browser's route, the searches spend minutes looking for one.
  login = sign_in(reviser, token_of(reviser), "?notice={notice_id}")
  browser = as_user("{name} in a browser").with_login(login)
  expect browser.get("/").status() == 200 and sign_out(browser).status() == 303

  Customer {
    people: [english, french, reviser],
    staff: [admin()],
    staff_only: ["/accounts/*"],
    refused: [(english, revisers_routes), (french, revisers_routes)],
    never_changes: [
      ([french, reviser], "select id, text from paragraph where language = 'en' order by id"),
      ([english, reviser], "select id, text from paragraph where language = 'fr' order by id"),
      ([english, french], "select * from edition"),
    ],
  }
}

test "no route lets an editor change the other language, or do a reviser's job" {
  set_time_limit(10m)
  access_test.run(with_server, set_up, [:shared("/*")], read_rows: test_db.rows)
}

test "no sequence of requests gets a 500" (seed: request_search.Seed) {
  set_time_limit(10m)

  // None of the people is a browser, so none can sign out.
  request_search.run(with_server, seed, set_up, except: ["POST /sign-out"])
}
