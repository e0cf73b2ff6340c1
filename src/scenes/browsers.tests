// Signing a browser in and out, and what its cookie opens.
import keys { KeyChecks }
import sql
import tasks
import server/scenarios { BrowserClient, Reply, TestClient, anonymous, kill, move_clock, start }
import /src/access
import /src/main { server_keys, with_server, with_saved_rows, with_named_server }
import /src/notice { Notice }
import ./requests { add, add_notice, publish, replace_token, revoke_token, sign_in, sign_out }
import ./team { Team, admin, admin_token, cookie_of, first_page, hire, token_of }

with scenarios
with Keys, KeyChecks = server_keys()

fn is_form(shown: Reply) -> Bool { shown.body.contains(`name="token"`) }

fn leads_to_form(reply: Reply) -> Bool {
  reply.status() == 303 and reply.header("location").cut('?').0 == "/sign-in"
}

// Posts a page's form to the address that the page gives.
fn submit(edit browser: BrowserClient, shown: Reply, body: Str) -> Reply {
  rest = shown.body.cut_text(`<form method="post" action="`).1 else panic("the page has no form")
  browser.post(rest.cut('"').0, body)
}

// A browser sends no Sec-Fetch-* headers over plain HTTP, unless it's to localhost.
fn by_name(client: TestClient, origin: Str = "http://notices.example") -> TestClient {
  client.with_host("notices.example")
    .with_header("origin", origin)
    .with_header("accept", "text/html")
}

// The same client as each kind of browser, on one of this site's pages.
fn as_browsers(client: TestClient) -> List<TestClient> {
  local = client.with_header("origin", "http://127.0.0.1:8090")
  navigating = local.with_header("sec-fetch-mode", "navigate")
  [client, by_name(client), navigating.with_header("sec-fetch-site", "same-origin")]
}

test "a browser is led to the form, and then to the page that it asked for" {
  with_server(() => {
    team = Team.with_confirmed(["Detour"])
    for client in [team.english, team.french, team.reviser] {
      var browser = anonymous().with_cookies()
      missing = browser.get("/notices/999/side-by-side")
      form = browser.get(first_page)
      expect is_form(form) and form.status() == 200 and missing.status() == 200
      expect form.body == missing.body.replace("notice=999", "notice=1")
      expect not form.contains("Roads") and not form.contains("Detour")

      shown = submit(edit browser, form, "token=+{token_of(client)}%0A")
      expect browser.path == first_page and shown.contains("Detour")
      expect not shown.contains(token_of(client))
        and browser.cookie(access.session_cookie) != token_of(client)
      expect browser.get("/notices/999/side-by-side").status() == 404
      expect browser.get_cross_site(first_page).contains("Detour")  // as from a link in an email
    }

    var stranger = anonymous().with_header("cookie", "theme=dark").with_cookies()
    expect is_form(stranger.get(first_page)) and is_form(stranger.get_cross_site(first_page))
  })
}

test "a signed-out HEAD of a page is led to the form too, but not one of the API" {
  with_server(() => {
    for (path, form) in [("/", "/sign-in"), ("/notices/7/side-by-side", "/sign-in?notice=7")] {
      reply = anonymous().call("HEAD", path, "")
      expect reply.status() == 303 and reply.header("location") == form
    }

    expect anonymous().call("HEAD", "/notices/7", "").status() == 401
  })
}

test "a browser that goes straight to the form lands on the notices, newest first" {
  with_server(() => {
    (ann, rae) = (hire("Ann", :english_editor), hire("<Rae>", :reviser))
    var browser = anonymous().with_cookies()
    form = browser.get("/")
    expect is_form(form) and browser.path == "/sign-in"
    empty = submit(edit browser, form, "token={token_of(rae)}")
    expect browser.path == "/" and empty.contains("There are no notices yet.")

    for name in ["Road closure", "Fees", "<script>"] { _ = add_notice(ann, name) }

    expect browser.get("/").body.contains(
      `<ul><li><a href="/notices/3/side-by-side">&lt;script&gt;</a></li>`
        + `<li><a href="/notices/2/side-by-side">Fees</a></li>`
        + `<li><a href="/notices/1/side-by-side">Road closure</a></li></ul>`
    )

    for path in ["/", first_page] {
      shown = browser.get(path)
      expect shown.body.contains("Signed in as <b>&lt;Rae&gt;</b>")
      expect shown.header("cache-control").contains("no-store")
        and not shown.contains(token_of(rae))
    }

    expect not rae.get(first_page).contains("Signed in as") and rae.get("/").status() == 404
  })
}

test "a long list of notices comes in pages" {
  notices: Sql = "insert into notice (name) select 'Notice ' || n from generate_series(1, 101) n"
  with_saved_rows(notices, () => {
    cookie = cookie_of(hire("rae", :reviser))
    newest = cookie.get("/").body
    expect newest.count("<li>") == 100 and newest.contains(">Notice 101<")

    link = newest.cut_text(`">Older notices`).0.cut_last('"').1 else panic("there's no link")
    oldest = cookie.get(link).body
    expect oldest.count("<li>") == 1 and oldest.contains(">Notice 1<")
    expect not oldest.contains("Older notices")
  })
}

test "any other token gets the form again with a message, and signs nobody in" {
  with_server(() => {
    team = Team()
    boss = token_of(hire("boss", :admin))
    var browser = anonymous().with_cookies()
    var form = browser.get(first_page)
    expect not form.contains(`role="alert"`)
    for token in [
      admin_token.percent_encode(),
      boss,
      "{token_of(team.reviser)}x",
      "",
      "%00",
      "%ff",
    ] {
      form = submit(edit browser, form, "token={token}")
      expect form.status() == 403 and is_form(form) and form.contains(`role="alert"`)
      expect not form.contains(admin_token) and not form.contains(boss)
      expect browser.cookie(access.session_cookie) is none and is_form(browser.get(first_page))
    }

    _ = submit(edit browser, form, "token={token_of(team.reviser)}")
    expect browser.path == first_page
  })
}

test "signing in never leads to another site, and another site can't sign a browser in" {
  with_server(() => {
    token = token_of(Team().reviser)
    for place in [
      "//evil.test", "https://evil.test", "/\\evil.test", "1/../..//evil.test", "\r\n",
    ] {
      query = "notice={place.percent_encode()}&next={place.percent_encode()}"
      expect sign_in(anonymous(), token, "?{query}").header("location") == "/"
      expect not anonymous().get("/sign-in?{query}").contains("evil")
    }

    var browser = anonymous().with_cookies()
    body = "token={token}"
    expect browser.post_cross_site("/sign-in", body).status() == 403
    expect is_form(browser.get("/sign-in?{body}")) and is_form(browser.get(first_page))
  })
}

test "a browser's sign-in doesn't open the API, and ends when its token is replaced or revoked" {
  with_server(() => {
    team = Team.with_confirmed(["A"])
    (cookie, bystander) = (cookie_of(team.reviser), cookie_of(team.french))
    expect cookie.get("/notices/1").status() == 401
    expect publish(cookie, team.view().revision).status() == 401
    expect anonymous().get("/published/1").status() == 404

    var browser = cookie.with_cookies()
    kill()
    start([])
    expect browser.get(first_page).contains("Roads")
    renewed = replace_token(admin(), 4).text_at("token")
    form = browser.get(first_page)
    expect is_form(form)
    for token in [token_of(team.reviser), admin_token.percent_encode()] {
      expect submit(edit browser, form, "token={token}").contains(`role="alert"`)
    }

    expect submit(edit browser, form, "token={renewed}").contains("Roads")
    expect cookie.get(first_page).status() == 303

    _ = revoke_token(admin(), 4)
    expect is_form(browser.get(first_page))
    _ = replace_token(admin(), 4)
    expect is_form(browser.get(first_page)) and bystander.get(first_page).status() == 200
  })
}

test "signing out from either page ends that browser's sign-in, and no other" {
  with_server(() => {
    team = Team()
    other = cookie_of(team.reviser)
    for path in ["/", first_page] {
      cookie = cookie_of(team.reviser)
      var browser = cookie.with_cookies()
      shown = browser.get(path)
      expect browser.post_cross_site("/sign-out", "").status() == 403
      expect shown.contains("<button>Sign out</button>") and cookie.get(path).status() == 200

      expect is_form(submit(edit browser, shown, ""))
        and browser.cookie(access.session_cookie) is none
      expect is_form(browser.get("/")) and is_form(browser.get(first_page))
      expect cookie.get(path).status() == 303          // A copy of the cookie is of no use either.
      expect is_form(submit(edit browser, shown, ""))  // as from a tab that was left open
    }

    expect other.get(first_page).status() == 200 and team.reviser.get(first_page).status() == 200
  })
}

test "over plain HTTP, signing out leads to the form even if the sign-in has ended" {
  with_named_server(() => {
    cookie = cookie_of(Team().reviser)
    expect sign_out(by_name(cookie, "https://evil.example")).status() == 403
    expect by_name(cookie).get("/").status() == 200

    for client in [cookie, cookie, anonymous()] {
      reply = sign_out(by_name(client))
      expect reply.status() == 303 and reply.header("location") == "/sign-in"
    }
  })
}

test "each browser's route leads to the form, however the sign-in ended and whatever headers come" {
  with_named_server(() => {
    team = Team()
    expired = cookie_of(team.french)
    move_clock(12h + 1m)
    (signed_out, revoked) = (cookie_of(team.reviser), cookie_of(team.english))
    _ = sign_out(signed_out)
    _ = revoke_token(admin(), 2)
    forged = anonymous().with_header("cookie", "{access.session_cookie}=x")

    for client in [anonymous(), forged, expired, signed_out, revoked] {
      for browser in as_browsers(client) {
        expect leads_to_form(browser.get("/")) and leads_to_form(browser.get(first_page))
        expect leads_to_form(sign_out(browser))
        expect browser.get("/notices/1").status() == 401

        with_token = browser.with_header("authorization", "Bearer not-anybody's-token")
        expect sign_out(with_token).status() == 401
      }

      expect sign_out(by_name(client, "https://evil.example")).status() == 403
    }
  })
}

test "a sign-in ends 12 hours after it began, even if the browser keeps its cookie" {
  with_server(() => {
    team = Team()
    cookie = cookie_of(team.reviser)
    move_clock(11h + 59m)
    later = cookie_of(team.reviser)
    expect cookie.get("/").status() == 200 and cookie.get(first_page).status() == 200

    move_clock(2m)
    expect cookie.get("/").header("location") == "/sign-in"
    expect cookie.get(first_page).header("location") == "/sign-in?notice=1"
    expect later.get("/").status() == 200 and team.reviser.get(first_page).status() == 200

    var browser = cookie.with_cookies()
    form = browser.get("/")
    expect is_form(form)
    expect submit(edit browser, form, "token={token_of(team.reviser)}").contains("Roads")
    expect cookie.get("/").status() == 303
  })
}

test "a sign-in that races its token's replacement doesn't outlast it" {
  with_server(() => {
    token = token_of(Team().reviser)
    replies = simulate(only: [], () => tasks.map_index(2, i => {
      if i == 0 { sign_in(anonymous(), token) } else { replace_token(admin(), 4) }
    }))

    expect replies[1].status() == 201
    if replies[0].status() == 303 {
      expect anonymous().with_login(replies[0]).get(first_page).status() == 303
    } else {
      expect replies[0].status() == 403
    }
  })
}

test "a request with a bearer header is judged by that alone, and a cookie isn't a token" {
  with_server(() => {
    team = Team()
    cookie = cookie_of(team.reviser)
    secret = cookie.with_cookies().cookie(access.session_cookie) else panic("it's signed in")
    for client in [anonymous(), cookie] {
      for token in ["not-anybody's-token", "", secret] {
        expect client.with_header("authorization", "Bearer {token}").get(first_page).status() == 401
      }
    }

    editor = cookie.with_header("authorization", "Bearer {token_of(team.english)}")
    expect add(editor, "A").status() == 201 and publish(editor, 1).status() == 403
    expect admin().get(first_page).status() == 200
    forged = anonymous().with_header("cookie", "{access.session_cookie}={token_of(team.reviser)}")
    expect forged.get(first_page).status() == 303
  })
}
