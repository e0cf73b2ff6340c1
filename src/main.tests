// These tests run the real server beside an empty database, on a simulated network and clock.
import json
import keys { FakeKeys }
import server/db { Schema }
import server/scenarios { Reply, TestClient, anonymous, as_user }
import server/test_db

with scenarios

const admin_token: Str = "the admin's token for tests"

// The test database accepts any client, so its password is empty.
with Keys, KeyChecks =
  FakeKeys.with_keys([("DATABASE_URL", "".bytes), ("ADMIN_TOKEN", admin_token.bytes)])

fn with_server(scene: fn()) { test_db.run(main, database.Migrations.steps, scene) }

fn with_token(name: Str, token: Str) -> TestClient {
  as_user(name).with_header("authorization", "Bearer {token}")
}

fn admin() -> TestClient { with_token("admin", admin_token) }

fn add_account(name: Str, role: Role) -> TestClient {
  body = json.object().put("name", name).put("role", role).finish()
  with_token(name, admin().post("/accounts", body).text_at("token"))
}

// ## Accounts

test "only the admin adds accounts" {
  with_server(() => {
    body = `{"name":"eve","role":"reviser"}`
    expect anonymous().post("/accounts", body).status() == 401
    for role in [Role.english_editor, :french_editor, :reviser] {
      expect add_account("ann", role).post("/accounts", body).status() == 403
    }

    expect admin().post("/accounts", `{"name":"eve","role":"queen"}`).status() == 400
  })
}

test "a token works until it's replaced or revoked" {
  with_server(() => {
    ann = add_account("ann", :reviser)
    expect ann.get("/notices").status() == 200 and anonymous().get("/notices").status() == 401
    expect ann.post("/accounts/2/token", "").status() == 403
    expect ann.delete("/accounts/2/token").status() == 403

    renewed = with_token("ann", admin().post("/accounts/2/token", "").text_at("token"))
    expect ann.get("/notices").status() == 401 and renewed.get("/notices").status() == 200

    expect admin().delete("/accounts/2/token").status() == 204
    expect renewed.get("/notices").status() == 401
  })
}

// ## Notices

test "editors start notices, and everyone can list them" {
  with_server(() => {
    (ann, rae) = (add_account("ann", :english_editor), add_account("rae", :reviser))
    expect rae.post("/notices", `{"name":"Roads"}`).status() == 403
    expect ann.post("/notices", `{"name":"Roads"}`).int_at("id") == 1
    expect ann.post("/notices", `{"name":"Ferries"}`).int_at("id") == 2

    first = rae.get("/notices?limit=1")
    expect first.text_at("items.0.name") == "Roads"
    expect rae.get("/notices?after={first.text_at("next")}").text_at("items.0.name") == "Ferries"
  })
}
