// Adding and listing accounts, and replacing and revoking their tokens.
import keys { KeyChecks }
import server/scenarios { TestClient, anonymous }
import /src/access { Role }
import /src/main { server_keys, with_server }
import ./requests { add_account, replace_token, revoke_token }
import ./team { admin, hire, with_token }

with scenarios
with Keys, KeyChecks = server_keys()

test "only the admin adds accounts" {
  with_server(() => {
    expect add_account(anonymous(), "eve", :reviser).status() == 401
    for role in [Role.english_editor, :french_editor, :reviser] {
      expect add_account(hire("ann", role), "eve", :reviser).status() == 403
    }

    expect admin().post("/accounts", `{"name":"eve","role":"queen"}`).status() == 400
  })
}

test "an account's name may have 100 characters" {
  with_server(() => {
    expect add_account(admin(), "é".repeat(100), :reviser).status() == 201
    expect add_account(admin(), "é".repeat(101), :reviser).status() == 400
  })
}

test "a token works until it's replaced or revoked" {
  with_server(() => {
    ann = hire("ann", :reviser)
    expect ann.get("/notices").status() == 200 and anonymous().get("/notices").status() == 401
    expect replace_token(ann, 2).status() == 403
    expect revoke_token(ann, 2).status() == 403

    renewed = with_token("ann", replace_token(admin(), 2).text_at("token"))
    expect ann.get("/notices").status() == 401 and renewed.get("/notices").status() == 200

    expect revoke_token(admin(), 2).status() == 204
    expect renewed.get("/notices").status() == 401
  })
}

test "an account's only working token is the last that it was given, whichever account it is" {
  with_server(() => {
    boss = hire("boss", :admin)
    var holders = Map.of_pairs([(1, admin())])
    for at, role in Role.all { holders[at + 3] = hire(role.name, role) }

    for id, first in holders {
      var given = List<TestClient>(), working: Size? = 0
      given.push(first)
      for method in ["POST", "DELETE", "DELETE", "POST", "POST"] {
        reply = boss.call(method, "/accounts/{id}/token", "")
        match reply.status() {
          201 => {
            working = given.size
            given.push(with_token("holder", reply.text_at("token")))
          }
          204 => working = none
          else => expect id == 1 and reply.status() == 409
        }

        for at, holder in given {
          expect holder.get("/notices").status() == if working == at { 200 } else { 401 }
        }
      }
    }
  })
}

test "the admin isn't told that ADMIN_TOKEN was revoked or replaced, since it still works" {
  with_server(() => {
    expect revoke_token(admin(), 1).status() == 409
    expect replace_token(admin(), 1).status() == 409
    expect admin().get("/notices").status() == 200
  })
}

test "only an admin lists accounts, and sees which have a token" {
  with_server(() => {
    _ = hire("Ann", :english_editor)
    rae = hire("Rae", :reviser)
    _ = revoke_token(admin(), 2)
    expect admin().get("/accounts").json_at("items")
      == `[{"id":1,"name":"admin","role":"admin","has_token":true},`
        + `{"id":2,"name":"Ann","role":"english_editor","has_token":false},`
        + `{"id":3,"name":"Rae","role":"reviser","has_token":true}]`

    ann = with_token("Ann", replace_token(admin(), 2).text_at("token"))
    expect admin().get("/accounts").json_at("items.1.has_token") == "true"
    expect ann.get("/accounts").status() == 403 and rae.get("/accounts").status() == 403
    expect anonymous().get("/accounts").status() == 401
  })
}

test "accounts come in pages, in order of id" {
  with_server(() => {
    (zoe, _) = (hire("Zoe", :admin), hire("Ann", :english_editor))
    _ = revoke_token(admin(), 3)
    first = zoe.get("/accounts?limit=2")
    expect first.int_at("items.size") == 2 and first.text_at("items.1.name") == "Zoe"

    rest = zoe.get("/accounts?limit=2&after={first.text_at("next")}")
    expect rest.int_at("items.size") == 1 and rest.text_at("items.0.name") == "Ann"
  })
}
