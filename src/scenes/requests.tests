// One function builds each request that changes something, for any client to send. Those that
// change a notice are about notice 1, and a paragraph is passed as its sender last saw it.
import json
import server/scenarios { Reply, TestClient }
import /src/access { Role }
import /src/draft { Place }
import /src/pairing { PairingId }
import /src/view { ParagraphView }

// ## Accounts and browsers

pub fn add_account(client: TestClient, name: Str, role: Role) -> Reply {
  client.post("/accounts", json.object().put("name", name).put("role", role).finish())
}

pub fn replace_token(client: TestClient, account_id: Int) -> Reply {
  client.post("/accounts/{account_id}/token", "")
}

pub fn revoke_token(client: TestClient, account_id: Int) -> Reply {
  client.delete("/accounts/{account_id}/token")
}

pub fn sign_in(client: TestClient, token: Str, query: Str = "") -> Reply {
  client.post("/sign-in{query}", "token={token}", :form)
}

pub fn sign_out(client: TestClient) -> Reply { client.post("/sign-out", "", :form) }

// ## Notices

pub fn add_notice(client: TestClient, name: Str) -> Reply {
  client.post("/notices", json.object().put("name", name).finish())
}

pub fn publish(client: TestClient, revision: Int) -> Reply {
  client.post("/notices/1/publish", json.object().put("revision", revision).finish())
}

// ## Paragraphs

pub fn add(client: TestClient, text: Str, place: Place = Place {}) -> Reply {
  body = json.object().put("text", text).put("before", place.before).put("pairing", place.pairing)
  client.post("/notices/1/paragraphs", body.finish())
}

// The end of the pairing that `add` put a paragraph in, which is where its translation goes.
pub fn beside(added: Reply) -> Place { Place { pairing: PairingId(added.int_at("pairing_id")) } }

pub fn rewrite(client: TestClient, seen: ParagraphView, text: Str) -> Reply {
  body = json.object().put("version", seen.version).put("text", text)
  client.put("/notices/1/paragraphs/{seen.id}", body.finish())
}

pub fn remove(client: TestClient, seen: ParagraphView) -> Reply {
  client.delete("/notices/1/paragraphs/{seen.id}?version={seen.version}")
}

pub fn split(client: TestClient, seen: ParagraphView, at: Int) -> Reply {
  body = json.object().put("version", seen.version).put("at", at)
  client.post("/notices/1/paragraphs/{seen.id}/split", body.finish())
}

pub fn join(client: TestClient, first: ParagraphView, next: ParagraphView) -> Reply {
  body = json.object()
    .put("version", first.version)
    .put("next", next.id)
    .put("next_version", next.version)
  client.post("/notices/1/paragraphs/{first.id}/join", body.finish())
}

pub fn move(client: TestClient, seen: ParagraphView, place: Place) -> Reply {
  body = json.object()
    .put("version", seen.version)
    .put("before", place.before)
    .put("pairing", place.pairing)
  client.post("/notices/1/paragraphs/{seen.id}/move", body.finish())
}

// ## Pairings

pub fn move_pairing(client: TestClient, id: PairingId, before: PairingId?) -> Reply {
  client.post("/notices/1/pairings/{id}/move", json.object().put("before", before).finish())
}

pub fn restore(client: TestClient, id: PairingId, version: Int) -> Reply {
  client.post("/notices/1/pairings/{id}/restore", json.object().put("version", version).finish())
}

pub fn confirm(client: TestClient, id: PairingId, version: Int) -> Reply {
  client.post("/notices/1/pairings/{id}/confirm", json.object().put("version", version).finish())
}

pub fn merge(client: TestClient, id: PairingId, next: PairingId) -> Reply {
  client.post("/notices/1/pairings/{id}/merge", json.object().put("next", next).finish())
}

pub fn divide(client: TestClient, id: PairingId, version: Int, en: Int, fr: Int) -> Reply {
  body = json.object().put("version", version).put("en", en).put("fr", fr)
  client.post("/notices/1/pairings/{id}/divide", body.finish())
}

// ## Comments

// With no `start` or `end`, the comment is on the whole paragraph.
pub fn comment(
  client: TestClient,
  seen: ParagraphView,
  start: Int? = none,
  end: Int? = none,
  text: Str = "Check this.",
) -> Reply {
  var body = json.object().put("version", seen.version).put("text", text).put("end", end)
  if start is some(word) { body = body.put("start", word) }
  client.post("/notices/1/paragraphs/{seen.id}/comments", body.finish())
}

pub fn set_resolved(client: TestClient, id: Int, is_resolved: Bool) -> Reply {
  client.patch("/notices/1/comments/{id}", json.object().put("is_resolved", is_resolved).finish())
}
