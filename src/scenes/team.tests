// The people in a scene, and what they see of notice 1. Helpers that only one file needs are at the
// top of that file.
import json
import server/scenarios { Reply, TestClient, anonymous, as_user }
import /src/access { Role }
import /src/language { Language }
import /src/pairing { PairingId }
import /src/view { ParagraphView, SideView, View }
import /src/words
import ./requests {
  add, add_account, add_notice, beside, confirm, publish, restore, rewrite, sign_in,
}

// ## Clients

pub const admin_token: Str = "the admin's token for tests"

pub fn with_token(name: Str, token: Str) -> TestClient {
  as_user(name).with_header("authorization", "Bearer {token}")
}

pub fn token_of(client: TestClient) -> Text { client.headers[0].1.trim_prefix("Bearer ") }

pub fn admin() -> TestClient { with_token("admin", admin_token) }

pub fn hire(name: Str, role: Role) -> TestClient {
  with_token(name, add_account(admin(), name, role).text_at("token"))
}

// A client that sends only the cookie that this one's token gets from the form.
pub fn cookie_of(client: TestClient) -> TestClient {
  as_user("{client.name} in a browser").with_login(sign_in(anonymous(), token_of(client)))
}

// ## Starting a team

// Two editors and a reviser, who work on notice 1.
pub data Team { english: TestClient, french: TestClient, reviser: TestClient }

// For a database that already has the notice.
pub fn Team.hired() -> Team {
  Team {
    english: hire("ann", :english_editor),
    french: hire("luc", :french_editor),
    reviser: hire("rae", :reviser),
  }
}

pub fn Team.new() -> Team {
  team = Team.hired()
  expect add_notice(team.english, "Roads").int_at("id") == 1
  team
}

// A team whose notice has a confirmed pairing for each English and French text.
pub fn Team.with_translated(texts: [(Str, Str)]) -> Team {
  team = Team()
  for (english, french) in texts {
    _ = add(team.french, french, beside(add(team.english, english)))
  }

  for row in team.view().pairings {
    expect confirm(team.reviser, row.id, row.version).status() == 204
  }

  team
}

// The same, with each text's lower case as its French.
pub fn Team.with_confirmed(texts: [Str]) -> Team {
  french = texts.map(text => text.lower_ascii())
  Team.with_translated(List.filled_by(texts.size, at => (texts[at], french[at][..])))
}

pub fn Team.editor(self, language: Language) -> read TestClient {
  if language == :en { @english } else { @french }
}

// ## Reading the notice

pub fn Team.view(self) -> View { json.decode<View>(@reviser.get("/notices/1").body) }

fn side_sketch(side: SideView) -> Text {
  side.paragraphs.map(each => each.text + if each.is_out_of_date { "*" } else { "" }).join(",")
}

// The notice in the notation of sketch.tests.
pub fn Team.sketch(self) -> Text {
  @view().pairings.map(row => "{side_sketch(row.en)}|{side_sketch(row.fr)}").join(" / ")
}

// Finds a paragraph by its text.
pub fn Team.paragraph(self, text: Str) -> ParagraphView {
  all = @view().pairings.flat_map(row => row.en.paragraphs + row.fr.paragraphs)
  all.first_where(each => each.text == text) else panic("no such text")
}

pub fn Team.commented_words(self) -> List<Text> {
  all = @view().pairings.flat_map(row => row.en.paragraphs + row.fr.paragraphs)
  all.flat_map(each => {
    each.comments.map(anchor => words.spell(words.of_spelling(each.text)[anchor.start..anchor.end]))
  })
}

// Each comment's `words_changed`.
pub fn Team.flags(self) -> List<Bool> { @view().comments.map(each => each.words_changed) }

pub fn runs_of(side: SideView) -> Text {
  side.changes.map(run => "{run.kind.name} <{run.text}>").join(", ")
}

pub const first_page: Str = "/notices/1/side-by-side"

pub fn Team.page(self) -> Text { copy @reviser.get(first_page).body }

// The version that a pairing's row on the page gives.
pub fn version_shown(page: Str, id: PairingId) -> Int? {
  row = try page.cut_text("<tr id=\"pairing-{id}\">").1?.cut_text("</tr>").0
  row.cut_text(">Version ").1?.cut('<').0.to_int()
}

// The English and the French of an edition, as JSON.
pub fn published(query: Str = "") -> Text {
  reply = anonymous().get("/published/1{query}")
  "{reply.json_at("en")} {reply.json_at("fr")}"
}

// ## Changing it, as it stands now

pub fn Team.reword(self, language: Language, from: Str, to: Str) {
  expect rewrite(@editor(language), @paragraph(from), to).status() == 200
}

pub fn Team.confirm_first(self) -> Reply {
  row = @view().pairings[0]
  confirm(@reviser, row.id, row.version)
}

pub fn Team.restore_first(self, language: Language) -> Reply {
  row = @view().pairings[0]
  restore(@editor(language), row.id, row.version)
}

pub fn Team.publish(self) -> Reply { publish(@reviser, @view().revision) }
