// What blocks publication, the editions that it makes, and the page that a reviser reads first.
import error
import keys { KeyChecks }
import tasks
import server/db
import server/scenarios { anonymous }
import server/test_db
import /src/access
import /src/draft { Place }
import /src/main { server_keys, with_server }
import ./requests { add, comment, confirm, move, publish, remove, rewrite, set_resolved, split }
import ./team { Team, published, version_shown }

with scenarios
with Keys, KeyChecks = server_keys()

// ## Publishing

test "an empty notice can't be published" {
  with_server(() => {
    team = Team()
    expect team.reviser.get("/notices/1").json_at("blockers") == `[{"type":"empty_notice"}]`
    expect team.publish().text_at("code") == "blocked"
  })
}

test "the view lists every blocker, and publication waits for the last" {
  with_server(() => {
    team = Team.with_confirmed(["A", "B", "C", "D"])
    for text in ["A", "C"] {
      _ = rewrite(team.english, team.paragraph(text), "{text} too")
    }

    for text in ["b", "c"] {
      _ = rewrite(team.french, team.paragraph(text), "{text} aussi")
    }

    _ = add(team.english, "E")
    _ = add(team.french, "f")

    shown = team.reviser.get("/notices/1")
    expect List.filled_by(shown.int_at("blockers.size"), i => shown.text_at("blockers.{i}.status"))
      == [
        "french_out_of_date", "english_out_of_date", "both_rewritten", "french_missing",
        "english_missing",
      ]
    expect shown.int_at("blockers.2.id") == shown.int_at("pairings.2.id")

    _ = remove(team.english, team.paragraph("E"))
    _ = remove(team.french, team.paragraph("f"))
    for row in team.view().pairings[..3] {
      expect team.publish().text_at("code") == "blocked"
      expect anonymous().get("/published/1").status() == 404
      _ = confirm(team.reviser, row.id, row.version)
    }

    expect team.view().blockers.is_empty()
    expect publish(team.english, team.view().revision).status() == 403
    expect team.publish().status() == 201
    expect published() == `["A too","B","C too","D"] ["a","b aussi","c aussi","d"]`
  })
}

test "an edition stays as it was while the draft moves on" {
  with_server(() => {
    team = Team.with_confirmed(["A", "B"])
    first = team.publish().int_at("revision")
    expect team.publish().text_at("code") == "already_published"

    _ = move(team.english, team.paragraph("B"), Place { before: team.paragraph("A").id })
    expect published() == `["A","B"] ["a","b"]` and team.view().published_revision == first
    expect publish(team.reviser, first).text_at("code") == "changed_since_read"
    expect team.publish().status() == 201
    expect published() == `["B","A"] ["b","a"]`
    expect published("?revision={first}") == `["A","B"] ["a","b"]`

    with db.Pool = db.new_pool(), db.Db = test_db.of_scene() {
      expect db.execute("update {access.editions(1)} set en = fr") fails error.Error {
        status: 500,
        ..,
      }

      expect db.execute("delete from {access.editions(1)}") fails error.Error { status: 500, .. }
    }
  })
}

test "a rewrite that races a publication isn't published" {
  with_server(() => {
    team = Team.with_confirmed(["A"])
    (revision, seen) = (team.view().revision, team.paragraph("A"))
    statuses = simulate(only: [], () => tasks.map_index(2, i => {
      if i == 0 { return publish(team.reviser, revision).status() }
      rewrite(team.english, seen, "Z").status()
    }))

    expect statuses[1] == 200 and team.sketch() == "Z|a*"
    if statuses[0] == 201 {
      expect published() == `["A"] ["a"]`
    } else {
      expect statuses[0] == 409 and anonymous().get("/published/1").status() == 404
    }
  })
}

// ## The side-by-side page

test "the page shows both languages, the blockers and the open comments" {
  with_server(() => {
    team = Team.with_confirmed(["A B C D", "E"])
    path = "/notices/1/side-by-side"
    expect anonymous().get(path).header("location") == "/sign-in?notice=1"
    expect team.french.get(path).contains("Ready to publish.")

    for (start, end) in [(2, 3), (1, 3)] {
      _ = comment(team.reviser, team.paragraph("a b c d"), start, end)
    }

    resolved = comment(team.reviser, team.paragraph("e"), 0, 1).int_at("id")
    _ = set_resolved(team.french, resolved, true)
    _ = comment(team.french, team.paragraph("E"), 0, 1)
    _ = remove(team.english, team.paragraph("E"))
    _ = rewrite(team.english, team.paragraph("A B C D"), "<script>")

    shown = team.french.get(path).body
    expect shown.contains("&lt;script&gt;") and not shown.contains("<script>")
    expect shown.contains(`<p class="out-of-date">a <mark>b c</mark> d</p>`)
    expect shown.contains("</a>: French is out of date") and shown.contains("</a>: No English")
    expect shown.count("<aside>") == 3
    expect shown.contains("Comments on removed text</h2><aside><b>luc</b> on <q>E</q>")
  })
}

test "a new notice's page says why it can't be published" {
  with_server(() => {
    page = Team().page()
    expect page.contains("Publication is blocked:")
      and page.contains("The notice has no paragraphs")
  })
}

test "a split after publication makes a revision that's ready, but isn't published" {
  with_server(() => {
    team = Team.with_translated([("The road is closed.", "Texte.")])
    expect team.publish().status() == 201 and team.page().contains("Published.")

    _ = split(team.english, team.paragraph("The road is closed."), 2)
    expect team.page().contains("Ready to publish.") and not team.page().contains("Published.")
    expect published() == `["The road is closed."] ["Texte."]`
    expect anonymous().get("/published/1?revision={team.view().revision}").status() == 404
  })
}

test "the page gives the version that confirms the words that it shows, and no others" {
  with_server(() => {
    team = Team.with_confirmed(["A"])
    seen = team.view().pairings[0]
    expect seen.version == 3 and version_shown(team.page(), seen.id) == 3

    team.reword(:en, "A", "Z")
    refused = confirm(team.reviser, seen.id, seen.version)
    expect refused.status() == 409 and refused.text_at("code") == "changed_since_read"
    expect version_shown(team.page(), seen.id) == 4
    expect confirm(team.reviser, seen.id, 4).status() == 204
  })
}
