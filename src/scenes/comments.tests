// Comments, and the flag that says that their words have changed.
import error
import keys { KeyChecks }
import tasks
import server/db
import server/scenarios
import server/test_db
import /src/access
import /src/main { server_keys, with_server }
import ./requests { add_notice, comment, join, remove, rewrite, set_resolved, split }
import ./team { Team, admin }

with scenarios
with Keys, KeyChecks = server_keys()

const warning: Str = "The words have changed since this comment"

test "a comment follows its words, and outlasts them" {
  with_server(() => {
    team = Team.with_confirmed(["A", "B C D"])
    revision = team.view().revision
    expect comment(team.french, team.paragraph("B C D"), 1, 4).text_at("code") == "not_in_paragraph"
    expect comment(team.french, team.paragraph("B C D"), 1, 3).status() == 201
    expect team.view().revision == revision and team.sketch() == "A|a / B C D|b c d"

    _ = join(team.english, team.paragraph("A"), team.paragraph("B C D"))
    expect team.commented_words() == ["C D"]
    _ = split(team.english, team.paragraph("A B C D"), 3)
    _ = rewrite(team.english, team.paragraph("A B C"), "A C")
    expect team.commented_words() == ["C", "D"]

    _ = remove(team.english, team.paragraph("A C"))
    _ = remove(team.english, team.paragraph("D"))
    expect team.commented_words().is_empty()
    expect team.view().comments.map(each => "{each.author} on {each.quote}: {each.text}")
      == ["luc on C D: Check this."]
  })
}

test "a quote is the first 300 bytes of the comment's words, with no letter cut in half" {
  (start, quoted_letters) = each(("", 150), ("a", 149))
  with_server(() => {
    text = start + "é".repeat(200)
    team = Team.with_translated([(text, "Texte.")])
    _ = comment(team.reviser, team.paragraph(text))
    expect team.view().comments[0].quote == start + "é".repeat(quoted_letters)
  })
}

test "a comment may have 2,000 characters, and is kept exactly as it was sent" {
  with_server(() => {
    team = Team.with_translated([("A", "Texte.")])
    seen = team.paragraph("A")
    expect comment(team.reviser, seen, text: "é".repeat(2000)).status() == 201
    expect comment(team.reviser, seen, text: "é".repeat(2001)).status() == 400

    expect comment(admin(), seen, text: "  Check\tthis. ").status() == 201
    saved = team.view().comments[1]
    expect saved.text == "  Check\tthis. " and saved.author == "admin"
  })
}

test "a comment is resolved and reopened within its own notice" {
  with_server(() => {
    team = Team.with_confirmed(["A"])
    id = comment(team.reviser, team.paragraph("a"), 0, 1).int_at("id")
    _ = add_notice(team.english, "Ferries")
    expect team.french.patch("/notices/2/comments/{id}", `{"is_resolved":true}`).status() == 404

    for is_resolved in [true, false] {
      expect set_resolved(team.french, id, is_resolved).status() == 204
      expect team.view().comments[0].is_resolved == is_resolved
    }
  })
}

test "the database refuses to reword or delete a comment, even one whose words have gone" {
  with_server(() => {
    team = Team.with_confirmed(["A"])
    _ = comment(team.reviser, team.paragraph("A"), 0, 1)
    expect remove(team.english, team.paragraph("A")).status() == 204

    with db.Pool = db.new_pool(), db.Db = test_db.of_scene() {
      expect db.execute("update {access.comments(1)} set text = 'Fine.'") fails error.Error {
        status: 500,
        ..,
      }

      expect db.execute("delete from {access.comments(1)}") fails error.Error { status: 500, .. }
    }

    expect team.view().comments.map(each => each.text) == ["Check this."]
  })
}

// ## Comments whose words have changed

test "a comment that's put on other words says so for good, and blocks nothing" {
  with_server(() => {
    first = "The fee is $40 for residents and $60 for others."
    second = "The fee is $60 for others and $45 for residents."
    team = Team.with_confirmed([first])
    _ = comment(team.reviser, team.paragraph(first), 3, 4)
    expect team.reviser.get("/notices/1").json_at("comments.0.words_changed") == "false"
    expect not team.reviser.get("/notices/1/side-by-side").contains(warning)

    _ = rewrite(team.english, team.paragraph(first), second)
    expect team.flags() == [true] and team.view().comments[0].quote == "$40"
    expect team.reviser.get("/notices/1/side-by-side").body
      .contains("<q>$40</q> <strong>({warning})")

    _ = rewrite(team.english, team.paragraph(second), first)
    expect team.flags() == [true] and team.commented_words() == ["$60"]
    _ = team.confirm_first()
    expect team.publish().status() == 201 and team.flags() == [true]
  })
}

test "a rewrite flags only the comments whose own words it changes" {
  with_server(() => {
    text = "The road is closed. Use the ferry."
    team = Team.with_confirmed([text])
    _ = comment(team.reviser, team.paragraph(text), 6, 7)
    _ = comment(team.reviser, team.paragraph(text), 0, none)
    _ = rewrite(team.english, team.paragraph(text), " The road is closed.  Use the ferry.")
    expect team.flags() == [false, false]

    _ = rewrite(team.english, team.paragraph(text), "The road is closed today. Use the ferry.")
    anchor = team.view().pairings[0].en.paragraphs[0].comments[0]
    expect anchor.start == 7 and anchor.end == 8 and team.flags() == [false, true]
    expect team.reviser.get("/notices/1/side-by-side").body.count(warning) == 1
  })
}

test "splits and joins don't flag a comment, but removing one of its paragraphs does" {
  with_server(() => {
    (whole, first, rest) =
      ("The road is closed. Use the ferry.", "The road is closed.", "Use the ferry.")
    team = Team.with_confirmed([whole])
    _ = comment(team.reviser, team.paragraph(whole), 3, 5)
    expect split(team.english, team.paragraph(whole), 4).status() == 200 and team.flags() == [false]
    _ = join(team.english, team.paragraph(first), team.paragraph(rest))
    expect team.flags() == [false]
    expect split(team.english, team.paragraph(whole), 4).status() == 200 and team.flags() == [false]

    _ = remove(team.english, team.paragraph(rest))
    expect team.flags() == [true] and team.commented_words() == ["closed."]
  })
}

test "a rewrite that races a comment's resolution loses neither" {
  with_server(() => {
    team = Team.with_confirmed(["A"])
    seen = team.paragraph("A")
    id = comment(team.reviser, seen, 0, 1).int_at("id")
    statuses = simulate(only: [], () => tasks.map_index(2, i => {
      if i == 0 { return rewrite(team.english, seen, "Z").status() }
      set_resolved(team.french, id, true).status()
    }))

    expect statuses == [200, 204] and team.flags() == [true] and team.view().comments[0].is_resolved
  })
}
