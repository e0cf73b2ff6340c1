// An editor restores a side's confirmed paragraphs.
import keys { KeyChecks }
import tasks
import server/scenarios
import /src/draft { Place }
import /src/main { server_keys, with_server }
import /src/view { ParagraphView }
import ./requests { add, beside, comment, confirm, join, move, remove, restore, rewrite, split }
import ./team { Team, admin, runs_of }

with scenarios
with Keys, KeyChecks = server_keys()

const closed: Str = "The road is closed."
const apply_in_english: Str = "Apply within 30 days."
const apply_in_french: Str = "Demandez dans les 30 jours."

// A team whose notice has one confirmed pairing, with these English paragraphs.
fn Team.with_english(texts: [Str], french: Str = "Texte.") -> Team {
  team = Team()
  place = beside(add(team.french, french))
  for text in texts { _ = add(team.english, text, place) }
  expect team.confirm_first().status() == 204
  team
}

fn Team.first_english(self) -> List<ParagraphView> { copy @view().pairings[0].en.paragraphs }

// Restores the first pairing's English, and returns the texts of its paragraphs.
fn Team.restored_english(self) -> List<Text> {
  expect @restore_first(:en).status() == 204
  row = @view().pairings[0]
  expect row.en.changes.is_empty() and row.status == :french_out_of_date
  row.en.paragraphs.map(each => each.text)
}

test "a restore puts the confirmed words back, and still waits for a reviser" {
  with_server(() => {
    team = Team.with_translated([(apply_in_english, apply_in_french)])
    team.reword(:en, apply_in_english, "Apply within 45 days.")
    rewritten = team.paragraph("Apply within 45 days.")
    expect team.restore_first(:en).status() == 204

    (shown, restored) = (team.view(), team.paragraph(apply_in_english))
    row = shown.pairings[0]
    expect restored.id == rewritten.id and restored.version > rewritten.version
    expect row.en.changes.is_empty() and row.fr.changes.is_empty()
    expect row.status == :french_out_of_date and team.publish().text_at("code") == "blocked"
    expect team.restore_first(:en).status() == 204 and team.view() == shown
  })
}

test "a restore leaves the other language's changes" {
  with_server(() => {
    team = Team.with_translated([(apply_in_english, apply_in_french)])
    team.reword(:en, apply_in_english, "Apply within 45 days.")
    team.reword(:fr, apply_in_french, "Demandez dans les 45 jours.")
    expect team.restore_first(:fr).status() == 204
    expect team.sketch() == "Apply within 45 days.*|{apply_in_french}*"

    row = team.view().pairings[0]
    expect row.status == :both_rewritten and runs_of(row.fr) == ""
    expect runs_of(row.en) == "kept <Apply within>, removed <30>, added <45>, kept <days.>"
  })
}

test "an added paragraph is shown as a whole sentence, and goes in a restore" {
  with_server(() => {
    (fee, refusal, permit) =
      ("The fee is $40.", "The Minister may refuse.", "The permit lasts one year.")
    team = Team.with_english([fee, refusal], "Droits de 40 $. Refus possible.")
    confirmed = team.view().pairings[0].en.paragraphs
    expect add(team.english, permit, Place { before: confirmed[1].id }).status() == 201
    expect runs_of(team.view().pairings[0].en) == "kept <{fee}>, added <{permit}>, kept <{refusal}>"
    for text in [fee, "<ins>{permit}</ins>", refusal] { expect team.page().contains(">{text}</p>") }

    expect team.restore_first(:en).status() == 204
    expect team.view().pairings[0].en.paragraphs == confirmed
  })
}

test "a removed paragraph is shown as a whole sentence, and comes back as a new one" {
  with_server(() => {
    team = Team.with_english([closed, "The ferry runs."], "Route fermée. Le traversier circule.")
    (first, second) = (team.paragraph(closed), team.paragraph("The ferry runs."))
    _ = remove(team.english, first)
    expect runs_of(team.view().pairings[0].en) == "removed <{closed}>, kept <The ferry runs.>"
    expect team.page().contains("><del>{closed}</del> The ferry runs.</p>")

    expect team.restored_english() == [closed, "The ferry runs."]
    expect team.paragraph(closed).id != first.id and team.paragraph("The ferry runs.") == second
  })
}

test "rewritten paragraphs get their own words back, and keep their ids" {
  with_server(() => {
    team = Team.with_english(["Road closure", "The bridge is shut."])
    ids = team.first_english().map(each => each.id)
    team.reword(:en, "Road closure", "Ferry notice")
    team.reword(:en, "The bridge is shut.", "A bridge is shut.")
    expect team.restored_english() == ["Road closure", "The bridge is shut."]
    expect team.first_english().map(each => each.id) == ids

    // These are the confirmed words, but not the confirmed paragraphs.
    team.reword(:en, "Road closure", "Road closure The")
    team.reword(:en, "The bridge is shut.", "bridge is shut.")
    expect team.restored_english() == ["Road closure", "The bridge is shut."]
  })
}

test "a paragraph's first sentence comes back to it, and not to the heading before it" {
  with_server(() => {
    permit = "A permit costs $40. It lasts a year."
    team = Team.with_english(["Fees", permit])
    team.reword(:en, permit, "It lasts a year.")
    expect team.restored_english() == ["Fees", permit]
  })
}

test "a restore leaves the paragraphs around an added one as they are, whatever words they share" {
  with_server(() => {
    team = Team.with_english(["The fee is $40.", "The Minister may refuse."])
    _ = comment(team.reviser, team.paragraph("The Minister may refuse."), 1, 2)
    confirmed = team.first_english()
    between = Place { before: confirmed[1].id }
    expect add(team.english, "The Deputy Minister signs it.", between).status() == 201

    expect team.restored_english() == ["The fee is $40.", "The Minister may refuse."]
    expect team.first_english() == confirmed
    expect team.commented_words() == ["Minister"] and team.flags() == [false]
  })
}

test "a restore puts paragraphs back in order, with their comments" {
  with_server(() => {
    team = Team.with_english(["A one.", "B two."])
    for each in team.first_english() { _ = comment(team.reviser, each, 0, none) }
    confirmed = team.first_english()
    expect move(team.english, confirmed[1], Place { before: confirmed[0].id }).status() == 200

    expect team.restored_english() == ["A one.", "B two."]
    expect team.first_english() == confirmed and team.flags() == [false, false]
  })
}

test "a split stays through a restore" {
  with_server(() => {
    team = Team.with_translated([("Apply within 30 days. Pay at the desk.", "Texte.")])
    later = "Apply within 45 days. Pay at the desk."
    team.reword(:en, "Apply within 30 days. Pay at the desk.", later)
    _ = split(team.english, team.paragraph(later), 4)
    expect team.restored_english() == ["Apply within 30 days.", "Pay at the desk."]
  })
}

test "a join stays through a restore" {
  with_server(() => {
    team = Team.with_english(["Call us.", "We open at 9."])
    team.reword(:en, "We open at 9.", "We open at 8.")
    _ = join(team.english, team.paragraph("Call us."), team.paragraph("We open at 8."))
    expect team.restored_english() == ["Call us. We open at 9."]
  })
}

test "a restore that undoes a join also undoes a later split in its second part" {
  with_server(() => {
    team = Team.with_english(["A one.", "X gone.", "B two. C three."])
    first_id = team.paragraph("A one.").id
    _ = remove(team.english, team.paragraph("X gone."))
    _ = join(team.english, team.paragraph("A one."), team.paragraph("B two. C three."))
    _ = split(team.english, team.paragraph("A one. B two. C three."), 4)
    halves = team.first_english()
    expect halves.map(each => each.text) == ["A one. B two.", "C three."]

    expect team.restored_english() == ["A one.", "X gone.", "B two. C three."]
    restored = team.first_english()
    expect restored[0].id == first_id
    expect restored[1..].all(each => Int(each.id) > Int(halves[1].id))
  })
}

test "a paragraph that was typed again stays in a restore only if the rest of its side is right" {
  with_server(() => {
    team = Team.with_english(["A one.", "B two."])
    confirmed = team.first_english()
    _ = remove(team.english, confirmed[1])
    _ = add(team.english, "B two.", Place { pairing: team.view().pairings[0].id })
    retyped = team.paragraph("B two.")
    _ = comment(team.reviser, retyped)
    before = team.view()
    expect team.restore_first(:en).status() == 204 and team.view() == before

    team.reword(:en, "A one.", "A first.")
    expect team.restored_english() == ["A one.", "B two."]
    restored = team.first_english()
    expect restored[0].id == confirmed[0].id
    expect restored[1].id != confirmed[1].id and restored[1].id != retyped.id
    expect team.commented_words().is_empty() and team.flags() == [true]
  })
}

test "a side with no paragraphs is restored to a new one" {
  with_server(() => {
    team = Team.with_translated([("Call us.", "Appelez-nous.")])
    removed = team.paragraph("Appelez-nous.")
    _ = remove(team.french, removed)
    expect team.restore_first(:fr).status() == 204 and team.sketch() == "Call us.*|Appelez-nous."
    expect team.paragraph("Appelez-nous.").id != removed.id
    expect team.view().pairings[0].status == :english_out_of_date
  })
}

test "a restore needs confirmed words, the present version and an editor" {
  with_server(() => {
    team = Team()
    _ = add(team.french, "Appelez-nous.", beside(add(team.english, "Call us.")))
    too_soon = team.restore_first(:en)
    expect too_soon.status() == 409 and too_soon.text_at("code") == "nothing_confirmed"

    _ = team.confirm_first()
    seen = team.view().pairings[0]
    team.reword(:en, "Call us.", "Write to us.")
    too_late = restore(team.english, seen.id, seen.version)
    expect too_late.status() == 409 and too_late.text_at("code") == "changed_since_read"
    row = team.view().pairings[0]
    for other in [team.reviser, admin()] {
      expect restore(other, row.id, row.version).status() == 403
    }

    expect team.sketch() == "Write to us.|Appelez-nous.*"
  })
}

test "paragraphs that fitted when they were confirmed fit when they're restored" {
  with_server(() => {
    (first, second) = ("a".repeat(15_000), "b".repeat(15_000))
    team = Team.with_english([first, second], "Annexe.")
    team.reword(:en, first, "To come.")
    team.reword(:en, second, "To follow.")
    expect team.restored_english() == [first, second]

    for staying in [1, 0] {
      for each in team.first_english()[staying..] { _ = remove(team.english, each) }
      expect team.restored_english() == [first, second]
    }
  })
}

test "a restore that would make a paragraph too large changes nothing" {
  with_server(() => {
    team = Team.with_english(["a".repeat(15_000), "b".repeat(15_000)], "Annexe.")
    team.reword(:en, "b".repeat(15_000), "b")
    _ = join(team.english, team.paragraph("a".repeat(15_000)), team.paragraph("b"))
    before = team.view()
    refused = team.restore_first(:en)
    expect refused.status() == 422 and refused.text_at("code") == "too_large"
    expect refused.text_at("error") == "a paragraph would have too many bytes"
    expect team.view() == before

    // The same limit has another message when it's a rewrite that passes it.
    expect rewrite(team.english, team.first_english()[0], "a".repeat(20_001)).text_at("error")
      == "there can be at most 20000 bytes in a paragraph"

    // Nor can all of the words come back in a new paragraph.
    _ = remove(team.english, team.first_english()[0])
    emptied = team.view()
    expect team.restore_first(:en).text_at("code") == "too_large" and team.view() == emptied
  })
}

test "a restore never undoes a rewrite or a confirmation that races it" {
  with_server(() => {
    team = Team.with_confirmed(["A"])
    team.reword(:en, "A", "Y")
    (row, seen) = (team.view().pairings[0], team.paragraph("Y"))
    statuses = simulate(only: [], () => tasks.map_index(3, i => match i {
      0 => restore(team.english, row.id, row.version).status()
      1 => rewrite(team.english, seen, "Z").status()
      else => confirm(team.reviser, row.id, row.version).status()
    }))

    // The rewrite is at the paragraph's version, which a confirmation doesn't raise.
    outcome = (statuses, team.sketch(), team.view().pairings[0].en.confirmed_text)
    expect outcome == ([204, 409, 409], "A|a*", "A")
      or outcome == ([409, 200, 409], "Z|a*", "A")
      or outcome == ([409, 200, 204], "Z|a*", "Y")
  })
}
