// The changes since a confirmation, in the JSON and on the page.
import keys { KeyChecks }
import sql
import tasks
import server/scenarios
import /src/draft { Place }
import /src/main { server_keys, with_server, with_saved_rows }
import ./requests { add, beside, comment, confirm, divide, join, merge, move, remove, split }
import ./team { Team, published, runs_of }

with scenarios
with Keys, KeyChecks = server_keys()

const closed: Str = "The road is closed."
const new_label: Str = `<p class="label" lang="en">New</p>`
const unchanged_remark: Str = "No words have changed since confirmation"

// Divides the first pairing after one paragraph in each language.
fn Team.divide_first(self) {
  whole = @view().pairings[0]
  expect divide(@reviser, whole.id, whole.version, 1, 1).status() == 200
}

test "changes build up on each side until the next confirmation" {
  with_server(() => {
    english = "Apply within 30 days. The Minister may refuse."
    french = "Demandez dans les 30 jours. Le ministre peut refuser."
    team = Team()
    _ = add(team.french, french, beside(add(team.english, english)))
    new = team.reviser.get("/notices/1")
    for (side, text) in [("pairings.0.en", english), ("pairings.0.fr", french)] {
      expect new.json_at("{side}.confirmed_text") == `""`
      expect new.json_at("{side}.changes") == "[\{\"type\":\"added\",\"text\":\"{text}\"}]"
    }

    expect team.page().count(new_label) == 2 and not team.page().contains("<ins>")
    expect team.page().contains(english) and not team.page().contains(unchanged_remark)

    _ = team.confirm_first()
    confirmed = team.reviser.get("/notices/1")
    for (side, text) in [("pairings.0.en", english), ("pairings.0.fr", french)] {
      expect confirmed.text_at("{side}.confirmed_text") == text
      expect confirmed.json_at("{side}.changes") == "[]"
    }

    later = english.replace("30", "45")
    team.reword(:en, english, later)
    team.reword(:en, later, later.replace("may", "must"))
    stale = team.view().pairings[0]
    expect stale.en.confirmed_text == english and runs_of(stale.fr) == ""
    expect runs_of(stale.en)
      == "kept <Apply within>, removed <30>, added <45>, kept <days. The Minister>, "
        + "removed <may>, added <must>, kept <refuse.>"

    expect team.page().contains(
      ">Apply within <del>30</del> <ins>45</ins> days. The Minister <del>may</del> <ins>must</ins> refuse.<"
    )

    expect team.page().contains("Key: ") and not team.page().contains(unchanged_remark)

    team.reword(:fr, french, french.replace("30", "45"))
    both = team.view().pairings[0]
    expect both.status == :both_rewritten and both.en.changes == stale.en.changes
    expect runs_of(both.fr)
      == "kept <Demandez dans les>, removed <30>, added <45>, kept <jours. Le ministre peut refuser.>"

    expect confirm(team.reviser, stale.id, stale.version).status() == 409
      and team.view().pairings[0] == both
    _ = confirm(team.reviser, both.id, both.version)
    done = team.view().pairings[0]
    expect done.en.confirmed_text == "Apply within 45 days. The Minister must refuse."
    expect done.fr.confirmed_text == french.replace("30", "45")
    expect runs_of(done.en) == "" and runs_of(done.fr) == ""
    for sign in ["<del>", "<ins>", "Key: ", new_label, unchanged_remark] {
      expect not team.page().contains(sign)
    }

    expect team.publish().status() == 201 and not published().contains("30")
  })
}

test "words that are put back show no changes, and still need a reviser" {
  with_server(() => {
    team = Team.with_translated([(closed, "Route fermée.")])
    team.reword(:en, closed, "The raod is closed.")
    team.reword(:en, "The raod is closed.", closed)
    row = team.view().pairings[0]
    expect runs_of(row.en) == "" and runs_of(row.fr) == "" and row.status == :french_out_of_date
    expect team.publish().text_at("code") == "blocked" and team.page().contains(unchanged_remark)
  })
}

test "a replaced word goes through a join, a split and a division with the word that replaced it" {
  with_server(() => {
    team =
      Team.with_translated([(closed, "Route fermée."), ("Use the ferry.", "Prenez le traversier.")])
    team.reword(:en, "Use the ferry.", "Take the ferry.")
    _ = join(team.english, team.paragraph(closed), team.paragraph("Take the ferry."))
    joined = team.view().pairings[0].en
    expect joined.confirmed_text == "The road is closed. Use the ferry."
    expect runs_of(joined) == "kept <{closed}>, removed <Use>, added <Take>, kept <the ferry.>"

    expect split(team.english, joined.paragraphs[0], 4).status() == 200
    expect team.view().pairings[0].en.changes == joined.changes
    expect team.page()
      .contains(`closed.</p><p class=""><del>Use</del> <ins>Take</ins> the ferry.</p>`)

    team.divide_first()
    halves = team.view().pairings
    expect halves.map(each => each.en.confirmed_text) == [closed, "Use the ferry."]
    expect halves.map(each => runs_of(each.en))
      == ["", "removed <Use>, added <Take>, kept <the ferry.>"]
    expect halves.map(each => each.fr.confirmed_text) == ["Route fermée.", "Prenez le traversier."]
  })
}

test "a word that nothing replaced goes through a division with the word before it" {
  with_server(() => {
    (english, french) = ("{closed} Sorry. Use the ferry.", "Route fermée. Prenez le traversier.")
    team = Team.with_translated([(english, french)])
    team.reword(:en, english, "{closed} Use the ferry.")
    _ = split(team.english, team.paragraph("{closed} Use the ferry."), 4)
    expect team.page().contains(`closed. <del>Sorry.</del></p><p class="">Use the ferry.</p>`)

    _ = split(team.french, team.paragraph(french), 2)
    team.divide_first()
    expect team.view().pairings.map(each => runs_of(each.en))
      == ["kept <{closed}>, removed <Sorry.>", ""]
  })
}

test "words that were deleted from a paragraph's start go through a division with it" {
  is_merged_first = each(true, false)
  with_server(() => {
    lake = "The lake is open."
    (ice, gate) = ("Keep off the ice.", "Park by the gate.")
    team = Team.with_translated([
      (lake, "Le lac est ouvert."),
      ("{ice} {gate}", "Évitez la glace. Garez-vous près du portail."),
    ])

    [first, second] = team.view().pairings else panic("there should be two pairings")
    if is_merged_first { _ = merge(team.reviser, first.id, second.id) }
    team.reword(:en, "{ice} {gate}", gate)
    if not is_merged_first { _ = merge(team.reviser, first.id, second.id) }

    team.divide_first()
    expect team.view().pairings.map(each => runs_of(each.en))
      == ["", "removed <{ice}>, kept <{gate}>"]
    expect team.page().contains("><del>{ice}</del> {gate}</p>")
  })
}

test "a paragraph that moves alone is removed from one pairing and added to another" {
  with_server(() => {
    english = "{closed} Use the ferry."
    team = Team.with_translated([
      (english, "Route fermée. Prenez le traversier."),
      ("Call us.", "Appelez-nous."),
    ])

    _ = split(team.english, team.paragraph(english), 4)
    rows = team.view().pairings
    expect rows.all(row => row.en.changes.is_empty() and row.fr.changes.is_empty())

    moved = team.paragraph("Use the ferry.")
    expect move(team.english, moved, Place { pairing: rows[1].id }).status() == 200
    expect team.view().pairings.map(row => runs_of(row.en))
      == ["kept <{closed}>, removed <Use the ferry.>", "kept <Call us.>, added <Use the ferry.>"]

    _ = remove(team.french, team.paragraph("Appelez-nous."))
    emptied = team.view().pairings[1].fr
    expect emptied.paragraphs.is_empty() and runs_of(emptied) == "removed <Appelez-nous.>"
    expect team.page().contains("<p><del>Appelez-nous.</del></p>")
    expect not team.page().contains(new_label) and not team.page().contains(unchanged_remark)
  })
}

test "a comment's highlight stays on its words, and removed markup is shown as text" {
  with_server(() => {
    fee = "The fee is <b>$40</b> today."
    team = Team.with_translated([(fee, "Les droits sont de 40 $.")])
    _ = comment(team.reviser, team.paragraph(fee), 3, 5)
    team.reword(:en, fee, "The fee is $45 today.")
    anchor = team.paragraph("The fee is $45 today.").comments[0]
    expect anchor.start == 3 and anchor.end == 5
    expect team.page().contains(
      ">The fee is <del>&lt;b&gt;$40&lt;/b&gt;</del> <mark><ins>$45</ins> today.</mark></p>"
    )
  })
}

test "words that were removed from a side's start, or from among a comment's, aren't highlighted" {
  with_server(() => {
    team = Team.with_confirmed(["A B C D E F"])
    team.reword(:en, "A B C D E F", "B C E F")
    _ = split(team.english, team.paragraph("B C E F"), 1)
    _ = comment(team.reviser, team.paragraph("B"), 0, 1)
    _ = comment(team.reviser, team.paragraph("C E F"), 0, 2)
    expect team.page().contains("><del>A</del> <mark>B</mark></p>")
    expect team.page().contains("><mark>C</mark> <del>D</del> <mark>E</mark> F</p>")
  })
}

// The first pairing's removed English is 1,999,993 bytes, and its French is one more.
const nearly_full_of_confirmed_words: Sql = """
  insert into notice (name, last_id) values ('Roads', 3);
  insert into pairing values (1, 1, 0, 1, false, true, repeat('é', 999996) || 'A', '',
    '\{9}', '\{1}', '\{}', '\{}');
  insert into paragraph values (1, 2, 1, 'fr', 0, 'a', 1, true)
  """

test "of two confirmations at once that would pass 2,000,000 bytes together, one is refused" {
  set_time_limit(2m)
  with_saved_rows(nearly_full_of_confirmed_words, () => {
    team = Team.hired()

    for text in ["B C", "D E"] {
      _ = add(team.french, text.lower_ascii(), beside(add(team.english, text)))
    }

    rows = team.view().pairings[1..]
    replies = tasks.map_index(2, i => confirm(team.reviser, rows[i].id, rows[i].version))
    refused = if replies[0].status() == 204 { 1 } else { 0 }
    expect replies[1 - refused].status() == 204 and replies[refused].status() == 422
    expect replies[refused].text_at("code") == "too_large"
    expect team.view().pairings[1 + refused] == rows[refused]

    // Removing the first pairing's last paragraph makes room.
    _ = remove(team.french, team.paragraph("a"))
    expect confirm(team.reviser, rows[refused].id, rows[refused].version).status() == 204
  })
}
