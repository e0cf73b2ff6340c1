// Starting a notice, and each of the edits to its paragraphs and pairings.
import keys { KeyChecks }
import tasks
import server/scenarios { kill, start }
import /src/draft { Place }
import /src/main { server_keys, with_server }
import /src/pairing { PairingId }
import ./requests {
  add, add_notice, beside, confirm, divide, join, merge, move, move_pairing, remove, rewrite, split,
}
import ./team { Team, admin, hire, published }

with scenarios
with Keys, KeyChecks = server_keys()

// ## Notices

test "editors start notices, and everyone can list them" {
  with_server(() => {
    (ann, rae) = (hire("ann", :english_editor), hire("rae", :reviser))
    expect add_notice(rae, "Roads").status() == 403
    expect add_notice(ann, "Roads").int_at("id") == 1
    expect add_notice(ann, "Ferries").int_at("id") == 2

    first = rae.get("/notices?limit=1")
    expect first.text_at("items.0.name") == "Roads"
    expect rae.get("/notices?after={first.text_at("next")}").text_at("items.0.name") == "Ferries"
  })
}

// ## Writing

test "each editor adds paragraphs in their own language, and they outlast a restart" {
  with_server(() => {
    team = Team()
    pairing = beside(add(team.english, "Road  closed."))
    expect team.view().pairings[0].status == :french_missing
    expect add(team.french, "Route fermée.", pairing).status() == 201
    expect add(team.french, "Merci.").status() == 201

    kill()
    start([])
    expect team.sketch() == "Road closed.*|Route fermée.* / |Merci."
  })
}

test "a paragraph that's refused leaves the notice as it was" {
  with_server(() => {
    team = Team()
    expect add(team.reviser, "Hello").status() == 403
    expect add(team.english, " ").text_at("field") == "text"
    expect add(team.english, "Hello", Place { pairing: PairingId(7) }).text_at("code")
      == "no_such_pairing"
    expect team.english.post("/notices/2/paragraphs", `{"text":"Hello"}`).status() == 404
    expect team.view().revision == 0 and team.sketch() == ""
  })
}

test "paragraphs that are added at once are all kept" {
  with_server(() => {
    team = Team()
    _ = tasks.map_index(6, i => add(if i % 2 == 0 { team.english } else { team.french }, "{i}"))
    expect team.sketch().split_text(" / ").list().sorted().join(" ") == "0| 2| 4| |1 |3 |5"
  })
}

test "a retry doesn't add a paragraph twice, even if a reply is lost" {
  with_server(() => {
    team = Team()
    retrying = team.english.with_header("idempotency-key", "k")
    _ = simulate(only: [:lost_reply], () => add(retrying, "A"))
    expect add(retrying, "A").status() == 201 and team.sketch() == "A|"
  })
}

// ## Rewriting and confirming

test "a rewrite leaves its counterpart out of date until a reviser confirms it" {
  with_server(() => {
    team = Team.with_confirmed(["A", "B"])
    expect rewrite(team.french, team.paragraph("A"), "Z").text_at("code") == "other_language"
    expect rewrite(team.english, team.paragraph("A"), "Z").int_at("version") == 2
    expect team.sketch() == "Z|a* / B|b"

    stale = team.view().pairings[0]
    expect stale.status == :french_out_of_date and stale.fr.needs_look and not stale.en.needs_look
    for other in [team.english, team.french, admin()] {
      expect confirm(other, stale.id, stale.version).status() == 403
    }

    expect rewrite(team.french, team.paragraph("a"), "z").status() == 200
    expect team.view().pairings[0].status == :both_rewritten
    expect confirm(team.reviser, stale.id, stale.version).text_at("code") == "changed_since_read"
    expect team.confirm_first().status() == 204
    expect team.sketch() == "Z|z / B|b"
  })
}

test "of two rewrites at once, one is kept and the other is told" {
  with_server(() => {
    team = Team.with_confirmed(["A"])
    (seen, texts) = (team.paragraph("A"), ["Y", "Z"])
    statuses = simulate(only: [], () => {
      tasks.map_index(2, i => rewrite(team.english, seen, texts[i]).status())
    })

    expect statuses.sorted() == [200, 409]
    expect team.sketch() == if statuses[0] == 200 { "Y|a*" } else { "Z|a*" }
  })
}

test "a confirmation never covers a rewrite that races it" {
  with_server(() => {
    team = Team.with_confirmed(["A"])
    _ = rewrite(team.english, team.paragraph("A"), "Y")
    (row, seen) = (team.view().pairings[0], team.paragraph("Y"))
    replies = simulate(only: [], () => tasks.map_index(2, i => {
      if i == 0 {
        confirm(team.reviser, row.id, row.version)
      } else {
        rewrite(team.english, seen, "Z")
      }
    }))

    expect team.sketch() == "Z|a*"
    expect team.view().pairings[0].en.confirmed_text
      == if replies[0].status() == 204 { "Y" } else { "A" }
  })
}

// ## Removing

test "each editor removes their own side, as they read it" {
  with_server(() => {
    team = Team.with_confirmed(["A", "B"])
    seen = team.paragraph("A")
    _ = rewrite(team.english, seen, "Z")
    expect remove(team.english, seen).text_at("code") == "changed_since_read"
    expect remove(team.french, team.paragraph("Z")).status() == 403
    expect remove(team.english, team.paragraph("Z")).status() == 204
    expect team.sketch() == "|a* / B|b"
    expect team.confirm_first().text_at("code") == "one_sided"

    expect remove(team.french, team.paragraph("a")).status() == 204
    expect team.sketch() == "B|b"
  })
}

// ## Splitting and joining

test "splits and joins regroup the pairings, and leave them confirmed" {
  with_server(() => {
    team = Team.with_confirmed(["A B", "C", "D"])
    whole = team.paragraph("A B")
    expect split(team.english, whole, 2).text_at("code") == "not_between_words"
    expect split(team.english, whole, -1).status() == 400
    expect split(team.english, whole, 1).int_at("first.version") == 2
    expect split(team.english, whole, 1).text_at("code") == "changed_since_read"
    expect team.sketch() == "A,B|a b / C|c / D|d"

    expect join(team.english, team.paragraph("B"), team.paragraph("D")).status() == 409
    expect join(team.french, team.paragraph("a b"), team.paragraph("c")).status() == 200
    expect team.sketch() == "A,B,C|a b c / D|d"
    expect team.view().pairings.all(row => row.status == :confirmed)
  })
}

test "a split can't leave a paragraph with nothing to read" {
  with_server(() => {
    team = Team.with_confirmed(["A \u{a0}"])
    expect split(team.french, team.paragraph("a \u{a0}"), 1).text_at("code") == "not_between_words"
    expect team.publish().status() == 201 and published() == "[\"A \u{a0}\"] [\"a \u{a0}\"]"
  })
}

test "two editors can join across the same pairing at once" {
  with_server(() => {
    team = Team.with_confirmed(["A", "B", "C"])
    seen = ["A", "B", "b", "c"].map(text => team.paragraph(text))
    statuses = simulate(only: [], () => tasks.map_index(2, i => {
      join(if i == 0 { team.english } else { team.french }, seen[2 * i], seen[2 * i + 1]).status()
    }))

    expect statuses == [200, 200] and team.sketch() == "A B,C|a,b c"
  })
}

// ## Moving

test "a move in one language keeps the pairings in one order" {
  with_server(() => {
    team = Team.with_confirmed(["A", "B C", "D"])
    expect move(team.french, team.paragraph("d"), Place { before: team.paragraph("a").id }).status()
      == 200
    expect team.sketch() == "D|d / A|a / B C|b c"

    _ = split(team.english, team.paragraph("B C"), 1)
    first = team.view().pairings[0].id
    expect move_pairing(team.reviser, first, none).status() == 403

    // `before` may be left out, and not only null.
    expect team.english.post("/notices/1/pairings/{first}/move", `{}`).status() == 204
    expect team.sketch() == "A|a / B,C|b c / D|d"

    expect move(team.english, team.paragraph("C"), Place { before: team.paragraph("A").id })
        .status()
      == 200
    expect team.sketch() == "C| / A|a / B|b c* / D|d"
  })
}

// ## Regrouping

test "a reviser merges and divides pairings" {
  with_server(() => {
    team = Team.with_confirmed(["A", "B", "C"])
    ids = team.view().pairings.map(row => row.id)
    expect merge(team.english, ids[0], ids[1]).status() == 403
    expect merge(team.reviser, ids[0], ids[1]).status() == 204
    expect team.sketch() == "A,B|a,b / C|c"

    version = team.view().pairings[0].version
    expect divide(team.french, ids[0], version, 1, 1).status() == 403
    second = divide(team.reviser, ids[0], version, 1, 1).int_at("second")
    expect team.sketch() == "A|a / B|b / C|c" and Int(team.view().pairings[1].id) == second
  })
}
