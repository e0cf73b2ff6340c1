// Sends generated edits to the server, and makes the same ones to a notice in memory.
import json
import keys { KeyChecks }
import server/scenarios { Reply, anonymous }
import /src/changes
import /src/draft { Draft, Place }
import /src/edits { Author, Edit, paragraphs_of, words_on }
import /src/language { Language }
import /src/main { server_keys, with_server }
import /src/notice { Notice }
import /src/pairing { Side }
import /src/paragraph { Paragraph }
import /src/view { PairingView, ParagraphView, SideView }
import /src/words
import ./requests {
  add, add_notice, comment, confirm, divide, join, merge, move, move_pairing, remove, restore,
  rewrite, split,
}
import ./team { Team, version_shown }

with scenarios
with Keys, KeyChecks = server_keys()

fn as_seen(kept: Paragraph) -> ParagraphView {
  ParagraphView {
    id: kept.id,
    version: kept.version,
    text: kept.words.join(" "),
    is_out_of_date: kept.is_out_of_date,
    comments: kept.comments
      .map((id, span) => view.Anchor { id, start: span.start, end: span.end })
      .sorted_by(anchor => Int(anchor.id)),
  }
}

fn side_as_seen(kept: Side) -> SideView {
  SideView {
    needs_look: kept.needs_look,
    paragraphs: kept.paragraphs.map(as_seen),
    confirmed_text: kept.copy_confirmed_words().join(" "),
    changes: changes.between(kept.copy_confirmed_words(), words_on(kept))
      .map(run => view.RunView { kind: run.kind, text: run.words.join(" ") }),
  }
}

fn Team.send(self, step: Edit) -> Reply {
  match step {
    :add(language, written, place) => add(@editor(language), written.join(" "), place)
    :rewrite(language, target, written) =>
      rewrite(@editor(language), as_seen(target), written.join(" "))
    :remove(language, target) => remove(@editor(language), as_seen(target))
    :split(language, target, at) => split(@editor(language), as_seen(target), at)
    :join(language, target, next) => join(@editor(language), as_seen(target), as_seen(next))
    :move(language, target, place) => move(@editor(language), as_seen(target), place)
    :comment(target, first, end) => comment(@reviser, as_seen(target), first, end)
    :move_pairing(id, before) => move_pairing(@french, id, before)
    :restore(language, id, version) => restore(@editor(language), id, version)
    :confirm(id, version) => confirm(@reviser, id, version)
    :merge(id, next) => merge(@reviser, id, next)
    :divide(id, version, en, fr) => divide(@reviser, id, version, en, fr)
  }
}

// Makes an edit on the server, and in a notice that's never saved or loaded.
fn Team.edit_both(self, edit kept: Notice, step: Edit) {
  _ = kept.change(edited => step.apply(edit edited))
  expect @send(step).status() is 200 | 201 | 204

  shown = @view()
  expect shown.revision == kept.revision
  expect shown.pairings == kept.draft.pairings.map(each => PairingView {
    id: each.id,
    version: each.version,
    status: each.status(),
    en: side_as_seen(each.en),
    fr: side_as_seen(each.fr),
  })

  for each in shown.comments { expect each.words_changed == kept.draft.flagged.has(each.id) }
}

// Gives the first blocked pairing a language that it lacks, or else confirms it.
fn unblocking_edit(kept: Draft) -> Edit? {
  if kept.pairings.is_empty() { return :add(:en, words.Words(["A"]), Place {}) }
  blocked = try kept.pairings.first_where(each => not each.is_confirmed())
  lacking = Language.all.first_where(language => blocked.side(language).is_empty())
    else return :confirm(blocked.id, blocked.version)
  :add(lacking, words.Words(["A"]), Place { pairing: blocked.id })
}

test "any edits are saved, shown and published as they'd be in memory" (seed: u64) {
  set_time_limit(2m)
  with_server(() => {
    team = Team()

    // Each notice numbers its rows from 1, so a statement that forgot its notice would reach these.
    _ = add_notice(team.english, "Ferries")
    _ = team.english.post("/notices/2/paragraphs", `{"text":"A B"}`)
    expect team.french.post("/notices/2/paragraphs/1/comments", `{"version":1,"text":"Why?"}`)
        .status()
      == 201
    bystander = team.reviser.get("/notices/2").body

    var author = Author(seed)
    var kept = Notice.from_saved(1, "Roads", 0, Draft.empty())
    var comment_count = 0
    for _ in 0..60 {
      step = author.next_edit(kept.draft)
      team.edit_both(edit kept, step)
      if step is :comment(_, _, _) { comment_count += 1 }
    }

    while unblocking_edit(kept.draft) is some(step) {
      page = team.page()
      for each in kept.draft.pairings { expect version_shown(page, each.id) == each.version }
      expect team.publish().text_at("code") == "blocked"
      team.edit_both(edit kept, step)
    }

    expect team.view().comments.size == comment_count
    expect team.reviser.get("/notices/2").body == bystander
    expect team.publish().status() == 201
    edition = json.parse(anonymous().get("/published/1").body)
    for language in Language.all {
      expect edition.at(language.name).decode<List<Text>>()
        == paragraphs_of(kept.draft, language).map(each => each.words.join(" "))
    }
  })
}
