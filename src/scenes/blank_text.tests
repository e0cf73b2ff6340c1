// Names, comments and paragraphs need something to read.
import keys { KeyChecks }
import server/scenarios
import /src/main { server_keys, with_server }
import /src/view { ParagraphView }
import ./requests { add, add_account, add_notice, comment }
import ./team { Team, admin }

with scenarios
with Keys, KeyChecks = server_keys()

// Sends a text as a notice's name, an account's name and a comment on a paragraph.
fn Team.statuses_for(self, seen: ParagraphView, text: Str) -> List<Int> {
  replies = [
    add_notice(@english, text),
    add_account(admin(), text, :reviser),
    comment(@reviser, seen, text: text),
  ]

  replies.map(reply => Int(reply.status()))
}

fn Team.everything_named(self) -> List<Text> {
  ["/notices", "/accounts", "/notices/1"].map(path => copy admin().get(path).body)
}

const unseen: [Str] = [
  " ",
  "\t",
  "\r\n",
  "\u{1}",
  "\u{7f}",
  "\u{85}",
  "\u{a0}",
  "\u{ad}",
  "\u{200b}",
  "\u{2028}",
  "\u{202f}",
  "\u{3000}",
  "\u{3164}",
  "\u{fe0f}",
  "\u{feff}",
]

test "a blank name or comment is refused, and makes nothing" {
  with_server(() => {
    team = Team.with_confirmed(["A"])
    (seen, before) = (team.paragraph("A"), team.everything_named())
    for text in ["   ", "\u{a0}"] { expect team.statuses_for(seen, text) == [400, 400, 400] }
    expect team.everything_named() == before
    expect add_notice(team.english, " ").contains("needs something to read")
    too_long = add_notice(team.english, "a".repeat(201))
    expect too_long.status() == 400 and too_long.contains("200")

    texts = ["Avis nº 4", "Two\nlines"]
    for text in texts { expect team.statuses_for(seen, text) == [201, 201, 201] }
    expect team.view().comments.map(each => each.text) == ["Avis nº 4", "Two\nlines"]
  })
}

test "any text that's written is accepted just if some of it can be seen" {
  with_server(() => {
    team = Team.with_confirmed(["A"])
    seen = team.paragraph("A")
    for at, first in unseen {
      second = unseen[(at + 7) % unseen.size]
      for blank in [Text(first), "{first}{second}", "{first} {second}"] {
        expect team.statuses_for(seen, blank) == [400, 400, 400]
        expect add(team.english, blank).status() == 400
      }

      expect team.statuses_for(seen, "{first}é{second}") == [201, 201, 201]
    }
  })
}
