// The view of a notice, as a web page. It leaves out resolved comments.
import markup
import ./comments { Comment }
import ./edition { Blocker }
import ./language { Language }
import ./pairing { Status }
import ./paragraph { CommentId }
import ./view { PairingView, ParagraphView, SideView, View }

pub fn render(shown: View) -> Html {
  var unshown = Map.of(shown.comments.filter(each => not each.is_resolved), each => (each.id, each))
  open = Set.of(unshown.keys())
  var rows = List<Html>()
  for each in shown.pairings { rows.push(row(each, open, edit unshown)) }

  // A comment is shown under its first paragraph, so those that are left have none.
  var detached = List<Html>()
  if not unshown.is_empty() { detached.push("<h2>Comments on removed text</h2>") }
  for _, each in unshown { detached.push(note(each)) }

  """
    <h1>{shown.name}</h1>
    <p>Revision {shown.revision}. {state_of(shown)}</p>
    <ul>{shown.blockers.map(blocker_item)}</ul>
    <table>
    <thead><tr><th>English</th><th lang="fr">Français</th><th>Pairing</th></tr></thead>
    <tbody>{rows}</tbody>
    </table>
    {detached}
    """
}

fn state_of(shown: View) -> Str {
  if shown.published_revision == shown.revision { return "Published." }
  if shown.blockers.is_empty() { "Ready to publish." } else { "Publication is blocked:" }
}

fn blocker_item(blocker: Blocker) -> Html {
  match blocker {
    :empty_notice => "<li>The notice has no paragraphs</li>"
    :pairing(each) => """
      <li><a href="#pairing-{Int(each.id)}">Pairing {Int(each.id)}</a>: {describe(each.status)}</li>
      """
  }
}

table describe(status: Status) -> Str {
  :confirmed           => "Confirmed"
  :english_missing     => "No English"
  :french_missing      => "No French"
  :english_out_of_date => "English is out of date"
  :french_out_of_date  => "French is out of date"
  :both_rewritten      => "Both sides have changed"
}

fn row(shown: PairingView, open: Set<CommentId>, edit unshown: Map<CommentId, Comment>) -> Html {
  english = cell(shown.en, :en, open, edit unshown)
  french = cell(shown.fr, :fr, open, edit unshown)
  """
    <tr id="pairing-{Int(shown.id)}">{english}{french}
    <td><p>{Int(shown.id)}: {describe(shown.status)}</p></td></tr>
    """
}

fn cell(
  side: SideView,
  language: Language,
  open: Set<CommentId>,
  edit unshown: Map<CommentId, Comment>,
) -> Html {
  var parts = List<Html>()
  for each in side.paragraphs {
    class = if each.is_out_of_date { "out-of-date" } else { "" }
    parts.push("<p class=\"{class}\">{highlighted(each, open)}</p>")
    for anchor in each.comments {
      if unshown.swap_remove(anchor.id) is some(comment) { parts.push(note(comment)) }
    }
  }

  class = if side.needs_look { "needs-look" } else { "" }
  "<td lang=\"{language.name}\" class=\"{class}\">{parts}</td>"
}

fn highlighted(shown: ParagraphView, open: Set<CommentId>) -> List<Html> {
  all = shown.text.split(' ').list()
  var parts = List<Html>(), done = 0
  for anchor in shown.comments.filter(each => open.has(each.id)).sorted_by(each => each.start) {
    start = max(anchor.start, done)  // Comments may overlap.
    if anchor.end <= start { continue }
    parts.push("{all[done..start].join(" ")} <mark>{all[start..anchor.end].join(" ")}</mark> ")
    done = anchor.end
  }

  parts.push("{all[done..].join(" ")}")
  parts
}

fn note(shown: Comment) -> Html {
  warning: Html = if shown.words_changed {
    " <strong>(The words have changed since this comment)</strong>"
  } else {
    ""
  }

  "<aside><b>{shown.author}</b> on <q>{shown.quote}</q>{warning}: {shown.text}</aside>"
}
