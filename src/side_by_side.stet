// The view of a notice, as a web page. It leaves out resolved comments.
import markup
import ./changes { Kind }
import ./comments { Comment }
import ./edition { Blocker }
import ./language { Language }
import ./pairing { Status }
import ./paragraph { CommentId }
import ./view { PairingView, ParagraphView, SideView, View }

pub fn render(shown: View) -> Html {
  var unshown = Map.of(shown.comments.filter(each => not each.is_resolved), each => (each.id, each))
  open = Set.of(unshown.keys())
  var rows = List<Html>()
  for each in shown.pairings { rows.push(row(each, open, edit unshown)) }

  // A comment is shown under its first paragraph, so those that are left have none.
  var detached = List<Html>()
  if not unshown.is_empty() { detached.push("<h2>Comments on removed text</h2>") }
  for _, each in unshown { detached.push(note(each)) }

  """
    <h1>{shown.name}</h1>
    <p>Revision {shown.revision}. {state_of(shown)}</p>
    <ul>{shown.blockers.map(blocker_item)}</ul>{key(shown)}
    <table>
    <thead><tr><th>English</th><th lang="fr">Français</th><th>Pairing</th></tr></thead>
    <tbody>{rows}</tbody>
    </table>
    {detached}
    """
}

fn state_of(shown: View) -> Str {
  if shown.published_revision == shown.revision { return "Published." }
  if shown.blockers.is_empty() { "Ready to publish." } else { "Publication is blocked:" }
}

fn blocker_item(blocker: Blocker) -> Html {
  match blocker {
    :empty_notice => "<li>The notice has no paragraphs</li>"
    :pairing(each) => """
      <li><a href="#pairing-{Int(each.id)}">Pairing {Int(each.id)}</a>: {describe(each.status)}</li>
      """
  }
}

fn key(shown: View) -> Html {
  if not shown.pairings.any(each => shows_changes(each.en) or shows_changes(each.fr)) { return "" }
  """
    <p class="label">Key: since the last confirmation, <del>struck-through words</del> were removed,
    and <ins>underlined words</ins> were added.</p>
    """
}

table describe(status: Status) -> Str {
  :confirmed           => "Confirmed"
  :english_missing     => "No English"
  :french_missing      => "No French"
  :english_out_of_date => "English is out of date"
  :french_out_of_date  => "French is out of date"
  :both_rewritten      => "Both sides have changed"
}

fn row(shown: PairingView, open: Set<CommentId>, edit unshown: Map<CommentId, Comment>) -> Html {
  english = cell(shown.en, :en, open, edit unshown)
  french = cell(shown.fr, :fr, open, edit unshown)
  remark: Html = if waits_with_no_changes(shown) {
    "<p class=\"label\">No words have changed since confirmation</p>"
  } else {
    ""
  }

  """
    <tr id="pairing-{Int(shown.id)}">{english}{french}
    <td><p>{Int(shown.id)}: {describe(shown.status)}</p><p>Version {shown.version}</p>{remark}</td></tr>
    """
}

fn waits_with_no_changes(shown: PairingView) -> Bool {
  shown.status is :english_out_of_date | :french_out_of_date | :both_rewritten
    and shown.en.changes.is_empty()
    and shown.fr.changes.is_empty()
}

fn is_new(side: SideView) -> Bool {
  side.confirmed_text.is_empty() and not side.paragraphs.is_empty()
}

fn shows_changes(side: SideView) -> Bool { not side.changes.is_empty() and not is_new(side) }

fn cell(
  side: SideView,
  language: Language,
  open: Set<CommentId>,
  edit unshown: Map<CommentId, Comment>,
) -> Html {
  var parts = List<Html>()
  if is_new(side) { parts.push("<p class=\"label\" lang=\"en\">New</p>") }

  pieces = pieces_of(side)
  if side.paragraphs.is_empty() and shows_changes(side) { parts.push("<p>{marked(pieces)}</p>") }

  var start: Size = 0
  for each in side.paragraphs {
    comments = comments_by_word(each, open)
    end = start + comments.size
    first = pieces.partition_point(piece => piece.at < start)
    own = pieces[first..pieces.partition_point(piece => piece.at < end)]
    class = if each.is_out_of_date { "out-of-date" } else { "" }
    parts.push("<p class=\"{class}\">{highlighted(own, start, comments)}</p>")
    start = end
    for anchor in each.comments {
      if unshown.swap_remove(anchor.id) is some(comment) { parts.push(note(comment)) }
    }
  }

  class = if side.needs_look { "needs-look" } else { "" }
  "<td lang=\"{language.name}\" class=\"{class}\">{parts}</td>"
}

// A present word, or a whole removed run. `at` is the position on its side of that word, or of the
// one that the run belongs with.
data Piece { kind: Kind, text: Str, at: Size }

fn pieces_of(side: SideView) -> List<Piece> {
  var pieces = List<Piece>()
  if not shows_changes(side) {
    for each in side.paragraphs {
      for text in each.text.split(' ') { pieces.push(Piece { kind: :kept, text, at: pieces.size }) }
    }

    return pieces
  }

  for run in side.changes {
    if run.kind == :removed {
      pieces.push(Piece { kind: :removed, text: run.text, at: run.at })
      continue
    }

    for offset, text in run.text.split(' ').list() {
      pieces.push(Piece { kind: run.kind, text, at: run.at + offset })
    }
  }

  pieces
}

// The open comment that each word is highlighted for, if any.
fn comments_by_word(shown: ParagraphView, open: Set<CommentId>) -> List<CommentId?> {
  var comments = List<CommentId?>()
  for anchor in shown.comments.filter(each => open.has(each.id)).sorted_by(each => each.start) {
    comments.grow_to(anchor.start, none)

    // Where comments overlap, the earlier one has the word.
    comments.grow_to(anchor.end, anchor.id)
  }

  comments.grow_to(shown.text.count(" ") + 1, none)
  comments
}

// The pieces of a paragraph whose first word is at `start`. No comment is on a removed word.
fn highlighted(pieces: [Piece], start: Size, comments: [CommentId?]) -> List<Html> {
  var parts = List<Html>()
  for stretch in pieces.chunks_by(piece => comment_on(piece, start, comments)) {
    if not parts.is_empty() { parts.push(" ") }
    is_commented = comment_on(stretch[0], start, comments) is not none
    parts.push(if is_commented { "<mark>{marked(stretch)}</mark>" } else { "{marked(stretch)}" })
  }

  parts
}

fn comment_on(piece: Piece, start: Size, comments: [CommentId?]) -> CommentId? {
  if piece.kind == :removed { none } else { comments[piece.at - start] }
}

fn marked(pieces: [Piece]) -> List<Html> {
  var parts = List<Html>()
  for run in pieces.chunks_by(piece => piece.kind) {
    if not parts.is_empty() { parts.push(" ") }
    text = run.map(piece => piece.text).join(" ")
    parts.push(match run[0].kind {
      :kept => "{text}"
      :removed => "<del>{text}</del>"
      :added => "<ins>{text}</ins>"
    })
  }

  parts
}

fn note(shown: Comment) -> Html {
  warning: Html = if shown.words_changed {
    " <strong>(The words have changed since this comment)</strong>"
  } else {
    ""
  }

  "<aside><b>{shown.author}</b> on <q>{shown.quote}</q>{warning}: {shown.text}</aside>"
}
