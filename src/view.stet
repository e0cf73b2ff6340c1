// The side-by-side view of a notice.
import json { Json }
import server/db { Tx }
import ./changes { Kind }
import ./comments { Comment }
import ./edition { Blocker }
import ./pairing { Pairing, PairingId, Side, Status }
import ./paragraph { CommentId, Paragraph, ParagraphId }
import ./publishing
import ./store
import ./words

pub data View is Json {
  id: Int,
  name: Text,
  revision: Int,
  published_revision: Int?,
  blockers: List<Blocker>,
  pairings: List<PairingView>,
  comments: List<Comment>,
}

pub data PairingView { id: PairingId, version: Int, status: Status, en: SideView, fr: SideView }

pub data SideView {
  needs_look: Bool,
  paragraphs: List<ParagraphView>,
  confirmed_text: Text,
  changes: List<RunView>,
}

// `at` is the run's place among the present words (see changes.Run), which only the page needs.
pub data RunView { kind: Kind, text: Text, at: Size = 0 }

pub RunView is Json {
  kind as "type"
  skip at
}

pub data ParagraphView {
  id: ParagraphId,
  version: Int,
  text: Text,
  is_out_of_date: Bool,
  comments: List<Anchor>,
}

// The words of a paragraph that a comment is on.
pub data Anchor { id: CommentId, start: Size, end: Size }

pub fn View.read(edit tx: Tx, id: Int) -> View {
  notice = store.read(edit tx, id)
  View {
    id: notice.id,
    name: notice.name,
    revision: notice.revision,
    published_revision: publishing.last_published_revision(edit tx, id),
    blockers: edition.blockers(notice.draft),
    pairings: notice.draft.pairings.map(pairing_view),
    comments: comments.of_notice(edit tx, id),
  }
}

fn pairing_view(shown: Pairing) -> PairingView {
  claim result.status != :confirmed
    or (result.en.changes.is_empty() and result.fr.changes.is_empty())

  PairingView {
    id: shown.id,
    version: shown.version,
    status: shown.status(),
    en: side_view(shown.en),
    fr: side_view(shown.fr),
  }
}

pub fn side_view(side: Side) -> SideView {
  claim result.changes.is_empty() == (side.confirmed_words() == side.words())

  (confirmed, present) = (side.copy_confirmed_words(), side.copy_words())
  SideView {
    needs_look: side.needs_look,
    paragraphs: side.paragraphs.map(paragraph_view),
    confirmed_text: words.spell(confirmed),
    changes: changes.between(confirmed, present)
      .map(run => RunView { kind: run.kind, text: words.spell(run.words), at: run.at }),
  }
}

fn paragraph_view(shown: Paragraph) -> ParagraphView {
  ParagraphView {
    id: shown.id,
    version: shown.version,
    text: words.spell(shown.words),
    is_out_of_date: shown.is_out_of_date,
    comments: shown.comments.map((id, span) => Anchor { id, start: span.start, end: span.end }),
  }
}
