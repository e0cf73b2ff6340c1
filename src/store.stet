// Loads a notice's draft from its rows, and saves what a change did to it.
import error
import sql { Row }
import server/db { Tx }
import ./access
import ./confirmed { Confirmed }
import ./draft { Draft }
import ./language { Language }
import ./limits
import ./notice { Notice }
import ./pairing { Pairing, PairingId, Side }
import ./paragraph { CommentId, Paragraph, ParagraphId }
import ./refusal { Refusal }
import ./spans { Span }
import ./words { Words }

// The transaction has to be a snapshot, since this takes several statements.
pub fn read(edit tx: Tx, id: Int) -> Notice {
  row = error.found(tx.find<NoticeRow>(access.notices(), id))
  notice_of(row, load_rows(edit tx, id))
}

// Reads a notice, and keeps it from changing until the transaction ends.
pub fn lock(edit tx: Tx, id: Int) -> Notice {
  (row, rows) = lock_rows(edit tx, id)
  notice_of(row, rows)
}

// Every change to a draft goes through here. It locks the notice first, so that changes take turns,
// and each sees all of the last one.
pub fn change<T: Owned>(edit tx: Tx, id: Int, apply: fn(edit Draft) -> T fails Refusal) -> T {
  (row, before) = lock_rows(edit tx, id)
  var changed = notice_of(row, before)
  outcome = changed.change(apply) catch refusal { fail refusal.error() }

  after = rows_of(id, changed.draft)
  limits.check_draft(after.paragraphs.map(each => each.text.size), after.anchors.size)
  save_rows(edit tx, id, before, after)
  (revision, last_id) = (changed.revision, changed.draft.last_id)
  tx.save(access.notices(), row, NoticeRow { ..copy row, revision, last_id })
  outcome
}

// ## Rows

data NoticeRow is Row { id: Int, name: Text, revision: Int, last_id: Int }

// Each language has the four columns of a SavedSide.
data PairingRow is Row {
  notice_id: Int,
  id: PairingId,
  position: Int,
  version: Int,
  english_needs_look: Bool,
  french_needs_look: Bool,
  english_confirmed: Text,
  english_confirmed_ids: List<ParagraphId?>,
  english_confirmed_sizes: List<Size>,
  french_confirmed: Text,
  french_confirmed_ids: List<ParagraphId?>,
  french_confirmed_sizes: List<Size>,
}

data ParagraphRow is Row {
  notice_id: Int,
  id: ParagraphId,
  pairing_id: PairingId,
  language: Language,
  position: Int,
  text: Text,
  version: Int,
  is_out_of_date: Bool,
}

data AnchorRow is Row {
  notice_id: Int,
  paragraph_id: ParagraphId,
  comment_id: CommentId,
  start_word: Size,
  end_word: Size,
}

data Rows {
  pairings: List<PairingRow> = [],
  paragraphs: List<ParagraphRow> = [],
  anchors: List<AnchorRow> = [],
  flagged: List<CommentId> = [],
}

fn lock_rows(edit tx: Tx, id: Int) -> (NoticeRow, Rows) {
  row = error.found(tx.find_for_update<NoticeRow>(access.notices(), id))
  (row, load_rows(edit tx, id))
}

fn load_rows(edit tx: Tx, id: Int) -> Rows {
  Rows {
    pairings: tx.all<PairingRow>("select * from {access.pairings(id)} order by position"),
    paragraphs: tx.all<ParagraphRow>("select * from {access.paragraphs(id)} order by position"),
    anchors: tx.all<AnchorRow>("select * from {access.anchors(id)} order by comment_id"),
    flagged: tx.all<CommentId>("select id from {access.comments(id)} where words_changed"),
  }
}

fn save_rows(edit tx: Tx, id: Int, before: Rows, after: Rows) {
  _ = tx.insert_all(access.pairings(id), not_among(before.pairings, after.pairings), """
    (notice_id, id) do update set position = excluded.position, version = excluded.version,
      english_needs_look = excluded.english_needs_look,
      french_needs_look = excluded.french_needs_look,
      english_confirmed = excluded.english_confirmed, french_confirmed = excluded.french_confirmed,
      english_confirmed_ids = excluded.english_confirmed_ids,
      english_confirmed_sizes = excluded.english_confirmed_sizes,
      french_confirmed_ids = excluded.french_confirmed_ids,
      french_confirmed_sizes = excluded.french_confirmed_sizes
    """)

  _ = tx.insert_all(access.paragraphs(id), not_among(before.paragraphs, after.paragraphs), """
    (notice_id, id) do update set pairing_id = excluded.pairing_id, position = excluded.position,
      text = excluded.text, version = excluded.version, is_out_of_date = excluded.is_out_of_date
    """)

  save_anchors(edit tx, id, before.anchors, after.anchors)

  newly_flagged = not_among(before.flagged, after.flagged)
  tx.execute(
    "update {access.comments(id)} set words_changed = true where id = any({newly_flagged})"
  )

  // These come last, once no paragraph that's kept still refers to a pairing that has gone.
  gone_paragraphs =
    not_among(after.paragraphs.map(row => row.id), before.paragraphs.map(row => row.id))
  tx.execute("delete from {access.paragraphs(id)} where id = any({gone_paragraphs})")
  gone_pairings = not_among(after.pairings.map(row => row.id), before.pairings.map(row => row.id))
  tx.execute("delete from {access.pairings(id)} where id = any({gone_pairings})")
}

fn save_anchors(edit tx: Tx, id: Int, before: [AnchorRow], after: [AnchorRow]) {
  gone = not_among(after, before)
  (paragraph_ids, comment_ids) =
    (gone.map(row => row.paragraph_id), gone.map(row => row.comment_id))
  tx.execute("""
    delete from {access.anchors(id)} where (paragraph_id, comment_id) in
      (select * from unnest({paragraph_ids}::bigint[], {comment_ids}::bigint[]))
    """)

  _ = tx.insert_all(access.anchors(id), not_among(before, after))
}

fn not_among<R: Key + Copy + Owned>(known: [R], rows: [R]) -> List<R> {
  skipped = Set.of(known)
  rows.filter(row => not skipped.has(row))
}

// ## Between rows and drafts

fn notice_of(notice: NoticeRow, rows: Rows) -> Notice {
  var anchors = Map<ParagraphId, Map<CommentId, Span>>()
  for row in rows.anchors {
    anchors.get_or_insert(row.paragraph_id, Map())[row.comment_id] = Span {
      start: row.start_word,
      end: row.end_word,
    }
  }

  var sides = Map<(PairingId, Language), List<Paragraph>>()
  for row in rows.paragraphs {
    sides.get_or_insert((row.pairing_id, row.language), []).push(Paragraph {
      id: row.id,
      words: Words(words.of_spelling(row.text)),
      version: row.version,
      is_out_of_date: row.is_out_of_date,
      comments: anchors.swap_remove(row.id) else Map(),
    })
  }

  var pairings = List<Pairing>()
  for row in rows.pairings {
    en = row.side(:en).with_paragraphs(sides.swap_remove((row.id, :en)) else [])
    fr = row.side(:fr).with_paragraphs(sides.swap_remove((row.id, :fr)) else [])
    pairings.push(
      Pairing.from_saved(row.id, row.version, en, fr)
        else panic("a stored pairing's marks disagree")
    )
  }

  loaded = Draft.from_saved(pairings, notice.last_id, Set.of(rows.flagged))
  Notice.from_saved(notice.id, notice.name, notice.revision, loaded)
}

fn rows_of(notice_id: Int, saved: Draft) -> Rows {
  var rows = Rows { flagged: saved.flagged.keys() }
  for at, pairing in saved.pairings {
    rows.pairings.push(pairing_row(notice_id, at, pairing))
    for language in Language.all {
      for position, paragraph in pairing.side(language).paragraphs {
        rows.paragraphs.push(ParagraphRow {
          notice_id,
          id: paragraph.id,
          pairing_id: pairing.id,
          language,
          position,
          text: words.spell(paragraph.words),
          version: paragraph.version,
          is_out_of_date: paragraph.is_out_of_date,
        })

        rows.anchors.append(anchors_of(notice_id, paragraph))
      }
    }
  }

  rows
}

fn anchors_of(notice_id: Int, saved: Paragraph) -> List<AnchorRow> {
  saved.comments.map((comment_id, span) => AnchorRow {
    notice_id,
    paragraph_id: saved.id,
    comment_id,
    start_word: span.start,
    end_word: span.end,
  })
}

// ## A side's columns

// The confirmed paragraphs are saved as one text, with each one's id and number of words. So "A B"
// and "C" are "A B C" with the sizes 2 and 1. Pairing.confirmed_to_save says when there are any.
data SavedSide {
  needs_look: Bool,
  confirmed_text: Text,
  confirmed_ids: List<ParagraphId?>,
  confirmed_sizes: List<Size>,
}

fn SavedSide.of(pairing: Pairing, language: Language) -> SavedSide {
  saved = pairing.confirmed_to_save(language)
  SavedSide {
    needs_look: pairing.side(language).needs_look,
    confirmed_text: confirmed.spell(saved),
    confirmed_ids: saved.map(each => each.id),
    confirmed_sizes: saved.map(each => each.words.size),
  }
}

fn SavedSide.with_paragraphs(self, take paragraphs: List<Paragraph>) -> Side {
  Side { confirmed: @confirmed_paragraphs(paragraphs), paragraphs, needs_look: @needs_look }
}

fn SavedSide.confirmed_paragraphs(self, present: [Paragraph]) -> List<Confirmed> {
  var left = words.of_spelling(@confirmed_text)
  if left.is_empty() { return [] }

  // An older build saved only the words, and the migration gave its rows no sizes.
  if @confirmed_sizes.is_empty() { return confirmed.shared_among(present, Words(left)) }

  // Taking the last paragraph first moves each word once. From the front, the rest would all move.
  var list = List<Confirmed>()
  for at, size in reverse @confirmed_sizes {
    list.push(Confirmed { id: @confirmed_ids[at], words: Words(left.split_off(left.size - size)) })
  }

  list.reverse()
  list
}

fn PairingRow.side(self, language: Language) -> SavedSide {
  match language {
    :en => SavedSide {
      needs_look: @english_needs_look,
      confirmed_text: @english_confirmed,
      confirmed_ids: @english_confirmed_ids,
      confirmed_sizes: @english_confirmed_sizes,
    }
    :fr => SavedSide {
      needs_look: @french_needs_look,
      confirmed_text: @french_confirmed,
      confirmed_ids: @french_confirmed_ids,
      confirmed_sizes: @french_confirmed_sizes,
    }
  }
}

fn pairing_row(notice_id: Int, position: Int, saved: Pairing) -> PairingRow {
  (en, fr) = (SavedSide.of(saved, :en), SavedSide.of(saved, :fr))
  PairingRow {
    notice_id,
    id: saved.id,
    position,
    version: saved.version,
    english_needs_look: en.needs_look,
    english_confirmed: en.confirmed_text,
    english_confirmed_ids: en.confirmed_ids,
    english_confirmed_sizes: en.confirmed_sizes,
    french_needs_look: fr.needs_look,
    french_confirmed: fr.confirmed_text,
    french_confirmed_ids: fr.confirmed_ids,
    french_confirmed_sizes: fr.confirmed_sizes,
  }
}
