// Loads a notice's draft from its rows, and saves what a change did to it.
import error
import sql { Row }
import server/db { Tx }
import ./access
import ./confirmed { Confirmed }
import ./draft { Draft }
import ./language { Language }
import ./limits
import ./notice { Notice }
import ./pairing { Pairing, PairingId, Side }
import ./paragraph { CommentId, Paragraph, ParagraphId }
import ./refusal { Refusal }
import ./spans { Span }
import ./words { Words }

// The transaction has to be a snapshot, since this takes several statements.
pub fn read(edit tx: Tx, id: Int) -> Notice {
  row = error.found(tx.find<NoticeRow>(access.notices(), id))
  notice_of(row, load_rows(edit tx, id))
}

// Reads a notice, and keeps it from changing until the transaction ends.
pub fn lock(edit tx: Tx, id: Int) -> Notice {
  row = error.found(tx.find_for_update<NoticeRow>(access.notices(), id))
  notice_of(row, load_rows(edit tx, id))
}

// Every change to a draft goes through here. It locks the notice first, so that changes take turns,
// and each sees all of the last one.
pub fn change<T: Owned>(edit tx: Tx, id: Int, apply: fn(edit Draft) -> T fails Refusal) -> T {
  row = error.found(tx.find_for_update<NoticeRow>(access.notices(), id))
  before = load_rows(edit tx, id)
  var changed = notice_of(row, before)
  outcome = changed.change(apply) catch refusal { fail refusal.error() }

  after = rows_of(id, changed.draft)
  limits.check_draft(after.paragraphs.map(each => each.text.size), after.anchors.size)
  save_rows(edit tx, id, before, after)
  (revision, last_id) = (changed.revision, changed.draft.last_id)
  tx.save(access.notices(), row, NoticeRow { ..copy row, revision, last_id })
  outcome
}

// ## Rows

data NoticeRow is Row { id: Int, name: Text, revision: Int, last_id: Int }

data PairingRow is Row {
  notice_id: Int,
  id: PairingId,
  position: Int,
  version: Int,
  english_needs_look: Bool,
  french_needs_look: Bool,
  // A side's confirmed words, and the id and number of words of each paragraph that they make up.
  // They're empty unless the other side needs a look (see Pairing.from_saved).
  english_confirmed: Text,
  english_confirmed_ids: List<ParagraphId?>,
  english_confirmed_sizes: List<Size>,
  french_confirmed: Text,
  french_confirmed_ids: List<ParagraphId?>,
  french_confirmed_sizes: List<Size>,
}

data ParagraphRow is Row {
  notice_id: Int,
  id: ParagraphId,
  pairing_id: PairingId,
  language: Language,
  position: Int,
  text: Text,
  version: Int,
  is_out_of_date: Bool,
}

data AnchorRow is Row {
  notice_id: Int,
  paragraph_id: ParagraphId,
  comment_id: CommentId,
  start_word: Size,
  end_word: Size,
}

data Rows {
  pairings: List<PairingRow> = [],
  paragraphs: List<ParagraphRow> = [],
  anchors: List<AnchorRow> = [],
  flagged: List<CommentId> = [],
}

fn load_rows(edit tx: Tx, id: Int) -> Rows {
  Rows {
    pairings: tx.all<PairingRow>("select * from {access.pairings(id)} order by position"),
    paragraphs: tx.all<ParagraphRow>("select * from {access.paragraphs(id)} order by position"),
    anchors: tx.all<AnchorRow>("select * from {access.anchors(id)} order by comment_id"),
    flagged: tx.all<CommentId>("select id from {access.comments(id)} where words_changed"),
  }
}

fn save_rows(edit tx: Tx, id: Int, before: Rows, after: Rows) {
  _ = tx.insert_all(access.pairings(id), not_among(before.pairings, after.pairings), """
    (notice_id, id) do update set position = excluded.position, version = excluded.version,
      english_needs_look = excluded.english_needs_look,
      french_needs_look = excluded.french_needs_look,
      english_confirmed = excluded.english_confirmed, french_confirmed = excluded.french_confirmed,
      english_confirmed_ids = excluded.english_confirmed_ids,
      english_confirmed_sizes = excluded.english_confirmed_sizes,
      french_confirmed_ids = excluded.french_confirmed_ids,
      french_confirmed_sizes = excluded.french_confirmed_sizes
    """)

  _ = tx.insert_all(access.paragraphs(id), not_among(before.paragraphs, after.paragraphs), """
    (notice_id, id) do update set pairing_id = excluded.pairing_id, position = excluded.position,
      text = excluded.text, version = excluded.version, is_out_of_date = excluded.is_out_of_date
    """)

  save_anchors(edit tx, id, before.anchors, after.anchors)

  newly_flagged = not_among(before.flagged, after.flagged)
  tx.execute(
    "update {access.comments(id)} set words_changed = true where id = any({newly_flagged})"
  )

  // These come last, once no paragraph that's kept still refers to a pairing that has gone.
  gone_paragraphs =
    not_among(after.paragraphs.map(row => row.id), before.paragraphs.map(row => row.id))
  tx.execute("delete from {access.paragraphs(id)} where id = any({gone_paragraphs})")
  gone_pairings = not_among(after.pairings.map(row => row.id), before.pairings.map(row => row.id))
  tx.execute("delete from {access.pairings(id)} where id = any({gone_pairings})")
}

fn save_anchors(edit tx: Tx, id: Int, before: [AnchorRow], after: [AnchorRow]) {
  gone = not_among(after, before)
  (paragraph_ids, comment_ids) =
    (gone.map(row => row.paragraph_id), gone.map(row => row.comment_id))
  tx.execute("""
    delete from {access.anchors(id)} where (paragraph_id, comment_id) in
      (select * from unnest({paragraph_ids}::bigint[], {comment_ids}::bigint[]))
    """)

  _ = tx.insert_all(access.anchors(id), not_among(before, after))
}

fn not_among<R: Key + Copy + Owned>(known: [R], rows: [R]) -> List<R> {
  skipped = Set.of(known)
  rows.filter(row => not skipped.has(row))
}

// ## Between rows and drafts

fn notice_of(notice: NoticeRow, rows: Rows) -> Notice {
  var anchors = Map<ParagraphId, Map<CommentId, Span>>()
  for row in rows.anchors {
    anchors.get_or_insert(row.paragraph_id, Map())[row.comment_id] = Span {
      start: row.start_word,
      end: row.end_word,
    }
  }

  var sides = Map<(PairingId, Language), List<Paragraph>>()
  for row in rows.paragraphs {
    sides.get_or_insert((row.pairing_id, row.language), []).push(Paragraph {
      id: row.id,
      words: Words(words.of_spelling(row.text)),
      version: row.version,
      is_out_of_date: row.is_out_of_date,
      comments: anchors.swap_remove(row.id) else Map(),
    })
  }

  var pairings = List<Pairing>()
  for row in rows.pairings {
    english = sides.swap_remove((row.id, :en)) else []
    en = Side {
      confirmed: confirmed_of(
        english, row.english_confirmed, row.english_confirmed_ids, row.english_confirmed_sizes,
      ),
      paragraphs: english,
      needs_look: row.english_needs_look,
    }

    french = sides.swap_remove((row.id, :fr)) else []
    fr = Side {
      confirmed: confirmed_of(
        french, row.french_confirmed, row.french_confirmed_ids, row.french_confirmed_sizes,
      ),
      paragraphs: french,
      needs_look: row.french_needs_look,
    }

    pairings.push(
      Pairing.from_saved(row.id, row.version, en, fr)
        else panic("a stored pairing's marks disagree")
    )
  }

  loaded = Draft.from_saved(pairings, notice.last_id, Set.of(rows.flagged))
  Notice.from_saved(notice.id, notice.name, notice.revision, loaded)
}

fn confirmed_of(
  paragraphs: [Paragraph],
  text: Str,
  ids: [ParagraphId?],
  sizes: [Size],
) -> List<Confirmed> {
  var left = words.of_spelling(text)
  if sizes.is_empty() {
    return confirmed.shared_among(paragraphs, Words.of(left) else return [])
  }

  var list = List<Confirmed>()
  for at, size in reverse sizes {
    list.push(Confirmed { id: ids[at], words: Words(left.split_off(left.size - size)) })
  }

  list.reverse()
  list
}

fn rows_of(notice_id: Int, saved: Draft) -> Rows {
  var rows = Rows { flagged: saved.flagged.keys() }
  for at, pairing in saved.pairings {
    en: [Confirmed] = if pairing.fr.needs_look { pairing.en.confirmed } else { [] }
    fr: [Confirmed] = if pairing.en.needs_look { pairing.fr.confirmed } else { [] }
    rows.pairings.push(PairingRow {
      notice_id,
      id: pairing.id,
      position: at,
      version: pairing.version,
      english_needs_look: pairing.en.needs_look,
      french_needs_look: pairing.fr.needs_look,
      english_confirmed: confirmed.spell(en),
      english_confirmed_ids: en.map(each => each.id),
      english_confirmed_sizes: en.map(each => each.words.size),
      french_confirmed: confirmed.spell(fr),
      french_confirmed_ids: fr.map(each => each.id),
      french_confirmed_sizes: fr.map(each => each.words.size),
    })

    for language in Language.all {
      for position, paragraph in pairing.side(language).paragraphs {
        rows.paragraphs.push(ParagraphRow {
          notice_id,
          id: paragraph.id,
          pairing_id: pairing.id,
          language,
          position,
          text: words.spell(paragraph.words),
          version: paragraph.version,
          is_out_of_date: paragraph.is_out_of_date,
        })

        rows.anchors.append(anchors_of(notice_id, paragraph))
      }
    }
  }

  rows
}

fn anchors_of(notice_id: Int, saved: Paragraph) -> List<AnchorRow> {
  saved.comments.map((comment_id, span) => AnchorRow {
    notice_id,
    paragraph_id: saved.id,
    comment_id,
    start_word: span.start,
    end_word: span.end,
  })
}
