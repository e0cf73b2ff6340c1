// What comments say, and who wrote them. The draft knows which words each is on, and whether those
// have changed.
import json { Json }
import sql { Row }
import server/db { Tx }
import server/http { Created, SignedIn }
import server/row
import server/verbs { Verbs }
import ./access
import ./limits
import ./paragraph { CommentId, ParagraphId }
import ./store
import ./words

pub fn add_routes(edit router: http.Router<Text>) {
  router.change("POST /notices/:notice_id/paragraphs/:id/comments", add)
  router.change("PATCH /notices/:notice_id/comments/:id", set_resolved)
}

// `quote` is how its words began when it was written, which is all that's left if they're removed.
pub data Comment is Json, Row {
  id: CommentId,
  author: Text,
  text: Text,
  quote: Text,
  words_changed: Bool,
  is_resolved: Bool,
  created_at: Moment,
}

const max_quote_bytes = 300

pub fn of_notice(edit tx: Tx, notice_id: Int) -> List<Comment> {
  tx.all<Comment>("""
    select comment.*, author.name as author
    from {access.comments(notice_id)}
    join {access.account_names()} author on author.id = comment.author_id
    order by comment.id
    """)
}

type Remark = Text
  where 1 <= it.char_count() <= 2000, words.is_readable(it), "needs something to read"

data NewComment is Json { version: Int, text: Remark, start: Size = 0, end: Size? = none }
data Added is Json { id: CommentId }

fn add(
  caller: SignedIn<Text>,
  edit tx: Tx,
  notice_id: Int,
  id: ParagraphId,
  new: NewComment,
) -> Created<Added> {
  (comment, quote) = store.change(edit tx, notice_id, draft => {
    draft.comment(id, new.version, new.start, new.end)
  })

  // The change has locked the notice, so this count stays true.
  count = row.required(tx.one<Int>("select count(*) from {access.comments(notice_id)}"))
  limits.check_comments(count + 1)

  tx.execute("""
    insert into {access.comments(notice_id)} (notice_id, id, author_id, text, quote)
    values ({notice_id}, {comment}, {access.account_id(caller)}, {new.text},
      {quote.first_bytes(max_quote_bytes)})
    """)

  Created(Added { id: comment })
}

data Resolution is Json { is_resolved: Bool }

fn set_resolved(_: SignedIn<Text>, edit tx: Tx, notice_id: Int, id: CommentId, sent: Resolution) {
  tx.must_change(
    "update {access.comments(notice_id)} set is_resolved = {sent.is_resolved} where id = {id}"
  )
}
