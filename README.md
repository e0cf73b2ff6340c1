# Paired Bilingual Paragraphs

An HTTP service on Postgres that keeps a notice's English and French paragraphs paired while editors
split, join, move and rewrite them. When one language's words change, their counterparts are out of
date until a reviser confirms them, and publication waits. SPEC.md is the brief, and NOTES.md has the
rules.

## Running it
Build it with `stet build`, and give it an empty database on Postgres 14 or later. It listens on
127.0.0.1:8080, unless you set HOST or PORT.

    export ADMIN_TOKEN=$(openssl rand -hex 16)
    DATABASE_URL='postgres://paired@127.0.0.1/paired?sslmode=disable' tmp/main &

Then, with curl and jq, take a notice from its first paragraph to publication:

    api() { curl -s -H "Authorization: Bearer $1" "127.0.0.1:8080$2" "${@:3}"; echo; }
    hire() { api "$ADMIN_TOKEN" /accounts --json "{\"name\":\"$1\",\"role\":\"$2\"}" | jq -r .token; }
    ann=$(hire Ann english_editor) luc=$(hire Luc french_editor) rae=$(hire Rae reviser)

    api "$ann" /notices --json '{"name":"Road closure"}'
    api "$ann" /notices/1/paragraphs --json '{"text":"The road is closed. Use the ferry."}'
    api "$luc" /notices/1/paragraphs --json '{"text":"Route fermée. Prenez le traversier.","pairing":2}'
    api "$rae" /notices/1 | jq -c .blockers  # [{"type":"pairing","id":2,"status":"both_rewritten"}]
    api "$rae" /notices/1/pairings/2/confirm --json '{"version":2}'
    api "$ann" /notices/1/paragraphs/1/split --json '{"version":1,"at":4}'
    api "$rae" /notices/1 | jq -c .blockers  # [], since no word has changed
    api "$rae" /notices/1/publish --json '{"revision":4}'
    curl -s 127.0.0.1:8080/published/1

To read notices side by side, open http://127.0.0.1:8080/ in a browser, and enter an editor's or a
reviser's token. That signs it in for 12 hours. If browsers reach the server by another name, list that
in HOSTS. Behind a proxy with TLS, set `STET_BEHIND_PROXY=https`, so that the sign-in's cookie is never
sent without it.

When you upgrade from a build that didn't remember confirmed paragraphs, stop its copies first. They can't
save a pairing once the database is upgraded, and they won't start again. Those without `confirmed_text` don't
end sign-ins on time either, and an upgrade from one of them signs every browser out.

An older draft knows its confirmed words, but not their paragraphs. A side with no changes starts with its
present paragraphs. In any other, each paragraph starts with the confirmed words that the page shows in it, and
a side with no paragraphs has them as one. **That's a guess,** so until such a side is confirmed again, a restore
may put its breaks in the wrong places, or be refused as too large, and a division may misplace removed words.
The guess is saved with the notice's next change. Until then, a full notice can take twice as long to open.

## The API
A *pairing* is some English paragraphs and the French ones that match them. Its `status` is
`confirmed`, `english_out_of_date`, `french_out_of_date`, `both_rewritten`, `english_missing` or
`french_missing`, and all but the first block publication. Each of its sides says if it `needs_look`,
and each paragraph if it `is_out_of_date`. A comment's `words_changed` says that a rewrite has put it on
other words, or that a paragraph that it was on has been removed.

Each side also has `confirmed_text`, its words when they were last confirmed, and `changes`, which
compares those with its present words, ignoring paragraph breaks. That's `[]` if they're the same, and
otherwise runs in reading order, such as `{"type":"removed","text":"30"}`, whose types are `kept`,
`removed` and `added`. The side-by-side page strikes removed words through, and underlines added ones.
Each of its rows says "Version N", which is the version that confirms just the words that it shows.

The runs keep as many words as possible, **as long as that leaves at most 500 words removed or added on
that side.** Past that limit they may keep fewer, and still spell both texts exactly. A full notice that
has changed all through opens or is restored in about 2 s, and may take 290 MB to do so.

A run that only removes words, or only adds them, can sometimes sit earlier or later with as many words
kept. It takes the first such place where it finishes at a sentence's end, if there is one. A sentence ends
at `.`, `?`, `!` or `…`, after any closing quotes or brackets. That rule doesn't cover:
- **A replacement,** which is a removed run with an added one right after it. If "The road is closed. The
  old ferry runs." becomes "The new ferry runs.", what's struck through is "road is closed. The old".
- **A run that can't reach a sentence's end** with the same words kept. It stays as late as it can be.
- **Paragraph breaks and abbreviations.** A heading with no stop doesn't end a sentence, and "Mr." does.
- **Which words are kept.** If a removed sentence shares words with its neighbors, it may be shown in pieces.

A confirmation remembers each side's paragraphs. A *restore* brings back those of the editor's own side, with
their words, breaks and order, and the pairing still waits for a reviser. One that's still on that side keeps its
id, and its version and comments too if its words are right. One that has gone comes back as a new paragraph, and
any other goes. Splits and joins since the confirmation stay, unless the joined paragraphs had been swapped, or
had another confirmed one between them. If that would pass a size limit, the restore gets 422 `too_large` and
changes nothing. NOTES.md has the details.

**A restore discards added words for good,** even those that a merge or a join brought in from a pairing that
was never confirmed. Copy any that you want to keep first.

A *division* cuts each side's confirmed paragraphs just before the first one that the second half still has. If
it has none, the first half gets them all. **So a whole paragraph that was removed at the cut stays with the
first half.** That's a guess: if its translation is in the second half, that half doesn't show the removal,
though both wait for a reviser. If paragraphs were reordered, one's confirmed words may end up in the other half.

Send the `version` of the paragraph or pairing, or the `revision` of the notice, that you read. If it
has changed since, you get 409 `changed_since_read`. Words are separated by spaces and counted from 0.
A `?` marks an optional field, and `…` stands for `/notices/:id`. *Signed in* means any bearer token.
A browser's sign-in opens only the routes that say *browser*, which lead to the form without it.

| Who | Request | Fields | What it does |
|-|-|-|-|
| Admin | `POST /accounts` | `name`, `role` | Adds an `english_editor`, `french_editor`, `reviser` or `admin`, and gives their token |
| Admin | `GET /accounts` | `after?`, `limit?` | Lists each account's `id`, `name`, `role` and `has_token`, in order of id |
| Admin | `POST`, `DELETE /accounts/:id/token` | | Replaces or revokes a token. Account 1 gets 409, since its token is the setting `ADMIN_TOKEN` |
| Signed in | `GET /notices` | `after?`, `limit?` | Lists notices |
| Signed in | `GET …` | | Both languages by pairing, with the blockers and comments |
| Signed in, or browser | `GET …/side-by-side` | | The same, as a web page |
| Anyone | `GET`, `POST /sign-in` | `token`, as a form | Signs a browser in, and leads it to the page of `?notice=`, or else to `/` |
| Browser | `GET /` | `after?`, `limit?` | Lists notices, newest first, as a web page |
| Browser | `POST /sign-out` | | Ends its sign-in |
| Editor | `POST /notices` | `name` | Starts a notice |
| Editor | `POST …/paragraphs` | `text`, `before?`, `pairing?` | Adds a paragraph in the editor's language |
| Editor | `PUT …/paragraphs/:id` | `version`, `text` | Rewrites it |
| Editor | `DELETE …/paragraphs/:id?version=` | | Removes it |
| Editor | `POST …/paragraphs/:id/split` | `version`, `at` | Splits it after `at` words |
| Editor | `POST …/paragraphs/:id/join` | `version`, `next`, `next_version` | Joins it to the next, and merges their pairings |
| Editor | `POST …/paragraphs/:id/move` | `version`, `before?`, `pairing?` | Moves it (see NOTES.md) |
| Editor | `POST …/pairings/:id/move` | `before?` | Moves a pairing before another, or last |
| Editor | `POST …/pairings/:id/restore` | `version` | Puts back the confirmed paragraphs of the editor's side. If it has none, that's 409 `nothing_confirmed` |
| Reviser | `POST …/pairings/:id/confirm` | `version` | Confirms that its sides match |
| Reviser | `POST …/pairings/:id/merge` | `next` | Merges it with the next |
| Reviser | `POST …/pairings/:id/divide` | `version`, `en`, `fr` | Divides it after that many paragraphs in each language |
| Signed in | `POST …/paragraphs/:id/comments` | `version`, `text`, `start?`, `end?` | Comments on the words from `start` to just before `end` |
| Signed in | `PATCH …/comments/:id` | `is_resolved` | Resolves or reopens a comment |
| Reviser | `POST …/publish` | `revision` | Publishes an edition |
| Anyone | `GET /published/:id` | `revision?` | The latest edition, or an earlier one |

A paragraph goes `before` another in its language, or else last. With `pairing`, that's within the
pairing, which is how to add a translation. An error is `{"error": "…"}`, and has a `code` if it's
one of those in src/refusal.stet. A change to a notice can be retried safely under an
`Idempotency-Key` header.

## What's proved, and what's tested
### Proved
These hold of the editing code, for every draft. The numbers are those of the rules in NOTES.md. A
paragraph's *counterparts* are the other language's paragraphs in its pairing. Its *mark* says whether
it's out of date, or *stale*.

- **Every paragraph is there once (1).** No edit repeats a paragraph or a pairing, or moves a
  paragraph into the other language. Adding, rewriting or removing one leaves every other paragraph
  in order, with its words, version and comments. A move keeps all of the paragraphs in both
  languages. An added or moved paragraph, or a moved pairing, lands at the place that was asked for,
  and the rest of the editor's language stays in order.
- **Splits and joins change no word, and make nothing stale (2).** Both halves of a split keep the
  paragraph's mark, and neither is blank. A joined paragraph is stale just if one of its two was. No
  other paragraph changes. Where a join or a merge makes pairings one, a side needs a look just if it
  did in one of them, and all other pairings are untouched. Merging and dividing change no paragraph,
  and each half of a divided pairing needs a look where the whole did.
- **Changed words wait for a reviser (3).** Rewriting a paragraph with other words marks all of its
  counterparts, doesn't clear its own side, and touches no other pairing. After adding, rewriting,
  removing, moving or restoring, any pairing that's confirmed was already there, exactly as it is. A
  confirmation changes only the pairing that it names. A whole pairing can be moved, or emptied and so
  removed, with no confirmation.
- **Nothing stale is published (4).** An edition can be made exactly when the revision is the one
  that was read, there are pairings, and all are confirmed. No paragraph is then out of date, and no
  pairing lacks a language. Its text is the draft's paragraphs, in order. Every unconfirmed pairing is
  among the blockers.
- **Nobody acts on words that they haven't seen (5).** A paragraph's version rises whenever its words
  change. A pairing's rises whenever its paragraphs, their words or their marks do, as in a split, a
  join or a confirmation that clears a mark. The revision rises with any of those, or a change of
  order. None of the three ever falls. A paragraph is rewritten, removed, split, joined, moved or
  commented on, and a pairing is confirmed, divided or restored, only at the version that was read.
  Moving a whole pairing, or merging two, asks for no version.
- **Comments stay with their text (6).** Through a split or a join, each word keeps its comments. A
  rewritten paragraph keeps all of its comments, and so does one that stays in a restore. A move, a merge,
  a division or a confirmation changes none, and a new comment is on just the words that were asked for.
  Which words a comment is on after a rewrite or a restore is only tested.
- **A comment that a rewrite puts on other words is flagged (6).** A rewrite flags just those comments.
  Words are compared as text, so one that lands on the same words elsewhere in the paragraph isn't flagged.
  A removal flags just the paragraph's comments. A restore flags just those that it puts on other words,
  or whose paragraph goes. No other edit flags one, even a join that stretches it over more words, and no
  edit clears a flag.
- **An editor changes only one language's words (7).** An edit that's made for one language is
  refused for a paragraph in the other, and leaves the words of the other's paragraphs as they were.
  A move may take those paragraphs along, and so change their order.
- **No change is hidden or invented (9).** Comparing two lists of words gives no runs just if they're
  the same. Otherwise the kept and removed runs are exactly the confirmed words, and the kept and added
  ones exactly the present words. No run is empty, neighbors differ in type, and a removed run never
  directly follows an added one. A side's `changes` are empty just if its words are the confirmed ones.
- **Only a confirmation confirms words (10).** It sets both sides' confirmed paragraphs to their present ones.
  No other edit adds a confirmed word. Read through the whole notice, only a removal or a move drops or
  reorders any. If a side's paragraphs aren't its confirmed ones, the other side needs a look, so a confirmed
  pairing's `changes` are empty.
- **A restore gives a side exactly its confirmed words (11).** The other language's paragraphs keep their
  words, and no other pairing changes. The paragraphs that stay keep their marks, and the side needs a look if it
  did. Unless the side already had its confirmed paragraphs, and so is left exactly as it is, the counterparts are
  marked. A refused restore changes nothing.
- **A restore gives back the paragraphs that the side remembers (11),** with their words, breaks and order, unless
  one of them is blank. One that's still there keeps its id, and is untouched if its words are right. One that has
  gone gets a new id. Rewriting, adding, removing or reordering a pairing's paragraphs doesn't change what it
  remembers. Keeping an id needs a side never to remember one id twice, which is only tested.
- **A restore leaves no blank paragraph (11),** on a side that had none.
- **A division cuts the confirmed paragraphs just before the first that the second half has,** and loses none. If
  the side is unchanged, so are both halves. That deleted words therefore stay with their paragraph (12) is only
  tested.
- **Lining changes up with sentences never keeps fewer words (9).** Where a run lands is only tested.
- **Valid edits are accepted, apart from the size limits.** That's proved of adding, rewriting, removing,
  splitting, joining, moving and confirming. A restore at the right version is refused only as too large,
  or if the side has no confirmed words, or only blank ones. Which restores are too large is only tested.

The claims about ids, versions and confirmed words are on the draft's and the pairing's types, and the
one about the revision is on the function that every change goes through, so they cover edits that are
added later. It's also proved that no route starts a rewrite with more text than a paragraph may hold,
even as part of a restore.

### Where the proofs stop
- They don't see SQL, HTTP or sign-in. So it's only tested that a route passes on the caller's language
  and the version that was sent, and that a draft is loaded as it was saved. So is showing the runs, the
  versions and the comments' flags in the JSON and on the page.
- It's only tested that an edit which makes a notice too large is refused, and isn't saved.
- They say what an edit does if it finishes. They don't rule out its crashing or running out of time.
- Those about ids and the revision need a draft's ids to be unique, and none above the notice's counter.
  It's proved that an empty draft is like that, and that every edit keeps it so.

### Checked in other ways
- A draft is one list of pairings that hold the paragraphs, so a paragraph can't be outside a pairing,
  and both languages have one order. The database's keys check that too.
- At run time, the database refuses to change or delete an edition, and to reword or delete a comment.
  Loading refuses a pairing whose marks disagree.
- The limits in package.stet let only the revisers' modules confirm, merge, divide or publish.
- The server library refuses a browser's cookie on every route that doesn't ask for it, and refuses to
  redirect to another site.

### Only tested
- Which pairing an added or moved paragraph goes into, where its counterparts land, just which marks
  an addition, a removal or a move sets, and that an emptied pairing goes. src/marks.tests works out
  every mark after each generated edit, and src/draft_model.tests compares the same edits with a plain
  model.
- Which words a comment is on after a rewrite or a restore, and that they're inside the paragraph.
  src/spans.tests works that out exactly for sentences that are moved, added or deleted.
- Which confirmed paragraphs a split, a join, a merge or a move leaves, and that a removal or a move drops only
  those of a pairing that goes. src/confirmed.tests works them out after each generated edit, and checks that
  deleted words stay in their paragraph's pairing (12). src/side_by_side.tests checks where the page shows them.
- That the runs keep as many words as possible, and line up with sentences. src/changes.tests compares both
  with plain searches.
- Rule 11 from a confirmation through to a restore, which src/restoring.tests tries with random edits and repeated
  words.
- Telling that a side already has its confirmed paragraphs, and where a restore puts blank confirmed words.
- The limit on confirmed words, and the confirmed paragraphs that older drafts start with.
- That a new comment isn't flagged, and which older ones the upgrade flags.
- Which text counts as blank, that no edit besides a split or a restore leaves a blank paragraph, and that blank
  names and comments are refused.
- That a valid merge, division or comment is accepted, and that the revision stays when nothing changes.
- Saving and loading. Generated edits go into rows and back in src/store.tests. In src/scenes/ they
  go through the server and Postgres, as far as a published edition.
- Signing a browser in and out (8), that this ends with the token or after 12 hours, and that its cookie
  is refused on the other routes. The tests read the pages' HTML, and don't run a real browser.
- Reading text into words, roles, tokens, the lists, races, retries, the views and the other limits.
  test/largest.py fills a notice to its limits in the built program, and test/most_changed.py gives one
  the most confirmed words and runs that fit. test/most_restored.py restores a side that fills one.
  slow/most_regrouped.py, which the gate leaves out, splits, joins and divides the most confirmed paragraphs.
