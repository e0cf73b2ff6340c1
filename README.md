# Paired Bilingual Paragraphs

This is an HTTP service for a publisher whose notices come out in both English and French. Editors work in
their own language, and the service keeps track of which paragraphs translate which. When one language's words
change, the translation is out of date until a reviser confirms it, and the notice can't be published until then.

A *pairing* is some English paragraphs and the French ones that match them, and a notice is a list of pairings.
Each language is one *side* of a pairing, and a paragraph's *counterparts* are the paragraphs on the other side.
A reviser *confirms* a pairing to say that its sides match. Publishing makes an *edition*, which anyone may read
and nobody can change.

SPEC.md is the owner's brief. NOTES.md has the rules that must always hold, and the finer points.

## Running it
These commands build the server, and start it on a new development database:

    stet build
    export ADMIN_TOKEN=$(openssl rand -hex 16)
    DATA=$(mktemp -d) kit/bin/with-database tmp/main 2> server.log &
    until curl -so /dev/null 127.0.0.1:8080/healthz; do sleep 1; done

The rest of the example needs bash, curl and jq. The admin adds two editors and a reviser. The editors write a
paragraph and its translation, and the reviser confirms the pairing that they make:

    api() { curl -s -H "Authorization: Bearer $1" "127.0.0.1:8080$2" "${@:3}" | jq -c .; }
    hire() { api "$ADMIN_TOKEN" /accounts --json "{\"name\":\"$1\",\"role\":\"$2\"}" | jq -r .token; }
    ann=$(hire Ann english_editor) luc=$(hire Luc french_editor) rae=$(hire Rae reviser)

    api "$ann" /notices --json '{"name":"Permits"}'
    # {"id":1}
    api "$ann" /notices/1/paragraphs --json '{"text":"Apply within 30 days."}'
    # {"id":1,"version":1,"pairing_id":2}
    api "$luc" /notices/1/paragraphs --json '{"text":"Demandez dans les 30 jours.","pairing":2}'
    # {"id":3,"version":1,"pairing_id":2}
    api "$rae" /notices/1/pairings/2/confirm --json '{"version":2}'

Now Ann rewrites the English. That leaves the French out of date, and Luc can see what has changed:

    api "$ann" /notices/1/paragraphs/1 -X PUT --json '{"version":1,"text":"Apply within 45 days."}'
    # {"id":1,"version":2,"pairing_id":2}
    api "$luc" /notices/1 | jq -c '.blockers[], .pairings[0].en.changes[]'
    # {"type":"pairing","id":2,"status":"french_out_of_date"}
    # {"type":"kept","text":"Apply within"}
    # {"type":"removed","text":"30"}
    # {"type":"added","text":"45"}
    # {"type":"kept","text":"days."}

Luc updates the French. Rae reads the pairing, confirms the version that she read, and publishes the notice:

    api "$luc" /notices/1/paragraphs/3 -X PUT --json '{"version":1,"text":"Demandez dans les 45 jours."}'
    # {"id":3,"version":2,"pairing_id":2}
    api "$rae" /notices/1 | jq -c '.pairings[0] | {status, version}'
    # {"status":"both_rewritten","version":5}
    api "$rae" /notices/1/pairings/2/confirm --json '{"version":5}'
    api "$rae" /notices/1 | jq -c '{blockers, revision}'
    # {"blockers":[],"revision":6}
    api "$rae" /notices/1/publish --json '{"revision":6}' | jq .revision
    # 6
    curl -s 127.0.0.1:8080/published/1 | jq -c '{en, fr}'
    # {"en":["Apply within 45 days."],"fr":["Demandez dans les 45 jours."]}

To read notices side by side, open http://127.0.0.1:8080/ in a browser, and enter an editor's or a reviser's
token. That signs the browser in for 12 hours. When you've finished, `kill $!` stops the server.

For real use, run tmp/main with DATABASE_URL set to an empty database on Postgres 14 or later, such as
`postgres://paired@127.0.0.1/paired?sslmode=disable`. It listens on 127.0.0.1:8080, unless you set HOST or PORT.
If browsers reach it by another name, list that in HOSTS. Behind a proxy with TLS, set `STET_BEHIND_PROXY=https`,
so that the sign-in's cookie is never sent without it.

## The API
Send the `version` of the paragraph or pairing, or the `revision` of the notice, that you read. If it has changed
since, you get 409 `changed_since_read`. Words are separated by spaces and counted from 0.

In this table, a `?` marks an optional field, and `…` stands for `/notices/:id`. *Signed in* means any bearer
token. A browser's sign-in opens only the routes that say *browser*, which lead to the form without it.

| Who | Request | Fields | What it does |
|-|-|-|-|
| Admin | `POST /accounts` | `name`, `role` | Adds an `english_editor`, `french_editor`, `reviser` or `admin`, and gives their token |
| Admin | `GET /accounts` | `after?`, `limit?` | Lists each account's `id`, `name`, `role` and `has_token`, in order of id |
| Admin | `POST`, `DELETE /accounts/:id/token` | | Replaces or revokes a token. Account 1 gets 409, since its token is the setting `ADMIN_TOKEN` |
| Signed in | `GET /notices` | `after?`, `limit?` | Lists notices |
| Signed in | `GET …` | | Both languages by pairing, with the blockers and comments |
| Signed in, or browser | `GET …/side-by-side` | | The same, as a web page |
| Anyone | `GET`, `POST /sign-in` | `token`, as a form | Signs a browser in, and leads it to the page of `?notice=`, or else to `/` |
| Browser | `GET /` | `after?`, `limit?` | Lists notices, newest first, as a web page |
| Browser | `POST /sign-out` | | Ends its sign-in |
| Editor | `POST /notices` | `name` | Starts a notice |
| Editor | `POST …/paragraphs` | `text`, `before?`, `pairing?` | Adds a paragraph in the editor's language |
| Editor | `PUT …/paragraphs/:id` | `version`, `text` | Rewrites it |
| Editor | `DELETE …/paragraphs/:id?version=` | | Removes it |
| Editor | `POST …/paragraphs/:id/split` | `version`, `at` | Splits it after `at` words |
| Editor | `POST …/paragraphs/:id/join` | `version`, `next`, `next_version` | Joins it to the next, and merges their pairings |
| Editor | `POST …/paragraphs/:id/move` | `version`, `before?`, `pairing?` | Moves it (see NOTES.md) |
| Editor | `POST …/pairings/:id/move` | `before?` | Moves a pairing before another, or last |
| Editor | `POST …/pairings/:id/restore` | `version` | Puts back the confirmed paragraphs of the editor's side. If it has none, that's 409 `nothing_confirmed` |
| Reviser | `POST …/pairings/:id/confirm` | `version` | Confirms that its sides match |
| Reviser | `POST …/pairings/:id/merge` | `next` | Merges it with the next |
| Reviser | `POST …/pairings/:id/divide` | `version`, `en`, `fr` | Divides it after that many paragraphs in each language |
| Signed in | `POST …/paragraphs/:id/comments` | `version`, `text`, `start?`, `end?` | Comments on the words from `start` to just before `end` |
| Signed in | `PATCH …/comments/:id` | `is_resolved` | Resolves or reopens a comment |
| Reviser | `POST …/publish` | `revision` | Publishes an edition |
| Anyone | `GET /published/:id` | `revision?` | The latest edition, or an earlier one |

A paragraph goes `before` another in its language, or else last. With `pairing`, that's within the pairing, which
is how to add a translation. An error is `{"error": "…"}`, and has a `code` if it's one of those in
src/refusal.stet. A change to a notice can be retried safely under an `Idempotency-Key` header.

### What a notice shows
A pairing's `status` is `confirmed`, `english_out_of_date`, `french_out_of_date`, `both_rewritten`,
`english_missing` or `french_missing`, and all but the first block publication. Each side says if it `needs_look`,
and each paragraph if it `is_out_of_date`. Those two are called *marks*. A comment is *flagged* with
`words_changed` if a rewrite has put it on other words, or a paragraph that it was on has been removed.

Each side also has `confirmed_text`, which is its words when they were last confirmed. Its `changes` compare those
with its present words, ignoring paragraph breaks. They're `[]` if the words are the same, and otherwise *runs* of
`kept`, `removed` and `added` words, in reading order. The side-by-side page strikes removed words through, and
underlines added ones. Each of its rows says "Version N", which confirms just the words that the row shows.

### Restoring and dividing
A confirmation remembers each side's paragraphs. A *restore* brings back those of the editor's own side, with
their words, breaks and order, and the pairing still waits for a reviser. One that's still on that side keeps its
id, and its version and comments too if its words are right. One that has gone comes back as a new paragraph, and
any other goes. Splits and joins since the confirmation stay, unless the joined paragraphs had been swapped, or
had another confirmed one between them.

**A restore discards added words for good,** even those that a merge or a join brought in from a pairing that
was never confirmed. Copy any that you want to keep first.

A *division* cuts each side's confirmed paragraphs just before the first one that the second half still has. If
it has none, the first half gets them all. **So a whole paragraph that was removed at the cut stays with the
first half.** That's a guess: if its translation is in the second half, that half doesn't show the removal,
though both wait for a reviser. If paragraphs were reordered, one's confirmed words may end up in the other half.

## Limits
A notice has at most 2,000 paragraphs, 1,000,000 bytes of text, 2,000 comments and 10,000 commented passages, and
a paragraph has at most 20,000 bytes. An edit that would pass one of those, even a restore, gets 422 `too_large`
and changes nothing. NOTES.md has the limits on names, on a comment's length and on confirmed words. A full notice
that has changed all through opens or is restored in about 2 s, and may take 290 MB to do so.

The runs keep as many words as possible, **as long as that leaves at most 500 words removed or added on that
side.** Past that limit they may keep fewer, and still spell both texts exactly.

A run that only removes words, or only adds them, can sometimes sit earlier or later with as many words
kept. It takes the first such place where it finishes at a sentence's end, if there is one. A sentence ends
at `.`, `?`, `!` or `…`, after any closing quotes or brackets. That rule has these limits:
- It doesn't move a replacement, which is a removed run with an added one right after it. If "The road is closed.
  The old ferry runs." becomes "The new ferry runs.", what's struck through is "road is closed. The old".
- A run that can't reach a sentence's end with the same words kept stays as late as it can be.
- It knows nothing of paragraph breaks or abbreviations. A heading with no stop doesn't end a sentence, and "Mr."
  does.
- It doesn't choose which words are kept. If a removed sentence shares words with its neighbors, it may be shown
  in pieces.

## Upgrading
The server upgrades its database when it starts. When you upgrade from a build that didn't remember confirmed
paragraphs, **stop its copies first.** They can't save a pairing once the database is upgraded, and they won't
start again. Those without `confirmed_text` don't end sign-ins on time either, and an upgrade from one of them
signs every browser out.

An older draft knows its confirmed words, but not their paragraphs. A side with no changes starts with its
present paragraphs. In any other, each paragraph starts with the confirmed words that the page shows in it, and
a side with no paragraphs has them as one. **That's a guess,** so until such a side is confirmed again, a restore
may put its breaks in the wrong places, or be refused as too large, and a division may misplace removed words.
The guess is saved with the notice's next change. Until then, a full notice can take twice as long to open.

## What's proved, and what's only tested
`stet prove` proves what's below of the editing code, for every draft, and `stet test --scripts` runs the tests.
The numbers are those of the rules in NOTES.md.

- **Every paragraph is there once (1).** No edit repeats a paragraph or a pairing, or changes a paragraph's
  language. Adding, rewriting, removing or moving one leaves the rest of its language in order, with their words and
  comments. What's added or moved lands where it was asked to. *It's only tested* which pairing it goes into, where
  its counterparts land, and that an emptied pairing goes.
- **Splits, joins, merges and divisions change no word, and put nothing out of date (2).** The halves of a
  paragraph or a pairing keep its mark, and a split leaves no blank half. What's joined or merged has a mark just if
  one of its parts had. In a merge or a division, each paragraph keeps its own.
- **Changed words wait for a reviser (3).** Giving a paragraph other words marks all of its counterparts, clears
  no mark, and touches no other pairing. After adding, rewriting, removing, moving or restoring, any pairing that's
  confirmed was already there, exactly as it is. A confirmation changes only its own pairing. A whole pairing can be
  moved or emptied without one. *It's only tested* just which marks an addition, a removal or a move sets.
- **Nothing out of date is published (4).** An edition can be made exactly when the revision is the one that was
  read, there are pairings, and all are confirmed. It has the draft's paragraphs, in order, and every unconfirmed
  pairing is listed as a blocker.
- **Nobody acts on words that they haven't seen (5).** A paragraph's version rises when its words change, a pairing's
  when its paragraphs or marks do, and the revision when those or their order do. None ever falls. An edit or a
  comment works only at the version that was read, but adding a paragraph, moving a pairing and merging ask for none.
- **Comments stay with their text (6).** A new one is on the words that were asked for. Each word keeps its comments
  through a split or a join, and each paragraph that remains keeps them through any other edit. A rewrite, a removal
  or a restore flags just those that it puts on other words, compared as text, or whose paragraph goes. Nothing else
  sets a flag, and nothing clears one. *It's only tested* which words a comment is on after a rewrite or a restore,
  and that a new one isn't flagged.
- **An editor changes only one language's words (7),** though a move may take the other's paragraphs along.
- **No change is hidden or invented (9).** A side has no runs just if its words are the confirmed ones. Otherwise
  they spell both texts exactly, and lining them up with sentences never keeps fewer words. *It's only tested* that
  they keep as many as possible, and where they land.
- **Only a confirmation confirms words (10),** and a confirmed pairing shows no changes. Rewriting, adding, removing
  or reordering within a pairing leaves what it remembers alone. Only a removal or a move drops or reorders confirmed
  words, and a division cuts them as described above. *It's only tested* which confirmed paragraphs a split, a join,
  a merge or a move leaves, that only a pairing that goes drops any, and that deleted words stay with their
  paragraph (12).
- **A restore gives a side exactly its confirmed words (11),** and leaves the other language's words and the other
  pairings alone. A side that's already right is untouched, and so is a draft whose restore is refused. Otherwise the
  counterparts are marked, and the side gets the paragraphs that it remembers, with the ids described above, unless
  one is blank. No mark is cleared, and a side with no blank paragraph gets none. *It's only tested* that a side is
  rightly judged to be right already, where blank confirmed words go, that no id is remembered twice, which keeping
  ids depends on, and the whole path from a confirmation to a restore.
- **Valid edits are accepted, apart from the size limits.** A restore at the right version is refused only as too
  large, or for having no confirmed word that can be read. *It's only tested* that a valid merge, division or comment
  is accepted, which restores are too large, and that the revision stays when nothing changes.

### Where the proofs stop
- They don't see SQL, HTTP or sign-in. So saving, loading, upgrading, races, retries, roles, tokens and sign-ins (8)
  are only tested. So is that a route passes on the caller's language and version, and what the JSON and the pages
  show. The tests read the pages' HTML, and don't run a real browser.
- The size limits are only tested, though it's proved that no rewrite starts with more than a paragraph may hold.
  Reading text into words is only tested too, as is which text is blank, and that no edit besides a split or a
  restore leaves a blank paragraph.
- They say what an edit does if it finishes. They don't rule out its crashing or running out of time.
- Those about ids and the revision need a draft's ids to be unique, and none above the notice's counter. It's
  proved that an empty draft is like that, and that every edit keeps it so.

Some rules are enforced in other ways. A draft is one list of pairings that hold the paragraphs, so both languages
have one order. The database checks that too, and refuses to change or delete an edition, or to reword or delete a
comment. Loading refuses a pairing whose marks disagree. The limits in package.stet let only the revisers' modules
confirm, merge, divide or publish. The server library refuses a browser's cookie on a route that doesn't ask for
it, and never redirects to another site.

The tests in src/ compare generated edits with plain models, and those in src/scenes/ run the real server on
Postgres. The scripts in test/ fill notices to their limits in the built program. So does slow/most_regrouped.py,
which has to be run by hand.
