# Paired Bilingual Paragraphs

An HTTP service on Postgres that keeps a notice's English and French paragraphs paired while editors
split, join, move and rewrite them. When one language's words change, their counterparts are out of
date until a reviser confirms them, and publication waits. SPEC.md is the brief, and NOTES.md has the
rules and the open questions.

## Running it
Build it with `stet build`, and give it an empty database on Postgres 14 or later. It listens on
127.0.0.1:8080, unless you set HOST or PORT.

    export ADMIN_TOKEN=$(openssl rand -hex 16)
    DATABASE_URL='postgres://paired@127.0.0.1/paired?sslmode=disable' tmp/main &

Then, with curl and jq, take a notice from its first paragraph to publication:

    api() { curl -s -H "Authorization: Bearer $1" "127.0.0.1:8080$2" "${@:3}"; echo; }
    hire() { api "$ADMIN_TOKEN" /accounts --json "{\"name\":\"$1\",\"role\":\"$2\"}" | jq -r .token; }
    ann=$(hire Ann english_editor) luc=$(hire Luc french_editor) rae=$(hire Rae reviser)

    api "$ann" /notices --json '{"name":"Road closure"}'
    api "$ann" /notices/1/paragraphs --json '{"text":"The road is closed. Use the ferry."}'
    api "$luc" /notices/1/paragraphs --json '{"text":"Route fermée. Prenez le traversier.","pairing":2}'
    api "$rae" /notices/1 | jq -c .blockers  # [{"type":"pairing","id":2,"status":"both_rewritten"}]
    api "$rae" /notices/1/pairings/2/confirm --json '{"version":2}'
    api "$ann" /notices/1/paragraphs/1/split --json '{"version":1,"at":4}'
    api "$rae" /notices/1 | jq -c .blockers  # [], since no word has changed
    api "$rae" /notices/1/side-by-side > notice.html
    api "$rae" /notices/1/publish --json '{"revision":4}'
    curl -s 127.0.0.1:8080/published/1

## The API
A *pairing* is some English paragraphs and the French ones that match them. Its `status` is
`confirmed`, `english_out_of_date`, `french_out_of_date`, `both_rewritten`, `english_missing` or
`french_missing`, and all but the first block publication. Each of its sides says if it `needs_look`,
and each paragraph if it `is_out_of_date`.

Send the `version` of the paragraph or pairing, or the `revision` of the notice, that you read. If it
has changed since, you get 409 `changed_since_read`. Words are separated by spaces and counted from 0.
A `?` marks an optional field, and `…` stands for `/notices/:id`.

| Who | Request | Fields | What it does |
|-|-|-|-|
| Admin | `POST /accounts` | `name`, `role` | Adds an `english_editor`, `french_editor`, `reviser` or `admin`, and gives their token |
| Admin | `POST`, `DELETE /accounts/:id/token` | | Replaces or revokes a token |
| Signed in | `GET /notices` | `after?`, `limit?` | Lists notices |
| Signed in | `GET …` | | Both languages by pairing, with the blockers and comments |
| Signed in | `GET …/side-by-side` | | The same, as a web page |
| Editor | `POST /notices` | `name` | Starts a notice |
| Editor | `POST …/paragraphs` | `text`, `before?`, `pairing?` | Adds a paragraph in the editor's language |
| Editor | `PUT …/paragraphs/:id` | `version`, `text` | Rewrites it |
| Editor | `DELETE …/paragraphs/:id?version=` | | Removes it |
| Editor | `POST …/paragraphs/:id/split` | `version`, `at` | Splits it after `at` words |
| Editor | `POST …/paragraphs/:id/join` | `version`, `next`, `next_version` | Joins it to the next, and merges their pairings |
| Editor | `POST …/paragraphs/:id/move` | `version`, `before?`, `pairing?` | Moves it (see NOTES.md) |
| Editor | `POST …/pairings/:id/move` | `before?` | Moves a pairing before another, or last |
| Reviser | `POST …/pairings/:id/confirm` | `version` | Confirms that its sides match |
| Reviser | `POST …/pairings/:id/merge` | `next` | Merges it with the next |
| Reviser | `POST …/pairings/:id/divide` | `version`, `en`, `fr` | Divides it after that many paragraphs in each language |
| Signed in | `POST …/paragraphs/:id/comments` | `version`, `text`, `start?`, `end?` | Comments on the words from `start` to just before `end` |
| Signed in | `PATCH …/comments/:id` | `is_resolved` | Resolves or reopens a comment |
| Reviser | `POST …/publish` | `revision` | Publishes an edition |
| Anyone | `GET /published/:id` | `revision?` | The latest edition, or an earlier one |

A paragraph goes `before` another in its language, or else last. With `pairing`, that's within the
pairing, which is how to add a translation. An error is `{"error": "…"}`, and has a `code` if it's
one of those in src/refusal.stet, or `too_large`. A change to a notice can be retried safely under an
`Idempotency-Key` header.

## What's proved, and what's tested
These are proved of the editing code, for every draft and every call that returns:
- A split or a join leaves its language's words as they were, in order, and leaves the other
  language's paragraphs and their marks untouched. A language needs a look afterward only if it did
  before, so neither one blocks or unblocks publication. The same goes for merging and dividing.
- Rewriting a paragraph with other words marks all of its pairing's counterparts, and doesn't clear
  its own side. After adding, rewriting, removing or moving a paragraph, any pairing that's
  confirmed was already there, exactly as it is.
- A paragraph is rewritten, removed, split, joined or moved only for its own language, at the version
  that was read. A pairing is confirmed only at the version that was read, and with both languages.
- An edition can be made exactly when there are pairings and all are confirmed. No paragraph is then
  out of date, and no pairing lacks a language. Every unconfirmed pairing is among the blockers.
- Cutting one paragraph in two, or appending one to another, keeps each word's comments, and replacing
  its words drops none. That they then survive regrouping, moves and saving is only tested.

That each paragraph is in one pairing, and both languages have one order, follows from how a draft is
stored, and the database's keys check it. The database also refuses to change or delete an edition.

The rest is only tested: reading text into words, where a moved paragraph lands, that a valid split,
join or move is accepted, which words a comment is on after a rewrite, an edition's text and the check
of its revision, saving and loading, roles, races, retries, the limits and the views.
src/draft_model.tests compares generated edits with a plain model, src/main.tests runs the server on
Postgres, and test/largest.py fills a notice to its limits in the built program.
