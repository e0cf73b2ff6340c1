# Notes

## Open questions
The spec is a short brief. These are the choices that its owner is likeliest to want otherwise.

- **Does a move in one language reorder the other?** Here it does, when the paragraph is alone on
  its side of a pairing: the whole pairing moves, and nothing goes out of date. A paragraph that
  moves away from others in its pairing goes alone, since nobody can tell which translated words
  are its own.
- **Does an editor who updates a stale translation clear it?** Not here. Both sides have then been
  rewritten, and only a reviser clears them.
- **Do open comments block publication?** Not here. The spec names only stale translations.
- **Should a comment say when its words were lost?** Not here. If a rewrite deletes them, or both moves
  and changes them, it covers the whole paragraph, and only its quote shows what it was about.
- **Should resolved comments count toward the limits?** Here they do, and none can be deleted, not even
  a blank one. So a notice that has had 2,000 can never have another.
- **Should a browser be able to open the side-by-side page?** Here it needs a token in a header, like
  the rest of the API, so it has to be saved to a file or shown by another program.

## Rules that must always hold
1. Every paragraph belongs to exactly one pairing, and pairings run in the same order in both
   languages.
2. Splitting or joining never changes a word, and never makes a translation stale.
3. When words change, their counterparts are out of date until a reviser confirms them. If both
   sides were rewritten, neither is assumed correct.
4. Nothing is published while a pairing is out of date or lacks a language.
5. Nobody confirms, publishes or overwrites words that they haven't seen.
6. A comment stays with its text, and is never lost.
7. An editor changes only their own language's words, and only a reviser confirms or publishes.

## Other rules
Words and marks:
- Runs of ASCII white space become one space, and accents are composed (NFC), so neither is a change.
  A no-break space is part of its word. Case and punctuation count. Control characters are refused.
- A paragraph needs something to read, and so does each half of a split. No-break and zero-width spaces
  aren't enough.
- Adding or removing a paragraph, or reordering a pairing's paragraphs, changes that side's words. So a
  first translation is `both_rewritten` until it's confirmed.
- A paragraph that's added to a side that needs a look, or moves there without its counterparts, is
  out of date. A paragraph that's out of date stays so wherever it moves.
- Putting the old words back doesn't clear a mark.
- A paragraph that's joined from a stale one and a current one is stale. In a merged pairing, every
  other paragraph keeps its own mark, and a side needs a look if it did in either.
- Removing a paragraph leaves its counterparts. A pairing goes when its last paragraph does, with no
  confirmation.
- Both halves of a divided pairing need both languages, and keep the marks that it had.

Places, when no `pairing` is named:
- A paragraph that's put between two pairings, or last, gets a pairing of its own. One that's put
  between two paragraphs of a pairing goes into it.
- A move to the start or the end of its own pairing stays in it.
- A paragraph that's alone on its side, and moves into the middle of another pairing, brings its
  counterparts to the end of that pairing. If the editor names a `pairing`, they stay behind.

Comments:
- A split within a comment's words puts it on both halves. If they're joined, it covers all the words
  from its first to its last.
- After a rewrite, a comment is on its words if they're still there, or else on those that replaced
  them. If they were just deleted, it's on the whole paragraph.
- A comment follows a sentence that moves within its paragraph, and one on several covers them all.
  If its words were both moved and changed, or are repeated in the sentences that changed, it may be
  put on the wrong words, or on the whole paragraph.
- A comment can be resolved and reopened, but never reworded or deleted.
- If its paragraphs are removed, it stays on the notice, with the first 300 bytes that it quoted.

Publication and limits:
- An empty notice can't be published, and a revision is published once. The draft can still be edited.
- Everyone who's signed in sees every draft. A notice's name and comments are never published.
- A notice has at most 2,000 paragraphs, 1,000,000 bytes of text, 2,000 comments and 10,000 commented
  passages. A paragraph has at most 20,000 bytes, and a comment 2,000 characters.
