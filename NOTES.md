# Notes

## Open questions
The spec is a short brief. These are the choices that its owner is likeliest to want otherwise.

- **Does a paragraph that was removed and typed again, word for word and in its place, count as the confirmed
  one?** Here it does if the rest of the side is right too, so a restore leaves the side and its comments alone.
  If anything else has to be restored, it goes like any added paragraph, and the confirmed one comes back as new.
- **Should later splits and joins in a paragraph stay, if a restore undoes the join that made it?** Here its
  second part counts as removed and typed into the first, so that part comes back whole, as it was confirmed.

## Rules that must always hold
1. Every paragraph belongs to exactly one pairing, and pairings run in the same order in both
   languages.
2. Splitting or joining never changes a word, and never makes a translation stale.
3. When words change, their counterparts are out of date until a reviser confirms them. If both
   sides were rewritten, neither is assumed correct.
4. Nothing is published while a pairing is out of date or lacks a language.
5. Nobody confirms, publishes or overwrites words that they haven't seen.
6. A comment stays with its text, and is never lost.
7. An editor changes only their own language's words, and only a reviser confirms or publishes.
8. Nobody reads a draft without a token that's valid now, and a browser's sign-in alone never changes a
   notice or an account.
9. A comment that a rewrite puts on other words always says so.
10. No change is hidden or invented: where a side has runs of changes, the kept and removed ones spell
    exactly its confirmed words, and the kept and added ones exactly its present words.
11. A word becomes a confirmed word only by a reviser's confirmation, and a confirmed pairing shows no
    changes.
12. After a restore, the side has exactly its confirmed words, and the other language's words are as they were.
13. Lining changes up with sentences never keeps fewer words.
14. If a side's paragraphs have only been rewritten, added, removed or reordered since its confirmation, a
    restore that's accepted gives back exactly the paragraphs that were confirmed.
15. Unless paragraphs were reordered, words deleted from a paragraph that remains stay with it through merges
    and divisions.
16. A restore never leaves a blank paragraph. Only an older draft's may stay, if it's confirmed and unchanged.

## Other rules
Words and marks:
- Runs of ASCII white space become one space, and accents are composed (NFC), so neither is a change.
  A no-break space is part of its word. Case and punctuation count. Control characters are refused.
- A paragraph needs something to read, and so does each half of a split. No-break and zero-width spaces
  aren't enough. Blank paragraphs in older drafts are left as they are.
- So do a notice's name, an account's name and a comment, or they get 400. They're kept as they were sent,
  and control characters are allowed in them, but aren't anything to read. Older blank ones stay.
- Adding or removing a paragraph, or reordering a pairing's paragraphs, changes that side's words. So a
  first translation is `both_rewritten` until it's confirmed.
- A paragraph that's added to a side that needs a look, or moves there without its counterparts, is
  out of date. A paragraph that's out of date stays so wherever it moves.
- Only a reviser clears a stale translation. Updating it doesn't, and nor does putting the old words
  back.
- A paragraph that's joined from a stale one and a current one is stale. In a merged pairing, every
  other paragraph keeps its own mark, and a side needs a look if it did in either.
- Removing a paragraph leaves its counterparts. A pairing goes when its last paragraph does, with no
  confirmation.
- Both halves of a divided pairing need both languages, and keep the marks that it had.

Places, when no `pairing` is named:
- A paragraph that's put between two pairings, or last, gets a pairing of its own. One that's put
  between two paragraphs of a pairing goes into it.
- A paragraph that's alone on its side of a pairing takes its translation along when it moves, and
  between pairings nothing goes out of date. One that moves away from others in its pairing goes alone.
- A move to the start or the end of its own pairing stays in it.
- A paragraph that's alone on its side, and moves into the middle of another pairing, brings its
  counterparts to the end of that pairing. If the editor names a `pairing`, they stay behind.

Changes since a confirmation:
- A new pairing has no confirmed paragraphs. Adding, rewriting, removing and reordering leave them
  alone, so changes build up. A paragraph that moves alone is removed from one pairing and added to another.
- A pairing's confirmed paragraphs move with it, and go when it does. When pairings become one, theirs run on
  in order, and those of a pairing that moved into another come last.
- A run that only removes words, or only adds them, can sometimes sit earlier or later with as many words
  kept. If any such place makes it finish at a sentence's end, it takes the first of those, even if that's
  beside another change. Sentences end where they do for comments, among the confirmed words for a removed
  run, and the present ones for an added run.
- A removed run belongs with the first word that replaced it, or else with the word before it, or else
  at the side's start. The page shows it in that word's paragraph.
- A split shares a paragraph's confirmed words between its halves, comparing that paragraph alone. Kept words
  go with their half, and a removed run with the word that it belongs with. A half that gets none counts as added.
- A join runs the two paragraphs' confirmed words on. If they had been swapped, or another confirmed paragraph
  lay between them, they're remembered apart, and the second counts as removed.
- A paragraph that moves to another pairing is still itself if it comes back, or the two are merged. If both
  had confirmed it, it stands for the one in the pairing that had it, and the other counts as removed.
- The page strikes removed words through and underlines added ones, and has a key if it shows either.
  Removed words are never highlighted, even in the middle of a comment's. A side with no paragraphs left
  still shows them.
- A side with words but no confirmed ones says "New", and isn't underlined. An unconfirmed pairing with
  both languages and no changes says "No words have changed since confirmation", and still needs a reviser.
- In a draft from before there were confirmed words, a side's start as its present ones, or as none if the
  other side needs a look. README.md says how an older draft's are shared among its paragraphs.

Restoring a side's confirmed paragraphs:
- If one has nothing to read, as a split can leave, its words join the paragraph before it, or else the next.
  So do those of an older draft's blank paragraph, once it has been rewritten or removed.
- For versions, marks and comments, a restore is a rewrite of each paragraph that changes, a removal of each that
  goes, or an addition. So the pairing still waits for a reviser.
- Other pairings are left alone, so the words of a paragraph that moved to one are then in both.
- A side that already has its confirmed paragraphs is left alone, and no version or revision rises. Any other
  gets 409 `nothing_confirmed` if it has no confirmed word that can be read, once the version has been checked.
- The size limits apply, and a refusal changes nothing.

Comments:
- A split within a comment's words puts it on both halves. If they're joined, it covers all the words
  from its first to its last.
- After a rewrite, a comment is on its words if they're still there, or else on those that replaced
  them. If they were just deleted, it's on the whole paragraph.
- A comment follows a sentence that moves within its paragraph, and one on several covers them all.
  If its words were both moved and changed, or are repeated in the sentences that changed, it may be
  put on the wrong words, or on the whole paragraph.
- A comment's `words_changed` is false at first. It becomes true when a rewrite leaves it on words that
  aren't exactly those that it was on in that paragraph just before, or when a paragraph that it's on is
  removed. No other edit sets it, and it stays true even if the old words come back.
- Words are compared by their text, so a comment that lands on the same words elsewhere isn't flagged.
- On the page, a flagged comment says "The words have changed since this comment", beside its quote.
- A comment from before there was a `words_changed` starts as false, unless it's on no paragraph.
- A comment can be resolved and reopened, but never reworded or deleted.
- If its paragraphs are removed, it stays on the notice, with the first 300 bytes that it quoted.

Browsers and accounts:
- An editor's or a reviser's token signs a browser in. Any other, an admin's included, gets the form
  again with one and the same message, and leaves the browser signed in or out as it was.
- A browser's sign-in opens the list of notices and the side-by-side pages, and nothing else. It ends on
  signing out, which leaves the account's other browsers alone, and as soon as the token is replaced or
  revoked. A token never appears in an address or a page.
- A sign-in also ends 12 hours after it began, however much it's used, and even if the browser keeps its
  cookie. Those from before there was this limit have ended.
- A browser that isn't signed in is led to the form, whether or not the notice exists. It then lands on
  the page that it asked for, or else at the top of the list, and never on another site. Once it's
  signed in, a notice that doesn't exist gets the API's usual 404.
- Signing out leads to the form, even if the sign-in has already ended. Another site's request gets 403.
- A request with an `Authorization` header is judged by that alone, whatever cookie it has. It's never
  led to the form, its side-by-side page has no sign-out button, and it isn't shown the list at `/`.
- Only admins list accounts. `has_token` is false while a token is revoked, and always true for account 1.

Publication and limits:
- Comments never block publication, even if they're open or their words have changed.
- An empty notice can't be published, and a revision is published once. The draft can still be edited.
- Everyone who's signed in sees every draft. A notice's name and comments are never published.
- A notice has at most 2,000 paragraphs, 1,000,000 bytes of text, 2,000 comments and 10,000 commented
  passages. A paragraph has at most 20,000 bytes, and a comment 2,000 characters. Resolved comments
  count toward the limits.
- Confirmed words don't count toward those limits. A confirmation gets 422 `too_large` if it would raise
  the bytes of all of a notice's `confirmed_text`s together, and leave them over 2,000,000. Nothing else
  is refused for that, though merging two pairings adds the space between their words.
