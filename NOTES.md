# Notes
There are no open questions about the spec.

## Rules that must always hold
1. Every paragraph belongs to exactly one pairing, and pairings run in the same order in both
   languages.
2. Splitting or joining never changes a word, and never makes a translation stale.
3. When words change, their counterparts are out of date until a reviser confirms them. If both
   sides were rewritten, neither is assumed correct.
4. Nothing is published while a pairing is out of date or lacks a language.
5. Nobody confirms, publishes or overwrites words that they haven't seen.
6. A comment stays with its text, and is never lost. If a rewrite puts it on other words, it says so.
7. An editor changes only their own language's words, and only a reviser confirms or publishes.
8. Nobody reads a draft without a token that's valid now, and a browser's sign-in alone never changes a
   notice or an account.
9. No change is hidden or invented. Where a side has runs of changes, the kept and removed ones spell
   exactly its confirmed words, and the kept and added ones exactly its present words. Lining them up with
   sentences never keeps fewer words.
10. A word becomes a confirmed word only by a reviser's confirmation, and a confirmed pairing shows no
    changes.
11. After a restore, the side has exactly its confirmed words, and the other language's words are as they were.
    If its paragraphs had only been rewritten, added, removed or reordered since the confirmation, it has exactly
    those that were confirmed. None is blank, except an older draft's that's confirmed and unchanged.
12. Unless paragraphs were reordered, words deleted from a paragraph that remains stay with it through merges
    and divisions.

## Other rules
These are the ones that neither SPEC.md nor README.md gives.

### Text
- In a paragraph, runs of ASCII white space become one space, and accents are composed (NFC), so neither is a
  change. A no-break space is part of its word. Case and punctuation count. Control characters are refused.
- A name or a comment is kept exactly as it was sent, and may have control characters.
- A new or rewritten paragraph, each half of a split, a new name and a new comment all need something to read.
  No-break spaces, zero-width spaces and control characters aren't enough. A blank text gets 400.

### Marks
- Adding or removing a paragraph, or reordering a pairing's paragraphs, changes that side's words. So a
  first translation is `both_rewritten` until it's confirmed.
- A paragraph that's added to a side that needs a look, or moves there without its counterparts, is
  out of date.
- Only a reviser clears a mark. Updating the paragraph doesn't, and nor does moving it, or putting the old words
  back.
- Removing a paragraph leaves its counterparts. A pairing goes when its last paragraph does.
- Both halves of a divided pairing need both languages.

### Where a paragraph goes, when no `pairing` is named
- A paragraph that's put between two pairings, or last, gets a pairing of its own. One that's put
  between two paragraphs of a pairing goes into it.
- A paragraph that's alone on its side of a pairing takes its translation along when it moves. Between pairings,
  nothing goes out of date. In the middle of another pairing, its counterparts go to the end of that one. If the
  editor names a `pairing`, they stay behind.
- A paragraph that moves away from others in its pairing goes alone.
- A move to the start or the end of its own pairing stays in it.

### Confirmed paragraphs
- A new pairing has none. A paragraph that moves alone is removed from one pairing and added to another.
- They move with their pairing, and go when it does. When pairings become one, theirs run on in order, and those
  of a pairing that moved into another come last.
- A removed run belongs with the first word that replaced it, or else with the word before it, or else
  at the side's start. The page shows it in that word's paragraph.
- A run that's lined up with a sentence may land beside another change. A removed run goes by the sentences of
  the confirmed words, and an added run by those of the present ones. Comments go by the same sentence ends.
- A split shares a paragraph's confirmed words between its halves, comparing that paragraph alone. Kept words
  go with their half, and a removed run with the word that it belongs with. A half that gets none counts as added.
- A join runs the two paragraphs' confirmed words on. If they had been swapped, or another confirmed paragraph
  lay between them, they're remembered apart, and the second counts as removed and typed into the first. So a
  restore brings it back whole, as it was confirmed, however its words have been split or joined since.
- A paragraph that moves to another pairing is still itself if it comes back, or the two are merged. If both
  had confirmed it, it stands for the one in the pairing that had it, and the other counts as removed.
- In a draft from before there were confirmed words, a side's start as its present ones, or as none if the
  other side needs a look.

### Restoring
- A side that already has its confirmed paragraphs is left alone, with its comments, and no version or revision
  rises. Any other gets 409 `nothing_confirmed` if it has no confirmed word that can be read, once the version has
  been checked.
- A paragraph that was removed and typed again, word for word and in its place, counts as the confirmed one if
  the rest of the side is right too. If anything else has to be restored, it goes like any added paragraph, and
  the confirmed one comes back as new.
- If a confirmed paragraph has nothing to read, as a split can leave, its words join the paragraph before it, or
  else the next. So do those of an older draft's blank paragraph, once it has been rewritten or removed.
- For versions, marks and comments, a restore is a rewrite of each paragraph that changes, a removal of each that
  goes, or an addition.
- Other pairings are left alone, so the words of a paragraph that moved to one are then in both.

### Comments
- A split within a comment's words puts it on both halves. If they're joined, it covers all the words
  from its first to its last.
- After a rewrite, a comment is on its words if they're still there, or else on those that replaced
  them. If they were just deleted, it's on the whole paragraph.
- A comment follows a sentence that moves within its paragraph, and one on several covers them all.
  If its words were both moved and changed, or are repeated in the sentences that changed, it may be
  put on the wrong words, or on the whole paragraph.
- A comment's `words_changed` starts as false. A rewrite is judged by the words that the comment was on just
  before, in that paragraph. One from before there was this flag starts as true if it's on no paragraph.
- A comment's `quote` is the first 300 bytes of the words that it was written on, with no letter cut in half. If
  its paragraphs are removed, it stays on the notice with that quote.

### The side-by-side page
- It says "Published." if the present revision has been published. Otherwise it says "Ready to publish.", or
  "Publication is blocked:" with the blockers. An empty notice's is "The notice has no paragraphs".
- It has a key if it shows removed or added words. Removed words are never highlighted, even in the middle of a
  comment's. A side with no paragraphs left still shows them.
- A side with words but no confirmed ones says "New", and isn't underlined. An unconfirmed pairing with
  both languages and no changes says "No words have changed since confirmation", and still needs a reviser.
- A flagged comment says "The words have changed since this comment", beside its quote.

### Browsers and accounts
- A token that isn't an editor's or a reviser's, an admin's included, gets the form again with one and the same
  message, and leaves the browser signed in or out as it was. A token never appears in an address or a page.
- A sign-in ends on signing out, which leaves the account's other browsers alone, and as soon as the token is
  replaced or revoked. Its 12 hours run from its start, however much it's used, and even if the browser keeps its
  cookie.
- A browser that isn't signed in is led to the form by a 303, for a GET or a HEAD, whether or not the notice
  exists. Signing out leads there too, even if the sign-in has already ended. Another site's request to sign in
  or out gets 403.
- A request with an `Authorization` header is judged by that alone, whatever cookie it has. It's never
  led to the form, its side-by-side page has no sign-out button, and it isn't shown the list at `/`.
- An account's `has_token` is false while its token is revoked, and always true for account 1.

### Publication and limits
- Comments never block publication.
- A revision is published once, and the draft can still be edited. Asking for the edition of a revision that
  wasn't published gets 404.
- Everyone who's signed in sees every draft. A notice's name and comments are never published.
- A notice's name has at most 200 characters, an account's name 100, and a comment 2,000. Longer ones get 400.
- Resolved comments count toward a notice's limits.
- Confirmed words don't count toward them. A confirmation gets 422 `too_large` if it would raise
  the bytes of all of a notice's `confirmed_text`s together, and leave them over 2,000,000. Nothing else
  is refused for that, though merging two pairings adds the space between their words.
