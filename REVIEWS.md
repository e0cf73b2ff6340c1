# Reviews

## 2027-01-07, at d82a198
**No bug was found.** The gaps below all follow the ticket or NOTES.md, and are for the owner to decide.

### What was tried
All of it ran against the built program and Postgres.
- 19,200 random requests, with every kind of edit. The runs spelled both texts, kept as many words as a
  separate search did, and lined up with sentences. The page agreed with the JSON, and no refusal changed
  anything. Sixty more comparisons had about 500 changed words each.
- Twelve callers editing one notice at once, twelve copies of one request under one `Idempotency-Key`, and
  five kills of the server during 800 retried additions. Nothing was lost or doubled, and no reply was a 5xx.
- Strangers, a cookie as a token and the reverse, an admin's sign-in, one from another site, a replaced token,
  and a sign-in just before and after its 12 hours.
- NUL, markup, `NULL`, backslashes, invisible and combining characters, and huge or negative numbers.
- 2,000 comments of 2,000 characters, a join across 2,000 pairings, and full notices of repetitive text
  rewritten all through. The slowest of the requests that were timed took about 0.5 s.

Not tried: upgrading an older database, and a real browser.

### Gaps that could hurt a user, worst first
1. **A restore can move a paragraph break, and nothing then shows it.** One pairing is confirmed with the
   heading "Fees" and "A permit costs $40. It lasts a year." The editor deletes the first sentence, and
   restores. The paragraphs are now "Fees A permit costs $40." and "It lasts a year.", and the page tells the
   reviser "No words have changed since confirmation". It can happen in mid-sentence too. "Road closure" and
   "The bridge is shut." were rewritten to "Ferry notice" and "A bridge is shut.", restored and confirmed. They
   were published as "Road closure The" and "bridge is shut." Should a restore bring the breaks back too?
2. **A restore can delete words that were written in another pairing.** "Old one." is confirmed. The next
   pairing has "Brand new never confirmed." and its French. A reviser merges the two, and the English editor
   restores. The new English is gone for good, though before the merge its restore would have been refused as
   `nothing_confirmed`. A join does the same. Should such a restore be refused?
3. **A comment can jump to the same word in another sentence, with no flag.** One is on the "30" of "Apply
   within 30 days. Pay at the desk." After a rewrite to "Apply within 45 days. Pay 30 dollars at the desk.", it's
   on the "30" of "30 dollars", and `words_changed` is false. The `changes` show that its own "30" became "45".
4. **A restore brings a comment's words back, but not the comment.** One is on "The road is closed." in "The
   road is closed. The ferry runs." That sentence is deleted and restored, and the comment is then on just "The
   ferry runs." If two paragraphs are swapped and restored, they become one, and the other's comments are under
   "Comments on removed text", though their words never left the page. Both are flagged.
5. **A restore can be refused though every old paragraph fitted, and is still there.** Two confirmed
   paragraphs of 15,000 bytes are rewritten to "To come." and "To follow." The restore gets 422 `too_large`, and
   the editor has to copy the words from `confirmed_text`.
6. **A restore can leave a passage in the notice twice.** "B two." moves alone to another pairing, and its old
   pairing is restored. Both now have it, and the old one shows no changes. Both still wait for a reviser.
7. **A division can give removed words to the wrong half.** "A one." and "Warning first. B two." are confirmed
   in two pairings, and "Warning first." is deleted. After a merge and a division at the same place, it's struck
   through in the first pairing. The second, whose French still has the warning, shows no changes, though it
   still waits for a reviser.
