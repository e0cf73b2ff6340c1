# Reviews

## 2027-01-07, at d82a198
**No bug was found.** The gaps below all follow the ticket or NOTES.md, and are for the owner to decide.

### What was tried
All of it ran against the built program and Postgres.
- 19,200 random requests, with every kind of edit. The runs spelled both texts, kept as many words as a
  separate search did, and lined up with sentences. The page agreed with the JSON, and no refusal changed
  anything. Sixty more comparisons had about 500 changed words each.
- Twelve callers editing one notice at once, twelve copies of one request under one `Idempotency-Key`, and
  five kills of the server during 800 retried additions. Nothing was lost or doubled, and no reply was a 5xx.
- Strangers, a cookie as a token and the reverse, an admin's sign-in, one from another site, a replaced token,
  and a sign-in just before and after its 12 hours.
- NUL, markup, `NULL`, backslashes, invisible and combining characters, and huge or negative numbers.
- 2,000 comments of 2,000 characters, a join across 2,000 pairings, and full notices of repetitive text
  rewritten all through. The slowest of the requests that were timed took about 0.5 s.

Not tried: upgrading an older database, and a real browser.

### Gaps that could hurt a user, worst first
1. **A restore can move a paragraph break, and nothing then shows it.** One pairing is confirmed with the
   heading "Fees" and "A permit costs $40. It lasts a year." The editor deletes the first sentence, and
   restores. The paragraphs are now "Fees A permit costs $40." and "It lasts a year.", and the page tells the
   reviser "No words have changed since confirmation". It can happen in mid-sentence too. "Road closure" and
   "The bridge is shut." were rewritten to "Ferry notice" and "A bridge is shut.", restored and confirmed. They
   were published as "Road closure The" and "bridge is shut." Should a restore bring the breaks back too?
2. **A restore can delete words that were written in another pairing.** "Old one." is confirmed. The next
   pairing has "Brand new never confirmed." and its French. A reviser merges the two, and the English editor
   restores. The new English is gone for good, though before the merge its restore would have been refused as
   `nothing_confirmed`. A join does the same. Should such a restore be refused?
3. **A comment can jump to the same word in another sentence, with no flag.** One is on the "30" of "Apply
   within 30 days. Pay at the desk." After a rewrite to "Apply within 45 days. Pay 30 dollars at the desk.", it's
   on the "30" of "30 dollars", and `words_changed` is false. The `changes` show that its own "30" became "45".
4. **A restore brings a comment's words back, but not the comment.** One is on "The road is closed." in "The
   road is closed. The ferry runs." That sentence is deleted and restored, and the comment is then on just "The
   ferry runs." If two paragraphs are swapped and restored, they become one, and the other's comments are under
   "Comments on removed text", though their words never left the page. Both are flagged.
5. **A restore can be refused though every old paragraph fitted, and is still there.** Two confirmed
   paragraphs of 15,000 bytes are rewritten to "To come." and "To follow." The restore gets 422 `too_large`, and
   the editor has to copy the words from `confirmed_text`.
6. **A restore can leave a passage in the notice twice.** "B two." moves alone to another pairing, and its old
   pairing is restored. Both now have it, and the old one shows no changes. Both still wait for a reviser.
7. **A division can give removed words to the wrong half.** "A one." and "Warning first. B two." are confirmed
   in two pairings, and "Warning first." is deleted. After a merge and a division at the same place, it's struck
   through in the first pairing. The second, whose French still has the warning, shows no changes, though it
   still waits for a reviser.

## 2027-01-07, at 5660c31
This one looked where the review above didn't. **It found one small bug,** which loses no data.

### What was tried
All of it ran against the built program and Postgres.
- Upgrades from 536720f, b14485c and b99f7ce, each with 30 randomly edited notices, and three new copies starting
  at once. Drafts, comments, flags, editions, sign-ins and a retry's key came through as NOTES.md and README.md say.
  Then 3,600 random edits were spread over the copies, and none got a 5xx.
- Each kind of change repeated under its `Idempotency-Key` at a second copy, and one key used by two people, or for
  two requests. A list paged across two copies.
- The database's connections cut 30 times during 1,254 retried additions and 8,300 reads. Nothing was lost or
  doubled, and no read mixed two revisions. A dump was reloaded, and read with another time zone and date style.
- The headers that browsers send, on 127.0.0.1, under a name in HOSTS, and behind a proxy with TLS. Links from
  another site, other programs' cookies, and malformed JSON.
- About 440 restores of real prose, and twelve readers at once of a notice with nearly the most changed words. Those
  took up to 4.4 s, and 900 MB in all.

Not tried: a real browser, since there was none to run, and a database that isn't UTF-8.

### Bug
1. **Over plain HTTP by a name in HOSTS, "Sign out" gets an empty 401 once the sign-in has ended.**
   - **Input:** Start the server with `HOSTS=notices.example`, and sign in. End that sign-in by signing out in
     another tab, letting 12 hours pass, or replacing the token. Then press "Sign out" on a page that's still
     open. That's `POST /sign-out` with `Host: notices.example`, `Origin: http://notices.example` and
     `Accept: text/html`. It has no `Sec-Fetch-*` headers, since browsers only send those over HTTPS or to localhost.
   - **Right answer:** 303 to `/sign-in`. README.md says that the routes for a browser "lead to the form" without
     a sign-in, and this is one of them. `GET /` does get that, and so does this request with those headers.
   - **What it did:** 401, with `Location: /sign-in` and no body, in all three cases. A browser doesn't follow a
     401, so its user would get a blank or an error page, and no form. They are signed out.

### More gaps that could hurt a user, worst first
These follow the tickets or README.md, and are for the owner to decide.

1. **Restoring after an addition can cut up a paragraph that nobody touched.** This is the ticket's case 3 with
   other words. "The fee is $40." and "The Minister may refuse." are confirmed, and "The Deputy Minister signs it."
   is added between them. The `changes` show "Deputy" and "signs it. The Minister" as added. After a restore there
   are three paragraphs: "The fee is $40.", "The Minister" and "may refuse." A comment on "Minister" is now on "may
   refuse.", and flagged. The page says "No words have changed since confirmation", and once confirmed it was
   published that way. Unlike gap 1 above, no confirmed paragraph was edited. With real prose, the old paragraphs
   didn't come back in 6 of 250 such restores, and in 15 of 30 where the added one had over 500 words. Should a
   restore leave a paragraph alone if it hasn't been edited?
2. **A whole passage can leave a notice with nothing to show the reviser.** "Keep off the ice." and its French are
   confirmed and published, and each editor removes their own side. The page has no trace of it, and says "Ready to
   publish." It's also lost if both editors move it into the next pairing, by naming that, and then restore that
   pairing. Neither side then shows changes, though it waits for a reviser. Should a removed pairing wait too?
3. **The page doesn't give the `version` that a confirmation needs.** A reviser who reads the page has to fetch
   that from the JSON, and so may get the version of words that were rewritten in between. Only comparing the two
   revisions by hand would tell them. Should the page show each pairing's version?
