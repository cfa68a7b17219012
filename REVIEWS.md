# Reviews

## 2027-01-08, at 79adc91
I found no bug on input that a real user could have.

### What I tried
- About 700 random histories of up to 130 steps, over HTTP, against a model written for this review. They had every kind of decision and form of label, reused names, shared days, withdrawals, 24,000 corrections, and 3,600 sets of three corrections sent at once. Every acceptance and refusal agreed with it. So did the translations, cited decisions, overruled labels, lists, reviews and explanations, at sampled dates.
- Corrections with dates from the year 1 to tomorrow, citations at their limit and with odd characters, malformed bodies and ids, and names such as `NULL` and `{x,y} z` in each form of label.
- A stranger, a researcher, an ended token, and an `idempotency-key` that's repeated, reused for another decision or sent by another account.
- Two copies on one database, with one killed and restarted three times during corrections. No answered correction was lost, and none was half saved.
- 5,000 decisions and a million labels of mixed forms. A correction took at most 0.03 s, and a report under 3 s.

### For the owner to decide
I saw each of these, and each could hurt a user. A year stands for its January 1, and each case starts from an empty catalog.

1. **Two decisions from one paper sometimes can't be corrected at all.** Describe A, B and C in 1950, and merge them as M in 1975. In 1992, restore them and merge A and B as M again, which is how NOTES.md says to reverse part of a merger. Label F1 as M in 1991. The paper turns out to be from 1990. Moving the restoration gets 409 `breaks_label`, and moving the merger gets 422 `unknown_name`. NOTES.md says to move them one at a time, but neither order works. So F1 stays ambiguous between C and M, though with both dated 1990 from the start, it's accepted and settled as M. The curator has to withdraw such labels, with the specimen if it has no other, and type them back in. Should several decisions be correctable at once?
2. **A mistyped correction can settle specimens, and the catalog can't say what the date was.** Describe A in 1950, label F1 as A in 1964, and split A into A and B in 2004. Correcting the split to 1954 gets 200, settles F1 as A and takes it off the review list. That's as the ticket asks. But the reply doesn't say that any specimen changed, and the decision still names only whoever first recorded it. Should it show who corrected it?
3. **A misnamed date in a query is ignored.** With that split in 2004, `/layers/1/review?on=2000-01-01` is empty, but `?date=2000-01-01` gets 200 with today's list, which has F1. That reply doesn't say which date it used. Should an unknown parameter get 400, as an unknown JSON field does?
4. **A pasted no-break space takes a species out of its genus.** Describe "Wamboo minor", and "Wamboo major" with U+00A0 for its space. A specimen with `"genus": "Wamboo"` is then settled as minor. NOTES.md gives that rule, but the names look alike, and a correction can't change one. Should such a name be refused?
5. **A citation that was put on the wrong decision can't be removed,** only replaced. `{"citation": null}` gets 400, as the ticket asks.
6. **Paging can miss a corrected decision,** as README.md says. With decisions in 1950, 1951 and 1952, read a page of one, and then correct the last to 1940. The remaining page leaves it out, with no warning.
7. **Some extremes fail sooner than README.md's Limits suggests.** No real catalog is likely to reach them. It says that a request has 30 seconds, but any outside `/layers/:id/` has 250 ms of CPU time. If a species is split 20 ways and merged again 1,500 times (it gives 2,500), showing a specimen with 20 labels gets 500 after 0.3 s. With 4,000 descriptions of 20 of the longest names (it gives 5,000), loaded by SQL, even withdrawing a decision gets 500.

## 2027-01-08, at f94b80f
I looked where the review above didn't, and found no bug.

### What I tried
- Upgrades, with the real builds at 54738ab and 9046d8d. The first wrote 120 decisions and 9,500 labels, nearly all on a decision's day. Each later build gave the same answers, this one with two copies migrating at once. So did a restored dump, under other Postgres defaults for date style, time zone and isolation. The older builds refused the upgraded database.
- Every page of that catalog's specimens and reviews, against its species lists and each specimen's own page.
- 50,000 specimens and 5,000 decisions entered over HTTP, with 40 callers racing for a layer's last 10 places. Then 600 writers at once: all were saved, and other callers waited under 2 s.
- 24,000 reads while specimens, labels and decisions were being added and withdrawn. None got a server error.
- 6,000 labels, retried under their keys while the database's connections were cut 41 times. Each was saved once.
- A stalled body, 60 abandoned reports, and 12 heavy reports at once from four accounts.
- Empty, repeated and extreme query values, bad cursors, names that need escaping in a URL, malformed JSON, a changed or odd `ADMIN_TOKEN`, and README.md's examples.

### For the owner to decide
I saw each of these. None breaks a written rule, but each could hurt a user. A year stands for its January 1, and each case starts from an empty catalog.

1. **A merger that was later reversed can't be entered late.** Describe A and B in 1950, and label F1 as A in 1980 and F2 as B in 2000. Then learn that they were merged as A in 1975, and restored in 1992. The merger gets 409 `breaks_label`, and the restoration 422 `name_in_use`. Recording both in 2001 and correcting their dates is refused too. So F1 stays settled as A and off the review list, though with the decisions entered first it's ambiguous. A later split of B blocks the pair as F2 does, and such a pair can't be withdrawn either. The curator has to take out every later use of B, and type it back in. This is wider than case 1 above, since it needs only an ordinary merger and a catalog that's entered out of order. Should one request be able to add or withdraw several decisions?
2. **A merger can't be restored after a split, even one that was undone.** Describe A and B in 1950, label F1 as B in 1960, and merge them as A in 1970. Split A into A and C in 1980, and merge those back in 1985. Restoring A and B in 1992 gets 422 `other_parts`. Entered as a split, it leaves F1 ambiguous despite its label, and with B described afresh, F1 is settled as A. You've ruled out restoring after a split. Does that cover one that was undone?
3. **Renaming a genus can leave a "sp." specimen settled.** Describe "Yalka prima" in 1950, label F1 with the genus Yalka in 1960, rename the species "Kurra prima" in 1970, and label F2 with the genus Kurra in 1975. Once "Kurra nova" is described in 1985, F2 is ambiguous, but F1 stays settled as prima, though its label says no more. Should a genus label follow a genus that's renamed whole?
4. **Recording a decision again can settle a specimen.** Describe A and B in 1950, merge them as A in 1975, and then label F1 as A on that same day, which allows either. Withdraw the merger and record it again, as a curator must to mend its names. The label is now read before it, so after a restoration F1 is settled as A, with no warning. Shared days will be common if bare years are entered as January 1. Should a label show which side of its day's decisions it's on?
5. **A disagreement never reaches the review list.** With A and B described, one person labels F1 as A, and another as B on the same day. It's settled as whichever was typed last, and only its own page shows the overruled label. Does that need another look?
6. **Withdrawing a specimen leaves no record of which it was.** `DELETE /specimens/1` removes it and all its labels, and gets an empty 204. The audit line has `/specimens/:id`, without the id. The route takes the id, not the specimen's number, and nothing looks a specimen up by number, so a slip is easy and can't be undone. Should the reply show what was removed?
7. **One specimen can be counted twice.** `F1`, `f1`, and `F1` with a pasted U+200B after it each get 201, and the layer's list counts three. A number that's only U+200B is accepted too. Should invisible characters be refused?
8. **A frozen copy holds up every copy's writes.** I paused one of two copies while it was saving specimens. Ending a token through the other took 12 s with four such writes under way. With twelve, writes took 30 s or got 503. Reads went on.
9. **Restoring a backup brings ended tokens back.** Dump the database, end a curator's token, and restore the dump. That token records decisions again. README.md says nothing on backups. Should it tell the admin to end such tokens again?
