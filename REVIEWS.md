# Reviews

## 2027-01-08, at 79adc91
I found no bug on input that a real user could have.

### What I tried
- About 700 random histories of up to 130 steps, over HTTP, against a model written for this review. They had every kind of decision and form of label, reused names, shared days, withdrawals, 24,000 corrections, and 3,600 sets of three corrections sent at once. Every acceptance and refusal agreed with it. So did the translations, cited decisions, overruled labels, lists, reviews and explanations, at sampled dates.
- Corrections with dates from the year 1 to tomorrow, citations at their limit and with odd characters, malformed bodies and ids, and names such as `NULL` and `{x,y} z` in each form of label.
- A stranger, a researcher, an ended token, and an `idempotency-key` that's repeated, reused for another decision or sent by another account.
- Two copies on one database, with one killed and restarted three times during corrections. No answered correction was lost, and none was half saved.
- 5,000 decisions and a million labels of mixed forms. A correction took at most 0.03 s, and a report under 3 s.

### For the owner to decide
I saw each of these, and each could hurt a user. A year stands for its January 1, and each case starts from an empty catalog.

1. **Two decisions from one paper sometimes can't be corrected at all.** Describe A, B and C in 1950, and merge them as M in 1975. In 1992, restore them and merge A and B as M again, which is how NOTES.md says to reverse part of a merger. Label F1 as M in 1991. The paper turns out to be from 1990. Moving the restoration gets 409 `breaks_label`, and moving the merger gets 422 `unknown_name`. NOTES.md says to move them one at a time, but neither order works. So F1 stays ambiguous between C and M, though with both dated 1990 from the start, it's accepted and settled as M. The curator has to withdraw such labels, with the specimen if it has no other, and type them back in. Should several decisions be correctable at once?
2. **A mistyped correction can settle specimens, and the catalog can't say what the date was.** Describe A in 1950, label F1 as A in 1964, and split A into A and B in 2004. Correcting the split to 1954 gets 200, settles F1 as A and takes it off the review list. That's as the ticket asks. But the reply doesn't say that any specimen changed, and the decision still names only whoever first recorded it. Should it show who corrected it?
3. **A misnamed date in a query is ignored.** With that split in 2004, `/layers/1/review?on=2000-01-01` is empty, but `?date=2000-01-01` gets 200 with today's list, which has F1. That reply doesn't say which date it used. Should an unknown parameter get 400, as an unknown JSON field does?
4. **A pasted no-break space takes a species out of its genus.** Describe "Wamboo minor", and "Wamboo major" with U+00A0 for its space. A specimen with `"genus": "Wamboo"` is then settled as minor. NOTES.md gives that rule, but the names look alike, and a correction can't change one. Should such a name be refused?
5. **A citation that was put on the wrong decision can't be removed,** only replaced. `{"citation": null}` gets 400, as the ticket asks.
6. **Paging can miss a corrected decision,** as README.md says. With decisions in 1950, 1951 and 1952, read a page of one, and then correct the last to 1940. The remaining page leaves it out, with no warning.
7. **Some extremes fail sooner than README.md's Limits suggests.** No real catalog is likely to reach them. It says that a request has 30 seconds, but any outside `/layers/:id/` has 250 ms of CPU time. If a species is split 20 ways and merged again 1,500 times (it gives 2,500), showing a specimen with 20 labels gets 500 after 0.3 s. With 4,000 descriptions of 20 of the longest names (it gives 5,000), loaded by SQL, even withdrawing a decision gets 500.
