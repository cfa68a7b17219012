# Notes

## Open questions
None.

## Rules that must always hold
1. A label means what its names, or its genus, meant on its day. That's the date that it `follows`, or else the one when it was written.
2. A specimen is never shown as settled while the labels that stand allow another species. One that was labeled before a split stays ambiguous until someone identifies it again, under a classification from after the split.
3. Reversing a merger gives a specimen its earlier species back if its labels support that, and never guesses if they don't.
4. Changing the classification date never changes the number of specimens.
5. The explanation of a species list accounts for the whole change in its length.
6. No decision leaves a label or a later decision without a meaning, even when several people write at once.
7. Only curators change the classification.
8. Once the admin has ended or replaced someone's token, nothing that they send with it is saved, even a write that's already on its way, and they have no other way in.
9. Nobody but the admin can create access, or get a token for someone else's account.
10. Account 1 has no token but `ADMIN_TOKEN`. One that an older build made for it gets 401.
11. A token is shown only in the reply that makes it, and its hash is never shown.
12. An uncertain label is never narrowed by a guess. At every date, a specimen with just that label has exactly the candidates that the species it allows have between them.
13. After a decision is corrected, every translation, list and explanation is what it would have been if the decision had had that date from the start.
14. A correction edits no other record, and one that fails changes nothing.
15. A batch is saved whole or not at all, and never leaves any label or decision without a meaning, even when several people write at once.
16. No part of a query is ignored because it's misnamed.

## Other rules
- A query's date picks only the classification, and every label on file counts. So once a specimen is identified again, it's settled even at the dates between the split and the new label.
- A merger of all of a specimen's candidates settles it, until the merger is restored.
- A label is refused if its name, any name in its `one_of`, or its genus was out of use on its day. So is a backdated decision, a withdrawal or a corrected date that would leave a label like that, even an overruled one.
- A genus is a name up to its first space (U+0020), or all of it if there's none. It's in use while any of its species is.
- A label with a `genus` allows the species that were in it on the label's day, and any that a later description brings into it, whenever that's recorded. A species that only joins the genus later, by another kind of decision, isn't added. A name with `cf` allows all that its genus would.
- A label that `follows` a date is read after all of that day's decisions, even those that are recorded later. Its own date still decides which label is newer.
- A merger is restored whole, and not after a split. If the merged species has been merged again, that has to be restored first. To reverse part of a merger, restore all of it and merge the rest again, which can be done on one day.
- An ambiguity cites the one decision since which the specimen hasn't been settled, even if that doesn't mention every candidate. That's on the way, forward or back, from the classification that its newest label is read under. If it's settled nowhere on that way, it has `uncertain_label` and cites nothing.
- A decision takes effect on its date. Decisions and labels that share a date count in the order that they were recorded. A corrected decision keeps its place in that order.
- A corrected date is refused where rule 6 forbids it. If the decision itself makes no sense on its new day, that's the 422 that a new one would get. If another decision or a label would lose its meaning, it's 409 `breaks_decision` or `breaks_label`.
- A batch can correct or withdraw only decisions that were on file before it. If it has several faults, the first of these is reported: a bad body, an unknown id, a future date, the quota, a decision without a meaning, a label without one.
- A correction can replace a citation, but not remove one. The old values aren't kept, and nor is who corrected them.
- A backdated decision that keeps a name changes what later labels with that name mean.
- A specimen's label with the latest date always stands. Older labels narrow it down, going back as far as the first that contradicts the newer ones. That one and all before it are overruled.
- A label with `one_of`, `genus` or `cf` is uncertain. It overrules every older label, even one that agrees with it, and even if it's overruled itself.
- A split that reuses the names from before a merger is still a split, and restores nothing.
- A name that has gone out of use can be given to another species. A restoration is refused while one of its names is taken.
- A list's length counts only the species that some specimen certainly belongs to. So a split can shorten it.
- A specimen whose species hadn't been described yet isn't listed for another look, unless it could also be a species that had.
- Today is the date at UTC+11. A decision or a label can't be dated later than that.
- Names are compared exactly, including their case, and how an accent is encoded. A name or a specimen's number has 1 to 200 printable characters, with no space at either end, and a citation has up to 1,000. No two layers share a name, and no two specimens a number.
- A look-alike name that's on file can't be kept by a split or a merger, since it would be in their `to`.
- A server works on four requests under `/layers/:id/` at a time, and at most three for one account. Apart from those, it shows six specimens at a time, and at most four for one account. The rest wait, and get 429 `busy` after 20 seconds.
- The admin is whoever signs in by `ADMIN_TOKEN`. Any other signed-in caller who tries to change an account or a token gets 403, even for their own account or one that doesn't exist.
- Tokens that older builds made stay, apart from account 1's, until the admin replaces or ends them. Nothing records who made one, so rules 8 and 9 cover a curator who made some only once the admin has done that.
- A specimen's last label can't be withdrawn.
- Repeating a specimen's withdrawal under its `idempotency-key` shows the specimen again, for a day.
- A withdrawn label that's typed back in is a new record, so it's read after all the decisions of its own day that are on file. If it came before those, it needs `follows`, with the day before.
- The quotas are 5,000 decisions, 20 names on each side of one or in a label's `one_of`, 200 species united in one by mergers, 50,000 specimens in a layer and 20 labels on a specimen. A few extremes fit them and still fail with an error, and README.md gives those.
