# Notes

## Open questions
- Does rule 10 cover the log? No reply has a token's hash, but an audit line names its caller by the first 16 of that hash's 64 hex digits. We've taken the rule to be about replies.

## Rules that must always hold
1. A label means what its names, or its genus, meant on its day. That's the date that it `follows`, or else the one when it was written.
2. A specimen is never narrowed by a guess, or shown as settled while the labels that stand allow another species. One that was labeled before a split stays ambiguous until someone identifies it again, under a classification from after the split. One with just an uncertain label has, at every date, exactly the candidates that the species it allows have between them.
3. Reversing a merger gives a specimen its earlier species back if its labels support that, and never guesses if they don't.
4. Changing the classification date never changes the number of specimens.
5. The explanation of a species list accounts for the whole change in its length.
6. A change to the decisions, alone or in a batch, is saved whole or not at all, and edits no other record. It never leaves a label or a decision without a meaning, even when several people write at once.
7. Only curators change the classification.
8. Once the admin has ended or replaced someone's token, nothing that they send with it is saved, even a write that's already on its way, and they have no other way in.
9. Nobody but the admin can create access, or get a token for someone else's account. Account 1 has no token but `ADMIN_TOKEN`, so one that an older build made for it gets 401.
10. A token is shown only in the reply that makes it, and its hash is never shown.
11. After a decision is corrected, every translation, list and explanation is what it would have been if the decision had had that date from the start.
12. No part of a query is ignored because it's misnamed.

## Other rules
**Decisions**
- A merger is restored whole, and not after a split. If the merged species has been merged again, that has to be restored first. To reverse part of a merger, restore all of it and merge the rest again, which can be done on one day.
- A split that reuses the names from before a merger is still a split, and restores nothing.
- A name that has gone out of use can be given to another species. A restoration is refused while one of its names is taken.
- A backdated decision that keeps a name changes what later labels with that name mean.
- A correction can replace a citation, but not remove one. The catalog doesn't keep who made a correction.
- A batch can correct or withdraw only decisions that were on file before it. If it has several faults, the first of these is reported: a bad body, an unknown id, a future date, the quota, a decision without a meaning, a label without one.

**Translations and lists**
- A query's date picks only the classification, and every label on file counts. So once a specimen is identified again, it's settled even at the dates between the split and the new label.
- A merger of all of a specimen's candidates settles it, until the merger is restored.
- An ambiguity cites the one decision since which the specimen hasn't been settled, even if that doesn't mention every candidate. That's on the way, forward or back, from the classification that its newest label is read under. If it's settled nowhere on that way, no decision is to blame.
- A list's length counts only the species that some specimen certainly belongs to. So a split can shorten it.
- A specimen whose species hadn't been described yet isn't listed for another look, unless it could also be a species that had.

**Withdrawals**
- A specimen's last label can't be withdrawn.
- Repeating a specimen's withdrawal under its `idempotency-key` shows the specimen again, for a day.
- A withdrawn label that's typed back in is a new record, so it's read after all the decisions of its own day that are on file. If it came before those, it needs `follows`, with the day before.

**Dates, names and accounts**
- Today is the date at UTC+11. A decision or a label can't be dated later than that.
- Names are compared exactly, including their case, and how an accent is encoded. A name or a specimen's number has 1 to 200 printable characters, with no space at either end, and a citation has up to 1,000. No two layers share a name, and no two specimens a number.
- A look-alike name that's on file can't be kept by a split or a merger, since it would be in their `to`.
- Any signed-in caller but the admin who tries to change an account or a token gets 403, even for their own account or one that doesn't exist.
