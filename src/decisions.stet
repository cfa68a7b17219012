// Recording, correcting and withdrawing curators' dated decisions.
import error
import format { Flat }
import json { Json }
import sql { Row }
import time { Date }
import server/db { Page, Tx }
import server/http { Created, SignedIn }
import server/row
import server/row_ids { Id }
import server/verbs { Verbs }
import ./access { Bearer, Curator, Decisions }
import ./consistency
import ./fields { Citation, Name, RecordDate }
import ./queries { Paging }
import ./taxonomy { Decision, Kind }

pub fn add_routes(edit router: http.Router<Bearer>) {
  router.read("GET /decisions", list_decisions)
  router.change("POST /decisions", add_decision)
  router.change("PATCH /decisions/:id", correct_decision)
  router.change("DELETE /decisions/:id", withdraw_decision)

  // Each entry gets as much room as a single change's body.
  router.with(http.Options { max_body: max_batch_entries * fields.max_body }, group => {
    group.change("POST /decisions/batch", change_decisions)
  })
}

// Most requests replay every decision.
const max_decisions = 5_000

const max_batch_entries = 20

data Recorded is Json {
  id: Id<Decisions>,
  date: Date,
  kind: Kind,
  from: List<Text>,
  to: List<Text>,
  citation: Text?,
  recorded_by: Int,
}

Recorded is Row {
  from as "from_names"
  to as "to_names"
}

fn Recorded.decision(self) -> Decision {
  Decision { id: @id.value, date: @date, kind: @kind, from: @from, to: @to }
}

fn list_decisions(_: SignedIn<Bearer>, paging: Paging) -> Page<Recorded> {
  db.page<Recorded>(access.decisions(), "date, id", paging.page())
}

type Names = List<Name> where it.size <= 20, "can't have more than 20 names"

// A restoration's names are already on file, so they may be any that an older build took. That's
// why `to` can't be a list of `NewName`. A message has to be a literal, so this repeats that
// type's, and scenes/names.tests keeps the two alike.
data NewDecision is Json {
  date: RecordDate,
  kind: Kind,
  from: Names = [],
  to: Names,
  citation: Citation? = none,
}
  where kind is :restore or to.all(name => fields.hides_nothing(name)),
    "`to` can't have invisible characters, or any white space but single plain spaces"

data Correction is Json { date: RecordDate? = none, citation: Citation? = none }
  where date is not none or citation is not none, "must have `date`, `citation` or both"

data CorrectionOf is Json { id: Int, correction: Flat<Correction> }

data Batch is Json {
  add: List<NewDecision> = [],
  correct: List<CorrectionOf> = [],
  withdraw: List<Int> = [],
}
  where 1 <= add.size + correct.size + withdraw.size <= max_batch_entries,
    "must have 1 to 20 entries in all",
    Set.of(correct.map(each => each.id) + withdraw).size == correct.size + withdraw.size,
    "can't have an id twice"

data Saved is Json { added: List<Recorded>, corrected: List<Recorded> }

fn add_decision(curator: Curator, edit tx: Tx, new: NewDecision) -> Created<Recorded> {
  Created(save_batch(curator, edit tx, add: [new]).added[0])
}

fn correct_decision(curator: Curator, edit tx: Tx, id: Int, correction: Correction) -> Recorded {
  entry = CorrectionOf { id, correction: Flat(correction) }
  save_batch(curator, edit tx, correct: [entry]).corrected[0]
}

// This is for a decision that was recorded by mistake. A change of mind is another decision.
fn withdraw_decision(curator: Curator, edit tx: Tx, id: Int) {
  _ = save_batch(curator, edit tx, withdraw: [id])
}

fn change_decisions(curator: Curator, edit tx: Tx, batch: Batch) -> Saved {
  save_batch(curator, edit tx, batch.add, batch.correct, batch.withdraw)
}

// The quota and the meanings are judged only on the catalog that results. Additions come last, so
// that no other entry can reach one by guessing its id.
fn save_batch(
  curator: Curator,
  edit tx: Tx,
  add: [NewDecision] = [],
  correct: [CorrectionOf] = [],
  withdraw: [Int] = [],
) -> Saved {
  claim if succeeds {
    after access.decisions_to_change(_) returned _ { consistency.check_history returned _ }
  }

  originals = correct.map(each => error.found(tx.find<Recorded>(access.decisions(), each.id)))
  withdrawn = withdraw.map(id => delete(curator, edit tx, id))
  corrected = correct.map(each => update(curator, edit tx, each.id, each.correction.value))
  for new in add { fields.refuse_future(new.date) }
  if not add.is_empty() { check_room(edit tx, add.size) }
  added = add.map(new => insert(curator, edit tx, new))
  consistency.check_history(
    edit tx,
    gone: (originals + withdrawn).map(each => each.decision()),
    saved: (corrected + added).map(each => each.decision()),
  )

  Saved { added, corrected }
}

fn check_room(edit tx: Tx, wanted: Int) {
  if row.required(tx.one<Int>("select count(*) from {access.decisions()}")) + wanted
      > max_decisions {
    fail error.conflict("the catalog can hold only {max_decisions} decisions", code: "over_quota")
  }
}

fn insert(curator: Curator, edit tx: Tx, new: NewDecision) -> Recorded {
  row.required(tx.execute_one<Recorded>("""
    insert into {access.decisions_to_change(curator)}
      (date, kind, from_names, to_names, citation, recorded_by)
    values ({new.date}, {new.kind}, {new.from}::text[], {new.to}::text[], {new.citation},
      {curator.account_id})
    returning *
    """))
}

// The decision keeps its id, which places it among the decisions and labels of its new day.
fn update(curator: Curator, edit tx: Tx, id: Int, correction: Correction) -> Recorded {
  if correction.date is some(date) { fields.refuse_future(date) }
  row.required(tx.execute_one<Recorded>("""
    update {access.decisions_to_change(curator)}
    set date = coalesce({correction.date}, date),
      citation = coalesce({correction.citation}, citation)
    where id = {id} returning *
    """))
}

fn delete(curator: Curator, edit tx: Tx, id: Int) -> Recorded {
  error.found(
    tx.execute_one<Recorded>(
      "delete from {access.decisions_to_change(curator)} where id = {id} returning *"
    )
  )
}
