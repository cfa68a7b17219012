// Curators' dated decisions, and the classification that they make.
import error
import format { Flat }
import json { Json }
import sql { Row }
import time { Date }
import server/db { Page, Tx }
import server/http { Created, SignedIn }
import server/row
import server/row_ids { Id }
import server/verbs { Verbs }
import ./access { Bearer, Curator, Decisions, Labels }
import ./catalog
import ./fields { Citation, Name, Paging, RecordDate }
import ./refusals
import ./taxonomy { History, Kind, Stage, Usage }

pub fn add_routes(edit router: http.Router<Bearer>) {
  router.read("GET /decisions", list_decisions)
  router.change("POST /decisions", add_decision)
  router.change("PATCH /decisions/:id", correct_decision)
  router.change("DELETE /decisions/:id", withdraw_decision)

  // Each entry gets as much room as a single change's body.
  router.with(http.Options { max_body: max_batch_entries * fields.max_body }, group => {
    group.change("POST /decisions/batch", save_batch)
  })
}

// Most requests replay every decision.
const max_decisions = 5_000

const max_batch_entries = 20

data Recorded is Json {
  id: Id<Decisions>,
  date: Date,
  kind: Kind,
  from: List<Text>,
  to: List<Text>,
  citation: Text?,
  recorded_by: Int,
}

Recorded is Row {
  from as "from_names"
  to as "to_names"
}

fn list_decisions(_: SignedIn<Bearer>, paging: Paging) -> Page<Recorded> {
  db.page<Recorded>(access.decisions(), "date, id", paging.page())
}

type Names = List<Name> where it.size <= 20, "can't have more than 20 names"

// A restoration's names are already on file, so they may be any that an older build took.
data NewDecision is Json {
  date: RecordDate,
  kind: Kind,
  from: Names = [],
  to: Names,
  citation: Citation? = none,
}
  where kind is :restore or to.all(name => fields.hides_nothing(name)),
    "`to` can't have invisible characters, or any white space but single plain spaces"

data Correction is Json { date: RecordDate? = none, citation: Citation? = none }
  where date is not none or citation is not none, "must have `date`, `citation` or both"

data CorrectionOf is Json { id: Int, correction: Flat<Correction> }

data Batch is Json {
  add: List<NewDecision> = [],
  correct: List<CorrectionOf> = [],
  withdraw: List<Int> = [],
}
  where 1 <= add.size + correct.size + withdraw.size <= max_batch_entries,
    "must have 1 to 20 entries in all",
    Set.of(correct.map(each => each.id) + withdraw).size == correct.size + withdraw.size,
    "can't have an id twice"

data Saved is Json { added: List<Recorded>, corrected: List<Recorded> }

fn add_decision(curator: Curator, edit tx: Tx, new: NewDecision) -> Created<Recorded> {
  Created(save_batch(curator, edit tx, Batch { add: [new] }).added[0])
}

fn correct_decision(curator: Curator, edit tx: Tx, id: Int, correction: Correction) -> Recorded {
  entry = CorrectionOf { id, correction: Flat(correction) }
  save_batch(curator, edit tx, Batch { correct: [entry] }).corrected[0]
}

// This is for a decision that was recorded by mistake. A change of mind is another decision.
fn withdraw_decision(curator: Curator, edit tx: Tx, id: Int) {
  _ = save_batch(curator, edit tx, Batch { withdraw: [id] })
}

// The quota and the meanings are judged only on the catalog that results. Additions come last, so
// that no other entry can reach one by guessing its id.
fn save_batch(curator: Curator, edit tx: Tx, batch: Batch) -> Saved {
  claim if succeeds {
    after access.decisions_to_change(_) returned _ { check_history returned _ }
  }

  originals = batch.correct.map(each => error.found(tx.find<Recorded>(access.decisions(), each.id)))
  withdrawn = batch.withdraw.map(id => delete(curator, edit tx, id))
  corrected = batch.correct.map(each => update(curator, edit tx, each.id, each.correction.value))
  for new in batch.add { fields.refuse_future(new.date) }
  if not batch.add.is_empty() { check_room(edit tx, batch.add.size) }
  added = batch.add.map(new => insert(curator, edit tx, new))
  check_history(edit tx, gone: originals + withdrawn, saved: corrected + added)
  Saved { added, corrected }
}

fn check_room(edit tx: Tx, wanted: Int) {
  if row.required(tx.one<Int>("select count(*) from {access.decisions()}")) + wanted
      > max_decisions {
    fail error.conflict("the catalog can hold only {max_decisions} decisions", code: "over_quota")
  }
}

fn insert(curator: Curator, edit tx: Tx, new: NewDecision) -> Recorded {
  row.required(tx.execute_one<Recorded>("""
    insert into {access.decisions_to_change(curator)}
      (date, kind, from_names, to_names, citation, recorded_by)
    values ({new.date}, {new.kind}, {new.from}::text[], {new.to}::text[], {new.citation},
      {curator.account_id})
    returning *
    """))
}

// The decision keeps its id, which places it among the decisions and labels of its new day.
fn update(curator: Curator, edit tx: Tx, id: Int, correction: Correction) -> Recorded {
  if correction.date is some(date) { fields.refuse_future(date) }
  row.required(tx.execute_one<Recorded>("""
    update {access.decisions_to_change(curator)}
    set date = coalesce({correction.date}, date),
      citation = coalesce({correction.citation}, citation)
    where id = {id} returning *
    """))
}

fn delete(curator: Curator, edit tx: Tx, id: Int) -> Recorded {
  error.found(
    tx.execute_one<Recorded>(
      "delete from {access.decisions_to_change(curator)} where id = {id} returning *"
    )
  )
}

// Fails, which undoes the change, unless all that's on file still makes sense. A corrected decision
// is in `gone` as it was, and in `saved` as it is.
fn check_history(edit tx: Tx, gone: [Recorded], saved: [Recorded]) {
  claim if succeeds { taxonomy.replay returned _ and check_labels returned _ }

  // The labels are checked against all of the decisions that are on file.
  claim before check_labels(_, checked, _) {
    any catalog.decisions(_) returned on_file { is_permutation(checked.decisions, on_file) }
  }

  decisions = catalog.decisions(edit tx)
  history = taxonomy.replay(decisions) catch refused {
    if saved.any(each => each.id.value == refused.decision.id) {
      fail refusals.makes_no_sense(refused)
    }

    fail refusals.breaks_decision(refused)
  }

  dropped = gone.map(each => AtRisk { names: each.to, since: each.place() })
  retired = saved.map(each => AtRisk { names: each.from, since: each.place() })
  check_labels(edit tx, history, dropped + retired)
}

// Where a decision comes among the others, and among the labels.
data Place { date: Date, id: Int }

fn Recorded.place(self) -> Place { Place { date: @date, id: @id.value } }

// Names that a change may have put out of use, because a decision now retires them at this place,
// or no longer brings them in there. Nothing else can do that.
data AtRisk { names: List<Text>, since: Place }

// A name that's lost stays so until a decision brings it back. If any label falls into that gap, so
// does the last with that name before the gap's end.
fn check_labels(edit tx: Tx, history: History, take risks: List<AtRisk>) {
  risks.sort_by(risk => (risk.since.date, risk.since.id))
  var genera = Map<Text, Place>()  // Where each first loses a name.
  for risk in risks {
    stage = history.stage_after(risk.since.date, risk.since.id)
    lost = risk.names.filter(name => history.meaning(name, stage) is none)
    for end, names in lost.group_by(name => history.next_brought_in(name, stage)) {
      labels = read_before(history, end)
      for name in names { check_latest(edit tx, history, labels, "name = {name}") }
      check_latest(edit tx, history, labels, "one_of && {names}::text[]")
    }

    for name in lost {
      _ = genera.get_or_insert(taxonomy.genus_of(name), risk.since)
    }
  }

  for genus, since in genera { check_genus(edit tx, history, genus, since) }
}

// The labels that are read before the stage `end`, or all of them if there's no end.
fn read_before(history: History, end: Stage?) -> sql.Rows<Labels> {
  decision = history.decision_into(end else return access.labels())
  access.labels().where("""
    (coalesce(follows, date), follows is not null, last_decision_id)
      < ({decision.date}, false, {decision.id})
    """)
}

fn check_latest(
  edit tx: Tx,
  history: History,
  labels: sql.Rows<Labels>,
  among: sql.Fragment<Usage>,
) {
  latest = tx.one<Usage>("""
    select * from {labels} where {among}
    order by coalesce(follows, date) desc, follows is not null desc, last_decision_id desc limit 1
    """)
    else return

  check_meaning(history, latest)
}

// Losing one species can open many gaps in a genus. If a label has fallen into one, so has the
// first from that gap's start. For the first gap, `since` stands in.
fn check_genus(edit tx: Tx, history: History, genus: Str, since: Place) {
  gaps = history.gaps_in(genus)
  lapses = gaps[1..].map(gap => copy history.decision_into(gap.since))
  dates = [since.date] + lapses.map(decision => decision.date)
  ids = [since.id] + lapses.map(decision => decision.id)
  firsts = tx.all<Usage>("""
    select first.* from unnest({dates}::date[], {ids}::bigint[]) as start (date, id), lateral (
      select * from {access.labels()} where genus = {genus}
        and (coalesce(follows, label.date), follows is not null, last_decision_id)
          >= (start.date, false, start.id)
      order by coalesce(follows, label.date), follows is not null, last_decision_id limit 1
    ) first
    """)

  // Interpreting every one would take too long, in a large genus with thousands of gaps.
  for label in firsts {
    stage = history.stage_of(label)
    if gaps.any(gap => gap.since <= stage < gap.until) { check_meaning(history, label) }
  }
}

fn check_meaning(history: History, label: Usage) {
  _ = history.interpret(label) catch lost { fail refusals.breaks_label(label.wording, lost) }
}
