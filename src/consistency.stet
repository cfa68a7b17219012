// Checks that a change to the decisions leaves every decision and label with a meaning (rule 6).
//
// All of the decisions are replayed. There may be millions of labels, so only a few are read, and
// this is why that's enough:
// 1. Every label had a meaning before the change, and the catalog's lock keeps other writers out.
//    So a label has lost it only if one of its names, or its genus, is now out of use at its place.
// 2. A change puts a name out of use only where a decision now retires it, or no longer brings it
//    in. Each such place is an `AtRisk`.
// 3. A name that's lost there stays so until a decision next brings it in. If any label with that
//    name is in that gap, so is the last one before the gap's end. `check_names` reads that one.
// 4. A genus goes out of use only if one of its names does, but that can open many gaps, wherever
//    its other species lapse. If any label with that genus is in a gap, so is the first one from
//    the gap's start. `check_genus` reads that one, for each gap.
//
// That argument isn't proved. scenes/consistency.tests has its hard cases, and
// scenes/histories.tests compares the server with a model that reads every label.
import sql
import time { Date }
import server/db { Tx }
import ./access { Labels }
import ./catalog
import ./refusals
import ./taxonomy { Decision, History, Stage, Usage }

// Fails, which undoes the change, unless all that's on file still makes sense. A corrected decision
// is in `gone` as it was, and in `saved` as it is.
pub fn check_history(edit tx: Tx, gone: [Decision], saved: [Decision]) {
  claim if succeeds { taxonomy.replay returned _ and check_labels returned _ }

  // The labels are checked against all of the decisions that are on file.
  claim before check_labels(_, checked, _) {
    any catalog.decisions(_) returned on_file { is_permutation(checked.decisions, on_file) }
  }

  decisions = catalog.decisions(edit tx)
  history = taxonomy.replay(decisions) catch refused {
    if saved.any(each => each.id == refused.decision.id) { fail refusals.makes_no_sense(refused) }
    fail refusals.breaks_decision(refused)
  }

  dropped = gone.map(each => AtRisk { names: each.to, since: place_of(each) })
  retired = saved.map(each => AtRisk { names: each.from, since: place_of(each) })
  check_labels(edit tx, history, dropped + retired)
}

// ## Places

// Where a decision comes among the others, and among the labels.
data Place { date: Date, id: Int }

fn place_of(decision: Decision) -> Place { Place { date: decision.date, id: decision.id } }

// A label's place is its day, whether it comes after all of that day's decisions, and the newest
// decision that was on file. It's read after a decision exactly if its place is at least the
// decision's, which has to agree with `History.stage_of`. The indexes label_by_name_as_read and
// label_by_genus in database.stet need these same expressions, or Postgres can't use them.
const label_day: Sql = "coalesce(follows, label.date)"
const label_ends_day: Sql = "follows is not null"
const label_place: Sql = "{label_day}, {label_ends_day}, last_decision_id"
const last_label_first: Sql = "{label_day} desc, {label_ends_day} desc, last_decision_id desc"

// This goes between a decision's date and its id, to compare it with a label's place. False sorts
// before true, so the decision comes before any label that follows its day, whatever their ids.
const within_day: Sql = "false"

// ## The labels to read

// Names that a change may have put out of use, from this place on.
data AtRisk { names: List<Text>, since: Place }

fn check_labels(edit tx: Tx, history: History, take risks: List<AtRisk>) {
  risks.sort_by(risk => (risk.since.date, risk.since.id))
  var genera = Map<Text, Place>()  // Where each first loses a name.
  for risk in risks {
    stage = history.stage_after(risk.since.date, risk.since.id)
    lost = risk.names.filter(name => history.meaning(name, stage) is none)
    for end, names in lost.group_by(name => history.next_brought_in(name, stage)) {
      check_names(edit tx, history, names, end)
    }

    for name in lost {
      _ = genera.get_or_insert(taxonomy.genus_of(name), risk.since)
    }
  }

  for genus, since in genera { check_genus(edit tx, history, genus, since) }
}

// `names` are out of use until the stage `end`, or for good if there's none.
fn check_names(edit tx: Tx, history: History, names: [Text], end: Stage?) {
  labels = read_before(history, end)
  for name in names { check_latest(edit tx, history, labels, "name = {name}") }
  check_latest(edit tx, history, labels, "one_of && {names}::text[]")
}

fn read_before(history: History, end: Stage?) -> sql.Rows<Labels> {
  decision = history.decision_into(end else return access.labels())
  access.labels().where("({label_place}) < ({decision.date}, {within_day}, {decision.id})")
}

fn check_latest(
  edit tx: Tx,
  history: History,
  labels: sql.Rows<Labels>,
  among: sql.Fragment<Usage>,
) {
  latest = tx.one<Usage>("select * from {labels} where {among} order by {last_label_first} limit 1")
  if latest is some(label) { check_meaning(history, label) }
}

// The first gap has no decision at its start. No label before `since` can have lost its genus, so
// that stands in.
fn check_genus(edit tx: Tx, history: History, genus: Str, since: Place) {
  gaps = history.gaps_in(genus)
  starts = [since] + gaps[1..].map(gap => place_of(history.decision_into(gap.since)))
  (dates, ids) = (starts.map(start => start.date), starts.map(start => start.id))
  firsts = tx.all<Usage>("""
    select first.* from unnest({dates}::date[], {ids}::bigint[]) as start (date, id), lateral (
      select * from {access.labels()}
      where genus = {genus} and ({label_place}) >= (start.date, {within_day}, start.id)
      order by {label_place} limit 1
    ) first
    """)

  // Interpreting every one would take too long, in a large genus with thousands of gaps.
  for label in firsts {
    stage = history.stage_of(label)
    if gaps.any(gap => gap.since <= stage < gap.until) { check_meaning(history, label) }
  }
}

fn check_meaning(history: History, label: Usage) {
  _ = history.interpret(label) catch lost { fail refusals.breaks_label(label.wording, lost) }
}
