// Reads what's on file into the forms that the rules work with.
import error
import sql { Row }
import server/db { Tx }
import ./access
import ./taxonomy { Decision, History, Meaning, OutOfUse, Refused, SpeciesId, Usage }

pub fn decisions(edit tx: Tx) -> List<Decision> {
  tx.all<Decision>("select id, date, kind, from_names, to_names from {access.decisions()}")
}

pub fn history(edit tx: Tx) -> History {
  claim if succeeds { result.is_complete() }
  claim if succeeds {
    any decisions(_) returned on_file { is_permutation(result.decisions, on_file) }
  }

  recorded = decisions(edit tx)
  taxonomy.replay(recorded) catch Refused(_) {
    panic("every change to the decisions is replayed before it's committed")
  }
}

// What a label that's on file meant on its day.
pub fn meaning_of(history: History, label: Usage) -> Meaning {
  claim result.is_uncertain() == label.wording.is_uncertain()
  claim every id: SpeciesId {
    history.allows(result, id)
      == (Int(id) < history.species.size
        and history.says(label.wording, history.stage_of(label), history.species[id]))
  }

  history.interpret(label) catch OutOfUse(_) {
    panic("no change that leaves a label without a meaning is saved")
  }
}

data SpecimenRow is Row { id: Int, number: Text }
data LabelRow is Row { id: Int, specimen_id: Int, usage: Usage }

// `labels` is newest first, and leaves out any that are older than an uncertain one.
pub data Labeled { id: Int, number: Text, labels: List<Usage> }

// Visits a layer's specimens in order of id, from the one after `after_id`, until `visit` returns
// false. They're read in batches, to bound the memory that a large layer takes.
pub fn scan_layer(
  edit tx: Tx,
  layer_id: Int,
  after_id: Int,
  visit: fn(Labeled) -> Bool fails error.Error,
) {
  var last_id = after_id
  loop {
    batch = tx.all<SpecimenRow>("""
      select id, number from {access.specimens()}
      where layer_id = {layer_id} and id > {last_id} order by id limit 500
      """)

    last_id = (batch.last() else return).id
    var labels_of = read_labels(edit tx, batch.map(specimen => specimen.id))
    for specimen in batch {
      rows = labels_of.swap_remove(specimen.id) else panic("every specimen has a label")
      labels = newest_first(rows)
      if not visit(Labeled { id: specimen.id, number: specimen.number, labels }) { return }
    }
  }
}

// This is the order that `specimens.labels_of` gets from SQL. Having Postgres sort a whole batch
// made a full layer's reports about 15% slower. Popping moves each label, and doesn't copy it.
fn newest_first(take rows: List<LabelRow>) -> List<Usage> {
  rows.sort_by(row => (row.usage.wording.date, row.id))
  var labels = List<Usage>()
  labels.reserve(rows.size)
  while rows.pop() is some(row) { labels.push(row.usage) }
  labels
}

// Each specimen's labels, from its newest uncertain one on. Those before it are overruled, and with
// 20 names apiece, a batch of them might not fit in memory. `offset 0` has Postgres look up one
// specimen at a time, whatever its statistics say.
fn read_labels(edit tx: Tx, specimen_ids: [Int]) -> Map<Int, List<LabelRow>> {
  rows = tx.all<LabelRow>("""
    select kept.* from unnest({specimen_ids}::bigint[]) as wanted (id)
    left join lateral (
      select label.date, label.id from {access.labels()}
      where specimen_id = wanted.id and (name is null or cf)
      order by label.date desc, label.id desc limit 1
    ) doubt on true
    cross join lateral (
      select label.id, specimen_id, name, cf, one_of, genus, label.date, follows, last_decision_id
      from {access.labels()}
      where specimen_id = wanted.id
        and (doubt.id is null or (label.date, label.id) >= (doubt.date, doubt.id))
      offset 0
    ) kept
    """)

  var labels_of = Map<Int, List<LabelRow>>()
  for row in take rows { labels_of.get_or_insert(row.specimen_id, []).push(row) }
  labels_of
}

// Counts a layer's specimens by what their labels meant.
pub fn count_by_labels(edit tx: Tx, history: History, layer_id: Int) -> Map<List<Meaning>, Int> {
  var counts = Map<List<Meaning>, Int>()
  scan_layer(edit tx, layer_id, 0, specimen => {
    counts.increment(specimen.labels.map(label => meaning_of(history, label)))
    true
  })

  counts
}
