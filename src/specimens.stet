// Specimens, and the labels that researchers give them. Every specimen has at least one label.
import error
import format { Flat }
import json { Json }
import sql { Row }
import time { Date }
import server/db { Tx }
import server/http { Created, SignedIn }
import server/row
import server/row_ids { Id }
import server/verbs { Verbs }
import ./access { Bearer, Curator, Labels, Researcher, Specimens }
import ./catalog
import ./evidence
import ./fields { Name, NewName, RecordDate }
import ./queries { AsOf }
import ./refusals
import ./taxonomy { History, Usage, Wording }
import ./translation { Translation, translate }
import ./turns { in_turn }

pub fn add_routes(edit router: http.Router<Bearer>) {
  router.change("POST /specimens", add_specimen)
  router.change("POST /specimens/:id/labels", add_label)
  router.change("DELETE /specimens/:id", withdraw_specimen)
  router.change("DELETE /specimens/:id/labels/:label_id", withdraw_label)

  // This may go through the whole history for each label.
  router.with(http.Options { cpu: 20s }, group => group.read("GET /specimens/:id", show_specimen))
}

// A species list reads every label in its layer.
const max_specimens_per_layer = 50_000
const max_labels_per_specimen = 20

data Specimen is Json, Row { id: Id<Specimens>, number: Text, layer_id: Int }

data Label is Json, Row {
  id: Id<Labels>,
  wording: Flat<Wording>,
  identified_by: Text?,
  recorded_by: Int,
}

type Choices = List<Name>
  where 2 <= it.size <= 20 and Set.of(it).size == it.size, "must have 2 to 20 different names"

type Genus = Name where not it.has(' '), "can't have a space"

data NewLabel is Json {
  name: Name? = none,
  cf: Bool = false,
  one_of: Choices? = none,
  genus: Genus? = none,
  date: RecordDate,
  follows: RecordDate? = none,
  identified_by: Name? = none,
}
  where [name is none, one_of is none, genus is none].count(is_absent => not is_absent) == 1,
    "must have exactly one of `name`, `one_of` and `genus`",
    name is not none or not cf, "`cf` goes only with a `name`",
    follows is none or (follows is some(day) and day < date), "`follows` must be before `date`"

fn NewLabel.wording(self) -> Wording {
  Wording {
    name: @name,
    cf: if @cf { true } else { none },
    one_of: @one_of.map(names => names.map(name => Text(name))),
    genus: @genus,
    date: @date,
    follows: @follows,
  }
}

data NewSpecimen is Json { number: NewName, layer_id: Int, label: NewLabel }

fn add_specimen(researcher: Researcher, edit tx: Tx, new: NewSpecimen) -> Created<Specimen> {
  held = tx.one<Int>("""
    select (select count(*) from {access.specimens()} where layer_id = layer.id)
    from {access.layers()} where id = {new.layer_id}
    """)
    else fail error.new(422, "there's no layer {new.layer_id}", code: "unknown_layer")

  if held >= max_specimens_per_layer {
    fail error.conflict(
      "a layer can hold only {max_specimens_per_layer} specimens",
      code: "over_quota",
    )
  }

  added = tx.execute_one<Specimen>("""
    insert into {access.specimens_to_add(researcher)} (number, layer_id)
    values ({new.number}, {new.layer_id})
    on conflict (number) do nothing returning *
    """)
    else fail error.conflict("a specimen already has that number", code: "specimen_exists")

  _ = save_label(researcher, edit tx, added, new.label)
  Created(added)
}

fn add_label(researcher: Researcher, edit tx: Tx, id: Int, new: NewLabel) -> Created<Label> {
  specimen = error.found(tx.find<Specimen>(access.specimens(), id))
  if count_labels(edit tx, id) >= max_labels_per_specimen {
    fail error.conflict(
      "a specimen can have only {max_labels_per_specimen} labels",
      code: "over_quota",
    )
  }

  Created(save_label(researcher, edit tx, specimen, new))
}

fn count_labels(edit tx: Tx, specimen_id: Int) -> Int {
  row.required(
    tx.one<Int>("select count(*) from {access.labels()} where specimen_id = {specimen_id}")
  )
}

// A label is kept as it was written, since a backdated decision can change what it meant.
fn save_label(researcher: Researcher, edit tx: Tx, specimen: Specimen, new: NewLabel) -> Label {
  claim before access.labels_to_add(_) {
    any taxonomy.History.interpret(_, usage) returned _ { usage.wording == new.wording() }
  }

  fields.refuse_future(new.date)
  (history, wording) = (catalog.history(edit tx), new.wording())
  last_decision_id = history.decisions.map(decision => decision.id).max() else 0
  _ = history.interpret(Usage { wording, last_decision_id }) catch unknown {
    fail refusals.unknown_name(unknown, wording.day())
  }

  row.required(tx.execute_one<Label>("""
    insert into {access.labels_to_add(researcher)}
      (specimen_id, name, cf, one_of, genus, date, follows, last_decision_id, identified_by,
        recorded_by)
    values ({specimen.id}, {wording.name}, {wording.cf},
      nullif({wording.one_of else []}::text[], array[]::text[]), {wording.genus}, {wording.date},
      {wording.follows}, {last_decision_id}, {new.identified_by}, {researcher.account_id})
    returning *
    """))
}

// All that a curator needs to type a specimen back in.
data Withdrawn is Json { specimen: Flat<Specimen>, labels: List<Label> }

// A repeat gets this too, though its rows are gone, since the first reply may have been lost.
Withdrawn is row_ids.Searchable {
  skip specimen
  skip labels
}

// These two are for records that were entered by mistake. A change of mind is another label.
fn withdraw_specimen(curator: Curator, edit tx: Tx, id: Int) -> Withdrawn {
  labels = labels_of(edit tx, id).map(stored => copy stored.label)
  specimen = error.found(
    tx.execute_one<Specimen>(
      "delete from {access.specimens_to_remove(curator)} where id = {id} returning *"
    )
  )

  Withdrawn { specimen: Flat(specimen), labels }
}

fn withdraw_label(curator: Curator, edit tx: Tx, id: Int, label_id: Int) {
  tx.must_change(
    "delete from {access.labels_to_remove(curator)} where id = {label_id} and specimen_id = {id}"
  )

  if count_labels(edit tx, id) == 0 {
    fail error.conflict("a specimen has to keep at least one label", code: "last_label")
  }
}

data StoredLabel is Row { label: Label, last_decision_id: Int }

fn StoredLabel.usage(self) -> Usage {
  Usage { wording: @label.wording.value, last_decision_id: @last_decision_id }
}

// From the newest. Reports get the same order from `catalog.newest_first`.
fn labels_of(edit tx: Tx, specimen_id: Int) -> List<StoredLabel> {
  tx.all<StoredLabel>(
    "select * from {access.labels()} where specimen_id = {specimen_id} order by date desc, id desc"
  )
}

data LabelView is Json { label: Flat<Label>, is_overruled: Bool }

data SpecimenView is Json {
  specimen: Flat<Specimen>,
  on: Date,
  translation: Translation,
  labels: List<LabelView>,
}

fn show_specimen(_: SignedIn<Bearer>, request: http.Request, id: Int, as_of: AsOf) -> SpecimenView {
  in_turn(:specimens, () => {
    (specimen, labels, history) = db.snapshot(tx => {
      found = error.found(tx.find<Specimen>(access.specimens(), id))
      (found, labels_of(edit tx, id), catalog.history(edit tx))
    })

    on = as_of.date()
    request.compute(() => view_of(specimen, labels, history, on))
  })
}

fn view_of(specimen: Specimen, labels: [StoredLabel], history: History, on: Date) -> SpecimenView {
  weighed =
    evidence.weigh(history, labels.map(each => { catalog.meaning_of(history, each.usage()) }))

  read_at = history.stage_of(labels[0].usage())
  SpecimenView {
    specimen: Flat(specimen),
    on,
    translation: translate(history, weighed, read_at, history.stage_on(on)),
    labels: List.filled_by(labels.size, at => {
      LabelView { label: Flat(labels[at].label), is_overruled: at >= weighed.labels_used }
    }),
  }
}
