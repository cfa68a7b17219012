// What the catalog says under the classification of a chosen date.
import error
import format { Flat }
import json { Json }
import tasks
import time { Date }
import server/db { Page, Tx }
import server/http { SignedIn }
import server/verbs { Verbs }
import ./access { Bearer }
import ./catalog
import ./changes { Explanation }
import ./evidence { Status }
import ./fauna { Group, SpeciesList }
import ./fields
import ./layers { Layer }
import ./queries { AsOf, Period, Question, Window }
import ./refusals
import ./taxonomy { History, Meaning, OutOfUse, Wording }
import ./translation { Translation, translate }
import ./turns { in_turn }

pub fn add_routes(edit router: http.Router<Bearer>) {
  router.query("GET /species", show_classification)
  router.query("GET /translation", translate_name)

  // These go through every label in a layer.
  router.with(http.Options { cpu: 20s }, group => {
    group.read("GET /layers/:id/species", list_species)
    group.read("GET /layers/:id/changes", explain_changes)
    group.read("GET /layers/:id/specimens", list_specimens)
    group.read("GET /layers/:id/review", list_for_review)
  })
}

data Classification is Json { on: Date, species: List<Text> }

fn show_classification(_: SignedIn<Bearer>, edit tx: Tx, as_of: AsOf) -> Classification {
  history = catalog.history(edit tx)
  on = as_of.date()
  Classification { on, species: history.names_at(history.stage_on(on)) }
}

data Answer is Json { name: Text, from: Date, to: Date, translation: Translation }

// Translates a label that needn't be on file.
fn translate_name(_: SignedIn<Bearer>, edit tx: Tx, asked: Question) -> Answer {
  history = catalog.history(edit tx)
  read_at = history.stage_on(asked.from)
  meaning = history.meaning(asked.name, read_at)
    else fail refusals.unknown_name(OutOfUse { rank: :species, name: asked.name }, asked.from)

  to = asked.to else fields.today()
  weighed = evidence.weigh(history, [:species(meaning)])
  translated = translate(history, weighed, read_at, history.stage_on(to))
  Answer { name: asked.name, from: asked.from, to, translation: translated }
}

// What a report on a whole layer needs. It's read first, so that no transaction stays open during
// the work.
data Collection { layer: Layer, history: History, counts: Map<List<Meaning>, Int> }

fn read_collection(layer_id: Int) -> Collection {
  db.snapshot(tx => {
    layer = layers.find(edit tx, layer_id)
    history = catalog.history(edit tx)
    counts = catalog.count_by_labels(edit tx, history, layer_id)
    Collection { layer, history, counts }
  })
}

fn Collection.groups(self) -> List<Group> {
  claim result.sum(group => group.specimens) == @counts.values().sum()

  @counts.map((labels, specimens) => Group { labels, specimens })
}

data LayerList is Json { layer: Layer, on: Date, list: Flat<SpeciesList> }

fn list_species(_: SignedIn<Bearer>, request: http.Request, id: Int, as_of: AsOf) -> LayerList {
  in_turn(:reports, () => {
    (found, on) = (read_collection(id), as_of.date())
    list = request.compute(
      () => fauna.species_list(found.history, found.groups(), found.history.stage_on(on))
    )
    LayerList { layer: found.layer, on, list: Flat(list) }
  })
}

data LayerChanges is Json { layer: Layer, from: Date, to: Date, explanation: Flat<Explanation> }

fn explain_changes(
  _: SignedIn<Bearer>,
  request: http.Request,
  id: Int,
  period: Period,
) -> LayerChanges {
  in_turn(:reports, () => {
    (found, from, to) = (read_collection(id), period.from, period.to else fields.today())
    history = found.history
    explanation = request.compute(() => {
      changes.explain(history, found.groups(), history.stage_on(from), history.stage_on(to))
    })

    LayerChanges { layer: found.layer, from, to, explanation: Flat(explanation) }
  })
}

// `label` is the specimen's newest.
data Entry is Json { id: Int, number: Text, label: Wording, translation: Translation }

fn list_specimens(_: SignedIn<Bearer>, id: Int, as_of: AsOf, window: Window) -> Page<Entry> {
  in_turn(:reports, () => db.snapshot(tx => {
    page_of_specimens(edit tx, id, as_of.date(), window, _ => true)
  }))
}

// The specimens that need another look.
fn list_for_review(_: SignedIn<Bearer>, id: Int, as_of: AsOf, window: Window) -> Page<Entry> {
  in_turn(:reports, () => db.snapshot(tx => {
    page_of_specimens(edit tx, id, as_of.date(), window, status => status is :ambiguous)
  }))
}

fn page_of_specimens(
  edit tx: Tx,
  layer_id: Int,
  on: Date,
  window: Window,
  is_wanted: fn(Status) -> Bool,
) -> Page<Entry> {
  _ = layers.find(edit tx, layer_id)
  history = catalog.history(edit tx)
  stage = history.stage_on(on)
  var items = List<Entry>(), next: Text? = none

  // so that specimens which are labeled alike are weighed once
  var unwanted = Set<List<Meaning>>()
  catalog.scan_layer(edit tx, layer_id, window.after else 0, specimen => {
    labels = specimen.labels.map(each => catalog.meaning_of(history, each))
    if unwanted.has(labels) { return true }
    if not tasks.yield_now() { fail error.new(504, "the report was cut short") }
    weighed = evidence.weigh(history, labels)
    if not is_wanted(weighed.verdict_at(stage).status) {
      unwanted.add(labels)
      return true
    }

    if items.size == window.limit {
      next = "{items[items.size - 1].id}"
      return false
    }

    newest = specimen.labels[0]
    items.push(Entry {
      id: specimen.id,
      number: specimen.number,
      label: newest.wording,
      translation: translate(history, weighed, history.stage_of(newest), stage),
    })

    true
  })

  Page { items, next }
}
