// What the catalog says under the classification of a chosen date.
import format { Flat }
import json { Json }
import time { Date }
import server/db { Tx }
import server/http { SignedIn }
import server/verbs { Verbs }
import ./catalog
import ./evidence
import ./fauna { SpeciesList }
import ./fields { AsOf, Name }
import ./layers { Layer }
import ./refusals
import ./translation { Translation, translate }

pub fn add_routes(edit router: http.Router<Text>) {
  router.query("GET /translation", translate_name)

  // These go through every label in a layer.
  router.with(http.Options { cpu: 20s }, group => {
    group.query("GET /layers/:id/species", list_species)
  })
}

data Question is http.Query { name: Name, from: Date, to: Date? = none }
data Answer is Json { name: Text, from: Date, to: Date, translation: Translation }

// Translates a label that needn't be on file.
fn translate_name(_: SignedIn<Text>, edit tx: Tx, asked: Question) -> Answer {
  history = catalog.history(edit tx)
  meaning = history.meaning(asked.name, history.stage_on(asked.from))
    else fail refusals.unknown_name(asked.name, asked.from)

  to = asked.to else fields.today()
  translated = translate(history, evidence.weigh(history, [meaning]), history.stage_on(to))
  Answer { name: asked.name, from: asked.from, to, translation: translated }
}

data LayerList is Json { layer: Layer, on: Date, list: Flat<SpeciesList> }

fn list_species(_: SignedIn<Text>, edit tx: Tx, id: Int, as_of: AsOf) -> LayerList {
  layer = layers.find(edit tx, id)
  (history, on) = (catalog.history(edit tx), as_of.date())
  groups = catalog.groups_in(edit tx, history, id)
  LayerList { layer, on, list: Flat(fauna.species_list(groups, history.stage_on(on))) }
}
