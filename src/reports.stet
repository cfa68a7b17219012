// What the catalog says under the classification of a chosen date.
import format { Flat }
import json { Json }
import time { Date }
import server/db { Tx }
import server/http { SignedIn }
import server/verbs { Verbs }
import ./catalog
import ./fauna { SpeciesList }
import ./fields { AsOf }
import ./layers { Layer }

pub fn add_routes(edit router: http.Router<Text>) {
  // These go through every label in a layer.
  router.with(http.Options { cpu: 20s }, group => {
    group.query("GET /layers/:id/species", list_species)
  })
}

data LayerList is Json { layer: Layer, on: Date, list: Flat<SpeciesList> }

fn list_species(_: SignedIn<Text>, edit tx: Tx, id: Int, as_of: AsOf) -> LayerList {
  layer = layers.find(edit tx, id)
  (history, on) = (catalog.history(edit tx), as_of.date())
  groups = catalog.groups_in(edit tx, history, id)
  LayerList { layer, on, list: Flat(fauna.species_list(groups, history.stage_on(on))) }
}
