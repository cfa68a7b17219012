// The rock layers that specimens come from.
import error
import json { Json }
import sql { Row }
import server/db { Page, Tx }
import server/http { Created, SignedIn }
import server/row_ids { Id }
import server/verbs { Verbs }
import ./access { Bearer, Curator, Layers }
import ./fields { NewName }
import ./queries { Paging }

pub fn add_routes(edit router: http.Router<Bearer>) {
  router.read("GET /layers", list_layers)
  router.change("POST /layers", add_layer)
}

pub data Layer is Json, Row { id: Id<Layers>, name: Text }

pub fn find(edit tx: Tx, id: Int) -> Layer { error.found(tx.find<Layer>(access.layers(), id)) }

fn list_layers(_: SignedIn<Bearer>, paging: Paging) -> Page<Layer> {
  db.page<Layer>(access.layers(), "id", paging.page())
}

data NewLayer is Json { name: NewName }

fn add_layer(curator: Curator, edit tx: Tx, new: NewLayer) -> Created<Layer> {
  added = tx.execute_one<Layer>("""
    insert into {access.layers_to_change(curator)} (name) values ({new.name})
    on conflict (name) do nothing returning *
    """)
    else fail error.conflict("a layer already has that name", code: "layer_exists")

  Created(added)
}
