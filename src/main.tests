// These tests run the real server beside an empty database, on a simulated network and clock.
import json
import keys { FakeKeys }
import server/db { Schema }
import server/scenarios { Reply, TestClient, anonymous, as_user }
import server/test_db

with scenarios

const admin_token: Str = "the admin's token for tests"

// The test database accepts any client, so its password is empty.
with Keys, KeyChecks =
  FakeKeys.with_keys([("DATABASE_URL", "".bytes), ("ADMIN_TOKEN", admin_token.bytes)])

fn with_server(scene: fn()) { test_db.run(main, database.Migrations.steps, scene) }

fn with_token(name: Str, token: Str) -> TestClient {
  as_user(name).with_header("authorization", "Bearer {token}")
}

fn curator() -> TestClient { with_token("admin", admin_token) }

fn add_researcher(name: Str) -> TestClient {
  body = json.object().put("name", name).put("role", "researcher").finish()
  id = curator().post("/accounts", body).int_at("id")
  with_token(name, curator().post("/accounts/{id}/token", "").text_at("token"))
}

fn is_refused(reply: Reply, status: Int, code: Str) -> Bool {
  reply.status() == status and reply.text_at("code") == code
}

// ## Accounts and layers

fn add_layer(name: Str) -> Int {
  curator().post("/layers", json.object().put("name", name).finish()).int_at("id")
}

test "only curators hand out tokens, and a new token ends the last one" {
  with_server(() => {
    ann = add_researcher("ann")
    expect ann.get("/layers").status() == 200 and anonymous().get("/layers").status() == 401
    expect ann.post("/accounts", `{"name":"bo","role":"curator"}`).status() == 403
    expect ann.post("/accounts/2/token", "").status() == 403
    expect curator().post("/accounts/2/token", "").status() == 201
    expect ann.get("/layers").status() == 401
  })
}

test "curators add layers, each with a name of its own" {
  with_server(() => {
    ann = add_researcher("ann")
    id = add_layer("Bat Ledge")
    expect is_refused(curator().post("/layers", `{"name":"Bat Ledge"}`), 409, "layer_exists")
    expect curator().post("/layers", `{"name":" "}`).status() == 400
    expect ann.post("/layers", `{"name":"Low Lime"}`).status() == 403
    expect ann.get("/layers").json_at("items") == "[\{\"id\":{id},\"name\":\"Bat Ledge\"}]"
  })
}
