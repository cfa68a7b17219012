// What the scenes in this folder share: short ways to call the server, and to read its replies.
import json
import sql
import server/scenarios { Reply, TestClient, as_user }
import ../helpers
import ../main { admin_token, with_server }

// ## Catalogs to start from

// Begins a scene with a catalog that has just layer 1.
pub fn with_layer(scene: fn()) {
  with_server(() => {
    expect add_layer("Ledge").int_at("id") == 1
    scene()
  })
}

// Describes A and B, and puts a specimen of each in layer 1.
pub fn set_up_two_species() {
  decide_all(["1950 describe > A B"])
  expect add_specimen("F1", plain("1980 A")).int_at("id") == 1
  expect add_specimen("F2", plain("2000 B")).int_at("id") == 2
}

// After `set_up_two_species`, F2's label needs B, so neither can be recorded without the other.
pub const the_pair: [Str] = ["1975 merge A B > A", "1992 restore A > A B"]

// ## Callers

pub fn with_token(name: Str, token: Str) -> TestClient {
  as_user(name).with_header("authorization", "Bearer {token}")
}

pub fn admin() -> TestClient { with_token("admin", admin_token) }

// The admin is also the one curator that a new catalog has.
pub fn curator() -> TestClient { admin() }

pub fn add_researcher(name: Str) -> TestClient { add_account(name, "researcher") }

pub fn add_account(name: Str, role: Str) -> TestClient {
  body = json.object().put("name", name).put("role", role).finish()
  give_token(admin().post("/accounts", body).int_at("id"), name)
}

pub fn give_token(id: Int, name: Str) -> TestClient {
  with_token(name, admin().post("/accounts/{id}/token", "").text_at("token"))
}

// ## Writes

pub fn add_layer(name: Str) -> Reply {
  curator().post("/layers", json.object().put("name", name).finish())
}

// Makes the JSON for a line such as "1980 merge A B > M" or "1985-03-01 describe > Yalka_nova".
pub fn decision_json(line: Str, citation: Str? = none) -> Text {
  decision = helpers.decision(line)
  var body = json.object().put("date", decision.date).put("kind", decision.kind)
  if citation is some(cited) { body = body.put("citation", cited) }
  body.put("from", decision.from).put("to", decision.to).finish()
}

pub fn decide(line: Str, client: TestClient = curator(), citation: Str? = none) -> Reply {
  client.post("/decisions", decision_json(line, citation))
}

pub fn decide_all(lines: [Str]) {
  for line in lines { expect decide(line).status() == 201 }
}

pub fn correct(id: Int, body: Str, client: TestClient = curator()) -> Reply {
  client.patch("/decisions/{id}", body)
}

pub fn move(id: Int, date: Str) -> Reply { correct(id, json.object().put("date", date).finish()) }

pub fn batch(body: Str, client: TestClient = curator()) -> Reply {
  client.post("/decisions/batch", body)
}

// A batch that adds decisions such as "1980 merge A B > M".
pub fn adding(lines: [Str], withdraw: [Int] = []) -> Text {
  added = lines.map(line => decision_json(line))
  "\{\"add\":[{added.join(",")}],\"withdraw\":{json.encode(withdraw)}}"
}

// Makes the JSON for a plain label, such as "1960 A" or "1961-03-02 Wamboo major".
pub fn plain(label: Str) -> Text {
  (date, name) = label.cut(' ')
  json.object().put("name", name else "").put("date", helpers.date_in(date)).finish()
}

pub fn add_specimen(
  number: Str,
  label: Str,
  client: TestClient = curator(),
  layer: Int = 1,
) -> Reply {
  body = "\{\"number\":{json.quote(number)},\"layer_id\":{layer},\"label\":{label}}"
  client.post("/specimens", body)
}

pub fn add_label(specimen_id: Int, label: Str, client: TestClient = curator()) -> Reply {
  client.post("/specimens/{specimen_id}/labels", label)
}

// ## Reads

pub fn names_on(date: Str) -> Text { curator().get("/species?on={date}").json_at("species") }

// Layer 1's species list.
pub fn list_in(year: Int) -> Reply { curator().get("/layers/1/species?on={year}-01-01") }

// From the newest.
pub fn overruled(specimen_id: Int) -> List<Bool> {
  labels = json.parse(curator().get("/specimens/{specimen_id}").body)
  labels.at("labels").items().map(label => label.at("is_overruled").bool())
}

// ## Replies

pub fn is_refused(reply: Reply, status: Int, code: Str) -> Bool {
  reply.status() == status and reply.text_at("code") == code
}

pub fn ids_at(reply: Reply, list: Str) -> List<Int> {
  List.filled_by(reply.int_at("{list}.size"), at => reply.int_at("{list}.{at}.id"))
}

pub fn numbers_in(page: Reply) -> Text {
  List.filled_by(page.int_at("items.size"), at => page.text_at("items.{at}.number")).join(" ")
}

// ## Translations

// A translation, in a form that's short to compare. The name "?" stands for an undescribed species.
pub data Translated { status: Text, names: List<Text>, blamed_id: Int?, uncertain_label: Bool? }

pub fn settled(name: Str) -> Translated {
  Translated { status: "settled", names: [copy name], blamed_id: none, uncertain_label: none }
}

// With no decision to cite, the label is to blame.
pub fn ambiguous(names: [Text], blamed_id: Int?) -> Translated {
  uncertain_label: Bool? = if blamed_id is none { true } else { none }
  Translated { status: "ambiguous", names, blamed_id, uncertain_label }
}

pub fn translation_at(reply: Reply, path: Str) -> Translated {
  doc = json.parse(reply.json_at(path))
  unnamed: List<Text> = if doc.at("may_be_undescribed").bool() { ["?"] } else { [] }
  Translated {
    status: doc.at("status").text(),
    names: unnamed + doc.at("candidates").decode<List<Text>>(),
    blamed_id: doc.at("ambiguous_because").at("id").opt_int(),
    uncertain_label: doc.at("uncertain_label").opt_bool(),
  }
}

// The translation on a specimen's own page, as of a year's January 1, or else today.
pub fn translation_of(specimen_id: Int, year: Int? = none) -> Translated {
  query = year.map(chosen => "?on={chosen}-01-01") else ""
  translation_at(curator().get("/specimens/{specimen_id}{query}"), "translation")
}

// ## The log

// The end of the one audit line since then, such as this of a curator's:
//
//     DELETE /decisions/:id caller sum:c7d11af78a89fffb on 7
pub fn audited(since: scenarios.Checkpoint) -> Text {
  attempts = since.log_lines().filter_map(line => copy line.cut_text("audit: attempt ").1)
  expect attempts.size == 1
  attempts[0].words().list()[1..].join(" ")
}

// ## Rows, for showing that a request left them alone

pub const every_account: Sql = "select account::text from account order by id"

pub const every_decision: Sql = "select decision::text from decision order by id"

pub const every_other_record: Sql = """
  select label::text from label union all select specimen::text from specimen
  union all select layer::text from layer union all select account::text from account order by 1
  """
