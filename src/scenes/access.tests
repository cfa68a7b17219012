// Who may call the server, and what each of them may change (rules 7 to 10).
import json
import random
import sql
import tasks
import server/access_test { Customer }
import server/db { Schema }
import server/scenarios { TestClient, anonymous, wait }
import server/test_db
import ./api {
  add_account, add_label, add_layer, add_researcher, add_specimen, adding, admin, batch, decide,
  decide_all, every_account, give_token, is_refused, plain, with_layer, with_token,
}
import ../access
import ../database
import ../main { with_old_database, with_server }

with main

// ## Accounts and their tokens

test "the admin hands out tokens, and a new token ends the last one" {
  with_server(() => {
    ann = add_researcher("ann")
    expect ann.get("/layers").status() == 200 and anonymous().get("/layers").status() == 401
    expect ann.post("/accounts", `{"name":"bo","role":"curator"}`).status() == 403
    expect ann.post("/accounts/2/token", "").status() == 403
    expect admin().post("/accounts/2/token", "").status() == 201
    expect ann.get("/layers").status() == 401
  })
}

test "anyone who is signed in can list the accounts, in pages" {
  with_server(() => {
    _ = add_account("Curator", "curator")
    ann = add_researcher("Researcher")
    expect admin().post("/accounts", `{"name":"Visitor","role":"researcher"}`).status() == 201
    first = ann.get("/accounts?limit=3")
    expect List.filled_by(first.int_at("items.size"), at => first.json_at("items.{at}")) == [
      `{"id":1,"name":"admin","role":"curator","has_token":true}`,
      `{"id":2,"name":"Curator","role":"curator","has_token":true}`,
      `{"id":3,"name":"Researcher","role":"researcher","has_token":true}`,
    ]

    last = ann.get("/accounts?limit=3&after={first.text_at("next")}")
    expect last.json_at("items")
      == `[{"id":4,"name":"Visitor","role":"researcher","has_token":false}]`
    expect not last.body.contains(`"next":"`)
    expect anonymous().get("/accounts").status() == 401
  })
}

test "an ended token stops working, and its account and records stay for a new one" {
  with_server(() => {
    (bo, ann) = (add_account("Curator", "curator"), add_researcher("Researcher"))
    expect decide("1950 describe > A", bo).status() == 201
    for _ in 0..2 { expect admin().delete("/accounts/2/token").status() == 204 }
    expect bo.get("/layers").status() == 401
    expect ann.get("/accounts").json_at("items.1")
      == `{"id":2,"name":"Curator","role":"curator","has_token":false}`
    expect ann.get("/decisions").int_at("items.0.recorded_by") == 2
    expect admin().delete("/accounts/99/token").status() == 404

    back = give_token(2, "Curator again")
    expect back.get("/layers").status() == 200 and bo.get("/layers").status() == 401
    statuses = tasks.map_index(2, i => {
      if i == 0 {
        return decide("1960 rename A > B", back.with_slow_body(800ms)).status()
      }

      wait(400ms)
      admin().delete("/accounts/2/token").status()
    })

    expect statuses == [401, 204] and ann.get("/decisions").int_at("items.size") == 1
  })
}

test "the admin's account can't have a token made or ended" {
  with_server(() => {
    before = test_db.rows(every_account)
    expect is_refused(admin().post("/accounts/1/token", ""), 409, "admin_account")
    expect is_refused(admin().delete("/accounts/1/token"), 409, "admin_account")
    expect admin().get("/layers").status() == 200 and test_db.rows(every_account) == before
  })
}

// What a build that let account 1 have a token could have saved.
const old_rows: Sql = """
  update account set token_hash = sha256('00000000000000000000000000000001') where id = 1;
  insert into account (name, role, token_hash)
  values ('bo', 'curator', sha256('00000000000000000000000000000002'));
  insert into decision (date, kind, from_names, to_names, recorded_by)
  values ('1950-01-01', 'describe', array[]::text[], array['A'], 1)
  """

test "a token that an older build made for account 1 is refused, and the others still work" {
  // That build had six migrations. A copy of it may also go on serving after the upgrade.
  migrated = each(6, database.Migrations.steps.size)
  with_old_database(old_rows, migrated, () => {
    (stale, bo) = (with_token("stale", 1.zero_pad(32)), with_token("bo", 2.zero_pad(32)))
    expect decide("1960 rename A > B", bo).int_at("recorded_by") == 2
    expect bo.post("/accounts", `{"name":"Spare","role":"curator"}`).status() == 403
    expect stale.get("/layers").status() == 401
    expect decide("1970 rename B > C", stale).status() == 401
    expect stale.post("/accounts/2/token", "").status() == 401

    decisions = admin().get("/decisions")
    expect decisions.int_at("items.size") == 2 and decisions.int_at("items.0.recorded_by") == 1
    if migrated == 6 {
      expect test_db.rows("select id::text from account where token_hash is not null") == [["2"]]
    }
  })
}

// ## Roles

test "nobody but the admin can add an account or change a token, and the rest keep their rights" {
  with_server(() => {
    (bo, ann) = (add_account("Curator", "curator"), add_researcher("Researcher"))
    before = test_db.rows(every_account)
    for caller in [bo, ann] {
      for id in [1, 2, 3, 99] {
        expect caller.post("/accounts/{id}/token", "").status() == 403
        expect caller.delete("/accounts/{id}/token").status() == 403
      }

      expect caller.post("/accounts", `{"name":"Spare","role":"curator"}`).status() == 403
      expect caller.post("/accounts", `{"name":`).status() == 403
    }

    expect ann.get("/layers").status() == 200
    expect bo.post("/layers", `{"name":"Bat Ledge"}`).status() == 201
    described =
      bo.post("/decisions", `{"date":"1950-06-01","kind":"describe","to":["Wamboo major"]}`)
    expect described.status() == 201 and described.int_at("recorded_by") == 2
    expect before.size == 3 and test_db.rows(every_account) == before
  })
}

test "every kind of decision is refused from a researcher, and accepted from any curator" {
  with_server(() => {
    (ann, bo) = (add_researcher("ann"), add_account("bo", "curator"))
    for line in [
      "1950 describe > A B",
      "1960 merge A B > M",
      "1970 rename M > N",
      "1980 restore N > A B",
      "1990 split A > A C",
    ] {
      before = ann.get("/decisions").body
      expect decide(line, ann).status() == 403 and decide(line, anonymous()).status() == 401
      expect ann.get("/decisions").body == before
      expect decide(line, bo).int_at("recorded_by") == 3
    }

    expect ann.delete("/decisions/5").status() == 403 and bo.delete("/decisions/5").status() == 204
  })
}

const every_hash: Sql = """
  select encode(token_hash, spelling) from account, unnest(array['hex', 'base64']) spelling
  where token_hash is not null
  """

fn set_up_team(name: Str) -> Customer {
  (researcher, layer) = (add_researcher(name), add_layer(name).int_at("id"))
  decide_all([
    "1950 describe > {name}",
    "1970 split {name} > {name} {name}2",
    "1975 merge {name} {name}2 > {name}",
    "1980 restore {name} > {name} {name}2",
    "1985 rename {name}2 > {name}4",
    "1990 describe > {name}3",
  ])

  expect decide("1995 describe > {name}5", citation: name).status() == 201
  first = add_specimen(name, plain("1960 {name}"), researcher, layer).int_at("id")
  _ = add_label(first, plain("1965 {name}"), researcher)
  for at, form in [
    json.object().put("name", name).put("cf", true),
    json.object().put("one_of", [copy name, "{name}3"]),
    json.object().put("genus", name).put("follows", "1960-01-01"),
  ] {
    label = form.put("date", "2000-01-01").put("identified_by", name).finish()
    id = add_specimen("{name} {at}", label, researcher, layer).int_at("id")
    expect add_label(id, label, researcher).status() == 201
  }

  revision = batch(adding([
    "2001 split {name} > {name} {name}6",
    "2002 merge {name} {name}6 > {name}",
    "2003 restore {name} > {name} {name}6",
    "2004 rename {name}6 > {name}7",
  ]))

  moved = json.object().put("id", revision.int_at("added.3.id")).put("date", "2005-01-01")
  expect batch("\{\"correct\":[{moved.put("citation", name).finish()}]}").status() == 200
  _ = researcher.get("/translation?name={name}&from=1960-01-01")
  _ = researcher.get("/layers/{layer}/changes?from=1960-01-01")
  colleague = add_account("{name} the curator", "curator")
  Customer {
    people: [copy colleague, copy researcher],
    staff: [admin()],
    staff_only: ["POST PUT PATCH DELETE /accounts/*"],
    refused: [(researcher, "POST PUT PATCH DELETE /* except /specimens /specimens/:id/labels")],
    never_changes: [([copy colleague, copy researcher], every_account)],
    never_sees: [([admin(), colleague, researcher], every_hash)],
  }
}

// This finds the routes by itself, so it covers any that are added.
test "a researcher can only add specimens and labels, and only the admin changes an account" {
  set_time_limit(10m)
  access_test.run(with_server, set_up_team, [:shared("/*")], read_rows: test_db.rows)
}

// ## A token that's ended during a write

test "a curator whose token is ended can't get another by a request that was on its way" {
  with_server(() => {
    bo = add_account("bo", "curator").with_slow_body(800ms)
    statuses = tasks.map_index(2, i => {
      if i == 0 { return bo.post("/accounts/2/token", `{    }`).status() }
      wait(400ms)
      admin().post("/accounts/2/token", "").status()
    })

    expect statuses == [403, 201]
  })
}

test "a write that a curator may make is saved, unless its token is ended while it's on its way" {
  (method, path, body) = each(
    ("POST", "/accounts", `{"name":"cy","role":"curator"}`),
    ("POST", "/accounts/1/token", `{    }`),
    ("DELETE", "/accounts/3/token", `{    }`),
    ("POST", "/layers", `{"name":"Lime"}`),
    ("POST", "/decisions", `{"date":"1990-01-01","kind":"describe","to":["C"]}`),
    ("POST", "/specimens", `{"number":"F2","layer_id":1,"label":{"name":"A","date":"1960-01-01"}}`),
    ("POST", "/specimens/1/labels", `{"name":"A","date":"1980-01-01"}`),
    ("POST", "/decisions/batch", `{"withdraw":[2]}`),
    ("PATCH", "/decisions/2", `{"citation":"Quill 1955"}`),
    ("DELETE", "/decisions/2", `{    }`),
    ("DELETE", "/specimens/1", `{    }`),
    ("DELETE", "/specimens/1/labels/2", `{    }`),
  )

  is_ended = each(true, false)
  (ending, done) = each(("POST", 201), ("DELETE", 204))
  with_layer(() => {
    decide_all(["1950 describe > A", "1955 describe > B"])
    id = add_specimen("F1", plain("1960 A")).int_at("id")
    _ = add_label(id, plain("1970 A"))
    bo = add_account("bo", "curator").with_slow_body(800ms)
    _ = add_researcher("ann")
    statuses = tasks.map_index(2, i => {
      if i == 0 { return bo.call(method, path, body).status() }
      wait(400ms)
      admin().call(ending, "/accounts/{if is_ended { 2 } else { 3 }}/token", "").status()
    })

    saved = match method {
      _ if path is "/decisions/batch" | "/specimens/1" => 200
      "POST" => 201
      "PATCH" => 200
      else => 204
    }

    answer = if path.starts_with("/accounts") { 403 } else if is_ended { 401 } else { saved }
    expect statuses == [answer, done]
  })
}

test "a curator who keeps writing while their token is ended saves nothing after that" {
  ending_turn = each(0..6)
  with_server(() => {
    bo = add_account("bo", "curator")
    replies = tasks.map_index(6, i => {
      if i != ending_turn { return decide("1950 describe > A{i}", bo) }
      expect admin().delete("/accounts/2/token").status() == 204
      admin().get("/decisions")
    })

    at_ending = replies[ending_turn]
    saved = at_ending.int_at("items.size")
    expect admin().get("/decisions").body == at_ending.body
    expect replies.count(reply => reply.status() == 201) == saved
    expect replies.count(reply => reply.status() == 401) == 5 - saved
  })
}

// ## Random attempts

// A plain model of access. `issued` has every token that was ever made, beginning with the admin's,
// and an account's `token` is a position in it.
data Member { role: Text, token: Int? = none }

data Roster { accounts: List<Member>, issued: List<TestClient> }

type Attempt = add(Text) | make_token(Int) | end_token(Int) | describe

fn Roster.holder_of(self, token: Int) -> Int? {
  @accounts.find_where(account => account.token == token).map(at => at + 1)
}

fn Roster.status_of(self, token: Int, attempt: Attempt) -> Int {
  holder = @holder_of(token) else return 401
  match attempt {
    :describe => if @accounts[holder - 1].role == "curator" { 201 } else { 403 }
    _ if token != 0 => 403
    :make_token(1) | :end_token(1) => 409
    :make_token(id) | :end_token(id) if id > @accounts.size => 404
    :add(_) | :make_token(_) => 201
    :end_token(_) => 204
  }
}

fn Roster.try_with(edit self, token: Int, attempt: Attempt, name: Str) {
  caller = copy @issued[token]
  reply = match attempt {
    :add(role) =>
      caller.post("/accounts", json.object().put("name", name).put("role", role).finish())
    :make_token(id) => caller.post("/accounts/{id}/token", "")
    :end_token(id) => caller.delete("/accounts/{id}/token")
    :describe => decide("1950 describe > {name}", caller)
  }

  expect reply.status() == @status_of(token, attempt)
  if reply.status() >= 400 { return }
  match attempt {
    :add(role) => @accounts.push(Member { role })
    :make_token(id) => {
      @accounts[id - 1].token = @issued.size
      @issued.push(with_token(name, reply.text_at("token")))
    }
    :end_token(id) => @accounts[id - 1].token = none
    :describe => expect @holder_of(token) == reply.int_at("recorded_by")
  }
}

test "whatever anyone tries, only the tokens that the admin has left in force work" {
  set_time_limit(120s)
  seed = each(0..8)
  with_server(() => {
    var rng = random.new(seed)
    var roster = Roster { accounts: [Member { role: "curator", token: 0 }], issued: [admin()] }
    for step in 0..80 {
      id = 1 + rng.below(roster.accounts.size + 1)
      attempt: Attempt = match rng.below(10) {
        0 => :add("curator")
        1 => :add("researcher")
        2..=5 => :make_token(id)
        6..=7 => :end_token(id)
        else => :describe
      }

      token = if rng.below(3) == 0 { 0 } else { rng.below(roster.issued.size) }
      roster.try_with(token, attempt, "N{step}")
      listed = json.decode<List<access.Account>>(admin().get("/accounts").json_at("items"))
      expect listed.map(account => (copy account.role.name, account.has_token))
        == roster.accounts.map(account => (copy account.role, account.token is not none))
    }

    for token, caller in roster.issued {
      expect caller.get("/layers").status()
        == if roster.holder_of(token) is none { 401 } else { 200 }
    }
  })
}
