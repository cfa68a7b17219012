// The whole server against ledger.tests' plain model, on random histories (rules 1 to 6, and 11).
import json
import random
import tasks
import server/scenarios { Reply }
import ./api {
  Translated, add_label, add_specimen, batch, correct, curator, decide, decision_json, ids_at, move,
  names_on, translation_at, with_layer,
}
import ../fauna { Listed }
import ../helpers
import ../ledger { Change, Ledger, Reading, Record }
import ../main
import ../model

with main

// ## Sending the model's changes

fn date_of(day: Int) -> Text { "1970-01-{(day + 1).zero_pad(2)}" }

fn wording_json(label: ledger.Label, day: Int) -> Text {
  var body = match label.says {
    :name(name) => json.object().put("name", name)
    :cf(name) => json.object().put("name", name).put("cf", true)
    :one_of(names) => json.object().put("one_of", names)
    :genus(genus) => json.object().put("genus", genus)
  }

  body = body.put("date", date_of(day))
  if label.follows is some(followed) { body = body.put("follows", date_of(followed)) }
  body.finish()
}

fn line_of(decision: model.Decision, day: Int) -> Text {
  model.line_for(date_of(day), decision.kind, decision.from, decision.to)
}

fn batch_json(entries: [Change]) -> Text {
  var added = List<Text>(), corrected = List<Text>(), withdrawn = List<Int>()
  for entry in entries {
    match entry {
      :add(Record { day, content: :decision(decision), .. }) =>
        added.push(decision_json(line_of(decision, day)))
      :correct(record) => corrected.push(
        json.object().put("id", record.id()).put("date", date_of(record.day)).finish()
      )
      :withdraw(record) => withdrawn.push(record.id())
      else => panic("a batch only changes decisions")
    }
  }

  """
    \{"add":[{added.join(",")}],"correct":[{corrected.join(",")}],
    "withdraw":{json.encode(withdrawn)}}
    """
}

// A new specimen is given `number`, and goes in layer 1.
fn send(change: Change, number: Str) -> Reply {
  match change {
    :add(Record { day, content: :decision(decision), .. }) => decide(line_of(decision, day))
    :add(Record { day, content: :label(label), .. }) => {
      body = wording_json(label, day)
      if label.specimen == ledger.new_specimen {
        add_specimen(number, body)
      } else {
        add_label(label.specimen, body)
      }
    }
    :correct(record) => move(record.id(), date_of(record.day))
    :withdraw(record) => match record.content {
      :decision(_) => curator().delete("/decisions/{record.id()}")
      :label(label) => curator().delete("/specimens/{label.specimen}/labels/{record.id()}")
    }
    :withdraw_specimen(id) => curator().delete("/specimens/{id}")
    :batch(entries) => batch(batch_json(entries))
  }
}

// An accepted change, with the ids that the server gave it.
fn as_saved(change: Change, reply: Reply) -> Change {
  expect reply.status() == match change {
    :add(_) => 201
    :correct(_) | :batch(_) | :withdraw_specimen(_) => 200
    :withdraw(_) => 204
  }

  if change is :batch(entries) {
    var ids = ids_at(reply, "added")
    return :batch(entries.map(entry => {
      if entry is :add(record) { :add(record.saved_as(ids.remove(0))) } else { copy entry }
    }))
  }

  :add(record) = change else return change
  id = reply.int_at("id")
  :label(label) = record.content else return :add(record.saved_as(id))
  if label.specimen != ledger.new_specimen { return :add(record.saved_as(id)) }

  label_id = curator().get("/specimens/{id}").int_at("labels.0.id")
  content: ledger.Content = :label(ledger.Label { ..label, specimen: id })
  :add(Record { day: record.day, content }.saved_as(label_id))
}

// The server has to accept just the changes that the model does, and refuse the rest with its code.
fn make_change(edit filed: Ledger, edit rng: random.Rng, change: Change) {
  reply = send(change, "F{rng.below(1 << 40)}")
  if filed.refusal_of(change) is some(refusal) {
    expect (reply.status(), reply.text_at("code")) == refusal
  } else {
    filed = filed.with_change(as_saved(change, reply))
  }
}

fn make_random_changes(edit filed: Ledger, edit rng: random.Rng, count: Int) {
  for _ in 0..count {
    change = filed.random_change(edit rng)
    make_change(edit filed, edit rng, change)
  }
}

// ## Comparing what's on file

fn translated(reading: Reading, labels: [model.Label], day: Int) -> Translated {
  stage = reading.stage_on(day)
  names = reading.world.translate(labels, stage)
  status: Text = if names.size > 1 {
    "ambiguous"
  } else if names == ["?"] {
    "undescribed"
  } else {
    "settled"
  }

  blamed_id = reading.world.blame(labels, stage).map(cause => reading.decisions[cause - 1].id())
  uncertain_label: Bool? = if names.size > 1 and blamed_id is none { true } else { none }
  Translated { status, names, blamed_id, uncertain_label }
}

fn expect_specimens(reading: Reading, day: Int) {
  specimens = reading.labels.keys().sorted()
  listed = curator().get("/layers/1/specimens?on={date_of(day)}")
  expect ids_at(listed, "items") == specimens
  for at, id in specimens {
    expected = translated(reading, reading.labels_of(id), day)
    shown = curator().get("/specimens/{id}?on={date_of(day)}")
    expect translation_at(shown, "translation") == expected
    expect translation_at(listed, "items.{at}.translation") == expected

    newest_first = reading.labels[id].reversed()
    standing = reading.world.standing(reading.labels_of(id))
    (newest, _) = newest_first[0]
    :label(label) = newest.content else panic("a specimen's records are labels")
    expect listed.json_at("items.{at}.label") == wording_json(label, newest.day)
    expect ids_at(shown, "labels") == newest_first.map(((record, _)) => record.id())
    for age in 0..newest_first.size {
      expect shown.json_at("labels.{age}.is_overruled") == "{age >= standing.size}"
    }
  }

  expect ids_at(curator().get("/layers/1/review?on={date_of(day)}"), "items")
    == specimens.filter(id => translated(reading, reading.labels_of(id), day).names.size > 1)
}

fn translations_at(reading: Reading, stage: Int) -> List<List<Text>> {
  reading.labels.map((id, _) => reading.world.translate(reading.labels_of(id), stage))
}

fn expect_species_list(reading: Reading, day: Int) {
  expected = translations_at(reading, reading.stage_on(day))
  list = curator().get("/layers/1/species?on={date_of(day)}")
  expect list.int_at("specimens") == expected.size
  expect list.int_at("undescribed") == expected.count(names => names == ["?"])
  expect json.decode<List<Listed>>(list.json_at("species"))
    == helpers.certain_names(expected)
      .map(name => Listed { name, specimens: expected.count(names => names == [copy name]) })
}

// Compares the routes that go from one day to another.
fn expect_between(reading: Reading, from_day: Int, to_day: Int) {
  (from, to) = (reading.stage_on(from_day), reading.stage_on(to_day))
  period = "from={date_of(from_day)}&to={date_of(to_day)}"
  for name in reading.world.names_at(from) {
    expect translation_at(
      curator().get("/translation?name={name.percent_encode()}&{period}"),
      "translation",
    ) == translated(reading, [model.Label { stage: from, says: :name(name) }], to_day)
  }

  var causes = List<Int>()
  for stage in min(from, to)..max(from, to) {
    if translations_at(reading, stage) != translations_at(reading, stage + 1) {
      causes.push(reading.decisions[stage].id())
    }
  }

  if to < from { causes.reverse() }
  explained = curator().get("/layers/1/changes?{period}")
  expect List.filled_by(explained.int_at("steps.size"), at => {
    explained.int_at("steps.{at}.decision.id")
  }) == causes

  expect explained.int_at("from_length")
    == helpers.certain_names(translations_at(reading, from)).size
  expect explained.int_at("to_length") == helpers.certain_names(translations_at(reading, to)).size
}

fn expect_decisions(reading: Reading) {
  listed = curator().get("/decisions")
  expect ids_at(listed, "items") == reading.decisions.map(record => record.id())
  for at, record in reading.decisions {
    expect listed.text_at("items.{at}.date") == date_of(record.day)
  }
}

// Compares every route that reads the catalog, on every day.
fn expect_catalog(filed: Ledger, edit rng: random.Rng) {
  reading = filed.reading()
  expect_decisions(reading)
  for day in 0..=ledger.last_day {
    expect names_on(date_of(day)) == json.encode(reading.world.names_at(reading.stage_on(day)))
    expect_specimens(reading, day)
    expect_species_list(reading, day)
    expect_between(reading, day, rng.below(ledger.last_day + 1))
  }
}

// ## One change at a time

test "the server agrees with a plain list, through shared days, backdating and withdrawals" {
  set_time_limit(120s)
  seed = each(0..24)
  with_layer(() => {
    var rng = random.new(seed), filed = Ledger {}
    for _ in 0..2 {
      make_random_changes(edit filed, edit rng, 36)
      expect_catalog(filed, edit rng)
    }
  })
}

test "the server agrees with a plain list when each decision is tried on each day" {
  set_time_limit(120s)
  seed = each(100..116)
  with_layer(() => {
    var rng = random.new(seed), filed = Ledger {}
    make_random_changes(edit filed, edit rng, 60)
    for record in filed.reading().decisions {
      var days = List.filled_by(ledger.last_day + 1, day => day)
      rng.shuffle(edit days)
      for day in days {
        make_change(edit filed, edit rng, :correct(Record { ..record, day }))
      }
    }

    expect_catalog(filed, edit rng)
  })
}

test "the server agrees with a plain list on batches, which are judged only by where they lead" {
  set_time_limit(120s)
  seed = each(200..220)
  with_layer(() => {
    var rng = random.new(seed), filed = Ledger {}, only_allowed_whole = 0
    make_random_changes(edit filed, edit rng, 30)
    for _ in 0..60 {
      change = filed.random_batch(edit rng)
      if filed.is_only_allowed_whole(change) { only_allowed_whole += 1 }
      make_change(edit filed, edit rng, change)
      expect_decisions(filed.reading())
      make_random_changes(edit filed, edit rng, 1)
    }

    expect only_allowed_whole > 0
    expect_catalog(filed, edit rng)
  })
}

test "withdrawing any specimen shows each of its labels as it was entered, from the newest" {
  set_time_limit(120s)
  seed = each(300..306)
  with_layer(() => {
    var rng = random.new(seed), filed = Ledger {}
    make_random_changes(edit filed, edit rng, 60)
    for id, labels in filed.reading().labels {
      number = curator().get("/specimens/{id}").text_at("number")
      gone = curator().delete("/specimens/{id}")
      expect gone.int_at("id") == id and gone.text_at("number") == number
      expect gone.int_at("layer_id") == 1 and gone.int_at("labels.size") == labels.size
      for at, (record, _) in labels.reversed() {
        :label(label) = record.content else panic("a specimen's records are labels")
        entered = wording_json(label, record.day)
        expect gone.json_at("labels.{at}")
          == "\{\"id\":{record.id()},{entered[1..entered.size - 1]},\"recorded_by\":1}"
      }
    }
  })
}

// ## Two changes at once

fn refusal_in(reply: Reply) -> (Int, Text)? {
  if reply.status() is 200 | 201 | 204 { none } else { (reply.status(), reply.text_at("code")) }
}

fn expect_to_take_turns(filed: Ledger, one: Change, other: Change) {
  replies = tasks.map_index(3, i => match i {
    0 => send(one, "One")
    1 => send(other, "Other")
    else => curator().get("/layers/1/species")
  })

  answers = (refusal_in(replies[0]), refusal_in(replies[1]))
  expect answers == (none, filed.refusal_after(one, other))
    or answers == (filed.refusal_after(other, one), none)
  expect replies[2].status() == 200 and curator().get("/layers/1/species").status() == 200
}

test "changes that conflict are answered as if they took turns, while a report is being read" {
  set_time_limit(120s)
  seed = each(0..60)
  with_layer(() => {
    var rng = random.new(seed), filed = Ledger {}
    make_random_changes(edit filed, edit rng, 20)
    (one, other) = filed.random_rivals(edit rng)
    expect_to_take_turns(filed, one, other)
  })
}

test "a batch and a change that conflicts with it are answered as if they took turns" {
  set_time_limit(120s)
  seed = each(0..30)
  with_layer(() => {
    var rng = random.new(seed), filed = Ledger {}
    make_random_changes(edit filed, edit rng, 20)
    var (one, other) = filed.random_rival_batch(edit rng)
    if seed % 2 == 0 { swap(edit one, edit other) }
    expect_to_take_turns(filed, one, other)
  })
}
