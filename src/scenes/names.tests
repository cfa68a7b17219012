// Which names and numbers can be put on file, and how they're compared.
import json
import sql
import server/db { Schema }
import server/scenarios { Reply }
import ./api {
  add_label, add_layer, add_specimen, adding, admin, batch, correct, curator, decide, decide_all,
  decision_json, is_refused, move, plain, set_up_two_species, settled, translation_at,
  translation_of, with_layer,
}
import ../database
import ../main { with_old_database, with_server }

with main

test "a name's case matters, and so does how its accents are encoded" {
  with_layer(() => {
    decide_all(["1950 describe > C\u{f4}te"])
    expect add_specimen("F1", plain("1960 C\u{f4}te")).status() == 201
    for name in ["Co\u{302}te", "c\u{f4}te"] {
      expect is_refused(add_specimen("F2", plain("1960 {name}")), 422, "unknown_name")
    }
  })
}

test "pasted characters can't make a new name or number that looks like another" {
  with_layer(() => {
    set_up_two_species()
    for name in ["Wamboo\u{a0}major", "Wamboo__major", "Wamboo_ma\u{ad}jor"] {
      line = "1950 describe > {name}"
      expect decide(line).status() == 400 and batch(adding([line])).status() == 400
    }

    for number in ["F1\u{200b}", "\u{200b}"] {
      expect add_specimen(number, plain("1980 A")).status() == 400
    }

    expect add_layer("Bat\u{202f}Ledge").status() == 400

    expect add_layer("Côte 2").status() == 201
      and add_specimen("f1", plain("1980 A")).status() == 201
    expect correct(1, `{"citation":"Quill\u00a01950"}`).status() == 200
    label = `{"name":"A","date":"1990-01-01","identified_by":"A.\u00a0Quill"}`
    expect add_label(1, label).status() == 201
    expect admin().post("/accounts", `{"name":"A.\u00a0Quill","role":"curator"}`).status() == 201
  })
}

test "a look-alike name is refused in the same words, for a layer and for a species" {
  with_server(() => {
    why = "can't have invisible characters, or any white space but single plain spaces"
    expect add_layer("Bat  Ledge").text_at("error").ends_with(why)
    expect decide("1950 describe > Wamboo__major").text_at("error").ends_with("`to` {why}")
  })
}

// From Unicode's tables: White_Space without U+0020, and then Default_Ignorable_Code_Point.
const unseen_ranges: [(u32, u32)] = [
  (0x9, 0xd),
  (0x85, 0x85),
  (0xa0, 0xa0),
  (0x1680, 0x1680),
  (0x2000, 0x200a),
  (0x2028, 0x2029),
  (0x202f, 0x202f),
  (0x205f, 0x205f),
  (0x3000, 0x3000),
  (0xad, 0xad),
  (0x34f, 0x34f),
  (0x61c, 0x61c),
  (0x115f, 0x1160),
  (0x17b4, 0x17b5),
  (0x180b, 0x180f),
  (0x200b, 0x200f),
  (0x202a, 0x202e),
  (0x2060, 0x206f),
  (0x3164, 0x3164),
  (0xfe00, 0xfe0f),
  (0xfeff, 0xfeff),
  (0xffa0, 0xffa0),
  (0xfff0, 0xfff8),
  (0x1bca0, 0x1bca3),
  (0x1d173, 0x1d17a),
  (0xe0000, 0xe0fff),
]

// Tries each way that there is to put a name on file.
fn statuses_of_new_name(name: Str) -> List<Int> {
  var replies: List<Reply> = [add_layer(name), add_specimen(name, plain("1980 A"))]
  for line in ["describe > C ?", "rename A > ?", "merge A B > ?", "split A > A ?"] {
    body = decision_json("2010 {line}").replace(`"?"`, json.quote(name))
    replies.push(curator().post("/decisions", body))
    replies.push(batch("\{\"add\":[{body}]}"))
  }

  replies.map(reply => reply.status())
}

test "no new name or number has white space but single spaces, or anything invisible" {
  (first, last) = unseen_ranges[each(0..unseen_ranges.size)]
  with_layer(() => {
    set_up_two_species()
    for code in Set.of([first, (first + last) / 2, last]) {
      char = Char.of(code) else panic("the ranges have only characters")
      for name in ["{char}", "{char}G a", "G{char}a", "G {char}a", "G a{char}"] {
        expect statuses_of_new_name(name) == List.filled(10, 400)
      }
    }
  })
}

// What a build that took a no-break space in a name could have saved.
const old_names: Sql = """
  insert into layer (name) values ('Bat  Ledge');
  insert into decision (date, kind, from_names, to_names, recorded_by) values
    ('1950-01-01', 'describe', array[]::text[], array['Wamboo minor', 'Wamboo\u{a0}major'], 1),
    ('1975-01-01', 'merge', array['Wamboo minor', 'Wamboo\u{a0}major'], array['Wamboo minor'], 1)
  """

test "a look-alike name that's on file can still be used, restored and renamed" {
  with_old_database(old_names, migrated: database.Migrations.steps.size, () => {
    pasted: Text = "Wamboo\u{a0}major"
    expect curator().get("/layers").text_at("items.0.name") == "Bat  Ledge"
    id = add_specimen("F2", plain("1961 {pasted}")).int_at("id")
    choice = `{"one_of":["Wamboo minor","Wamboo\u00a0major"],"date":"1960-01-01"}`
    expect add_label(id, choice).status() == 201

    // The whole of it is still its genus.
    other = add_specimen("F3", `{"genus":"Wamboo\u00a0major","date":"1960-01-01"}`).int_at("id")
    expect translation_of(other, 1960) == settled(pasted) and move(1, "1949-01-01").status() == 200

    expect decide("1992 restore Wamboo_minor > Wamboo_minor {pasted}").status() == 201
    expect decide("1993 split Wamboo\u{a0}major > Wamboo\u{a0}major X").status() == 400
    expect decide("1993 rename {pasted} > Wamboo_major").status() == 201
    asked = curator().get("/translation?name={pasted.percent_encode()}&from=1961-01-01")
    expect translation_of(id) == settled("Wamboo major")
      and translation_at(asked, "translation") == settled("Wamboo major")
  })
}
