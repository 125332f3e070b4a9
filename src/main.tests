// These tests run the real server beside an empty database, on a simulated network and clock.
import json
import keys { FakeKeys }
import sql
import tasks
import server/access_test { Customer }
import server/db { Schema }
import server/request_search
import server/scenarios { Reply, TestClient, anonymous, as_user, kill, start }
import server/test_db
import ./chronology
import ./drawing { Exchange, draw }
import ./letter { Original }

with scenarios

const admin_token: Str = "the admin's token for tests"

// The test database accepts any client, so its password is empty.
with Keys, KeyChecks =
  FakeKeys.with_keys([("DATABASE_URL", "".bytes), ("ADMIN_TOKEN", admin_token.bytes)])

fn with_server(scene: fn()) { test_db.run(main, database.Migrations.steps, scene) }

const steps_in_first_release = 8

// The database is as the first release left it, with these rows. The server then migrates it.
fn with_old_rows(inserts: Sql, scene: fn()) {
  test_db.run(main, database.Migrations.steps[..steps_in_first_release], inserts: [inserts], scene)
}

// ## Accounts

fn with_token(name: Str, token: Str) -> TestClient {
  as_user(name).with_header("authorization", "Bearer {token}")
}

fn admin() -> TestClient { with_token("admin", admin_token) }

fn add_account(name: Str, role: Role) -> TestClient {
  body = json.object().put("name", name).put("role", role).finish()
  id = admin().post("/accounts", body).int_at("id")
  with_token(name, admin().post("/accounts/{id}/token", "").text_at("token"))
}

test "only admins hand out tokens, and a new token ends the last one" {
  with_server(() => {
    eva = add_account("eva", :editor)
    expect anonymous().post("/accounts/2/token", "").status() == 401
    expect eva.post("/accounts", `{"name":"eve","role":"admin"}`).status() == 403
    expect eva.post("/accounts/2/token", "").status() == 403
    expect admin().post("/accounts/2/token", "").status() == 201
    expect eva.post("/accounts/2/token", "").status() == 401
  })
}

test "the first admin's token is a setting, so the route can't replace it" {
  with_server(() => {
    expect admin().post("/accounts/1/token", "").status() == 409
    expect admin().post("/accounts/9/token", "").status() == 404
  })
}

test "of all the tokens that an account has had, just the last one works" {
  with_server(() => {
    holders = [admin()] + Role.all.map(role => add_account(role.name, role))
    keeper = add_account("keeper", :admin)
    for at, holder in holders {
      id = at + 1
      var clients: List<TestClient> = [holder]
      for turn in 0..2 {
        reply = keeper.post("/accounts/{id}/token", "")
        if reply.status() == 201 {
          clients.push(with_token("{id}-{turn}", reply.text_at("token")))
        }
      }

      expect clients.map(client => client.get("/places").status())
        == List.filled(clients.size - 1, 401) + [200]
    }
  })
}

test "a token that was stored for the first admin is ended, and no other is" {
  old_rows: Sql = """
    update account set token_hash = sha256('stray');
    insert into account (name, role, token_hash) values ('ada', 'admin', sha256('kept'))
    """
  with_old_rows(old_rows, () => {
    expect with_token("stray", "stray").get("/places").status() == 401
    expect with_token("ada", "kept").get("/places").status() == 200
  })
}

// ## Calendars

test "a date converts both ways, unless its calendar doesn't have it" {
  with_server(() => {
    both = `{"julian":"1700-02-29","gregorian":"1700-03-11"}`
    expect admin().get("/conversion?date=1700-02-29&calendar=julian").body == both
    expect admin().get("/conversion?date=1700-03-11&calendar=gregorian").body == both
    expect admin().get("/conversion?date=1700-02-29&calendar=gregorian").status() == 400
    expect admin().get("/conversion?date=1700-02-32&calendar=julian").status() == 400
  })
}

// ## The gazetteer

fn territory_body(name: Str, last_julian: Str, first_gregorian: Str) -> Text {
  switch = json.object().put("last_julian", last_julian).put("first_gregorian", first_gregorian)
  json.object().put("name", name).object("switch", switch).finish()
}

test "editors record and correct a territory's switch" {
  with_server(() => {
    (eva, tom) = (add_account("eva", :editor), add_account("tom", :translator))
    saxony = territory_body("Saxony", "1700-02-18", "1700-03-01")
    expect tom.post("/territories", saxony).status() == 403

    id = eva.post("/territories", `{"name":"Saxony"}`).int_at("id")
    expect eva.post("/territories", saxony).status() == 409
    expect eva.put("/territories/{id}", saxony).status() == 204
    expect eva.put("/territories/{id + 9}", saxony).status() == 404
    expect tom.get("/territories").text_at("items.0.switch.last_julian") == "1700-02-18"
  })
}

test "a switch that can't have happened is refused" {
  with_server(() => {
    for (last_julian, first_gregorian) in [
      ("1700-02-17", "1700-03-01"),  // A day would have no calendar.
      ("1700-02-18", "1700-02-29"),
      ("1699-02-29", "1699-03-01"),
      ("1582-10-03", "1582-10-14"),
    ] {
      reply = admin().post("/territories", territory_body("Saxony", last_julian, first_gregorian))
      expect reply.status() == 400 and reply.text_at("field") == "switch"
    }
  })
}

test "editors record a place's names and who held it, and take them back" {
  with_server(() => {
    eva = add_account("eva", :editor)
    expect eva.post("/territories", `{"name":"France"}`).int_at("id") == 1
    expect eva.post("/places", `{"label":"Strasbourg"}`).int_at("id") == 1
    name = eva.post("/places/1/names", `{"name":"Straßburg"}`).int_at("id")
    held = eva.post("/places/1/control", `{"territory_id":1,"during":{"first":"1681-09-30"}}`)
      .int_at("id")

    expect eva.get("/places/1").text_at("names.0.name") == "Straßburg"
    expect eva.get("/places/1").json_at("control.0.during") == `{"first":"1681-09-30"}`

    expect eva.delete("/places/2/names/{name}").status() == 404
    expect eva.delete("/places/1/names/{name}").status() == 204
    expect eva.delete("/places/1/control/{held}").status() == 204
    expect eva.get("/places/1").body == `{"id":1,"label":"Strasbourg","names":[],"control":[]}`
    expect eva.delete("/places/1").status() == 204
    expect eva.get("/places").int_at("items.size") == 0
  })
}

test "a name or a period of control has to make sense" {
  with_server(() => {
    expect admin().post("/places", `{"label":"Ulm"}`).int_at("id") == 1
    for body in [
      `{"name":"..."}`,
      `{"name":"Ulm","during":{"first":"1700-02-29"}}`,
      `{"name":"Ulm","during":{"first":"1700-01-02","last":"1700-01-01"}}`,
    ] {
      expect admin().post("/places/1/names", body).status() == 400
    }

    expect admin().post("/places/2/names", `{"name":"Ulm"}`).status() == 404
    expect admin().post("/places/1/control", `{"territory_id":1}`).status() == 400
  })
}

test "a list is read a page at a time" {
  with_server(() => {
    for label in ["Ulm", "Hall", "Wien"] {
      _ = admin().post("/places", json.object().put("label", label).finish())
    }

    first = admin().get("/places?limit=2")
    expect first.json_at("items") == `[{"id":1,"label":"Ulm"},{"id":2,"label":"Hall"}]`
    expect admin().get("/places?limit=2&after={first.text_at("next")}").body
      == `{"items":[{"id":3,"label":"Wien"}]}`
    expect admin().get("/places?after=x").status() == 400
  })
}

// ## Letters

// Returns the translator of a new correspondence. In each test, the first has the id 1.
fn begin_correspondence(name: Str) -> TestClient {
  translator = add_account(name, :translator)
  expect translator.post("/correspondences", json.object().put("title", name).finish()).status()
    == 201
  translator
}

fn enter(client: TestClient, date: Str, place: Str, notes: Str = `{}`) -> Reply {
  original = json.object().put("date", date).put("place", place).finish()
  client.post("/correspondences/1/letters", "\{\"original\":{original},\"notes\":{notes}}")
}

test "the original wording comes back exactly, after a revision and a restart" {
  with_server(() => {
    tom = begin_correspondence("tom")
    (date, place) =
      ("  d\u{304} 3ᵗᵉⁿ  Auguſti\r\n1699\t", "Mu\u{364}nſter \"i. W.\" \\ Mu\u{308} Mü ")
    expect enter(tom, date, place, `{"sender":"Anna"}`).int_at("id") == 1
    expect tom.patch("/letters/1/notes", `{"date_readings":["NULL","{\"a\", b}",""]}`).status()
      == 204
    expect tom.patch("/letters/1/notes", `{"original":{"date":"1700"}}`).status() == 400

    kill()
    start([])
    letter = tom.get("/letters/1")
    expect letter.text_at("original.date") == date and letter.text_at("original.place") == place
    expect letter.json_at("notes.date_readings") == `["NULL","{\"a\", b}",""]`
    expect letter.text_at("notes.sender") == "Anna"
  })
}

test "any wording reaches a reader exactly, unless it has a NUL" (original: Original) {
  with_server(() => {
    tom = begin_correspondence("tom")
    has_nul = (original.date + original.place).contains("\u{0}")
    expect enter(tom, original.date, original.place).status() == if has_nul { 400 } else { 201 }
    if has_nul { return }

    shown = tom.get("/correspondences/1/chronology")
    expect shown.text_at("entries.0.letter.original.date") == original.date
    expect shown.text_at("entries.0.letter.original.place") == original.place
  })
}

test "wording that can't be kept exactly is refused" {
  with_server(() => {
    tom = begin_correspondence("tom")
    expect enter(tom, "1699\u{0}", "Ulm").status() == 400
    expect enter(tom, "1699", "ü".repeat(201)).status() == 400
  })
}

test "a reading that's given twice comes back twice, and a sixth is refused" {
  with_server(() => {
    tom = begin_correspondence("tom")
    twice = `["3. Mai 1699","3. Mai 1699"]`
    _ = enter(tom, "", "Wien", "\{\"date_readings\":{twice}}")

    six = json.object().put("date_readings", List.filled_by(6, n => "{n + 1}. Mai 1699"))
    expect tom.patch("/letters/1/notes", six.finish()).status() == 400
    expect tom.get("/letters/1").json_at("notes.date_readings") == twice
  })
}

test "the database itself refuses to change the wording" {
  with_server(() => {
    tom = begin_correspondence("tom")
    _ = enter(tom, "1699", "Ulm")
    with db.Pool = db.new_pool(), Db = test_db.of_scene() {
      db.transaction(tx => tx.execute("update letter set sender = 'Anna'"))
      expect db.transaction(tx => tx.execute("update letter set written_date = '1700'")) fails _
      expect db.transaction(tx => tx.execute("update letter set written_place = 'ULM'")) fails _
    }

    expect tom.get("/letters/1").json_at("original") == `{"date":"1699","place":"Ulm"}`
  })
}

test "a letter is changed only by its own translator or an editor" {
  with_server(() => {
    (tom, una) = (begin_correspondence("tom"), begin_correspondence("una"))
    _ = enter(tom, "1699", "Ulm")
    for other in [una, add_account("rolf", :reader)] {
      expect other.get("/letters/1").status() == 200
      expect enter(other, "1700", "Ulm").status() == 403
      expect other.patch("/letters/1/notes", `{}`).status() == 403
      expect other.delete("/letters/1").status() == 403
    }

    expect add_account("eva", :editor).delete("/letters/1").status() == 204
    expect tom.get("/letters/1").status() == 404
  })
}

test "a retry doesn't enter a letter twice, even if a reply is lost" {
  with_server(() => {
    tom = begin_correspondence("tom").with_header("idempotency-key", "k")
    _ = simulate(only: [:lost_reply], () => enter(tom, "1699", "Ulm"))
    expect enter(tom, "1699", "Ulm").status() == 201
    expect test_db.rows("select id from letter").size == 1
  })
}

test "when two people enter the last letter that fits, only one gets in" {
  with_server(() => {
    clients = [begin_correspondence("tom"), admin()]
    with db.Pool = db.new_pool(), Db = test_db.of_scene() {
      db.transaction(tx => tx.execute("""
        insert into letter (correspondence_id, written_date, written_place)
        select 1, '1699', 'Ulm' from generate_series(1, 1999)
        """))
    }

    statuses = tasks.map_index(2, i => enter(clients[i], "1699", "Ulm").status())
    expect statuses.has(201) and statuses.has(409)
  })
}

test "a letter refers to others of its correspondence, which then can't be deleted" {
  with_server(() => {
    (tom, una) = (begin_correspondence("tom"), begin_correspondence("una"))
    _ = enter(tom, "1699", "Ulm")
    _ = una.post("/correspondences/2/letters", `{"original":{"date":"","place":""}}`)
    expect enter(tom, "1699", "Ulm", `{"answers":[1,1]}`).int_at("id") == 3
    for refused in [`{"answers":[2]}`, `{"answers":[3]}`, `{"answers":[],"mentions":[1,4]}`] {
      expect tom.patch("/letters/3/notes", refused).status() == 400
    }

    expect tom.get("/letters/3").json_at("notes.answers") == "[1]"
    expect tom.patch("/letters/3/notes", `{"answers":[],"mentions":[1]}`).status() == 204
    expect tom.get("/letters/3").json_at("notes.answers") == "[]"
    expect tom.get("/letters/3").json_at("notes.mentions") == "[1]"

    expect tom.delete("/letters/1").status() == 409
    expect tom.delete("/letters/3").status() == 204
    expect tom.delete("/letters/1").status() == 204
  })
}

test "the database itself refuses a reference outside the correspondence" {
  with_server(() => {
    (tom, una) = (begin_correspondence("tom"), begin_correspondence("una"))
    for _ in 0..2 { _ = enter(tom, "1699", "Ulm") }
    _ = una.post("/correspondences/2/letters", `{"original":{"date":"","place":""}}`)
    with db.Pool = db.new_pool(), Db = test_db.of_scene() {
      db.transaction(tx => tx.execute("insert into reference values (1, 2, 'answers', 1)"))
      expect db.transaction(tx => tx.execute("update reference set earlier_id = 3")) fails _
      expect db.transaction(tx => tx.execute("update reference set earlier_id = letter_id")) fails _
    }
  })
}

test "two people who revise different notes at once both have their way" {
  with_server(() => {
    clients = [begin_correspondence("tom"), admin()]
    for _ in 0..2 { _ = enter(clients[0], "1699", "Ulm") }

    patches = [`{"answers":[1]}`, `{"sender":"Anna"}`]
    statuses = tasks.map_index(2, i => clients[i].patch("/letters/2/notes", patches[i]).status())
    expect statuses == [204, 204]
    letter = admin().get("/letters/2")
    expect letter.json_at("notes.answers") == "[1]" and letter.text_at("notes.sender") == "Anna"
  })
}

// ## A letter's likely day

fn likely_on(day: Str) -> Text { json.object().put("likely_day", day).finish() }

test "a likely day comes back with the notes, until it's replaced or removed" {
  with_server(() => {
    tom = begin_correspondence("tom")
    _ = enter(tom, "den 2. Junij", "Wien", likely_on("1702-06-02"))
    expect tom.patch("/letters/1/notes", `{"sender":"Anna"}`).status() == 204
    expect tom.get("/letters/1").text_at("notes.likely_day") == "1702-06-02"

    for day in ["0001-01-01", "1582-10-10", "1600-02-29", "9999-12-31"] {
      expect tom.patch("/letters/1/notes", likely_on(day)).status() == 204
      expect tom.get("/letters/1").text_at("notes.likely_day") == day
    }

    expect tom.patch("/letters/1/notes", `{"likely_day":null}`).status() == 204
    expect not tom.get("/letters/1").contains("likely_day")
    expect tom.get("/letters/1").text_at("notes.sender") == "Anna"
  })
}

test "a likely day that isn't one Gregorian day is refused, and changes nothing" {
  with_server(() => {
    tom = begin_correspondence("tom")
    _ = enter(tom, "", "Wien", likely_on("1700-01-01"))
    before = tom.get("/correspondences/1/chronology").body
    for refused in [
      `"1700-02-29"`,
      `"1702-06"`,
      `"2. Juni 1702"`,
      `""`,
      `"1702-6-2"`,
      `"0000-12-31"`,
      `" 1702-06-02"`,
      `"1702-06-02T00:00:00Z"`,
      `17020602`,
      `["1702-06-02"]`,
      `{}`,
      `{"year":1702,"month":6,"day":2}`,
    ] {
      notes = "\{\"sender\":\"Anna\",\"likely_day\":{refused}}"
      expect tom.patch("/letters/1/notes", notes).status() == 400
      expect enter(tom, "", "Wien", notes).status() == 400
    }

    expect tom.get("/correspondences/1/chronology").body == before
  })
}

test "a likely day is changed only by the letter's own translator or an editor" {
  with_server(() => {
    (tom, una) = (begin_correspondence("tom"), begin_correspondence("una"))
    _ = enter(tom, "", "Wien", likely_on("1700-01-01"))
    for other in [una, add_account("rolf", :reader)] {
      expect other.patch("/letters/1/notes", likely_on("1702-06-02")).status() == 403
    }

    expect tom.get("/letters/1").text_at("notes.likely_day") == "1700-01-01"
    expect add_account("eva", :editor).patch("/letters/1/notes", likely_on("1702-06-02")).status()
      == 204
  })
}

test "a likely day isn't lost when another note is revised at the same time" {
  with_server(() => {
    clients = [begin_correspondence("tom"), admin()]
    _ = enter(clients[0], "", "Wien")

    patches: List<Text> = [likely_on("1702-06-02"), `{"sender":"Anna"}`]
    statuses = tasks.map_index(2, i => clients[i].patch("/letters/1/notes", patches[i]).status())
    expect statuses == [204, 204]
    letter = admin().get("/letters/1")
    expect letter.text_at("notes.likely_day") == "1702-06-02"
    expect letter.text_at("notes.sender") == "Anna"
  })
}

test "a letter from before there were likely days has none" {
  old_rows: Sql = """
    insert into correspondence (title, translator_id) values ('Anna', 1);
    insert into letter (correspondence_id, written_date, written_place) values (1, '1699', 'Ulm')
    """
  with_old_rows(old_rows, () => {
    expect admin().get("/letters/1").json_at("notes")
      == `{"date_readings":[],"place_readings":[],"answers":[],"mentions":[]}`
  })
}

// ## A correspondence's years

const years_path: Str = "/correspondences/1/years"

fn years_body(first: Int, last: Int) -> Text {
  json.object().put("first", first).put("last", last).finish()
}

test "a correspondence's years are given, replaced and removed" {
  with_server(() => {
    tom = add_account("tom", :translator)
    for _ in 0..2 {
      expect tom.post("/correspondences", `{"title":"Anna","years":{"first":1695,"last":1705}}`)
          .status()
        == 201
    }

    expect tom.put(years_path, years_body(1600, 1699)).status() == 204
    expect tom.get("/correspondences").json_at("items.0.years") == years_body(1600, 1699)
    for _ in 0..2 { expect tom.delete(years_path).status() == 204 }
    listed = tom.get("/correspondences")
    expect listed.json_at("items.0") == `{"id":1,"title":"Anna","translator_id":2}`
    expect listed.json_at("items.1.years") == years_body(1695, 1705)

    expect tom.put("/correspondences/3/years", years_body(1600, 1699)).status() == 404
    expect tom.delete("/correspondences/3/years").status() == 404
  })
}

test "years are changed only by their own translator or an editor" {
  with_server(() => {
    (tom, una) = (begin_correspondence("tom"), begin_correspondence("una"))
    expect add_account("eva", :editor).put(years_path, years_body(1600, 1699)).status() == 204
    for other in [una, add_account("rolf", :reader)] {
      expect other.put(years_path, years_body(1695, 1705)).status() == 403
      expect other.delete(years_path).status() == 403
    }

    expect tom.get("/correspondences").json_at("items.0.years") == years_body(1600, 1699)
  })
}

test "years have four digits, are in order and cover at most a century" {
  with_server(() => {
    tom = begin_correspondence("tom")
    for (first, last) in [(1000, 1099), (9900, 9999), (1699, 1699)] {
      expect tom.put(years_path, years_body(first, last)).status() == 204
    }

    for refused in [
      years_body(1600, 1700),
      years_body(1705, 1695),
      years_body(999, 1005),
      years_body(9999, 10_000),
      `{"first":1695}`,
      `{}`,
    ] {
      expect tom.put(years_path, refused).status() == 400
      expect tom.post("/correspondences", "\{\"title\":\"Anna\",\"years\":{refused}}").status()
        == 400
    }

    expect tom.get("/correspondences").int_at("items.size") == 1
    expect tom.get("/correspondences").json_at("items.0.years") == years_body(1699, 1699)
  })
}

test "when two people set the years at once, one's are kept whole" {
  with_server(() => {
    clients = [begin_correspondence("tom"), admin()]
    bodies = [years_body(1600, 1650), years_body(1640, 1690)]
    expect tasks.map_index(2, i => clients[i].put(years_path, bodies[i]).status()) == [204, 204]
    expect bodies.has(admin().get("/correspondences").json_at("items.0.years"))
  })
}

test "a correspondence from before there were years has none" {
  with_old_rows("insert into correspondence (title, translator_id) values ('Anna', 1)", () => {
    expect admin().get("/correspondences").json_at("items.0")
      == `{"id":1,"title":"Anna","translator_id":1}`
  })
}

// ## Dating

fn add_town(name: Str, territory: Str) {
  territory_id = admin().post("/territories", territory).int_at("id")
  id = admin().post("/places", json.object().put("label", name).finish()).int_at("id")
  _ = admin().post("/places/{id}/names", json.object().put("name", name).finish())
  _ = admin().post("/places/{id}/control", json.object().put("territory_id", territory_id).finish())
}

fn add_leipzig_and_passau() {
  add_town("Leipzig", territory_body("Saxony", "1700-02-18", "1700-03-01"))
  add_town("Passau", territory_body("Bishopric of Passau", "1583-10-05", "1583-10-16"))
}

test "a wording is interpreted by what the editors have recorded" {
  with_server(() => {
    add_leipzig_and_passau()
    reply = admin().get("/interpretation?date=3.+Mai+1699&place=LEIPZIG,")
    expect reply.json_at("possible_days") == `[{"first":"1699-05-13","last":"1699-05-13"}]`
    expect reply.text_at("alternatives.0.place.label") == "Leipzig"
    expect reply.text_at("alternatives.1.ruled_out.explanation")
      == "Saxony wasn't using the Gregorian calendar then."
  })
}

test "a wording is tried with both years or neither" {
  with_server(() => {
    add_leipzig_and_passau()
    path = "/interpretation?date=25.+Dec.&place=Leipzig"
    reply = admin().get("{path}&first_year=1699&last_year=1699")
    expect reply.json_at("possible_days") == `[{"first":"1700-01-04","last":"1700-01-04"}]`
    expect reply.json_at("doubts") == "[]" and reply.int_at("alternatives.0.supplied_year") == 1699
    expect admin().get(path).text_at("doubts.0.kind") == "date_unreadable"

    for refused in [
      "first_year=1699",
      "last_year=1699",
      "first_year=1600&last_year=1700",
      "first_year=1705&last_year=1695",
      "first_year=999&last_year=1005",
    ] {
      expect admin().get("{path}&{refused}").status() == 400
    }
  })
}

test "a name whose key was stored with spaces is still found" {
  old_rows: Sql = """
    insert into place (label) values ('Frankfurt am Main');
    insert into place_name (place_id, name, name_key) values (1, 'Franckfurt a./M.', 'franckfurt a m')
    """
  with_old_rows(old_rows, () => {
    reply = admin().get("/interpretation?date=1699&place=Franckfurt+a.+M.")
    expect reply.text_at("alternatives.0.place.label") == "Frankfurt am Main"
  })
}

test "a reply that seems too early is put right by the calendars, and flagged if they change" {
  with_server(() => {
    add_leipzig_and_passau()
    (tom, rolf) = (begin_correspondence("tom"), add_account("rolf", :reader))
    path = "/correspondences/1/chronology"
    expect rolf.get(path).body == `{"entries":[],"unplaced":[]}`
    expect rolf.get("/correspondences/2/chronology").status() == 404

    _ = enter(tom, "den 7. Maij 1699", "Leipzig")
    _ = enter(tom, "den 10. Maij 1699", "Paßaw", `{"place_readings":["Passau"]}`)
    _ = tom.patch("/letters/1/notes", `{"answers":[2]}`)
    ordered = rolf.get(path)
    expect ordered.int_at("entries.1.letter.id") == 1 and ordered.json_at("entries.1.flags") == "[]"
    expect ordered.text_at("entries.0.possible_days.0.last") == "1699-05-10"
    expect ordered.text_at("entries.1.possible_days.0.first") == "1699-05-17"
    expect ordered.text_at("entries.0.letter.original.place") == "Paßaw"

    _ = admin().put("/territories/1", territory_body("Saxony", "1583-10-05", "1583-10-16"))
    flagged = rolf.get(path)
    expect flagged.int_at("entries.1.letter.id") == 1
    expect flagged.text_at("entries.1.flags.0.kind") == "too_early"
  })
}

// Each entry's possible days, and the kinds of its flags and doubts.
fn entry_summaries(page: Reply) -> List<Text> {
  List.filled_by(page.int_at("entries.size"), at => {
    var parts = List<Text>()
    for n in 0..page.int_at("entries.{at}.possible_days.size") {
      days = "entries.{at}.possible_days.{n}"
      parts.push("{page.text_at("{days}.first")} to {page.text_at("{days}.last")}")
    }

    for list in ["entries.{at}.flags", "entries.{at}.doubts"] {
      for n in 0..page.int_at("{list}.size") { parts.push(page.text_at("{list}.{n}.kind")) }
    }

    parts.join(", ")
  })
}

test "a letter has both calendars once its ruler's switch or its place is removed" {
  with_server(() => {
    add_town("Hannover", territory_body("Calenberg", "1700-02-18", "1700-03-01"))
    tom = begin_correspondence("tom")
    _ = tom.put(years_path, years_body(1695, 1705))
    _ = enter(tom, "3. Mai 1699", "Hannover[?]")
    path = "/correspondences/1/chronology"
    expect entry_summaries(tom.get(path)) == ["1699-05-13 to 1699-05-13"]

    both = "1699-05-03 to 1699-05-03, 1699-05-13 to 1699-05-13"
    expect admin().put("/territories/1", `{"name":"Calenberg"}`).status() == 204
    expect entry_summaries(tom.get(path)) == ["{both}, calendar_uncertain"]
    expect tom.get(path).contains("nobody has recorded when Calenberg switched")

    expect admin().delete("/places/1").status() == 204
    expect entry_summaries(tom.get(path)) == ["{both}, place_unknown, calendar_uncertain"]
  })
}

test "the years date the letters that leave theirs out, until they're removed" {
  with_server(() => {
    add_town("Hannover", territory_body("Calenberg", "1700-02-18", "1700-03-01"))
    add_town("Wien", territory_body("Austria", "1584-01-06", "1584-01-17"))
    tom = begin_correspondence("tom")
    _ = tom.put(years_path, years_body(1695, 1705))
    var answers = List<Int>()
    for (date, place) in [
      ("10. Mai 1699", "Wien"),
      ("9. May 1699", "Hannover"),
      ("den 2. Junij", "Wien"),
      ("5. Junij 99", "Hannover"),
      ("1. Juli 1699", "Wien"),
    ] {
      answers = [
        enter(tom, date, place, json.object().put("answers", answers).finish()).int_at("id"),
      ]
    }

    path = "/correspondences/1/chronology"
    expect entry_summaries(tom.get(path))
      == ["05-10", "05-19", "06-02", "06-15", "07-01"].map(day => "1699-{day} to 1699-{day}")

    _ = tom.delete(years_path)
    unreadable = "1699-05-19 to 1699-07-01, date_unreadable"
    expect entry_summaries(tom.get(path))[2..4] == [unreadable, unreadable]
  })
}

test "a reading gives an undated letter a limit, and leaves its original empty" {
  with_server(() => {
    add_town("Wien", territory_body("Austria", "1584-01-06", "1584-01-17"))
    tom = begin_correspondence("tom")
    _ = enter(tom, "", "Wien", `{"date_readings":["nach Mai 1699"]}`)
    _ = enter(tom, "3. Juni 1699", "Wien", `{"answers":[1]}`)
    page = tom.get("/correspondences/1/chronology")
    expect entry_summaries(page)[0] == "1699-06-01 to 1699-06-03, date_imprecise"
    expect page.text_at("entries.0.letter.original.date") == ""
  })
}

test "the chronology follows a likely day as it's given, changed and removed" {
  with_server(() => {
    add_town("Wien", territory_body("Austria", "1584-01-06", "1584-01-17"))
    tom = begin_correspondence("tom")
    _ = tom.put(years_path, years_body(1695, 1705))
    _ = enter(tom, "den 2. Junij", "Wien", likely_on("1702-06-02"))
    for date in ["1. Mai 1699", "1. Mai 1704"] { _ = enter(tom, date, "Wien") }
    expect listed_ids(tom) == [2, 1, 3]

    for (patch, ids) in [
      (`{"sender":"Anna"}`, [2, 1, 3]),
      (`{"likely_day":"1705-06-02"}`, [2, 3, 1]),
      (`{"likely_day":null}`, [1, 2, 3]),
    ] {
      expect tom.patch("/letters/1/notes", patch).status() == 204
      expect listed_ids(tom) == ids
    }
  })
}

fn listed_ids(reader: TestClient) -> List<Int> {
  page = reader.get("/correspondences/1/chronology")
  List.filled_by(page.int_at("entries.size"), at => page.int_at("entries.{at}.letter.id"))
}

test "pages go through the entries, and then the unplaced letters" {
  with_server(() => {
    tom = begin_correspondence("tom")
    for year in 1690..1695 { _ = enter(tom, "{year}", "Ulm") }
    _ = tom.patch("/letters/1/notes", `{"answers":[2]}`)
    _ = tom.patch("/letters/2/notes", `{"mentions":[1]}`)

    path = "/correspondences/1/chronology?limit=2"
    expect tom.get(path).int_at("next_offset") == 2
    middle = tom.get("{path}&offset=2")
    expect middle.int_at("entries.0.letter.id") == 5 and middle.int_at("unplaced.size") == 1
    last = tom.get("{path}&offset=4")
    expect last.text_at("unplaced.0.flags.0.kind") == "circular"
      and not last.contains("next_offset")
    expect last.int_at("unplaced.0.letter.id") != middle.int_at("unplaced.0.letter.id")
    expect tom.get("{path}&offset=9").body == `{"entries":[],"unplaced":[]}`
  })
}

fn record(exchange: Exchange) {
  for territory in exchange.territories() {
    body = json.object().put("name", territory.name).put("switch", territory.switch)
    expect admin().post("/territories", body.finish()).int_at("id") == territory.id
  }

  for id in 1..=drawing.place_count {
    body = json.object().put("label", drawing.place(id).label)
    expect admin().post("/places", body.finish()).int_at("id") == id
  }

  for named in exchange.names {
    body = json.object().put("name", named.name).put("during", named.during)
    expect admin().post("/places/{named.place_id}/names", body.finish()).status() == 201
  }

  for held in exchange.control {
    body = json.object().put("territory_id", held.territory_id).put("during", held.during)
    expect admin().post("/places/{held.place_id}/control", body.finish()).status() == 201
  }

  tom = begin_correspondence("tom")
  if exchange.years is some(years) {
    expect tom.put(years_path, json.encode(years)).status() == 204
  }

  for letter in exchange.letters() {
    expect enter(tom, letter.original.date, letter.original.place).int_at("id") == letter.id
  }

  for letter in exchange.letters() {
    expect tom.patch("/letters/{letter.id}/notes", json.encode(letter.notes)).status() == 204
  }
}

// The proofs and the model begin after the database, and end before the JSON. This covers both.
test "a reader's pages are the chronology of what was entered" (seed: u64) {
  exchange = draw(seed)
  whole = chronology.arrange(exchange.gazetteer(), exchange.letters(), exchange.years)
  with_server(() => {
    record(exchange)

    var entries = List<Text>(), unplaced = List<Text>(), offset = 0
    loop {
      page = admin().get("/correspondences/1/chronology?limit=3&offset={offset}")
      for at in 0..page.int_at("entries.size") { entries.push(page.json_at("entries.{at}")) }
      for at in 0..page.int_at("unplaced.size") { unplaced.push(page.json_at("unplaced.{at}")) }
      if not page.contains("next_offset") { break }
      offset = page.int_at("next_offset")
    }

    expect "\{\"entries\":[{entries.join(",")}],\"unplaced\":[{unplaced.join(",")}]}"
      == json.encode(whole)
  })
}

// ## Every route

fn set_up_team(name: Str) -> Customer {
  // The access test has the admin replace the first account's token, so nobody may depend on it.
  _ = add_account("{name} spare", :reader)

  editor = add_account("{name} editor", :editor)
  territory_id =
    editor.post("/territories", territory_body(name, "1700-02-18", "1700-03-01")).int_at("id")
  place = "/places/{editor.post("/places", json.object().put("label", name).finish()).int_at("id")}"
  _ = editor.post("{place}/names", json.object().put("name", name).finish())
  _ = editor.post("{place}/control", json.object().put("territory_id", territory_id).finish())

  translator = add_account("{name} translator", :translator)
  id = translator.post("/correspondences", json.object().put("title", name).finish()).int_at("id")
  _ = translator.put("/correspondences/{id}/years", years_body(1695, 1705))
  var answers = List<Int>()
  for date in ["3. Mai 1699", "Pfingsten 1699"] {
    body = json
      .object()
      .object("original", json.object().put("date", date).put("place", name))
      .object("notes", json.object().put("answers", answers))
    answers.push(translator.post("/correspondences/{id}/letters", body.finish()).int_at("id"))
  }

  (colleague, reader) =
    (add_account("{name} colleague", :translator), add_account("{name} reader", :reader))
  _ = reader.get("/conversion?date=1699-05-03&calendar=julian")
  _ = editor.get("/interpretation?date=3.+Mai&place=Ulm&first_year=1695&last_year=1705")
  Customer {
    people: [editor, translator, colleague, reader],
    staff: [admin()],
    staff_only: ["/accounts/*"],
    never_changes: [
      (
        [editor, translator, colleague, reader],
        "select id, name, role, token_hash::text from account",
      ),
      ([translator, reader], "select * from territory"),
      ([translator, reader], "select * from place"),
      ([translator, reader], "select * from place_name"),
      ([translator, reader], "select * from control"),
      ([colleague], "select * from correspondence where id = {id}"),
      ([colleague], "select * from letter where correspondence_id = {id}"),
      ([colleague], "select * from reference where correspondence_id = {id}"),
    ],
    refused: [
      (translator, "POST PUT /territories/*"),
      (translator, "POST DELETE /places/*"),
      (reader, "POST PUT PATCH DELETE /*"),
    ],
  }
}

// This finds each route by itself, including any that's added later.
test "each route keeps each role to its own work" {
  set_time_limit(5m)
  access_test.run(with_server, set_up_team, [:shared("/*")], read_rows: test_db.rows)
}

test "no request makes the server fail" (seed: request_search.Seed) {
  set_time_limit(5m)
  request_search.run(with_server, seed, set_up_team, requests: 400)
}
