// These tests run the real server beside an empty database, on a simulated network and clock.
import json
import keys { FakeKeys }
import server/db { Schema }
import server/scenarios { TestClient, anonymous, as_user }
import server/test_db

with scenarios

const admin_token: Str = "the admin's token for tests"

// The test database accepts any client, so its password is empty.
with Keys, KeyChecks =
  FakeKeys.with_keys([("DATABASE_URL", "".bytes), ("ADMIN_TOKEN", admin_token.bytes)])

fn with_server(scene: fn()) { test_db.run(main, database.Migrations.steps, scene) }

// ## Accounts

fn with_token(name: Str, token: Str) -> TestClient {
  as_user(name).with_header("authorization", "Bearer {token}")
}

fn admin() -> TestClient { with_token("admin", admin_token) }

fn add_account(name: Str, role: Role) -> TestClient {
  body = json.object().put("name", name).put("role", role).finish()
  id = admin().post("/accounts", body).int_at("id")
  with_token(name, admin().post("/accounts/{id}/token", "").text_at("token"))
}

test "only admins hand out tokens, and a new token ends the last one" {
  with_server(() => {
    eva = add_account("eva", :editor)
    expect anonymous().post("/accounts/2/token", "").status() == 401
    expect eva.post("/accounts/2/token", "").status() == 403
    expect admin().post("/accounts/2/token", "").status() == 201
    expect eva.post("/accounts/2/token", "").status() == 401
  })
}

// ## Calendars

test "a date converts both ways, unless its calendar doesn't have it" {
  with_server(() => {
    both = `{"julian":"1700-02-29","gregorian":"1700-03-11"}`
    expect admin().get("/conversion?date=1700-02-29&calendar=julian").body == both
    expect admin().get("/conversion?date=1700-03-11&calendar=gregorian").body == both
    expect admin().get("/conversion?date=1700-02-29&calendar=gregorian").status() == 400
    expect admin().get("/conversion?date=1700-02-32&calendar=julian").status() == 400
  })
}

// ## The gazetteer

fn territory_body(name: Str, last_julian: Str, first_gregorian: Str) -> Text {
  switch = json.object().put("last_julian", last_julian).put("first_gregorian", first_gregorian)
  json.object().put("name", name).object("switch", switch).finish()
}

test "editors record and correct a territory's switch" {
  with_server(() => {
    (eva, tom) = (add_account("eva", :editor), add_account("tom", :translator))
    saxony = territory_body("Saxony", "1700-02-18", "1700-03-01")
    expect tom.post("/territories", saxony).status() == 403

    id = eva.post("/territories", `{"name":"Saxony"}`).int_at("id")
    expect eva.post("/territories", saxony).status() == 409
    expect eva.put("/territories/{id}", saxony).status() == 204
    expect eva.put("/territories/{id + 9}", saxony).status() == 404
    expect tom.get("/territories").text_at("items.0.switch.last_julian") == "1700-02-18"
  })
}

test "a switch that can't have happened is refused" {
  with_server(() => {
    for (last_julian, first_gregorian) in [
      ("1700-02-17", "1700-03-01"),  // A day would have no calendar.
      ("1700-02-18", "1700-02-29"),
      ("1699-02-29", "1699-03-01"),
      ("1582-10-03", "1582-10-14"),
    ] {
      reply = admin().post("/territories", territory_body("Saxony", last_julian, first_gregorian))
      expect reply.status() == 400 and reply.text_at("field") == "switch"
    }
  })
}

test "editors record a place's names and who held it, and take them back" {
  with_server(() => {
    eva = add_account("eva", :editor)
    expect eva.post("/territories", `{"name":"France"}`).int_at("id") == 1
    expect eva.post("/places", `{"label":"Strasbourg"}`).int_at("id") == 1
    name = eva.post("/places/1/names", `{"name":"Straßburg"}`).int_at("id")
    held = eva.post("/places/1/control", `{"territory_id":1,"during":{"first":"1681-09-30"}}`)
      .int_at("id")

    expect eva.get("/places/1").text_at("names.0.name") == "Straßburg"
    expect eva.get("/places/1").json_at("control.0.during") == `{"first":"1681-09-30"}`

    expect eva.delete("/places/2/names/{name}").status() == 404
    expect eva.delete("/places/1/names/{name}").status() == 204
    expect eva.delete("/places/1/control/{held}").status() == 204
    expect eva.get("/places/1").body == `{"id":1,"label":"Strasbourg","names":[],"control":[]}`
    expect eva.delete("/places/1").status() == 204
    expect eva.get("/places").int_at("items.size") == 0
  })
}

test "a name or a period of control has to make sense" {
  with_server(() => {
    expect admin().post("/places", `{"label":"Ulm"}`).int_at("id") == 1
    for body in [
      `{"name":"..."}`,
      `{"name":"Ulm","during":{"first":"1700-02-29"}}`,
      `{"name":"Ulm","during":{"first":"1700-01-02","last":"1700-01-01"}}`,
    ] {
      expect admin().post("/places/1/names", body).status() == 400
    }

    expect admin().post("/places/2/names", `{"name":"Ulm"}`).status() == 404
    expect admin().post("/places/1/control", `{"territory_id":1}`).status() == 400
  })
}
