// Editors record places, with the names that they bore and the territories that held them.
import error
import json { Json }
import sql { Row }
import server/db { Page, Tx }
import server/http { Created, SignedIn }
import server/row
import server/verbs { Verbs }
import ./access { Editor }
import ./fields { Added, Name, Paging }
import ./gazetteer
import ./span { GregorianDate, Period }

pub fn add_routes(edit router: http.Router<Text>) {
  router.read("GET /places", list_places)
  router.change("POST /places", add_place)
  router.query("GET /places/:id", show_place)
  router.change("DELETE /places/:id", delete_place)
  router.change("POST /places/:place_id/names", add_name)
  router.change("DELETE /places/:place_id/names/:id", delete_name)
  router.change("POST /places/:place_id/control", add_control)
  router.change("DELETE /places/:place_id/control/:id", delete_control)
}

// The label tells readers which place is meant. Letters are matched by its dated names alone.
data PlaceRow is Json, Row { id: Int, label: Text }
data NameRow is Json, Row { id: Int, name: Text, during: Period }
data ControlRow is Json, Row { id: Int, territory_id: Int, during: Period }

fn list_places(_: SignedIn<Text>, paging: Paging) -> Page<PlaceRow> {
  db.page<PlaceRow>(access.places(), "id", paging.page())
}

data NewPlace is Json { label: Name }

fn add_place(editor: Editor, edit tx: Tx, new: NewPlace) -> Created<Added> {
  Created(
    row.required(
      tx.execute_one<Added>(
        "insert into {access.places_for(editor)} (label) values ({new.label}) returning *"
      )
    )
  )
}

fn find_place(edit tx: Tx, id: Int) -> PlaceRow {
  error.found(tx.find<PlaceRow>(access.places(), id))
}

data PlaceView is Json { id: Int, label: Text, names: List<NameRow>, control: List<ControlRow> }

fn show_place(_: SignedIn<Text>, edit tx: Tx, id: Int) -> PlaceView {
  label = find_place(edit tx, id).label
  names = tx.all<NameRow>("select * from {access.place_names()} where place_id = {id} order by id")
  control = tx.all<ControlRow>("select * from {access.control()} where place_id = {id} order by id")
  PlaceView { id, label, names, control }
}

fn delete_place(editor: Editor, edit tx: Tx, id: Int) {
  tx.must_change("delete from {access.places_for(editor)} where id = {id}")
}

type PlaceName = Name where not gazetteer.name_key(it).is_empty(), "must have more than punctuation"

data NewName is Json { name: PlaceName, during: Period = Period {} }

fn add_name(editor: Editor, edit tx: Tx, place_id: Int, new: NewName) -> Created<Added> {
  place = find_place(edit tx, place_id)
  key = gazetteer.name_key(new.name)
  Created(row.required(tx.execute_one<Added>("""
    insert into {access.place_names_for(editor)} (place_id, name, name_key, first_day, last_day)
    values ({place.id}, {new.name}, {key}, {new.during.first}, {new.during.last})
    returning *
    """)))
}

fn delete_name(editor: Editor, edit tx: Tx, place_id: Int, id: Int) {
  tx.must_change(
    "delete from {access.place_names_for(editor)} where id = {id} and place_id = {place_id}"
  )
}

data NewControl is Json { territory_id: Int, during: Period = Period {} }

// Periods may overlap, since a place could be shared or disputed.
fn add_control(editor: Editor, edit tx: Tx, place_id: Int, new: NewControl) -> Created<Added> {
  place = find_place(edit tx, place_id)
  found = tx.one<Int>("select id from {access.territories()} where id = {new.territory_id}")
  territory_id = error.check_field("territory_id", found, "isn't a territory's")
  Created(row.required(tx.execute_one<Added>("""
    insert into {access.control_for(editor)} (place_id, territory_id, first_day, last_day)
    values ({place.id}, {territory_id}, {new.during.first}, {new.during.last})
    returning *
    """)))
}

fn delete_control(editor: Editor, edit tx: Tx, place_id: Int, id: Int) {
  tx.must_change(
    "delete from {access.control_for(editor)} where id = {id} and place_id = {place_id}"
  )
}
