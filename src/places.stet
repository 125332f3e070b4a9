// Editors record places, with the names that they bore and the territories that held them.
import error
import json { Json }
import sql { Row }
import server/db { Page, Tx }
import server/http { Created, SignedIn }
import server/row
import server/verbs { Verbs }
import ./access { Editor }
import ./fields { Added, Name, Paging }
import ./gazetteer { Control, Gazetteer, Naming, Place }
import ./span { Period }
import ./territories

pub fn add_routes(edit router: http.Router<Text>) {
  router.read("GET /places", list_places)
  router.change("POST /places", add_place)
  router.query("GET /places/:id", show_place)
  router.change("DELETE /places/:id", delete_place)
  router.change("POST /places/:place_id/names", add_name)
  router.change("DELETE /places/:place_id/names/:id", delete_name)
  router.change("POST /places/:place_id/control", add_control)
  router.change("DELETE /places/:place_id/control/:id", delete_control)
}

data NameRow is Json, Row { id: Int, name: Text, during: Period }
data ControlRow is Json, Row { id: Int, territory_id: Int, during: Period }

fn list_places(_: SignedIn<Text>, paging: Paging) -> Page<Place> {
  db.page<Place>(access.places(), "id", paging.page())
}

data NewPlace is Json { label: Name }

fn add_place(editor: Editor, edit tx: Tx, new: NewPlace) -> Created<Added> {
  Created(
    row.required(
      tx.execute_one<Added>(
        "insert into {access.places_for(editor)} (label) values ({new.label}) returning *"
      )
    )
  )
}

fn find_place(edit tx: Tx, id: Int) -> Place { error.found(tx.find<Place>(access.places(), id)) }

data PlaceView is Json { id: Int, label: Text, names: List<NameRow>, control: List<ControlRow> }

fn show_place(_: SignedIn<Text>, edit tx: Tx, id: Int) -> PlaceView {
  label = find_place(edit tx, id).label
  names = tx.all<NameRow>("select * from {access.place_names()} where place_id = {id} order by id")
  control = tx.all<ControlRow>("select * from {access.control()} where place_id = {id} order by id")
  PlaceView { id, label, names, control }
}

fn delete_place(editor: Editor, edit tx: Tx, id: Int) {
  tx.must_change("delete from {access.places_for(editor)} where id = {id}")
}

type PlaceName = Name where not gazetteer.name_key(it).is_empty(), "must have more than punctuation"

data NewName is Json { name: PlaceName, during: Period = Period {} }

fn add_name(editor: Editor, edit tx: Tx, place_id: Int, new: NewName) -> Created<Added> {
  place = find_place(edit tx, place_id)
  key = gazetteer.name_key(new.name)
  Created(row.required(tx.execute_one<Added>("""
    insert into {access.place_names_for(editor)} (place_id, name, name_key, first_day, last_day)
    values ({place.id}, {new.name}, {key}, {new.during.first}, {new.during.last})
    returning *
    """)))
}

fn delete_name(editor: Editor, edit tx: Tx, place_id: Int, id: Int) {
  tx.must_change(
    "delete from {access.place_names_for(editor)} where id = {id} and place_id = {place_id}"
  )
}

data NewControl is Json { territory_id: Int, during: Period = Period {} }

// Periods may overlap, since a place could be shared or disputed.
fn add_control(editor: Editor, edit tx: Tx, place_id: Int, new: NewControl) -> Created<Added> {
  place = find_place(edit tx, place_id)
  found = tx.one<Int>("select id from {access.territories()} where id = {new.territory_id}")
  territory_id = error.check_field("territory_id", found, "isn't a territory's")
  Created(row.required(tx.execute_one<Added>("""
    insert into {access.control_for(editor)} (place_id, territory_id, first_day, last_day)
    values ({place.id}, {territory_id}, {new.during.first}, {new.during.last})
    returning *
    """)))
}

fn delete_control(editor: Editor, edit tx: Tx, place_id: Int, id: Int) {
  tx.must_change(
    "delete from {access.control_for(editor)} where id = {id} and place_id = {place_id}"
  )
}

data PlaceWithName is Row { place: Place, name: Text, during: Period }
data PlaceWithControl is Row { place_id: Int, territory_id: Int, during: Period }

// Loads all that's known of the places that have ever had a name with one of these keys.
pub fn load_gazetteer(edit tx: Tx, keys: [Text]) -> Gazetteer {
  named = tx.all<PlaceWithName>("""
    select place.id, label, name, first_day, last_day
    from {access.place_names()} join {access.places()} on place.id = place_id
    where name_key = any({keys}) order by place_name.id
    """)

  place_ids = named.map(each => each.place.id)
  held = tx.all<PlaceWithControl>(
    "select * from {access.control()} where place_id = any({place_ids}) order by id"
  )
  rulers = territories.load(edit tx, held.map(each => each.territory_id))

  var known = Gazetteer()
  for each in named {
    known.add_name(each.name, Naming { place: Frozen.of(each.place), during: each.during.span() })
  }

  for each in held {
    territory = rulers.get(each.territory_id) else panic("a foreign key keeps the territory")
    known.add_control(each.place_id, Control { territory, during: each.during.span() })
  }

  known
}
