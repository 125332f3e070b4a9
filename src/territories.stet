// Editors record territories, and when each switched to the Gregorian calendar.
import json { Json }
import sql { Row }
import server/db { Page, Tx }
import server/http { Created, SignedIn }
import server/row
import server/verbs { Verbs }
import ./access { Editor }
import ./calendar { Date }
import ./fields { Added, Name, Paging }
import ./gazetteer { Switch, Territory }

pub fn add_routes(edit router: http.Router<Text>) {
  router.read("GET /territories", list_territories)
  router.change("POST /territories", add_territory)
  router.change("PUT /territories/:id", correct_territory)
}

data TerritoryRow is Row { id: Int, name: Text, last_julian: Date?, first_gregorian: Date? }

fn TerritoryRow.switch(self) -> Switch? {
  Switch { last_julian: try @last_julian, first_gregorian: try @first_gregorian }
}

fn TerritoryRow.territory(self) -> Territory {
  Territory { id: @id, name: @name, switch: @switch() }
}

pub fn load(edit tx: Tx, ids: [Int]) -> Map<Int, Frozen<Territory>> {
  rows = tx.all<TerritoryRow>("select * from {access.territories()} where id = any({ids})")
  Map.of(rows, found => (found.id, Frozen.of(found.territory())))
}

fn list_territories(_: SignedIn<Text>, paging: Paging) -> Page<Territory> {
  page = db.page<TerritoryRow>(access.territories(), "id", paging.page())
  Page { items: page.items.map(found => found.territory()), next: page.next }
}

type PossibleSwitch = Switch
  where it.is_possible(),
    "must have two real dates with no day between them, and not precede 1582-10-15"

data NewTerritory is Json { name: Name, switch: PossibleSwitch? }

fn add_territory(editor: Editor, edit tx: Tx, new: NewTerritory) -> Created<Added> {
  Created(row.required(tx.execute_one<Added>("""
    insert into {access.territories_for(editor)} (name, last_julian, first_gregorian)
    values ({new.name}, {new.switch?.last_julian}, {new.switch?.first_gregorian})
    returning *
    """)))
}

fn correct_territory(editor: Editor, edit tx: Tx, id: Int, new: NewTerritory) {
  tx.must_change("""
    update {access.territories_for(editor)}
    set name = {new.name},
      last_julian = {new.switch?.last_julian},
      first_gregorian = {new.switch?.first_gregorian}
    where id = {id}
    """)
}
