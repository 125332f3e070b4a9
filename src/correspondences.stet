// A correspondence is a set of letters that are dated together.
import error
import json { Json }
import sql { Row }
import server/db { Page, Tx }
import server/http { Created, SignedIn }
import server/row
import server/verbs { Verbs }
import ./access { Translator }
import ./fields { Added, Name, Paging }
import ./years { FullYear, Years }

pub fn add_routes(edit router: http.Router<Text>) {
  router.read("GET /correspondences", list_correspondences)
  router.change("POST /correspondences", add_correspondence)
  router.change("PUT /correspondences/:id/years", set_years)
  router.change("DELETE /correspondences/:id/years", remove_years)
}

data Correspondence is Json { id: Int, title: Text, translator_id: Int, years: Years? }

data CorrespondenceRow is Row {
  id: Int,
  title: Text,
  translator_id: Int,
  first_year: FullYear?,
  last_year: FullYear?,
}

fn CorrespondenceRow.years(self) -> Years? {
  Years { first: try @first_year, last: try @last_year }
}

fn CorrespondenceRow.correspondence(self) -> Correspondence {
  Correspondence { id: @id, title: @title, translator_id: @translator_id, years: @years() }
}

// Fails with 404 if there's no such correspondence.
pub fn load_years(edit tx: Tx, id: Int) -> Years? {
  error.found(tx.find<CorrespondenceRow>(access.correspondences(), id)).years()
}

fn list_correspondences(_: SignedIn<Text>, paging: Paging) -> Page<Correspondence> {
  page = db.page<CorrespondenceRow>(access.correspondences(), "id", paging.page())
  Page { items: page.items.map(found => found.correspondence()), next: page.next }
}

data NewCorrespondence is Json { title: Name, years: Years? }

fn add_correspondence(
  translator: Translator,
  edit tx: Tx,
  new: NewCorrespondence,
) -> Created<Added> {
  Created(row.required(tx.execute_one<Added>("""
    insert into {access.correspondences_for(translator)}
      (title, translator_id, first_year, last_year)
    values ({new.title}, {access.account_id(translator)}, {new.years?.first}, {new.years?.last})
    returning *
    """)))
}

fn set_years(translator: Translator, edit tx: Tx, id: Int, new: Years) {
  save_years(edit tx, translator, id, new)
}

fn remove_years(translator: Translator, edit tx: Tx, id: Int) {
  save_years(edit tx, translator, id, none)
}

fn save_years(edit tx: Tx, translator: Translator, id: Int, new: Years?) {
  permit = access.permit(edit tx, translator, id)
  tx.must_change("""
    update {access.correspondence_for(permit)}
    set first_year = {new?.first}, last_year = {new?.last}
    where id = {id}
    """)
}
