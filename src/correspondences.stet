// A correspondence is a set of letters that are dated together.
import json { Json }
import sql { Row }
import server/db { Page, Tx }
import server/http { Created, SignedIn }
import server/row
import server/verbs { Verbs }
import ./access { Translator }
import ./fields { Added, Name, Paging }

pub fn add_routes(edit router: http.Router<Text>) {
  router.read("GET /correspondences", list_correspondences)
  router.change("POST /correspondences", add_correspondence)
}

data Correspondence is Json, Row { id: Int, title: Text, translator_id: Int }

fn list_correspondences(_: SignedIn<Text>, paging: Paging) -> Page<Correspondence> {
  db.page<Correspondence>(access.correspondences(), "id", paging.page())
}

data NewCorrespondence is Json { title: Name }

fn add_correspondence(
  translator: Translator,
  edit tx: Tx,
  new: NewCorrespondence,
) -> Created<Added> {
  Created(row.required(tx.execute_one<Added>("""
    insert into {access.correspondences_for(translator)} (title, translator_id)
    values ({new.title}, {access.account_id(translator)})
    returning *
    """)))
}
