// Translators enter letters and revise their notes. The original wording is never changed.
import error
import json { Json }
import server/db { Page, Tx }
import server/http { Created, Patch, SignedIn }
import server/row
import server/verbs { Verbs }
import ./access { Translator }
import ./fields { Added, Paging }
import ./letter { Letter, Notes, Original }

// A chronology is worked out whole, in one request.
const max_letters = 2_000

pub fn add_routes(edit router: http.Router<Text>) {
  router.change("POST /correspondences/:id/letters", add_letter)
  router.query("GET /letters/:id", show_letter)
  router.change("PATCH /letters/:id/notes", revise_notes)
  router.change("DELETE /letters/:id", delete_letter)
}

fn find_letter(edit tx: Tx, id: Int) -> Letter {
  error.found(tx.find<Letter>(access.letters(), id))
}

fn show_letter(_: SignedIn<Text>, edit tx: Tx, id: Int) -> Letter { find_letter(edit tx, id) }

data NewLetter is Json { original: Original, notes: Notes = Notes {} }

fn add_letter(translator: Translator, edit tx: Tx, id: Int, new: NewLetter) -> Created<Added> {
  permit = access.permit(edit tx, translator, id)
  letters = access.letters_for(permit)
  if row.required(tx.one<Int>("select count(*) from {letters}")) >= max_letters {
    fail error.conflict("This correspondence has as many letters as one may.", code: "full")
  }

  added = row.required(tx.execute_one<Added>("""
    insert into {letters} (correspondence_id, written_date, written_place)
    values ({id}, {new.original.date}, {new.original.place})
    returning *
    """))
  save_notes(edit tx, permit, added.id, new.notes)
  Created(added)
}

fn revise_notes(translator: Translator, edit tx: Tx, id: Int, patch: Patch<Notes>) {
  letter = find_letter(edit tx, id)
  permit = access.permit(edit tx, translator, letter.correspondence_id)
  save_notes(edit tx, permit, id, patch.applied_to(letter.notes))
}

fn save_notes(edit tx: Tx, permit: access.Permit, id: Int, notes: Notes) {
  tx.must_change("""
    update {access.letters_for(permit)}
    set sender = {notes.sender},
      recipient = {notes.recipient},
      date_readings = {notes.date_readings}::text[],
      place_readings = {notes.place_readings}::text[]
    where id = {id}
    """)
}

fn delete_letter(translator: Translator, edit tx: Tx, id: Int) {
  permit = access.permit(edit tx, translator, find_letter(edit tx, id).correspondence_id)
  tx.must_change("delete from {access.letters_for(permit)} where id = {id}")
}
