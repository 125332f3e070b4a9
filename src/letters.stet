// Translators enter letters and revise their notes. The original wording is never changed.
import error
import json { Json }
import sql { Row }
import server/db { Tx }
import server/http { Created, Patch, SignedIn }
import server/row
import server/verbs { Verbs }
import ./access { Translator }
import ./fields { Added }
import ./letter { Letter, Notes, Original }

// A chronology is worked out whole, for each page of it.
const max_letters = 2_000

pub fn add_routes(edit router: http.Router<Text>) {
  router.change("POST /correspondences/:id/letters", add_letter)
  router.query("GET /letters/:id", show_letter)
  router.change("PATCH /letters/:id/notes", revise_notes)
  router.change("DELETE /letters/:id", delete_letter)
}

type ReferenceKind = answers | mentions
ReferenceKind is Row

data Reference is Row {
  correspondence_id: Int,
  letter_id: Int,
  kind: ReferenceKind,
  earlier_id: Int,
}

fn with_references() -> sql.Rows<Letter> {
  """
    select letter.*,
      array(
        select earlier_id from {access.references()}
        where reference.correspondence_id = letter.correspondence_id
          and letter_id = letter.id and kind = 'answers'
        order by earlier_id) as answers,
      array(
        select earlier_id from {access.references()}
        where reference.correspondence_id = letter.correspondence_id
          and letter_id = letter.id and kind = 'mentions'
        order by earlier_id) as mentions
    from {access.letters()}
    """
}

pub fn load(edit tx: Tx, correspondence_id: Int) -> List<Letter> {
  tx.all<Letter>(
    "select * from {with_references()} where correspondence_id = {correspondence_id} order by id"
  )
}

fn find_letter(edit tx: Tx, id: Int) -> Letter {
  error.found(tx.find<Letter>(with_references(), id))
}

fn show_letter(_: SignedIn<Text>, edit tx: Tx, id: Int) -> Letter { find_letter(edit tx, id) }

data NewLetter is Json { original: Original, notes: Notes = Notes {} }

fn add_letter(translator: Translator, edit tx: Tx, id: Int, new: NewLetter) -> Created<Added> {
  permit = access.permit(edit tx, translator, id)
  letters = access.letters_for(permit)
  if row.required(tx.one<Int>("select count(*) from {letters}")) >= max_letters {
    fail error.conflict("This correspondence has as many letters as one may.", code: "full")
  }

  added = row.required(tx.execute_one<Added>("""
    insert into {letters} (correspondence_id, written_date, written_place)
    values ({id}, {new.original.date}, {new.original.place})
    returning *
    """))
  save_notes(edit tx, permit, added.id, new.notes)
  Created(added)
}

fn revise_notes(translator: Translator, edit tx: Tx, id: Int, patch: Patch<Notes>) {
  letter = find_letter(edit tx, id)
  permit = access.permit(edit tx, translator, letter.correspondence_id)
  save_notes(edit tx, permit, id, patch.applied_to(letter.notes))
}

fn save_notes(edit tx: Tx, permit: access.Permit, id: Int, notes: Notes) {
  tx.must_change("""
    update {access.letters_for(permit)}
    set sender = {notes.sender},
      recipient = {notes.recipient},
      date_readings = {notes.date_readings}::text[],
      place_readings = {notes.place_readings}::text[],
      likely_day = {notes.likely_day}
    where id = {id}
    """)
  save_references(edit tx, permit, id, :answers, notes.answers)
  save_references(edit tx, permit, id, :mentions, notes.mentions)
}

// References that contradict the dates, or each other, are kept. The chronology flags them.
fn save_references(
  edit tx: Tx,
  permit: access.Permit,
  id: Int,
  kind: ReferenceKind,
  earlier: [Int],
) {
  letters = access.letters_for(permit)
  others = tx.all<Int>("select id from {letters} where id = any({earlier}) and id <> {id}")
  if not earlier.all(wanted => others.has(wanted)) {
    refusal = error.bad_request("A letter can only refer to other letters of its correspondence.")
    fail error.with_field(refusal, kind.name)
  }

  references = access.references_for(permit)
  tx.execute("delete from {references} where letter_id = {id} and kind = {kind}")
  correspondence_id = permit.correspondence_id
  _ = tx.insert_all(references, others.map(earlier_id => Reference {
    correspondence_id,
    letter_id: id,
    kind,
    earlier_id,
  }))
}

// The foreign key refuses this while another letter refers to it.
fn delete_letter(translator: Translator, edit tx: Tx, id: Int) {
  permit = access.permit(edit tx, translator, find_letter(edit tx, id).correspondence_id)
  tx.must_change("delete from {access.letters_for(permit)} where id = {id}")
}
