// The routes that date letters. Nothing that's derived is stored, so an editor's correction shows
// in the next reply.
import json { Json }
import server/db { Tx }
import server/http { SignedIn }
import server/verbs { Verbs }
import ./chronology { Chronology }
import ./doubt { Doubt }
import ./interpretation { Alternative, interpret }
import ./letter { Wording }
import ./letters
import ./places
import ./span { Span }

pub fn add_routes(edit router: http.Router<Text>) {
  router.query("GET /interpretation", show_interpretation)
  router.read("GET /correspondences/:id/chronology", show_chronology)
}

data Question is http.Query { date: Wording, place: Wording = "" }

data Answer is Json {
  possible_days: List<Span>,
  doubts: List<Doubt>,
  alternatives: List<Alternative>,
}

// Lets a translator try a wording without entering a letter.
fn show_interpretation(_: SignedIn<Text>, edit tx: Tx, question: Question) -> Answer {
  known = places.load_gazetteer(edit tx, [question.place])
  found = interpret(known, [question.date], [question.place])
  Answer {
    possible_days: found.days(),
    doubts: doubt.about(found),
    alternatives: found.alternatives,
  }
}

// The snapshot ends first, so that a long computation doesn't hold a database connection.
fn show_chronology(_: SignedIn<Text>, request: http.Request, id: Int) -> Chronology {
  (known, exchange) = db.snapshot(tx => {
    loaded = letters.load(edit tx, id)
    (places.load_gazetteer(edit tx, loaded.flat_map(letter => letter.places())), loaded)
  })

  request.compute(() => chronology.arrange(known, exchange))
}
