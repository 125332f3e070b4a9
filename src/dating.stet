// The routes that date letters. Nothing that's derived is stored, so an editor's correction shows
// in the next reply.
import json { Json }
import server/db { Tx }
import server/http { SignedIn }
import server/verbs { Verbs }
import ./interpretation { Alternative, interpret }
import ./letter { Wording }
import ./places
import ./span { Span }

pub fn add_routes(edit router: http.Router<Text>) {
  router.query("GET /interpretation", show_interpretation)
}

data Question is http.Query { date: Wording, place: Wording = "" }
data Answer is Json { possible_days: List<Span>, alternatives: List<Alternative> }

// Lets a translator try a wording without entering a letter.
fn show_interpretation(_: SignedIn<Text>, edit tx: Tx, question: Question) -> Answer {
  known = places.load_gazetteer(edit tx, [question.place])
  found = interpret(known, [question.date], [question.place])
  Answer { possible_days: found.days(), alternatives: found.alternatives }
}
