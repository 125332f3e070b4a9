// The routes that date letters. Nothing that's derived is stored, so an editor's correction shows
// in the next reply.
import error
import json { Json }
import server/db
import server/http { SignedIn }
import server/verbs { Verbs }
import ./alternative { Alternative }
import ./chronology { Chronology }
import ./correspondences
import ./doubt { Doubt }
import ./entry { Entry }
import ./gazetteer { name_key }
import ./interpretation { interpret }
import ./letter { Wording }
import ./letters
import ./places
import ./span { Span }
import ./years { FullYear, Years }

pub fn add_routes(edit router: http.Router<Text>) {
  // Each place that shares a name multiplies the alternatives of every letter from there. On a busy
  // server, those who have asked for the most give way.
  router.with(http.Options { memory: 1 << 30, slow: :cut }, group => {
    group.read("GET /interpretation", show_interpretation)
    group.read("GET /correspondences/:id/chronology", show_chronology)
  })
}

data Question is http.Query {
  date: Wording,
  place: Wording = "",
  first_year: FullYear?,
  last_year: FullYear?,
}

fn Question.years(self) -> Years? {
  if @first_year is none and @last_year is none { return none }
  first = error.check_field("first_year", @first_year, "is needed with last_year")
  last = error.check_field("last_year", @last_year, "is needed with first_year")
  error.check_field("last_year", Years.of(first, last), "must be 0 to 99 years after first_year")
}

data Answer is Json {
  possible_days: List<Span>,
  doubts: List<Doubt>,
  alternatives: List<Alternative>,
}

// Lets a translator try a wording without entering a letter.
fn show_interpretation(
  _: SignedIn<Text>,
  request: http.Request,
  question: Question,
) -> http.Response {
  years = question.years()
  known = db.snapshot(tx => places.load_gazetteer(edit tx, [name_key(question.place)]))
  answer = request.compute(() => {
    found = interpret(known, [question.date], [question.place], years)
    json.encode(Answer {
      possible_days: found.days(),
      doubts: doubt.about(found),
      alternatives: found.alternatives,
    })
  })

  http.json(200, answer)
}

type PageSize = Int where 1 <= it <= 100

data Wanted is http.Query { offset: Size = 0, limit: PageSize = 100 }

// Pages count through the entries, and then on through the unplaced letters.
data ChronologyPage is Json { entries: List<Entry>, unplaced: List<Entry>, next_offset: Int? }

// Each snapshot ends before the long work begins, so that the work holds no database connection.
fn show_chronology(
  _: SignedIn<Text>,
  request: http.Request,
  id: Int,
  wanted: Wanted,
) -> http.Response {
  (years, exchange) =
    db.snapshot(tx => (correspondences.load_years(edit tx, id), letters.load(edit tx, id)))
  keys = request.compute(
    () => Set.of(exchange.flat_map(letter => letter.places())).map(name => name_key(name))
  )
  known = db.snapshot(tx => places.load_gazetteer(edit tx, keys))

  // Writing a large page's JSON is long work too.
  page =
    request.compute(() => json.encode(page_of(chronology.arrange(known, exchange, years), wanted)))
  http.json(200, page)
}

fn page_of(whole: Chronology, wanted: Wanted) -> ChronologyPage {
  // Following `next_offset` from the first page gives the whole chronology, in its order.
  spec listed = whole.listed()
  spec stop = min(wanted.offset + wanted.limit, listed.size)
  claim result.entries + result.unplaced == listed[min(wanted.offset, stop)..stop]
  claim if stop < listed.size {
    result.next_offset is some(next) and next == stop
  } else {
    result.next_offset is none
  }

  claim result.entries.size == max(min(stop, whole.entries.size) - wanted.offset, 0)

  (start, end, placed) = (wanted.offset, wanted.offset + wanted.limit, whole.entries.size)
  ChronologyPage {
    entries: part_of(whole.entries, start, end),
    unplaced: part_of(whole.unplaced, start - placed, end - placed),
    next_offset: if end < placed + whole.unplaced.size { end } else { none },
  }
}

// The range may reach past either end of the list.
fn part_of(entries: [Entry], start: Int, end: Int) -> [Entry] {
  entries[start.clamp(0, entries.size)..end.clamp(0, entries.size)]
}
