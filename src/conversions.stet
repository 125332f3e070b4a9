// The route that gives a date in both calendars.
import error
import json { Json }
import server/http { SignedIn }
import server/verbs { Verbs }
import ./calendar { Calendar, Date }

pub fn add_routes(edit router: http.Router<Text>) { router.read("GET /conversion", convert) }

data Question is http.Query { date: Date, calendar: Calendar }
data Conversion is Json { julian: Date, gregorian: Date }

fn convert(_: SignedIn<Text>, question: Question) -> Conversion {
  spec day = question.calendar.day_of(question.date)
  claim fails == (day is none)
  claim if succeeds {
    Calendar.julian.day_of(result.julian) == day
      and Calendar.gregorian.day_of(result.gregorian) == day
  }

  Conversion { julian: question.date_in(:julian), gregorian: question.date_in(:gregorian) }
}

fn Question.date_in(self, wanted: Calendar) -> Date {
  error.check_field(
    "date",
    calendar.convert(@date, @calendar, wanted),
    "isn't a day of that calendar",
  )
}
