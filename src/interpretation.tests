import ./calendar { Calendar, reform_day }
import ./drawing { draw, weekday_name }
import ./feast
import ./model
import ./samples { days_of, decade, empire }

test "one date is different days in neighboring territories" {
  expect days_of("3. Mai 1699", "Leipzig") == "1699-05-13"
  expect days_of("3. Mai 1699", "München") == "1699-05-03"
  expect days_of("3. Mai 1700", "Leipzig") == "1700-05-03"
}

test "the dates that a switch skipped never happened there" {
  expect days_of("18. Febr. 1700", "Leipzig") == "1700-02-28"
  expect days_of("{each(19..=29)}. Febr. 1700", "Leipzig") == ""
  expect days_of("1. März 1700", "Leipzig") == "1700-03-01"
  expect days_of("Februar 1700", "Leipzig") == "1700-02-11 to 1700-02-28"
  expect days_of("1700", "Leipzig") == "1700-01-11 to 1700-12-31"
}

test "a new ruler brings another calendar, and both are possible while the switch lasts" {
  expect days_of("1. August 1681", "Straßburg") == "1681-08-11"
  expect days_of("1. Dec. 1681", "Straßburg") == "1681-12-01, 1681-12-11"
  expect days_of("1. März 1682", "Straßburg") == "1682-03-01"
}

test "both calendars stay open where the place, its ruler or the switch is in doubt" {
  expect days_of("3. Mai 1699", each("Franckfurt", "Erfurt", "Atlantis", ""))
    == "1699-05-03, 1699-05-13"
  expect days_of("3. Mai 1720", "Carlshaven") == "1720-05-03, 1720-05-14"
}

test "a stated calendar outranks the local one, but a weekday has to agree with it" {
  expect days_of("3. Mai 1699 st. n.", "Leipzig") == "1699-05-03"
  expect days_of("Mittwoch, 3. Mai 1699", "Erfurt") == "1699-05-13"
  expect days_of("Sonntag, 3. Mai 1699", "Leipzig") == ""
}

test "nobody used the Gregorian calendar before there was one" {
  expect days_of("3. Mai 1570", "Atlantis") == "1570-05-13"
  expect days_of("3. Mai 1570 st. n.", "Atlantis") == ""
}

test "each of a translator's readings adds its days" {
  found = interpret(empire(), ["3. Mai 1699", "8. Mai 1699"], ["Leipzig", "München"])
  expect found.alternatives.size == 8 and found.days().size == 4
  expect interpret(empire(), ["3. Mai 1699", "im Lenz"], ["Leipzig"]).days() == [all_time]
}

fn at_hannover(date: Str, first: Int, last: Int) -> Text {
  days_of(date, "Hannover", Years { first, last })
}

test "a date without its year has a day in each year that isn't ruled out" {
  expect at_hannover("Mittwoch, 3. Mai", 1695, 1705) == "1699-05-13, 1702-05-03"
  expect at_hannover("24. Febr.", 1699, 1701) == "1699-03-06, 1701-02-24"
  expect at_hannover("Dienstag nach Laetare", 1699, 1700) == "1699-03-31, 1700-03-23"
  expect at_hannover("10./20. März", 1698, 1701) == "1698-03-20, 1699-03-20"
  expect at_hannover("25. Dec.", 1699, 1699) == "1700-01-04"
}

test "a short year is the one of the years that ends so" {
  expect at_hannover(each("3.5.99", "den 3. Maij Anno etc. 99"), 1695, 1705) == "1699-05-13"
  expect at_hannover("3. Mai 02", 1695, 1705) == "1702-05-03"
  expect at_hannover("Ao. 99", 1695, 1705) == "1699-01-11 to 1700-01-10"
  expect at_hannover("25. Dec. 99/4. Jan. 00", 1695, 1705) == "1700-01-04"
}

test "a short year that none of the years ends in has no day" {
  date = each("3. May 84", "Ostern Anno 84", "25. Dec. 94/4. Jan. 95")
  found = interpret(empire(), [date], ["Hannover"], decade)
  expect found.days() == []
  expect found.alternatives.map(each => each.ruled_out?.reason) == [:no_such_year, :no_such_year]
}

test "a four-digit year needn't be among the years" {
  date = each("3. Mai 1720", "3. Mai Anno etc. 1720", "Anno 03. Mai 1720")
  expect at_hannover(date, 1695, 1705) == "1720-05-03" and days_of(date, "Hannover") == "1720-05-03"
}

fn is_unread(date: Str) -> Bool {
  interpret(empire(), [date], ["Wien"], decade).unreadable == [date]
}

test "a saint's day isn't taken for a month" {
  expect is_unread(each("am Tage Sancti Mart. 1699", "am Tage Sancti Januarii 1699"))
  expect days_of("am Tage Sancti Martini 1699", "Wien", decade) == "1699-11-11"
  expect days_of("Mart. 1699", "Wien", decade) == "1699-03-01 to 1699-03-31"
  expect days_of(each("am 3. Tage Mart. 1699", "den 3. Mertzen Tag 1699"), "Wien") == "1699-03-03"
}

test "the time before daybreak isn't taken for a limit" {
  expect is_unread(each("vor Tage, den 3. Mai 1699", "Vor Tag, am 3. Mai 1699"))
  expect days_of(each("vor dem 3. Mai 1699", "vor dem Tage des 3. Mai, 1699"), "Wien", decade)
    == "0001-01-01 to 1699-05-02"
  expect days_of("zwischen Tag Galli 1699 und Tag Martini 1699", "Wien")
    == "1699-10-16 to 1699-11-11"
  expect days_of("vor dem Tage Michaelis 1699", "Wien", decade) == "0001-01-01 to 1699-09-28"
}

test "a number that's called a year isn't taken for a day" {
  expect is_unread(
    each("Anno Domini 02, im Mai", "im Jahr 02, im Mai", "Anno 2 im Mai", "Anno Domini 02, Mai 03")
  )
  for date in ["Anno 02, Mai 03", "Anno Domini 1702, Mai 03", "3. Mai im Jahr 02"] {
    expect days_of(date, "Wien", decade) == "1702-05-03"
  }

  expect days_of("Anno Domini, den 2. Mai", "Wien", decade) == days_of("2. Mai", "Wien", decade)
  expect days_of("im 1703. Jahr, den 3. Mai", "Wien") == "1703-05-03"
  expect days_of("Anno Domini 3. Mai 1704", "Wien") == "1704-05-03"
}

test "a small word makes a date unreadable only where it may change the sense" {
  expect is_unread(each("vor Tage Michaelis 1699", "vor dem Tage, Michaelis 1699"))
  expect is_unread(each("vor Jahr, den 3. Mai 1699", "Anno 03. Mai 1703", "im 2. Jahre im Mai"))
  expect days_of("Anno 13. Mai 1699", "Wien", decade) == "1699-05-13"
  expect days_of("Anno 1703, den 03. Mai", "Wien", decade) == "1703-05-03"
  expect days_of("nach dem Tage Sancti Martini 1699", "Wien", decade) == "1699-11-12 to 9999-12-31"
}

test "only a limit's first comma can part it from its date, and not if that's in brackets" {
  expect is_unread(each("vor, 3. Mai 1699", "vor Anno etc., 1699 Mai 3", "vor (dem), 3. Mai 1699"))
  for date in ["vor dem 3., Mai 1699", ", vor, 3. Mai 1699", "vor (dem, 3.) Mai 1699"] {
    expect days_of(date, "Wien") == "0001-01-01 to 1699-05-02"
  }
}

test "a mark in round brackets isn't dropped" {
  expect is_unread(each("1(.). Mai 1699", "1( ). Mai 1699", "(.)3. Mai 1699", "(2)3.05."))
  for date in ["3. Mai (1699)", "(3.) Mai 1699", "(3). Mai( 1699 )", "(3.(5.)1699)"] {
    expect days_of(date, "Wien", decade) == "1699-05-03"
  }

  expect days_of("3. Mai 1699 (st. v.)" + each("", "."), "Wien", decade) == "1699-05-13"
}

test "a numbered month isn't taken for the day, whatever stands between them" {
  expect is_unread("des 3. Monats {each("neuen Stils am", "am Donnerstag, dem")} 5. Tage 1699")
}

test "a weekday is counted from its feast across a switch" {
  expect days_of("Dienstag nach Epiphaniae 1584", "Wien") == "1584-01-17"
  expect days_of("Sonntag nach Michaelis 1583", "München") == "1583-10-16"
  expect days_of("Freitag vor Galli 1583", "München") == "1583-10-14"
  expect days_of("Montag nach Martini 1583", "Köln") == "1583-11-14"
  expect days_of("Dienstag nach Epiphaniae", "Wien", Years { first: 1584, last: 1585 })
    == "1584-01-17, 1585-01-08"
}

type NearReform = Int where reform_day - 1_000 <= it <= reform_day + 60_000

test "a date that's written by the local calendar comes back as just its day" (day: NearReform) {
  first_of_march_1700 = 2_342_032
  local: Calendar = if day < first_of_march_1700 { :julian } else { :gregorian }
  date = local.date_of(day)
  found = interpret(empire(), ["{date.day}.{date.month}.{date.year}"], ["Leipzig"])
  expect found.days() == [Span { first: day, last: day }]
}

test "the alternatives are just the model's, day by day" (seed: u64) {
  exchange = draw(seed)
  for at, letter in exchange.letters() {
    found = interpret(exchange.gazetteer(), letter.dates(), letter.places(), exchange.years)
    expect model.senses_shown(found.alternatives, exchange.window)
      == Set.of(model.senses(exchange, exchange.drafts[at]))
  }
}

// Names, rulers and calendars all change in the drawn months, and the reform is among them.
test "a counted day keeps each calendar that its place may have had then or on the feast" (
  seed: u64,
) {
  exchange = draw(seed)
  (known, place) = (exchange.gazetteer(), exchange.names[0].name)
  year = calendar.gregorian(exchange.window.first).year
  for (spellings, named) in feast.feasts {
    kept = Calendar.all.map(used => (used, named.days(used, year)[0]))
    if not kept.any(((_, day)) => 0 <= day - exchange.window.first < 72) { continue }
    for step in (-7)..=7 {
      if step == 0 { continue }
      for (used, feast_day) in kept {
        plain = "{weekday_name(feast_day + step)} {if step < 0 { "vor" } else { "nach" }} {spellings.cut('|').0} {year}"
        for wording in [plain, "{plain} st. {if used == :julian { "v" } else { "n" }}."] {
          counted = model.Sense {
            day: feast_day + step,
            date_wording: wording,
            place_wording: place,
            calendar: used,
            is_calendar_stated: wording != plain,
          }

          shown = model.senses_shown(interpret(known, [wording], [place]).alternatives, all_time)
          expect Set.of(shown.keys().filter(sense => sense.calendar == used))
            == Set.of(model.counted_senses(exchange, counted, feast_day))
        }
      }
    }
  }
}
