import ./interpretation { interpret }
import ./samples { days_of, decade, empire }
import ./years { Years }

// No limit depends on the years, so each is tried with and without them.
fn any_years() -> Years? { each(none, some(decade)) }

fn days_allowed(limit: Str, place: Str) -> Text { days_of(limit, place, any_years()) }

test "a limit has every day on its side, whichever calendar the place had then" {
  expect days_allowed("nach dem 3. Mai 1699", "Hannover") == "1699-05-14 to 9999-12-31"
  expect days_allowed("vor Ostern 1699", "Wien") == "0001-01-01 to 1699-04-18"
  expect days_allowed("zwischen 10. Febr. 1700 und 5. März 1700", "Hannover")
    == "1700-02-20 to 1700-03-05"
  expect days_allowed("zwischen 1. Mai 1699 und 5. Mai 1699", "Atlantis")
    == "1699-05-01 to 1699-05-05, 1699-05-11 to 1699-05-15"
}

test "a month is wholly outside vor and nach, and wholly inside zwischen" {
  expect days_allowed("vor Mai 1699", "Wien") == "0001-01-01 to 1699-04-30"
  expect days_allowed("nach Mai 1699", "Wien") == "1699-06-01 to 9999-12-31"
  expect days_allowed("zwischen Mai 1699 und Mai 1699", "Wien") == "1699-05-01 to 1699-05-31"
  expect days_allowed("zwischen dem 10.5.1699 und Mai 1699", "Wien") == "1699-05-10 to 1699-05-31"
}

test "both of a feast's days count" {
  expect days_allowed("vor Ostern 1724", "Wien") == "0001-01-01 to 1724-04-15"
  expect days_allowed("nach Ostern 1724", "Wien") == "1724-04-10 to 9999-12-31"
  expect days_allowed("zwischen Ostern 1724 und Ostern 1724", "Wien") == "1724-04-09 to 1724-04-16"
}

test "a named calendar says which days the ends are, and drops none" {
  expect days_allowed("vor dem 3. Mai 1699 st. n.", "Hannover") == "0001-01-01 to 1699-05-02"
  expect days_allowed("nach Michaelis 1699 st. v.", "Wien") == "1699-10-10 to 9999-12-31"
}

test "a limit's date needn't have happened at the place" {
  expect days_allowed("nach dem 24. Febr. 1700", "Hannover") == "1700-03-01 to 9999-12-31"
  expect days_allowed("nach dem 29. Febr. 1700", each("Hannover", "Wien"))
    == "1700-03-01 to 9999-12-31"
  expect days_allowed("vor dem 29. Febr. 1700", each("Hannover", "Wien"))
    == "0001-01-01 to 1700-02-28"
  expect days_allowed("zwischen 20. Febr. 1700 und 25. Febr. 1700", "Hannover") == ""
}

test "a limit may lie at either end of time" {
  expect days_allowed("vor Weihnachten 9999", "Wien") == "0001-01-01 to 9999-12-24"
  expect days_allowed("nach Neujahr 0001", "Wien") == "0001-01-01 to 9999-12-31"
  expect days_allowed(each("nach Dec. 9999", "vor Jan. 0001"), "Wien") == ""
}

test "a limit is impossible if it ends before it begins, or its date doesn't exist" {
  date = each(
    "zwischen 5. Juni 1699 und 1. Mai 1699",
    "zwischen 2. Mai 1699 und 1. Mai 1699",
    "nach dem 30. Febr. 1700",
    "vor dem 32. Mai 1699",
    "vor dem 29. Febr. 1700 st. n.",
  )
  found = interpret(empire(), [date], [each("Wien", "Atlantis")], any_years())
  expect found.days() == [] and not found.alternatives.is_empty()
  expect found.alternatives.all(each => each.ruled_out?.reason == :no_such_date)
}

test "a limit's ends are days, months or feasts, with four-digit years" {
  date = each(
    "nach Ostern",
    "nach dem 3. Mai 99",
    "nach 1699",
    "nach",
    "Dienstag nach dem 3. Mai 1699",
    "nach Mittwoch, 3. Mai 1699",
    "nach Dienstag nach Laetare 1699",
    "vor 10./20. März 1699",
    "am Tage nach Ostern 1699",  // That's one day, and no limit.
    "nach vor Ostern 1699",
    "nach Mai 1699 und Juni 1699",
    "zwischen Mai 1699",
    "zwischen 1. und 5. Mai 1699",
    "zwischen 1. Mai 99 und 5. Mai 1699",
    "zwischen 1. Mai 1699 st. v. und 5. Mai 1699",
  )
  expect days_allowed(date, "Wien") == "unreadable"
}

test "a weekday that's counted from a feast is no limit" {
  expect days_allowed("Dienstag nach Laetare 1699", "Wien") == "1699-03-31"
}
