import unicode
import ./completion { meanings_of }
import ./drawing { weekday_name }
import ./years { Years }

// Each meaning's calendar and Gregorian days, and its flaw if it has one.
fn meant(wording: Str) -> Text {
  meanings = meanings_of(wording, none) else return "unreadable"
  meanings
    .map(meaning => {
      var text = "{meaning.calendar.name}"
      if meaning.days is some(days) { text.add(" {days}") }
      if meaning.flaw is some(flaw) { text.add(" {flaw}") }
      text
    })
    .join("; ")
}

test "a plain date has a meaning in each calendar, however it's spelled" {
  wording = each(
    "3. März 1699",
    "den 3ten Martij Anno 1699.",
    "d. 3ᵗᵉⁿ Ma\u{364}rtz ao. 1699",
    "3. MA\u{308}RZ 1699",
    "Anno 1699, den 3. Martii",
    "1699 März 3",
    "den 3. Monats Martii 1699",
    "am 3. Tage des 3. Monats 1699",
    "3.3.1699",
    "1699-03-03",
  )
  expect meant(wording) == "julian 1699-03-13; gregorian 1699-03-03"
}

test "a month that's written with a numeral is the one of that Latin name" {
  expect meant("12. 7bris 1650 st. n.") == "gregorian 1650-09-12"
  expect meant("12. Xbris 1650 st. n.") == "gregorian 1650-12-12"
}

test "a writer can name the calendar" {
  expect meant("3. May 1699 " + each("st. v.", "(stylo vetere)", "alten Styls"))
    == "julian 1699-05-13"
  expect meant("3. Auguſti " + each("st.n.", "n. St.") + " 1699") == "gregorian 1699-08-03"
}

test "a double date is one day" {
  expect meant(each("10./20. März 1699", "20/10 März 1699")) == "gregorian 1699-03-20"
  expect meant("28. Hornung/10. März 1699") == "gregorian 1699-03-10"
  expect meant(each("25. Dec. 1699/4. Jan. 1700", "25. Dec./4. Jan. 1700", "4. Jan./25. Dec. 1699"))
    == "gregorian 1700-01-04"
}

test "a double date whose writer missed the eleventh day keeps both halves in view" {
  expect meant("10./20. März 1701")
    == "julian 1701-03-21 halves_differ; gregorian 1701-03-20 halves_differ"
}

test "a calendar that's named in a double date's first half is that half's" {
  expect meant(each("20. März st. v./10. März 1699", "10. März st. n./20. März 1699"))
    == "julian 1699-03-30 halves_differ; gregorian 1699-03-10 halves_differ"
  for wording in [
    "10. März st. v./20. März 1699",
    "20. st. n./10. März 1699",
    "st. n. 10./20. März 1699",
  ] {
    expect meant(wording) == "gregorian 1699-03-20"
  }
}

test "a weekday tells the calendars apart" {
  expect meant("Sonnabend, den 14. October 1648")
    == "julian 1648-10-24; gregorian 1648-10-14 wrong_weekday(wednesday)"
}

test "a month or a year is all of its days" {
  expect meant("im Februar 1700")
    == "julian 1700-02-11 to 1700-03-11; gregorian 1700-02-01 to 1700-02-28"
  expect meant("1699 st. v.") == "julian 1699-01-11 to 1700-01-10"
}

test "a date may exist in one calendar, or in neither" {
  expect meant("29. Febr. 1700") == "julian 1700-03-11; gregorian no_such_date"
  expect meant(each("30. Febr. 1700", "32. Mai 1700", "0.1.1700", "1.13.1700"))
    == "julian no_such_date; gregorian no_such_date"
}

test "a fixed feast has its date in each calendar" {
  expect meant("am Tage Michaelis 1650") == "julian 1650-10-09; gregorian 1650-09-29"
  expect meant("Mariä Himmelfahrt 1650 st. n.") == "gregorian 1650-08-15"
}

test "each calendar has its own Easter" {
  (year, julian, gregorian) = each(
    (1583, "04-10", "04-10"),
    (1584, "04-29", "04-01"),
    (1666, "04-25", "04-25"),
    (1818, "04-26", "03-22"),
    (1954, "04-25", "04-18"),  // This and the next are the exceptions to Gauss's rule.
    (1981, "04-26", "04-19"),
    (2024, "05-05", "03-31"),
  )
  expect meant("Ostern {year}") == "julian {year}-{julian}; gregorian {year}-{gregorian}"
}

test "both Easters stay open in the years when the confessions differed" {
  expect meant("Ostern 1724 st. n.") == "gregorian 1724-04-09; gregorian 1724-04-16"
  expect meant("Ostermontag 1744 st. n.") == "gregorian 1744-03-30; gregorian 1744-04-06"
}

test "a weekday is counted from a feast" {
  expect meant("Dinstags nach dem Sontag Lätare 1584") == "julian 1584-04-10; gregorian 1584-03-13"
  expect meant("Freytag vor Pfingsten 1584 st. n.") == "gregorian 1584-05-18"
  expect meant("Sonntag nach Ostern 1584 st. n.") == "gregorian 1584-04-08"
  expect meant("Sonntag vor Ostern 1584 st. n.") == "gregorian 1584-03-25"
}

test "across New Year, the year that's written may be the feast's or the letter's" {
  expect meant("Freitag vor Neujahr 1650 st. n.") == "gregorian 1649-12-31; gregorian 1650-12-30"
  expect meant("Sonntag nach Weihnachten 1651 st. n.")
    == "gregorian 1651-01-01; gregorian 1651-12-31"
  expect meant("Montag nach Weihnachten 1650 st. n.") == "gregorian 1650-12-26"
}

test "nothing is guessed" {
  wording = each(
    "",
    "3. Mai",
    "3. Mai 99",
    "3.-5. Mai 1699",
    "1[3]. Mai 1699",
    "3. Mai 1699?",
    "Montag nach dem 3. Mai 1699",
    "3. Wintermonat 1699",  // That was November, December or January, by region.
    "nach Sonntag Laetare 1584",
    "Dienstag nach Sonntag Michaelis 1584",
    "Montag im Mai 1699",
    "3. Mai 1699 st. v. st. n.",
    "10. Febr. 1699/1700",
  )
  expect meant(wording) == "unreadable"
}

test "a word isn't given a sense that it can't have where it stands" {
  wording = each(
    "am 3. Sonntag im Mai 1699",         // the third Sunday, and not Sunday the 3rd
    "des 3. Monats am 5. Tage 1699",     // 5 March, and not 3 May
    "Donnerstag n. St. Michaelis 1650",  // "nach Sankt", and not "neuen Stils"
    "a. St. Michaelis Tag 1650",         // "an Sankt", and not "alten Stils"
    "S. v. Pfingsten 1650",              // "Sonntag vor", and not "stilo vetere"
  )
  expect meant(wording) == "unreadable"
}

test "a gap or a footnote's mark isn't read as part of a date" {
  expect meant(each("2… Mai 1699", "..3. Mai 1699", "2 . . . Mai 1699", "1² Mai 1699"))
    == "unreadable"
  expect meant(each("(1.).", "(.3).", "(1 ).", "( 3).") + " Mai 1699") == "unreadable"
}

test "any wording has a meaning or is unreadable" (picks: List<u8>, noise: Text) {
  words = [
    "1",
    "31",
    "0001",
    "9999",
    "1700",
    "Jan",
    "Dec",
    "/",
    "Montag",
    "nach",
    "vor",
    "zwischen",
    "und",
    "Ostern",
    "st. v.",
    "Anno",
    "Tage",
    ",",
    "(",
    ")",
    noise[..],
  ]
  expect not meant(picks.map(pick => words[pick % words.size]).join(" ")).is_empty()
}

// ## From the writer's side
// Each of these starts from a day, and words it. A wording needn't be understood, but if it is, the
// day has to be among its meanings.

// From late in 1582 until 1801.
type WritingDay = Int where calendar.reform_day <= it <= calendar.reform_day + 80_000

fn may_mean(wording: Str, used: Calendar, day: Day) -> Bool {
  year = used.date_of(day).year
  meanings = meanings_of(wording, Years { first: year - 1, last: year + 1 }) else return true
  meanings.any(
    meaning => meaning.calendar == used
      and meaning.flaw is none
      and meaning.days is some(days)
      and days.first <= day <= days.last
  )
}

// These wordings and the next have no year.
fn by_month(used: Calendar, day: Day) -> List<Text> {
  date = used.date_of(day)
  (month, weekday) = (drawing.month_names[date.month - 1], weekday_name(day))
  week = date.day.ceil_div(7)
  [
    "{weekday}, den {date.day}. {month}",
    "den {date.day}. {month}, {weekday}",
    "am {week}. {weekday} im {month}",
    "im {month} am {week}ten {weekday}",
    "am {date.day}. Tage des Monats {month}",
    "am {date.day}. Tage des {date.month}. Monats",
    "des {date.month}. Monats am {date.day}. Tage",
    "des {date.month}. Monats am {weekday}, dem {date.day}. Tage",
    "des {date.month}. Monats {if used == :julian { "alten" } else { "neuen" }} Stils am {date.day}.",
    "des {date.month}. Monats {month} am {date.day}. Tage",
    "{month} {date.day.zero_pad(2)}",
    "im {month}",
  ]
}

// By each of that year's feasts that's within a week of the day.
fn by_feast(used: Calendar, day: Day, year: Year) -> List<Text> {
  var wordings = List<Text>()
  for (spellings, named) in feast.feasts {
    name = spellings.cut('|').0
    for kept in named.days(used, year).filter(kept => (kept - day).abs() <= 7) {
      word: Str = if kept < day { "nach" } else if kept > day { "vor" } else { "an" }
      for weekday in whole_or_short(weekday_name(day)) {
        for link in whole_or_short(word) {
          for title in ["", "St.", "Sancti"] { wordings.push("{weekday} {link} {title} {name}") }
        }
      }
    }
  }

  wordings
}

fn whole_or_short(word: Str) -> List<Text> { [word, "{word.first_bytes(1)}."] }

test "however a day is worded, it isn't taken for another" (day: WritingDay, used: Calendar) {
  expect_every_wording_to_keep(day, used)
}

test "nor is a day near the turn of a year" (day: WritingDay, used: Calendar) {
  new_year = used.day_of(Date { ..used.date_of(day), month: 1, day: 1 }) else panic("it exists")
  for near in new_year - 8..new_year + 8 { expect_every_wording_to_keep(near, used) }
}

fn expect_every_wording_to_keep(day: Day, used: Calendar) {
  year = used.date_of(day).year
  by_feasts = [year - 1, year, year + 1].flat_map(near => by_feast(used, day, near))
  for words in by_month(used, day) + by_feasts {
    for wording in ["{words} {year}", "Anno {year}, {words}", words] {
      expect may_mean(wording, used, day)
    }
  }
}

test "a first half that names its calendar isn't taken for another day" (
  day: WritingDay,
  used: Calendar,
) {
  style: Str = if used == :julian { "st. v." } else { "st. n." }
  for other in day - 12..=day + 12 {
    meanings = meanings_of("{used.date_of(day)} {style}/{used.date_of(other)}", none)
      else panic("it's readable")
    expect meanings.any(meaning => meaning.days?.first == day)
    expect meanings.all(meaning => meaning.days?.first == day or meaning.flaw is not none)
  }
}

// Its last digits could be a day of the month.
type EarlyYear = Int where 1701 <= it <= 1731

test "however a short year is worded, it isn't taken for a day" (year: EarlyYear, month: Month) {
  day = Calendar.julian.day_of(Date { year, month, day: 14 }) else panic("it exists")
  for digits in ["{year % 100}", (year % 100).zero_pad(2), "{year % 100}ten"] {
    for form in [
      "Anno #", "Anno Domini #", "Ao. D. #", "Anno etc. im #", "im Jahr #", "im #. Jahre",
    ] {
      called = form.replace("#", digits)
      for words in by_month(:julian, day) {
        for wording in [
          "{called}, {words}",
          "{words}, {called}",
          "{called}, {words} {year}",
          "{year}, {called}, {words}",
        ] {
          expect may_mean(wording, :julian, day)
        }
      }
    }
  }
}

test "however a saint's name is shortened, the day isn't taken for a month" (used: Calendar) {
  var saints: List<(Text, Feast)> = [
    ("januarii", :fixed(9, 19)),
    ("augustini", :fixed(8, 28)),
    ("julianae", :fixed(2, 16)),
  ]
  for (spellings, named) in feast.feasts { saints.push((spellings.cut('|').0, named)) }
  for (name, named) in saints {
    day = named.days(used, 1699)[0]
    for size in 3..=name.size {
      for form in [
        "am Tage Sancti # 1699",
        "Sancti # 1699",
        "am Tage # 1699",
        "an # Tag 1699",
        "den {used.date_of(day).day}., am Tage # 1699",
        "zwischen Neujahr 1699 und Sancti # 1699",
      ] {
        expect may_mean(form.replace("#", "{name[..size]}."), used, day)
      }

      expect may_mean("vor dem Tage {name[..size]}. 1699", used, day - 1)
    }
  }
}

test "no time of day turns a date into a limit" (day: WritingDay, used: Calendar) {
  year = used.date_of(day).year
  michaelmas = Feast.fixed(9, 29).days(used, year)[0]
  for hour in ["vor Tage", "Vor Tag,", "vor dem Tage,", "vor dem Tage am", "Vor.,", "nach Tage"] {
    for words in by_month(used, day) + ["den {used.date_of(day).day}.{used.date_of(day).month}."] {
      expect may_mean("{hour} {words} {year}", used, day)
    }

    for words in ["Michaelis", "Sancti Michaelis", "am Tage Michaelis"] {
      expect may_mean("{hour} {words} {year}", used, michaelmas)
    }
  }

  expect may_mean("{weekday_name(michaelmas)} vor Tage, Michaelis {year}", used, michaelmas)
}

test "no mark that an editor makes in a date turns it into another" (
  day: WritingDay,
  used: Calendar,
) {
  date = used.date_of(day)
  for whole in [
    "{date.day}.{date.month}.{date.year}",
    "{date.day}.{date.month.zero_pad(2)}.",
    "den {date.day}ten {drawing.month_names[date.month - 1]} {date.year}",
  ] {
    for (at, c) in unicode.char_indices(whole) {
      end = at + c.utf8_size()
      for gap in ["…", "‥", "..", "...", ". .", "[…]", "(...)", "?", "_", "-", "*", "x"] {
        expect may_mean("{whole[..at]}{gap}{whole[end..]}", used, day)
      }

      for bracketed in ["(.)", "( )", "()", " (.) ", "(,)", "(.", "({c})"] {
        expect may_mean("{whole[..at]}{bracketed}{whole[end..]}", used, day)
      }

      for note in ["¹", "²", "⁽³⁾", "₁", "①", "⑴", "*", "†", "(?)", "[1]", "(1)", "1)"] {
        expect may_mean("{whole[..end]}{note}{whole[end..]}", used, day)
      }
    }
  }
}
