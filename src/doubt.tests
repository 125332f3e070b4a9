import ./interpretation { interpret }
import ./samples { empire }
import ./years { Years }

fn explained(dates: [Text], place: Str, years: Years? = none) -> Text {
  about(interpret(empire(), dates, [place], years)).map(each => copy each.explanation).join(" ")
}

const either: Str = "The date may be Julian or Gregorian:"

test "a known calendar leaves no doubt" {
  expect explained(["3. Mai 1699"], "Leipzig") == ""
  expect explained(["3./13. Mai 1699"], "Erfurt") == ""
}

test "an uncertain calendar is traced to its cause" {
  expect explained(["3. Mai 1699"], "") == "It names no place. {either} the place isn't known."
  expect explained(["3. Mai 1720"], "Carlshaven")
    == "{either} nobody has recorded when Hesse switched."
  expect explained(["3. Mai 1699"], "Carlshaven").contains("no known place was called “Carlshaven”")
  expect explained(["3. Mai 1699"], "Erfurt")
    == "{either} Saxony held Erfurt and had the Julian calendar in use; "
      + "Mainz held Erfurt and had the Gregorian calendar in use."
  expect explained(["3. Mai 1699"], "Franckfurt")
    == "The place may be Frankfurt am Main or Frankfurt an der Oder. {either} "
      + "Free City of Frankfurt held Frankfurt am Main and had the Julian calendar in use; "
      + "nobody has recorded who held Frankfurt an der Oder then."
}

test "doubts about the wording quote it" {
  expect explained([""], "Leipzig") == "It has no date."
  expect explained(["im Lenz"], "Leipzig").starts_with("“im Lenz” wasn't understood")
  expect explained(["Mai 1699"], "Leipzig") == "“Mai 1699” doesn't name a single day."
}

test "a reading that's ruled out is no longer a doubt" {
  expect explained(["13. Febr. 1700", "18. Febr. 1700"], "Leipzig").starts_with("More than one")
  expect explained(["13. Febr. 1700", "23. Febr. 1700"], "Leipzig") == ""
}

test "a missing year is a doubt of its own, while several are open" {
  years = Years { first: 1697, last: 1699 }
  which: Str = "The year may be 1697 or 1698 or 1699."
  expect explained(["2. Juni"], "Wien", years) == which
  expect explained(["Juni"], "Wien", years) == "“Juni” doesn't name a single day. {which}"
  expect explained(["Mittwoch, 3. Mai"], "Hannover", years) == ""
}

test "the years in doubt are the writer's, whatever the Gregorian calendar says" {
  expect explained(["25. Dec."], "Hannover", Years { first: 1698, last: 1699 })
    == "The year may be 1698 or 1699."
  expect explained(["Dec."], "Hannover", Years { first: 1699, last: 1699 })
    == "“Dec.” doesn't name a single day."
}

test "a switch between two of the open years leaves the calendar uncertain" {
  expect explained(["3. Mai"], "Hannover", Years { first: 1699, last: 1700 }).contains(either)
  expect explained(["3. Mai"], "Hannover", Years { first: 1700, last: 1701 })
    == "The year may be 1700 or 1701."
}

test "a calendar that was only in use on the feast is explained by that" {
  expect explained(["Dienstag nach Epiphaniae"], "Wien", Years { first: 1584, last: 1585 })
    == "The year may be 1584 or 1585. {either} "
      + "Vienna may have had the Julian calendar in use on the feast; "
      + "Austria held Vienna and had the Gregorian calendar in use."
}

fn kinds(date: Str, place: Str) -> List<DoubtKind> {
  about(interpret(empire(), [date], [place])).map(each => each.kind)
}

test "a limit is imprecise while several days remain, and a clean switch is no doubt" {
  expect kinds("nach dem 3. Mai 1699", "Hannover") == [:date_imprecise]
  expect kinds("vor Ostern 1699", "Wien") == [:date_imprecise]
  expect kinds("zwischen 10. Febr. 1700 und 5. März 1700", "Hannover") == [:date_imprecise]
  expect kinds("zwischen 18. Febr. 1700 und 1. März 1700", "Hannover") == [:date_imprecise]
  expect kinds("zwischen 18. Febr. 1700 und 28. Febr. 1700", "Hannover") == []
}

test "a limit's calendar is uncertain if the place may have used either on one of its days" {
  five_days = "zwischen 1. Mai 1699 und 5. Mai 1699"
  expect kinds(five_days, "Atlantis") == [:date_imprecise, :place_unknown, :calendar_uncertain]
  expect kinds(five_days, "Erfurt") == [:date_imprecise, :calendar_uncertain]
  expect kinds("{five_days} st. v.", "Erfurt") == [:date_imprecise]
  expect kinds("nach Mai 1681", "Straßburg") == [:date_imprecise, :calendar_uncertain]
  expect kinds("nach Mai 1682", "Straßburg") == [:date_imprecise]
  expect kinds("vor Mai 1582", "Atlantis") == [:date_imprecise, :place_unknown]
}
