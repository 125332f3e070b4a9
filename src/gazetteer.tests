import ./samples { days, empire }

expect name_key(" Franckfurt a./M. ") == name_key("FRANCKFURT\u{a0}a M")
expect name_key("Preßburg") == name_key("Preſsburg")
expect name_key("Münster") != name_key("Munster")

test "spacing and punctuation never change a name's key, and a letter always does" (
  start: Text,
  end: Text,
) {
  key = name_key("{start}a{end}")
  for mark in [" ", "\n", "\u{a0}", "-", "=", "⸗", ". ", "/", "’"] {
    expect name_key("{start}{mark}a{end}") == key
  }

  expect name_key("{start}ba{end}") != key
}

fn settings(name: Str, first: Str, last: Str) -> List<Text> {
  empire()
    .settings(empire().namings(name), days(first, last))
    .map(
      setting => "{setting.days}: {setting.place?.label else "?"}, {setting.territory?.name else "?"}"
    )
}

test "a name is found though it's written in parts" {
  expect settings(each("Straß-Burg", "Straß Burg", "Straß⸗burg"), "1690-01-01", "1690-01-01")
    == ["1690-01-01: Strasbourg, French Alsace"]
}

test "a place changes hands" {
  expect settings("strassburg", "1681-09-01", "1681-10-31") == [
    "1681-09-01 to 1681-09-29: Strasbourg, Free City of Strasbourg",
    "1681-09-30 to 1681-10-31: Strasbourg, French Alsace",
  ]
}

test "places share a name, and territories share a place" {
  expect settings("Franckfurt", "1690-01-01", "1690-01-01") == [
    "1690-01-01: Frankfurt am Main, Free City of Frankfurt",
    "1690-01-01: Frankfurt an der Oder, ?",
  ]
  expect settings("Erfurt", "1690-01-01", "1690-01-01")
    == ["1690-01-01: Erfurt, Mainz", "1690-01-01: Erfurt, Saxony"]
}

test "a name only means a place while the place bears it" {
  expect settings("Carlshaven", "1716-12-31", "1717-01-01")
    == ["1717-01-01: Bad Karlshafen, Hesse", "1716-12-31: ?, ?"]
  expect settings("Atlantis", "1690-01-01", "1690-01-01") == ["1690-01-01: ?, ?"]
}
