// Samples for tests. The gazetteer is simplified, and is no source for historians.
import ./calendar { Date, Day, reform_day }
import ./gazetteer { Control, Gazetteer, Naming, Place, Switch, Territory }
import ./interpretation { interpret }
import ./narrowing { Node }
import ./span { Period, Span, all_time }
import ./years { Years }

pub fn date(text: Str) -> Date { Date.read(text) else panic("the test's date is well formed") }

// From one Gregorian date to another.
pub fn days(first: Str = "0001-01-01", last: Str = "9999-12-31") -> Span {
  Period { first: date(first), last: date(last) }.span()
}

pub fn second_of_june(year: Int) -> Span { days("{year}-06-02", "{year}-06-02") }

pub const decade = Years { first: 1695, last: 1705 }

fn switched(id: Int, name: Str, last_julian: Str, first_gregorian: Str) -> Territory {
  switch = Switch { last_julian: date(last_julian), first_gregorian: date(first_gregorian) }
  Territory { id, name, switch }
}

pub fn empire() -> Gazetteer {
  var known = Gazetteer()
  for (id, label, name, during) in [
    (1, "Leipzig", "Leipzig", all_time),
    (2, "Munich", "München", all_time),
    (3, "Strasbourg", "Straßburg", all_time),
    (4, "Frankfurt am Main", "Franckfurt", all_time),
    (5, "Frankfurt an der Oder", "Franckfurt", all_time),
    (6, "Erfurt", "Erfurt", all_time),
    (7, "Bad Karlshafen", "Carlshaven", days(first: "1717-01-01")),
    (8, "Hanover", "Hannover", all_time),
    (9, "Vienna", "Wien", all_time),
    (10, "Cologne", "Köln", all_time),
  ] {
    known.add_name(name, Naming { place: Frozen.of(Place { id, label }), during })
  }

  saxony = switched(1, "Saxony", "1700-02-18", "1700-03-01")
  strasbourg = switched(3, "Free City of Strasbourg", "1700-02-18", "1700-03-01")
  for (place_id, territory, during) in [
    (1, saxony, all_time),
    (2, switched(2, "Bavaria", "1583-10-05", "1583-10-16"), all_time),
    (3, strasbourg, days(last: "1681-09-29")),
    (3, switched(4, "French Alsace", "1682-02-05", "1681-09-30"), days(first: "1681-09-30")),
    (4, switched(5, "Free City of Frankfurt", "1700-02-18", "1700-03-01"), all_time),
    (6, switched(6, "Mainz", "1583-11-11", "1583-11-22"), all_time),
    (6, saxony, all_time),
    (7, Territory { id: 7, name: "Hesse", switch: none }, all_time),
    (8, switched(8, "Calenberg", "1700-02-18", "1700-03-01"), all_time),
    (9, switched(9, "Austria", "1584-01-06", "1584-01-17"), all_time),
    (10, switched(10, "Cologne", "1583-11-02", "1583-11-13"), all_time),
  ] {
    known.add_control(place_id, Control { territory: Frozen.of(territory), during })
  }

  known
}

// The days that a date can mean at one of the empire's places.
pub fn days_of(wording: Str, place: Str, years: Years? = none) -> Text {
  found = interpret(empire(), [wording], [place], years)
  if not found.unreadable.is_empty() { return "unreadable" }
  found.days().map(span => "{span}").join(", ")
}

// Days are counted from an arbitrary one, where only their order matters.
pub fn nth_day(n: Int) -> Day { reform_day + n }

pub fn node(offsets: [Int], earlier: [Size] = []) -> Node {
  Node { days: offsets.map(n => Span { first: nth_day(n), last: nth_day(n) }), earlier }
}
