# Dating Old German Letters

In old German letters, a reply often seems to have been written before the letter that it answers, because neighboring territories used different calendars. This HTTP service works out on which days each letter may really have been written, and puts a correspondence in order.

Editors record what each place was called, which territory held it, and when that switched from the Julian to the Gregorian calendar. Translators enter each letter's date and place as they were written, and say which letters it answers or mentions. Readers get a chronology that flags what can't be true, and explains what's still in doubt.

## Running it

You need Stet, and an empty UTF-8 database on Postgres 14 or later. Put that database's address in `DATABASE_URL`, and a secret of at least 16 bytes in `ADMIN_TOKEN`. The service creates its own tables, and listens on 127.0.0.1:8080 unless `HOST` or `PORT` says otherwise.

```sh
export DATABASE_URL=postgres://letters:secret@localhost:5432/letters
export ADMIN_TOKEN=choose-a-long-secret
stet build
tmp/main &
curl -fsS --retry 30 --retry-delay 1 --retry-connrefused 127.0.0.1:8080/healthz
```

If you have no database at hand, leave out the first line, and start the service with `kit/bin/with-database tmp/main &`. That runs the installed Postgres for you.

## A first chronology

Run these examples in order, in the same shell. They need curl 7.82 or later, and jq.

A reply from Leipzig is dated 7 May 1699, but it answers a letter from Munich of 10 May. First record what's known about Leipzig, and then enter the two letters. Each call prints the id of what it added.

```sh
api() { curl -sS -X "$1" "127.0.0.1:8080$2" -H "Authorization: Bearer $ADMIN_TOKEN" ${3:+--json} ${3:+"$3"}; echo; }

api POST /territories '{"name": "Saxony", "switch": {"last_julian": "1700-02-18", "first_gregorian": "1700-03-01"}}'
api POST /places '{"label": "Leipzig"}'
api POST /places/1/names '{"name": "Leipzigk", "during": {"last": "1750-12-31"}}'
api POST /places/1/control '{"territory_id": 1}'

api POST /correspondences '{"title": "Anna and Johann"}'
api POST /correspondences/1/letters '{"original": {"date": "den 10. Maij 1699", "place": "München"}}'
api POST /correspondences/1/letters '{"original": {"date": "d. 7ten May 1699", "place": "Leipzigk"}, "notes": {"answers": [1]}}'
```

Now ask for the chronology:

```sh
api GET /correspondences/1/chronology
```

It comes back on one line, which is spread out here:

```json
{"entries": [
  {"letter": {"id": 1, "correspondence_id": 1,
     "original": {"date": "den 10. Maij 1699", "place": "München"},
     "notes": {"date_readings": [], "place_readings": [], "answers": [], "mentions": []}},
   "possible_days": [{"first": "1699-05-10", "last": "1699-05-10"}],
   "flags": [],
   "doubts": [{"kind": "place_unknown",
     "explanation": "On some or all of its days, no known place was called “München”.", "letters": []}],
   "alternatives": [
     {"date_wording": "den 10. Maij 1699", "place_wording": "München", "calendar": "julian",
      "is_calendar_stated": false, "days": {"first": "1699-05-20", "last": "1699-05-20"},
      "ruled_out": {"reason": "too_late", "explanation": "It precedes letter 2, which was written by 1699-05-17."}},
     {"date_wording": "den 10. Maij 1699", "place_wording": "München", "calendar": "gregorian",
      "is_calendar_stated": false, "days": {"first": "1699-05-10", "last": "1699-05-10"}}]},

  {"letter": {"id": 2, "correspondence_id": 1,
     "original": {"date": "d. 7ten May 1699", "place": "Leipzigk"},
     "notes": {"date_readings": [], "place_readings": [], "answers": [1], "mentions": []}},
   "possible_days": [{"first": "1699-05-17", "last": "1699-05-17"}],
   "flags": [],
   "doubts": [],
   "alternatives": [
     {"date_wording": "d. 7ten May 1699", "place_wording": "Leipzigk", "calendar": "julian",
      "is_calendar_stated": false, "days": {"first": "1699-05-17", "last": "1699-05-17"},
      "place": {"id": 1, "label": "Leipzig"},
      "territory": {"id": 1, "name": "Saxony", "switch": {"last_julian": "1700-02-18", "first_gregorian": "1700-03-01"}}},
     {"date_wording": "d. 7ten May 1699", "place_wording": "Leipzigk", "calendar": "gregorian",
      "is_calendar_stated": false, "days": {"first": "1699-05-07", "last": "1699-05-07"},
      "place": {"id": 1, "label": "Leipzig"},
      "territory": {"id": 1, "name": "Saxony", "switch": {"last_julian": "1700-02-18", "first_gregorian": "1700-03-01"}},
      "ruled_out": {"reason": "calendar_not_in_use", "explanation": "Saxony wasn't using the Gregorian calendar then."}}]}],
 "unplaced": []}
```

Days are shown in the Gregorian calendar. Saxony was still Julian, so the reply was written on 1699-05-17. Nobody has recorded München, so the first letter could be of 10 or 20 May, but the reply rules out the 20th.

A third letter has no year. Once the correspondence has its years, that letter has a possible day in each of the eleven. It's listed by the earliest, in 1695, so it comes first:

```sh
api PUT /correspondences/1/years '{"first": 1695, "last": 1705}'
api POST /correspondences/1/letters '{"original": {"date": "den 2. Junij", "place": "Leipzigk"}}'
```

```sh
api GET /correspondences/1/chronology | jq -c '[.entries[] | {id: .letter.id, days: .possible_days | length}]'
```

```json
[{"id":3,"days":11},{"id":1,"days":1},{"id":2,"days":1}]
```

If you think that it belongs in 1702, give it a likely day. It moves there, and all eleven years stay open:

```sh
api PATCH /letters/3/notes '{"likely_day": "1702-06-02"}'
api GET /correspondences/1/chronology | jq -c '[.entries[] | {id: .letter.id, days: .possible_days | length}]'
```

```json
[{"id":1,"days":1},{"id":2,"days":1},{"id":3,"days":11}]
```

## Routes

Every route but `/healthz` needs a bearer token. Each role may also do all that those above it may. A POST that adds something answers `{"id"}`, and is safe to repeat with the same `Idempotency-Key` header. Lists take `limit`, and their last `next` as `after`. A `?` marks what may be left out.

| Role | Route | Body or query |
|-|-|-|
| reader | `GET /correspondences/:id/chronology` | `offset?`, `limit?` (at most 100) |
| | `GET /interpretation` | `date`, `place?`, and `first_year` and `last_year` or neither, to try a wording |
| | `GET /conversion` | `date` as YYYY-MM-DD, `calendar` (`julian` or `gregorian`) |
| | `GET /correspondences`, `/letters/:id`, `/territories`, `/places`, `/places/:id` | |
| translator | `POST /correspondences` | `{title, years?: {first, last}}` |
| | `PUT /correspondences/:id/years` | `{first, last}` |
| | `DELETE /correspondences/:id/years` | |
| | `POST /correspondences/:id/letters` | `{original: {date, place}, notes?}` |
| | `PATCH /letters/:id/notes` | any of the notes |
| | `DELETE /letters/:id` | |
| editor | `POST /territories`, `PUT /territories/:id` | `{name, switch?: {last_julian, first_gregorian}}` |
| | `POST /places` | `{label}` |
| | `POST /places/:id/names` | `{name, during?}` |
| | `POST /places/:id/control` | `{territory_id, during?}` |
| | `DELETE /places/:id`, `/places/:id/names/:id`, `/places/:id/control/:id` | |
| admin | `POST /accounts` | `{name, role}` |
| | `POST /accounts/:id/token` | none. It answers `{token}`, and ends the last one |

A period is `{first?, last?}`. It includes both ends, and has no limit where one is left out. **Periods are always Gregorian,** even before 1582. A switch has each date in its own calendar.

**A `PUT` of a territory without its `switch` removes the switch,** so send that again when you rename one.

## Letters and their dates

A letter's original wording never changes. Its notes can, and they are `sender`, `recipient`, `answers` and `mentions` (lists of letters' ids, which are its *references*), `date_readings`, `place_readings` and `likely_day`.

Readings are for wording that's illegible, mistaken or not understood. They're interpreted in place of the original, each as an alternative, so "1[3 or 8]. Mai" might get `["13. Mai 1699", "18. Mai 1699"]`.

`likely_day` says where an uncertain letter probably belongs, as one Gregorian day, whatever calendar the writer used. The chronology lists the letter there, and its replies wait for it. But unlike a reading, it drops no possible day or alternative. One that can't be true is saved and shown, but it's flagged, and has no effect on the order. `null` removes it.

| Dates that are understood | Examples |
|-|-|
| A day | `den 3ten Martij Anno 1699`, `12. 7bris 1650`, `3.5.1699`, `1699-05-03` |
| With its calendar or its weekday | `3. May 1699 st. v.`, `3. Mai 1699 neuen Stils`, `Mittwoch, 3. Mai 1699` |
| In both calendars | `10./20. März 1699`, `25. Dec. 1699/4. Jan. 1700` |
| By a feast | `Michaelis 1650`, `Dienstag nach Laetare 1584` |
| A month or a year | `im Hornung 1700`, `1699` |
| Without its year, given `years` | `den 2. Junij`, `im Mai`, `10./20. März`, `Michaelis`, `Dienstag nach Laetare` |
| With a short year, given `years` | `5. Junij 99`, `3.5.99`, `Ostern Anno etc. 99`, `Ao. 99` |
| A limit | `vor Ostern 1699`, `nach Mai 1699 st. v.`, `zwischen 10. Febr. 1700 und 5. März 1700` |

A wording that would need a guess is unreadable, and may mean any day until it has a reading. Examples are `am Tage Sancti Mart. 1699`, `vor Tage, den 3. Mai 1699`, `im Jahr 02, im Mai` and `1(.). Mai 1699`. Two other cases need readings, though nothing says that they're unreadable:

- **Marks of doubt in a place are ignored,** so `Hall...` and `Hall[?]` are taken for `Hall`, with no doubt.
- **`3./4. Mai 1699` is taken for a double date,** and so is flagged as impossible. For a letter that was written over two days, give each as a reading.

A correspondence's `years` lie in 1000 to 9999, and cover at most 100 years, ends included. They only supply what a date or a reading leaves out, so `3. Mai 1720` needn't be among them. Without them, a missing or short year is unreadable.

- **A missing year** may be any of them, until a weekday, a calendar, the place or a reference rules it out. `3.5.` and `Montag` are unreadable.
- **A short year** is two digits after a day and its month, or after `Anno`, `Ao.` or `Anno etc.`, so `Mai 12` and `99` are unreadable. If none of the years ends so, the date is impossible, for the reason `no_such_year`.
- **A limit** begins with its word. `vor` and `nach` leave out the date that they name, and `zwischen` includes both. Each is a day, a month or a feast with a four-digit year, and with no weekday or double date, so `nach Ostern` and `nach 1699` are unreadable. A calendar may be named at the end. Otherwise each day is judged in those that the place may have used on that day.

## The chronology

`entries` has the letters in order of their earliest possible day. One that has none, such as `vor Ostern 1699`, is listed by its last, and one that has neither is at the end. But each goes ahead of the first letter that refers to it. For the order alone, each `likely_day` that isn't flagged counts as its letter's only day, and narrows the others.

Letters whose references go round in a circle, or lead into one, follow in `unplaced`, and are ordered in the same way. If there are more letters than fit on a page, `next_offset` is the next page's `offset`.

Each entry has its `letter`, and four lists:

- `possible_days` has the periods in which it may have been written. `[{}]` means any day.
- `flags` says what can't be true. Each has a `kind`, an `explanation` and the other `letters` concerned.
  - `impossible_date` means that every meaning of the date is ruled out.
  - `too_early` and `too_late` mark two letters whose dates contradict their references. Each names the other letter first. If those two dates alone could both be true, it goes on to name up to ten letters between them whose dates take part. Any of those dates may be the mistaken one.
  - `circular` means that the letter's references lead back to itself.
  - `impossible_likely_day` names no letter if the likely day isn't among the possible days. If two likely days are each possible but can't both be true, both are flagged, and each names one letter that it conflicts with.
  - `impossible_date`, `too_early` and `too_late` set the letter's date aside. It then narrows nothing, and the letter's possible days come from its references alone, though its alternatives still show what it says.
- `doubts` says what's unsettled, in the same form as a flag. The kinds are `date_missing`, `date_unreadable`, `date_imprecise`, `year_uncertain`, `several_readings`, `place_unknown`, `place_ambiguous`, `calendar_uncertain`, `order_uncertain` and `reference_unplaced`. `order_uncertain` follows the listed order, but goes by the possible days and not the likely ones.
- `alternatives` has each wording in each calendar, place and territory, and in each `supplied_year` if it has none. One that can't be right has `ruled_out`, with the reason.

## Limits

A correspondence has at most 2,000 letters. A letter has at most 5 readings of its date and 5 of its place, answers at most 20 letters and mentions at most 20. A name or a wording has at most 200 characters, none of them NUL.

Nothing limits how many places share a name, but a chronology or an interpretation gets 507 if its alternatives need over 1 GiB. On a busy server, a large one may get 429, 503 or 504.

A page of 2,000 letters without a year, over 100 years, takes a second or two. Each further reading or place of the same name multiplies their alternatives, so five readings each take about five seconds, and fifteen combinations each get 507.

## What's proved and what's tested

Stet's prover shows that a proved statement holds for every input, and `stet prove` checks them all. A tested one has only been tried on examples and on random cases, by `stet test --scripts`.

A letter's date here is all its readings together, if it has any, so it can mean each day that one of them can. One that's missing or unreadable can mean any day.

The proofs about a chronology share three gaps:
- They take as given which days a wording means in each calendar, which wordings and readings are used, and which records a place's name finds. So a wording that's misread can still lose its true day, or cause a wrong flag.
- They cover working out a chronology and cutting it into pages, but not the routes that load its data and send it, or the answer of `GET /interpretation`.
- They don't show that a request never fails.

### Proved

**Converting a date and back gives the same day.** A valid date converts to one that names the same day, and that one converts back to it. The conversion handler answers every valid date so. This covers every day of the Gregorian years 1 to 9999 (src/calendar.stet, src/conversions.stet).

**A reply is never listed before the letter that it answers.** The chronology lists each letter once, as it was loaded, and its pages are consecutive parts of that list. No letter is ahead of one that it answers or mentions, unless it's unplaced and flagged as being in a circle with that one. With the same exception, a reply's possible days neither begin nor end before that letter's (src/chronology.stet, src/dated.stet, src/dating.stet).

**Dates that can't all be true are flagged, and letters with no part in that are left alone** (src/chronology.stet, src/dated.stet, src/contradictions.stet).
- A date that can mean no day at its place is flagged. If a date isn't flagged, its letter has a possible day, and only days that the date can mean there.
- If the dates can all be true, none is flagged. The dates that aren't flagged can always all be true. References within a circle don't count in this.
- Two letters are only flagged as too early and too late if references lead from one to the other, and the dates along the way can't all be true. The mistaken date may be that of an unflagged letter between them.
- A reply that's dated wholly before the letter that it answers is always flagged, and so is that letter, unless they share a circle.
- Suppose that a letter's date can be true together with those of all the letters that it follows or precedes. Whatever is wrong elsewhere, its date isn't flagged, and it keeps each day that those leave it.

**No day on which a letter could have been written is dropped or hidden** (src/chronology.stet, src/dated.stet, src/interpretation.stet).
- Each day that a date can mean is among the letter's alternatives, with its wording and calendar, at each place that bore the name and under each ruler that held it. This isn't proved for a day that has the wrong weekday, or for a double date whose halves differ.
- If the references and the unflagged dates are true, a letter's true day is among its possible days, and the order of replies rules out no alternative for that day.
- The place doesn't rule out an alternative if its calendar existed on that day, and either the writer named it or the place may have been using it on that day. For a day that's counted from a feast, it's enough that this holds on the feast.

**A date without its year may be in any of the correspondence's years.** If it's understood, it means just what it would with each of those years written after it (src/completion.stet).

**The years never change a full date.** They don't change what a wording means if a four-digit year was read in it, or if it's a limit (src/completion.stet).

**A limit such as "vor Ostern 1699" has just the days on its side.** Given a calendar and the dates that a limit names, the days that are worked out are just those before, after or between them (src/limit.stet). Finding those dates and calendars is only tested.

**No letter is listed behind one that's certainly later.** If no letter is unplaced, none is listed behind one whose possible days all come after its own, whatever the likely days are (src/chronology.stet).

**A likely day is either followed or flagged** (src/chronology.stet, src/dated.stet, src/likely.stet).
- A likely day that isn't among its letter's possible days is flagged.
- If all the likely days can be true, along with the references and the unflagged dates, none is flagged. Two are only found to conflict if they can't both be true.
- If no letter is unplaced, none is listed behind one that's certainly later even when each unflagged likely day is taken as its letter's only day. So those days are listed in their order, whatever answers them.

### Only tested

- **How wordings are read, and how names are matched.** Random days are worded in many ways, with abbreviations, short years, times of day and editors' marks, and no wording that's understood may lose its day. Examples check that the calendars and Easter match history.
- **What an incomplete date means.** That covers which wordings may lack a year, and what a short year means. For a limit, it covers which dates it names, whether they exist, which calendars apply, and that the days worked out for it become its alternatives. Random dates are compared with the same date written in full, and with the day-by-day model below.
- **Which feast a day is counted from.** Every weekday before and after a feast is compared with a model, under random rulers and switches.
- **Just which day each letter is listed by,** and that no entry is behind a certainly later one when some letters are unplaced. Both are tried on random exchanges in which many letters lack an earliest or a last day, or have a likely day that needn't be possible.
- **That a likely day changes no possible day or alternative.** Random exchanges are compared with and without their likely days, and only the order, `order_uncertain` and `impossible_likely_day` may differ. The order has to be just what it is with each unflagged likely day written in as a date, and both of any two likely days that conflict have to be flagged.
- **Which letters between two flagged ones are named.** In random exchanges, the named dates can't all be true, and each has a part in that.
- **Circles.** The proofs take the circles as they were found. Tests check which letters are in a circle or unplaced, that a chain is followed through a circle, and that answers keep their order inside one.
- **Just which letters of a contradiction are flagged,** what each flag and doubt says, and that no day or alternative is offered which the order of replies rules out.
- **That the original wording comes back exactly,** and that the rest gets through the database and JSON unchanged. Random wordings and exchanges are entered and read back.
- **That only editors change places and calendars,** and that no translator changes another's correspondence. Every route is tried as every role.
- **Running the service.** Tests replace tokens, migrate old rows, repeat requests and write at the same time. The scripts in test/ run this page's examples, and the largest correspondence with circles, missing years, likely days and contradictions.

Circles, flags and doubts are compared with two slow models. One (src/histories.tests) tries every way of giving up to four letters their days. The other (src/model.tests) goes day by day through random exchanges of up to eight, which mix calendars, switches, rulers, shared names, limits, and missing and short years. Of the doubts, they cover those about the order, the place, the calendar, the year and an imprecise date. The other doubts, and the explanations, have only examples.

### Checked as it runs

- The database refuses any change to a letter's original wording, and any reference outside its correspondence.
- Each chronology checks that the search for circles put every letter after those that it follows, that a contradiction always yields a clash, and that the unflagged likely days can all be true at once. Otherwise the request fails.

## Where things are

The code is in src/. The module chronology puts together the steps that a letter goes through, none of which touches the database:

1. precedence finds which letters each one follows, and the circles.
2. tokenizer reads a date's wording, with spelling and vocabulary. **If a wording is misread, start in ambiguity,** which has every reason to leave a date unread rather than guess. dateline, feast, limit and completion then find what it can mean.
3. interpretation turns those meanings into alternatives at each place, with gazetteer and calendar_use. sense has the terms that its claims use.
4. dated weighs the dates together, with narrowing and contradictions, and likely weighs the likely days. The last two share floor and mirror.
5. listing puts the letters in order.
6. verdict and entry say what a reader is told, with between, flag and doubt.

The routes are in accounts, conversions, territories, places, correspondences, letters and dating. access says who may do what, and database has the tables. A module's tests are in the .tests file of its name, and src/proofs/ has lemmas. NOTES.md has the rules that must always hold, and the smaller ones that this page leaves out.
