# Dating Old German Letters

An HTTP service on Postgres that interprets written dates and place names by where and when a letter was written, and then orders the exchange. Editors record place names, territorial control and calendar switches. Translators enter letters. Readers get a chronology, with its doubts explained.

## Running it

`stet build` writes the program to tmp/main. It needs Postgres 14 or later, named by `DATABASE_URL`, and creates its own tables. It listens on 127.0.0.1:8080, unless `HOST` or `PORT` says otherwise.

```sh
export ADMIN_TOKEN=choose-a-long-secret
tmp/main &
```

A reply from Leipzig is dated 7 May 1699, but answers a letter from Munich of 10 May:

```sh
api() { curl -sS "127.0.0.1:8080$1" -H "Authorization: Bearer $ADMIN_TOKEN" ${2:+--json "$2"}; echo; }

api /territories '{"name": "Saxony", "switch": {"last_julian": "1700-02-18", "first_gregorian": "1700-03-01"}}'
api /places '{"label": "Leipzig"}'
api /places/1/names '{"name": "Leipzigk", "during": {"last": "1750-12-31"}}'
api /places/1/control '{"territory_id": 1}'

api /correspondences '{"title": "Anna and Johann"}'
api /correspondences/1/letters '{"original": {"date": "den 10. Maij 1699", "place": "München"}}'
api /correspondences/1/letters '{"original": {"date": "d. 7ten May 1699", "place": "Leipzigk"}, "notes": {"answers": [1]}}'
api /correspondences/1/chronology
```

Saxony was still Julian, so the reply was written on 1699-05-17. Nobody has recorded München, so the first letter could be of 10 or 20 May, but the reply rules out the 20th. The chronology shows both alternatives, and says why.

## Routes

Every route but `/healthz` needs a bearer token. Each role may also do all that those above it may. A POST that adds something answers `{"id"}`, and is safe to repeat with the same `Idempotency-Key` header. Lists take `limit`, and their last `next` as `after`. A `?` marks what may be left out.

| Role | Route | Body or query |
|-|-|-|
| reader | `GET /correspondences/:id/chronology` | `offset?`, `limit?` (at most 100) |
| | `GET /interpretation` | `date`, `place?`, and `first_year` and `last_year` or neither, to try a wording |
| | `GET /conversion` | `date` as YYYY-MM-DD, `calendar` (`julian` or `gregorian`) |
| | `GET /correspondences`, `/letters/:id`, `/territories`, `/places`, `/places/:id` | |
| translator | `POST /correspondences` | `{title, years?: {first, last}}` |
| | `PUT /correspondences/:id/years` | `{first, last}` |
| | `DELETE /correspondences/:id/years` | |
| | `POST /correspondences/:id/letters` | `{original: {date, place}, notes?}` |
| | `PATCH /letters/:id/notes` | any of the notes |
| | `DELETE /letters/:id` | |
| editor | `POST /territories`, `PUT /territories/:id` | `{name, switch?: {last_julian, first_gregorian}}` |
| | `POST /places` | `{label}` |
| | `POST /places/:id/names` | `{name, during?}` |
| | `POST /places/:id/control` | `{territory_id, during?}` |
| | `DELETE /places/:id`, `/places/:id/names/:id`, `/places/:id/control/:id` | |
| admin | `POST /accounts` | `{name, role}` |
| | `POST /accounts/:id/token` | none. It answers `{token}`, and ends the last one |

A period is `{first?, last?}`. It includes both ends, and has no limit where one is left out. **Periods are always Gregorian,** even before 1582. A switch has each date in its own calendar.

**A `PUT` of a territory without its `switch` removes the switch,** so send that again when you rename one.

A letter's notes are `sender`, `recipient`, `answers` and `mentions` (lists of letters' ids), `date_readings` and `place_readings`, and `likely_day`. Readings are for wording that's illegible, mistaken or not understood. They're interpreted in place of the original, each as an alternative, so "1[3 or 8]. Mai" might get `["13. Mai 1699", "18. Mai 1699"]`.

`likely_day` says where an uncertain letter probably belongs, as one Gregorian day, whatever calendar the writer used. The chronology lists the letter there, and its replies wait for it. But unlike a reading, it drops no possible day or alternative. So in a correspondence of 1695 to 1705, this moves "den 2. Junij" from 1695 to 1702, with all eleven years still open. One that can't be true is saved and shown, but flagged, and has no effect on the order. `null` removes it.

```sh
curl -sS -X PATCH 127.0.0.1:8080/letters/3/notes -H "Authorization: Bearer $ADMIN_TOKEN" --json '{"likely_day": "1702-06-02"}'
```

| Dates that are understood | Examples |
|-|-|
| A day | `den 3ten Martij Anno 1699`, `12. 7bris 1650`, `3.5.1699`, `1699-05-03` |
| With its calendar or its weekday | `3. May 1699 st. v.`, `3. Mai 1699 neuen Stils`, `Mittwoch, 3. Mai 1699` |
| In both calendars | `10./20. März 1699`, `25. Dec. 1699/4. Jan. 1700` |
| By a feast | `Michaelis 1650`, `Dienstag nach Laetare 1584` |
| A month or a year | `im Hornung 1700`, `1699` |
| Without its year, given `years` | `den 2. Junij`, `im Mai`, `10./20. März`, `Michaelis`, `Dienstag nach Laetare` |
| With a short year, given `years` | `5. Junij 99`, `3.5.99`, `Ostern Anno etc. 99`, `Ao. 99` |
| A limit | `vor Ostern 1699`, `nach Mai 1699 st. v.`, `zwischen 10. Febr. 1700 und 5. März 1700` |

A wording that would need a guess is unreadable, and may mean any day until it has a reading. Examples are `am Tage Sancti Mart. 1699`, `vor Tage, den 3. Mai 1699`, `im Jahr 02, im Mai` and `1(.). Mai 1699`. Two other cases need readings, though nothing says that they're unreadable:

- **Marks of doubt in a place are ignored,** so `Hall...` and `Hall[?]` are taken for `Hall`, with no doubt.
- **`3./4. Mai 1699` is taken for a double date,** and so is flagged as impossible. For a letter that was written over two days, give each as a reading.

A correspondence's `years` lie in 1000 to 9999, and cover at most 100 years, ends included. They only supply what a date or a reading leaves out, so `3. Mai 1720` needn't be among them. Without them, a missing or short year is unreadable.

- **A missing year** may be any of them, until a weekday, a calendar, the place or a reference rules it out. `3.5.` and `Montag` are unreadable.
- **A short year** is two digits after a day and its month, or after `Anno`, `Ao.` or `Anno etc.`, so `Mai 12` and `99` are unreadable. If none of the years ends so, the date is impossible, for the reason `no_such_year`.
- **A limit** begins with its word. `vor` and `nach` leave out the date that they name, and `zwischen` includes both. Each is a day, a month or a feast with a four-digit year, and with no weekday or double date, so `nach Ostern` and `nach 1699` are unreadable. A calendar may be named at the end. Otherwise each day is judged in those that the place may have used on that day.

A page of 2,000 letters without a year, over 100 years, takes a second or two. Each further reading or place of the same name multiplies their alternatives, so five readings each take about five seconds, and ten combinations each get 507.

## The chronology

`entries` has the letters in order of their earliest possible day. One that has none, such as `vor Ostern 1699`, is listed by its last, and one that has neither is at the end. But each goes ahead of the first letter that refers to it. For the order alone, each `likely_day` that isn't flagged counts as its letter's only day, and narrows the others. Those whose references go round in a circle, or lead into one, follow in `unplaced`, ordered in the same way. If there are more, `next_offset` is the next page's `offset`. Beside each `letter` are:

- `possible_days`: the periods in which it may have been written. `[{}]` means any day.
- `flags`: what can't be true, as `impossible_date`, `too_early`, `too_late`, `circular` or `impossible_likely_day`.
  - `too_early` and `too_late` name the other flagged letter first. If those two dates alone could both be true, they go on to name up to ten letters between them whose dates take part. Any of those dates may be the mistaken one.
  - `impossible_likely_day` names no letter if the likely day isn't among the possible days. If two likely days are each possible but can't both be true, both are flagged, and each names one letter that it clashes with. It doesn't set the letter's date aside.
- `doubts`: what's unsettled, as `date_missing`, `date_unreadable`, `date_imprecise`, `year_uncertain`, `several_readings`, `place_unknown`, `place_ambiguous`, `calendar_uncertain`, `order_uncertain` or `reference_unplaced`. Like a flag, each has a `kind`, an `explanation` and the other `letters` concerned. `order_uncertain` follows the listed order, but goes by the possible days and not the likely ones.
- `alternatives`: each wording in each calendar, place and territory, and in each `supplied_year` if it has none. One that can't be right has `ruled_out`, with the reason.

## What's proved and what's tested

The numbers are those of the rules in NOTES.md. A letter's date here is all its readings together, if it has any, so it can mean each day that one of them can. One that's missing or unreadable can mean any day.

The proofs about a chronology share these gaps:
- They take as given which days a wording means in each calendar, which wordings and readings are used, and which records a place's name finds. So a wording that's misread can still lose its true day, or cause a wrong flag.
- They cover working out a chronology and cutting it into pages, but not the routes that load its data and send it, or the answer of `GET /interpretation`.
- They don't show that a request never fails.

Proved:
- **Rule 1.** A valid date converts to one that names the same day, and that one converts back to it. The conversion handler answers every valid date so. This covers every day of the Gregorian years 1 to 9999 (src/calendar.stet, src/conversions.stet).
- **Rule 2.** The chronology lists each letter once, as it was loaded. None is ahead of one that it answers or mentions, unless it's unplaced and flagged as being in a circle with that one. Its pages are consecutive parts of that list (src/chronology.stet, src/dating.stet). With the same exception, a reply's possible days neither begin nor end before that letter's (src/dated.stet).
- **Rule 3** (src/chronology.stet, src/dated.stet, src/contradictions.stet):
  - A date that can mean no day at its place is flagged. If a date isn't flagged, its letter has a possible day, and only days that the date can mean there.
  - If the dates can all be true, none is flagged. The dates that aren't flagged can always all be true. References within a circle don't count in this.
  - Two letters are only flagged as too early and too late if references lead from one to the other, and the dates along the way can't all be true. The mistaken date may be that of an unflagged letter between them.
  - A reply that's dated wholly before the letter that it answers is always flagged, and so is that letter, unless they share a circle.
  - Suppose that a letter's date can be true together with those of all the letters that it follows or precedes. Whatever is wrong elsewhere, its date isn't flagged, and it keeps each day that those leave it.
- **Rule 4** (src/chronology.stet, src/dated.stet, and the modules that they use):
  - Each day that a date can mean is among the letter's alternatives, with its wording and calendar, at each place that bore the name and under each ruler that held it. This isn't proved for a day that has the wrong weekday, or for a double date whose halves differ.
  - If the references and the unflagged dates are true, a letter's true day is among its possible days, and the order of replies rules out no alternative for that day.
  - The place doesn't rule out an alternative if its calendar existed on that day, and either the writer named it or the place may have been using it on that day. For a day that's counted from a feast, it's enough that this holds on the feast.
- **Rule 7.** If a date without its year is understood, it means just what it would with each of the correspondence's years written after it (src/completion.stet).
- **Rule 8.** The years don't change what a wording means if a four-digit year was read in it, or if it's a limit (src/completion.stet).
- **Rule 9.** Given a calendar and the dates that a limit names, the days that are worked out are just those before, after or between them (src/limit.stet). The rest of the rule is only tested.
- **Rule 10.** If no letter is unplaced, none is listed behind one whose possible days all come after its own, whatever the likely days are (src/chronology.stet).
- **Rule 11,** its first sentence (src/chronology.stet, src/dated.stet, src/likely.stet):
  - A likely day that isn't among its letter's possible days is flagged.
  - If all the likely days can be true, along with the references and the unflagged dates, none is flagged. Two are only found to clash if they can't both be true.
  - If no letter is unplaced, rule 10 also holds with each unflagged likely day taken as its letter's only day. So those are listed in their order, whatever answers them.

Only tested:
- Rule 10 when some letters are unplaced, and just which day each letter is listed by. Both are tried on drawn exchanges in which many letters lack an earliest or a last day, or have a likely day that needn't be possible.
- The rest of rule 11, by comparing drawn exchanges with and without their likely days. Only the order, `order_uncertain` and `impossible_likely_day` may differ. The order has to be just what it is with each unflagged likely day written in as a date, and both of any two likely days that clash have to be flagged.
- Which letters between two flagged ones are named. In drawn exchanges, the named dates can't all be true, and each has a part in that.
- Which feast a day is counted from. Every weekday before and after a feast is compared with a model, in drawn gazetteers.
- Which wordings may lack a year, and what a short year means. For a limit, which dates it names, whether they exist, which calendars apply, and that the days worked out for it become its alternatives. Drawn dates are compared with the same date written in full, and with the day-by-day model below.
- That the calendars and Easter match history, how wordings are read, and how names are matched. Drawn days are worded in many ways, with abbreviations, short years, times of day and editors' marks, and no wording that's understood may lose its day.
- Which letters are in a circle or unplaced, that a chain is followed through a circle, and that answers keep their order inside one. The proofs take the circles as they were found.
- Just which of the letters in a contradiction are flagged, what each flag and doubt says, and that no day or alternative is offered which the order of replies rules out.
- Those last two points are compared with two models, with and without circles and contradictions. One tries every history of up to four letters. The other (src/model.tests) goes day by day through drawn exchanges of up to eight, which mix calendars, switches, rulers, shared names, limits, and missing and short years. Of the doubts, they cover those about the order, the place, the calendar, the year and an imprecise date. The other doubts, and the explanations, have only examples.
- The way through the database and JSON, by drawn exchanges and generated wordings (rule 5).
- Who may change what (rule 6), by trying every route as every role.
- Replacing tokens, migrating old rows, retries, simultaneous writes, and the largest correspondence, with and without circles (test/largest.py), and with no year in its dates (test/yearless.py).

Checked at run time:
- The database refuses any change to a letter's original wording, and any reference outside its correspondence.
- Each chronology checks that the search for circles put every letter after those that it follows, that a contradiction always yields a clash, and that the unflagged likely days can all be true at once. Otherwise the request fails.

## Where things are

In src/, chronology puts together the steps that a letter goes through, none of which touches the database:
- precedence finds which letters each one follows, and the circles.
- interpretation finds what its date can mean, with completion, limit, dateline, vocabulary, feast and gazetteer.
- dated weighs those together, with contradictions and narrowing. likely weighs the likely days, and listing orders the letters. verdict and entry say what a reader is told, with between, flag and doubt.

The routes are in accounts, conversions, territories, places, correspondences, letters and dating. access says who may do what, and database has the tables. src/proofs/ has lemmas. NOTES.md has the smaller rules.
