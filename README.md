# Dating Old German Letters

An HTTP service on Postgres that interprets written dates and place names by where and when a letter was written, and then orders the exchange. Editors record place names, territorial control and calendar switches. Translators enter letters. Readers get a chronology, with its doubts explained.

## Running it

`stet build` writes the program to tmp/main. It needs Postgres 14 or later, named by `DATABASE_URL`, and creates its own tables. It listens on 127.0.0.1:8080, unless `HOST` or `PORT` says otherwise.

```sh
export ADMIN_TOKEN=choose-a-long-secret
tmp/main &
```

A reply from Leipzig is dated 7 May 1699, but answers a letter from Munich of 10 May:

```sh
api() { curl -sS "127.0.0.1:8080$1" -H "Authorization: Bearer $ADMIN_TOKEN" ${2:+--json "$2"}; echo; }

api /territories '{"name": "Saxony", "switch": {"last_julian": "1700-02-18", "first_gregorian": "1700-03-01"}}'
api /places '{"label": "Leipzig"}'
api /places/1/names '{"name": "Leipzigk", "during": {"last": "1750-12-31"}}'
api /places/1/control '{"territory_id": 1}'

api /correspondences '{"title": "Anna and Johann"}'
api /correspondences/1/letters '{"original": {"date": "den 10. Maij 1699", "place": "München"}}'
api /correspondences/1/letters '{"original": {"date": "d. 7ten May 1699", "place": "Leipzigk"}, "notes": {"answers": [1]}}'
api /correspondences/1/chronology
```

Saxony was still Julian, so the reply was written on 1699-05-17. Nobody has recorded München, so the first letter could be of 10 or 20 May, but the reply rules out the 20th. The chronology shows both alternatives, and says why.

## Routes

Every route but `/healthz` needs a bearer token. Each role may also do all that those above it may. A POST that adds something answers `{"id"}`, and is safe to repeat with the same `Idempotency-Key` header. Lists take `limit`, and their last `next` as `after`. A `?` marks what may be left out.

| Role | Route | Body or query |
|-|-|-|
| reader | `GET /correspondences/:id/chronology` | `offset?`, `limit?` (at most 100) |
| | `GET /interpretation` | `date`, `place?`, to try a wording |
| | `GET /conversion` | `date` as YYYY-MM-DD, `calendar` (`julian` or `gregorian`) |
| | `GET /correspondences`, `/letters/:id`, `/territories`, `/places`, `/places/:id` | |
| translator | `POST /correspondences` | `{title}` |
| | `POST /correspondences/:id/letters` | `{original: {date, place}, notes?}` |
| | `PATCH /letters/:id/notes` | any of the notes |
| | `DELETE /letters/:id` | |
| editor | `POST /territories`, `PUT /territories/:id` | `{name, switch?: {last_julian, first_gregorian}}` |
| | `POST /places` | `{label}` |
| | `POST /places/:id/names` | `{name, during?}` |
| | `POST /places/:id/control` | `{territory_id, during?}` |
| | `DELETE /places/:id`, `/places/:id/names/:id`, `/places/:id/control/:id` | |
| admin | `POST /accounts` | `{name, role}` |
| | `POST /accounts/:id/token` | none. It answers `{token}`, and ends the last one |

A period is `{first?, last?}`. It includes both ends, and has no limit where one is left out. **Periods are always Gregorian,** even before 1582. A switch has each date in its own calendar.

A letter's notes are `sender`, `recipient`, `answers` and `mentions` (lists of letters' ids), and `date_readings` and `place_readings`. Readings are for wording that's illegible, mistaken or not understood. They're interpreted in place of the original, each as an alternative, so "1[3 or 8]. Mai" might get `["13. Mai 1699", "18. Mai 1699"]`.

| Dates that are understood | Examples |
|-|-|
| A day | `den 3ten Martij Anno 1699`, `12. 7bris 1650`, `3.5.1699`, `1699-05-03` |
| With its calendar or its weekday | `3. May 1699 st. v.`, `3. Mai 1699 neuen Stils`, `Mittwoch, 3. Mai 1699` |
| In both calendars | `10./20. März 1699`, `25. Dec. 1699/4. Jan. 1700` |
| By a feast | `Michaelis 1650`, `Dienstag nach Laetare 1584` |
| A month or a year | `im Hornung 1700`, `1699` |

## The chronology

`entries` has the letters in order. Those whose references go round in a circle, or lead into one, follow in `unplaced`. If there are more, `next_offset` is the next page's `offset`. Beside each `letter` are:

- `possible_days`: the periods in which it may have been written. `[{}]` means any day.
- `flags`: what can't be true, as `impossible_date`, `too_early`, `too_late` or `circular`.
- `doubts`: what's unsettled, as `date_missing`, `date_unreadable`, `date_imprecise`, `several_readings`, `place_unknown`, `place_ambiguous`, `calendar_uncertain`, `order_uncertain` or `reference_unplaced`. Like a flag, each has a `kind`, an `explanation` and the other `letters` concerned.
- `alternatives`: each wording in each calendar, place and territory. One that can't be right has `ruled_out`, with the reason.

## What's proved and what's tested

Proved:
- A valid date converts to one that names the same day, and that one converts back to it. This covers every day of the Gregorian years 1 to 9999 (src/calendar.stet).
- Given the days that each letter's own date allows, and references that have no circle (src/narrowing.stet and src/contradictions.stet):
  - The order has each letter once, and none ahead of one that it answers or mentions. A reply's first and last possible days are never before that letter's.
  - If the exchange could have happened, no contradiction is found, and each letter's true day lies between its first and last.
  - If no contradiction is found, the exchange could have happened.

Only tested:
- That the calendars and Easter match history, how wordings are read, and which place, ruler and calendar apply.
- Finding circles, handing letters to the proved code, and turning its answer into possible days, flags, doubts and alternatives. Small exchanges are compared with a model that tries every history.
- That the original wording comes back exactly, who may change what, retries, simultaneous writes, and the largest correspondence (test/largest.py).

Checked at run time: the database refuses any change to a letter's original wording, and any reference outside its correspondence.

## Where things are

In src/, a letter goes through dateline (with vocabulary and feast), interpretation (with gazetteer), contradictions (with narrowing) and chronology (with flag and doubt), none of which touches the database. The routes are in accounts, conversions, territories, places, correspondences, letters and dating. access says who may do what, and database has the tables. NOTES.md has the open questions and the smaller rules.
