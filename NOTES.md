# Notes

## Open questions about the spec
- **How long does the post take?** The spec doesn't say, so no travel time is assumed: a reply may be written on the same day as the letter that it answers.
- **Who may see and change what?** Everyone with an account reads everything. A correspondence is changed by the translator who began it, or by an editor.
- **When does a year begin?** Always on 1 January. For a writer who began it at Christmas or on 25 March, the translator gives a reading with the modern year.
- **Where does a reply to a letter in a circle go?** It can't go ahead of that letter, which has no place. So it's unplaced too, with its days and no flag, and so is all that follows it. One mistaken reference can move most of an exchange there until it's mended.
- **May half of a double date leave out a month that differs?** It takes the other half's month, and a single year is that of the half that it stands beside. So "28./7. Juni 1699" is flagged as impossible, though it may be short for 28 May/7 June. Reading it so would let some slips of the pen pass.
- **Should old spellings of a place match by themselves?** Only case, spacing and punctuation are ignored, so an editor has to add "Muͤnchen" and "Muenchen" beside "München".
- **How is access taken away?** By replacing the account's token. A write that began in the last few seconds may still be saved. No route lists accounts, changes a role or removes an account, so one that an intruder added can only be found in the database.
- **Is everyone with an account trusted not to overload it?** Yes: there are no quotas or rates. A crafted correspondence takes several seconds a page, and asking for many at once slows other readers' large ones.

## Rules that must always hold
1. Converting a valid date to the other calendar and back gives the same date, and both name the same day.
2. A reply is never placed before the letter that it answers.
3. What can't be true is flagged, and what can be true isn't. A letter with no part in the trouble stays unflagged and keeps its days.
4. No day on which a letter could have been written is dropped, and every alternative stays visible.
5. A letter's original wording comes back exactly as it was entered, and never changes.
6. Only editors change places and calendars, and no translator changes another's correspondence.

## Other rules
- A letter that's mentioned was already written, so a mention orders two letters just as an answer does.
- A calendar that the writer names outranks the place's. A weekday doesn't: if it only fits a calendar that the place wasn't using, the date is flagged as impossible.
- A double date is impossible if its halves aren't the same day, or if that day is before 1582-10-15.
- Nothing is guessed. A date with an unknown word, a mark of doubt, a row of dots, a raised digit or no four-digit year is unreadable, and may mean any day. So an empty reading sets aside a date that's known to be wrong.
- A date is also unreadable if its words may mean something else where they stand: a number straight ahead of a weekday ("3. Sonntag im Mai"), a numbered month ahead of its day ("des 3. Monats am 5."), or a calendar's name ahead of a feast ("n. St. Michaelis").
- If New Year lies between a day and the feast that it's counted from, the written year may be either's. So "Freitag vor Neujahr 1650" has a day in December 1649 and one in December 1650.
- Gregorian feasts that hang on Easter have two possible days in 1724 and 1744, when the Protestant Easter was a week early.
- A written place is matched against places' names, not their labels, ignoring case, spacing and punctuation. A name only counts during its period.
- If a letter's date is missing, unreadable or impossible, its place is looked up for all the days that its references leave. Its doubts then say if that's unknown, or name the candidates if there are several.
- Where the place, its ruler or the ruler's switch isn't recorded, both calendars stay possible, though never the Gregorian before 1582-10-15.
- Periods of control may overlap, and each ruler is then an alternative.
- A territory has one switch. Its two dates may overlap, for a gradual or uncertain switch, but can't leave a day with no calendar. A return to the Julian calendar is recorded as control by another territory.
- Account 1 is the first admin's. Its only token is `ADMIN_TOKEN`, so asking for a new one gets 409.
- Territories' names and places' labels are unique.
- References that contradict the dates, or go round in a circle, are accepted and flagged. One to the letter itself, or outside its correspondence, is refused.
- A letter follows every letter that its references lead to, unless that one's lead back to it. So a chain through a circle narrows and contradicts like any other. The letters of a circle keep their own dates, and don't narrow or contradict each other.
- Within a circle, a reply is still listed after the letter that it answers, unless the answers alone go round.
- Dates that contradict their order are flagged in pairs, and only until the remaining dates can all be true:
  - Going forward through the references, each letter takes its first day that isn't before the days taken by those it directly follows. One that has no such day is flagged `too_early`, and takes its own first day. The nearest letter whose own first day set that limit is flagged `too_late`, or one of them if several tie.
  - The same is done going backward, with last days. Then the flagged dates are set aside, and all this is repeated while a contradiction is left.
  - So a reply that's dated wholly before the letter that it answers is always flagged, along with that letter, unless they share a circle. But in a chain dated 20, 1 and 5 May, only the first two are flagged.
- A date that's flagged as impossible, too early or too late is set aside. It narrows nothing, and its letter's possible days come from its references alone. Its alternatives still show what it says.
- Entries are listed by their earliest possible day. One that has none goes with the first letter that refers to it, ahead of that one, or else at the end.
- A doubt about the order counts all the letters listed ahead that this one may precede, and names the nearest ten.
- Each page of a chronology is worked out afresh, so a change shows at once, and may move letters between pages.
- To mend a mistyped original, enter the letter again and delete the old one. A letter can't be deleted while another refers to it.
- A correspondence has at most 2,000 letters. A letter has at most 5 readings of its date and 5 of its place, answers at most 20 letters and mentions at most 20. A name or a wording has at most 200 characters, none of them NUL.
- Nothing limits how many places share a name. A chronology gets 507 if its alternatives need over 1 GiB. On a busy server, a large one may get 429, 503 or 504.
- A date that reaches outside the Gregorian years 1 to 9999 counts as one that doesn't exist.
