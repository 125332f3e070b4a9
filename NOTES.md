# Notes

## Rules that must always hold
1. Converting a valid date to the other calendar and back gives the same date, and both name the same day.
2. A reply is never placed before the letter that it answers.
3. What can't be true is flagged, and what can be true isn't. A letter with no part in the trouble stays unflagged and keeps its days.
4. No day on which a letter could have been written is dropped, and every alternative stays visible.
5. A letter's original wording comes back exactly as it was entered, and never changes.
6. Only editors change places and calendars, and no translator changes another's correspondence.
7. Before references narrow it, a date without its year has exactly the days that it would have with each of the correspondence's years written in. No year is preferred.
8. Setting or removing the years never changes what a date with a four-digit year means.
9. No day that a limit allows is dropped, and none that it excludes is offered unless the date is flagged.
10. Among `entries`, no letter is listed behind one whose possible days all come after its own.
11. A likely day is either followed or flagged. It's only an opinion, and never changes any letter's possible days or alternatives.

## Other rules

### Wordings
- Nothing is guessed. A date is unreadable if it has any of these, or is empty, so an empty reading sets aside a date that's known to be wrong.
  - An unknown word, a mark of doubt, a row of dots or a raised digit.
  - A round bracket that stands alone, splits a number ("(2)3"), or has a dot or a blank where a digit may be missing ("(1 )."). Others are ignored.
  - A number straight ahead of a weekday ("3. Sonntag im Mai"), a numbered month ahead of its day ("des 3. Monats am 5."), or a calendar's name ahead of a feast ("n. St. Michaelis").
  - A month that may be a saint: there's no feast, but there's a "Sancti", or a "Tag" that isn't the numbered day's ("am Tage Mart.").
  - A day that may be the year, since it stands beside an "Anno", a "Domini" or a "Jahr" that has no year of its own ("im 2. Jahre im Mai"). A "den" or an "am" between them settles it, and so does a four-digit year that ends otherwise ("Anno 13. Mai 1699").
  - A "vor", even after a weekday, or a limit's "nach" that may mean something else: "vor Tage", "vor Jahr", and "vor dem Tage" unless a feast, "Sancti", "des" or "der" comes next.
  - A limit whose first comma stands between its word and its date, outside brackets ("vor dem Tage, Michaelis 1699").
  - A short or missing year beside a four-digit one ("25. Dec. 99/4. Jan. 1700", "25. Dec. 1699/4. Jan.").
  - A double date with no year and a numbered month, unless the day ahead of that is over 12 ("10./20.3."). "1/11 02" may be a day, a month and a short year.
- A double date is impossible if its halves aren't the same day, or if that day is before 1582-10-15. Its lower date is the Julian one, unless a calendar is named between its first number and the slash. A half that leaves out its month takes the other's, so "28./7. Juni 1699" is impossible. A single year is that of the half that it stands beside.
- A short year has no ending or "Tag" after it. After "Anno" it comes at once. After a day and its month, a weekday, a calendar's name or words such as "im Jahr" may come between.
- Years begin on 1 January, and a missing one is the one that the writer would have put, in their own calendar. For a writer who began them at Christmas or on 25 March, the translator gives a reading with the modern year.
- A date that reaches outside the Gregorian years 1 to 9999 counts as one that doesn't exist.
- A reading that's repeated counts once. An impossible one beside a possible one causes no flag or doubt.

### Limits and feasts
- "zwischen A und B" runs from A's first day to B's last, with both in the same calendar. If B is wholly before A, the reason given is `no_such_date`.
- A limit's date need only exist in one calendar that it may be in. So "nach dem 29. Febr. 1700" at Wien begins on 1 March. With "st. n.", or with 30 February, it's impossible.
- "st. n." doesn't keep a limit from reaching back before 1582-10-15, though it does a plain date.
- If New Year lies between a day and the feast that it's counted from, the written year may be either's. So "Freitag vor Neujahr 1650" has a day in December 1649 and one in December 1650.
- For a day that's counted from a feast, a calendar stays open if the place may have used it on either of the two days. So "Mittwoch vor Galli 1582" may be Gregorian, with or without "st. n.". Its alternatives name the places and rulers of the day itself. On the feast, each counts its own ruler if that held the place then, and any that held it on the feast but not on the day.
- Gregorian feasts that hang on Easter have two possible days in 1724 and 1744, when the Protestant Easter was a week early.

### Places and calendars
- A written place is matched against places' names, not their labels, ignoring case, spacing and punctuation. A name only counts during its period. Editors enter old spellings, such as "Muͤnchen" and "Muenchen" beside "München".
- A calendar that the writer names outranks the place's. A weekday doesn't: if it only fits a calendar that the place wasn't using, the date is impossible.
- Where the place, its ruler or the ruler's switch isn't recorded, both calendars stay possible, though never the Gregorian before 1582-10-15.
- Periods of control may overlap, and each ruler is then an alternative.
- A territory has one switch. Its two dates may overlap, for a gradual or uncertain switch, but can't leave a day with no calendar. A return to the Julian calendar is recorded as control by another territory.
- Territories' names and places' labels are unique.

### References and order
- A mention orders two letters just as an answer does. No travel time is assumed, so both may be of the same day.
- A reference to the letter itself, or outside its correspondence, is refused. One that contradicts the dates, or goes round in a circle, is accepted.
- A letter follows every letter that its references lead to, unless that one's lead back to it, which puts the two in a circle.
  - The letters of a circle don't narrow or contradict each other, by their dates or by their likely days. So a reply doesn't wait for a likely day in its own circle. A chain through a circle narrows and contradicts like any other.
  - Within a circle, a reply is still listed after the letter that it answers, unless the answers alone go round. A letter may then be listed sooner than its earliest or its likely day. So if "vor Ostern 1699" answers a letter of 1705 that mentions it, both are listed by 1699-04-18.
  - A letter that only leads into a circle has its days, and no flag for that.
- A letter with no earliest day is listed by its last, whether its date, a reading or its references gave that. If the first letter that refers to a letter would come sooner, both are listed by that one's day, even if that one is unplaced.
- Two possible likely days conflict if the references and the possible days of the letters between leave no room for both. Every such pair counts, but a letter gets one flag. A likely day that isn't possible conflicts with no other.
- Dates that contradict their order are flagged in pairs, and only until the remaining dates can all be true:
  - Going forward through the references, each letter takes its first day that isn't before the days taken by those it directly follows. One that has no such day is flagged `too_early`, and takes its own first day. The nearest letter whose own first day set that floor is flagged `too_late`, or one of them if several tie.
  - The same is done going backward, with last days. Then the flagged dates are set aside, and all this is repeated while a contradiction is left. So in a chain dated 20, 1 and 5 May, only the first two are flagged.
- The ten letters that such a flag may name count only those between the two, so `letters` may have eleven. They come in the order of the references. Each belongs to a group of dates that leaves the two no room, but would without any one of them, so an undated letter is never named, though a flagged one may be. Up to the ten, every date that does so alone is named. Of groups that overlap, only one may be.
- Each page of a chronology is worked out afresh, so a change shows at once, and may move letters between pages.

### Doubts
- `calendar_uncertain` is given if open alternatives that name no calendar are in both. That holds even if they come to the same day, or if a switch lies between their years or readings. A limit's alternatives only count if its place may have used either calendar on one of their days.
- `year_uncertain` gives the years that any reading leaves open, unless they all come to the same day.
- `order_uncertain` counts all the letters listed ahead that this one may precede, and names the nearest ten.
- If a letter's date is missing, unreadable or impossible, its place is looked up for all the days that its references leave. Its doubts then say if that's unknown, or name the candidates if there are several.

### Accounts and changes
- Every account reads everything, and is trusted, so there are no quotas or rates. A correspondence is changed by the translator who began it, or by an editor.
- After an account's token is replaced, a write that began in the last few seconds may still be saved. No route lists accounts, changes a role or removes an account.
- Account 1 is the first admin's. Its only token is `ADMIN_TOKEN`, so asking for a new one gets 409.
- To mend a mistyped original, enter the letter again and delete the old one. A letter can't be deleted while another refers to it.
