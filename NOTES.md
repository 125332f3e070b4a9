# Notes

## Rules that must always hold
1. Converting a valid date to the other calendar and back gives the same date, and both name the same day.
2. A reply is never placed before the letter that it answers.
3. What can't be true is flagged, and what can be true isn't. A letter with no part in the trouble stays unflagged and keeps its days.
4. No day on which a letter could have been written is dropped, and every alternative stays visible.
5. A letter's original wording comes back exactly as it was entered, and never changes.
6. Only editors change places and calendars, and no translator changes another's correspondence.
7. Before references narrow it, a date without its year has exactly the days that it would have with each of the correspondence's years written in. No year is preferred.
8. Setting or removing the years never changes what a date with a four-digit year means.
9. No day that a limit allows is dropped, and none that it excludes is offered unless the date is flagged.
10. Among `entries`, no letter is listed behind one whose possible days all come after its own.
11. A likely day is either followed or flagged. It's only an opinion, and never changes any letter's possible days or alternatives.

## Other rules
- No travel time is assumed: a reply may be written on the same day as the letter that it answers.
- Years begin on 1 January. For a writer who began them at Christmas or on 25 March, the translator gives a reading with the modern year.
- A letter that's mentioned was already written, so a mention orders two letters just as an answer does.
- A calendar that the writer names outranks the place's. A weekday doesn't: if it only fits a calendar that the place wasn't using, the date is flagged as impossible.
- A double date is impossible if its halves aren't the same day, or if that day is before 1582-10-15. Its lower date is the Julian one, unless a calendar is named between its first number and the slash.
- Half of a double date that leaves out its month takes the other half's, and a single year is that of the half that it stands beside. So "28./7. Juni 1699" is flagged as impossible, and the translator gives a reading.
- Nothing is guessed. A date with an unknown word, a mark of doubt, a row of dots or a raised digit is unreadable, and may mean any day. So an empty reading sets aside a date that's known to be wrong.
- A date is also unreadable if its words may mean something else where they stand: a number straight ahead of a weekday ("3. Sonntag im Mai"), a numbered month ahead of its day ("des 3. Monats am 5."), or a calendar's name ahead of a feast ("n. St. Michaelis").
- So is one whose month may be a saint: it has no feast, but has "Sancti", or a "Tag" that isn't the numbered day's ("am Tage Mart.").
- So is one whose day may be its year, since it stands beside an "Anno", a "Domini" or a "Jahr" that has no year of its own ("im Jahr 02, im Mai", "im 2. Jahre im Mai"). A "den" or an "am" between them settles it, and so does a four-digit year that ends otherwise, as in "Anno 13. Mai 1699".
- So is one whose "vor" may mean something else, even after a weekday: "vor Tage", "vor Jahr", and "vor dem Tage" unless a feast, "Sancti", "des" or "der" comes next. The same goes for a limit's "nach", and for any limit that has a comma ahead of its date.
- Round brackets are ignored if they're in pairs and around whole words. A date is unreadable if one stands alone, splits a number ("(2)3"), or has a dot or a blank where a digit may be missing ("1(.).", "(1 ).").
- A date that has a four-digit year takes nothing from the correspondence's years, so "25. Dec. 99/4. Jan. 1700" and "25. Dec. 1699/4. Jan." are unreadable.
- A double date without a year may number its month, as in "10./20.3.", if the day ahead of that is over 12. Otherwise it may be a day, a month and a short year, as in "1/11 02".
- A short year has just two digits, and no ending or "Tag" after them. After "Anno" it comes at once. After a day and its month, a weekday, a calendar's name or words such as "im Jahr" may come between.
- A missing year is the one that the writer would have put, in their own calendar. `year_uncertain` gives those that any reading leaves open, unless they all come to the same day.
- A date without a year is `calendar_uncertain` if its place switched between two of its open years.
- "vor", "nach" or "zwischen" has to be a limit's first word, so "am Tage nach Ostern 1699" is unreadable. So is a limit that's only a year, or that names a calendar anywhere but at its end.
- "zwischen A und B" runs from A's first day to B's last, with both in the same calendar. If B is wholly before A, the reason given is `no_such_date`.
- A limit's date need only exist in one calendar that it may be in. So "nach dem 29. Febr. 1700" at Wien begins on 1 March. With "st. n.", or with 30 February, it's impossible.
- "st. n." doesn't keep a limit from reaching back before 1582-10-15, though it does a plain date. So "vor Ostern 1699 st. n." has every earlier day.
- A limit isn't `calendar_uncertain` once only one calendar's alternatives are open.
- If New Year lies between a day and the feast that it's counted from, the written year may be either's. So "Freitag vor Neujahr 1650" has a day in December 1649 and one in December 1650.
- For a day that's counted from a feast, a calendar stays open if the place may have used it on either of the two days. So "Mittwoch vor Galli 1582" may be Gregorian, with or without "st. n.", though that's before 1582-10-15.
- Such a day's alternatives name the places and rulers of the day itself. On the feast, each counts its own ruler if that held the place then, and any that held it on the feast but not on the day.
- Gregorian feasts that hang on Easter have two possible days in 1724 and 1744, when the Protestant Easter was a week early.
- A written place is matched against places' names, not their labels, ignoring case, spacing and punctuation. A name only counts during its period. Editors enter old spellings, such as "Muͤnchen" and "Muenchen" beside "München".
- If a letter's date is missing, unreadable or impossible, its place is looked up for all the days that its references leave. Its doubts then say if that's unknown, or name the candidates if there are several.
- Where the place, its ruler or the ruler's switch isn't recorded, both calendars stay possible, though never the Gregorian before 1582-10-15.
- Periods of control may overlap, and each ruler is then an alternative.
- A territory has one switch. Its two dates may overlap, for a gradual or uncertain switch, but can't leave a day with no calendar. A return to the Julian calendar is recorded as control by another territory.
- Every account reads everything. A correspondence is changed by the translator who began it, or by an editor.
- Every account is trusted, so there are no quotas or rates.
- Replacing an account's token ends its access, though a write that began in the last few seconds may still be saved. No route lists accounts, changes a role or removes an account.
- Account 1 is the first admin's. Its only token is `ADMIN_TOKEN`, so asking for a new one gets 409.
- Territories' names and places' labels are unique.
- References that contradict the dates, or go round in a circle, are accepted and flagged. One to the letter itself, or outside its correspondence, is refused.
- A letter follows every letter that its references lead to, unless that one's lead back to it. So a chain through a circle narrows and contradicts like any other. The letters of a circle keep their own dates, and don't narrow or contradict each other.
- A reply to a letter in a circle is unplaced too, with its days and no flag, and so is all that follows it.
- Within a circle, a reply is still listed after the letter that it answers, unless the answers alone go round.
- Dates that contradict their order are flagged in pairs, and only until the remaining dates can all be true:
  - Going forward through the references, each letter takes its first day that isn't before the days taken by those it directly follows. One that has no such day is flagged `too_early`, and takes its own first day. The nearest letter whose own first day set that limit is flagged `too_late`, or one of them if several tie.
  - The same is done going backward, with last days. Then the flagged dates are set aside, and all this is repeated while a contradiction is left.
  - So a reply that's dated wholly before the letter that it answers is always flagged, along with that letter, unless they share a circle. But in a chain dated 20, 1 and 5 May, only the first two are flagged.
- A `too_early` or `too_late` flag names the other flagged letter first. If the two dates alone could both be true, up to ten letters between them follow, in the order of the references, so it may name eleven in all.
  - Each of those belongs to a group of dates that leaves the two no room, but would without any one of them. So an undated letter is never named, though one that's flagged itself may be.
  - Up to the ten, every date that does so alone is named. Of groups that overlap, only one may be.
- A date that's flagged as impossible, too early or too late is set aside. It narrows nothing, and its letter's possible days come from its references alone. Its alternatives still show what it says.
- Letters are listed as they would be if each likely day that isn't flagged were its letter's only day, and narrowed the others. A date that's set aside stays so.
- A letter is listed by its earliest possible day. One that has only a last day is listed as though that were its earliest, whether its date, a reading or its references gave it. One that has neither is at the end.
- If the first letter that refers to it would then come sooner, it's listed by that one's day instead, and ahead of it. That holds even if the one that refers to it is unplaced.
- Unplaced letters are ordered among themselves in the same way.
- A letter in a circle may be listed sooner than its earliest day, to stay ahead of one in its circle that refers to it, since the two don't narrow each other. So if "vor Ostern 1699" answers a letter of 1705 that mentions it, both are listed by 1699-04-18 in `unplaced`, just as with a reply dated that day.
- A reply doesn't wait for a likely day in its own circle, just as it doesn't for a date. So if "den 2. Junij" has the likely day 1702-06-02, and mentions "den 9. Junij", which answers it, both are listed in 1695 in `unplaced`, with only the flag `circular`.
- A likely day is flagged `impossible_likely_day` if it isn't among its letter's possible days. That flag names no letter, and that day clashes with no other.
- Two possible likely days are both flagged if they can't both be true, given the references and the possible days of the letters between. Every such pair counts, but a letter gets one flag, which names one of those that it clashes with. Letters of one circle don't clash.
- A flagged likely day is still saved and shown, and has no effect on the order. The flag doesn't set the letter's date aside.
- A doubt about the order counts all the letters listed ahead that this one may precede, and names the nearest ten.
- Each page of a chronology is worked out afresh, so a change shows at once, and may move letters between pages.
- To mend a mistyped original, enter the letter again and delete the old one. A letter can't be deleted while another refers to it.
- A correspondence has at most 2,000 letters. A letter has at most 5 readings of its date and 5 of its place, answers at most 20 letters and mentions at most 20. A name or a wording has at most 200 characters, none of them NUL.
- Nothing limits how many places share a name. A chronology or an interpretation gets 507 if its alternatives need over 1 GiB. On a busy server, a large one may get 429, 503 or 504.
- A date that reaches outside the Gregorian years 1 to 9999 counts as one that doesn't exist.
